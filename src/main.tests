// These tests run the real main on a simulated machine.
import server/scenarios { CommandResult, run_command, start_command }
import ./fixtures { company_json, offices_json }

const history_json: Str = embed "../examples/licenses.json"
const expected_text: Str = embed "../examples/licenses.txt"

const at_option = "--at 2026-03-05T09:00:00Z"

fn with_tool(scene: fn()) {
  files = [("company", company_json), ("history", history_json)]
  scenarios.run(main, autostart: false, files: files.map(x => (x.0, x.1.bytes)), scene)
}

fn bad_input(message: Str) -> CommandResult {
  CommandResult { exit_code: 2, stderr: "approvals: {message}\n" }
}

test "the example, from a file or from standard input" with scenarios {
  with_tool(() => {
    expect run_command("company history {at_option}") == CommandResult { stdout: expected_text }
    expect run_command("company - {at_option}", input: history_json)
      == CommandResult { stdout: expected_text }
  })
}

test "the report as JSON" with scenarios {
  expected = `{"as_of":"2026-03-02T10:00:00.000Z","requester":"ravi","status":"pending",`
    + `"purchase":{"amount":900.00,"category":"software"},`
    + `"steps":[{"step":"manager:mia","state":"signed"},`
    + `{"step":"review:sam","state":"open","owner":"sam"}],`
    + `"waiting":[{"step":"review:sam","approver":{"person":"sam"},`
    + `"since":"2026-03-02T09:00:00.000Z","due":"2026-03-04T09:00:00.000Z",`
    + `"is_overdue":false,"is_away":false,`
    + `"trail":[{"person":"sam","since":"2026-03-02T09:00:00.000Z","reason":"opened"}]}],`
    + `"signatures":[{"step":"manager:mia","signer":{"person":"mia"},"amount":900.00,`
    + `"at":"2026-03-02T10:00:00.000Z"}],"cancellations":[],`
    + `"actions":[{"person":"ravi","action":"edit"},{"person":"ravi","action":"withdraw"},`
    + `{"person":"sam","action":"approve","step":"review:sam"},`
    + `{"person":"sam","action":"reject","step":"review:sam"}],"refused":[],"later_events":3}`
  with_tool(() => {
    expect run_command("company history --json --at 2026-03-02T10:00:00Z")
      == CommandResult { stdout: json.pretty(expected) + "\n" }
  })
}

test "without --at, the report is as of now" with scenarios {
  with_tool(() => {
    before = Clock.now()
    report = json.decode<Report>(run_command("company history --json").stdout)
    expect before <= report.as_of <= Clock.now()
  })
}

test "a refused event gives a report, and exit code 1" with scenarios {
  with_tool(() => {
    history = history_json.replace(`"by": "tess"`, `"by": "ravi"`)
    result = run_command("company - {at_option}", input: history)
    expect result.exit_code == 1 and result.stderr == ""
    expect result.stdout.ends_with("  event 5  ravi  nobody decides their own request\n")
  })
}

test "bad input gives no report, and exit code 2" with scenarios {
  with_tool(() => {
    expect run_command("x history") == bad_input(`"x": no such file or folder`)
    expect run_command("company x") == bad_input(`"x": no such file or folder`)
    expect run_command("company -", input: history_json.replace("4200", "-1"))
      == bad_input(`-: "events[3].amount": must be more than 0`)
    expect run_command("company -", input: history_json.replace("03T14", "03T10"))
      == bad_input("-: event 5 is dated before the one above it")
    expect run_command("company -", input: history_json.replace("ravi", "rob"))
      == bad_input("-: the requester, rob, isn't in the company")
    expect run_command("company history --at soon").exit_code == 2

    scenarios.write_file("company", company_json.replace(`"limit": 1000000`, `"manager": "mia"`))
    expect run_command("company history")
      == bad_input("company: the reporting line above cleo leads back to them")
  })
}

// ravi submits 900.00, and these events follow an hour apart. Each is given without its time.
fn run_after_submission(decisions: [Str]) -> CommandResult {
  var history: Text = `{"requester":"ravi","events":[{"at":"2026-03-02T09:00:00Z",`
    + `"by":"ravi","type":"submit","amount":900,"category":"office"}`
  for index, fields in decisions {
    history += `,{"at":"2026-03-02T` + "{10 + index}" + `:00:00Z",` + fields + "}"
  }

  run_command("company - --at 2026-03-02T18:00:00Z", input: history + "]}")
}

test "a ceiling below the amount is refused, unless it isn't their turn" with scenarios {
  with_tool(() => {
    result = run_after_submission([
      `"by":"dan","type":"approve","up_to":800`,
      `"by":"mia","type":"approve","up_to":899.99`,
      `"by":"mia","type":"approve","up_to":900`,
    ])
    expect result.exit_code == 1 and result.stdout.contains("is approved.")
    expect result.stdout.contains("  mia  manager:mia  900.00 up to 900.00  2026-03-02T12:00:00Z\n")
    expect result.stdout.contains("  event 2  dan  that isn't theirs to decide now\n")
    expect result.stdout.ends_with("  event 3  mia  the ceiling is below the amount\n")
  })
}

test "a ceiling has no effect on a rejection" with scenarios {
  with_tool(() => {
    result = run_after_submission([`"by":"mia","type":"reject","up_to":800`])
    expect result.exit_code == 0 and result.stdout.contains("is rejected.")
    expect result == run_after_submission([`"by":"mia","type":"reject"`])
  })
}

test "a ceiling that isn't an amount is bad input, as it would be in an edit" with scenarios {
  bad = each("0", "-1", "950.001", "1e30", "true")
  verb = each("approve", "reject")
  with_tool(() => {
    result = run_after_submission([`"by":"mia","type":"` + verb + `","up_to":` + bad])
    as_edit = run_after_submission([`"by":"ravi","type":"edit","amount":` + bad])
    expect result
      == CommandResult { exit_code: 2, stderr: as_edit.stderr.replace(".amount", ".up_to") }
  })
}

test "finer times than a microsecond, a null ceiling and an empty edit are read" with scenarios {
  history = `{"requester":"ravi","events":[{"at":"2026-03-02T09:00:00.0000019Z",`
    + `"by":"ravi","type":"submit","amount":900,"category":"office"},`
    + `{"at":"2026-03-02T09:00:00.0000011Z","by":"mia","type":"approve","up_to":null},`
    + `{"at":"2026-03-02T11:00:00Z","by":"ravi","type":"edit"}]}`
  with_tool(() => {
    result = run_command("company - --json {at_option}", input: history)
    report = json.decode<Report>(result.stdout)
    expect result.exit_code == 0 and report.status == :approved and report.cancellations.is_empty()
    expect result.stdout.contains(`"at": "2026-03-02T09:00:00.000001Z"`)
    expect not result.stdout.contains("up_to")
  })
}

test "a bad calendar is bad input, and the message says what's wrong and where" with scenarios {
  monday = `"mon": ["09:00-12:00", "13:00-17:00"]`
  zone = `"America/New_York",`
  (before, _) = offices_json.cut_text(zone)
  (good, bad, message) = each(
    ("New_York", "New_Yrok", "the zone America/New_Yrok isn't a known IANA time zone"),
    (monday, `"mon": ["17:00-09:00"]`, "on mon, 17:00-09:00 doesn't end after it starts"),
    (
      monday,
      `"mon": ["09:00-12:00", "11:59-17:00"]`,
      "on mon, 09:00-12:00 and 11:59-17:00 overlap",
    ),
    (monday, `"mon": ["9-5"]`, "on mon, 9-5 isn't a span such as 09:00-17:00"),
    (monday, `"lun": []`, "the hours name lun, which isn't a day from mon to sun"),
    (offices_json[before.size..], zone + `"hours": {}}}}`, "the hours have no spans"),
    (
      zone,
      zone + `"holidays": ["2026-02-29"],`,
      "the holiday 2026-02-29 isn't a date that exists, written as YYYY-MM-DD",
    ),
  )
  with_tool(() => {
    scenarios.write_file("company", offices_json.replace(good, bad))
    expect run_command("company history") == bad_input("company: calendar nyc: {message}")
  })
}

test "a calendar that isn't listed is bad input" with scenarios {
  (name, user) = each(("nyc", "sam"), ("london", "the company"))
  with_tool(() => {
    scenarios.write_file("company", offices_json.replace("\"{name}\":", `"paris":`))
    expect run_command("company history")
      == bad_input("company: {user} has the calendar {name}, which isn't listed")
  })
}

test "the longest timeout never runs out" with scenarios {
  with_tool(() => {
    scenarios.write_file("company", company_json.replace("48", "{Int.max_value()}"))
    result = run_command("company history --at 9999-01-01T00:00:00Z")
    expect result.stdout.contains("  sam  review:sam   due 9999-12-31T23:59:59")
  })
}

test "in JSON, a deadline after the year 9999 is the end of that year" with scenarios {
  hours = each(100_000_000, Int.max_value())
  with_tool(() => {
    scenarios.write_file("company", company_json.replace("48", "{hours}"))
    result = run_command("company history --json {at_option}")
    expect result.stdout.count(`"due": "9999-12-31T23:59:59.999999Z"`) == 2
  })
}

// Changes one byte of the example's history, or cuts it off there.
test "a damaged history is reported on or turned away" (position: u16, new_byte: u8?) {
  var source = copy history_json.bytes
  index = Int(position) % source.size
  if new_byte is some(byte) { source[index] = byte } else { source.truncate(index) }

  company = Frozen.of(Company(json.decode_strict<Policy>(company_json)))
  history = json.decode_strict<History>(source) catch _ { return }
  report = replay(company, history, Moment.from_seconds(2_000_000_000)) catch _ { return }
  expect report.status != :approved and report_text(report).starts_with("As of 2033")
}

test "a reader that goes away ends the tool with 141" with scenarios {
  with_tool(() => {
    process = start_command("company history")
    process.close_output()
    expect process.wait_for_exit(1m) == 141
  })
}
