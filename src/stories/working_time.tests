// Whole histories in the company of examples/offices.json, whose people have calendars.
import ../calendar { Calendar }
import ../chain { Signer }
import ../company { Policy }
import ../desks { Desk, Waiting }
import ../fixtures { approve, away, submit, utc }
import ../history { Event, Report }
import ../report_text { report_json, report_text }
import ./helpers { at, offices_policy, report_at, trail, waits }

const offices = offices_policy()

fn only_waiting(report: Report) -> Waiting {
  expect report.waiting.size == 1
  report.waiting[0]
}

test "a weekend isn't counted, and someone who's off keeps their step and may sign it" {
  events: List<Event> = [Event(at(16, day: 6), "ravi", submit(80))]
  saturday = at(12, day: 7)
  report = report_at(saturday, events, offices)
  expect waits(report) == [(:manager("mia"), "mia", at(16, day: 10))]
  expect report_text(report)
    .contains("  due 2026-03-10T16:00:00Z, off until 2026-03-09T09:00:00Z\n")
  expect report_json(report).contains(`"off_until": "2026-03-09T09:00:00.000Z"`)

  signed = report_at(saturday, events + [Event(saturday, "mia", approve)], offices)
  expect signed.status == :approved
}

test "a deadline may be closing time, and the step goes up then to someone who's off" {
  events: List<Event> = [Event(at(9, day: 5), "ravi", submit(80))]
  closing = at(17, day: 6)
  before = only_waiting(report_at(closing - each(1s, 1us), events, offices))
  expect before.approver.person == "mia" and before.due == closing and not before.is_overdue
  expect not report_json(report_at(closing - 1s, events, offices)).contains("off_until")

  after = only_waiting(report_at(closing, events, offices))
  expect after.approver.person == "dan" and after.due == at(17, day: 10)
  expect after.off_until == at(9, day: 9)
  expect after.trail == [
    Desk { person: "mia", since: at(9, day: 5), reason: :opened },
    Desk { person: "dan", since: closing, reason: :overdue },
  ]
}

test "holidays aren't counted" {
  sent = at(15, day: 2, month: 4)
  report = report_at(sent, [Event(sent, "ravi", submit(80))], offices)
  expect waits(report) == [(:manager("mia"), "mia", at(15, day: 8, month: 4))]
}

test "the hour that the clocks skip isn't counted" {
  var policy = offices
  hours = Map<Text, List<Text>>.of_pairs([("sun", ["00:00-24:00"])])
  policy.calendars["sundays"] = Calendar { zone: "Europe/London", hours }
  for edit person in policy.people {
    if person.id == "mia" { person.calendar = "sundays" }
  }

  sent = at(12, day: 28)
  report = report_at(sent, [Event(sent, "ravi", submit(80))], policy)
  expect waits(report) == [(:manager("mia"), "mia", at(16, day: 29))]
}

test "each desk counts by its own calendar" {
  events = [Event(at(16, 30, day: 6), "ravi", submit(80, "software"))]
  waiting = report_at(at(19, day: 10), events, offices).waiting
  expect waiting.map(each => ("{each.step}", each.approver.person, each.since, each.due)) == [
    ("manager:mia", "dan", at(16, 30, day: 10), at(16, 30, day: 12)),
    ("review:sam", "gil", at(18, 30, day: 10), at(17, day: 12)),
  ]
  expect waiting.all(each => each.off_until == at(9, day: 11))
}

test "a delegate has the deadline of the person whose desk it is, and their own time off" {
  events = [Event(at(8), "mia", away("tess")), Event(at(9), "ravi", submit(80))]
  waiting = only_waiting(report_at(at(10), events, offices))
  expect waiting.approver.person == "tess" and waiting.approver.on_behalf_of == "mia"
  expect waiting.due == at(17, day: 3) and waiting.off_until == at(14)
}

test "someone with no calendar works round the clock, beside those who have one" {
  sent = at(16, 30, day: 6)
  policy = Policy { ..offices, calendar: none }
  report = report_at(sent, [Event(sent, "ravi", submit(80, "software"))], policy)
  expect report.waiting.map(each => each.due) == [at(8, 30, day: 7), at(18, 30, day: 10)]
}

test "someone counts as back once none of their working time is left in their absence" {
  events = [
    Event(at(8), "mia", away(until: at(9, day: 9))),
    Event(at(17, day: 6), "ravi", submit(80)),
  ]
  report = report_at(at(12, day: 7), events, offices)
  waiting = only_waiting(report)
  expect waiting.approver.person == "mia" and not waiting.is_away
  expect waiting.due == at(17, day: 10) and trail(report) == ["mia opened"]
}

test "someone is still away with a minute of working time left, at either end of the weekend" {
  (sent, until) = each((at(16, 59, day: 6), at(9, day: 9)), (at(17, day: 6), at(9, 1, day: 9)))
  events = [Event(at(8), "mia", away(until: until)), Event(sent, "ravi", submit(80))]
  report = report_at(at(12, day: 7), events, offices)
  waiting = only_waiting(report)
  expect waiting.approver.person == "dan" and waiting.due == sent + 4 * 24h
  expect trail(report) == ["mia opened", "dan unattended"]
}

test "a step waits on someone who counts as back, but their delegate may sign until the end" {
  until = at(9, day: 9)
  events: List<Event> = [
    Event(at(8), "mia", away("tess", until)),
    Event(at(15, day: 6), "ravi", submit(80)),
  ]
  for_mia = Signer { person: "tess", on_behalf_of: "mia" }
  before = only_waiting(report_at(at(16, day: 6), events, offices))
  expect before.approver == for_mia and before.due == at(15, day: 10)

  report = report_at(at(17, day: 6), events, offices)
  expect report.waiting[0].approver == Signer { person: "mia" }
  expect report.waiting[0].due == before.due and report.waiting[0].off_until == until
  offers = report.actions.filter(open => open.action == :approve)
  expect offers.map(open => Signer { person: open.person, on_behalf_of: open.on_behalf_of })
    == [Signer { person: "mia" }, for_mia]

  saturday = at(12, day: 7)
  signed = report_at(saturday, events + [Event(saturday, "tess", approve)], offices)
  expect signed.status == :approved and signed.signatures[0].signer == for_mia
  expect report_at(until, events, offices).actions.all(open => open.person != "tess")
}

// By the Saturday mia counts as back, though her absence has until Monday to run.
fn sent_before_mia_returns() -> List<Event> {
  [
    Event(at(8), "mia", away("tess", until: at(9, day: 9))),
    Event(at(15, day: 6), "ravi", submit(900)),
  ]
}

test "someone who counts as back can still end their absence, and its delegation" {
  events = sent_before_mia_returns()
    + [Event(at(10, day: 7), "mia", :back), Event(at(11, day: 7), "tess", approve)]
  report = report_at(at(12, day: 7), events, offices, refused: [(4, :not_their_turn)])
  expect waits(report) == [(:manager("mia"), "mia", at(15, day: 10))]
}

test "someone who counts as back can still replace their absence with a longer one" {
  events = sent_before_mia_returns() + [Event(at(10, day: 7), "mia", away(until: at(9, day: 10)))]
  report = report_at(at(12, day: 7), events, offices)
  expect waits(report) == [(:manager("mia"), "dan", at(17, day: 10))]
  expect trail(report) == ["mia opened", "dan unattended"]
  expect only_waiting(report).since == at(10, day: 7)
}

test "an absence for the weekend costs nobody a step, and one with no end still does" {
  closing = at(17, day: 6)
  (until, person): (Moment?, Text) = each((at(9, day: 9), "mia"), (none, "dan"))
  events = [Event(at(16, day: 6), "ravi", submit(80)), Event(closing, "mia", away(until: until))]
  expect only_waiting(report_at(closing, events, offices)).approver.person == person
}

test "a step with nowhere to go moves up as soon as a manager counts as back" {
  events = [
    Event(at(8), "mia", away()),
    Event(at(8), "cleo", away()),
    Event(at(8), "dan", away(until: at(9, day: 9))),
    Event(at(9), "ravi", submit(80)),
  ]
  expect only_waiting(report_at(at(16, 59, day: 6), events, offices)).is_away

  // Someone who's marked away isn't also shown as off.
  expect only_waiting(report_at(at(20, day: 5), events, offices)).off_until is none

  waiting = only_waiting(report_at(at(12, day: 7), events, offices))
  expect waiting.approver.person == "dan" and waiting.since == at(17, day: 6)
}

test "a delegate counts as back by their own calendar, and can then be waited on" {
  events = [Event(at(8), "mia", away("tess")), Event(at(8), "tess", away(until: at(13, day: 9)))]
  (sent, person) = each((at(21, 59, day: 6), "dan"), (at(22, day: 6), "tess"))
  report = report_at(at(12, day: 7), events + [Event(sent, "ravi", submit(80))], offices)
  expect only_waiting(report).approver.person == person
}

test "in the text, time off comes after the deadline and overdue, and before the trail" {
  report = report_at(at(12, day: 14), [Event(at(9), "ravi", submit(80))], offices)
  expect report_text(report).contains(
    "due 2026-03-09T17:00:00Z, overdue, off until 2026-03-16T09:00:00Z, left mia as overdue"
  )
}

test "time off that lasts past the year 9999 is printed as the end of that year" {
  evening = utc("9999-12-31T18:00")
  report = report_at(evening, [Event(evening, "ravi", submit(80))], offices)
  end = "9999-12-31T23:59:59.999999"
  expect report_json(report).contains("\"off_until\": \"{end}Z\"")
  expect report_json(report).contains("\"due\": \"{end}Z\"")
  expect report_text(report).count(end) == 2
}
