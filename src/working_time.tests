// Whole histories in the company of examples/offices.json. Its timeout is 16 hours, and it works
// from 09:00 to 17:00 in London, but for sam and tess in New York. Times are UTC in 2026, when
// 2 March is a Monday, and the clocks go forward on the 8th in New York and the 29th in London.
import json
import time
import ./absences { Absence }
import ./calendar { Calendar }
import ./chain { Signer }
import ./company { Category, Company, PersonId, Policy }
import ./desks { Desk, Waiting }
import ./history { Event, History, Report, replay }
import ./report_text { report_json, report_text }
import ./request { Action, Decision }
import ./steps { Purchase }

const offices_json: Str = embed "../examples/offices.json"

fn offices() -> Policy { json.decode_strict<Policy>(offices_json) }

fn on(date: Str, clock: Str) -> Moment {
  time.parse("2026-{date}T{clock}:00Z") else panic("{date} {clock} isn't a time")
}

const approve: Action = :approve(Decision {})

fn submit(at: Moment, category: Category = "office") -> Event {
  Event(at, "ravi", :submit(Purchase { amount: 80, category }))
}

fn mia_leaves(delegate: PersonId? = none, until: Moment? = none) -> Event {
  Event(on("03-02", "08:00"), "mia", :away(Absence { delegate, until }))
}

// Replays a history in which no event is refused.
fn report_of(take events: List<Event>, as_of: Moment, policy: Policy = offices()) -> Report {
  report = replay(Frozen.of(Company(policy)), History { requester: "ravi", events }, as_of)
  expect report.refused.is_empty() and report.later_events == 0
  report
}

// Returns the only open step.
fn waiting_at(take events: List<Event>, as_of: Moment, policy: Policy = offices()) -> Waiting {
  waiting = report_of(events, as_of, policy).waiting
  expect waiting.size == 1
  waiting[0]
}

test "a weekend isn't counted, and someone who's off keeps their step and may sign it" {
  events: List<Event> = [submit(on("03-06", "16:00"))]
  saturday = on("03-07", "12:00")
  waiting = waiting_at(events, saturday)
  expect waiting.approver.person == "mia" and waiting.due == on("03-10", "16:00")
  expect report_text(report_of(events, saturday))
    .contains("  due 2026-03-10T16:00:00Z, off until 2026-03-09T09:00:00Z\n")
  expect report_json(report_of(events, saturday))
    .contains(`"off_until": "2026-03-09T09:00:00.000Z"`)
  expect report_of(events + [Event(saturday, "mia", approve)], saturday).status == :approved
}

test "a deadline may be closing time, and the step goes up then to someone who's off" {
  events: List<Event> = [submit(on("03-05", "09:00"))]
  closing = on("03-06", "17:00")
  before = waiting_at(events, closing - each(1s, 1us))
  expect before.approver.person == "mia" and before.due == closing and not before.is_overdue
  expect not report_json(report_of(events, closing - 1s)).contains("off_until")

  after = waiting_at(events, closing)
  expect after.approver.person == "dan" and after.due == on("03-10", "17:00")
  expect after.off_until == on("03-09", "09:00")
  expect after.trail == [
    Desk { person: "mia", since: on("03-05", "09:00"), reason: :opened },
    Desk { person: "dan", since: closing, reason: :overdue },
  ]
}

test "holidays aren't counted" {
  sent = on("04-02", "15:00")
  expect waiting_at([submit(sent)], sent).due == on("04-08", "15:00")
}

test "the hour that the clocks skip isn't counted" {
  var policy = offices()
  hours = Map<Text, List<Text>>.of_pairs([("sun", ["00:00-24:00"])])
  policy.calendars["sundays"] = Calendar { zone: "Europe/London", hours }
  for edit person in policy.people {
    if person.id == "mia" { person.calendar = "sundays" }
  }

  sent = on("03-28", "12:00")
  expect waiting_at([submit(sent)], sent, policy).due == on("03-29", "16:00")
}

test "each desk counts by its own calendar" {
  waiting = report_of([submit(on("03-06", "16:30"), "software")], on("03-10", "19:00")).waiting
  expect waiting.map(each => ("{each.step}", each.approver.person, each.since, each.due)) == [
    ("manager:mia", "dan", on("03-10", "16:30"), on("03-12", "16:30")),
    ("review:sam", "gil", on("03-10", "18:30"), on("03-12", "17:00")),
  ]
  expect waiting.all(each => each.off_until == on("03-11", "09:00"))
}

test "a delegate has the deadline of the person whose desk it is, and their own time off" {
  waiting = waiting_at([mia_leaves("tess"), submit(on("03-02", "09:00"))], on("03-02", "10:00"))
  expect waiting.approver.person == "tess" and waiting.approver.on_behalf_of == "mia"
  expect waiting.due == on("03-03", "17:00") and waiting.off_until == on("03-02", "14:00")
}

test "someone with no calendar works round the clock, beside those who have one" {
  sent = on("03-06", "16:30")
  report = report_of([submit(sent, "software")], sent, Policy { ..offices(), calendar: none })
  expect report.waiting.map(each => each.due) == [on("03-07", "08:30"), on("03-10", "18:30")]
}

fn trail(waiting: Waiting) -> List<Text> {
  waiting.trail.map(desk => "{desk.person} {desk.reason.name}")
}

test "someone counts as back once none of their working time is left in their absence" {
  events = [mia_leaves(until: on("03-09", "09:00")), submit(on("03-06", "17:00"))]
  waiting = waiting_at(events, on("03-07", "12:00"))
  expect waiting.approver.person == "mia" and not waiting.is_away
  expect waiting.due == on("03-10", "17:00") and trail(waiting) == ["mia opened"]
}

test "with a minute of it left, at either end, they're still away" {
  (sent, until) = each(("16:59", "09:00"), ("17:00", "09:01"))
  events = [mia_leaves(until: on("03-09", until)), submit(on("03-06", sent))]
  waiting = waiting_at(events, on("03-07", "12:00"))
  expect waiting.approver.person == "dan" and waiting.due == on("03-10", sent)
  expect trail(waiting) == ["mia opened", "dan unattended"]
}

test "once they count as back a step waits on them, but their delegate may sign until the end" {
  until = on("03-09", "09:00")
  events: List<Event> = [mia_leaves("tess", until), submit(on("03-06", "15:00"))]
  for_mia = Signer { person: "tess", on_behalf_of: "mia" }
  before = waiting_at(events, on("03-06", "16:00"))
  expect before.approver == for_mia and before.due == on("03-10", "15:00")

  report = report_of(events, on("03-06", "17:00"))
  expect report.waiting[0].approver == Signer { person: "mia" }
  expect report.waiting[0].due == before.due and report.waiting[0].off_until == until
  offers = report.actions.filter(open => open.action == :approve)
  expect offers.map(open => Signer { person: open.person, on_behalf_of: open.on_behalf_of })
    == [Signer { person: "mia" }, for_mia]

  saturday = on("03-07", "12:00")
  signed = report_of(events + [Event(saturday, "tess", approve)], saturday)
  expect signed.status == :approved and signed.signatures[0].signer == for_mia
  expect report_of(events, until).actions.all(open => open.person != "tess")
}

test "an absence for the weekend costs nobody a step, and one with no end still does" {
  closing = on("03-06", "17:00")
  (until, person): (Moment?, Text) = each((on("03-09", "09:00"), "mia"), (none, "dan"))
  events = [submit(on("03-06", "16:00")), Event(closing, "mia", :away(Absence { until }))]
  expect waiting_at(events, closing).approver.person == person
}

test "a step with nowhere to go moves up as soon as a manager counts as back" {
  events = [
    mia_leaves(),
    Event(on("03-02", "08:00"), "cleo", :away(Absence {})),
    Event(on("03-02", "08:00"), "dan", :away(Absence { until: on("03-09", "09:00") })),
    submit(on("03-02", "09:00")),
  ]
  expect waiting_at(events, on("03-06", "16:59")).is_away

  // Someone who's marked away isn't also shown as off.
  expect waiting_at(events, on("03-05", "20:00")).off_until is none

  waiting = waiting_at(events, on("03-07", "12:00"))
  expect waiting.approver.person == "dan" and waiting.since == on("03-06", "17:00")
}

test "a delegate counts as back by their own calendar, and can then be waited on" {
  events = [
    mia_leaves("tess"),
    Event(on("03-02", "08:00"), "tess", :away(Absence { until: on("03-09", "13:00") })),
  ]
  (sent, person) = each(("21:59", "dan"), ("22:00", "tess"))
  expect waiting_at(events + [submit(on("03-06", sent))], on("03-07", "12:00")).approver.person
    == person
}

test "in the text, time off comes after the deadline and overdue, and before the trail" {
  expect report_text(report_of([submit(on("03-02", "09:00"))], on("03-14", "12:00"))).contains(
    "due 2026-03-09T17:00:00Z, overdue, off until 2026-03-16T09:00:00Z, left mia as overdue"
  )
}

test "time off that lasts past the year 9999 is printed as the end of that year" {
  evening = time.parse("9999-12-31T18:00:00Z") else panic("that's a time")
  report = report_of([submit(evening)], evening)
  end = "9999-12-31T23:59:59.999999"
  expect report_json(report).contains("\"off_until\": \"{end}Z\"")
  expect report_json(report).contains("\"due\": \"{end}Z\"")
  expect report_text(report).count(end) == 2
}
