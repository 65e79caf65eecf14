// Whole histories in which a delegate lets a step run out, and is passed over.
import ../chain { Signer }
import ../company { PersonId }
import ../fixtures { away, submit }
import ../history { Event, Report }
import ./helpers { at, offered, offices_policy, report_at, trail, waits }

fn left_with(delegate: PersonId) -> List<Event> {
  [Event(at(8), "mia", away(delegate)), Event(at(9), "ravi", submit(900))]
}

test "an overdue step passes over the manager who sat on it as a delegate" {
  report = report_at(at(9, day: 5), left_with("dan"))
  expect waits(report) == [(:manager("mia"), "cleo", at(9, day: 6))]
  expect trail(report) == ["mia opened", "cleo overdue"]
    and offered(report) == ["cleo", "dan for mia", "mia"]
}

test "an overdue step stays with a late delegate if nobody else is above" {
  events = [Event(at(8), "cleo", away())] + left_with("dan")
  report = report_at(at(9, day: 5), events)
  expect waits(report) == [(:manager("mia"), "dan", at(9, day: 4))] and report.waiting[0].is_overdue
  expect report.waiting[0].approver == Signer { person: "dan", on_behalf_of: "mia" }
  expect trail(report) == ["mia opened"]
}

test "an overdue step passes over a manager who has the same delegate" {
  events = [Event(at(8), "dan", away("tess"))] + left_with("tess")
  report = report_at(at(9, day: 5), events)
  expect waits(report) == [(:manager("mia"), "cleo", at(9, day: 6))]
  expect offered(report) == ["cleo", "mia", "tess for mia"]
}

test "an overdue step that has fallen back to someone isn't handed to them afresh" {
  events = left_with("tess") + [
    Event(at(10, day: 4), "cleo", away()),
    Event(at(11, day: 4), "dan", away()),
    Event(at(12, day: 4), "cleo", away("tess")),
  ]
  report = report_at(at(9, day: 5), events)
  expect waits(report) == [(:manager("mia"), "tess", at(9, day: 4))]
    and report.waiting[0].is_overdue
  expect trail(report) == ["mia opened", "dan overdue"]
}

test "a step that's left unattended in good time can go to someone who had it earlier" {
  events = left_with("tess")
    + [Event(at(10, day: 4), "cleo", away("tess")), Event(at(11, day: 4), "dan", away())]
  report = report_at(at(9, day: 5), events)
  expect waits(report) == [(:manager("mia"), "tess", at(11, day: 6))]
  expect trail(report) == ["mia opened", "dan overdue", "cleo unattended"]
}

// Everyone works from 09:00 to 17:00 in London, and the timeout is 16 hours. mia has the week off,
// so she counts as back just as her step runs out, on Friday at 17:00.
fn at_closing_time(delegate: PersonId, others: List<Event> = []) -> Report {
  var company = offices_policy()
  for edit person in company.people { person.calendar = none }
  events = others + [
    Event(at(8), "mia", away(delegate, until: at(9, day: 9))),
    Event(at(18, day: 4), "ravi", submit(900)),
  ]
  report_at(at(17, day: 6), events, company)
}

test "a step that runs out as an absence stops counting passes over the delegate who sat on it" {
  cleo_leaves = Event(at(8), "cleo", away(until: at(9, day: 9)))
  report = at_closing_time("dan", each([], [cleo_leaves]))
  expect waits(report) == [(:manager("mia"), "cleo", at(17, day: 10))]
  expect trail(report) == ["mia opened", "cleo overdue"]
    and offered(report) == ["cleo", "dan for mia", "mia"]
}

test "a step that runs out as an absence stops counting passes over a manager with that delegate" {
  report = at_closing_time("tess", [Event(at(8), "dan", away("tess"))])
  expect waits(report) == [(:manager("mia"), "cleo", at(17, day: 10))]
}

test "a step that runs out as an absence stops counting goes to the late delegate if it has to" {
  report = at_closing_time("dan", [Event(at(8), "cleo", away())])
  expect waits(report) == [(:manager("mia"), "dan", at(17, day: 10))]
  expect trail(report) == ["mia opened", "dan overdue"]
}

test "a step that runs out just as an absence ends passes over the late delegate" {
  report = report_at(at(9, day: 4), [
    Event(at(8), "mia", away("dan", until: at(9, day: 4))),
    Event(at(9), "ravi", submit(900)),
  ])
  expect waits(report) == [(:manager("mia"), "cleo", at(9, day: 6))]
}

test "a step that was overdue already passes over the late delegate, if two absences end at once" {
  until = at(9, day: 5)
  report = report_at(until, [
    Event(at(8), "mia", away("dan", until)),
    Event(at(8), "cleo", away(until: until)),
    Event(at(9), "ravi", submit(900)),
  ])
  expect waits(report) == [(:manager("mia"), "cleo", at(9, day: 7))]
}

test "a step that runs out after the absence has ended can go to the former delegate" {
  report = report_at(at(9, day: 4), [
    Event(at(8), "mia", away("dan", until: at(9, day: 4) - 1us)),
    Event(at(9), "ravi", submit(900)),
  ])
  expect waits(report) == [(:manager("mia"), "dan", at(9, day: 6))]
}

// README.md warns of this.
test "a late delegate who's the only free manager gets the step back when the absence ends" {
  until = at(9, day: 5)
  report =
    report_at(until, [Event(at(9), "mia", away("cleo", until)), Event(at(9), "ravi", submit(5000))])
  expect waits(report) == [(:manager("mia"), "cleo", at(9, day: 7))]
}
