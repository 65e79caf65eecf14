// Whole histories in which a step goes up to a manager with a lower limit.
import ../company { Person, PersonId }
import ../fixtures { amount_to, approve, away, submit }
import ../history { Event, Report }
import ./helpers { at, example_policy, offered, report_at, signers, trail, waits }

// bo reports to pat, whose limit is 50,000, and who reports to dan.
fn report_for_bo(events: List<Event>) -> Report {
  var policy = example_policy()
  policy.people.push(Person { id: "pat", manager: "dan", limit: 50_000 })
  policy.people.push(Person { id: "bo", manager: "pat" })
  report_at(at(9, day: 5), events, policy, requester: "bo")
}

// dan's limit is lower than pat's, and just covers the amount.
fn left_with_pat() -> List<Event> {
  [Event(at(8), "cleo", away()), Event(at(9), "bo", submit(10_000))]
}

test "an overdue step goes to a manager with a lower limit, if that covers the amount" {
  report = report_for_bo(left_with_pat())
  expect waits(report) == [(:manager("pat"), "dan", at(9, day: 6))]
  expect trail(report) == ["pat opened", "dan overdue"]
  expect offered(report) == ["dan", "pat"]
}

test "a limit that covers the amount is enough to sign with, in person or through a delegate" {
  signer: PersonId = each("dan", "tess")
  events =
    left_with_pat() + [Event(at(10), "dan", away("tess")), Event(at(10, day: 4), signer, approve)]
  report = report_for_bo(events)
  expect report.status == :approved and signers(report) == [signer]
}

test "a step falls back when a raise goes past the limit of the manager who has it" {
  events = left_with_pat() + [Event(at(10, day: 4), "bo", amount_to(10_000.01))]
  report = report_for_bo(events)
  expect waits(report) == [(:manager("pat"), "pat", at(9, day: 4))] and report.waiting[0].is_overdue
  expect trail(report) == ["pat opened", "dan overdue"] and offered(report) == ["pat"]
}

test "a step goes up when a raise goes past its manager's limit, and their delegate can't sign it" {
  events = left_with_pat() + [
    Event(at(10), "dan", away("tess")),
    Event(at(10), "cleo", :back),
    Event(at(10, day: 4), "bo", amount_to(10_000.01)),
  ]
  report = report_for_bo(events)
  expect waits(report) == [(:manager("pat"), "cleo", at(10, day: 6))]
  expect trail(report) == ["pat opened", "dan overdue", "cleo unattended"]
    and offered(report) == ["cleo", "pat"]
}
