// Whole histories in which a reviewer is freed, or a step goes up.
import ./chain { Signer }
import ./company { Person, PersonId }
import ./fixtures { amount_to, approve, away, submit }
import ./history { Event, Report }
import ./report_text { report_json, report_text }
import ./stories/helpers {
  at, cancelled, example_policy, offered, report_at, signers, trail, waits,
}

// dan is needed as a manager, so cleo has his review.
fn reviewed_by_cleo() -> List<Event> {
  [
    Event(at(9), "ravi", submit(5000, "events")),
    Event(at(10), "cleo", approve),
    Event(at(11), "mia", approve),
  ]
}

test "a review goes back to the reviewer, when an edit drops their unsigned step as a manager" {
  events = reviewed_by_cleo() + [Event(at(13), "ravi", amount_to(900))]
  report = report_at(at(9, day: 3), events)
  expect report.status == :pending
  expect waits(report) == [(:review("dan"), "dan", at(13, day: 4))]
  expect signers(report) == ["mia"] and offered(report) == ["dan"]
  expect cancelled(report) == [("cleo", :reviewer_free, at(13))]
  expect report_json(report).contains(`"reason": "reviewer_free"`)
  expect report_text(report).contains("the reviewer was free to review it at 2026-03-02T13:00:00Z")
}

test "a stand-in's review stays if the dropped step was signed, through later edits too" {
  events = reviewed_by_cleo() + [
    Event(at(12), "dan", approve),
    Event(at(13), "ravi", amount_to(900)),
    Event(at(14), "ravi", amount_to(800)),
  ]
  report = report_at(at(9, day: 3), events)
  expect report.status == :approved and signers(report) == ["cleo", "mia"]
  expect cancelled(report) == [("dan", :step_dropped, at(13))]
}

test "a stand-in's review stays while the reviewer is still needed as a manager" {
  events = reviewed_by_cleo() + [Event(at(13), "ravi", amount_to(1000.01))]
  report = report_at(at(9, day: 3), events)
  expect cancelled(report).is_empty()
  expect waits(report) == [(:manager("dan"), "dan", at(11, day: 4))]
}

test "a review that went up for being overdue survives a lower amount" {
  events = [
    Event(at(9), "ravi", submit(900, "events")),
    Event(at(11), "mia", approve),
    Event(at(10, day: 4), "cleo", approve),
    Event(at(11, day: 4), "ravi", amount_to(800)),
  ]
  report = report_at(at(9, day: 5), events)
  expect report.status == :approved and cancelled(report).is_empty()
}

// bo reports to pat, whose limit is 50,000, and who reports to dan.
fn report_for_bo(events: List<Event>) -> Report {
  var policy = example_policy()
  policy.people.push(Person { id: "pat", manager: "dan", limit: 50_000 })
  policy.people.push(Person { id: "bo", manager: "pat" })
  report_at(at(9, day: 5), events, policy, requester: "bo")
}

// dan's limit is lower than pat's, and just covers the amount.
fn left_with_pat() -> List<Event> {
  [Event(at(8), "cleo", away()), Event(at(9), "bo", submit(10_000))]
}

test "an overdue step goes to a manager with a lower limit, if that covers the amount" {
  report = report_for_bo(left_with_pat())
  expect waits(report) == [(:manager("pat"), "dan", at(9, day: 6))]
  expect trail(report) == ["pat opened", "dan overdue"]
  expect offered(report) == ["dan", "pat"]
}

test "a limit that covers the amount is enough to sign with, in person or through a delegate" {
  signer: PersonId = each("dan", "tess")
  events =
    left_with_pat() + [Event(at(10), "dan", away("tess")), Event(at(10, day: 4), signer, approve)]
  report = report_for_bo(events)
  expect report.status == :approved and signers(report) == [signer]
}

test "a step falls back when a raise goes past the limit of the manager who has it" {
  events = left_with_pat() + [Event(at(10, day: 4), "bo", amount_to(10_000.01))]
  report = report_for_bo(events)
  expect waits(report) == [(:manager("pat"), "pat", at(9, day: 4))] and report.waiting[0].is_overdue
  expect trail(report) == ["pat opened", "dan overdue"] and offered(report) == ["pat"]
}

test "after such a raise the step goes up if it can, and the manager's delegate can't act on it" {
  events = left_with_pat() + [
    Event(at(10), "dan", away("tess")),
    Event(at(10), "cleo", :back),
    Event(at(10, day: 4), "bo", amount_to(10_000.01)),
  ]
  report = report_for_bo(events)
  expect waits(report) == [(:manager("pat"), "cleo", at(10, day: 6))]
  expect trail(report) == ["pat opened", "dan overdue", "cleo unattended"]
    and offered(report) == ["cleo", "pat"]
}

fn left_with(delegate: PersonId) -> List<Event> {
  [Event(at(8), "mia", away(delegate)), Event(at(9), "ravi", submit(900))]
}

test "an overdue step passes over the manager who sat on it as a delegate" {
  report = report_at(at(9, day: 5), left_with("dan"))
  expect waits(report) == [(:manager("mia"), "cleo", at(9, day: 6))]
  expect trail(report) == ["mia opened", "cleo overdue"]
    and offered(report) == ["cleo", "dan for mia", "mia"]
}

test "with nobody else above, it stays with that delegate, marked overdue" {
  events = [Event(at(8), "cleo", away())] + left_with("dan")
  report = report_at(at(9, day: 5), events)
  expect waits(report) == [(:manager("mia"), "dan", at(9, day: 4))] and report.waiting[0].is_overdue
  expect report.waiting[0].approver == Signer { person: "dan", on_behalf_of: "mia" }
  expect trail(report) == ["mia opened"]
}

test "an overdue step passes over a manager who has the same delegate" {
  events = [Event(at(8), "dan", away("tess"))] + left_with("tess")
  report = report_at(at(9, day: 5), events)
  expect waits(report) == [(:manager("mia"), "cleo", at(9, day: 6))]
  expect offered(report) == ["cleo", "mia", "tess for mia"]
}

test "an overdue step that has fallen back to someone isn't handed to them afresh" {
  events = left_with("tess") + [
    Event(at(10, day: 4), "cleo", away()),
    Event(at(11, day: 4), "dan", away()),
    Event(at(12, day: 4), "cleo", away("tess")),
  ]
  report = report_at(at(9, day: 5), events)
  expect waits(report) == [(:manager("mia"), "tess", at(9, day: 4))]
    and report.waiting[0].is_overdue
  expect trail(report) == ["mia opened", "dan overdue"]
}

test "a step that's left unattended in good time can go to someone who had it earlier" {
  events = left_with("tess")
    + [Event(at(10, day: 4), "cleo", away("tess")), Event(at(11, day: 4), "dan", away())]
  report = report_at(at(9, day: 5), events)
  expect waits(report) == [(:manager("mia"), "tess", at(11, day: 6))]
  expect trail(report) == ["mia opened", "dan overdue", "cleo unattended"]
}
