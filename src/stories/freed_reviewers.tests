// Whole histories in which a reviewer is needed as a manager, until an edit frees them.
import ../fixtures { amount_to, approve, submit }
import ../history { Event }
import ../report_text { report_json, report_text }
import ./helpers { at, cancelled, offered, report_at, signers, waits }

// dan is needed as a manager, so cleo has his review.
fn reviewed_by_cleo() -> List<Event> {
  [
    Event(at(9), "ravi", submit(5000, "events")),
    Event(at(10), "cleo", approve),
    Event(at(11), "mia", approve),
  ]
}

test "a review goes back to the reviewer, when an edit drops their unsigned step as a manager" {
  events = reviewed_by_cleo() + [Event(at(13), "ravi", amount_to(900))]
  report = report_at(at(9, day: 3), events)
  expect report.status == :pending
  expect waits(report) == [(:review("dan"), "dan", at(13, day: 4))]
  expect signers(report) == ["mia"] and offered(report) == ["dan"]
  expect cancelled(report) == [("cleo", :reviewer_free, at(13))]
  expect report_json(report).contains(`"reason": "reviewer_free"`)
  expect report_text(report).contains("the reviewer was free to review it at 2026-03-02T13:00:00Z")
}

test "a stand-in's review stays if the dropped step was signed, through later edits too" {
  events = reviewed_by_cleo() + [
    Event(at(12), "dan", approve),
    Event(at(13), "ravi", amount_to(900)),
    Event(at(14), "ravi", amount_to(800)),
  ]
  report = report_at(at(9, day: 3), events)
  expect report.status == :approved and signers(report) == ["cleo", "mia"]
  expect cancelled(report) == [("dan", :step_dropped, at(13))]
}

test "a stand-in's review stays while the reviewer is still needed as a manager" {
  events = reviewed_by_cleo() + [Event(at(13), "ravi", amount_to(1000.01))]
  report = report_at(at(9, day: 3), events)
  expect cancelled(report).is_empty()
  expect waits(report) == [(:manager("dan"), "dan", at(11, day: 4))]
}

test "a review that went up for being overdue survives a lower amount" {
  events = [
    Event(at(9), "ravi", submit(900, "events")),
    Event(at(11), "mia", approve),
    Event(at(10, day: 4), "cleo", approve),
    Event(at(11, day: 4), "ravi", amount_to(800)),
  ]
  report = report_at(at(9, day: 5), events)
  expect report.status == :approved and cancelled(report).is_empty()
}

// README.md warns of this.
test "a review that went past a stand-in stays signed when a lowering frees them" {
  report = report_at(at(18), [
    Event(at(9), "ravi", submit(5000, "travel")),
    Event(at(10), "cleo", approve),
    Event(at(10), "mia", approve),
    Event(at(11), "ravi", amount_to(900)),
  ])
  expect report.status == :approved and signers(report) == ["cleo", "mia"]
}
