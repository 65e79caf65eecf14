// Whole histories in which an edit needs someone who has signed one step for another.
import ../company { Category, PersonId }
import ../fixtures { amount_to, approve, approve_up_to, away, submit }
import ../history { Event, Report }
import ../report_text { report_json, report_text }
import ../steps { Amount }
import ./helpers { at, cancelled, report_at, signers, topped_by, waits }

// cleo signs dan's step, and then the raise adds her own.
fn raised_past_dan(amount: Amount) -> List<Event> {
  [
    Event(at(8), "dan", away()),
    Event(at(9), "ravi", submit(9900, "software")),
    Event(at(10), "mia", approve_up_to(max(amount, 11_000))),
    Event(at(10), "sam", approve_up_to(max(amount, 11_000))),
    Event(at(10), "cleo", approve_up_to(max(amount, 11_000))),
    Event(at(12), "dan", :back),
    Event(at(13), "ravi", amount_to(amount)),
  ]
}

test "a raise that would block the request cancels the signature of whoever is needed elsewhere" {
  report = report_at(at(18), raised_past_dan(10_100))
  expect report.status == :pending and waits(report) == [(:manager("dan"), "dan", at(13, day: 4))]
  expect cancelled(report) == [("cleo", :signer_needed, at(13))]
    and signers(report) == ["mia", "sam"]
  expect report_json(report).contains(`"reason": "signer_needed"`)
  expect report_text(report).contains("the signer was needed for another step at 2026-03-02T13:00")

  signed = raised_past_dan(10_100) + [Event(at(14), "dan", approve), Event(at(15), "cleo", approve)]
  expect report_at(at(18), signed).status == :approved
}

test "no signer is needed while a fresh submission would be blocked too" {
  report = report_at(at(18), raised_past_dan(2_000_000))
  expect report.status == :blocked and cancelled(report).is_empty()

  lowered =
    report_at(at(18), raised_past_dan(2_000_000) + [Event(at(14), "ravi", amount_to(10_100))])
  expect lowered.status == :pending and cancelled(lowered) == [("cleo", :signer_needed, at(14))]
}

test "an edit lists a needed signer and its other cancellations in the order signed" {
  report = report_at(at(18), [
    Event(at(8), "dan", away()),
    Event(at(9), "ravi", submit(9900, "software")),
    Event(at(10), "mia", approve_up_to(11_000)),
    Event(at(10), "cleo", approve_up_to(11_000)),
    Event(at(11), "sam", approve),
    Event(at(12), "dan", :back),
    Event(at(13), "ravi", amount_to(10_100)),
  ])
  expect cancelled(report) == [("cleo", :signer_needed, at(13)), ("sam", :amount_raised, at(13))]
  expect signers(report) == ["mia"]
  expect waits(report)
    == [(:manager("dan"), "dan", at(13, day: 4)), (:review("sam"), "sam", at(13, day: 4))]
}

// dan signs mia's step, and then the raise adds his own. The board has no limit.
fn raised_past_mia(category: Category) -> Report {
  events = [
    Event(at(8), "mia", away()),
    Event(at(9), "ravi", submit(900, category)),
    Event(at(10), "dan", approve_up_to(1500)),
    Event(at(11), "mia", :back),
    Event(at(12), "ravi", amount_to(1200)),
  ]
  report_at(at(18), events, topped_by("board", none))
}

test "a signer is needed if the only manager who could take their step has a review" {
  report = raised_past_mia("legal")
  expect cancelled(report) == [("dan", :signer_needed, at(12))]
  expect waits(report)
    == [(:manager("mia"), "mia", at(12, day: 4)), (:review("cleo"), "cleo", at(9, day: 4))]
}

test "a signer isn't needed if someone else can take their step" {
  report = raised_past_mia("office")
  expect cancelled(report).is_empty()
    and waits(report) == [(:manager("dan"), "cleo", at(12, day: 4))]
}

test "a signature is cancelled if it's by or for the person who's needed" {
  (absent, delegate): (PersonId, PersonId) = each(("dan", "cleo"), ("cleo", "gil"))
  report = report_at(at(18), [
    Event(at(8), "dan", away()),
    Event(at(8), absent, away(delegate)),
    Event(at(9), "ravi", submit(9900)),
    Event(at(10), "mia", approve_up_to(11_000)),
    Event(at(10), delegate, approve_up_to(11_000)),
    Event(at(13), "ravi", amount_to(10_100)),
  ])
  expect report.status == :pending and cancelled(report) == [(delegate, :signer_needed, at(13))]
}

test "a higher manager's signature stays, with no ceiling, when a lower one's signer is needed" {
  report = report_at(at(18), [
    Event(at(8), "mia", away("cleo")),
    Event(at(9), "ravi", submit(900, "events")),
    Event(at(10), "cleo", approve_up_to(50_000)),
    Event(at(11), "ravi", amount_to(50_000)),
    Event(at(12), "dan", approve),
    Event(at(12), "mia", :back),
    Event(at(13), "ravi", amount_to(5000)),
  ])
  expect cancelled(report) == [("cleo", :signer_needed, at(13))] and signers(report) == ["dan"]
  expect waits(report)
    == [(:manager("mia"), "mia", at(13, day: 4)), (:review("dan"), "cleo", at(13, day: 4))]
}

// The claims tell submissions apart by time, so they'd miss a slip that needs it all at one moment.
test "a signer who was needed excuses no signature in the next submission, even at that moment" {
  events = raised_past_dan(10_100) + [
    Event(at(13), "ravi", :withdraw),
    Event(at(13), "ravi", submit(10_100)),
    Event(at(13), "mia", approve_up_to(11_000)),
    Event(at(13), "cleo", approve),
    Event(at(13), "dan", approve),
    Event(at(13), "cleo", approve),
    Event(at(13), "ravi", amount_to(10_200)),
  ]
  report = report_at(at(18), events, refused: [(11, :not_their_turn)])
  expect signers(report) == ["mia"]
}
