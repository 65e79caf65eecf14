// Whole histories in which someone approves up to a ceiling.
import ../chain { Signature, Signer }
import ../fixtures { amount_to, approve, approve_up_to, away, submit }
import ../history { Event, Report }
import ../report_text { report_json, report_text }
import ../request { Decision, Refusal }
import ../steps { Amount, Purchase }
import ./helpers { at, cancelled, report_at, signers, topped_by, waits }

fn approved_by_mia(up_to: Amount?) -> List<Event> {
  [Event(at(9), "ravi", submit(900)), Event(at(10), "mia", :approve(Decision { up_to }))]
}

test "a ceiling above the signer's limit is reported, and adds no step" {
  report = report_at(at(18), approved_by_mia(up_to: 1500))
  expect report.status == :approved and report.steps.map(each => each.step) == [:manager("mia")]
  expect report_text(report).contains("  900.00 up to 1,500.00  ")
  expect report_json(report).contains("\"amount\": 900.00,\n      \"up_to\": 1500.00,\n")
  expect not report_json(report_at(at(18), approved_by_mia(up_to: none))).contains("up_to")
}

test "every other reason for a refusal comes before a low ceiling" {
  stale = Decision { saw: Purchase { amount: 800, category: "software" }, up_to: 800 }
  events = [
    Event(at(9), "mia", approve_up_to(800)),
    Event(at(10), "ravi", submit(900, "software")),
    Event(at(11), "mia", away("tess")),
    Event(at(12), "sam", away("tess")),
    Event(at(13), "ravi", approve_up_to(800)),
    Event(at(14), "tess", approve_up_to(800)),
    Event(at(15), "mia", :approve(stale)),
    Event(at(16), "mia", approve_up_to(800)),
    Event(at(17), "mia", approve),
    Event(at(18), "mia", approve_up_to(800)),
  ]
  refused: List<(Int, Refusal)> = [
    (1, :not_active),
    (5, :own_request),
    (6, :step_needed),
    (7, :purchase_changed),
    (8, :ceiling_too_low),
    (10, :already_signed),
  ]
  expect signers(report_at(at(18), events, refused: refused)) == ["mia"]
}

test "a raise to the ceiling keeps the signature" {
  report = report_at(at(18), approved_by_mia(up_to: 950) + [Event(at(11), "ravi", amount_to(950))])
  expect report.status == :approved and cancelled(report).is_empty()
  expect report.signatures == [
    Signature {
      step: :manager("mia"),
      signer: Signer { person: "mia" },
      amount: 900,
      up_to: 950,
      at: at(10),
    },
  ]
  expect report_text(report).contains("  900.00 up to 950.00  ")
}

test "a cent over the ceiling cancels the signature for good, and its ceiling is still shown" {
  events = approved_by_mia(up_to: 950)
    + [Event(at(11), "ravi", amount_to(950.01)), Event(at(12), "ravi", amount_to(900))]
  report = report_at(at(18), events)
  expect waits(report) == [(:manager("mia"), "mia", at(11, day: 4))] and signers(report).is_empty()
  expect cancelled(report) == [("mia", :amount_raised, at(11))]
  expect report_json(report).contains(`"up_to": 950.00`)
  expect report_text(report).contains("  900.00 up to 950.00  ")
}

test "a raise within the ceiling still adds the steps that the amount needs" {
  events = approved_by_mia(up_to: 1500) + [Event(at(11), "ravi", amount_to(1200))]
  raised = report_at(at(18), events)
  expect signers(raised) == ["mia"] and cancelled(raised).is_empty()
  expect waits(raised) == [(:manager("dan"), "dan", at(11, day: 4))]

  signed = report_at(at(18), events + [Event(at(12), "dan", approve)])
  expect signed.status == :approved and signed.signatures.map(each => each.up_to) == [1500, none]
}

test "a higher manager's signature can stay while a lower manager is asked again" {
  events: List<Event> = [
    Event(at(9), "ravi", submit(4200, "software")),
    Event(at(10), "mia", approve),
    Event(at(11), "dan", approve_up_to(5000)),
    Event(at(12), "sam", approve_up_to(4500)),
    Event(at(13), "ravi", amount_to(4400)),
  ]
  raised = report_at(at(18), events)
  expect raised.status == :pending and cancelled(raised) == [("mia", :amount_raised, at(13))]
  expect waits(raised) == [(:manager("mia"), "mia", at(13, day: 4))]
  expect report_at(at(18), events + [Event(at(14), "mia", approve)]).status == :approved

  // dan has filled a step, so hers goes past him.
  unattended = report_at(at(18), events + [Event(at(14), "mia", away())])
  expect waits(unattended) == [(:manager("mia"), "cleo", at(14, day: 4))]
}

test "a delegate's ceiling outlasts the absence, and isn't lowered with the amount" {
  report = report_at(at(18), [
    Event(at(9), "mia", away("tess")),
    Event(at(10), "ravi", submit(900)),
    Event(at(11), "tess", approve_up_to(1000)),
    Event(at(12), "mia", :back),
    Event(at(13), "ravi", amount_to(500)),
    Event(at(14), "ravi", amount_to(1000)),
  ])
  expect report.status == :approved and cancelled(report).is_empty()
  expect report_text(report).contains("  tess for mia  manager:mia  900.00 up to 1,000.00  ")
}

test "a ceiling doesn't keep a signature whose step is dropped, or whose request has ended" {
  signed: List<Event> = [
    Event(at(9), "ravi", submit(4200)),
    Event(at(10), "mia", approve_up_to(5000)),
    Event(at(11), "dan", approve_up_to(5000)),
  ]
  edits = [Event(at(12), "ravi", amount_to(900)), Event(at(13), "ravi", amount_to(4200))]
  restored = report_at(at(18), signed + edits)
  expect cancelled(restored) == [("dan", :step_dropped, at(12))]
  expect waits(restored) == [(:manager("dan"), "dan", at(13, day: 4))]

  second_try = [Event(at(12), "ravi", :withdraw), Event(at(13), "ravi", submit(4200))]
  resent = report_at(at(18), signed + second_try)
  expect cancelled(resent) == [("mia", :withdrawn, at(12)), ("dan", :withdrawn, at(12))]
  expect signers(resent).is_empty()
}

// mia's step goes up to dan, who has this limit. He or his delegate approves 400.00 up to 2,000.00.
// There's a board, so that he isn't needed for the step that a raise adds for him.
fn raised_after_stand_in(limit: Amount, amount: Amount) -> Report {
  var policy = topped_by("board", 1_000_000)
  for edit person in policy.people {
    if person.id == "dan" { person.limit = limit }
  }

  events = [
    Event(at(9), "mia", away()),
    Event(at(10), "dan", away("gil")),
    Event(at(11), "ravi", submit(400)),
    Event(at(12), each("dan", "gil"), approve_up_to(2000)),
    Event(at(13), "ravi", amount_to(amount)),
  ]
  report_at(at(18), events, policy)
}

test "a stand-in with a lower limit than the step's manager is good only up to that limit" {
  expect raised_after_stand_in(500, 500).status == :approved

  report = raised_after_stand_in(500, each(500.01, 1000, 1200))
  expect report.status != :approved and signers(report).is_empty()
  expect report.cancellations.map(each => each.reason) == [:amount_raised]
}

test "a stand-in whose limit is as high as the step's manager's is good up to their ceiling" {
  report = raised_after_stand_in(1000, 2000)
  expect report.signatures.size == 1 and cancelled(report).is_empty()
}

test "a reviewer whose signature stays doesn't also get the step that a raise adds for them" {
  report = report_at(at(18), [
    Event(at(9), "ravi", submit(900, "events")),
    Event(at(10), "dan", approve_up_to(1500)),
    Event(at(11), "mia", approve_up_to(1500)),
    Event(at(12), "ravi", amount_to(1200)),
  ])
  expect cancelled(report).is_empty()
  expect waits(report) == [(:manager("dan"), "cleo", at(12, day: 4))]
}

// README.md warns of this.
test "someone whose ceiling covers a raise can neither lower it nor reject the request" {
  events = [
    Event(at(9), "ravi", submit(20_000)),
    Event(at(10), "mia", approve),
    Event(at(10), "dan", approve_up_to(25_000)),
    Event(at(11), "ravi", amount_to(21_000)),
    Event(at(12), "dan", each(:reject(Decision {}), approve_up_to(21_000))),
  ]
  expect report_at(at(18), events, refused: [(5, :already_signed)]).status == :pending
}
