// Whole histories with ceilings, in the company of examples/company.json. ravi makes the requests,
// and events are an hour apart from 09:00 on 2 March 2026.
import json
import time
import ./absences { Absence }
import ./chain { CancelReason, Signature, Signer }
import ./company { Category, Company, Person, PersonId, Policy }
import ./history { Event, History, Report, replay }
import ./report_text { report_json, report_text }
import ./request { Action, Amendment, Decision }
import ./steps { Amount, Purchase }

const company_json: Str = embed "../examples/company.json"

fn example_policy() -> Policy { json.decode_strict<Policy>(company_json) }

fn march(day: Int, hour: Int) -> Moment {
  time.parse("2026-03-{day.zero_pad(2)}T{hour.zero_pad(2)}:00:00Z") else panic("it's a time")
}

type Move = (PersonId, Action)

fn submit(amount: Amount, category: Category = "office") -> Move {
  ("ravi", :submit(Purchase { amount, category }))
}

fn amend(amount: Amount, category: Category? = none) -> Move {
  ("ravi", :amend(Amendment { amount, category }))
}

fn approve(by: PersonId, up_to: Amount? = none) -> Move { (by, :approve(Decision { up_to })) }

fn replay_moves(moves: [Move], policy: Policy = example_policy()) -> Report {
  var events = List<Event>()
  for index, (by, action) in moves { events.push(Event(march(2, 9 + index), by, action)) }
  replay(Frozen.of(Company(policy)), History { requester: "ravi", events }, march(2, 18))
}

// Replays a history in which no event is refused.
fn report_of(moves: [Move], policy: Policy = example_policy()) -> Report {
  report = replay_moves(moves, policy)
  expect report.refused.is_empty() and report.later_events == 0
  report
}

fn waits_on(report: Report) -> List<Text> { report.waiting.map(each => each.approver.person) }

fn cancelled(report: Report) -> List<(Text, CancelReason)> {
  report.cancellations.map(each => (each.signature.signer.person, each.reason))
}

test "a ceiling above the signer's limit is reported, and adds no step" {
  report = report_of([submit(900), approve("mia", 1500)])
  expect report.status == :approved and report.steps.map(each => each.step) == [:manager("mia")]
  expect report_text(report).contains("  900.00 up to 1,500.00  ")
  expect report_json(report).contains("\"amount\": 900.00,\n      \"up_to\": 1500.00,\n")
  expect not report_json(report_of([submit(900), approve("mia")])).contains("up_to")
}

test "a ceiling doesn't cover another category" {
  report = report_of([submit(900), approve("mia", 1000), amend(950, "software")])
  expect cancelled(report) == [("mia", :category_changed)] and waits_on(report) == ["mia", "sam"]
}

test "every other reason for a refusal comes before a low ceiling" {
  stale = Decision { saw: Purchase { amount: 800, category: "software" }, up_to: 800 }
  report = replay_moves([
    approve("mia", 800),
    submit(900, "software"),
    ("mia", :away(Absence { delegate: "tess" })),
    ("sam", :away(Absence { delegate: "tess" })),
    approve("ravi", 800),
    approve("tess", 800),
    ("mia", :approve(stale)),
    approve("mia", 800),
    approve("mia"),
    approve("mia", 800),
  ])
  expect report.refused.map(each => each.reason) == [
    :not_active,
    :own_request,
    :step_needed,
    :purchase_changed,
    :ceiling_too_low,
    :already_signed,
  ]
}

test "a raise to the ceiling keeps the signature" {
  report = report_of([submit(900), approve("mia", 950), amend(950)])
  expect report.status == :approved and report.cancellations.is_empty()
  expect report.signatures == [
    Signature {
      step: :manager("mia"),
      signer: Signer { person: "mia" },
      amount: 900,
      up_to: 950,
      at: march(2, 10),
    },
  ]
  expect report_text(report).contains("  900.00 up to 950.00  ")
}

test "a cent more cancels it for good, and it still shows its ceiling" {
  report = report_of([submit(900), approve("mia", 950), amend(950.01), amend(900)])
  expect waits_on(report) == ["mia"] and report.signatures.is_empty()
  expect cancelled(report) == [("mia", :amount_raised)]
  expect report_json(report).contains(`"up_to": 950.00`)
  expect report_text(report).contains("  900.00 up to 950.00  ")
}

test "a raise within the ceiling still adds the steps that the amount needs" {
  moves: List<Move> = [submit(900), approve("mia", 1500), amend(1200)]
  raised = report_of(moves)
  expect raised.signatures.size == 1 and raised.cancellations.is_empty()
  expect waits_on(raised) == ["dan"] and raised.waiting[0].due == march(4, 11)

  signed = report_of(moves + [approve("dan")])
  expect signed.status == :approved and signed.signatures.map(each => each.up_to) == [1500, none]
}

test "a higher manager's signature can stay while a lower manager is asked again" {
  moves: List<Move> = [
    submit(4200, "software"),
    approve("mia"),
    approve("dan", 5000),
    approve("sam", 4500),
    amend(4400),
  ]
  raised = report_of(moves)
  expect raised.status == :pending and cancelled(raised) == [("mia", :amount_raised)]
  expect waits_on(raised) == ["mia"] and raised.waiting[0].due == march(4, 13)
  expect report_of(moves + [approve("mia")]).status == :approved

  // dan has filled a step, so hers goes past him.
  leaves: Move = ("mia", :away(Absence {}))
  expect waits_on(report_of(moves + [leaves])) == ["cleo"]
}

test "a delegate's ceiling outlasts the absence, and isn't lowered with the amount" {
  report = report_of([
    ("mia", :away(Absence { delegate: "tess" })),
    submit(900),
    approve("tess", 1000),
    ("mia", :back),
    amend(500),
    amend(1000),
  ])
  expect report.status == :approved and report.cancellations.is_empty()
  expect report_text(report).contains("  tess for mia  manager:mia  900.00 up to 1,000.00  ")
}

test "a ceiling doesn't keep a signature whose step is dropped, or whose request has ended" {
  signed: List<Move> = [submit(4200), approve("mia", 5000), approve("dan", 5000)]
  restored = report_of(signed + [amend(900), amend(4200)])
  expect cancelled(restored) == [("dan", :step_dropped)] and waits_on(restored) == ["dan"]

  withdraw: Move = ("ravi", :withdraw)
  resent = report_of(signed + [withdraw, submit(4200)])
  expect cancelled(resent) == [("mia", :withdrawn), ("dan", :withdrawn)]
  expect resent.signatures.is_empty()
}

// mia's step goes up to dan, who has this limit. He or his delegate approves 400.00 up to 2,000.00.
// There's a board, so that he isn't needed for the step that a raise adds for him.
fn raised_after_stand_in(limit: Amount, amount: Amount) -> Report {
  var policy = example_policy()
  for edit person in policy.people {
    if person.id == "dan" { person.limit = limit }
    if person.id == "cleo" { person.manager = "board" }
  }

  policy.people.push(Person { id: "board", limit: 1_000_000 })
  moves: List<Move> = [
    ("mia", :away(Absence {})),
    ("dan", :away(Absence { delegate: "gil" })),
    submit(400),
    approve(each("dan", "gil"), 2000),
    amend(amount),
  ]
  report_of(moves, policy)
}

test "a stand-in with a lower limit than the step's manager is good only up to that limit" {
  expect raised_after_stand_in(500, 500).status == :approved

  report = raised_after_stand_in(500, each(500.01, 1000, 1200))
  expect report.status != :approved and report.signatures.is_empty()
  expect report.cancellations.map(each => each.reason) == [:amount_raised]
}

test "a stand-in whose limit is as high as that manager's is good up to their ceiling" {
  report = raised_after_stand_in(1000, 2000)
  expect report.signatures.size == 1 and report.cancellations.is_empty()
}

test "a reviewer whose signature stays doesn't also get the step that a raise adds for them" {
  var policy = example_policy()
  policy.categories["tools"] = ["dan"]
  moves: List<Move> = [
    submit(900, "tools"),
    approve("dan", 1500),
    approve("mia", 1500),
    amend(1200),
  ]
  report = report_of(moves, policy)
  expect report.cancellations.is_empty() and waits_on(report) == ["cleo"]
  expect report.waiting[0].step == :manager("dan")
}
