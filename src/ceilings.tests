// Whole histories with ceilings, in the company of examples/company.json. ravi makes the requests,
// and events are an hour apart from 09:00 on 2 March 2026.
import json
import time
import ./absences { Absence }
import ./chain { CancelReason, Signature, Signer }
import ./company { Category, Company, PersonId, Policy }
import ./history { Event, History, Report, replay }
import ./report_text { report_json, report_text }
import ./request { Action, Amendment, Decision }
import ./steps { Amount, Purchase }

const company_json: Str = embed "../examples/company.json"

fn example_policy() -> Policy { json.decode_strict<Policy>(company_json) }

fn march(day: Int, hour: Int) -> Moment {
  time.parse("2026-03-{day.zero_pad(2)}T{hour.zero_pad(2)}:00:00Z") else panic("it's a time")
}

type Move = (PersonId, Action)

fn submit(amount: Amount, category: Category = "office") -> Move {
  ("ravi", :submit(Purchase { amount, category }))
}

fn amend(amount: Amount, category: Category? = none) -> Move {
  ("ravi", :amend(Amendment { amount, category }))
}

fn approve(by: PersonId, up_to: Amount? = none) -> Move { (by, :approve(Decision { up_to })) }

fn replay_moves(moves: [Move], policy: Policy = example_policy()) -> Report {
  var events = List<Event>()
  for index, (by, action) in moves { events.push(Event(march(2, 9 + index), by, action)) }
  replay(Frozen.of(Company(policy)), History { requester: "ravi", events }, march(2, 18))
}

// Replays a history in which no event is refused.
fn report_of(moves: [Move], policy: Policy = example_policy()) -> Report {
  report = replay_moves(moves, policy)
  expect report.refused.is_empty() and report.later_events == 0
  report
}

fn waits_on(report: Report) -> List<Text> { report.waiting.map(each => each.approver.person) }

fn cancelled(report: Report) -> List<(Text, CancelReason)> {
  report.cancellations.map(each => (each.signature.signer.person, each.reason))
}

test "a ceiling above the signer's limit is reported, and adds no step" {
  report = report_of([submit(900), approve("mia", 1500)])
  expect report.status == :approved and report.steps.map(each => each.step) == [:manager("mia")]
  expect report_text(report).contains("  900.00 up to 1,500.00  ")
  expect report_json(report).contains("\"amount\": 900.00,\n      \"up_to\": 1500.00,\n")
  expect not report_json(report_of([submit(900), approve("mia")])).contains("up_to")
}

test "a ceiling doesn't cover another category" {
  report = report_of([submit(900), approve("mia", 1000), amend(950, "software")])
  expect cancelled(report) == [("mia", :category_changed)] and waits_on(report) == ["mia", "sam"]
}

test "every other reason for a refusal comes before a low ceiling" {
  stale = Decision { saw: Purchase { amount: 800, category: "software" }, up_to: 800 }
  report = replay_moves([
    approve("mia", 800),
    submit(900, "software"),
    ("mia", :away(Absence { delegate: "tess" })),
    ("sam", :away(Absence { delegate: "tess" })),
    approve("ravi", 800),
    approve("tess", 800),
    ("mia", :approve(stale)),
    approve("mia", 800),
    approve("mia"),
    approve("mia", 800),
  ])
  expect report.refused.map(each => each.reason) == [
    :not_active,
    :own_request,
    :step_needed,
    :purchase_changed,
    :ceiling_too_low,
    :already_signed,
  ]
}
