// What the tests of whole histories share. Each other file in this folder has one subject.
//
// Unless a test says otherwise, ravi makes the request, in the company of examples/company.json.
// Its timeout is 48 hours, and these are its people's limits:
//
//   cleo 1,000,000
//   ├─ dan 10,000
//   │  └─ mia 1,000
//   │     ├─ ravi
//   │     └─ tess
//   └─ gil 5,000
//      └─ sam, who reviews software
import json
import ../chain { CancelReason }
import ../company { Company, Person, PersonId, Policy }
import ../fixtures { company_json, offices_json, utc }
import ../history { Event, History, Report, replay }
import ../request { Refusal }
import ../steps { Amount, Step }

// It has more categories than the file, so that managers can be reviewers too.
pub fn example_policy() -> Policy {
  var policy = json.decode_strict<Policy>(company_json)
  policy.categories["events"] = ["dan"]
  policy.categories["both"] = ["dan", "sam"]
  policy.categories["legal"] = ["cleo"]
  policy.categories["travel"] = ["mia"]
  policy
}

// The same people, with a timeout of 16 hours. They work from 09:00 to 17:00 in London, but for sam
// and tess in New York. The clocks go forward on 8 March in New York, and on the 29th in London.
pub fn offices_policy() -> Policy { json.decode_strict<Policy>(offices_json) }

// Adds a new head of the company.
pub fn topped_by(head: PersonId, limit: Amount?, take policy: Policy = example_policy()) -> Policy {
  for edit person in policy.people {
    if person.manager is none { person.manager = head }
  }

  policy.people.push(Person { id: head, limit: limit else 0 })
  policy
}

// A time in UTC in 2026, when 2 March is a Monday.
pub fn at(hour: Int, minute: Int = 0, day: Int = 2, month: Int = 3) -> Moment {
  utc("2026-{month.zero_pad(2)}-{day.zero_pad(2)}T{hour.zero_pad(2)}:{minute.zero_pad(2)}")
}

// Replays all of a history, and expects just these events to be refused. They're numbered from 1.
pub fn report_at(
  as_of: Moment,
  take events: List<Event>,
  policy: Policy = example_policy(),
  requester: PersonId = "ravi",
  refused: List<(Int, Refusal)> = [],
) -> Report {
  report = replay(Frozen.of(Company(policy)), History { requester, events }, as_of)
  expect report.refused.map(each => (each.event, each.reason)) == refused
  expect report.later_events == 0
  report
}

pub fn signers(report: Report) -> List<Text> { report.signatures.map(each => each.signer.person) }

// Whose signatures were cancelled, why and when.
pub fn cancelled(report: Report) -> List<(Text, CancelReason, Moment)> {
  report.cancellations.map(each => (each.signature.signer.person, each.reason, each.at))
}

// Each open step, with who it waits on and when it's due.
pub fn waits(report: Report) -> List<(Step, Text, Moment)> {
  report.waiting.map(each => (each.step, each.approver.person, each.due))
}

// The desks that the first open step has been on, and why it came to each.
pub fn trail(report: Report) -> List<Text> {
  report.waiting[0].trail.map(desk => "{desk.person} {desk.reason.name}")
}

// Who may approve something, in alphabetical order.
pub fn offered(report: Report) -> List<Text> {
  report.actions
    .filter(open => open.action == :approve)
    .map(open => match open.on_behalf_of {
      some(principal) => "{open.person} for {principal}"
      none => "{open.person}"
    })
    .sorted()
}
