// Whole histories from March 2026, in a company where limits don't always grow toward the top:
//
//   cleo 1,000,000
//   └─ dan 10,000, who reviews events
//      ├─ mia 1,000
//      │  ├─ ravi
//      │  └─ tess
//      └─ pat 50,000
//         └─ bo
import ./absences { Absence }
import ./chain { CancelReason, Signer }
import ./company { Category, Company, Person, PersonId, Policy }
import ./history { Event, History, Report, replay }
import ./report_text { report_json, report_text }
import ./request { Action, Amendment, Decision }
import ./steps { Amount, Purchase, Step }

fn policy() -> Policy {
  Policy {
    people: [
      Person { id: "cleo", limit: 1_000_000 },
      Person { id: "dan", manager: "cleo", limit: 10_000 },
      Person { id: "mia", manager: "dan", limit: 1000 },
      Person { id: "pat", manager: "dan", limit: 50_000 },
      Person { id: "ravi", manager: "mia" },
      Person { id: "tess", manager: "mia" },
      Person { id: "bo", manager: "pat" },
    ],
    categories: Map.of_pairs([("office", []), ("events", ["dan"])]),
    timeout_hours: 48,
  }
}

const first_of_march = Moment.from_seconds(1_772_323_200)

pub fn at(hour: Int, day: Int = 2) -> Moment { first_of_march + 24h * (day - 1) + 1h * hour }

pub const approve: Action = :approve(Decision {})

pub fn submit(amount: Amount, category: Category) -> Action {
  :submit(Purchase { amount, category })
}

pub fn amount_to(amount: Amount) -> Action { :amend(Amendment { amount }) }

pub fn away(delegate: PersonId? = none) -> Action { :away(Absence { delegate }) }

// Replays a history in which no event is refused.
pub fn report_of(
  requester: PersonId,
  take events: List<Event>,
  as_of: Moment,
  company: Policy = policy(),
) -> Report {
  report = replay(Frozen.of(Company(company)), History { requester, events }, as_of)
  expect report.refused.is_empty() and report.later_events == 0
  report
}

pub fn signers(report: Report) -> List<Text> { report.signatures.map(each => each.signer.person) }

pub fn cancelled(report: Report) -> List<(Text, CancelReason, Moment)> {
  report.cancellations.map(each => (each.signature.signer.person, each.reason, each.at))
}

// Each open step, with who it waits on and when it's due.
pub fn waits(report: Report) -> List<(Step, Text, Moment)> {
  report.waiting.map(each => (each.step, each.approver.person, each.due))
}

// The desks that the first open step has been on.
pub fn trail(report: Report) -> List<Text> { report.waiting[0].trail.map(desk => desk.person) }

// Who may approve something, in alphabetical order.
pub fn offered(report: Report) -> List<Text> {
  report.actions
    .filter(open => open.action == :approve)
    .map(open => match open.on_behalf_of {
      some(principal) => "{open.person} for {principal}"
      none => "{open.person}"
    })
    .sorted()
}

// dan is needed as a manager, so cleo has his review.
fn reviewed_by_cleo() -> List<Event> {
  [
    Event(at(9), "ravi", submit(5000, "events")),
    Event(at(10), "cleo", approve),
    Event(at(11), "mia", approve),
  ]
}

test "a review goes back to the reviewer, when an edit drops their unsigned step as a manager" {
  events = reviewed_by_cleo() + [Event(at(13), "ravi", amount_to(900))]
  report = report_of("ravi", events, at(9, day: 3))
  expect report.status == :pending
  expect waits(report) == [(:review("dan"), "dan", at(13, day: 4))]
  expect signers(report) == ["mia"] and offered(report) == ["dan"]
  expect cancelled(report) == [("cleo", :reviewer_free, at(13))]
  expect report_json(report).contains(`"reason": "reviewer_free"`)
  expect report_text(report).contains("the reviewer was free to review it at 2026-03-02T13:00:00Z")
}

test "a stand-in's review stays if the dropped step was signed, through later edits too" {
  events = reviewed_by_cleo() + [
    Event(at(12), "dan", approve),
    Event(at(13), "ravi", amount_to(900)),
    Event(at(14), "ravi", amount_to(800)),
  ]
  report = report_of("ravi", events, at(9, day: 3))
  expect report.status == :approved and signers(report) == ["cleo", "mia"]
  expect cancelled(report) == [("dan", :step_dropped, at(13))]
}

test "a stand-in's review stays while the reviewer is still needed as a manager" {
  events = reviewed_by_cleo() + [Event(at(13), "ravi", amount_to(1000.01))]
  report = report_of("ravi", events, at(9, day: 3))
  expect cancelled(report).is_empty()
  expect waits(report) == [(:manager("dan"), "dan", at(11, day: 4))]
}

test "a review that went up for being overdue survives a lower amount" {
  events = [
    Event(at(9), "ravi", submit(900, "events")),
    Event(at(11), "mia", approve),
    Event(at(10, day: 4), "cleo", approve),
    Event(at(11, day: 4), "ravi", amount_to(800)),
  ]
  report = report_of("ravi", events, at(9, day: 5))
  expect report.status == :approved and cancelled(report).is_empty()
}

// dan's limit is lower than pat's, and just covers the amount.
fn left_with_pat() -> List<Event> {
  [Event(at(8), "cleo", away()), Event(at(9), "bo", submit(10_000, "office"))]
}

test "an overdue step goes to a manager with a lower limit, if that covers the amount" {
  report = report_of("bo", left_with_pat(), at(9, day: 5))
  expect waits(report) == [(:manager("pat"), "dan", at(9, day: 6))]
  expect trail(report) == ["pat", "dan"] and report.waiting[0].trail[1].reason == :overdue
  expect offered(report) == ["dan", "pat"]
}

test "a limit that covers the amount is enough to sign with, in person or through a delegate" {
  signer: PersonId = each("dan", "tess")
  events =
    left_with_pat() + [Event(at(10), "dan", away("tess")), Event(at(10, day: 4), signer, approve)]
  report = report_of("bo", events, at(9, day: 5))
  expect report.status == :approved and signers(report) == [signer]
}

test "a step falls back when a raise goes past the limit of the manager who has it" {
  events = left_with_pat() + [Event(at(10, day: 4), "bo", amount_to(10_000.01))]
  report = report_of("bo", events, at(9, day: 5))
  expect waits(report) == [(:manager("pat"), "pat", at(9, day: 4))] and report.waiting[0].is_overdue
  expect trail(report) == ["pat", "dan"] and offered(report) == ["pat"]
}

test "after such a raise the step goes up if it can, and the manager's delegate can't act on it" {
  events = left_with_pat() + [
    Event(at(10), "dan", away("tess")),
    Event(at(10), "cleo", :back),
    Event(at(10, day: 4), "bo", amount_to(10_000.01)),
  ]
  report = report_of("bo", events, at(9, day: 5))
  expect waits(report) == [(:manager("pat"), "cleo", at(10, day: 6))]
  expect trail(report) == ["pat", "dan", "cleo"] and offered(report) == ["cleo", "pat"]
}

fn left_with(delegate: PersonId) -> List<Event> {
  [Event(at(8), "mia", away(delegate)), Event(at(9), "ravi", submit(900, "office"))]
}

test "an overdue step passes over the manager who sat on it as a delegate" {
  report = report_of("ravi", left_with("dan"), at(9, day: 5))
  expect waits(report) == [(:manager("mia"), "cleo", at(9, day: 6))]
  expect trail(report) == ["mia", "cleo"] and offered(report) == ["cleo", "dan for mia", "mia"]
}

test "with nobody else above, it stays with that delegate, marked overdue" {
  events = [Event(at(8), "cleo", away())] + left_with("dan")
  report = report_of("ravi", events, at(9, day: 5))
  expect waits(report) == [(:manager("mia"), "dan", at(9, day: 4))] and report.waiting[0].is_overdue
  expect report.waiting[0].approver == Signer { person: "dan", on_behalf_of: "mia" }
  expect trail(report) == ["mia"]
}

test "an overdue step passes over a manager who has the same delegate" {
  events = [Event(at(8), "dan", away("tess"))] + left_with("tess")
  report = report_of("ravi", events, at(9, day: 5))
  expect waits(report) == [(:manager("mia"), "cleo", at(9, day: 6))]
  expect offered(report) == ["cleo", "mia", "tess for mia"]
}

test "an overdue step that has fallen back to someone isn't handed to them afresh" {
  events = left_with("tess") + [
    Event(at(10, day: 4), "cleo", away()),
    Event(at(11, day: 4), "dan", away()),
    Event(at(12, day: 4), "cleo", away("tess")),
  ]
  report = report_of("ravi", events, at(9, day: 5))
  expect waits(report) == [(:manager("mia"), "tess", at(9, day: 4))]
    and report.waiting[0].is_overdue
  expect trail(report) == ["mia", "dan"]
}

test "a step that's left unattended in good time can go to someone who had it earlier" {
  events = left_with("tess")
    + [Event(at(10, day: 4), "cleo", away("tess")), Event(at(11, day: 4), "dan", away())]
  report = report_of("ravi", events, at(9, day: 5))
  expect waits(report) == [(:manager("mia"), "tess", at(11, day: 6))]
  expect trail(report) == ["mia", "dan", "cleo"]
}
