// Whole histories in which someone stands in for another.
import ./company { Category, PersonId }
import ./fixtures { amount_to, approve, approve_up_to, away, submit }
import ./history { Event, Report }
import ./report_text { report_json, report_text }
import ./request { Action, Amendment, Decision }
import ./steps { Amount }
import ./stories/helpers {
  at, cancelled, offered, offices_policy, report_at, signers, topped_by, trail, waits,
}

fn sam_leaves(delegate: PersonId) -> Event { Event(at(8), "sam", away(delegate, until: at(12))) }

test "a review starts afresh when a lowering frees the reviewer's delegate" {
  events = [
    sam_leaves("dan"),
    Event(at(9), "ravi", submit(5000, "software")),
    Event(at(11), "ravi", amount_to(900)),
    Event(at(13), "mia", approve),
    Event(at(13), "gil", approve),
  ]
  report = report_at(at(18), events, refused: [(5, :not_their_turn)])
  expect waits(report) == [(:review("sam"), "sam", at(11, day: 4))]
    and trail(report) == ["sam opened"]
}

test "it does so too if the delegate was needed for another review" {
  events = [
    sam_leaves("cleo"),
    Event(at(9), "ravi", submit(5000, "both")),
    Event(at(11), "ravi", amount_to(900)),
    Event(at(13), "mia", approve),
    Event(at(13), "dan", approve),
    Event(at(13), "gil", approve),
  ]
  report = report_at(at(18), events, refused: [(6, :not_their_turn)])
  expect waits(report) == [(:review("sam"), "sam", at(11, day: 4))]
    and trail(report) == ["sam opened"]
}

test "it does so too after a raise and a lowering, even once the reviewer is back" {
  report = report_at(at(18), [
    sam_leaves("dan"),
    Event(at(9), "ravi", submit(900, "software")),
    Event(at(10), "ravi", amount_to(5000)),
    Event(at(13), "ravi", amount_to(2000)),
    Event(at(14), "ravi", amount_to(900)),
  ])
  expect waits(report)
    == [(:manager("mia"), "mia", at(9, day: 4)), (:review("sam"), "sam", at(14, day: 4))]
}

fn reviewed_by_gil() -> List<Event> {
  [
    sam_leaves("dan"),
    Event(at(9), "ravi", submit(5000, "software")),
    Event(at(10), "mia", approve),
    Event(at(10), "gil", approve),
  ]
}

test "a stand-in's review is cancelled when a lowering frees the reviewer's delegate" {
  report = report_at(at(11), reviewed_by_gil() + [Event(at(11), "ravi", amount_to(900))])
  expect cancelled(report) == [("gil", :reviewer_free, at(11))]
  expect waits(report) == [(:review("sam"), "dan", at(11, day: 4))]
  expect offered(report) == ["dan for sam", "sam"]
}

test "it stays if the delegate has signed their own step, through later edits too" {
  report = report_at(
    at(18),
    reviewed_by_gil() + [
      Event(at(10), "dan", approve),
      Event(at(11), "ravi", amount_to(900)),
      Event(at(11), "ravi", amount_to(800)),
    ],
  )
  expect report.status == :approved and cancelled(report) == [("dan", :step_dropped, at(11))]
}

test "a review that the reviewer signed while away stays" {
  report = report_at(at(18), [
    sam_leaves("dan"),
    Event(at(9), "ravi", submit(5000, "software")),
    Event(at(10), "sam", approve),
    Event(at(11), "ravi", amount_to(900)),
  ])
  expect signers(report) == ["sam"] and cancelled(report).is_empty()
}

test "a review stays where it went if the delegate was away as well" {
  report = report_at(at(18), [
    sam_leaves("dan"),
    Event(at(8), "dan", away(until: at(10))),
    Event(at(9), "ravi", submit(5000, "software")),
    Event(at(10), "mia", approve),
    Event(at(11), "ravi", amount_to(900)),
  ])
  expect waits(report) == [(:review("sam"), "gil", at(9, day: 4))]
}

fn sent_while_mia_is_away(delegate: PersonId?) -> List<Event> {
  [Event(at(8), "mia", away(delegate)), Event(at(9), "ravi", submit(5000))]
}

test "a manager's step starts afresh when a lowering frees their delegate" {
  report =
    report_at(at(18), sent_while_mia_is_away("dan") + [Event(at(11), "ravi", amount_to(900))])
  expect waits(report) == [(:manager("mia"), "dan", at(11, day: 4))]
  expect offered(report) == ["dan for mia", "mia"]
}

test "it also gets a full timeout if it had nowhere else to go" {
  events = [Event(at(8), "cleo", away())] + sent_while_mia_is_away("dan")
  report = report_at(at(18), events + [Event(at(11), "ravi", amount_to(900))])
  expect waits(report) == [(:manager("mia"), "dan", at(11, day: 4))]
}

test "a manager's step that a stand-in has signed stays signed" {
  events = sent_while_mia_is_away("dan")
    + [Event(at(10), "cleo", approve), Event(at(11), "ravi", amount_to(900))]
  report = report_at(at(18), events)
  expect report.status == :approved and cancelled(report).is_empty()
}

test "a step that went up for want of any delegate stays there" {
  report = report_at(at(18), sent_while_mia_is_away(none) + [Event(at(11), "ravi", amount_to(900))])
  expect waits(report) == [(:manager("mia"), "cleo", at(9, day: 4))]
}

// dan is needed as a manager, and so is cleo, his delegate. Two others sign his two steps.
test "stand-ins for both of a reviewer's steps don't get a requester around their delegate" {
  company = topped_by("chair", 10_000_000, topped_by("board", 10_000_000))
  events = [
    Event(at(8), "dan", away("cleo")),
    Event(at(9), "ravi", submit(50_000, "events")),
    Event(at(10), "mia", approve),
    Event(at(10), "board", approve),
    Event(at(10), "chair", approve),
    Event(at(11), "ravi", amount_to(each(5000, 900))),
    Event(at(11), "ravi", amount_to(900)),
  ]
  report = report_at(at(18), events, company)
  expect waits(report) == [(:review("dan"), "cleo", at(11, day: 4))]
  expect cancelled(report) == [("board", :reviewer_free, at(11)), ("chair", :step_dropped, at(11))]
}

// No amount is small enough for mia to have her own review.
test "a stand-in's review stays if the reviewer is always needed as a manager" {
  events = [
    Event(at(8), "mia", away("dan")),
    Event(at(9), "ravi", submit(5000, "travel")),
    Event(at(10), "cleo", approve),
    Event(at(10), "board", approve),
    Event(at(11), "ravi", amount_to(900)),
  ]
  report = report_at(at(18), events, topped_by("board", 10_000_000))
  expect report.status == :approved and cancelled(report).is_empty()
}

test "a change of category gives a manager's delegate back the step that they were too busy for" {
  events = [
    Event(at(8), "mia", away("sam")),
    Event(at(9), "ravi", submit(900, "software")),
    Event(at(9), "ravi", :amend(Amendment { category: "office" })),
    Event(at(10), "dan", approve),
  ]
  report = report_at(at(10), events, refused: [(4, :not_their_turn)])
  expect offered(report) == ["mia", "sam for mia"] and trail(report) == ["mia opened"]
  expect waits(report) == [(:manager("mia"), "sam", at(9, day: 4))]
}

fn edited_an_hour_before_its_due(category: Category) -> Report {
  report_at(at(9, day: 4), [
    Event(at(9), "ravi", submit(20)),
    Event(at(8, day: 4), "ravi", :amend(Amendment { amount: 900, category })),
  ])
}

test "a change of category gives every step a full timeout" {
  expect waits(edited_an_hour_before_its_due("software"))
    == [(:manager("mia"), "mia", at(8, day: 6)), (:review("sam"), "sam", at(8, day: 6))]
}

test "an edit that names the same category doesn't" {
  expect waits(edited_an_hour_before_its_due("office")) == [(:manager("mia"), "dan", at(9, day: 6))]
}

test "a change of category takes a step back from a manager that it had gone up to" {
  report = report_at(at(10, day: 4), [
    Event(at(9), "ravi", submit(20)),
    Event(at(10, day: 4), "ravi", :amend(Amendment { category: "software" })),
  ])
  expect trail(report) == ["mia opened"] and offered(report) == ["mia", "sam"]
}

// cleo signs dan's step, and then the raise adds her own.
fn raised_past_dan(amount: Amount) -> List<Event> {
  [
    Event(at(8), "dan", away()),
    Event(at(9), "ravi", submit(9900, "software")),
    Event(at(10), "mia", approve_up_to(max(amount, 11_000))),
    Event(at(10), "sam", approve_up_to(max(amount, 11_000))),
    Event(at(10), "cleo", approve_up_to(max(amount, 11_000))),
    Event(at(12), "dan", :back),
    Event(at(13), "ravi", amount_to(amount)),
  ]
}

test "a raise that would block the request cancels the signature of whoever is needed elsewhere" {
  report = report_at(at(18), raised_past_dan(10_100))
  expect report.status == :pending and waits(report) == [(:manager("dan"), "dan", at(13, day: 4))]
  expect cancelled(report) == [("cleo", :signer_needed, at(13))]
    and signers(report) == ["mia", "sam"]
  expect report_json(report).contains(`"reason": "signer_needed"`)
  expect report_text(report).contains("the signer was needed for another step at 2026-03-02T13:00")

  signed = raised_past_dan(10_100) + [Event(at(14), "dan", approve), Event(at(15), "cleo", approve)]
  expect report_at(at(18), signed).status == :approved
}

test "it cancels nothing if a fresh submission would be blocked too, until it's lowered" {
  report = report_at(at(18), raised_past_dan(2_000_000))
  expect report.status == :blocked and cancelled(report).is_empty()

  lowered =
    report_at(at(18), raised_past_dan(2_000_000) + [Event(at(14), "ravi", amount_to(10_100))])
  expect lowered.status == :pending and cancelled(lowered) == [("cleo", :signer_needed, at(14))]
}

// dan signs mia's step, and then the raise adds his own. The board has no limit.
fn raised_past_mia(category: Category) -> Report {
  events = [
    Event(at(8), "mia", away()),
    Event(at(9), "ravi", submit(900, category)),
    Event(at(10), "dan", approve_up_to(1500)),
    Event(at(11), "mia", :back),
    Event(at(12), "ravi", amount_to(1200)),
  ]
  report_at(at(18), events, topped_by("board", none))
}

test "a signer is needed if the only manager who could take their step has a review" {
  report = raised_past_mia("legal")
  expect cancelled(report) == [("dan", :signer_needed, at(12))]
  expect waits(report)
    == [(:manager("mia"), "mia", at(12, day: 4)), (:review("cleo"), "cleo", at(9, day: 4))]
}

test "a signer isn't needed if someone else can take their step" {
  report = raised_past_mia("office")
  expect cancelled(report).is_empty()
    and waits(report) == [(:manager("dan"), "cleo", at(12, day: 4))]
}

test "a signature is cancelled if it's by or for the person who's needed" {
  (absent, delegate): (PersonId, PersonId) = each(("dan", "cleo"), ("cleo", "gil"))
  report = report_at(at(18), [
    Event(at(8), "dan", away()),
    Event(at(8), absent, away(delegate)),
    Event(at(9), "ravi", submit(9900)),
    Event(at(10), "mia", approve_up_to(11_000)),
    Event(at(10), delegate, approve_up_to(11_000)),
    Event(at(13), "ravi", amount_to(10_100)),
  ])
  expect report.status == :pending and cancelled(report) == [(delegate, :signer_needed, at(13))]
}

test "a higher manager's signature stays, with no ceiling, when a lower one's signer is needed" {
  report = report_at(at(18), [
    Event(at(8), "mia", away("cleo")),
    Event(at(9), "ravi", submit(900, "events")),
    Event(at(10), "cleo", approve_up_to(50_000)),
    Event(at(11), "ravi", amount_to(50_000)),
    Event(at(12), "dan", approve),
    Event(at(12), "mia", :back),
    Event(at(13), "ravi", amount_to(5000)),
  ])
  expect cancelled(report) == [("cleo", :signer_needed, at(13))] and signers(report) == ["dan"]
  expect waits(report)
    == [(:manager("mia"), "mia", at(13, day: 4)), (:review("dan"), "cleo", at(13, day: 4))]
}

// Everyone works from 09:00 to 17:00 in London, and the timeout is 16 hours. mia has the week off,
// so she counts as back just as her step runs out, on Friday at 17:00.
fn at_closing_time(delegate: PersonId, others: List<Event> = []) -> Report {
  var company = offices_policy()
  for edit person in company.people { person.calendar = none }
  events = others + [
    Event(at(8), "mia", away(delegate, until: at(9, day: 9))),
    Event(at(18, day: 4), "ravi", submit(900)),
  ]
  report_at(at(17, day: 6), events, company)
}

test "a step that runs out as an absence stops counting passes over the delegate who sat on it" {
  cleo_leaves = Event(at(8), "cleo", away(until: at(9, day: 9)))
  report = at_closing_time("dan", each([], [cleo_leaves]))
  expect waits(report) == [(:manager("mia"), "cleo", at(17, day: 10))]
  expect trail(report) == ["mia opened", "cleo overdue"]
    and offered(report) == ["cleo", "dan for mia", "mia"]
}

test "it also passes over a manager who has the same delegate" {
  report = at_closing_time("tess", [Event(at(8), "dan", away("tess"))])
  expect waits(report) == [(:manager("mia"), "cleo", at(17, day: 10))]
}

test "with nobody else to take it, it goes to that delegate's own desk" {
  report = at_closing_time("dan", [Event(at(8), "cleo", away())])
  expect waits(report) == [(:manager("mia"), "dan", at(17, day: 10))]
  expect trail(report) == ["mia opened", "dan overdue"]
}

test "with no calendars, it passes over them if the absence ends at the deadline" {
  report = report_at(at(9, day: 4), [
    Event(at(8), "mia", away("dan", until: at(9, day: 4))),
    Event(at(9), "ravi", submit(900)),
  ])
  expect waits(report) == [(:manager("mia"), "cleo", at(9, day: 6))]
}

test "a step that was overdue already passes over them, if someone else returns then too" {
  until = at(9, day: 5)
  report = report_at(until, [
    Event(at(8), "mia", away("dan", until)),
    Event(at(8), "cleo", away(until: until)),
    Event(at(9), "ravi", submit(900)),
  ])
  expect waits(report) == [(:manager("mia"), "cleo", at(9, day: 7))]
}

test "a step that runs out after the absence has ended can go to the former delegate" {
  report = report_at(at(9, day: 4), [
    Event(at(8), "mia", away("dan", until: at(9, day: 4) - 1us)),
    Event(at(9), "ravi", submit(900)),
  ])
  expect waits(report) == [(:manager("mia"), "dan", at(9, day: 6))]
}

// dan's review is given to cleo, and goes up to the board, which then signs his overdue step.
fn left_with_nobody() -> List<Event> {
  [
    Event(at(9), "ravi", submit(5000, "events")),
    Event(at(10), "mia", approve),
    Event(at(11), "cleo", away()),
    Event(at(11, day: 4), "board", :approve(Decision { step: :manager("dan") })),
  ]
}

fn report_with_board(as_of: Moment, events: List<Event>) -> Report {
  report_at(as_of, events, topped_by("board", 10_000_000))
}

test "a review that would wait on someone who's away goes to its reviewer, once they're free" {
  report = report_with_board(at(12, day: 4), left_with_nobody())
  expect waits(report) == [(:review("dan"), "dan", at(11, day: 6))]
  expect trail(report) == ["cleo opened", "board unattended", "dan unattended"]
  expect report.steps.last()?.owner == "cleo" and offered(report) == ["cleo", "dan"]

  late = at(9, day: 20)
  expect report_with_board(late, left_with_nobody() + [Event(late, "dan", approve)]).status
    == :approved
}

// dan goes away just before the board signs.
fn left_while_dan_is_away(leaving: Action) -> List<Event> {
  var events = left_with_nobody()
  events.insert(3, Event(at(11, day: 4), "dan", leaving))
  events
}

test "it goes to them through their delegate" {
  report = report_with_board(at(12, day: 4), left_while_dan_is_away(away("tess")))
  expect waits(report) == [(:review("dan"), "tess", at(11, day: 6))]
  expect offered(report) == ["cleo", "dan", "tess for dan"]
}

test "it goes to them at the moment that their absence runs out" {
  events = left_while_dan_is_away(away(until: at(9, day: 10)))
  expect report_with_board(at(8, day: 10), events).waiting[0].is_away
  expect waits(report_with_board(at(9, day: 11), events))
    == [(:review("dan"), "dan", at(9, day: 12))]
}

// mia's review is given to cleo, as dan is needed too. The board signs his step, and she has
// signed.
test "it goes to the nearest manager above them, if they can't take it" {
  report = report_with_board(at(12, day: 4), [
    Event(at(9), "ravi", submit(5000, "travel")),
    Event(at(10), "mia", approve),
    Event(at(11), "cleo", away()),
    Event(at(11, day: 4), "board", :approve(Decision { step: :manager("dan") })),
  ])
  expect waits(report) == [(:review("mia"), "dan", at(11, day: 6))]
}

test "a review stays with a stand-in who's there, though its reviewer is free" {
  var events = left_with_nobody()
  events.insert(3, Event(at(11, day: 4), "cleo", :back))
  expect waits(report_with_board(at(9, day: 20), events))
    == [(:review("dan"), "cleo", at(9, day: 4))]
}

// The rest are what README.md says that the rules don't prevent.

test "a late delegate who's the only free manager gets the step back when the absence ends" {
  until = at(9, day: 5)
  report =
    report_at(until, [Event(at(9), "mia", away("cleo", until)), Event(at(9), "ravi", submit(5000))])
  expect waits(report) == [(:manager("mia"), "cleo", at(9, day: 7))]
}

test "a rejected purchase can be submitted again while whoever rejected it is away" {
  report = report_at(at(18), [
    Event(at(9), "ravi", submit(900)),
    Event(at(10), "mia", :reject(Decision {})),
    Event(at(11), "mia", away(until: at(12))),
    Event(at(11), "ravi", submit(900)),
    Event(at(13), "dan", approve),
  ])
  expect report.status == :approved and report.rejection is none
}

test "a review that went past a stand-in stays signed when a lowering frees them" {
  report = report_at(at(18), [
    Event(at(9), "ravi", submit(5000, "travel")),
    Event(at(10), "cleo", approve),
    Event(at(10), "mia", approve),
    Event(at(11), "ravi", amount_to(900)),
  ])
  expect report.status == :approved and signers(report) == ["cleo", "mia"]
}

test "someone whose ceiling covers a raise can neither lower it nor reject the request" {
  events = [
    Event(at(9), "ravi", submit(20_000)),
    Event(at(10), "mia", approve),
    Event(at(10), "dan", approve_up_to(25_000)),
    Event(at(11), "ravi", amount_to(21_000)),
    Event(at(12), "dan", each(:reject(Decision {}), approve_up_to(21_000))),
  ]
  expect report_at(at(18), events, refused: [(5, :already_signed)]).status == :pending
}
