// Whole histories in which an absent person's delegate has another step, until an edit frees them.
import ../company { PersonId }
import ../fixtures { amount_to, approve, away, submit }
import ../history { Event }
import ./helpers { at, cancelled, offered, report_at, signers, topped_by, trail, waits }

fn sam_leaves(delegate: PersonId) -> Event { Event(at(8), "sam", away(delegate, until: at(12))) }

test "a review starts afresh when a lowering frees the reviewer's delegate" {
  events = [
    sam_leaves("dan"),
    Event(at(9), "ravi", submit(5000, "software")),
    Event(at(11), "ravi", amount_to(900)),
    Event(at(13), "mia", approve),
    Event(at(13), "gil", approve),
  ]
  report = report_at(at(18), events, refused: [(5, :not_their_turn)])
  expect waits(report) == [(:review("sam"), "sam", at(11, day: 4))]
    and trail(report) == ["sam opened"]
}

test "a review starts afresh when a lowering frees the delegate from another review" {
  events = [
    sam_leaves("cleo"),
    Event(at(9), "ravi", submit(5000, "both")),
    Event(at(11), "ravi", amount_to(900)),
    Event(at(13), "mia", approve),
    Event(at(13), "dan", approve),
    Event(at(13), "gil", approve),
  ]
  report = report_at(at(18), events, refused: [(6, :not_their_turn)])
  expect waits(report) == [(:review("sam"), "sam", at(11, day: 4))]
    and trail(report) == ["sam opened"]
}

test "a review starts afresh after a raise and a lowering, even once the reviewer is back" {
  report = report_at(at(18), [
    sam_leaves("dan"),
    Event(at(9), "ravi", submit(900, "software")),
    Event(at(10), "ravi", amount_to(5000)),
    Event(at(13), "ravi", amount_to(2000)),
    Event(at(14), "ravi", amount_to(900)),
  ])
  expect waits(report)
    == [(:manager("mia"), "mia", at(9, day: 4)), (:review("sam"), "sam", at(14, day: 4))]
}

fn reviewed_by_gil() -> List<Event> {
  [
    sam_leaves("dan"),
    Event(at(9), "ravi", submit(5000, "software")),
    Event(at(10), "mia", approve),
    Event(at(10), "gil", approve),
  ]
}

test "a stand-in's review is cancelled when a lowering frees the reviewer's delegate" {
  report = report_at(at(11), reviewed_by_gil() + [Event(at(11), "ravi", amount_to(900))])
  expect cancelled(report) == [("gil", :reviewer_free, at(11))]
  expect waits(report) == [(:review("sam"), "dan", at(11, day: 4))]
  expect offered(report) == ["dan for sam", "sam"]
}

test "a stand-in's review stays if the delegate has signed their step, through later edits too" {
  report = report_at(
    at(18),
    reviewed_by_gil() + [
      Event(at(10), "dan", approve),
      Event(at(11), "ravi", amount_to(900)),
      Event(at(11), "ravi", amount_to(800)),
    ],
  )
  expect report.status == :approved and cancelled(report) == [("dan", :step_dropped, at(11))]
}

test "a stand-in's review stays through a lowering that leaves the delegate busy" {
  events =
    reviewed_by_gil() + [Event(at(11), "ravi", amount_to(2000)), Event(at(12), "dan", approve)]
  report = report_at(at(18), events)
  expect report.status == :approved and cancelled(report).is_empty()
  expect report.signatures.any(each => each.step == :review("sam") and each.signer.person == "gil")
}

test "freeing a delegate doesn't restart a review that a raise has reopened since" {
  report = report_at(at(18), [
    sam_leaves("dan"),
    Event(at(9), "ravi", submit(5000, "software")),
    Event(at(10), "gil", approve),
    Event(at(13), "ravi", amount_to(6000)),
    Event(at(14), "ravi", amount_to(900)),
  ])
  expect cancelled(report) == [("gil", :amount_raised, at(13))]
  expect waits(report)
    == [(:manager("mia"), "mia", at(9, day: 4)), (:review("sam"), "sam", at(13, day: 4))]
}

test "a review that the reviewer signed while away stays" {
  report = report_at(at(18), [
    sam_leaves("dan"),
    Event(at(9), "ravi", submit(5000, "software")),
    Event(at(10), "sam", approve),
    Event(at(11), "ravi", amount_to(900)),
  ])
  expect signers(report) == ["sam"] and cancelled(report).is_empty()
}

test "a review stays where it went if the delegate was away as well" {
  report = report_at(at(18), [
    sam_leaves("dan"),
    Event(at(8), "dan", away(until: at(10))),
    Event(at(9), "ravi", submit(5000, "software")),
    Event(at(10), "mia", approve),
    Event(at(11), "ravi", amount_to(900)),
  ])
  expect waits(report) == [(:review("sam"), "gil", at(9, day: 4))]
}

fn sent_while_mia_is_away(delegate: PersonId?) -> List<Event> {
  [Event(at(8), "mia", away(delegate)), Event(at(9), "ravi", submit(5000))]
}

test "a manager's step starts afresh when a lowering frees their delegate" {
  report =
    report_at(at(18), sent_while_mia_is_away("dan") + [Event(at(11), "ravi", amount_to(900))])
  expect waits(report) == [(:manager("mia"), "dan", at(11, day: 4))]
  expect offered(report) == ["dan for mia", "mia"]
}

test "a freed delegate gets a full timeout for a step that had nowhere else to go" {
  events = [Event(at(8), "cleo", away())] + sent_while_mia_is_away("dan")
  report = report_at(at(18), events + [Event(at(11), "ravi", amount_to(900))])
  expect waits(report) == [(:manager("mia"), "dan", at(11, day: 4))]
}

test "a manager's step that a stand-in has signed stays signed" {
  events = sent_while_mia_is_away("dan")
    + [Event(at(10), "cleo", approve), Event(at(11), "ravi", amount_to(900))]
  report = report_at(at(18), events)
  expect report.status == :approved and cancelled(report).is_empty()
}

test "a step that went up for want of any delegate stays there" {
  report = report_at(at(18), sent_while_mia_is_away(none) + [Event(at(11), "ravi", amount_to(900))])
  expect waits(report) == [(:manager("mia"), "cleo", at(9, day: 4))]
}

// dan is needed as a manager, and so is cleo, his delegate. Two others sign his two steps.
test "stand-ins for both of a reviewer's steps don't get a requester around their delegate" {
  company = topped_by("chair", 10_000_000, topped_by("board", 10_000_000))
  events = [
    Event(at(8), "dan", away("cleo")),
    Event(at(9), "ravi", submit(50_000, "events")),
    Event(at(10), "mia", approve),
    Event(at(10), "board", approve),
    Event(at(10), "chair", approve),
    Event(at(11), "ravi", amount_to(each(5000, 900))),
    Event(at(11), "ravi", amount_to(900)),
  ]
  report = report_at(at(18), events, company)
  expect waits(report) == [(:review("dan"), "cleo", at(11, day: 4))]
  expect cancelled(report) == [("board", :reviewer_free, at(11)), ("chair", :step_dropped, at(11))]
}

// No amount is small enough for mia to have her own review.
test "a stand-in's review stays if the reviewer is always needed as a manager" {
  events = [
    Event(at(8), "mia", away("dan")),
    Event(at(9), "ravi", submit(5000, "travel")),
    Event(at(10), "cleo", approve),
    Event(at(10), "board", approve),
    Event(at(11), "ravi", amount_to(900)),
  ]
  report = report_at(at(18), events, topped_by("board", 10_000_000))
  expect report.status == :approved and cancelled(report).is_empty()
}
