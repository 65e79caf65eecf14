// Whole histories in which nobody is there to act on a step.
import ../fixtures { approve, away, submit }
import ../history { Event, Report }
import ../request { Action, Decision }
import ./helpers { at, offered, report_at, topped_by, trail, waits }

// dan's review is given to cleo, and goes up to the board, which then signs his overdue step.
fn left_with_nobody() -> List<Event> {
  [
    Event(at(9), "ravi", submit(5000, "events")),
    Event(at(10), "mia", approve),
    Event(at(11), "cleo", away()),
    Event(at(11, day: 4), "board", :approve(Decision { step: :manager("dan") })),
  ]
}

fn report_with_board(as_of: Moment, events: List<Event>) -> Report {
  report_at(as_of, events, topped_by("board", 10_000_000))
}

test "a review that would wait on someone who's away goes to its reviewer, once they're free" {
  report = report_with_board(at(12, day: 4), left_with_nobody())
  expect waits(report) == [(:review("dan"), "dan", at(11, day: 6))]
  expect trail(report) == ["cleo opened", "board unattended", "dan unattended"]
  expect report.steps.last()?.owner == "cleo" and offered(report) == ["cleo", "dan"]

  late = at(9, day: 20)
  expect report_with_board(late, left_with_nobody() + [Event(late, "dan", approve)]).status
    == :approved
}

// dan goes away just before the board signs.
fn left_while_dan_is_away(leaving: Action) -> List<Event> {
  var events = left_with_nobody()
  events.insert(3, Event(at(11, day: 4), "dan", leaving))
  events
}

test "an unattended review goes back to its reviewer through their delegate" {
  report = report_with_board(at(12, day: 4), left_while_dan_is_away(away("tess")))
  expect waits(report) == [(:review("dan"), "tess", at(11, day: 6))]
  expect offered(report) == ["cleo", "dan", "tess for dan"]
}

test "an unattended review goes back to its reviewer at the moment that their absence runs out" {
  events = left_while_dan_is_away(away(until: at(9, day: 10)))
  expect report_with_board(at(8, day: 10), events).waiting[0].is_away
  expect waits(report_with_board(at(9, day: 11), events))
    == [(:review("dan"), "dan", at(9, day: 12))]
}

// mia's review is given to cleo, as dan is needed too. The board signs his step, and she has
// signed.
test "an unattended review goes to the nearest manager above a reviewer who can't take it" {
  report = report_with_board(at(12, day: 4), [
    Event(at(9), "ravi", submit(5000, "travel")),
    Event(at(10), "mia", approve),
    Event(at(11), "cleo", away()),
    Event(at(11, day: 4), "board", :approve(Decision { step: :manager("dan") })),
  ])
  expect waits(report) == [(:review("mia"), "dan", at(11, day: 6))]
}

// dan's time runs out while everyone is away, so it has fallen back to cleo when they return.
test "an overdue step passes over the absent owner that it waited on until a return" {
  until = at(9, day: 10)
  events = [Event(at(8), "chair", away(until: until))] + left_with_nobody() + [
    Event(at(12, day: 4), "cleo", away(until: until)),
    Event(at(12, day: 4), "dan", away(until: until)),
  ]
  report = report_at(until, events, topped_by("chair", none, topped_by("board", 10_000_000)))
  expect waits(report) == [(:review("dan"), "chair", at(9, day: 12))]
}

test "a review stays with a stand-in who's there, though its reviewer is free" {
  var events = left_with_nobody()
  events.insert(3, Event(at(11, day: 4), "cleo", :back))
  expect waits(report_with_board(at(9, day: 20), events))
    == [(:review("dan"), "cleo", at(9, day: 4))]
}

// README.md warns of this.
test "a rejected purchase can be submitted again while whoever rejected it is away" {
  report = report_at(at(18), [
    Event(at(9), "ravi", submit(900)),
    Event(at(10), "mia", :reject(Decision {})),
    Event(at(11), "mia", away(until: at(12))),
    Event(at(11), "ravi", submit(900)),
    Event(at(13), "dan", approve),
  ])
  expect report.status == :approved and report.rejection is none
}
