// These tests drive the desks through a request. The sample company's timeout is 48 hours.
import ./fixtures { amount_to, approve, away, hour, submitted, waits_on }
import ./request { Decision }

test "a step moves up at its deadline, and each desk gets the full time" {
  var request = submitted(5, "office")
  request.advance_to(hour(48) - 1us)
  expect waits_on(request) == ["mia"] and not request.waiting()[0].is_overdue

  request.advance_to(hour(48))
  expect waits_on(request) == ["dan"]

  request.advance_to(hour(100))
  expect request.waiting()[0].due == hour(144)
  expect request.waiting()[0].trail == [
    Desk { person: "mia", since: hour(0), reason: :opened },
    Desk { person: "dan", since: hour(48), reason: :overdue },
    Desk { person: "vera", since: hour(96), reason: :overdue },
  ]
}

test "at the top a step stays overdue, and is never approved by waiting" {
  var request = submitted(5, "office")
  request.advance_to(hour(50_000_000))
  expect request.status() == :pending and waits_on(request) == ["cleo"]
  expect request.waiting()[0].is_overdue and request.waiting()[0].since == hour(144)
}

test "anyone who has had the step can still sign it" {
  var request = submitted(5, "office")
  expect request.apply("cleo", approve, hour(100)) fails :not_their_turn
  request.apply(each("mia", "dan", "vera"), approve, hour(100))
  expect request.status() == :approved
}

test "an overdue step goes past a manager who has one of their own" {
  var request = submitted(5000, "office")
  expect request.apply("dan", approve, hour(48)) fails :not_their_turn

  request.apply("vera", approve, hour(50))
  expect waits_on(request) == ["dan"] and request.waiting()[0].since == hour(50)

  request.advance_to(hour(98))
  expect waits_on(request) == ["cleo"]
}

test "someone who's passed two steps picks one, and the other moves on" {
  var request = submitted(5, "software")
  request.apply("mia", approve, hour(1))
  expect request.apply("gil", approve, hour(48)) fails :step_needed

  request.apply("gil", :approve(Decision { step: :review("lee") }), hour(49))
  expect request.apply("gil", approve, hour(49)) fails :already_signed
  expect waits_on(request) == ["cleo"]
  expect request.waiting()[0].trail.last()?.reason == :unattended
}

test "a step falls back when the person at the top has signed another" {
  var request = submitted(5, "software")
  request.apply("mia", approve, hour(1))
  request.apply("cleo", :approve(Decision { step: :review("lee") }), hour(100))
  expect waits_on(request) == ["gil"] and request.waiting()[0].is_overdue
}

test "an edit doesn't restart the clock, unless it reopens the step" {
  var request = submitted(5, "software")
  request.apply("sam", approve, hour(1))
  request.apply("ravi", amount_to(6), hour(40))
  expect request.waiting().map(waiting => waiting.due) == [hour(48), hour(88), hour(48)]
}

test "an overdue step goes to a manager that it went past, if those above can't take it" {
  var request = submitted(5, "software")
  request.apply("mia", approve, hour(1))
  request.apply("gil", away(until: hour(60)), hour(1))
  request.apply("cleo", :approve(Decision { step: :review("lee") }), hour(50))
  expect waits_on(request) == ["sam"] and request.waiting()[0].is_overdue

  request.advance_to(hour(100))
  expect waits_on(request) == ["gil"] and request.waiting()[0].due == hour(108)

  request.apply("gil", approve, hour(100))
  expect request.status() == :approved
}

test "a step doesn't wait on someone who's away, once a manager that it went past is back" {
  var request = submitted(5, "office")
  for person in ["dan", "vera", "mia", "cleo"] { request.apply(person, away(), hour(1)) }
  expect waits_on(request) == ["mia"] and request.waiting()[0].is_away

  request.apply("dan", :back, hour(2))
  expect waits_on(request) == ["dan"] and request.waiting()[0].since == hour(2)
}

test "a step that comes to a desk again gets the full time, though it ran out there before" {
  var request = submitted(5, "office")
  for person in ["dan", "vera", "mia", "cleo"] { request.apply(person, away(), hour(1)) }
  for person in ["dan", "cleo"] { request.apply(person, :back, hour(60)) }
  request.apply("dan", away(), hour(61))
  expect waits_on(request) == ["cleo"] and request.waiting()[0].due == hour(109)
}

test "a step that has fallen back to a higher desk moves as soon as someone between returns" {
  var request = submitted(5, "office")
  request.apply("vera", away(until: hour(200)), hour(1))
  for person in ["dan", "mia", "cleo"] { request.apply(person, away(), hour(1)) }
  for person in ["dan", "cleo"] { request.apply(person, away("tess"), hour(2)) }

  request.apply("dan", away(), hour(60))
  expect request.waiting()[0].trail.map(desk => desk.person) == ["mia", "cleo", "dan"]
  expect waits_on(request) == ["tess"] and request.waiting()[0].is_overdue

  request.advance_to(hour(210))
  expect waits_on(request) == ["vera"] and request.waiting()[0].since == hour(200)
}
