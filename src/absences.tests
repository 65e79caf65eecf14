// These tests drive absences through a request. The sample company's timeout is 48 hours.
import ./chain { Signer }
import ./fixtures { approve, away, hour, submitted, waits_on }
import ./request { Decision, Rejection }

test "a delegate signs on behalf of the person who's away, by the same deadline" {
  var request = submitted(900, "office")
  request.apply("mia", away("tess"), hour(10))
  expect waits_on(request) == ["tess"] and request.waiting()[0].due == hour(48)

  request.apply("tess", approve, hour(11))
  request.apply("mia", :back, hour(12))
  expect request.status() == :approved
  expect request.signatures()[0].signer == Signer { person: "tess", on_behalf_of: "mia" }
}

test "a delegate's rejection names them and the person they stood for" {
  var request = submitted(900, "office")
  request.apply("mia", away("tess"), hour(10))
  request.apply("tess", :reject(Decision {}), hour(11))

  signer = Signer { person: "tess", on_behalf_of: "mia" }
  expect request.rejection() == Rejection { step: :manager("mia"), signer, at: hour(11) }
}

test "a delegation ends with the absence" {
  var request = submitted(5, "office")
  request.apply("mia", away("tess", until: hour(20)), hour(10))
  if each(true, false) {
    request.apply("mia", :back, hour(11))
  } else {
    request.advance_to(hour(20))
  }

  expect waits_on(request) == ["mia"]
  expect request.apply("tess", approve, hour(20)) fails :not_their_turn
}

test "with no delegate a step moves up at once, and whoever is away can still sign" {
  var request = submitted(5, "office")
  request.apply("dan", away(), hour(1))
  request.apply("mia", away(), hour(2))
  expect waits_on(request) == ["vera"] and request.waiting()[0].since == hour(2)

  request.apply("mia", approve, hour(3))
  expect request.status() == :approved
}

test "the requester can't approve as a delegate, so the step moves up" {
  var request = submitted(5, "office")
  request.apply("mia", away("ravi"), hour(1))
  expect request.apply("ravi", approve, hour(1)) fails :own_request
  expect waits_on(request) == ["dan"]
}

test "the requester's delegate can't approve for them" {
  var request = submitted(5, "tools")
  request.apply("ravi", away("tess"), hour(1))
  expect request.apply("tess", approve, hour(1)) fails :not_their_turn
}

test "a delegate who has a step of their own keeps to that one" {
  var request = submitted(5000, "office")
  request.apply("mia", away("dan"), hour(1))
  expect request.apply("dan", approve, hour(1)) fails :not_their_turn
  expect waits_on(request) == ["vera"]
}

test "one delegate can't sign for two people" {
  var request = submitted(5000, "office")
  request.apply("mia", away("tess"), hour(1))
  request.apply("dan", away("tess"), hour(1))
  request.apply("tess", approve, hour(2))
  expect request.apply("tess", approve, hour(2)) fails :already_signed
  expect waits_on(request) == ["vera"]
}

test "a delegation isn't passed on" {
  var request = submitted(5, "office")
  request.apply("mia", away("tess"), hour(1))
  request.apply("tess", away("omar"), hour(2))
  expect request.apply("omar", approve, hour(2)) fails :not_their_turn
  expect waits_on(request) == ["dan"]
}

test "a step that had nowhere to go moves when someone above comes back" {
  var request = submitted(5, "software")
  request.apply("cleo", away(), hour(0))
  request.apply("gil", away(until: hour(30)), hour(0))
  request.apply("sam", away(), hour(0))
  expect waits_on(request) == ["mia", "sam", "lee"] and request.waiting()[1].is_away

  request.advance_to(hour(40))
  expect waits_on(request) == ["mia", "gil", "lee"] and request.waiting()[1].since == hour(30)
}

test "an absence needs a real delegate, and an end that's still to come" {
  var request = submitted(5, "office")
  expect request.apply("mia", away("mia"), hour(1)) fails :own_delegate
  expect request.apply("mia", away("nobody"), hour(1)) fails :unknown_person
  expect request.apply("mia", away(until: hour(1)), hour(1)) fails :absence_over
}

test "an overdue step doesn't come back to the same person as their manager's delegate" {
  var request = submitted(5, "office")
  request.apply("dan", away("mia"), hour(1))
  request.advance_to(hour(48))
  expect waits_on(request) == ["vera"]
}

test "someone who has had the step signs in their own right, even if they're also a delegate" {
  var request = submitted(5, "software")
  request.apply("cleo", away(), hour(0))
  request.apply("sam", away(), hour(1))
  request.apply("gil", away("sam"), hour(2))
  expect request.waiting()[1].approver == Signer { person: "sam" }

  request.apply("sam", approve, hour(3))
  expect request.signatures()[0].signer == Signer { person: "sam" }
}
