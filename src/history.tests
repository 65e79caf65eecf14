import ./absences { Absence }
import ./fixtures { hour, sample_company }
import ./request { Amendment, Decision }

fn replay_for_ravi(take events: List<Event>, as_of: Moment) -> Report {
  replay(Frozen.of(sample_company()), History { requester: "ravi", events }, as_of)
}

fn approved_then_raised() -> List<Event> {
  [
    Event(hour(1), "ravi", :submit(Purchase { amount: 900, category: "office" })),
    Event(hour(2), "ravi", :approve(Decision {})),
    Event(hour(2), "mia", :approve(Decision {})),
    Event(hour(3), "ravi", :amend(Amendment { amount: 950 })),
  ]
}

test "a report covers the events up to its time, and counts the rest" {
  (at, status, later_events) = each(
    (0, Status.draft, 4),
    (1, Status.pending, 3),
    (2, Status.approved, 1),
    (3, Status.pending, 0),
  )
  report = replay_for_ravi(approved_then_raised(), hour(at))
  expect report.status == status and report.later_events == later_events
}

test "timeouts go on after the last event" {
  report = replay_for_ravi(approved_then_raised(), hour(51))
  expect report.waiting.map(waiting => waiting.approver.person) == ["dan"]
}

test "a refused event is reported, and the replay goes on" {
  expect replay_for_ravi(approved_then_raised(), hour(2)).refused
    == [RefusedEvent { event: 2, at: hour(2), by: "ravi", reason: :own_request }]
}

test "an empty history is a draft" {
  report = replay_for_ravi([], hour(0))
  expect report.status == :draft and report.purchase is none
}

test "a misdated event fails the replay, whatever time is asked about" {
  events = approved_then_raised() + [Event(hour(2), "mia", :approve(Decision {}))]
  expect replay_for_ravi(events, hour(each(0, 2, 9))) fails :out_of_order(5)
}

test "the requester has to be in the company" {
  history = History { requester: "nobody", events: [] }
  expect replay(Frozen.of(sample_company()), history, hour(0)) fails :unknown_requester("nobody")
}

fn action_in(fields: Str) -> Action {
  history = `{"requester":"a","events":[{"at":"1970-01-01T00:00:00Z","by":"a",` + fields + "}]}"
  json.decode_strict<History>(history).events[0].action.value
}

test "each kind of event is read from JSON" {
  purchase = Purchase { amount: 1.50, category: "art" }
  expect action_in(`"type":"submit","amount":1.5,"category":"art"`) == :submit(purchase)
  expect action_in(`"type":"edit","amount":2`) == :amend(Amendment { amount: 2 })
  expect action_in(`"type":"approve","saw":{"amount":1.5,"category":"art"}`)
    == :approve(Decision { saw: purchase })
  expect action_in(`"type":"reject","step":"review:b"`) == :reject(Decision { step: :review("b") })
  expect action_in(`"type":"withdraw"`) == :withdraw
  expect action_in(`"type":"away","delegate":"b","until":"1970-01-01T03:00:00+01:00"`)
    == :away(Absence { delegate: "b", until: hour(2) })
  expect action_in(`"type":"back"`) == :back
}

test "a misspelled field or a bad amount isn't read" {
  fields = each(
    `"type":"edit","amuont":2`,
    `"type":"edit","amount":0`,
    `"type":"edit","amount":1.005`,
    `"type":"edit","amount":1e30`,
    `"type":"edit","amount":1,"amount":2`,
    `"type":"approve","amount":2`,
    `"type":"back","delegate":"b"`,
    `"type":"sign"`,
  )
  expect action_in(fields) fails json.Error { .. }
}
