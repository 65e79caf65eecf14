import ./absences { Absence }
import ./company { Company, Person, Policy }
import ./fixtures { hour, sample_company }
import ./history { Event, History, replay }
import ./request { Decision }
import ./steps { Purchase }

fn text_of(take events: List<Event>, as_of: Moment) -> Text {
  report_text(replay(Frozen.of(sample_company()), History { requester: "ravi", events }, as_of))
}

test "a pending request shows where each step is, and how it got there" {
  events = [
    Event(hour(0), "ravi", :submit(Purchase { amount: 5000, category: "training" })),
    Event(hour(1), "vera", :away(Absence {})),
    Event(hour(2), "mia", :away(Absence { delegate: "tess" })),
    Event(hour(3), "dan", :approve(Decision {})),
    Event(hour(99), "ravi", :withdraw),
  ]
  expect text_of(events, hour(4)) == """
    As of 1970-01-01T04:00:00Z, ravi's request for 5,000.00 (training) is pending.
    That leaves out 1 later event.

    Waiting on
      tess for mia  manager:mia  due 1970-01-03T00:00:00Z
      cleo          review:mia   due 1970-01-03T01:00:00Z, left vera as unattended

    Steps
      manager:mia  open
      manager:dan  queued
      review:mia   open, given to vera

    Open actions
      ravi  edit, withdraw
      mia   approve manager:mia, reject manager:mia
      tess  approve manager:mia for mia, reject manager:mia for mia
      cleo  approve review:mia, reject review:mia
      vera  approve review:mia, reject review:mia

    Refused events
      event 4  dan  that isn't theirs to decide now

    """
}

test "a rejected request shows who rejected it, and the signatures that went with it" {
  events = [
    Event(hour(0), "ravi", :submit(Purchase { amount: 5, category: "software" })),
    Event(hour(1), "mia", :approve(Decision {})),
    Event(hour(2), "sam", :reject(Decision {})),
  ]
  expect text_of(events, hour(3)) == """
    As of 1970-01-01T03:00:00Z, ravi's request for 5.00 (software) is rejected.

    Rejected by
      sam  review:sam  1970-01-01T02:00:00Z

    Cancelled signatures
      mia  manager:mia  5.00  1970-01-01T01:00:00Z  the request was rejected at 1970-01-01T02:00:00Z

    Open actions
      ravi  submit

    """
}

test "a stalled request says why" {
  events = [
    Event(hour(0), "ravi", :submit(Purchase { amount: 2_000_000, category: "office" })),
    Event(hour(1), "mia", :away(Absence {})),
  ]
  text = text_of(events, hour(48))
  expect text.contains("is blocked.") and text.contains("higher-limit  nobody can fill it")
  expect text.contains("due 1970-01-03T00:00:00Z, overdue, away with no stand-in")
}

test "a name can't add a line to the report" {
  policy = Policy { people: [Person { id: "a\nb" }], categories: Map(), timeout_hours: 1 }
  report = replay(Frozen.of(Company(policy)), History { requester: "a\nb", events: [] }, hour(0))
  expect report_text(report)
    == "As of 1970-01-01T00:00:00Z, a�b's request is a draft.\n\nOpen actions\n  a�b  submit\n"
}
