// Whole histories in which an edit changes the category.
import ../company { Category }
import ../fixtures { approve, approve_up_to, away, submit }
import ../history { Event, Report }
import ../request { Amendment }
import ./helpers { at, cancelled, offered, report_at, trail, waits }

test "a change of category gives a manager's delegate back the step that they were too busy for" {
  events = [
    Event(at(8), "mia", away("sam")),
    Event(at(9), "ravi", submit(900, "software")),
    Event(at(9), "ravi", :amend(Amendment { category: "office" })),
    Event(at(10), "dan", approve),
  ]
  report = report_at(at(10), events, refused: [(4, :not_their_turn)])
  expect offered(report) == ["mia", "sam for mia"] and trail(report) == ["mia opened"]
  expect waits(report) == [(:manager("mia"), "sam", at(9, day: 4))]
}

fn edited_an_hour_before_its_due(category: Category) -> Report {
  report_at(at(9, day: 4), [
    Event(at(9), "ravi", submit(20)),
    Event(at(8, day: 4), "ravi", :amend(Amendment { amount: 900, category })),
  ])
}

test "a change of category gives every step a full timeout" {
  expect waits(edited_an_hour_before_its_due("software"))
    == [(:manager("mia"), "mia", at(8, day: 6)), (:review("sam"), "sam", at(8, day: 6))]
}

test "an edit that names the same category restarts no step" {
  expect waits(edited_an_hour_before_its_due("office")) == [(:manager("mia"), "dan", at(9, day: 6))]
}

test "a change of category takes a step back from a manager that it had gone up to" {
  report = report_at(at(10, day: 4), [
    Event(at(9), "ravi", submit(20)),
    Event(at(10, day: 4), "ravi", :amend(Amendment { category: "software" })),
  ])
  expect trail(report) == ["mia opened"] and offered(report) == ["mia", "sam"]
}

test "a ceiling doesn't cover another category" {
  report = report_at(at(18), [
    Event(at(9), "ravi", submit(900)),
    Event(at(10), "mia", approve_up_to(1000)),
    Event(at(11), "ravi", :amend(Amendment { amount: 950, category: "software" })),
  ])
  expect cancelled(report) == [("mia", :category_changed, at(11))]
  expect waits(report)
    == [(:manager("mia"), "mia", at(11, day: 4)), (:review("sam"), "sam", at(11, day: 4))]
}
