// Whole histories in which a step runs out while the managers above it come and go.
import ../chain { Signer }
import ../fixtures { approve, away, submit }
import ../history { Event }
import ./helpers { at, offered, report_at, trail, waits }

test "a manager whose absence runs out at a step's deadline is there to take it" {
  due = at(9, day: 4)
  events = [Event(at(8), "dan", away(until: due)), Event(at(9), "ravi", submit(900))]
  expect waits(report_at(due, events)) == [(:manager("mia"), "dan", at(9, day: 6))]
}

test "a manager who says that they're back at a step's deadline is too late to take it" {
  due = at(9, day: 4)
  report = report_at(due, [
    Event(at(8), "dan", away()),
    Event(at(9), "ravi", submit(900)),
    Event(due, "dan", :back),
  ])
  expect waits(report) == [(:manager("mia"), "cleo", at(9, day: 6))]
  expect offered(report) == ["cleo", "mia"]
}

test "a delegate for two desks that a step has been on signs for the later one" {
  report = report_at(at(12, day: 4), [
    Event(at(9), "ravi", submit(900)),
    Event(at(10, day: 4), "mia", away("tess")),
    Event(at(10, day: 4), "dan", away("tess")),
    Event(at(11, day: 4), "tess", approve),
  ])
  expect report.status == :approved
  expect report.signatures.map(each => (each.step, each.signer))
    == [(:manager("mia"), Signer { person: "tess", on_behalf_of: "dan" })]
}

test "a step that's both overdue and unattended leaves its desk as unattended" {
  report = report_at(at(9, day: 5), [
    Event(at(8), "dan", away()),
    Event(at(8), "cleo", away(until: at(9, day: 5))),
    Event(at(9), "ravi", submit(900)),
    Event(at(12, day: 4), "mia", away()),
  ])
  expect waits(report) == [(:manager("mia"), "cleo", at(9, day: 7))]
  expect trail(report) == ["mia opened", "cleo unattended"]
}
