const one_hour = 3_600_000_000

// Day 4 is the first Monday of 1970.
fn reading(date: Int, hours: Int) -> Reading { date * day + hours * one_hour }

// Mondays from 9 to 12 and 13 to 17, and a night shift from Sunday at 22 to Monday at 2.
fn sample(holidays: [DayNumber]) -> Timetable {
  spans = [(0, 2), (9, 12), (13, 17), (166, 168)]
  Timetable(
    spans.map(((start, end)) => Span { start: start * one_hour, end: end * one_hour }),
    holidays,
  )
}

fn hours_between(timetable: Timetable, from: Reading, to: Reading) -> Int {
  (timetable.total_at(to) - timetable.total_at(from)) / one_hour
}

test "only the time inside a span is counted, before 1970 too" {
  monday = each(4, -3, -703)
  expect hours_between(sample([]), reading(monday, 2), reading(monday, 9)) == 0
  expect hours_between(sample([]), reading(monday, 10), reading(monday, 14)) == 3
  expect hours_between(sample([]), reading(monday - 1, 0), reading(monday, 3)) == 4
  expect hours_between(sample([]), reading(monday, 10), reading(monday + 7000, 10)) == 11_000
}

test "a holiday takes away its own date's hours, once" {
  timetable = sample([11, 5, 4, 11])
  expect hours_between(timetable, reading(3, 0), reading(4, 12)) == 2
  expect hours_between(timetable, reading(4, 10), reading(18, 1)) == 5
}

test "a total is reached at the end of a span, and not at the start of the next" {
  timetable = sample([])
  total = timetable.total_at(reading(4, 9)) + 3 * one_hour
  expect timetable.reading_at(total, reading(4, 9), reading(99, 0)) == reading(4, 12)
  expect timetable.reading_at(total + 1, reading(4, 9), reading(99, 0)) == reading(4, 13) + 1
}
