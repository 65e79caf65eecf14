const hour = 3_600_000_000

// Day 4 is the first Monday of 1970.
fn at(date: Int, hours: Int) -> Reading { date * day + hours * hour }

// Mondays from 9 to 12 and 13 to 17, and a night shift from Sunday at 22 to Monday at 2.
fn sample(holidays: [DayNumber]) -> Timetable {
  spans = [(0, 2), (9, 12), (13, 17), (166, 168)]
  Timetable(spans.map(((start, end)) => Span { start: start * hour, end: end * hour }), holidays)
}

fn hours_between(timetable: Timetable, from: Reading, to: Reading) -> Int {
  (timetable.total_at(to) - timetable.total_at(from)) / hour
}

test "only the time inside a span is counted, before 1970 too" {
  monday = each(4, -3, -703)
  expect hours_between(sample([]), at(monday, 2), at(monday, 9)) == 0
  expect hours_between(sample([]), at(monday, 10), at(monday, 14)) == 3
  expect hours_between(sample([]), at(monday - 1, 0), at(monday, 3)) == 4
  expect hours_between(sample([]), at(monday, 10), at(monday + 7000, 10)) == 11_000
}

test "a holiday takes away its own date's hours, once" {
  timetable = sample([11, 5, 4, 11])
  expect hours_between(timetable, at(3, 0), at(4, 12)) == 2
  expect hours_between(timetable, at(4, 10), at(18, 1)) == 5
}

test "a total is reached at the end of a span, and not at the start of the next" {
  timetable = sample([])
  total = timetable.total_at(at(4, 9)) + 3 * hour
  expect timetable.reading_at(total, at(4, 9), at(99, 0)) == at(4, 12)
  expect timetable.reading_at(total + 1, at(4, 9), at(99, 0)) == at(4, 13) + 1
}
