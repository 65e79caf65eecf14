// Working hours as a local clock shows them, with no zone. It can add up any stretch of them
// without visiting each day.

pub const day = 86_400_000_000
pub const week = 7 * day

// What a local clock shows, in microseconds from the start of 1970. The range leaves room for any
// Moment in any zone.
pub type Reading = Int where -(1 << 60) <= it <= 1 << 60

// A date, in days from the start of 1970.
pub type DayNumber = Int where -10_000_000 <= it <= 10_000_000

// Part of a week, in microseconds from the start of Monday. It includes its start but not its end.
pub data Span { start: Int, end: Int } where 0 <= start < end <= week

// 1970 began on a Thursday.
const first_weekday = 3 * day

// Hours that are the same every week.
type Weekly {
  spans: List<Span>,
  totals: List<Int>,  // How much is worked before each span, and last, in the whole week.
}

fn Weekly.new(take spans: List<Span>) -> Weekly {
  var totals: List<Int> = [0]
  for index, span in spans { totals.push(totals[index] + (span.end - span.start)) }
  Weekly { spans, totals }
}

fn Weekly.total_at(self, reading: Reading) -> Int {
  weeks = (reading + first_weekday).floor_div(week)
  in_week = (reading + first_weekday).floor_mod(week)
  next = @spans.partition_point(span => span.end <= in_week)
  begun = if @spans.get(next) is some(span) { max(in_week - span.start, 0) } else { 0 }
  weeks * @totals[@spans.size] + @totals[next] + begun
}

pub type Timetable {
  weekly: Weekly,
  holidays: List<DayNumber>,
  lost: List<Int>,  // How much the holidays before each one take away, and last, all of them.
}

// The spans have to be in order, and mustn't overlap.
pub fn Timetable.new(take spans: List<Span>, dates: [DayNumber]) -> Timetable {
  weekly = Weekly(spans)
  var holidays = dates.sorted()
  holidays.dedup()

  var lost: List<Int> = [0]
  for index, date in holidays {
    lost.push(lost[index] + (weekly.total_at((date + 1) * day) - weekly.total_at(date * day)))
  }

  Timetable { weekly, holidays, lost }
}

// A running total of the microseconds worked. Only the difference between two has a meaning.
pub fn Timetable.total_at(self, reading: Reading) -> Int {
  date = reading.floor_div(day)
  next = @holidays.partition_point(holiday => holiday < date)
  is_holiday = @holidays.get(next) is some(holiday) and holiday == date
  @weekly.total_at(if is_holiday { date * day } else { reading }) - @lost[next]
}

// Returns the first reading after `from` at which the running total is `total`, which it has to
// reach by `to`.
pub fn Timetable.reading_at(self, total: Int, from: Reading, to: Reading) -> Reading {
  var short = from, enough = to
  while enough - short > 1 {
    middle = short + (enough - short) / 2
    if @total_at(middle) < total { short = middle } else { enough = middle }
  }

  enough
}
