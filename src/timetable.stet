// Working hours as a local clock shows them, with no zone. It can add up any stretch of them
// without visiting each day.

pub const day = 86_400_000_000
pub const week = 7 * day

// What a local clock shows, in microseconds from the start of 1970. The range leaves room for any
// Moment in any zone.
pub type Reading = Int where -(1 << 60) <= it <= 1 << 60

// A date, in days from the start of 1970.
pub type DayNumber = Int where -10_000_000 <= it <= 10_000_000

// Part of a week, in microseconds from the start of Monday. It includes its start but not its end.
pub data Span { start: Int, end: Int } where 0 <= start < end <= week

// 1970 began on a Thursday.
const first_weekday = 3 * day

// Hours that are the same every week.
type Weekly {
  spans: List<Span>,
  totals: List<Int>,  // How much is worked before each span, and last, in the whole week.
}
  claim are_apart(@spans)
  claim every total in @totals { 0 <= total <= week }
  claim @totals.size == @spans.size + 1 and @totals[0] == 0
  claim every index, span in @spans { @totals[index + 1] == @totals[index] + span.end - span.start }

// Whether the spans are in order, and don't overlap.
pub spec fn are_apart(spans: [Span]) -> Bool {
  every later in 0..spans.size {
    every earlier in 0..later { spans[earlier].end <= spans[later].start }
  }
}

pub spec fn is_in_span(spans: [Span], reading: Int) -> Bool {
  any span in spans {
    span.start <= (reading + first_weekday).floor_mod(week) < span.end
  }
}

fn Weekly.new(take spans: List<Span>) -> Weekly {
  proved require are_apart(spans)
  claim result.spans == spans

  var totals: List<Int> = [0]
  for index, span in spans {
    invariant totals[index] <= if index == 0 { 0 } else { spans[index - 1].end }

    totals.push(totals[index] + (span.end - span.start))
  }

  Weekly { spans, totals }
}

spec fn Weekly.total_in_week(self, time: Int) -> Int {
  next = @spans.find_where(span => time < span.end) else return @totals[@spans.size]
  @totals[next] + max(time - @spans[next].start, 0)
}

spec fn Weekly.total(self, reading: Int) -> Int {
  opaque
  (reading + first_weekday).floor_div(week) * @totals[@spans.size]
    + @total_in_week((reading + first_weekday).floor_mod(week))
}

proof fn weekly_total_ticks(weekly: Weekly, reading: Int) {
  claim weekly.total(reading + 1)
    == weekly.total(reading) + if is_in_span(weekly.spans, reading) { 1 } else { 0 }
}

proof fn weekly_total_grows(weekly: Weekly, from: Int, to: Int) {
  require from <= to
  decreases to - from
  claim 0 <= weekly.total(to) - weekly.total(from) <= to - from

  if from < to { weekly_total_grows(weekly, from, to - 1) }
}

fn Weekly.total_at(self, reading: Reading) -> Int {
  claim never panics
  claim result == @total(reading)
  claim -(1 << 61) <= result <= 1 << 61

  weeks = (reading + first_weekday).floor_div(week)
  in_week = (reading + first_weekday).floor_mod(week)
  next = @spans.partition_point(span => span.end <= in_week)
  begun = if @spans.get(next) is some(span) { max(in_week - span.start, 0) } else { 0 }
  weeks * @totals[@spans.size] + @totals[next] + begun
}

pub type Timetable {
  weekly: Weekly,
  holidays: List<DayNumber>,
  lost: List<Int>,  // How much the holidays before each one take away, and last, all of them.
}
  claim every later in 0..@holidays.size {
    every earlier in 0..later { @holidays[earlier] < @holidays[later] }
  }

  claim every total in @lost { 0 <= total <= 1 << 61 }
  claim @lost.size == @holidays.size + 1
  claim every index, date in @holidays {
    @lost[index + 1] == @lost[index] + @weekly.total((date + 1) * day) - @weekly.total(date * day)
  }

// Whether the clock shows one of the spans, on a date that isn't a holiday.
pub spec fn Timetable.is_open(self, reading: Int) -> Bool {
  is_in_span(@weekly.spans, reading) and @holidays.all(date => date != reading.floor_div(day))
}

pub fn Timetable.new(take spans: List<Span>, dates: [DayNumber]) -> Timetable {
  proved require are_apart(spans)
  claim every reading: Int {
    result.is_open(reading)
      == (is_in_span(spans, reading) and dates.all(date => date != reading.floor_div(day)))
  }

  weekly = Weekly(spans)
  var holidays = dates.sorted()
  holidays.dedup()

  var lost: List<Int> = [0]
  for index, date in holidays {
    // There's an entry for each holiday so far.
    invariant lost.size == index + 1
    invariant lost[index] <= if index == 0 { 0 } else { (holidays[index - 1] + 10_000_001) * day }

    // Each entry adds one holiday's working time to the one before.
    invariant every done, earlier in holidays[..index] {
      lost[done + 1] == lost[done] + weekly.total((earlier + 1) * day) - weekly.total(earlier * day)
    }

    proof weekly_total_grows(weekly, date * day, (date + 1) * day)
    lost.push(lost[index] + (weekly.total_at((date + 1) * day) - weekly.total_at(date * day)))
  }

  Timetable { weekly, holidays, lost }
}

// A running total of the microseconds worked. Only the difference between two has a meaning.
pub spec fn Timetable.total(self, reading: Int) -> Int {
  opaque
  date = reading.floor_div(day)
  next = @holidays.find_where(holiday => holiday >= date) else @holidays.size
  is_holiday = @holidays.get(next) is some(holiday) and holiday == date
  @weekly.total(if is_holiday { date * day } else { reading }) - @lost[next]
}

// The total goes up in each microsecond that's worked, and in no other.
pub proof fn total_ticks(timetable: Timetable, reading: Int) {
  claim timetable.total(reading + 1)
    == timetable.total(reading) + if timetable.is_open(reading) { 1 } else { 0 }

  weekly_total_ticks(timetable.weekly, reading)
}

pub fn Timetable.total_at(self, reading: Reading) -> Int {
  claim never panics
  claim result == @total(reading)
  claim -(1 << 62) <= result <= 1 << 61

  date = reading.floor_div(day)
  next = @holidays.partition_point(holiday => holiday < date)
  is_holiday = @holidays.get(next) is some(holiday) and holiday == date
  @weekly.total_at(if is_holiday { date * day } else { reading }) - @lost[next]
}

// Returns the reading between these two at which the running total reaches `total`.
pub fn Timetable.reading_at(self, total: Int, from: Reading, to: Reading) -> Reading {
  proved require from < to and @total(from) < total <= @total(to)
  claim from < result <= to and @total(result - 1) < total <= @total(result)

  var short = from, enough = to
  while enough - short > 1 {
    invariant from <= short < enough <= to and @total(short) < total <= @total(enough)
    decreases enough - short

    middle = short + (enough - short) / 2
    if @total_at(middle) < total { short = middle } else { enough = middle }
  }

  enough
}
