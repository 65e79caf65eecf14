import random { Rng }
import time
import tzdata
import ./fixtures { utc }
import ./timetable { DayNumber, Span, day }

const minute = 60_000_000

fn zone_named(name: Str) -> Zone { tzdata.load(name) else panic("{name} isn't a zone") }

// The same minutes of each day that's listed, from 0 for Monday.
fn daily(name: Str, days: [Int], start: Int, end: Int) -> Schedule {
  spans = days.map(n => Span { start: n * day + start * minute, end: n * day + end * minute })
  :local(zone_named(name), Timetable(spans, []))
}

test "a whole day has 23 or 25 hours when the clocks change" {
  sundays = daily("Europe/London", [6], 0, 1440)
  expect sundays.time_between(utc("2026-03-28T00:00"), utc("2026-03-31T00:00")) == 23h
  expect sundays.time_between(utc("2026-10-24T00:00"), utc("2026-10-27T00:00")) == 25h
}

test "a span isn't worked when the clocks skip it, and is worked twice when they repeat it" {
  early = daily("Europe/London", [6], 70, 90)
  expect early.off_until(utc("2026-03-28T00:00")) == utc("2026-04-05T00:10")
  expect early.off_until(utc("2026-10-25T00:30")) == utc("2026-10-25T01:10")
  expect early.time_after(utc("2026-10-24T00:00"), 40m) == utc("2026-10-25T01:30")
  expect early.last_stop(utc("2026-10-25T01:10")) == utc("2026-10-25T00:30")
}

test "a span includes its start but not its end, to the microsecond" {
  office = daily("UTC", [0, 1, 2, 3, 4], 540, 1020)
  closing = utc("2026-03-06T17:00")
  opening = utc("2026-03-09T09:00")
  expect office.off_until(closing - 1us) is none and office.off_until(opening) is none
  expect office.off_until(closing) == opening and office.off_until(opening - 1us) == opening
  expect office.time_after(closing - 1h, 1h) == closing
  expect office.time_after(closing - 1h + 1us, 1h) == opening + 1us
  expect office.last_stop(opening) == closing and office.last_stop(opening + 1us) == opening + 1us
}

test "any time and any timeout have an answer, even for one minute a week" {
  rare = daily("America/New_York", [0], 540, 541)
  expect rare.time_after(utc("2026-03-02T00:00"), 48h) == utc("2081-05-05T13:01")

  since = each(first_moment, Moment.epoch(), last_moment - 1h, last_moment)
  expect rare.time_after(since, 1h * each(100_000, Int.max_value())) == last_moment
  expect since - 168h <= rare.last_stop(since) <= since
}

// Each of these is shortly before an unusual change of the clocks: by half an hour, at midnight, at
// a minute past it, by two hours, and by a whole day.
const changes: List<(Text, Text)> = [
  ("America/New_York", "2026-03-06T00:00"),
  ("Europe/London", "2526-10-25T00:00"),
  ("Australia/Lord_Howe", "2026-04-02T00:00"),
  ("Asia/Kathmandu", "1985-12-30T00:00"),
  ("America/Sao_Paulo", "2018-02-16T00:00"),
  ("America/Havana", "2026-03-06T00:00"),
  ("America/St_Johns", "2009-10-30T00:00"),
  ("Antarctica/Troll", "2026-10-23T00:00"),
  ("Pacific/Apia", "2011-12-28T00:00"),
  ("Pacific/Kwajalein", "1969-09-28T00:00"),
]

// Some touch, and many are near midnight, when clocks change.
fn random_spans(edit rng: Rng) -> List<Span> {
  var spans = List<Span>()
  for weekday in 0..7 {
    edges = [0, 1 + rng.below(90), 91 + rng.below(120), 600, 1380 + rng.below(60), 1440]
    for index in 1..edges.size {
      if rng.below(2) == 0 { continue }
      start = weekday * day
      spans.push(Span {
        start: start + edges[index - 1] * minute,
        end: start + edges[index] * minute,
      })
    }
  }

  spans
}

test "a schedule agrees with looking at the local clock every minute" (seed: u64) {
  var rng = random.new(seed)
  (name, first) = changes[rng.below(changes.size)]
  clocks = zone_named(name)
  spans = random_spans(edit rng)
  since = utc(first) + 1m * rng.below(4000)
  holidays: List<DayNumber> =
    List.filled_by(rng.below(4), _ => time.date(since).day_number() - 1 + rng.below(6))
  schedule = Schedule.local(clocks, Timetable(spans, holidays))

  minutes = List.filled_by(7000, count => since + 1m * count)
  worked = minutes.filter(moment => {
    shown = clocks.to_local(moment)
    in_week = (shown.date.weekday() - 1) * day + shown.time.ms_since_midnight() * 1000
    not holidays.has(shown.date.day_number())
      and spans.any(span => span.start <= in_week < span.end)
  })

  for _ in 0..min(worked.size, 20) {
    count = rng.below(worked.size)
    moment = minutes[rng.below(minutes.size)]
    expect schedule.time_after(since, 1m * (count + 1)) == worked[count] + 1m
    latest = moment + 1m * rng.below(2000)
    expect schedule.time_after(since, 1m * (count + 1), moment, latest)
      == max(moment, min(worked[count] + 1m, latest))
    if worked.first_where(each => each >= moment) is some(next) {
      expect schedule.off_until(moment) == if next == moment { none } else { next }
    }

    if worked.last_where(each => each < moment) is some(last) {
      expect schedule.last_stop(moment) == last + 1m
    }
  }
}
