// When one person works, in real time.
import zone { Zone }
import ./timetable { Reading, Timetable }

const first_moment = Moment.epoch() - 1us * Int.max_value()
const last_moment = Moment.epoch() + 1us * Int.max_value()

pub type Schedule = round_the_clock | local(Zone, Timetable)

// A stretch of real time in which the clocks don't change, and what they show at its ends.
type Stretch { end: Moment, first: Reading, last: Reading }

// It lasts until the clocks next change, or until `limit` if that's sooner.
fn stretch_from(clocks: Zone, start: Moment, limit: Moment) -> Stretch {
  end = min(clocks.next_change(start) else limit, limit)
  offset = 1_000_000 * clocks.offset_at(start).seconds
  Stretch { end, first: start.micros() + offset, last: end.micros() + offset }
}

// Returns the first moment when they've worked this long, or the nearer of the two bounds if it's
// outside them. Close bounds save finding a time that's long past, or centuries ahead.
pub fn Schedule.time_after(
  self,
  since: Moment,
  amount: Duration,
  earliest: Moment = first_moment,
  latest: Moment = last_moment,
) -> Moment {
  require amount > 0s and earliest <= latest

  if latest <= since + amount { return latest }
  :local(clocks, timetable) = self else return max(since + amount, earliest)

  var start = since, left = amount.micros()
  while start < latest {
    stretch = stretch_from(clocks, start, if start < earliest { earliest } else { latest })
    goal = timetable.total_at(stretch.first) + left
    left = goal - timetable.total_at(stretch.last)
    if left <= 0 {
      if start < earliest { return earliest }
      return start + 1us * (timetable.reading_at(goal, stretch.first, stretch.last) - stretch.first)
    }

    start = stretch.end
  }

  latest
}

fn Schedule.time_between(self, from: Moment, to: Moment) -> Duration {
  :local(clocks, timetable) = self else return to - from

  var start = from, total = 0
  while start < to {
    stretch = stretch_from(clocks, start, to)
    total += timetable.total_at(stretch.last) - timetable.total_at(stretch.first)
    start = stretch.end
  }

  1us * total
}

// If they aren't working now, returns the next moment that they do.
pub fn Schedule.off_until(self, now: Moment) -> Moment? {
  start = @time_after(now, 1us) - 1us
  if start > now { start } else { none }
}

// Returns the first moment with no working time left before `end`.
pub fn Schedule.last_stop(self, end: Moment) -> Moment {
  if self is :round_the_clock { return end }

  // An absence may end thousands of years ahead, so this looks back from there.
  var reach = 24h
  loop {
    start = end - reach
    worked = @time_between(start, end)
    if worked > 0s { return @time_after(start, worked) }
    if start == first_moment { return start }
    reach = reach * 2
  }
}
