// When one person works, in real time.
import zone { Zone }
import ./timetable { Reading, Timetable, total_ticks }

const first_moment = Moment.epoch() - 1us * Int.max_value()
pub const last_moment = Moment.epoch() + 1us * Int.max_value()

pub type Schedule = round_the_clock | local(Zone, Timetable)

pub spec fn Schedule.works_at(self, moment: Moment) -> Bool {
  :local(clocks, timetable) = self else return true
  timetable.is_open(moment.micros() + 1_000_000 * clocks.offset_at(moment).seconds)
}

// How many microseconds they work from one time up to another, counted one by one.
pub spec fn Schedule.worked(self, from: Moment, to: Moment) -> Int {
  opaque

  decreases max(to.micros() - from.micros(), 0)
  claim 0 <= result <= max(to.micros() - from.micros(), 0)
  claim if self is :round_the_clock { result == max(to.micros() - from.micros(), 0) }

  if to <= from { return 0 }
  @worked(from, to - 1us) + if @works_at(to - 1us) { 1 } else { 0 }
}

pub proof fn worked_adds_up(schedule: Schedule, from: Moment, middle: Moment, to: Moment) {
  require from <= middle <= to
  decreases to.micros() - middle.micros()
  claim schedule.worked(from, to) == schedule.worked(from, middle) + schedule.worked(middle, to)

  if middle < to { worked_adds_up(schedule, from, middle, to - 1us) }
}

// The first moment when they've worked this long, or else the last Moment that there is.
pub spec fn Schedule.deadline(self, since: Moment, amount: Duration) -> Moment {
  opaque

  decreases last_moment.micros() - since.micros()
  claim result >= since + max(amount, 0s)
  claim if self is :round_the_clock { result == since + max(amount, 0s) }

  if amount <= 0s or since == last_moment { return since }
  @deadline(since + 1us, if @works_at(since) { amount - 1us } else { amount })
}

pub proof fn deadline_is_first(schedule: Schedule, since: Moment, amount: Duration, time: Moment) {
  require since <= time
  decreases time.micros() - since.micros()
  claim (schedule.deadline(since, amount) <= time)
    == (schedule.worked(since, time) >= amount.micros() or time == last_moment)

  if since < time and amount > 0s {
    worked_adds_up(schedule, since, since + 1us, time)
    spec left = if schedule.works_at(since) { amount - 1us } else { amount }
    deadline_is_first(schedule, since + 1us, left, time)
  }
}

// A stretch of real time in which the clocks don't change, and what they show at its ends.
type Stretch { end: Moment, first: Reading, last: Reading }

// While the clocks don't change, the timetable's running total counts the working time.
proof fn totals_count(clocks: Zone, timetable: Timetable, from: Moment, to: Moment) {
  spec offset = 1_000_000 * clocks.offset_at(from).seconds

  require from <= to and (clocks.next_change(from) is not some(change) or to <= change)
  decreases to.micros() - from.micros()

  claim Schedule.local(clocks, timetable).worked(from, to)
    == timetable.total(to.micros() + offset) - timetable.total(from.micros() + offset)

  if from < to {
    totals_count(clocks, timetable, from, to - 1us)
    total_ticks(timetable, to.micros() - 1 + offset)
  }
}

// It lasts until the clocks next change, or until `limit` if that's sooner.
fn stretch_from(clocks: Zone, start: Moment, limit: Moment) -> Stretch {
  end = min(clocks.next_change(start) else limit, limit)
  offset = 1_000_000 * clocks.offset_at(start).seconds
  Stretch { end, first: start.micros() + offset, last: end.micros() + offset }
}

// Returns the first moment when they've worked this long, or the nearer of the two bounds if it's
// outside them. Close bounds save finding a time that's long past, or centuries ahead.
pub fn Schedule.time_after(
  self,
  since: Moment,
  amount: Duration,
  earliest: Moment = first_moment,
  latest: Moment = last_moment,
) -> Moment {
  require amount > 0s and earliest <= latest
  claim terminates
  claim never panics
  claim result == max(earliest, min(@deadline(since, amount), latest))

  if latest <= since + amount { return latest }
  :local(clocks, timetable) = self else return max(since + amount, earliest)

  var start = since, left = amount.micros()
  while start < latest {
    invariant left > 0 and left == amount.micros() - @worked(since, start)
    decreases latest.micros() - start.micros()

    stretch = stretch_from(clocks, start, if start < earliest { earliest } else { latest })
    goal = timetable.total_at(stretch.first) + left
    left = goal - timetable.total_at(stretch.last)
    proof {
      totals_count(clocks, timetable, start, stretch.end)
      worked_adds_up(self, since, start, stretch.end)
      deadline_is_first(self, since, amount, stretch.end)
    }

    if left <= 0 {
      if start < earliest { return earliest }
      end = start + 1us * (timetable.reading_at(goal, stretch.first, stretch.last) - stretch.first)
      prove every time in [end - 1us, end] {
        (@deadline(since, amount) <= time) == (time == end)
      } by {
        totals_count(clocks, timetable, start, time)
        worked_adds_up(self, since, start, time)
        deadline_is_first(self, since, amount, time)
      }

      return end
    }

    start = stretch.end
  }

  proof deadline_is_first(self, since, amount, latest - 1us)
  proof worked_adds_up(self, since, latest - 1us, latest)
  latest
}

fn Schedule.time_between(self, from: Moment, to: Moment) -> Duration {
  proved require from <= to
  claim result.micros() == @worked(from, to)

  :local(clocks, timetable) = self else return to - from

  var start = from, total = 0
  while start < to {
    decreases to.micros() - start.micros()

    stretch = stretch_from(clocks, start, to)
    proof totals_count(clocks, timetable, start, stretch.end)
    proof worked_adds_up(self, from, start, stretch.end)
    total += timetable.total_at(stretch.last) - timetable.total_at(stretch.first)
    start = stretch.end
  }

  1us * total
}

// Time runs out at the last Moment, so they may never start.
pub spec fn Schedule.is_off_until(self, now: Moment, start: Moment) -> Bool {
  now < start and @worked(now, start) == 0 and (@works_at(start) or start == last_moment - 1us)
}

// If they aren't working now, returns the next moment that they do.
pub fn Schedule.off_until(self, now: Moment) -> Moment? {
  claim if now < last_moment - 1us { (result is none) == @works_at(now) }
  claim if result is some(start) { @is_off_until(now, start) }

  start = @time_after(now, 1us) - 1us
  proof if now < last_moment {
    deadline_is_first(self, now, 1us, start)
    deadline_is_first(self, now, 1us, start + 1us)
  }

  if start > now { start } else { none }
}

// Whether this is the first moment with no working time left before `end`.
pub spec fn Schedule.is_last_stop(self, stop: Moment, end: Moment) -> Bool {
  stop <= end and @worked(stop, end) == 0 and (stop == first_moment or @works_at(stop - 1us))
}

pub proof fn none_left_after(schedule: Schedule, stop: Moment, end: Moment, now: Moment) {
  require schedule.is_last_stop(stop, end)
  claim (now >= stop) == (schedule.worked(now, end) == 0)
}

pub fn Schedule.last_stop(self, end: Moment) -> Moment {
  claim terminates
  claim @is_last_stop(result, end)

  if self is :round_the_clock { return end }

  // An absence may end thousands of years ahead, so this looks back from there.
  var reach = 24h
  loop {
    decreases (last_moment - first_moment - reach).micros()

    start = end - reach
    worked = @time_between(start, end)
    if worked > 0s {
      stop = @time_after(start, worked)
      proof {
        deadline_is_first(self, start, worked, end)
        deadline_is_first(self, start, worked, stop)
        deadline_is_first(self, start, worked, stop - 1us)
        worked_adds_up(self, start, stop, end)
      }

      return stop
    }

    if start == first_moment { return start }
    reach = reach * 2
  }
}
