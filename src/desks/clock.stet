// Lets time pass, and says when a step is due.
part of desks

// Stops at each moment when a step might move, so that the result doesn't depend on how often this
// is called. With no chain, there's only the time to keep.
pub fn Desks.advance_to(edit self, chain: read Chain?, time: Moment) {
  require time >= @now
  proved require @fits(chain) and @is_settled(chain)
  claim @fits(chain) and @is_settled(chain) and @now == time
  claim if time == old @now { identical(self, old self) }

  // Waiting doesn't take a step from someone who's there to sign it, until their time is up.
  claim if chain is some(active) { @keeps_steps_in_hand(active, old self) }
  claim if chain is some(active) { @keeps_clashes(active, old self) }

  while chain is some(active) and @next_change(active, time + 1us) is some(next) and next <= time {
    invariant if time == old @now { identical(self, old self) }
    invariant chain is not some(kept) or @keeps_steps_in_hand(kept, old self)
    invariant chain is not some(kept) or @keeps_clashes(kept, old self)
    decreases time.micros() - @now.micros()

    @now = next

    // Every stop may count as a return. One that's only a deadline gives no step a new holder, so
    // the same person is passed over either way.
    @pass_up(active, after_return: true)
  }

  spec before = self
  @now = time
  proof if chain is some(active) {
    prove every step, trail in @trails { not @is_stalled(active, step, trail) } by {
      stays_settled(before, self, active, step, trail)
    }
  }
}

// A step can move at its deadline, or when someone in its line comes back. A deadline that's after
// `limit` is taken to be then.
fn Desks.next_change(self, chain: Chain, limit: Moment) -> Moment? {
  proved require limit > @now or limit == last_moment
  claim if result is some(next) { next > @now }
  claim every time: Moment {
    if @now <= time and (result is not some(next) or time < next) {
      every step, trail in @trails { @is_quiet(chain, step, trail, time) }
    }
  }

  var times = List<Moment>()
  for step, trail in @trails {
    invariant every done, kept in @trails { _rest.has(done) or @foresees(times, chain, done, kept) }

    times.append(@change_times(chain, step, trail, limit))
  }

  times.filter(time => time > @now).min()
}

fn Desks.change_times(self, chain: Chain, step: Step, trail: Trail, limit: Moment) -> List<Moment> {
  proved require limit > @now or limit == last_moment
  claim @foresees(result, chain, step, trail)

  desk = @current_desk(chain, step, trail)
  var times: List<Moment> = [@due_by(chain, desk, limit)]
  people = step.line(chain.company.value)
  for index, person in people {
    invariant times.has(@due_by(chain, desk, limit))
    invariant every later: Moment {
      later < @now
        or times.any(time => @now < time <= later)
        or every done in people[..index] { @absences.is_steady(done, @now, later) }
    }

    times.append(@absences.return_times(person, @now))
  }

  times
}

// Returns the deadline, or now if it has passed, or `limit` if that's sooner. It's cheaper to find.
fn Desks.due_by(self, chain: Chain, desk: Desk, limit: Moment) -> Moment {
  proved require limit >= @now
  claim result == max(@now, min(due(chain, desk), limit))

  schedule = chain.company.schedule_of(desk.person)
  schedule.time_after(desk.since, chain.company.timeout, earliest: @now, latest: limit)
}

fn Desks.is_in_time(self, chain: Chain, desk: Desk) -> Bool {
  claim result == (@now < due(chain, desk))

  @now < @due_by(chain, desk, @now + 1us)
}

// The rest is only for the proof that no step has to move between two stops.

// Whether the time comes with no deadline or return that bears on the step.
spec fn Desks.is_quiet(self, chain: Chain, step: Step, trail: Trail, time: Moment) -> Bool {
  desk = @current_desk(chain, step, trail)
  not (@now < due(chain, desk) <= time) and every person: PersonId {
    if is_in_line(chain.company.value, person, step) { @absences.is_steady(person, @now, time) }
  }
}

// Whether nothing bears on the step until the first of these times that's still to come.
spec fn Desks.foresees(self, times: [Moment], chain: Chain, step: Step, trail: Trail) -> Bool {
  every later: Moment {
    later < @now or @is_quiet(chain, step, trail, later) or times.any(time => @now < time <= later)
  }
}

proof fn stays_settled(before: Desks, after: Desks, chain: Chain, step: Step, trail: Trail) {
  require trail.all(desk => is_in_line(chain.company.value, desk.person, step))
  require identical(after, Desks { ..before, now: after.now }) and before.now <= after.now
  require before.is_quiet(chain, step, trail, after.now)
    and not before.is_stalled(chain, step, trail)
  claim not after.is_stalled(chain, step, trail)

  prove every person: PersonId {
    if before.absences.is_steady(person, before.now, after.now) {
      after.attendant(chain, step, trail, person) == before.attendant(chain, step, trail, person)
    }
  }

  prove after.current_desk(chain, step, trail) == before.current_desk(chain, step, trail)

  spec desk = before.current_desk(chain, step, trail)
  prove every manager in chain.company.line_above(desk.person) {
    is_in_line(chain.company.value, manager, step)
  } by {
    stays_in_line(chain.company.value, desk.person, manager, step)
  }
}
