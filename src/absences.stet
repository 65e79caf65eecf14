// Who is away, and who stands in for them.
import ./company { Company, PersonId }
import ./schedule { none_left_after, worked_adds_up }

// An absence lasts until `until`, or if that's none, until the person says that they're back.
pub data Absence { delegate: PersonId? = none, until: Moment? = none }

// Whether the absence is still going on at that time, and names this delegate.
pub spec fn delegates_to(absence: Absence?, delegate: PersonId, at: Moment) -> Bool {
  absence is some(given)
    and given.delegate == delegate
    and (given.until is not some(end) or at < end)
}

// The person counts as back from `back`, when none of their working time is left in the absence.
// Their delegate may go on signing for them until it ends.
data Leave { absence: Absence, back: Moment? }

pub type Absences { pub readonly company: Frozen<Company>, latest: Map<PersonId, Leave> = Map() }
  claim every person, leave in @latest {
    match leave.absence.until {
      some(end) => leave.back is some(back) and @company.schedule_of(person).is_last_stop(back, end)
      none => leave.back is none
    }
  }

  claim every method { identical(@company, old @company) }

pub fn Absences.new(take company: Frozen<Company>) -> Absences { Absences { company } }

// The absence that the person last gave, unless they've said that they're back. It may have run
// out.
pub spec fn Absences.latest_of(self, person: PersonId) -> Absence? { @latest.get(person)?.absence }

// Replaces the person's absence, or with none, ends it.
pub fn Absences.set(edit self, person: PersonId, absence: Absence?) {
  claim every other: PersonId {
    @latest_of(other) == if other == person { absence } else { (old self).latest_of(other) }
  }

  match absence {
    some(given) => {
      back = given.until.map(end => @company.schedule_of(person).last_stop(end))
      @latest[person] = Leave { absence: given, back }
    }
    none => _ = @latest.swap_remove(person)
  }
}

fn Absences.current(self, person: PersonId, now: Moment) -> read Leave? {
  leave = try @latest.get(person)
  if leave.absence.until is some(end) and end <= now { none } else { leave }
}

// Whether the person has no absence, or one that has none of their working time left in it.
pub spec fn Absences.is_there(self, person: PersonId, now: Moment) -> Bool {
  @latest_of(person) is not some(absence)
    or (absence.until is some(end) and @company.schedule_of(person).worked(now, end) == 0)
}

pub proof fn stays_there(absences: Absences, person: PersonId, now: Moment, later: Moment) {
  about absences.is_there(person, now), absences.is_there(person, later)
  claim if now <= later and absences.is_there(person, now) { absences.is_there(person, later) }

  if absences.latest_of(person)?.until is some(end) and now <= later <= end {
    worked_adds_up(absences.company.schedule_of(person), now, later, end)
  }
}

pub fn Absences.is_away(self, person: PersonId, now: Moment) -> Bool {
  claim result == not @is_there(person, now)

  proof if @latest.get(person) is some(leave)
      and leave.back is some(back)
      and leave.absence.until is some(end) {
    none_left_after(@company.schedule_of(person), back, end, now)
  }

  @latest.get(person) is some(leave) and (leave.back is not some(back) or now < back)
}

// A delegate's own delegate doesn't count, since the person who's away didn't choose them.
pub fn Absences.delegate_of(self, person: PersonId, now: Moment) -> PersonId? {
  (try @current(person, now)).absence.delegate
}

// Whether the same people are there for this person at both times.
pub spec fn Absences.is_steady(self, person: PersonId, now: Moment, later: Moment) -> Bool {
  @is_away(person, now) == @is_away(person, later)
    and @delegate_of(person, now) == @delegate_of(person, later)
    and (@delegate_of(person, now) is not some(delegate)
      or @is_away(delegate, now) == @is_away(delegate, later))
}

// Returns when an absent person counts as back, when their absence runs out, and when their
// delegate counts as back.
pub fn Absences.return_times(self, person: PersonId, now: Moment) -> List<Moment> {
  claim every later: Moment {
    later < now or @is_steady(person, now, later) or result.any(time => now < time <= later)
  }

  leave = @current(person, now) else return []
  var times = List<Moment>()
  if leave.back is some(back) { times.push(back) }
  if leave.absence.until is some(end) { times.push(end) }
  if leave.absence.delegate is some(delegate) and @latest.get(delegate)?.back is some(back) {
    times.push(back)
  }

  times
}
