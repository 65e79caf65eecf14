// Who is away, and who stands in for them.
import ./company { PersonId }

// An absence lasts until `until`, or if that's none, until the person says that they're back.
pub data Absence { delegate: PersonId? = none, until: Moment? = none }

// Whether the absence is still going on at that time, and names this delegate.
pub spec fn delegates_to(absence: Absence?, delegate: PersonId, at: Moment) -> Bool {
  absence is some(given)
    and given.delegate == delegate
    and (given.until is not some(end) or at < end)
}

pub type Absences { latest: Map<PersonId, Absence> = Map() }

pub fn Absences.new() -> Absences { Absences {} }

// The absence that the person last gave, unless they've said that they're back. It may have run
// out.
pub spec fn Absences.latest_of(self, person: PersonId) -> Absence? { @latest.get(person) }

// Replaces the person's absence, or with none, ends it.
pub fn Absences.set(edit self, person: PersonId, absence: Absence?) {
  claim every other: PersonId {
    @latest_of(other) == if other == person { absence } else { (old self).latest_of(other) }
  }

  match absence {
    some(given) => @latest[person] = given
    none => _ = @latest.swap_remove(person)
  }
}

fn Absences.current(self, person: PersonId, now: Moment) -> read Absence? {
  absence = try @latest.get(person)
  if absence.until is some(end) and end <= now { none } else { absence }
}

pub fn Absences.is_away(self, person: PersonId, now: Moment) -> Bool {
  @current(person, now) is not none
}

// A delegate's own delegate doesn't count, since the person who's away didn't choose them.
pub fn Absences.delegate_of(self, person: PersonId, now: Moment) -> PersonId? {
  (try @current(person, now)).delegate
}

// Whether the same people are there for this person at both times.
pub spec fn Absences.is_steady(self, person: PersonId, now: Moment, later: Moment) -> Bool {
  @is_away(person, now) == @is_away(person, later)
    and @delegate_of(person, now) == @delegate_of(person, later)
    and (@delegate_of(person, now) is not some(delegate)
      or @is_away(delegate, now) == @is_away(delegate, later))
}

// Returns when an absent person's absence runs out, and when their delegate's does.
pub fn Absences.return_times(self, person: PersonId, now: Moment) -> List<Moment> {
  claim every later: Moment {
    later < now or @is_steady(person, now, later) or result.any(time => now < time <= later)
  }

  absence = @current(person, now) else return []
  var times = List<Moment>()
  if absence.until is some(end) { times.push(end) }
  if absence.delegate is some(delegate) and @current(delegate, now)?.until is some(end) {
    times.push(end)
  }

  times
}
