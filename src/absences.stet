// Who is away, and who stands in for them.
import ./company { PersonId }

// An absence lasts until `until`, or if that's none, until the person says that they're back.
pub data Absence { delegate: PersonId? = none, until: Moment? = none }

pub type Absences { latest: Map<PersonId, Absence> = Map() }

pub fn Absences.new() -> Absences { Absences {} }

// Replaces the person's absence, or with none, ends it.
pub fn Absences.set(edit self, person: PersonId, absence: Absence?) {
  match absence {
    some(given) => @latest[person] = given
    none => _ = @latest.swap_remove(person)
  }
}

fn Absences.current(self, person: PersonId, now: Moment) -> read Absence? {
  absence = try @latest.get(person)
  if absence.until is some(end) and end <= now { none } else { absence }
}

pub fn Absences.is_away(self, person: PersonId, now: Moment) -> Bool {
  @current(person, now) is not none
}

// A delegate's own delegate doesn't count, since the person who's away didn't choose them.
pub fn Absences.delegate_of(self, person: PersonId, now: Moment) -> PersonId? {
  (try @current(person, now)).delegate
}

// Returns when an absent person's absence runs out, and when their delegate's does.
pub fn Absences.return_times(self, person: PersonId, now: Moment) -> List<Moment> {
  absence = @current(person, now) else return []
  var times = List<Moment>()
  if absence.until is some(end) { times.push(end) }
  if absence.delegate is some(delegate) and @current(delegate, now)?.until is some(end) {
    times.push(end)
  }

  times
}
