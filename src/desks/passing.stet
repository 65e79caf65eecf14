// Moves a step that's overdue or unattended to another desk.
part of desks

// Moves each step that's overdue or unattended to a desk where it will be attended, if there is
// one. If someone may have just returned, `holders` has who each step waited on until then.
fn Desks.pass_up(edit self, chain: Chain, holders: Map<Step, PersonId> = Map()) {
  proved require @fits(chain)
  claim @fits(chain) and @is_settled(chain)
  claim identical(@owners, old @owners) and @keeps_clashes(chain, old self)

  // A step isn't taken from someone who's there to sign it, until their time is up.
  claim every step, trail in old @trails {
    if (old self).is_in_hand(chain, step, latest(trail)) { @trails.get(step) == trail }
  }

  // Nor is it given afresh to the person who let it run out.
  claim every step, trail in old @trails {
    @trails.get(step) is some(after) and not (old self).is_handed_back(chain, step, trail, after)
  }

  clashes = @trails.filter_map((step, trail) => @new_clash(step, trail))
  moves =
    @trails.filter_map((step, trail) => (step, try @moved(chain, step, trail, holders.get(step))))
  for index, (step, trail) in moves {
    invariant @fits(chain)
    invariant every kept, before in old @trails {
      moves.any(move => move.0 == kept) or @trails.get(kept) == before
    }

    invariant every each, current in @trails {
      moves[index..].any(move => move.0 == each) or not (old self).is_stalled(chain, each, current)
    }

    invariant every each, before in old @trails {
      @trails.get(each) is some(after) and not (old self).is_handed_back(chain, each, before, after)
    }

    @trails[step] = trail
  }

  @clashes.append(clashes)
  sitters = @trails.filter_map((step, trail) => (step, try @sitter(chain, step, trail)))
  @sitters = Map.of_pairs(sitters)
}

// Returns the step's trail with its next desk added, if it has to move.
fn Desks.moved(self, chain: Chain, step: Step, trail: Trail, holder: PersonId?) -> Trail? {
  claim if @is_in_hand(chain, step, latest(trail)) { result is none }
  claim not @is_stalled(chain, step, result else trail)
  claim not @is_handed_back(chain, step, trail, result else trail)
  claim if result is some(longer) {
    longer[0] == trail[0]
      and if trail.all(desk => is_in_line(chain.company.value, desk.person, step)) {
        longer.all(desk => is_in_line(chain.company.value, desk.person, step))
      }
  }

  var destination = try @next_desk(chain, step, trail, none)

  // An overdue step goes back to whoever had it until now only if nobody else can take it.
  if holder is not none and not @is_in_time(chain, @current_desk(chain, step, trail)) {
    destination = @next_desk(chain, step, trail, holder) else destination
  }

  longer: Trail = trail + [destination]
  spec next = latest(longer)
  prove @attendant(chain, step, longer, next.person) == @attendant(chain, step, trail, next.person)
  prove @current_desk(chain, step, longer) == next
  longer
}

// A step that has fallen back goes up from there too, so it can reach a manager that it went past.
fn Desks.next_desk(self, chain: Chain, step: Step, trail: Trail, holder: PersonId?) -> Desk? {
  claim if @is_in_hand(chain, step, latest(trail)) { result is none }
  claim if result is some(next) and next.reason == :overdue { @now >= due(chain, latest(trail)) }
  claim match result {
    some(next) => next.since == @now and @attendant(chain, step, trail, next.person) is not none
    none => holder is not none or not @is_stalled(chain, step, trail)
  }

  claim if result is some(next)
      and @sitter(chain, step, trail) is some(late)
      and (@current_desk(chain, step, trail) == latest(trail) or @sitters.get(step) == late) {
    @attendant(chain, step, trail, next.person)?.person != late
  }

  claim if result is some(next)
      and trail.all(desk => is_in_line(chain.company.value, desk.person, step)) {
    is_in_line(chain.company.value, next.person, step)
  }

  desk = latest(trail)
  if @attendant(chain, step, trail, desk.person) is some(attendant) {
    if @is_in_time(chain, desk) { return none }
    person = try @taker(chain, step, trail, desk, attendant.person, holder)
    return Desk { person, since: @now, reason: :overdue }
  }

  // A step falls back only if it can't go up. So on the way up from its latest desk, it passes over
  // the person at the earlier one only if it was already waiting on them.
  fallback = @current_desk(chain, step, trail)
  sitter = @sitter(chain, step, trail)
  waited_on = if @sitters.get(step) == sitter { sitter } else { none }
  person = try (@taker(chain, step, trail, desk, waited_on, holder)
    else @taker(chain, step, trail, fallback, sitter, holder)
    else @last_resort(chain, step, trail, fallback))
  Desk { person, since: @now, reason: :unattended }
}

// If the step is overdue, returns the person who's there to deal with it.
fn Desks.sitter(self, chain: Chain, step: Step, trail: Trail) -> PersonId? {
  desk = @current_desk(chain, step, trail)
  if @is_in_time(chain, desk) { return none }
  @attendant(chain, step, trail, desk.person)?.person
}

// Returns who each open step waits on, if a return could change that.
fn Desks.holders(self, chain: Chain) -> Map<Step, PersonId> {
  Map.of_pairs(@trails.filter_map((step, trail) => {
    if not trail.any(each => @absences.is_away(each.person, @now)) { return none }
    desk = @current_desk(chain, step, trail)
    (step, @attendant(chain, step, trail, desk.person)?.person else desk.person)
  }))
}

// If the step is overdue or unattended at this desk, returns the nearest manager at whose desk
// someone other than `sitter` and `holder` would take it.
fn Desks.taker(
  self,
  chain: Chain,
  step: Step,
  trail: Trail,
  desk: Desk,
  sitter: PersonId?,
  holder: PersonId?,
) -> PersonId? {
  claim if result is some(person) {
    @attendant(chain, step, trail, person) is some(next)
      and next.person != sitter
      and next.person != holder
  }

  claim if result is some(person) and is_in_line(chain.company.value, desk.person, step) {
    is_in_line(chain.company.value, person, step)
  }

  if @is_in_time(chain, desk) and @attendant(chain, step, trail, desk.person) is not none {
    return none
  }

  managers = chain.company.managers_above(desk.person)
  person = try managers.first_where(manager => {
    @attendant(chain, step, trail, manager) is some(next)
      and next.person != sitter
      and next.person != holder
  })

  proof if is_in_line(chain.company.value, desk.person, step) {
    stays_in_line(chain.company.value, desk.person, person, step)
  }

  person
}

// If nobody attends even the desk that a step has fallen back to, returns the first person in its
// line at whose desk someone would. They may be below its owner, and have been busy when it was
// given.
fn Desks.last_resort(self, chain: Chain, step: Step, trail: Trail, fallback: Desk) -> PersonId? {
  claim match result {
    some(person) => is_in_line(chain.company.value, person, step)
      and @attendant(chain, step, trail, person) is not none
    none => @attendant(chain, step, trail, fallback.person) is not none
      or not @has_taker(chain, step, trail)
  }

  if @attendant(chain, step, trail, fallback.person) is not none { return none }
  step.line(chain.company.value)
    .first_where(person => @attendant(chain, step, trail, person) is not none)
}
