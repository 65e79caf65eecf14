// Moves a step that's overdue or unattended to another desk.
part of desks

// The person that a step waits on. Who it passes over goes by two of these: its holder now, and the
// one that it was last left with.
data Holder { signer: Signer, state: HolderState }

type HolderState =
  | in_time
  | late  // They're there, and have let it run out.
  | away  // Nobody is there at any desk that it has been on, so this is its owner.

fn Desks.holder(self, chain: Chain, step: Step, trail: Trail) -> Holder {
  spec current = @current_desk(chain, step, trail)

  claim match @attendant(chain, step, trail, current.person) {
    some(signer) => result.signer == signer
      and result.state == if @now < due(chain, current) { :in_time } else { :late }
    none => result.signer == Signer { person: current.person } and result.state == :away
  }

  for index, desk in reverse trail {
    invariant every later in trail[index..] { @attendant(chain, step, trail, later.person) is none }

    signer = @attendant(chain, step, trail, desk.person) else continue
    return Holder { signer, state: if @is_in_time(chain, desk) { :in_time } else { :late } }
  }

  Holder { signer: Signer { person: trail[0].person }, state: :away }
}

fn Holder.attends(self, desk: Desk) -> Bool {
  @state != :away and @signer.principal() == desk.person
}

fn Holder.is_late(self, person: PersonId) -> Bool { @state == :late and @signer.person == person }

// Moves each step that's overdue or unattended to a desk where it will be attended, if there is
// one. `after_return` is for the moment when someone may have stopped being away.
fn Desks.pass_up(edit self, chain: Chain, after_return: Bool = false) {
  proved require @fits(chain)
  claim @fits(chain) and @is_settled(chain)
  claim identical(@owners, old @owners) and @keeps_clashes(chain, old self)

  // A step isn't taken from someone who's there to sign it, until their time is up.
  claim every step, trail in old @trails {
    if (old self).is_in_hand(chain, step, latest(trail)) { @trails.get(step) == trail }
  }

  // Nor is it given afresh to the person who let it run out.
  claim every step, trail in old @trails {
    @trails.get(step) is some(after) and not (old self).is_handed_back(chain, step, trail, after)
  }

  clashes = @trails.filter_map((step, trail) => @new_clash(step, trail))
  moves = @trails.filter_map((step, trail) => (step, try @moved(chain, step, trail, after_return)))
  for index, (step, trail) in moves {
    invariant @fits(chain)
    invariant every kept, before in old @trails {
      moves.any(move => move.0 == kept) or @trails.get(kept) == before
    }

    invariant every each, current in @trails {
      moves[index..].any(move => move.0 == each) or not (old self).is_stalled(chain, each, current)
    }

    invariant every each, before in old @trails {
      @trails.get(each) is some(after) and not (old self).is_handed_back(chain, each, before, after)
    }

    @trails[step] = trail
  }

  @clashes.append(clashes)
  @last_holders = Map.of_pairs(@trails.map((step, trail) => (step, @holder(chain, step, trail))))
}

// Returns the step's trail with its next desk added, if it has to move.
fn Desks.moved(self, chain: Chain, step: Step, trail: Trail, after_return: Bool) -> Trail? {
  claim if @is_in_hand(chain, step, latest(trail)) { result is none }
  claim not @is_stalled(chain, step, result else trail)
  claim not @is_handed_back(chain, step, trail, result else trail)
  claim if result is some(longer) {
    longer[0] == trail[0]
      and if trail.all(desk => is_in_line(chain.company.value, desk.person, step)) {
        longer.all(desk => is_in_line(chain.company.value, desk.person, step))
      }
  }

  // It leaves a desk as overdue only after that desk's deadline.
  claim if result is some(longer) and latest(longer).reason == :overdue {
    @now >= due(chain, latest(trail))
  }

  holder = @holder(chain, step, trail)
  is_attended = holder.attends(latest(trail))
  prove if @can_take(chain, step, latest(trail).person) {
    @attendant(chain, step, trail, latest(trail).person) is not none
  }

  prove is_attended == (@attendant(chain, step, trail, latest(trail).person) is not none)
  prove if is_attended { @current_desk(chain, step, trail) == latest(trail) }
  if is_attended and holder.state == :in_time { return none }

  person = try @taker(chain, step, trail, holder, after_return)
  reason: Arrival = if is_attended { :overdue } else { :unattended }
  longer: Trail = trail + [Desk { person, since: @now, reason }]
  spec next = latest(longer)
  prove @attendant(chain, step, longer, next.person) == @attendant(chain, step, trail, next.person)
  prove @current_desk(chain, step, longer) == next
  longer
}

// Returns the first person on the step's route at whose desk it would be attended, passing over
// whoever sat on it.
fn Desks.taker(
  self,
  chain: Chain,
  step: Step,
  trail: Trail,
  holder: Holder,
  after_return: Bool,
) -> PersonId? {
  proved require holder == @holder(chain, step, trail)
  claim match result {
    some(person) => route(chain, step, trail, holder).has(person)
      and @attendant(chain, step, trail, person) is some(next)
      and not @passes_over(chain, step, trail, holder, next)
    none => not @is_stalled(chain, step, trail)
  }

  // After a return, an overdue step goes back to its last holder only if nobody else would take it.
  claim if after_return
      and holder.state == :late
      and result is some(person)
      and @attendant(chain, step, trail, person)?.person == @last_holders.get(step)?.signer.person {
    @has_only_holders(chain, step, trail, holder, route(chain, step, trail, holder))
  }

  var last_choice: PersonId? = none
  people = route(chain, step, trail, holder)
  for index, person in people {
    invariant match last_choice {
      some(chosen) => people.has(chosen)
        and @attendant(chain, step, trail, chosen) is some(next)
        and not @passes_over(chain, step, trail, holder, next)
      none => every done in people[..index] {
        @attendant(chain, step, trail, done) is not some(next) or holder.is_late(next.person)
      }
    }

    invariant @has_only_holders(chain, step, trail, holder, people[..index])

    next = @attendant(chain, step, trail, person) else continue
    if @passes_over(chain, step, trail, holder, next) { continue }

    // A return may have only just taken an overdue step from the holder who really let it run out.
    // They get it again only if nobody else can take it.
    is_last_choice = after_return
      and holder.state == :late
      and @last_holders.get(step)?.signer.person == next.person
    if not is_last_choice { return person }
    if last_choice is none { last_choice = person }
  }

  last_choice
}

// Whether the step can't go to a desk that `next` attends, as they're its late holder.
fn Desks.passes_over(
  self,
  chain: Chain,
  step: Step,
  trail: Trail,
  holder: Holder,
  next: Signer,
) -> Bool {
  if not holder.is_late(next.person) { return false }
  if holder.attends(latest(trail)) { return true }
  if @last_holders.get(step) is some(last) and last.is_late(next.person) { return true }

  // It's only now falling back to them, which it does only if it can't go up. So it hasn't been
  // waiting on them, and any desk above its latest will do.
  not chain.company.managers_above(latest(trail).person).has(next.principal())
}

// Returns the people to whose desks a step may go, best first.
fn route(chain: Chain, step: Step, trail: Trail, holder: Holder) -> List<PersonId> {
  spec company = chain.company.value

  claim if is_in_line(company, latest(trail).person, step)
      and is_in_line(company, holder.signer.principal(), step) {
    every person in result { is_in_line(company, person, step) }
  }

  prove every lower in [latest(trail).person, holder.signer.principal()] {
    every upper in company.line_above(lower) {
      if is_in_line(company, lower, step) { is_in_line(company, upper, step) }
    }
  } by {
    stays_in_line(company, lower, upper, step)
  }

  var people = chain.company.managers_above(latest(trail).person)

  // One that has fallen back goes up from there too, so it can reach a manager that it went past.
  if holder.state != :in_time and holder.signer.principal() != latest(trail).person {
    people.append(chain.company.managers_above(holder.signer.principal()))
  }

  // The last resort may be below its owner, and have been busy when it was given out.
  if holder.state == :away { people.append(step.line(chain.company.value)) }
  people
}
