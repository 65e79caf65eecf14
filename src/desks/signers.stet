// Says who is there for a step, and who else may sign it.
part of desks

// If nobody attends a step's latest desk, it falls back to an earlier one.
fn Desks.current_desk(self, chain: Chain, step: Step, trail: Trail) -> Desk {
  trail.last_where(desk => @attendant(chain, step, trail, desk.person) is not none) else trail[0]
}

// Returns who would deal with the step if it were on this person's desk.
fn Desks.attendant(self, chain: Chain, step: Step, trail: Trail, person: PersonId) -> Signer? {
  @signers_at(trail, person).first_where(signer => {
    not @absences.is_away(signer.person, @now) and @is_eligible(chain, step, signer)
  })
}

// Someone who's away isn't waited for, but may still sign. Someone who has had the step on their
// own desk isn't a delegate for it, or passing it up could hand it straight back to them.
fn Desks.signers_at(self, trail: Trail, person: PersonId) -> List<Signer> {
  match @absences.delegate_of(person, @now) {
    some(delegate) if not trail.any(desk => desk.person == delegate) => {
      [Signer { person }, Signer { person: delegate, on_behalf_of: person }]
    }
    else => [Signer { person }]
  }
}

fn Desks.is_eligible(self, chain: Chain, step: Step, signer: Signer) -> Bool {
  not owns_another_step(@owners, signer.person, step)
    and (signer.on_behalf_of is not some(absent) or not owns_another_step(@owners, absent, step))
    and chain.allows(signer, step)
}

// A step that someone may approve or reject now, and in what capacity.
pub data Turn { step: Step, signer: Signer }

// Passing a step up doesn't take it from anyone who had it, so a late signature still counts.
pub fn Desks.turns(self, chain: Chain) -> List<Turn> {
  claim every turn in result { chain.allows(turn.signer, turn.step) }
  claim every turn in result { @offers(chain, turn) }
  claim are_distinct(result)
  claim every person: PersonId {
    every step: Step {
      result.any(turn => turn.step == step and turn.signer.person == person)
        == @may_decide(chain, person, step)
    }
  }

  var turns = List<Turn>()
  for step, trail in @trails {
    invariant every turn in turns { @offers(chain, turn) and not _rest.has(turn.step) }
    invariant are_distinct(turns)
    invariant every person: PersonId {
      every done: Step {
        turns.any(turn => turn.step == done and turn.signer.person == person)
          == (not _rest.has(done) and @may_decide(chain, person, done))
      }
    }

    turns.append(@turns_at(chain, step, trail))
  }

  turns
}

fn Desks.turns_at(self, chain: Chain, step: Step, trail: Trail) -> List<Turn> {
  proved require @trails.get(step) == trail
  claim every turn in result { turn.step == step and @offers(chain, turn) }
  claim are_distinct(result)
  claim every person: PersonId {
    result.any(turn => turn.signer.person == person) == @may_decide(chain, person, step)
  }

  var turns = List<Turn>(), listed = Set<PersonId>()
  signers = @candidates(trail)
  for index, signer in signers {
    invariant every turn in turns { turn.step == step and @offers(chain, turn) }
    invariant every turn in turns { listed.has(turn.signer.person) }
    invariant are_distinct(turns)
    invariant every person in listed { turns.any(turn => turn.signer.person == person) }
    invariant every done in signers[..index] {
      if @is_eligible(chain, step, done) { listed.has(done.person) }
    }

    if @is_eligible(chain, step, signer) and listed.add(signer.person) {
      turns.push(Turn { step, signer })
    }
  }

  turns
}

// The latest desk comes first, so that a delegate for several desks signs for that one.
fn Desks.candidates(self, trail: Trail) -> List<Signer> {
  claim every signer: Signer { result.has(signer) == @is_candidate(trail, signer) }

  trail.reversed().flat_map(desk => @signers_at(trail, desk.person))
}
