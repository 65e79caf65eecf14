// The words that claims use about the desks. None of this is built.
part of desks

// What holds after every action.

// What holds between the desks and their chain after every action. With no chain, they're empty.
pub spec fn Desks.fits(self, chain: read Chain?) -> Bool {
  match chain {
    some(active) => are_valid_owners(active, @owners)
      and are_in_line(active.company.value, @trails)
      and (every step, trail in @trails {
        active.has_turn(step) and @owners.get(step) == trail[0].person
      })
      and every step, _ in @owners {
        if active.is_open(step) { @trails.has(step) }
      }
    none => @owners.is_empty() and @trails.is_empty()
  }
}

// No step has been on a desk outside the line of the person that it's named after.
spec fn are_in_line(company: Company, trails: Map<Step, Trail>) -> Bool {
  every step, trail in trails {
    every desk in trail { is_in_line(company, desk.person, step) }
  }
}

// Every other step's owner may still sign it.
spec fn Desks.keeps_owners_without(self, chain: Chain, signed: Step) -> Bool {
  every step, person in @owners {
    step == signed or is_valid_owner(chain, @owners, person, step)
  }
}

// No step that has to move is still where it was.
pub spec fn Desks.is_settled(self, chain: read Chain?) -> Bool {
  chain is not some(active) or every step, trail in @trails { not @is_stalled(active, step, trail) }
}

spec fn Desks.is_stalled(self, chain: Chain, step: Step, trail: Trail) -> Bool {
  desk = @current_desk(chain, step, trail)
  attendant = @attendant(chain, step, trail, desk.person)
  ((@is_late(chain, desk.person, desk.since) or attendant is none)
      and any manager in chain.company.line_above(desk.person) {
        @attendant(chain, step, trail, manager) is some(next) and next.person != attendant?.person
      })
    or (attendant is none and @has_taker(chain, step, trail))
}

// Whether the step would be attended at any desk in its line.
spec fn Desks.has_taker(self, chain: Chain, step: Step, trail: Trail) -> Bool {
  step.person() is some(named)
    and (@attendant(chain, step, trail, named) is not none
      or any manager in chain.company.line_above(named) {
        @attendant(chain, step, trail, manager) is not none
      })
}

// Deadlines.

// It goes by the working time of the person whose desk it is, even while their delegate has it.
spec fn due(chain: Chain, desk: Desk) -> Moment {
  chain.company.schedule_of(desk.person).deadline(desk.since, chain.company.timeout)
}

// A step that has only just arrived isn't late, even at the last Moment, where deadlines are
// clamped.
spec fn Desks.is_late(self, chain: Chain, person: PersonId, since: Moment) -> Bool {
  @now >= chain.company.schedule_of(person).deadline(since, chain.company.timeout) and @now != since
}

// Whether the entry's times go by the right people's calendars. At the last Moment, time has run
// out for everyone.
pub spec fn is_timed_fairly(company: Company, waiting: Waiting, now: Moment) -> Bool {
  opaque
  desk = company.schedule_of(waiting.approver.principal())
  approver = company.schedule_of(waiting.approver.person)
  waiting.due == desk.deadline(waiting.since, company.timeout)
    and waiting.is_overdue
      == (desk.worked(waiting.since, now) >= company.timeout.micros() or now == last_moment)
    and match waiting.off_until {
      some(start) => not waiting.is_away and approver.is_off_until(now, start)
      none => waiting.is_away or approver.works_at(now) or now >= last_moment - 1us
    }
}

// When a step stays, and when it has to move.

spec fn Desks.is_there(self, person: PersonId) -> Bool { @absences.is_there(person, @now) }

spec fn Desks.can_take(self, chain: Chain, step: Step, person: PersonId) -> Bool {
  @is_there(person) and @is_eligible(chain, step, Signer { person })
}

// Whether the person is there, has no other part in the request, and may sign for all of it. This
// doesn't ask the chain whose limit is enough, so that it would catch a mistake there.
spec fn Desks.could_cover(self, chain: Chain, step: Step, person: PersonId) -> Bool {
  @is_there(person)
    and chain.is_uninvolved(person)
    and not owns_another_step(@owners, person, step)
    and chain.company.limit_of(person) >= chain.purchase.amount
}

spec fn Desks.is_in_hand(self, chain: Chain, step: Step, desk: Desk) -> Bool {
  @now < due(chain, desk) and @can_take(chain, step, desk.person)
}

spec fn Desks.keeps_steps_in_hand(self, chain: Chain, before: Desks) -> Bool {
  identical(@owners, before.owners) and every step, trail in before.trails {
    if before.can_take(chain, step, latest(trail).person) and @now < due(chain, latest(trail)) {
      @trails.get(step) == trail and @is_there(latest(trail).person)
    }
  }
}

// Whether the step waits on someone who's late or away, though a manager above could take it. A
// late delegate may be one of those managers, and doesn't count.
pub spec fn Desks.is_neglected(self, chain: Chain, waiting: Waiting) -> Bool {
  (@is_late(chain, waiting.approver.principal(), waiting.since)
      or not @is_there(waiting.approver.person))
    and any manager in chain.company.line_above(waiting.approver.principal()) {
      manager != waiting.approver.person
        and (@can_take(chain, waiting.step, manager) or @could_cover(chain, waiting.step, manager))
    }
}

// Whether the step waits on someone who's away, though someone in its line could take it, or has a
// delegate who could.
pub spec fn Desks.is_stranded(self, chain: Chain, waiting: Waiting) -> Bool {
  (waiting.is_away or not @is_there(waiting.approver.person)) and any person: PersonId {
    is_in_line(chain.company.value, person, waiting.step)
      and (@can_take(chain, waiting.step, person)
        or @could_cover(chain, waiting.step, person)
        or (@absences.latest_of(person)?.delegate is some(delegate)
          and delegates_to(@absences.latest_of(person), delegate, @now)
          and @is_there(delegate)
          and waiting.trail.all(desk => desk.person != delegate)
          and @is_eligible(chain, waiting.step, Signer { person: delegate, on_behalf_of: person })))
  }
}

// Whether an overdue step waits on the same person afterward, with a new deadline. It may be at its
// latest desk, or have been left with them at an earlier one.
spec fn Desks.is_handed_back(self, chain: Chain, step: Step, from: Trail, to: Trail) -> Bool {
  before = @waiting_on(chain, step, from)
  after = @waiting_on(chain, step, to)
  before.is_overdue
    and (before.approver.principal() == latest(from).person
      or (@last_holders.get(step) is some(last)
        and last.state == :late
        and last.signer.person == before.approver.person))
    and after.approver.person == before.approver.person
    and after.due != before.due
}

// Whether nobody would attend the step at these people's desks but its late holder or its last one.
spec fn Desks.has_only_holders(
  self,
  chain: Chain,
  step: Step,
  trail: Trail,
  holder: Holder,
  people: [PersonId],
) -> Bool {
  every person in people {
    @attendant(chain, step, trail, person) is not some(next)
      or (holder.state == :late and next.person == holder.signer.person)
      or next.person == @last_holders.get(step)?.signer.person
  }
}

// Clashes.

pub spec fn Desks.has_step(self, person: PersonId) -> Bool { owns_a_step(@owners, person) }

// No clash is forgotten, and none is added for a step that's signed.
spec fn Desks.keeps_clashes(self, chain: Chain, before: Desks) -> Bool {
  (every clash in before.clashes { @clashes.has(clash) })
    and every clash in @clashes { before.clashes.has(clash) or not chain.is_signed(clash.step) }
}

// Who may sign.

// The step has been on the desk of the person that it would be signed for. If that's by a delegate,
// the person is away now and named them, and the delegate hasn't had the step themselves.
spec fn Desks.is_candidate(self, trail: Trail, signer: Signer) -> Bool {
  trail.any(desk => desk.person == signer.principal())
    and (signer.on_behalf_of is not some(absent)
      or (delegates_to(@absences.latest_of(absent), signer.person, @now)
        and trail.all(desk => desk.person != signer.person)))
}

pub spec fn Desks.offers(self, chain: Chain, turn: Turn) -> Bool {
  @trails.get(turn.step) is some(trail)
    and @is_candidate(trail, turn.signer)
    and @is_eligible(chain, turn.step, turn.signer)
}

// Whether the person may approve or reject the step now, in their own right or as a delegate.
pub spec fn Desks.may_decide(self, chain: Chain, person: PersonId, step: Step) -> Bool {
  any signer: Signer {
    signer.person == person and @offers(chain, Turn { step, signer })
  }
}

// Nobody has two turns at one step.
pub spec fn are_distinct(turns: [Turn]) -> Bool {
  every i, first in turns {
    every j, second in turns {
      i == j or first.step != second.step or first.signer.person != second.signer.person
    }
  }
}

pub spec fn Desks.open_count(self) -> Int { @trails.size }
