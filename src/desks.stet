// Tracks whose desk each open step is on. This only proposes signers: the chain decides whether a
// signature is allowed.
//
// This file has the state, and what each action does to it. Every change ends in `pass_up`.
import json { Json }
import ./absences { Absence, Absences, delegates_to }
import ./chain { Chain, Signer }
import ./company { Company, PersonId }
import ./owners { are_valid_owners, is_valid_owner, owns_a_step, owns_another_step }
import ./schedule { deadline_is_first, last_moment }
import ./steps { Step, is_always_needed, is_in_line, stays_in_line }

part desks/clock, desks/passing, desks/clashes, desks/signers, desks/rows, desks/terms

// Why a step came to a desk.
pub type Arrival =
  | opened
  | overdue     // It was too long on the desk before.
  | unattended  // Nobody could act on it at the desk before.

pub data Desk { person: PersonId, since: Moment, reason: Arrival }

// The desks that an open step has been on, in the order that it reached them, from its owner's.
type Trail = List<Desk> where it.size > 0

fn latest(trail: Trail) -> read Desk { trail[trail.size - 1] }

pub type Desks {
  pub readonly now: Moment,
  owners: Map<Step, PersonId> = Map(),
  trails: Map<Step, Trail> = Map(),
  last_holders: Map<Step, Holder> = Map(),  // Who `pass_up` last left each open step with.
  pub readonly clashes: List<Clash> = [],
  pub readonly absences: Absences,
}
  claim every method except [set_absence] { identical(@absences, old @absences) }
  claim every method { identical(@absences.company, old @absences.company) }
  claim every method except [advance_to] { @now == old @now }

pub fn Desks.new(take company: Frozen<Company>, now: Moment) -> Desks {
  Desks { now, absences: Absences(company) }
}

// Call this when the chain's purchase is new or has changed. The `freed` steps start afresh.
pub fn Desks.reassign(edit self, chain: Chain, take owners: Map<Step, PersonId>, freed: [Step]) {
  proved require are_valid_owners(chain, owners) and are_in_line(chain.company.value, @trails)
  claim @fits(chain) and @is_settled(chain) and identical(@owners, old owners)

  @owners = owners
  @trails.retain((step, _) => not freed.has(step))
  @refresh(chain)
}

// Call this when the step has been signed.
pub fn Desks.close_step(edit self, chain: Chain, step: Step) {
  proved require are_in_line(chain.company.value, @trails)
  proved require @keeps_owners_without(chain, step)
  claim @fits(chain) and @is_settled(chain)

  @hand_clashes_to_review(chain, step)
  _ = @owners.swap_remove(step)
  @refresh(chain)
}

pub fn Desks.set_absence(edit self, chain: read Chain?, person: PersonId, absence: Absence?) {
  proved require @fits(chain)
  claim @fits(chain) and @is_settled(chain)

  // An absence that ends by their next working moment takes no step that they could have kept.
  claim if chain is some(active)
      and absence?.until is some(end)
      and @absences.company.schedule_of(person).worked(@now, end) == 0 {
    @keeps_steps_in_hand(active, old self)
  }

  was_away = @absences.is_away(person, @now)
  @absences.set(person, absence)
  is_back = was_away and not @absences.is_away(person, @now)
  if chain is some(active) { @pass_up(active, after_return: is_back) }
}

// Keeps only the time and the absences, so that any step that opens next starts afresh.
pub fn Desks.forget_steps(edit self) {
  @owners.clear()
  @trails.clear()
  @last_holders.clear()
  @clashes.clear()
}

// A step that's still open with the same owner keeps its trail, so an edit doesn't restart it.
fn Desks.refresh(edit self, chain: Chain) {
  proved require are_valid_owners(chain, @owners) and are_in_line(chain.company.value, @trails)
  claim @fits(chain) and @is_settled(chain) and identical(@owners, old @owners)

  var trails = Map<Step, Trail>()
  steps = chain.open_steps()
  for index, step in steps {
    invariant are_in_line(chain.company.value, trails)
    invariant every opened, trail in trails {
      chain.has_turn(opened) and @owners.get(opened) == trail[0].person
    }

    invariant every done in steps[..index] {
      if @owners.has(done) { trails.has(done) }
    }

    owner = @owners.get(step) else continue
    trails[step] = match @trails.get(step) {
      some(trail) if trail[0].person == owner => trail
      else => [Desk { person: owner, since: @now, reason: :opened }]
    }
  }

  @drop_stale_clashes(chain, trails)
  @trails = trails
  @pass_up(chain)
}
