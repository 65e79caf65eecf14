// Works out what an edit does. Who's free or needed depends on the signatures that it cancels, and
// the other way round, so it's tried on copies of the chain.
import ./chain { Cancellation, Chain, Grounds }
import ./company { PersonId }
import ./owners { are_valid_owners, assign_owners, is_blocked, owns_a_step }
import ./steps { Purchase, Step, is_always_needed }

// A step that was left unattended at its own person's desk, only because their delegate had been
// given another.
pub data Clash { step: Step, delegate: PersonId }

// Returns the step that keeps this one's clashes, now that it's signed. A manager's step stays
// signed, and a lower amount could drop it. So if it was signed without them, their review is the
// only step left that would ask their delegate.
pub fn heir_of(chain: Chain, signed: Step) -> Step {
  :manager(manager) = signed else return signed
  is_bypassed = chain.is_uninvolved(manager)
    and not is_always_needed(chain.company.value, chain.requester, manager)
  if is_bypassed { :review(manager) } else { signed }
}

pub data Revision {
  chain: Chain,
  cancellations: List<Cancellation>,
  owners: Map<Step, PersonId>,
  grounds: Grounds,
}

// A step is freed only if it had a clash, and always if that delegate is left with no step.
pub spec fn Revision.is_sound(self, before: Chain, purchase: Purchase, clashes: [Clash]) -> Bool {
  @chain.purchase == purchase
    and @chain.revises(before, @grounds, @cancellations)
    and are_valid_owners(@chain, @owners)
    and (every step in @grounds.freed { clashes.any(clash => clash.step == step) })
    and every clash in clashes {
      @grounds.freed.has(clash.step) or owns_a_step(@owners, clash.delegate)
    }
}

// `clashes` are those whose delegates have an unsigned step before the edit.
pub fn revise(chain: Chain, purchase: Purchase, at: Moment, clashes: List<Clash>) -> Revision {
  require chain.company.has_category(purchase.category)
  claim result.is_sound(chain, purchase, clashes)

  // Signers are needed only if the request would be blocked and a fresh one wouldn't, and then for
  // the steps that it would give them.
  claim if not result.grounds.needed.is_empty() {
    plain = free_delegates(chain, purchase, at, clashes, Grounds {})
    fresh = Chain(chain.company, chain.requester, purchase)
    is_blocked(plain.chain, plain.owners)
      and not is_blocked(fresh, result.grounds.needed)
      and identical(result.grounds.needed, assign_owners(fresh))
  }

  // Asking for less leaves a complete chain complete.
  claim if chain.is_complete()
      and clashes.is_empty()
      and purchase.category == chain.purchase.category
      and purchase.amount <= chain.purchase.amount {
    result.chain.is_complete()
  }

  revision = free_delegates(chain, purchase, at, clashes, Grounds {})
  if not is_blocked(revision.chain, revision.owners) { return revision }

  fresh = Chain(chain.company, chain.requester, purchase)
  needed = assign_owners(fresh)
  if is_blocked(fresh, needed) { return revision }

  free_delegates(chain, purchase, at, clashes, Grounds { needed })
}

// Cancelling a review for one freed delegate can free another.
fn free_delegates(
  chain: Chain,
  purchase: Purchase,
  at: Moment,
  take clashes: List<Clash>,
  take grounds: Grounds,
) -> Revision {
  require chain.company.has_category(purchase.category)
  proved require grounds.freed.is_empty()
  claim result.is_sound(chain, purchase, old clashes)
    and identical(result.grounds.needed, old grounds.needed)
  claim if chain.is_complete()
      and (old clashes).is_empty()
      and (old grounds.needed).is_empty()
      and purchase.category == chain.purchase.category
      and purchase.amount <= chain.purchase.amount {
    result.chain.is_complete()
  }

  loop {
    invariant every clash in clashes { (old clashes).has(clash) }
    invariant every clash in old clashes { clashes.has(clash) or grounds.freed.has(clash.step) }
    invariant every step in grounds.freed { (old clashes).any(clash => clash.step == step) }
    decreases clashes.size

    var revised = chain
    cancellations = revised.revise(purchase, at, grounds)
    owners = assign_owners(revised)
    ended = clashes.filter(clash => not owns_a_step(owners, clash.delegate))
    if ended.is_empty() {
      return Revision { chain: revised, cancellations, owners, grounds }
    }

    grounds.freed.append(ended.map(clash => clash.step))
    clashes.retain(clash => owns_a_step(owners, clash.delegate))
  }
}
