// Works out what an edit does. `Request.amend` carries one out in this order:
//
// 1. If the category changes, the desks forget every step.
// 2. `Chain.set_purchase` cancels the signatures that no longer fit, and `assign_owners` gives out
//    the unsigned steps.
// 3. If that leaves a clash's delegate with no step, it's done again with the clash's step freed.
// 4. If the request would then be needlessly blocked, it's all done again with the signers needed.
// 5. `Desks.reassign` opens the steps. The freed ones start afresh.
//
// This module has 2 to 4. Who's free or needed depends on the signatures that are cancelled, and
// the other way round, so each try is made on a copy of the chain.
import ./chain { Cancellation, Chain, Grounds, Signature }
import ./company { PersonId }
import ./desks { Clash }
import ./owners { are_nearest_owners, are_valid_owners, assign_owners, is_blocked, owns_a_step }
import ./steps { Purchase, Step }

part edits/terms

pub data Outcome {
  chain: Chain,
  cancellations: List<Cancellation>,
  owners: Map<Step, PersonId>,
  grounds: Grounds,
}

// `clashes` are those whose delegates have an unsigned step before the edit.
pub fn work_out_edit(
  chain: Chain,
  purchase: Purchase,
  at: Moment,
  clashes: List<Clash>,
) -> Outcome {
  require chain.company.has_category(purchase.category)
  claim result.is_sound(chain, purchase, at, clashes)

  // Signers are needed only if the request would be blocked and a fresh one wouldn't, and then for
  // the steps that it would give them.
  claim if not result.grounds.needed.is_empty() {
    plain = free_delegates(chain, purchase, at, clashes, Grounds {})
    fresh = Chain(chain.company, chain.requester, purchase)
    is_blocked(plain.chain, plain.owners)
      and not is_blocked(fresh, result.grounds.needed)
      and identical(result.grounds.needed, assign_owners(fresh))
  }

  // Asking for less leaves a complete chain complete.
  claim if chain.is_complete()
      and clashes.is_empty()
      and purchase.asks_no_more_than(chain.purchase) {
    result.chain.is_complete()
  }

  outcome = free_delegates(chain, purchase, at, clashes, Grounds {})
  if not is_blocked(outcome.chain, outcome.owners) { return outcome }

  fresh = Chain(chain.company, chain.requester, purchase)
  needed = assign_owners(fresh)
  if is_blocked(fresh, needed) { return outcome }

  free_delegates(chain, purchase, at, clashes, Grounds { needed })
}

// Cancelling a review for one freed delegate can free another.
fn free_delegates(
  chain: Chain,
  purchase: Purchase,
  at: Moment,
  take clashes: List<Clash>,
  take grounds: Grounds,
) -> Outcome {
  require chain.company.has_category(purchase.category)
  proved require grounds.freed.is_empty()
  proved require every signature in chain.signatures {
    if grounds.needs_signer(signature) { has_other_step_afresh(chain, purchase, signature) }
  }

  claim result.is_sound(chain, purchase, at, old clashes)
    and identical(result.grounds.needed, old grounds.needed)
  claim if chain.is_complete()
      and (old clashes).is_empty()
      and (old grounds.needed).is_empty()
      and purchase.asks_no_more_than(chain.purchase) {
    result.chain.is_complete()
  }

  spec var last_try = chain
  loop {
    invariant every clash in clashes { (old clashes).has(clash) }
    invariant every clash in old clashes { clashes.has(clash) or grounds.freed.has(clash.step) }
    invariant every step in grounds.freed { (old clashes).any(clash => clash.step == step) }
    invariant grounds.freed.is_empty() or last_try.is_for(chain, purchase)
    invariant frees_fairly(chain, last_try, grounds, old clashes)
    invariant every other: Chain {
      if other.may_follow(chain, purchase, grounds) { other.is_within(last_try) }
    }

    decreases clashes.size

    var edited = chain
    cancellations = edited.set_purchase(purchase, at, grounds)
    owners = assign_owners(edited)
    prove edited.may_follow(chain, purchase, grounds)
    proof if not grounds.freed.is_empty() { stays_freed(chain, last_try, edited) }
    prove frees_fairly(chain, edited, grounds, old clashes)
    prove every review in chain.signatures {
      every clash in clashes {
        if not owns_a_step(owners, clash.delegate)
            and (edited.signatures.has(review) or grounds.needs_signer(review)) {
          frees_delegate(chain, edited, review, clash.delegate)
        }
      }
    }

    spec last_try = edited
    ended = clashes.filter(clash => not owns_a_step(owners, clash.delegate))
    if ended.is_empty() {
      return Outcome { chain: edited, cancellations, owners, grounds }
    }

    grounds.freed.append(ended.map(clash => clash.step))
    clashes.retain(clash => owns_a_step(owners, clash.delegate))
  }
}
