// The words that claims use about what an edit frees. None of this is built.
part of edits

// A step is freed only if it had a clash, and always if that delegate is left with no step.
pub spec fn Outcome.is_sound(
  self,
  before: Chain,
  purchase: Purchase,
  at: Moment,
  clashes: [Clash],
) -> Bool {
  @chain.purchase == purchase
    and @chain.is_edit_of(before, at, @grounds, @cancellations)
    and are_valid_owners(@chain, @owners)
    and (every step in @grounds.freed { clashes.any(clash => clash.step == step) })
    and frees_fairly(before, @chain, @grounds, clashes)
    and every clash in clashes {
      @grounds.freed.has(clash.step) or owns_a_step(@owners, clash.delegate)
    }
}

// Whether each signature on a freed step, if it would otherwise fit, has a clash that ends.
spec fn frees_fairly(before: Chain, after: Chain, grounds: Grounds, clashes: [Clash]) -> Bool {
  every signature in before.signatures {
    if grounds.freed.has(signature.step) and after.still_fits(before, signature) {
      any clash in clashes {
        clash.step == signature.step and frees_delegate(before, after, signature, clash.delegate)
      }
    }
  }
}

// Whether the edit from `before` to `after` would have left the delegate with no step, had it
// spared the review. They may have one in the end, as cancelling the review gives the steps out
// again. So this supposes that some of what the edit cancelled, including the review, is still
// signed. The review needn't be if its signer may be needed, as that could cancel it first.
pub spec fn frees_delegate(
  before: Chain,
  after: Chain,
  review: Signature,
  delegate: PersonId,
) -> Bool {
  opaque
  any spared: Chain {
    spared.is_for(before, after.purchase)
      and after.is_within(spared)
      and spared.is_within(before)
      and (spared.signatures.has(review) or has_other_step_afresh(before, after.purchase, review))
      and any owners: Map<Step, PersonId> {
        are_valid_owners(spared, owners)
          and are_nearest_owners(spared, owners)
          and not owns_a_step(owners, delegate)
      }
  }
}

// Whether a fresh submission would give a different step to someone who's part of the signature.
spec fn has_other_step_afresh(chain: Chain, purchase: Purchase, signature: Signature) -> Bool {
  opaque
  any fresh: Chain {
    fresh.is_for(chain, purchase)
      and fresh.signatures.is_empty()
      and any owners: Map<Step, PersonId> {
        are_valid_owners(fresh, owners)
          and are_nearest_owners(fresh, owners)
          and any step, person in owners {
            step != signature.step and signature.signer.involves(person)
          }
      }
  }
}

proof fn stays_freed(before: Chain, more: Chain, fewer: Chain) {
  require fewer.is_within(more) and fewer.purchase == more.purchase
  claim every review: Signature {
    every delegate: PersonId {
      if frees_delegate(before, more, review, delegate) {
        frees_delegate(before, fewer, review, delegate)
      }
    }
  }
}
