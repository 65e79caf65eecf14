// A purchase's required steps, and the signatures on them that still count. Only this module can
// change those, so the claims on Chain hold whatever the rest of the library does.
import json { Json }
import ./company { Company, PersonId }
import ./steps {
  Amount, Purchase, Step, answers_for, is_in_line, is_in_order, less_needs_no_more, required_steps,
  signs_before,
}

// Someone acting in their own right, or as the delegate of a person who's away.
pub data Signer { person: PersonId, on_behalf_of: PersonId? = none }

// The person whose signing limit is used.
pub fn Signer.principal(self) -> PersonId { @on_behalf_of else @person }

pub fn Signer.involves(self, person: PersonId) -> Bool {
  claim result == (@person == person or @on_behalf_of == person)

  person == @person or person == @principal()
}

pub data Signature {
  step: Step,
  signer: Signer,
  amount: Amount,         // What the request stood at when it was signed.
  up_to: Amount? = none,  // The signer's ceiling, if they gave one.
  at: Moment,
}

pub Signature is Json

pub fn Signature.signed_for(self) -> Amount { @up_to else @amount }

pub table CancelReason | message: Str {
  category_changed     | "the category was changed"
  amount_raised        | "the amount was raised"
  step_dropped         | "the step was no longer required"
  reviewer_free        | "the reviewer was free to review it"
  signer_needed        | "the signer was needed for another step"
  rejected             | "the request was rejected"
  withdrawn            | "the request was withdrawn"
}

pub data Cancellation { signature: Signature, reason: CancelReason, at: Moment }
pub Cancellation is Json

pub type Chain {
  pub readonly company: Frozen<Company>,
  pub readonly requester: PersonId,
  pub readonly purchase: Purchase,
  pub readonly steps: List<Step>,
  pub readonly signatures: List<Signature>,
}
  claim @company.has_category(@purchase.category)
  claim @steps == required_steps(@company.value, @requester, @purchase)
  claim is_in_order(@company.value, @requester, @steps)
  claim every step in @steps {
    step.person() is not some(named) or @company.has_person(named)
  }
  claim any step in @steps { answers_for(@company.value, step, @purchase.amount) }

  // Nobody approves their own request, even as a delegate or through one.
  claim every signature in @signatures { not signature.signer.involves(@requester) }

  // One person never fills two steps.
  claim are_independent(@signatures)

  // A signature counts only for a required step, and for no more than it was given for.
  claim every signature in @signatures {
    @steps.has(signature.step) and @purchase.amount <= signature.signed_for()
  }

  claim every signature in @signatures { signature.amount <= signature.signed_for() }
  claim every signature in @signatures {
    signature.has_authority_at(@company.value, signature.amount)
      and signature.has_authority_at(@company.value, @purchase.amount)
  }

  // A step is signed by or for the person that it's named after, or a manager above them.
  claim every signature in @signatures {
    is_in_line(@company.value, signature.signer.principal(), signature.step)
  }

// A manager's step is signed only while those below it are, and for no more than they are, unless
// its signature has a ceiling above its amount. That one can outlast theirs. So can any, if a
// lower step's signer has been needed for another since it was signed.
pub spec fn are_in_turn(
  company: Company,
  requester: PersonId,
  signatures: [Signature],
  cancellations: [Cancellation],
) -> Bool {
  opaque
  every later in signatures {
    every lower in company.line_above(requester) {
      if signs_before(company, requester, lower, later.step)
          and later.signed_for() == later.amount
          and not lists_signer_needed(cancellations, :manager(lower), since: later.at) {
        any earlier in signatures {
          earlier.step == :manager(lower)
            and earlier.signed_for() >= later.amount
            and earlier.has_authority_at(company, later.amount)
        }
      }
    }
  }
}

pub spec fn lists_signer_needed(cancellations: [Cancellation], step: Step, since: Moment) -> Bool {
  cancellations.any(each => {
    each.signature.step == step and each.reason == :signer_needed and each.at >= since
  })
}

// No two of these signatures share a step or a person.
pub spec fn are_independent(signatures: [Signature]) -> Bool {
  every i, first in signatures {
    every j, second in signatures {
      i == j
        or (first.step != second.step
          and not second.signer.involves(first.signer.person)
          and not second.signer.involves(first.signer.principal()))
    }
  }
}

// A manager's step needs a limit that's as high as that manager's, or that covers the amount.
// Either way, a signature on it is still good enough if the amount is lowered, and it becomes the
// last step.
pub fn has_authority(company: Company, person: PersonId, step: Step, amount: Amount) -> Bool {
  match step {
    :manager(manager) =>
      company.limit_of(person) >= company.limit_of(manager) or company.limit_of(person) >= amount
    :review(_) => true
    :higher_limit => false
  }
}

// Whether the signer's limit would let them sign the same step at this amount.
pub fn Signature.has_authority_at(self, company: Company, amount: Amount) -> Bool {
  has_authority(company, @signer.principal(), @step, amount)
}

pub fn Chain.new(take company: Frozen<Company>, requester: PersonId, purchase: Purchase) -> Chain {
  require company.has_category(purchase.category)
  claim result.requester == requester and result.purchase == purchase
  claim result.signatures.is_empty()

  steps = required_steps(company.value, requester, purchase)
  Chain { company, requester, purchase, steps, signatures: [] }
}

pub fn Chain.is_signed(self, step: Step) -> Bool {
  @signatures.any(signature => signature.step == step)
}

pub fn Chain.unsigned_steps(self) -> List<Step> { @steps.filter(step => not @is_signed(step)) }

// Whether every manager who has to sign before this step has done so.
pub spec fn Chain.has_turn(self, step: Step) -> Bool {
  every lower in @company.line_above(@requester) {
    if signs_before(@company.value, @requester, lower, step) { @is_signed(:manager(lower)) }
  }
}

// The steps that can be signed now are the next manager's, and every unsigned review.
pub spec fn Chain.is_open(self, step: Step) -> Bool {
  @steps.has(step)
    and not @is_signed(step)
    and (step is :review(_)
      or (step is :manager(_) and @steps.first_where(each => not @is_signed(each)) == step))
}

pub fn Chain.open_steps(self) -> List<Step> {
  claim every step in result { @has_turn(step) }
  claim every step: Step { result.has(step) == @is_open(step) }

  unsigned = @unsigned_steps()
  proof if @steps.find_where(step => not @is_signed(step)) is some(first) {
    prove unsigned.first() == @steps[first]
    prove @has_turn(@steps[first])
  }

  unsigned.filter(step => step is :review(_) or (step is :manager(_) and step == unsigned[0]))
}

pub fn Chain.is_complete(self) -> Bool {
  claim result == every step in @steps {
    any signature in @signatures { signature.step == step }
  }

  // Nothing is approved without someone whose limit covers all of it.
  claim if result {
    any signature in @signatures {
      @company.limit_of(signature.signer.principal()) >= @purchase.amount
    }
  }

  @steps.all(step => @is_signed(step))
}

// Returns whether the person is neither the requester nor part of any signature.
pub fn Chain.is_uninvolved(self, person: PersonId) -> Bool {
  person != @requester and not @signatures.any(signature => signature.signer.involves(person))
}

// Returns whether the rules allow this signature. Whose turn it is isn't decided here.
pub fn Chain.allows(self, signer: Signer, step: Step) -> Bool {
  @is_uninvolved(signer.person)
    and @is_uninvolved(signer.principal())
    and has_authority(@company.value, signer.principal(), step, @purchase.amount)
    and @steps.has(step)
    and not @is_signed(step)
}

pub fn Chain.sign(edit self, step: Step, signer: Signer, at: Moment, up_to: Amount? = none) {
  proved require @allows(signer, step)
  proved require is_in_line(@company.value, signer.principal(), step) and @has_turn(step)
  proved require up_to is not some(ceiling) or ceiling >= @purchase.amount
  claim @signatures
    == old @signatures + [Signature { step, signer, amount: @purchase.amount, up_to, at }]
  claim identical(self, Chain { ..old self, signatures: @signatures })

  @signatures.push(Signature { step, signer, amount: @purchase.amount, up_to, at })
}

// What an edit cancels signatures for, beyond what the chain can see for itself.
pub data Grounds {
  freed: List<Step> = [],  // The steps that had to do without a delegate who's now free.
  needed: Map<Step, PersonId> = Map(),  // People who may keep a signature only on that step.
}

// Changes the purchase, and returns the signatures which that cancels.
pub fn Chain.set_purchase(
  edit self,
  purchase: Purchase,
  at: Moment,
  grounds: Grounds = Grounds {},
) -> List<Cancellation> {
  require @company.has_category(purchase.category)
  claim @purchase == purchase and @is_edit_of(old self, at, grounds, result)

  // It cancels no signature that could have stayed.
  claim every other: Chain {
    if other.may_follow(old self, purchase, grounds) { other.is_within(self) }
  }

  // Asking for less leaves a complete chain complete.
  claim if (old self).is_complete()
      and purchase.asks_no_more_than(old @purchase)
      and grounds.freed.is_empty()
      and grounds.needed.is_empty() {
    @is_complete()
  }

  steps = required_steps(@company.value, @requester, purchase)
  proof if purchase.asks_no_more_than(@purchase) {
    less_needs_no_more(@company.value, @requester, @purchase, purchase)
    prove every step in steps { @steps.has(step) }
  }

  // Cancelling a stand-in's signature can leave them free for a review of their own.
  var kept = @signatures
  while kept.any(
    signature => @cancel_reason(signature, purchase, steps, kept, grounds) is not none
  ) {
    invariant are_independent(kept)
    invariant every signature in kept { @signatures.has(signature) }
    invariant every signature in @signatures {
      kept.has(signature)
        or purchase.category != @purchase.category
        or purchase.amount > signature.signed_for()
        or not signature.has_authority_at(@company.value, purchase.amount)
        or not steps.has(signature.step)
        or @frees_reviewer(signature, steps, kept)
        or grounds.frees_review(signature, kept)
        or grounds.needs_signer(signature)
    }

    invariant every other: Chain {
      if other.may_follow(old self, purchase, grounds) {
        every signature in other.signatures { kept.has(signature) }
      }
    }

    decreases kept.size

    kept =
      kept.filter(signature => @cancel_reason(signature, purchase, steps, kept, grounds) is none)
  }

  cancellations = @signatures.filter_map(signature => {
    reason = try @cancel_reason(signature, purchase, steps, kept, grounds)
    Cancellation { signature, reason, at }
  })

  @signatures = kept
  @purchase = purchase
  @steps = steps
  cancellations
}

// `steps` are the new purchase's, and `kept` are the signatures that haven't been cancelled.
fn Chain.cancel_reason(
  self,
  signature: Signature,
  purchase: Purchase,
  steps: [Step],
  kept: [Signature],
  grounds: Grounds,
) -> CancelReason? {
  if purchase.category != @purchase.category { return :category_changed }
  if purchase.amount > signature.signed_for() { return :amount_raised }

  // A stand-in's ceiling mustn't get a request approved by nobody whose limit covers it.
  if not signature.has_authority_at(@company.value, purchase.amount) { return :amount_raised }
  if not steps.has(signature.step) { return :step_dropped }

  if signature.step is :review(reviewer) and not signature.signer.involves(reviewer) {
    as_manager = Step.manager(reviewer)
    is_released = grounds.freed.has(signature.step)
      or (@steps.has(as_manager) and not steps.has(as_manager) and not @is_signed(as_manager))
    if is_released and not kept.any(each => each.signer.involves(reviewer)) {
      return :reviewer_free
    }
  }

  is_needed = grounds.needed.any((step, person) => {
    step != signature.step and signature.signer.involves(person)
  })

  if is_needed { :signer_needed } else { none }
}

// The rest are the words that claims use about an edit.

// Whether this chain is what an edit makes of the one before.
pub spec fn Chain.is_edit_of(
  self,
  before: Chain,
  at: Moment,
  grounds: Grounds,
  cancellations: [Cancellation],
) -> Bool {
  @requester == before.requester
    and identical(@company, before.company)
    // No signature is added or altered, so one that was cancelled can't come back.
    and (every signature in @signatures { before.signatures.has(signature) })
    // One stays exactly if it still fits, and none of the grounds is against it.
    and (every signature in before.signatures {
      @signatures.has(signature)
        == (@still_fits(before, signature)
          and not grounds.frees_review(signature, @signatures)
          and not grounds.needs_signer(signature))
    })
    and every signature in before.signatures {
      if @still_fits(before, signature)
          and not grounds.frees_review(signature, @signatures)
          and grounds.needs_signer(signature) {
        lists_signer_needed(cancellations, signature.step, since: at)
      }
    }
}

// Whether the other chain has all of this one's signatures.
pub spec fn Chain.is_within(self, other: Chain) -> Bool {
  every signature in @signatures { other.signatures.has(signature) }
}

// Whether an edit to this purchase could leave all of this chain's signatures standing.
pub spec fn Chain.may_follow(self, before: Chain, purchase: Purchase, grounds: Grounds) -> Bool {
  @is_for(before, purchase) and @is_within(before) and every signature in @signatures {
    @still_fits(before, signature)
      and not grounds.frees_review(signature, @signatures)
      and not grounds.needs_signer(signature)
  }
}

// Whether this is the other chain's request, for that purchase.
pub spec fn Chain.is_for(self, other: Chain, purchase: Purchase) -> Bool {
  @requester == other.requester and identical(@company, other.company) and @purchase == purchase
}

// Whether the signature covers the new purchase, its signer's limit is still enough, its step is
// still required, and it doesn't stand in for a reviewer who's no longer needed as a manager.
pub spec fn Chain.still_fits(self, before: Chain, signature: Signature) -> Bool {
  @purchase.category == before.purchase.category
    and @purchase.amount <= signature.signed_for()
    and signature.has_authority_at(@company.value, @purchase.amount)
    and @steps.has(signature.step)
    and not before.frees_reviewer(signature, @steps, @signatures)
}

// Whether the signature stands in for a reviewer who has an unsigned step as a manager, and whom an
// edit leaves with neither that step nor a part in any signature.
pub spec fn Chain.frees_reviewer(
  self,
  signature: Signature,
  steps: [Step],
  kept: [Signature],
) -> Bool {
  signature.step is :review(reviewer)
    and not signature.signer.involves(reviewer)
    and @steps.has(:manager(reviewer))
    and not @is_signed(:manager(reviewer))
    and not steps.has(:manager(reviewer))
    and every other in kept { not other.signer.involves(reviewer) }
}

pub spec fn Grounds.needs_signer(self, signature: Signature) -> Bool {
  any step, person in @needed { step != signature.step and signature.signer.involves(person) }
}

// Whether the signature is on a freed review, and the reviewer is left with no part in any.
pub spec fn Grounds.frees_review(self, signature: Signature, kept: [Signature]) -> Bool {
  signature.step is :review(reviewer)
    and @freed.has(signature.step)
    and not signature.signer.involves(reviewer)
    and every other in kept { not other.signer.involves(reviewer) }
}

pub proof fn stays_in_turn(
  before: Chain,
  after: Chain,
  at: Moment,
  grounds: Grounds,
  earlier: [Cancellation],
  added: [Cancellation],
) {
  require after.is_edit_of(before, at, grounds, added)
  require every signature in before.signatures { signature.at <= at }
  require are_in_turn(before.company.value, before.requester, before.signatures, earlier)
  claim are_in_turn(after.company.value, after.requester, after.signatures, earlier + added)

  prove every step: Step {
    every since: Moment {
      lists_signer_needed(earlier + added, step, since)
        == (lists_signer_needed(earlier, step, since) or lists_signer_needed(added, step, since))
    }
  }

  prove every later in after.signatures { after.has_steps_below(later.step) }
}

spec fn Chain.has_steps_below(self, step: Step) -> Bool {
  every lower in @company.line_above(@requester) {
    if signs_before(@company.value, @requester, lower, step) { @steps.has(:manager(lower)) }
  }
}
