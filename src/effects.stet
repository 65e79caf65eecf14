// What one action means, in words for claims. None of this is built, and the code that carries the
// actions out shares none of it.
import ./absences { Absence, delegates_to }
import ./chain { Signature }
import ./company { Company, PersonId }
import ./request { Action }
import ./steps { Purchase }

// Whether the rules allow the action. An approval or a rejection also has to be the person's turn.
pub spec fn is_allowed(
  company: Company,
  requester: PersonId,
  is_active: Bool,
  by: PersonId,
  action: Action,
  at: Moment,
) -> Bool {
  company.has_person(by) and match action {
    :submit(purchase) =>
      by == requester and not is_active and company.has_category(purchase.category)
    :amend(change) => by == requester
      and is_active
      and (change.category is not some(category) or company.has_category(category))
    :withdraw => by == requester and is_active
    :approve(_) | :reject(_) => by != requester and is_active
    :away(absence) => (absence.delegate is not some(delegate)
        or (delegate != by and company.has_person(delegate)))
      and (absence.until is not some(end) or at < end)
    :back => true
  }
}

pub spec fn needs_turn(action: Action) -> Bool { action is :approve(_) | :reject(_) }

pub spec fn has_low_ceiling(action: Action, asked: Purchase?) -> Bool {
  action is :approve(decision)
    and decision.up_to is some(ceiling)
    and asked is some(purchase)
    and ceiling < purchase.amount
}

// The rest are about an action that was accepted.

pub spec fn is_active_after(was_active: Bool, action: Action) -> Bool {
  match action {
    :submit(_) => true
    :reject(_) | :withdraw => false
    :amend(_) | :approve(_) | :away(_) | :back => was_active
  }
}

pub spec fn purchase_after(before: Purchase?, action: Action) -> Purchase? {
  match action {
    :submit(purchase) => purchase
    :amend(change) if before is some(was) => Purchase {
      amount: change.amount else was.amount,
      category: change.category else was.category,
    }
    else => before
  }
}

// This is the absence of the person who acted.
pub spec fn absence_after(before: Absence?, action: Action) -> Absence? {
  match action {
    :away(absence) => absence
    :back => none
    else => before
  }
}

// Whether the action is an approval that gives this signature. `asked` is what the request stood at
// then, and `absence` is that of the person whom the signature is for.
pub spec fn gives(
  by: PersonId,
  action: Action,
  at: Moment,
  asked: Purchase?,
  absence: Absence?,
  signature: Signature,
) -> Bool {
  action is :approve(decision)
    and signature.signer.person == by
    and signature.at == at
    and signature.amount == asked?.amount
    and signature.up_to == decision.up_to
    and (decision.step is none or decision.step == signature.step)
    and (decision.saw is none or decision.saw == asked)
    and (signature.signer.on_behalf_of is none or delegates_to(absence, by, at))
}

// Whether the action cancels the signature, whatever else is true of the request. An edit also
// cancels one if its signer's limit is no longer enough, its step is no longer required, it stands
// in for a reviewer who's now free or whose delegate is, or its signer is needed for another step.
// `Request.is_fair_to` has those.
pub spec fn cancels(action: Action, asked: Purchase?, signature: Signature) -> Bool {
  match action {
    :submit(_) | :reject(_) | :withdraw => true
    :amend(change) => (change.amount is some(amount)
        and amount > (signature.up_to else signature.amount))
      or (change.category is some(category) and category != asked?.category)
    :approve(_) | :away(_) | :back => false
  }
}
