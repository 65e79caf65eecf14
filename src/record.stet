// What a list of events establishes, in words for claims. None of this is built.
import ./absences { Absence }
import ./chain { Signature }
import ./company { Company, PersonId }
import ./effects {
  absence_after, cancels, gives, is_active_after, is_allowed, needs_turn, purchase_after,
}
import ./history { Event, RefusedEvent }
import ./steps { Purchase }

spec fn is_refused(refused: [RefusedEvent], index: Int) -> Bool {
  refused.any(each => each.event == index + 1)
}

// The events that aren't listed as refused.
pub spec fn accepted(events: [Event], refused: [RefusedEvent]) -> [Event] {
  last = events.last() else return []
  earlier = accepted(events[..events.size - 1], refused)
  if is_refused(refused, events.size - 1) { earlier } else { earlier + [last] }
}

// An event that the rules don't allow is listed as refused. One that they do allow isn't, unless
// it's an approval or a rejection, which may not have been that person's turn.
pub spec fn are_judged_fairly(
  company: Company,
  requester: PersonId,
  events: [Event],
  refused: [RefusedEvent],
) -> Bool {
  last = events.last() else return true
  earlier = events[..events.size - 1]
  action = last.action.value
  may_act = is_allowed(
    company,
    requester,
    ends_active(accepted(earlier, refused)),
    last.by,
    action,
    last.at,
  )
  are_judged_fairly(company, requester, earlier, refused)
    and if is_refused(refused, earlier.size) { not may_act or needs_turn(action) } else { may_act }
}

// Whether the signer approved, and the requester hasn't since asked for more than they signed for.
// This shares nothing with the rules in effects.stet, so that it would catch a mistake in those.
pub spec fn is_not_overtaken(
  company: Company,
  requester: PersonId,
  events: [Event],
  signature: Signature,
) -> Bool {
  last = events.last() else return false
  most = signature.up_to else signature.amount
  match last.action.value {
    :approve(decision)
      if last.by == signature.signer.person
        and last.at == signature.at
        and decision.up_to == signature.up_to => true
    :amend(change)
      if last.by == requester
        and (change.amount else most) > most
        and (change.category is not some(category) or company.has_category(category)) => false
    else => is_not_overtaken(company, requester, events[..events.size - 1], signature)
  }
}

// The rest take events that were accepted.

pub spec fn ends_active(events: [Event]) -> Bool {
  last = events.last() else return false
  is_active_after(ends_active(events[..events.size - 1]), last.action.value)
}

pub spec fn latest_purchase(events: [Event]) -> Purchase? {
  last = events.last() else return none
  purchase_after(latest_purchase(events[..events.size - 1]), last.action.value)
}

pub spec fn latest_absence(events: [Event], person: PersonId) -> Absence? {
  last = events.last() else return none
  before = latest_absence(events[..events.size - 1], person)
  if last.by == person { absence_after(before, last.action.value) } else { before }
}

// Whether one of the events gives the signature, and no later one cancels it.
pub spec fn stands(events: [Event], signature: Signature) -> Bool {
  last = events.last() else return false
  earlier = events[..events.size - 1]
  asked = latest_purchase(earlier)
  absence = latest_absence(earlier, signature.signer.principal())
  gives(last.by, last.action.value, last.at, asked, absence, signature)
    or (stands(earlier, signature) and not cancels(last.action.value, asked, signature))
}

// Refusing an event changes nothing about the ones before it.
pub proof fn later_refusal(
  company: Company,
  requester: PersonId,
  events: [Event],
  refused: [RefusedEvent],
  next: RefusedEvent,
) {
  require next.event > events.size
  claim accepted(events, refused + [next]) == accepted(events, refused)
  claim are_judged_fairly(company, requester, events, refused + [next])
    == are_judged_fairly(company, requester, events, refused)

  if events.size > 0 {
    later_refusal(company, requester, events[..events.size - 1], refused, next)
  }
}
