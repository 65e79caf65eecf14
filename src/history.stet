// Replays a request's history, and reports where it stands.
import format
import json { Json }
import ./chain { Cancellation, Signature, are_in_turn, are_independent }
import ./company { Company, PersonId }
import ./desks { Progress, Waiting, is_timed_fairly }
import ./record {
  accepted, are_judged_fairly, ends_active, is_not_overtaken, later_refusal, latest_absence,
  latest_purchase, stands,
}
import ./request { Action, OpenAction, Refusal, Rejection, Request, Status, is_listed }
import ./steps { Purchase, Step, is_in_line, required_steps }

// In JSON, the action's fields sit beside `at` and `by`.
pub data Event { at: Moment, by: PersonId, action: format.Flat<Action> }

pub fn Event.new(at: Moment, by: PersonId, action: Action) -> Event {
  Event { at, by, action: format.Flat(action) }
}

// Events are listed in the order that they happened, which also settles ties.
pub data History { requester: PersonId, events: List<Event> }
pub History is Json

// Events are numbered from 1.
pub type HistoryError = unknown_requester(PersonId) | out_of_order(event: Int)

pub fn HistoryError.message(self) -> Text {
  match self {
    :unknown_requester(person) => "the requester, {person}, isn't in the company"
    :out_of_order(event) => "event {event} is dated before the one above it"
  }
}

// An event that had no effect, as the rules didn't allow it.
pub data RefusedEvent { event: Int, at: Moment, by: PersonId, reason: Refusal }

pub data Report {
  as_of: Moment,
  requester: PersonId,
  status: Status,
  purchase: Purchase?,
  steps: List<Progress>,
  waiting: List<Waiting>,
  signatures: List<Signature>,
  cancellations: List<Cancellation>,
  rejection: Rejection?,
  actions: List<OpenAction>,
  refused: List<RefusedEvent>,
  later_events: Int,  // How many events weren't replayed, as they come after `as_of`.
}

pub Report is Json

pub fn replay(company: Frozen<Company>, history: History, as_of: Moment) -> Report {
  spec replayed = history.events.filter(event => event.at <= as_of)

  claim terminates
  claim succeeds == (company.has_person(history.requester) and is_in_time_order(history.events))

  // No event up to the report's time is skipped, unless it's listed as refused, and for a reason.
  claim if succeeds {
    are_judged_fairly(company.value, history.requester, replayed, result.refused)
      and result.later_events == history.events.size - replayed.size
  }

  // The report is about what the requester last asked for, and says if that has been ended.
  claim if succeeds {
    taken = accepted(replayed, result.refused)
    result.purchase == latest_purchase(taken)
      and (result.status is :approved | :pending | :blocked) == ends_active(taken)
  }

  // Each valid signature was given by an approval in the history, and nothing since has cancelled
  // it. If it's a delegate's, the person that it's for was away then, and had named them.
  claim if succeeds {
    every signature in result.signatures { stands(accepted(replayed, result.refused), signature) }
  }

  // Whatever was refused, nobody's signature is left on a request that was raised past it.
  claim if succeeds {
    every signature in result.signatures {
      is_not_overtaken(company.value, history.requester, replayed, signature)
    }
  }

  // Nobody approves their own request, even as a delegate or through one.
  claim if succeeds {
    every signature in result.signatures { not signature.signer.involves(history.requester) }
  }

  // One person never fills two steps.
  claim if succeeds { are_independent(result.signatures) }

  // A step is signed by or for the person that it's named after, or a manager above them.
  claim if succeeds {
    every signature in result.signatures {
      is_in_line(company.value, signature.signer.principal(), signature.step)
    }
  }

  // Managers sign in turn, from the lowest. One outlasts those below only by a ceiling, or because
  // their signers have been needed for other steps since it was signed.
  claim if succeeds {
    are_in_turn(company.value, history.requester, result.signatures, result.cancellations)
  }

  // No signature counts for more than its ceiling, or with none, the amount when it was signed.
  claim if succeeds {
    every signature in result.signatures {
      result.purchase is some(purchase)
        and purchase.amount <= (signature.up_to else signature.amount)
    }
  }

  // No ceiling is below the amount that was asked, or carries a signature to an amount at which
  // its signer's limit wouldn't have let them sign.
  claim if succeeds {
    every signature in result.signatures {
      limit = company.limit_of(signature.signer.principal())
      (signature.up_to is not some(ceiling) or ceiling >= signature.amount)
        and result.purchase is some(purchase)
        and (signature.step is not :manager(named)
          or limit >= company.limit_of(named)
          or limit >= purchase.amount)
    }
  }

  // A submitted request is approved exactly when every required step is signed.
  claim if succeeds and result.status is :approved | :pending | :blocked {
    result.purchase is some(purchase)
      and company.has_category(purchase.category)
      and (result.status == :approved) == is_signed_in_full(
        required_steps(company.value, history.requester, purchase),
        result.signatures,
      )
  }

  // Nothing is approved without someone whose limit covers all of it.
  claim if succeeds and result.status == :approved {
    result.purchase is some(purchase) and any signature in result.signatures {
      company.limit_of(signature.signer.principal()) >= purchase.amount
    }
  }

  // A pending request waits on someone, and whoever it waits on is offered their step to approve.
  claim if succeeds and result.status == :pending { result.waiting.size > 0 }
  claim if succeeds {
    every waiting in result.waiting {
      is_listed(result.actions, waiting.approver.person, :approve, waiting.step)
    }
  }

  // A step is overdue exactly when its desk's person has had the full timeout of working time.
  claim if succeeds {
    every waiting in result.waiting { is_timed_fairly(company.value, waiting, as_of) }
  }

  check_order(history.events)
  events = history.events.filter(event => event.at <= as_of)
  var request = Request(company, history.requester, events.first()?.at else as_of) catch _ {
    fail HistoryError.unknown_requester(history.requester)
  }

  var refused = List<RefusedEvent>()
  for index, event in events {
    invariant request.requester == history.requester and identical(request.company, company)
    invariant request.now() <= (events.get(index)?.at else as_of)
    invariant every each in refused { each.event <= index }
    invariant are_judged_fairly(company.value, history.requester, events[..index], refused)
    invariant follows(request, accepted(events[..index], refused))
    invariant every signature in request.signatures() {
      is_not_overtaken(company.value, history.requester, events[..index], signature)
    }

    request.apply(event.by, event.action.value, event.at) catch reason {
      refusal = RefusedEvent { event: index + 1, at: event.at, by: event.by, reason }
      proof later_refusal(company.value, history.requester, events[..index], refused, refusal)
      refused.push(refusal)
    }
  }

  request.advance_to(as_of) catch _ { panic("no event after as_of was replayed") }
  Report {
    as_of,
    requester: request.requester,
    status: request.status(),
    purchase: request.purchase(),
    steps: request.progress(),
    waiting: request.waiting(),
    signatures: request.signatures(),
    cancellations: request.cancellations,
    rejection: request.rejection(),
    actions: request.open_actions(),
    refused,
    later_events: history.events.size - events.size,
  }
}

// Whether the request stands where these accepted events leave it.
spec fn follows(request: Request, events: [Event]) -> Bool {
  request.purchase() == latest_purchase(events)
    and request.is_active() == ends_active(events)
    and (every person: PersonId { request.absence_of(person) == latest_absence(events, person) })
    and every signature in request.signatures() { stands(events, signature) }
}

spec fn is_in_time_order(events: [Event]) -> Bool {
  every later in 0..events.size {
    every earlier in 0..later { events[earlier].at <= events[later].at }
  }
}

spec fn is_signed_in_full(steps: [Step], signatures: [Signature]) -> Bool {
  every step in steps {
    any signature in signatures { signature.step == step }
  }
}

// A misdated event fails the whole replay. Skipping it, or sorting it into place, could count a
// signature that a raise had cancelled.
fn check_order(events: [Event]) {
  claim succeeds == is_in_time_order(events)

  for index in 1..events.size {
    if events[index].at < events[index - 1].at { fail HistoryError.out_of_order(index + 1) }
  }
}
