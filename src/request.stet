// One purchase request, which takes what people do, one action at a time.
import json { Json }
import ./absences { Absence }
import ./chain {
  CancelReason, Cancellation, Chain, Signature, Signer, are_in_turn, stays_in_turn,
  lists_signer_needed,
}
import ./company { Category, Company, PersonId }
import ./desks { Clash, Desks, Progress, Turn, Waiting, are_distinct, is_timed_fairly }
import ./edits { frees_delegate, work_out_edit }
import ./effects {
  absence_after, cancels, gives, has_low_ceiling, is_active_after, is_allowed, needs_turn,
  purchase_after,
}
import ./owners { assign_owners }
import ./steps { Amount, Purchase, Step }

pub type Action =
  | submit(Purchase)
  | amend(Amendment)
  | approve(Decision)
  | reject(Decision)
  | withdraw
  | away(Absence)
  | back

pub Action is Json {
  tag = :member("type")
  amend as "edit"
}

// What's left out stays as it is.
pub data Amendment { amount: Amount? = none, category: Category? = none }

pub data Decision {
  step: Step? = none,     // Only someone with several steps to decide has to name one.
  saw: Purchase? = none,  // What the person was shown, in case an edit has overtaken it.
  up_to: Amount? = none,  // An approval's ceiling. It has no effect on a rejection.
}

pub table Refusal   | message: Str {
  out_of_order      | "it's dated before an earlier event"
  unknown_person    | "it names someone who isn't in the company"
  unknown_category  | "the company has no such category"
  not_requester     | "only the requester can do that"
  already_submitted | "the request has already been submitted"
  not_active        | "the request is unsubmitted, rejected or withdrawn"
  own_request       | "nobody decides their own request"
  already_signed    | "they've already filled a step"
  not_their_turn    | "that isn't theirs to decide now"
  step_needed       | "they have several steps to decide, and didn't say which"
  purchase_changed  | "the request has changed since they saw it"
  own_delegate      | "nobody can be their own delegate"
  absence_over      | "the absence has to end after it begins"
  ceiling_too_low   | "the ceiling is below the amount"
}

pub type Status = draft | pending | blocked | approved | rejected | withdrawn

pub data Rejection { step: Step, signer: Signer, at: Moment }

// An approved request stays active, since an edit can reopen it.
type Stage = draft | active(Chain) | rejected(Purchase, Rejection) | withdrawn(Purchase)

fn Stage.chain(self) -> read Chain? {
  if self is :active(chain) { chain } else { none }
}

pub type Request {
  pub readonly company: Frozen<Company>,
  pub readonly requester: PersonId,
  stage: Stage = :draft,
  desks: Desks,
  pub readonly cancellations: List<Cancellation> = [],
}
  claim if @stage is :active(chain) {
    chain.requester == @requester and identical(chain.company, @company)
  }

  claim identical(@desks.absences.company, @company)
  claim @company.has_person(@requester)
  claim every person: PersonId {
    @absence_of(person)?.delegate is not some(delegate) or @company.has_person(delegate)
  }

  claim @stage is not :active(chain)
    or are_in_turn(@company.value, @requester, chain.signatures, @cancellations)
  claim @stage is not :active(chain)
    or chain.signatures.all(signature => signature.at <= @desks.now)
  claim @desks.fits(@stage.chain())
  claim @desks.is_settled(@stage.chain())
  claim every method {
    @requester == old @requester and identical(@company, old @company)
  }

// Starts a request that hasn't been submitted yet. Many requests can share one company.
pub fn Request.new(take company: Frozen<Company>, requester: PersonId, now: Moment) -> Request
    fails Refusal {
  if not company.has_person(requester) { fail Refusal.unknown_person }
  Request { company, requester, desks: Desks(company, now) }
}

pub spec fn Request.absence_of(self, person: PersonId) -> Absence? {
  @desks.absences.latest_of(person)
}

pub spec fn Request.is_active(self) -> Bool { @stage is :active(_) }

pub spec fn Request.needs(self, step: Step) -> Bool {
  @stage is :active(chain) and chain.steps.has(step)
}

pub spec fn Request.has_turn(self, step: Step) -> Bool {
  @stage is :active(chain) and chain.has_turn(step)
}

pub spec fn Request.frees_reviewer(self, was: Request, signature: Signature) -> Bool {
  was.stage is :active(before)
    and @stage is :active(chain)
    and before.frees_reviewer(signature, chain.steps, chain.signatures)
}

// Whether the signature's step had a clash, whose delegate had an unsigned step until this edit.
pub spec fn Request.ends_clash(self, was: Request, signature: Signature) -> Bool {
  was.stage is :active(before) and @stage is :active(chain) and any clash in was.desks.clashes {
    clash.step == signature.step
      and was.desks.has_step(clash.delegate)
      and frees_delegate(before, chain, signature, clash.delegate)
  }
}

pub spec fn Request.is_part_of_signature(self, person: PersonId) -> Bool {
  @signatures().any(signature => signature.signer.involves(person))
}

// A signature stays only if the action doesn't cancel it, its signer's limit is still enough, its
// step is still required, and it doesn't stand in for a reviewer who's now free. It then does stay,
// unless an edit needs its signer, or it's a review whose clash the edit ends.
pub spec fn Request.is_fair_to(self, was: Request, action: Action, signature: Signature) -> Bool {
  still_fits = not cancels(action, was.purchase(), signature)
    and @purchase() is some(asked)
    and signature.has_authority_at(@company.value, asked.amount)
    and @needs(signature.step)
    and not @frees_reviewer(was, signature)
  may_go = action is :amend(_)
    and ((was.cancellations.size <= @cancellations.size
        and lists_signer_needed(@cancellations[was.cancellations.size..], signature.step, @now()))
      or (signature.step is :review(reviewer)
        and not @is_part_of_signature(reviewer)
        and @ends_clash(was, signature)))
  if @signatures().has(signature) { still_fits } else { not still_fits or may_go }
}

// If a review has a clash whose delegate has gone from having an unsigned step to having none,
// it's still signed only if the reviewer is part of a signature.
pub spec fn Request.heeds_delegates(self, was: Request) -> Bool {
  every clash in was.desks.clashes {
    if clash.step is :review(reviewer)
        and was.desks.has_step(clash.delegate)
        and not @desks.has_step(clash.delegate)
        and @signatures().any(signature => signature.step == clash.step) {
      @is_part_of_signature(reviewer)
    }
  }
}

pub spec fn Request.may_decide(self, person: PersonId, step: Step) -> Bool {
  @stage is :active(chain) and @desks.may_decide(chain, person, step)
}

// A decision is accepted exactly if it's open to that person, and isn't an approval with too low a
// ceiling. One that names no step may also be refused for being open at several.
pub spec fn Request.judges_fairly(
  self,
  by: PersonId,
  action: Action,
  decision: Decision,
  is_accepted: Bool,
) -> Bool {
  if decision.saw is some(seen) and seen != @purchase() {
    not is_accepted
  } else if has_low_ceiling(action, @purchase()) {
    not is_accepted
  } else if decision.step is some(step) {
    is_accepted == @may_decide(by, step)
  } else {
    not is_accepted or any step: Step { @may_decide(by, step) }
  }
}

pub spec fn Request.now(self) -> Moment { @desks.now }

// Lets time pass with nobody acting.
pub fn Request.advance_to(edit self, time: Moment) fails Refusal {
  claim fails == (time < (old self).now())
  claim @now() == if succeeds { time } else { (old self).now() }
  claim identical(@stage, old @stage) and @cancellations == old @cancellations

  if time < @desks.now { fail Refusal.out_of_order }
  @desks.advance_to(@stage.chain(), time)
}

// Lets time pass until `at`, and then takes the action, or fails with a Refusal.
pub fn Request.apply(edit self, by: PersonId, action: Action, at: Moment) fails Refusal {
  spec was = old self
  spec may_act = at >= was.now()
    and is_allowed(was.company.value, was.requester, was.is_active(), by, action, at)

  // Nothing is accepted against the rules, and only a decision is refused for any other reason.
  claim if succeeds { may_act } else { not may_act or needs_turn(action) }
  claim if fails {
    identical(@stage, old @stage) and @cancellations == was.cancellations
  }

  claim @now() == if at >= was.now() { at } else { was.now() }

  // With no time passing, whether a decision is accepted goes by what's open to that person.
  claim if at == was.now() and action is :approve(decision) | :reject(decision) {
    was.judges_fairly(by, action, decision, succeeds)
  }

  // An accepted action takes effect.
  claim if succeeds {
    @purchase() == purchase_after(was.purchase(), action)
      and @is_active() == is_active_after(was.is_active(), action)
  }

  claim if succeeds and action is :approve(_) { @signatures().size == was.signatures().size + 1 }

  // It cancels the signatures that no longer fit, and others only on an edit's two grounds.
  claim if succeeds {
    every signature in was.signatures() { @is_fair_to(was, action, signature) }
  }

  // The only way to get someone's signature is for them to approve, and it's for the amount that
  // the request has then, with the ceiling that they gave. A delegate signs only for someone who's
  // away then, and who named them.
  claim every signature in @signatures() {
    absence = was.absence_of(signature.signer.principal())
    was.signatures().has(signature) or gives(by, action, at, was.purchase(), absence, signature)
  }

  // A manager's step gets its signature only while those of the managers below them are signed.
  claim every signature in @signatures() {
    was.signatures().has(signature) or was.has_turn(signature.step)
  }

  // Only a person themselves can begin or end their absence, or name their delegate.
  claim every person: PersonId {
    before = was.absence_of(person)
    @absence_of(person)
      == if succeeds and person == by { absence_after(before, action) } else { before }
  }

  // An edit takes effect, and no signature that was given for less survives it.
  claim if succeeds and action is :amend(amendment) and amendment.amount is some(amount) {
    @purchase()?.amount == amount
      and @signatures().all(signature => (signature.up_to else signature.amount) >= amount)
  }

  // Lowering the amount of an approved request leaves it approved.
  claim if was.status() == :approved
      and action is :amend(_)
      and was.purchase() is some(before)
      and @purchase() is some(after)
      and after.asks_no_more_than(before) {
    @status() == :approved
  }

  // Nobody gets around a reviewer by asking for more and then less. When they stop being needed as
  // a manager, their review stays signed only if that step was, or if they're part of a signature.
  claim every review in @signatures() {
    if review.step is :review(reviewer)
        and was.needs(:manager(reviewer))
        and not @needs(:manager(reviewer)) {
      was.signatures().any(signature => signature.step == :manager(reviewer))
        or @signatures().any(signature => signature.signer.involves(reviewer))
    }
  }

  // Nor around their delegate.
  claim if action is :amend(_) { @heeds_delegates(was) }

  proof strangers_decide_nothing(self, by)
  @advance_to(at)
  if not @company.has_person(by) { fail Refusal.unknown_person }

  match action {
    :submit(purchase) => @submit(by, purchase)
    :amend(amendment) => @amend(by, amendment)
    :approve(decision) => @approve(by, decision)
    :reject(decision) => @reject(by, decision)
    :withdraw => @withdraw(by)
    :away(absence) => @go_away(by, absence)
    :back => @desks.set_absence(@stage.chain(), by, none)
  }
}

proof fn strangers_decide_nothing(request: Request, person: PersonId) {
  claim every step: Step {
    request.company.has_person(person) or not request.may_decide(person, step)
  }

  prove every absent: PersonId {
    request.company.has_person(person) or request.absence_of(absent)?.delegate != person
  }
}

fn Request.submit(edit self, by: PersonId, purchase: Purchase) {
  if by != @requester { fail Refusal.not_requester }
  if @stage is :active(_) { fail Refusal.already_submitted }
  if not @company.has_category(purchase.category) { fail Refusal.unknown_category }

  chain = Chain(@company, @requester, purchase)
  @desks.reassign(chain, assign_owners(chain), [])
  @stage = :active(chain)
}

fn Request.amend(edit self, by: PersonId, amendment: Amendment) {
  spec was = old self

  claim if fails { identical(self, was) }
  claim @is_active() == was.is_active()
  claim if succeeds {
    @purchase() == purchase_after(was.purchase(), :amend(amendment))
  }

  claim every signature in @signatures() { was.signatures().has(signature) }
  claim if succeeds {
    every signature in was.signatures() { @is_fair_to(was, :amend(amendment), signature) }
  }

  claim @heeds_delegates(was)
  claim if was.status() == :approved
      and was.purchase() is some(before)
      and @purchase() is some(after)
      and after.asks_no_more_than(before) {
    @status() == :approved
  }

  if by != @requester { fail Refusal.not_requester }
  :active(chain) = @stage else fail Refusal.not_active
  purchase = Purchase {
    amount: amendment.amount else chain.purchase.amount,
    category: amendment.category else chain.purchase.category,
  }

  if not chain.company.has_category(purchase.category) { fail Refusal.unknown_category }

  // Another category makes it another purchase, so every step starts afresh, as at a submission.
  if purchase.category != chain.purchase.category { @desks.forget_steps() }

  clashes = @desks.live_clashes()
  prove every clash in clashes {
    was.desks.clashes.has(clash) and was.desks.has_step(clash.delegate)
  }

  proof no_clash_when_complete(was.desks, chain, clashes)
  outcome = work_out_edit(chain, purchase, @desks.now, clashes)
  spec whole = outcome  // Its fields are moved out below.
  proof stays_in_turn(
    chain, outcome.chain, @desks.now, outcome.grounds, @cancellations, outcome.cancellations,
  )
  @cancellations.append(take outcome.cancellations)
  @desks.reassign(outcome.chain, take outcome.owners, outcome.grounds.freed)
  @stage = :active(take outcome.chain)
  prove @cancellations[was.cancellations.size..] == whole.cancellations
  prove every clash in clashes {
    whole.grounds.freed.has(clash.step) or @desks.has_step(clash.delegate)
  }

  prove every clash in was.desks.clashes {
    purchase.category != was.purchase()?.category
      or not was.desks.has_step(clash.delegate)
      or clashes.has(clash)
  }
}

proof fn no_clash_when_complete(desks: Desks, chain: Chain, clashes: [Clash]) {
  require desks.fits(chain) and every clash in clashes { desks.has_step(clash.delegate) }
  claim if chain.is_complete() { clashes.is_empty() }

  if clashes.first() is some(clash) { prove desks.has_step(clash.delegate) }
}

fn Request.approve(edit self, by: PersonId, decision: Decision) {
  spec was = old self

  claim was.judges_fairly(by, :approve(decision), decision, succeeds)
  claim if fails { identical(self, was) }
  claim identical(@desks.absences, was.desks.absences) and @now() == was.now()
  claim @is_active() == was.is_active() and @purchase() == was.purchase()
  claim if succeeds {
    was.is_active()
      and by != @requester
      and @signatures().last() is some(signature)
      and @signatures() == was.signatures() + [signature]
      and was.has_turn(signature.step)
      and gives(
        by,
        :approve(decision),
        @now(),
        was.purchase(),
        was.absence_of(signature.signer.principal()),
        signature,
      )
  }

  claim if succeeds {
    every signature in was.signatures() { @is_fair_to(was, :approve(decision), signature) }
  }

  :active(chain) = edit @stage else fail Refusal.not_active
  turn = turn_to_decide(chain, @desks, by, decision)
  if decision.up_to is some(ceiling) and ceiling < chain.purchase.amount {
    fail Refusal.ceiling_too_low
  }

  chain.sign(turn.step, turn.signer, @desks.now, decision.up_to)
  @desks.close_step(chain, turn.step)
}

fn Request.reject(edit self, by: PersonId, decision: Decision) {
  claim if succeeds { not @is_active() and @purchase() == (old self).purchase() }
  claim (old self).judges_fairly(by, :reject(decision), decision, succeeds)
  claim if succeeds {
    (old self).is_active() and by != @requester
  } else {
    identical(self, old self)
  }

  :active(chain) = @stage else fail Refusal.not_active
  turn = turn_to_decide(chain, @desks, by, decision)

  rejection = Rejection { step: turn.step, signer: turn.signer, at: @desks.now }
  @close(:rejected(chain.purchase, rejection), :rejected)
}

fn Request.withdraw(edit self, by: PersonId) {
  if by != @requester { fail Refusal.not_requester }
  :active(chain) = @stage else fail Refusal.not_active

  @close(:withdrawn(chain.purchase), :withdrawn)
}

fn Request.close(edit self, take stage: Stage, reason: CancelReason) {
  proved require stage is not :active(_)

  for signature in @signatures() {
    @cancellations.push(Cancellation { signature, reason, at: @desks.now })
  }

  @desks.forget_steps()
  @stage = stage
}

// An absence covers all of a person's work, so it's accepted even if the delegate can't act on this
// request.
fn Request.go_away(edit self, by: PersonId, absence: Absence) {
  if absence.delegate is some(delegate) {
    if not @company.has_person(delegate) { fail Refusal.unknown_person }
    if delegate == by { fail Refusal.own_delegate }
  }

  if absence.until is some(end) and end <= @desks.now { fail Refusal.absence_over }

  @desks.set_absence(@stage.chain(), by, absence)
}

fn turn_to_decide(chain: Chain, desks: Desks, by: PersonId, decision: Decision) -> Turn {
  claim if succeeds {
    result.signer.person == by
      and chain.allows(result.signer, result.step)
      and desks.offers(chain, result)
  }

  claim if succeeds { desks.may_decide(chain, by, result.step) }
  claim if succeeds {
    (decision.step is none or decision.step == result.step)
      and (decision.saw is none or decision.saw == chain.purchase)
  }

  claim if decision.step is some(step)
      and (decision.saw is none or decision.saw == chain.purchase) {
    succeeds == desks.may_decide(chain, by, step)
  }

  if by == chain.requester { fail Refusal.own_request }
  if not chain.is_uninvolved(by) { fail Refusal.already_signed }
  if decision.saw is some(seen) and seen != chain.purchase { fail Refusal.purchase_changed }

  turns = desks.turns(chain).filter(turn => {
    turn.signer.person == by and (decision.step is none or decision.step == turn.step)
  })

  prove if turns.size > 1 { turns[0].step != turns[1].step }
  if turns.size > 1 { fail Refusal.step_needed }
  turns.first() else fail Refusal.not_their_turn
}

pub fn Request.status(self) -> Status {
  match @stage {
    :draft => :draft
    :active(chain) if chain.is_complete() => :approved
    :active(_) if @progress().any(each => each.state == :unfillable) => :blocked
    :active(_) => :pending
    :rejected(_, _) => :rejected
    :withdrawn(_) => :withdrawn
  }
}

pub fn Request.purchase(self) -> Purchase? {
  match @stage {
    :draft => none
    :active(chain) => chain.purchase
    :rejected(purchase, _) | :withdrawn(purchase) => purchase
  }
}

pub fn Request.rejection(self) -> Rejection? {
  if @stage is :rejected(_, rejection) { rejection } else { none }
}

// Returns the signatures that still count, oldest first.
pub fn Request.signatures(self) -> List<Signature> {
  if @stage is :active(chain) { chain.signatures } else { [] }
}

// Returns every required step, and how far it has come.
pub fn Request.progress(self) -> List<Progress> {
  if @stage is :active(chain) { @desks.progress(chain) } else { [] }
}

pub fn Request.waiting(self) -> List<Waiting> {
  // A pending request is always on someone's desk, and they can sign it.
  claim if @status() == :pending { result.size > 0 }
  claim every waiting in result { @may_decide(waiting.approver.person, waiting.step) }

  // A step is overdue exactly when its desk's person has had the full timeout of working time.
  claim every waiting in result { is_timed_fairly(@company.value, waiting, @now()) }

  // It never waits on someone who's late or away, if another manager above is there and free.
  claim every waiting in result {
    @stage is :active(chain) and not @desks.is_neglected(chain, waiting)
  }

  // Nor on someone who's away, if anyone in its line could take it, even below them.
  claim every waiting in result {
    @stage is :active(chain) and not @desks.is_stranded(chain, waiting)
  }

  if @stage is :active(chain) { @desks.waiting(chain) } else { [] }
}

pub type Verb = submit | amend | withdraw | approve | reject
pub Verb is Json { amend as "edit" }

// Something that a person may do to the request now.
pub data OpenAction {
  person: PersonId,
  action: Verb,
  step: Step? = none,
  on_behalf_of: PersonId? = none,
}

pub OpenAction is Json

// The claims on `apply` say that these are the actions which it accepts.
pub spec fn Request.is_open(self, person: PersonId, verb: Verb, step: Step?) -> Bool {
  match verb {
    :submit => person == @requester and step is none and not @is_active()
    :amend | :withdraw => person == @requester and step is none and @is_active()
    :approve | :reject => step is some(named) and @may_decide(person, named)
  }
}

// Going away and coming back aren't listed, since anyone may do those at any time.
pub fn Request.open_actions(self) -> List<OpenAction> {
  claim every open in result { @is_open(open.person, open.action, open.step) }
  claim every person: PersonId {
    every verb: Verb {
      every step: Step? {
        if @is_open(person, verb, step) { is_listed(result, person, verb, step) }
      }
    }
  }

  :active(chain) = @stage else return [OpenAction { person: @requester, action: :submit }]

  var actions: List<OpenAction> = [
    OpenAction { person: @requester, action: :amend },
    OpenAction { person: @requester, action: :withdraw },
  ]
  turns = @desks.turns(chain)
  for index, turn in turns {
    invariant every done in turns[..index] {
      is_listed(actions, done.signer.person, :approve, done.step)
        and is_listed(actions, done.signer.person, :reject, done.step)
    }

    Signer { person, on_behalf_of } = turn.signer
    actions.push(OpenAction { person, action: :approve, step: turn.step, on_behalf_of })
    actions.push(OpenAction { person, action: :reject, step: turn.step, on_behalf_of })
  }

  actions
}

pub spec fn is_listed(actions: [OpenAction], person: PersonId, verb: Verb, step: Step?) -> Bool {
  actions.any(open => open.person == person and open.action == verb and open.step == step)
}
