// A slow model of the rules in README.md and NOTES.md, which shares only data types with the
// library. It keeps one record for each step, and lets time pass an hour at a time.
import random
import ./absences { Absence }
import ./chain { Signature, Signer }
import ./company { Company, PersonId, Policy }
import ./fixtures { hour }
import ./history { Event, History, Report, replay }
import ./random_cases { everyone, random_event, random_policy, random_requester, random_wait }
import ./request { Decision, Request, Status }
import ./steps { Purchase, Step }

data Slot {
  step: Step,
  named: PersonId?,
  owner: PersonId? = none,
  signature: Signature? = none,
  desks: List<(PersonId, Int)> = [],  // Who has had the step, and from which hour.
}

data Model {
  policy: Policy,
  requester: PersonId,
  now: Int = 0,
  purchase: Purchase? = none,
  inactive: Status? = :draft,
  slots: List<Slot> = [],
  away: Map<PersonId, Absence> = Map(),
}

fn Model.above(self, id: PersonId) -> List<PersonId> {
  manager = @policy.people.first_where(person => person.id == id)?.manager else return []
  var line = @above(manager)
  line.insert(0, manager)
  line
}

fn Model.cents(self, id: PersonId) -> Int {
  @policy.people.filter(person => person.id == id)[0].limit.units
}

fn Model.is_free(self, id: PersonId, step: Step) -> Bool {
  id != @requester and @slots.all(slot => match slot.signature {
    some(signature) => signature.signer.person != id and signature.signer.on_behalf_of != id
    none => slot.step == step or slot.owner != id
  })
}

fn Model.may_hold(self, id: PersonId, step: Step) -> Bool {
  @is_free(id, step) and (step is not :manager(named) or @cents(id) >= @cents(named))
}

fn Model.delegate_at(self, id: PersonId, slot: Slot) -> Signer? {
  delegate = try @away.get(id)?.delegate
  if not @may_hold(id, slot.step) or not @is_free(delegate, slot.step) { return none }
  if slot.desks.any(desk => desk.0 == delegate) { return none }
  Signer { person: delegate, on_behalf_of: id }
}

fn Model.present_at(self, id: PersonId, slot: Slot) -> Signer? {
  if @may_hold(id, slot.step) and not @away.has(id) { return Signer { person: id } }
  signer = try @delegate_at(id, slot)
  if @away.has(signer.person) { none } else { signer }
}

fn Model.capacity(self, id: PersonId, slot: Slot) -> Signer? {
  if slot.desks.any(desk => desk.0 == id) and @may_hold(id, slot.step) {
    return Signer { person: id }
  }

  slot.desks
    .filter_map(desk => @delegate_at(desk.0, slot))
    .last_where(signer => signer.person == id)
}

// Opens the steps whose turn has come, and passes up those that have to move.
fn Model.settle(edit self) {
  for index in 0..@slots.size {
    var slot = @slots[index]
    has_turn = slot.step is :review(_) or @slots[..index].all(each => each.signature is not none)
    if has_turn and slot.signature is none and slot.owner is some(owner) {
      if slot.desks.is_empty() { slot.desks.push((owner, @now)) }
      (holder, since) = slot.desks[slot.desks.size - 1]
      must_move = @now - since >= @policy.timeout_hours or @present_at(holder, slot) is none
      takers = @above(holder).filter(id => @present_at(id, slot) is not none)
      if must_move and takers.size > 0 { slot.desks.push((takers[0], @now)) }
    } else {
      slot.desks.clear()
    }

    @slots[index] = slot
  }
}

fn Model.wait(edit self, hours: Int) {
  for _ in 0..hours {
    @now += 1
    now = hour(@now)
    @away.retain((_, absence) => absence.until != now)
    @settle()
  }
}

fn Model.empty_slots(self, purchase: Purchase) -> List<Slot> {
  var slots = List<Slot>(), is_covered = false
  for id in @above(@requester) {
    if not is_covered { slots.push(Slot { step: :manager(id), named: id }) }
    if @cents(id) >= purchase.amount.units { is_covered = true }
  }

  if not is_covered { slots.push(Slot { step: :higher_limit, named: none }) }
  for id in @policy.categories[purchase.category] {
    slots.push(Slot { step: :review(id), named: id })
  }

  slots
}

fn Model.set_purchase(edit self, purchase: Purchase) {
  before = copy @slots
  @slots = @empty_slots(purchase)
  for edit slot in @slots {
    signature = before.first_where(each => each.step == slot.step)?.signature else continue
    if @purchase?.category == purchase.category and purchase.amount <= signature.amount {
      slot.signature = signature
    }
  }

  for is_second_choice in [false, true] {
    for index in 0..@slots.size {
      slot = @slots[index]
      if slot.signature is not none or slot.owner is not none { continue }
      named = slot.named else continue
      choices: List<PersonId> = if is_second_choice { @above(named) } else { [named] }
      @slots[index].owner = choices.first_where(id => @may_hold(id, slot.step))
    }
  }

  for edit slot in @slots {
    same =
      before.first_where(each => each.step == slot.step and each.owner == slot.owner) else continue
    slot.desks = same.desks
  }

  @purchase = purchase
  @inactive = none
}

fn Model.decide(edit self, by: PersonId, decision: Decision, is_approval: Bool) -> Bool {
  purchase = @purchase else return false
  if (decision.saw else purchase) != purchase { return false }

  var choices = List<(Int, Signer)>()
  for index, slot in @slots {
    if (decision.step else slot.step) != slot.step { continue }
    choices.push((index, @capacity(by, slot) else continue))
  }

  [(index, signer)] = choices else return false
  step = @slots[index].step
  @slots[index].signature = Signature { step, signer, amount: purchase.amount, at: hour(@now) }
  if not is_approval { @end(:rejected) }
  true
}

fn Model.end(edit self, status: Status) {
  @inactive = status
  @slots.clear()
}

// Returns whether the event is accepted.
fn Model.act(edit self, event: Event) -> Bool {
  may_change = event.by == @requester and @inactive is none
  match event.action.value {
    :submit(purchase) if event.by == @requester and not may_change => @set_purchase(purchase)
    :amend(change) if may_change and @purchase is some(was) => @set_purchase(Purchase {
      amount: change.amount else was.amount,
      category: change.category else was.category,
    })
    :withdraw if may_change => @end(:withdrawn)
    :approve(decision) => if not @decide(event.by, decision, true) { return false }
    :reject(decision) => if not @decide(event.by, decision, false) { return false }
    :away(absence) if absence.delegate != event.by and absence.until != event.at => {
      @away[event.by] = absence
    }
    :back => _ = @away.swap_remove(event.by)
    else => return false
  }

  @settle()
  true
}

fn Model.status(self) -> Status {
  unsigned = @slots.filter(slot => slot.signature is none)
  if @inactive is some(status) { return status }
  if unsigned.is_empty() { return :approved }
  if unsigned.any(slot => slot.owner is none) { :blocked } else { :pending }
}

fn Model.expect_report(self, report: Report) {
  expect report.status == @status() and report.purchase == @purchase
  expect report.steps.map(each => each.step) == @slots.map(slot => slot.step)
  signatures = @slots.filter_map(slot => slot.signature)
  expect report.signatures.size == signatures.size
    and signatures.all(each => report.signatures.has(each))

  open = @slots.filter(slot => slot.desks.size > 0)
  expect report.waiting.map(each => each.step) == open.map(slot => slot.step)
  for index, slot in open {
    waiting = report.waiting[index]
    (id, since) =
      slot.desks.last_where(desk => @present_at(desk.0, slot) is not none) else slot.desks[0]
    expect waiting.approver == (@present_at(id, slot) else Signer { person: id })
    expect waiting.due == hour(since + @policy.timeout_hours)
    expect waiting.is_overdue == (@now - since >= @policy.timeout_hours)
    expect waiting.is_away == @away.has(waiting.approver.person)
    expect waiting.trail.map(desk => (desk.person, desk.since))
      == slot.desks.map(desk => (desk.0, hour(desk.1)))

    offers = report.actions.filter(each => each.action == :approve and each.step == slot.step)
    signers = offers.map(each => Signer { person: each.person, on_behalf_of: each.on_behalf_of })
    expect signers.sorted_by(signer => signer.person)
      == everyone.filter_map(each => @capacity(each, slot))
  }
}

test "a replay agrees with the model, after each event and each wait" (seed: u64) {
  var rng = random.new(seed)
  policy = random_policy(edit rng)
  company = Frozen.of(Company(policy))
  var history = History { requester: random_requester(edit rng), events: [] }
  var model = Model { policy, requester: history.requester }
  var request = Request(company, history.requester, hour(0))  // This only guides the generator.
  var refused = List<Int>(), approvals = 0

  for number in 1..=40 {
    event = random_event(edit rng, request, model.now)
    request.apply(event.by, event.action.value, event.at) catch _ {}
    history.events.push(event)
    if not model.act(event) {
      refused.push(number)
    } else if event.action.value is :approve(_) {
      approvals += 1
    }

    for hours in [0, random_wait(edit rng)] {
      model.wait(hours)
      report = replay(company, history, hour(model.now))
      model.expect_report(report)
      expect report.refused.map(each => each.event) == refused
      expect report.signatures.size + report.cancellations.size == approvals
    }
  }
}
