// A slow model of the rules in README.md and NOTES.md, which shares only data types with the
// library. It keeps one record for each step, and lets time pass an hour at a time.
import random
import tzdata
import zone { Zone }
import ./absences { Absence }
import ./chain { CancelReason, Cancellation, Signature, Signer }
import ./company { PersonId, Policy }
import ./desks { Desk, Progress, Waiting }
import ./fixtures { hour }
import ./history { Event, RefusedEvent, Report, replay }
import ./random_cases { everyone, weekdays }
import ./random_runs { Run, Theme }
import ./request { Amendment, Decision, OpenAction, Refusal, Rejection, Status, Verb }
import ./steps { Purchase, Step }

data Slot {
  step: Step,
  named: PersonId?,
  owner: PersonId? = none,
  desks: List<Desk> = [],
  shown: Waiting? = none,               // What a report showed when the steps were last settled.
  busy_delegates: List<PersonId> = [],  // It was unattended only because they had another step.
}

data Model {
  policy: Policy,
  zones: Map<Text, Zone>,  // Each calendar's.
  requester: PersonId,
  now: Int = 0,
  purchase: Purchase? = none,
  inactive: Status? = :draft,
  slots: List<Slot> = [],
  signatures: List<Signature> = [],
  cancellations: List<Cancellation> = [],
  rejection: Rejection? = none,
  away: Map<PersonId, Absence> = Map(),
  were_away: List<PersonId> = [],  // When the steps were last settled.
}

fn Model.above(self, id: PersonId) -> List<PersonId> {
  manager = @policy.people.first_where(person => person.id == id)?.manager else return []
  var line = @above(manager)
  line.insert(0, manager)
  line
}

fn Model.cents(self, id: PersonId) -> Int {
  @policy.people.filter(person => person.id == id)[0].limit.units
}

fn Model.knows(self, id: PersonId) -> Bool { @policy.people.any(person => person.id == id) }

fn Model.has_signed(self, id: PersonId) -> Bool {
  @signatures.any(each => each.signer.person == id or each.signer.on_behalf_of == id)
}

fn Model.is_filled(self, slot: Slot) -> Bool { @signatures.any(each => each.step == slot.step) }

// Whether the person works in the hour that starts then.
fn Model.works(self, id: PersonId, at: Moment) -> Bool {
  own = @policy.people.first_where(person => person.id == id)?.calendar
  name = (own else @policy.calendar) else return true
  calendar = @policy.calendars[name]
  shown = @zones[name].to_local(at)
  spans = calendar.hours.get(weekdays[shown.date.weekday() - 1]) else return false
  clock = "{shown.time.hour.zero_pad(2)}:00"
  not calendar.holidays.has("{shown.date}") and spans.any(span => span[..5] <= clock < span[6..])
}

fn Model.next_work(self, id: PersonId, from: Moment) -> Moment {
  var at = from
  while not @works(id, at) { at += 1h }
  at
}

fn Model.due(self, desk: Desk) -> Moment {
  var at = desk.since
  for _ in 0..@policy.timeout_hours { at = @next_work(desk.person, at) + 1h }
  at
}

fn Model.is_away(self, id: PersonId) -> Bool {
  @away.get(id) is some(absence)
    and (absence.until is not some(end) or @next_work(id, hour(@now)) < end)
}

fn Model.is_free(self, id: PersonId, step: Step) -> Bool {
  id != @requester
    and not @has_signed(id)
    and @slots.all(slot => slot.step == step or slot.owner != id)
}

fn Model.may_hold(self, id: PersonId, step: Step) -> Bool {
  covers = @purchase is some(asked) and @cents(id) >= asked.amount.units
  @is_free(id, step) and (covers or step is not :manager(named) or @cents(id) >= @cents(named))
}

fn Model.delegate_at(self, id: PersonId, slot: Slot) -> Signer? {
  delegate = try @away.get(id)?.delegate
  if not @may_hold(id, slot.step) or not @is_free(delegate, slot.step) { return none }
  if slot.desks.any(desk => desk.person == delegate) { return none }
  Signer { person: delegate, on_behalf_of: id }
}

fn Model.present_at(self, id: PersonId, slot: Slot) -> Signer? {
  if @may_hold(id, slot.step) and not @is_away(id) { return Signer { person: id } }
  signer = try @delegate_at(id, slot)
  if @is_away(signer.person) { none } else { signer }
}

fn Model.present_above(self, id: PersonId, slot: Slot) -> List<Signer> {
  @above(id).filter_map(manager => @present_at(manager, slot))
}

fn Model.capacity(self, id: PersonId, slot: Slot) -> Signer? {
  if slot.desks.any(desk => desk.person == id) and @may_hold(id, slot.step) {
    return Signer { person: id }
  }

  slot.desks
    .filter_map(desk => @delegate_at(desk.person, slot))
    .last_where(signer => signer.person == id)
}

fn Model.has_step(self, id: PersonId) -> Bool { @slots.any(slot => slot.owner == id) }

// The person's delegate, if they'd be there for the step had they no other.
fn Model.busy_delegate(self, id: PersonId, slot: Slot) -> PersonId? {
  delegate = try @away.get(id)?.delegate
  var idle = copy self
  for edit other in idle.slots {
    if other.owner == delegate { other.owner = none }
  }

  idle.present_at(id, slot)?.person
}

// A review can open at once, and a manager's step when those before it are signed.
fn Model.has_turn(self, index: Int) -> Bool {
  @slots[index].step is :review(_) or @slots[..index].all(each => @is_filled(each))
}

fn latest_person(slot: Slot) -> PersonId { slot.desks[slot.desks.size - 1].person }

fn Model.is_attended(self, slot: Slot) -> Bool {
  @present_at(latest_person(slot), slot) is not none
}

// A step does without a delegate if it has never left the person it's named after, and is
// unattended only because the delegate has another.
fn Model.missed_delegate(self, slot: Slot) -> PersonId? {
  if @is_attended(slot) or slot.desks.size > 1 or latest_person(slot) != slot.named { return none }
  @busy_delegate(latest_person(slot), slot)
}

// An unattended step goes up from its latest desk, but not to someone whom it was overdue with and
// still is.
fn Model.above_latest_desk(self, slot: Slot, waiting: Waiting) -> List<Signer> {
  if @is_attended(slot) { return [] }
  late = waiting.approver.person
  is_still_late = waiting.is_overdue
    and slot.shown is some(shown)
    and shown.is_overdue
    and not shown.is_away
    and shown.approver.person == late
  @present_above(latest_person(slot), slot)
    .filter(signer => not is_still_late or signer.person != late)
}

// A step that waits on someone who's late or away goes up from that desk, to someone else.
fn Model.above_waiting_desk(self, slot: Slot, waiting: Waiting) -> List<Signer> {
  if not waiting.is_overdue and not waiting.is_away { return [] }
  Signer { person, on_behalf_of } = waiting.approver
  @present_above(on_behalf_of else person, slot).filter(signer => signer.person != person)
}

// A step that waits on someone who's away may go to anyone in its line.
fn Model.anyone_in_line(self, slot: Slot, waiting: Waiting) -> List<Signer> {
  if not waiting.is_away { return [] }
  named = slot.named else return []
  ([named] + @above(named)).filter_map(id => @present_at(id, slot))
}

// A step goes to the first of those choices. If it's overdue as someone returns, the person that it
// waited on until then is the last.
fn Model.next_desk(self, slot: Slot, has_return: Bool) -> Desk? {
  waiting = try @waiting(slot)
  choices = @above_latest_desk(slot, waiting)
    + @above_waiting_desk(slot, waiting)
    + @anyone_in_line(slot, waiting)
  passed_over = if has_return and waiting.is_overdue { slot.shown?.approver.person } else { none }
  signer = try (choices.first_where(each => each.person != passed_over) else choices.first())
  Desk {
    person: signer.on_behalf_of else signer.person,
    since: hour(@now),
    reason: if @is_attended(slot) { :overdue } else { :unattended },
  }
}

// Opens the steps whose turn has come, and passes up those that have to move.
fn Model.settle(edit self) {
  has_return = @were_away.any(id => not @is_away(id))
  @were_away = everyone.filter(id => @is_away(id))
  for index in 0..@slots.size {
    var slot = @slots[index]
    if @has_turn(index) and slot.owner is some(owner) {
      if slot.desks.is_empty() {
        slot.desks.push(Desk { person: owner, since: hour(@now), reason: :opened })
      }

      if @missed_delegate(slot) is some(id) { slot.busy_delegates.push(id) }
      if @next_desk(slot, has_return) is some(desk) { slot.desks.push(desk) }
    } else {
      slot.desks.clear()
      if not @is_filled(slot) { slot.busy_delegates.clear() }
    }

    slot.shown = @waiting(slot)
    @slots[index] = slot
  }
}

fn Model.wait(edit self, hours: Int) {
  for _ in 0..hours {
    @now += 1
    now = hour(@now)
    @away.retain((_, absence) => absence.until != now)
    @settle()
  }
}

fn Model.empty_slots(self, purchase: Purchase) -> List<Slot> {
  var slots = List<Slot>(), is_covered = false
  for id in @above(@requester) {
    if not is_covered { slots.push(Slot { step: :manager(id), named: id }) }
    if @cents(id) >= purchase.amount.units { is_covered = true }
  }

  if not is_covered { slots.push(Slot { step: :higher_limit, named: none }) }
  for id in @policy.categories[purchase.category] {
    slots.push(Slot { step: :review(id), named: id })
  }

  slots
}

fn Model.cancel(edit self, signature: Signature, reason: CancelReason) {
  @signatures.retain(each => each != signature)
  @cancellations.push(Cancellation { signature, reason, at: hour(@now) })
}

// Whether the amount is above what was signed for, or above what a stand-in could have signed.
fn Model.is_outgrown(self, signature: Signature, purchase: Purchase) -> Bool {
  limit = @cents(signature.signer.on_behalf_of else signature.signer.person)
  purchase.amount > (signature.up_to else signature.amount)
    or (signature.step is :manager(named) and limit < min(@cents(named), purchase.amount.units))
}

// The managers whose steps were among these, unsigned, and have now been dropped, and the reviewers
// whose steps are to start afresh, who are left with no valid signature by or for them.
fn Model.freed(
  self,
  before: [Slot],
  purchase: Purchase,
  afresh: [Step],
  needed: [Signature],
) -> List<PersonId> {
  var freed = List<PersonId>()
  for _ in before {
    for slot in before {
      id = slot.named else continue
      is_dropped = not @is_filled(slot) and @slots.all(each => each.step != slot.step)
      if slot.step is :manager(_) and not is_dropped { continue }
      if slot.step is :review(_) and not afresh.has(slot.step) { continue }
      is_busy = @signatures.any(each => {
        (each.signer.person == id or each.signer.on_behalf_of == id)
          and not @is_outgrown(each, purchase)
          and (not needed.has(each) or each.step == :review(id))
          and @slots.any(other => other.step == each.step)
          and freed.all(other => each.step != :review(other))
      })

      if not is_busy { freed.push(id) }
    }
  }

  freed
}

// Cancels signatures and gives the steps out, supposing that these steps are to start afresh, and
// that the signers of these signatures are needed.
fn Model.give_out(edit self, purchase: Purchase, afresh: [Step], needed: [Signature]) {
  before = copy @slots
  @slots = @empty_slots(purchase)
  freed = @freed(before, purchase, afresh, needed)
  for signature in copy @signatures {
    if @purchase?.category != purchase.category {
      @cancel(signature, :category_changed)
    } else if @is_outgrown(signature, purchase) {
      @cancel(signature, :amount_raised)
    } else if @slots.all(slot => slot.step != signature.step) {
      @cancel(signature, :step_dropped)
    } else if freed.any(id => signature.step == :review(id)) {
      @cancel(signature, :reviewer_free)
    } else if needed.has(signature) {
      @cancel(signature, :signer_needed)
    }
  }

  @purchase = purchase
  for is_second_choice in [false, true] {
    for index in 0..@slots.size {
      slot = @slots[index]
      if @is_filled(slot) or slot.owner is not none { continue }
      named = slot.named else continue
      choices: List<PersonId> = if is_second_choice { @above(named) } else { [named] }
      @slots[index].owner = choices.first_where(id => @may_hold(id, slot.step))
    }
  }

  for edit slot in @slots {
    same =
      before.first_where(each => each.step == slot.step and each.owner == slot.owner) else continue
    if slot.owner is none or not afresh.has(slot.step) { slot = same }
  }
}

// Returns how an edit leaves things, once it has freed every delegate that it's going to.
fn Model.edited(self, purchase: Purchase, needed: [Signature], afresh: List<Step> = []) -> Model {
  var after = copy self
  after.give_out(purchase, afresh, needed)
  more = @slots.filter(slot => {
    not afresh.has(slot.step) and slot.busy_delegates.any(id => {
      @has_step(id) and not after.has_step(id) and not after.has_signed(id)
    })
  })

  if more.is_empty() {
    after
  } else {
    @edited(purchase, needed, afresh + more.map(slot => slot.step))
  }
}

fn Model.set_purchase(edit self, purchase: Purchase) {
  if not @policy.categories.has(purchase.category) { fail Refusal.unknown_category }

  if @purchase?.category != purchase.category { @slots.clear() }
  @inactive = none
  @rejection = none
  fresh = Model { ..self, slots: [], signatures: [] }.edited(purchase, [])
  is_needless = @edited(purchase, []).status() == :blocked and fresh.status() != :blocked
  needed = @signatures.filter(each => {
    is_needless and fresh.slots.any(slot => {
      slot.step != each.step
        and slot.owner is some(id)
        and (each.signer.person == id or each.signer.on_behalf_of == id)
    })
  })

  self = @edited(purchase, needed)
}

fn Model.active_purchase(self) -> Purchase {
  if @inactive is not none { fail Refusal.not_active }
  @purchase else panic("an active request has been submitted")
}

fn Model.amend(edit self, change: Amendment) {
  was = @active_purchase()
  @set_purchase(Purchase {
    amount: change.amount else was.amount,
    category: change.category else was.category,
  })
}

fn Model.decide(edit self, by: PersonId, decision: Decision, is_approval: Bool) {
  purchase = @active_purchase()
  if by == @requester { fail Refusal.own_request }
  if @has_signed(by) { fail Refusal.already_signed }
  if (decision.saw else purchase) != purchase { fail Refusal.purchase_changed }

  var choices = List<(Int, Signer)>()
  for index, slot in @slots {
    if (decision.step else slot.step) != slot.step { continue }
    choices.push((index, @capacity(by, slot) else continue))
  }

  if choices.is_empty() { fail Refusal.not_their_turn }
  [(index, signer)] = choices else fail Refusal.step_needed
  step = @slots[index].step
  if is_approval {
    up_to = decision.up_to
    if (up_to else purchase.amount) < purchase.amount { fail Refusal.ceiling_too_low }
    @signatures.push(Signature { step, signer, amount: purchase.amount, up_to, at: hour(@now) })
    @slots[index].owner = none
    if step is :manager(id)
        and not @has_signed(id)
        and @slots[..index].any(lower => lower.named is some(below) and @cents(below) > 0) {
      busy = copy @slots[index].busy_delegates
      for edit slot in @slots {
        if slot.step == :review(id) { slot.busy_delegates.append(busy) }
      }
    }
  } else {
    @end(:rejected, :rejected)
    @rejection = Rejection { step, signer, at: hour(@now) }
  }
}

fn Model.end(edit self, status: Status, reason: CancelReason) {
  for signature in copy @signatures { @cancel(signature, reason) }
  @inactive = status
  @slots.clear()
}

// Takes the event, or fails with the reason that it's refused.
fn Model.act(edit self, event: Event) {
  if not @knows(event.by) { fail Refusal.unknown_person }
  match event.action.value {
    :submit(_) | :amend(_) | :withdraw if event.by != @requester => fail Refusal.not_requester
    :submit(_) if @inactive is none => fail Refusal.already_submitted
    :submit(purchase) => @set_purchase(purchase)
    :amend(change) => @amend(change)
    :withdraw if @inactive is not none => fail Refusal.not_active
    :withdraw => @end(:withdrawn, :withdrawn)
    :approve(decision) => @decide(event.by, decision, true)
    :reject(decision) => @decide(event.by, decision, false)
    :away(absence) if not @knows(absence.delegate else event.by) => fail Refusal.unknown_person
    :away(absence) if absence.delegate == event.by => fail Refusal.own_delegate
    :away(absence) if absence.until is some(end) and end <= event.at => fail Refusal.absence_over
    :away(absence) => @away[event.by] = absence
    :back => _ = @away.swap_remove(event.by)
  }

  @settle()
}

fn Model.status(self) -> Status {
  unsigned = @slots.filter(slot => not @is_filled(slot))
  if @inactive is some(status) { return status }
  if unsigned.is_empty() { return :approved }
  if unsigned.any(slot => slot.owner is none) { :blocked } else { :pending }
}

fn Model.progress(self, slot: Slot) -> Progress {
  Progress {
    step: slot.step,
    owner: slot.owner,
    state: match slot.owner {
      _ if @is_filled(slot) => :signed
      none => :unfillable
      some(_) if slot.desks.is_empty() => :queued
      some(_) => :open
    },
  }
}

fn Model.waiting(self, slot: Slot) -> Waiting? {
  first = try slot.desks.first()
  desk = slot.desks.last_where(each => @present_at(each.person, slot) is not none) else first
  approver = @present_at(desk.person, slot) else Signer { person: desk.person }
  is_away = @is_away(approver.person)
  next_work = @next_work(approver.person, hour(@now))
  Waiting {
    step: slot.step,
    approver,
    since: desk.since,
    due: @due(desk),
    is_overdue: hour(@now) >= @due(desk),
    is_away,
    off_until: if is_away or next_work == hour(@now) { none } else { next_work },
    trail: slot.desks,
  }
}

fn Model.actions_of(self, person: PersonId) -> List<OpenAction> {
  if person == @requester {
    verbs: List<Verb> = if @inactive is none { [:amend, :withdraw] } else { [:submit] }
    return verbs.map(action => OpenAction { person, action })
  }

  var actions = List<OpenAction>()
  for slot in @slots {
    signer = @capacity(person, slot) else continue
    for action in [Verb.approve, Verb.reject] {
      actions.push(OpenAction {
        person,
        action,
        step: slot.step,
        on_behalf_of: signer.on_behalf_of,
      })
    }
  }

  actions
}

fn Model.report(self, refused: List<RefusedEvent>, later_events: Int) -> Report {
  Report {
    as_of: hour(@now),
    requester: @requester,
    status: @status(),
    purchase: @purchase,
    steps: @slots.map(slot => @progress(slot)),
    waiting: @slots.filter_map(slot => @waiting(slot)),
    signatures: @signatures,
    cancellations: @cancellations,
    rejection: @rejection,
    actions: everyone.flat_map(person => @actions_of(person)),
    refused,
    later_events,
  }
}

// No rule says whose actions are listed first.
fn in_order_of_person(report: Report) -> Report {
  Report { ..report, actions: report.actions.sorted_by(action => action.person) }
}

fn Model.new(run: Run) -> Model {
  zones = Map.of_pairs(run.policy.calendars.map((name, calendar) => {
    (name, tzdata.load(calendar.zone) else panic("it's a zone"))
  }))

  Model { policy: run.policy, zones, requester: run.history.requester, now: run.now }
}

fn expect_agreement(seed: u64, theme: Theme, has_calendars: Bool = false) {
  var run = Run(random.new(seed), has_calendars)
  var model = Model(run), refused = List<RefusedEvent>(), approvals = 0
  run.play(theme, (played, event) => {
    number = played.history.events.size

    // An event that's still to come changes nothing but the count of those.
    var postponed = copy played.history
    postponed.events[number - 1].at += 1us
    early = replay(played.request.company, postponed, event.at)
    expect in_order_of_person(early) == model.report(refused, 1)

    model.act(event) catch reason {
      refused.push(RefusedEvent { event: number, at: event.at, by: event.by, reason })
    }

    if refused.last()?.event != number and event.action.value is :approve(_) { approvals += 1 }

    report = played.report(event.at)
    expect in_order_of_person(report) == model.report(refused, 0)
    expect report.signatures.size + report.cancellations.size == approvals
    model.wait(played.now - model.now)
  })

  expect in_order_of_person(run.report(hour(run.now))) == model.report(refused, 0)
}

test "a replay agrees with the model, after each event and each wait" (seed: u64) {
  expect_agreement(seed, :anything)
}

test "a replay agrees with the model when many people come and go" (seed: u64) {
  expect_agreement(seed, :trips)
}

test "a replay agrees with the model when the amount keeps changing" (seed: u64) {
  expect_agreement(seed, :haggling)
}

// A reviewer's signature outlasts a raise that adds their step as a manager. The next manager's
// limit covers only the old amount.
test "a replay agrees with the model that an added step is given out by the new amount" {
  expect_agreement(7_258_963_676_193_288_545, :haggling)
}

test "a replay agrees with the model when many people share a delegate" (seed: u64) {
  expect_agreement(seed, :handovers)
}

test "a replay agrees with the model when delegates are needed for other steps" (seed: u64) {
  expect_agreement(seed, :delegating)
}

test "a replay agrees with the model when people have calendars" (seed: u64) {
  expect_agreement(seed, each(Theme.all), has_calendars: true)
}
