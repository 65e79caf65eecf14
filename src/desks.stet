// Tracks whose desk each open step is on. This only proposes signers: the chain decides whether a
// signature is allowed.
import json { Json }
import ./absences { Absence, Absences, delegates_to }
import ./chain { Chain, Signer }
import ./company { Company, PersonId }
import ./edits { Clash, heir_of }
import ./owners { are_valid_owners, is_valid_owner, owns_a_step, owns_another_step }
import ./schedule { deadline_is_first, last_moment }
import ./steps { Step, is_in_line, stays_in_line }

// Why a step came to a desk.
pub type Arrival =
  | opened
  | overdue     // It was too long on the desk before.
  | unattended  // Nobody could act on it at the desk before.

pub data Desk { person: PersonId, since: Moment, reason: Arrival }

// The desks that an open step has been on, in the order that it reached them, from its owner's.
type Trail = List<Desk> where it.size > 0

// An open step, and who has to act on it now.
pub data Waiting {
  step: Step,
  approver: Signer,
  since: Moment,
  due: Moment,
  is_overdue: Bool,           // It stays here only because nobody else above can take it.
  is_away: Bool,              // Nobody can stand in for the approver.
  off_until: Moment? = none,  // When the approver next works, if they're off and not away.
  trail: List<Desk>,
}

pub Waiting is Json

pub type Desks {
  pub readonly now: Moment,
  owners: Map<Step, PersonId> = Map(),
  trails: Map<Step, Trail> = Map(),
  sitters: Map<Step, PersonId> = Map(),    // Who each overdue step was last left waiting on.
  pub readonly clashes: List<Clash> = [],  // Each lasts until its step is dropped or opened anew.
  pub readonly absences: Absences,
}
  claim every method except [set_absence] { identical(@absences, old @absences) }
  claim every method { identical(@absences.company, old @absences.company) }
  claim every method except [advance_to] { @now == old @now }

// What holds between the desks and their chain after every action. With no chain, they're empty.
pub spec fn Desks.fits(self, chain: read Chain?) -> Bool {
  match chain {
    some(active) => are_valid_owners(active, @owners)
      and are_in_line(active.company.value, @trails)
      and (every step, trail in @trails {
        active.has_turn(step) and @owners.get(step) == trail[0].person
      })
      and every step, _ in @owners {
        if active.is_open(step) { @trails.has(step) }
      }
    none => @owners.is_empty() and @trails.is_empty()
  }
}

// No step has been on a desk outside the line of the person that it's named after.
spec fn are_in_line(company: Company, trails: Map<Step, Trail>) -> Bool {
  every step, trail in trails {
    every desk in trail { is_in_line(company, desk.person, step) }
  }
}

// No step that has to move is still where it was.
pub spec fn Desks.is_settled(self, chain: read Chain?) -> Bool {
  chain is not some(active) or every step, trail in @trails { not @is_stalled(active, step, trail) }
}

spec fn Desks.is_stalled(self, chain: Chain, step: Step, trail: Trail) -> Bool {
  desk = @current_desk(chain, step, trail)
  attendant = @attendant(chain, step, trail, desk.person)
  ((@is_late(chain, desk.person, desk.since) or attendant is none)
      and any manager in chain.company.line_above(desk.person) {
        @attendant(chain, step, trail, manager) is some(next) and next.person != attendant?.person
      })
    or (attendant is none and @has_taker(chain, step, trail))
}

// Whether the step would be attended at any desk in its line.
spec fn Desks.has_taker(self, chain: Chain, step: Step, trail: Trail) -> Bool {
  step.person() is some(named)
    and (@attendant(chain, step, trail, named) is not none
      or any manager in chain.company.line_above(named) {
        @attendant(chain, step, trail, manager) is not none
      })
}

// A step that has only just arrived isn't late, even at the last Moment, where deadlines are
// clamped.
spec fn Desks.is_late(self, chain: Chain, person: PersonId, since: Moment) -> Bool {
  @now >= chain.company.schedule_of(person).deadline(since, chain.company.timeout) and @now != since
}

pub fn Desks.new(take company: Frozen<Company>, now: Moment) -> Desks {
  Desks { now, absences: Absences(company) }
}

// Stops at each moment when a step might move, so that the result doesn't depend on how often this
// is called. With no chain, there's only the time to keep.
pub fn Desks.advance_to(edit self, chain: read Chain?, time: Moment) {
  require time >= @now
  proved require @fits(chain) and @is_settled(chain)
  claim @fits(chain) and @is_settled(chain) and @now == time
  claim if time == old @now { identical(self, old self) }

  // Waiting doesn't take a step from someone who's there to sign it, until their time is up.
  claim if chain is some(active) { @keeps_steps_in_hand(active, old self) }
  claim if chain is some(active) { @keeps_clashes(active, old self) }

  while chain is some(active) and @next_change(active, time + 1us) is some(next) and next <= time {
    invariant if time == old @now { identical(self, old self) }
    invariant chain is not some(kept) or @keeps_steps_in_hand(kept, old self)
    invariant chain is not some(kept) or @keeps_clashes(kept, old self)
    decreases time.micros() - @now.micros()

    holders = @holders(active)
    @now = next
    @pass_up(active, holders)
  }

  spec before = self
  @now = time
  proof if chain is some(active) {
    prove every step, trail in @trails { not @is_stalled(active, step, trail) } by {
      stays_settled(before, self, active, step, trail)
    }
  }
}

spec fn Desks.keeps_steps_in_hand(self, chain: Chain, before: Desks) -> Bool {
  identical(@owners, before.owners) and every step, trail in before.trails {
    if before.can_take(chain, step, latest(trail).person) and @now < due(chain, latest(trail)) {
      @trails.get(step) == trail and @is_there(latest(trail).person)
    }
  }
}

// No clash is forgotten, and none is added for a step that's signed.
spec fn Desks.keeps_clashes(self, chain: Chain, before: Desks) -> Bool {
  (every clash in before.clashes { @clashes.has(clash) })
    and every clash in @clashes { before.clashes.has(clash) or not chain.is_signed(clash.step) }
}

// Whether the time comes with no deadline or return that bears on the step.
spec fn Desks.is_quiet(self, chain: Chain, step: Step, trail: Trail, time: Moment) -> Bool {
  desk = @current_desk(chain, step, trail)
  not (@now < due(chain, desk) <= time) and every person: PersonId {
    if is_in_line(chain.company.value, person, step) { @absences.is_steady(person, @now, time) }
  }
}

proof fn stays_settled(before: Desks, after: Desks, chain: Chain, step: Step, trail: Trail) {
  require trail.all(desk => is_in_line(chain.company.value, desk.person, step))
  require identical(after, Desks { ..before, now: after.now }) and before.now <= after.now
  require before.is_quiet(chain, step, trail, after.now)
    and not before.is_stalled(chain, step, trail)
  claim not after.is_stalled(chain, step, trail)

  prove every person: PersonId {
    if before.absences.is_steady(person, before.now, after.now) {
      after.attendant(chain, step, trail, person) == before.attendant(chain, step, trail, person)
    }
  }

  prove after.current_desk(chain, step, trail) == before.current_desk(chain, step, trail)

  spec desk = before.current_desk(chain, step, trail)
  prove every manager in chain.company.line_above(desk.person) {
    is_in_line(chain.company.value, manager, step)
  } by {
    stays_in_line(chain.company.value, desk.person, manager, step)
  }
}

// A step can move at its deadline, or when someone in its line comes back. A deadline that's after
// `limit` is taken to be then.
fn Desks.next_change(self, chain: Chain, limit: Moment) -> Moment? {
  proved require limit > @now or limit == last_moment
  claim if result is some(next) { next > @now }
  claim every time: Moment {
    if @now <= time and (result is not some(next) or time < next) {
      every step, trail in @trails { @is_quiet(chain, step, trail, time) }
    }
  }

  var times = List<Moment>()
  for step, trail in @trails {
    invariant every done, kept in @trails { _rest.has(done) or @foresees(times, chain, done, kept) }

    times.append(@change_times(chain, step, trail, limit))
  }

  times.filter(time => time > @now).min()
}

// Whether nothing bears on the step until the first of these times that's still to come.
spec fn Desks.foresees(self, times: [Moment], chain: Chain, step: Step, trail: Trail) -> Bool {
  every later: Moment {
    later < @now or @is_quiet(chain, step, trail, later) or times.any(time => @now < time <= later)
  }
}

fn Desks.change_times(self, chain: Chain, step: Step, trail: Trail, limit: Moment) -> List<Moment> {
  proved require limit > @now or limit == last_moment
  claim @foresees(result, chain, step, trail)

  desk = @current_desk(chain, step, trail)
  var times: List<Moment> = [@due_by(chain, desk, limit)]
  people = step.line(chain.company.value)
  for index, person in people {
    invariant times.has(@due_by(chain, desk, limit))
    invariant every later: Moment {
      later < @now
        or times.any(time => @now < time <= later)
        or every done in people[..index] { @absences.is_steady(done, @now, later) }
    }

    times.append(@absences.return_times(person, @now))
  }

  times
}

fn latest(trail: Trail) -> read Desk { trail[trail.size - 1] }

// If nobody attends a step's latest desk, it falls back to an earlier one.
fn Desks.current_desk(self, chain: Chain, step: Step, trail: Trail) -> Desk {
  trail.last_where(desk => @attendant(chain, step, trail, desk.person) is not none) else trail[0]
}

// It goes by the working time of the person whose desk it is, even while their delegate has it.
spec fn due(chain: Chain, desk: Desk) -> Moment {
  chain.company.schedule_of(desk.person).deadline(desk.since, chain.company.timeout)
}

// Returns the deadline, or now if it has passed, or `limit` if that's sooner. It's cheaper to find.
fn Desks.due_by(self, chain: Chain, desk: Desk, limit: Moment) -> Moment {
  proved require limit >= @now
  claim result == max(@now, min(due(chain, desk), limit))

  schedule = chain.company.schedule_of(desk.person)
  schedule.time_after(desk.since, chain.company.timeout, earliest: @now, latest: limit)
}

fn Desks.is_in_time(self, chain: Chain, desk: Desk) -> Bool {
  claim result == (@now < due(chain, desk))

  @now < @due_by(chain, desk, @now + 1us)
}

spec fn Desks.is_there(self, person: PersonId) -> Bool { @absences.is_there(person, @now) }

spec fn Desks.can_take(self, chain: Chain, step: Step, person: PersonId) -> Bool {
  @is_there(person) and @is_eligible(chain, step, Signer { person })
}

spec fn Desks.is_in_hand(self, chain: Chain, step: Step, desk: Desk) -> Bool {
  @now < due(chain, desk) and @can_take(chain, step, desk.person)
}

// Whether the person is there, has no other part in the request, and may sign for all of it. This
// doesn't ask the chain whose limit is enough, so that it would catch a mistake there.
spec fn Desks.could_cover(self, chain: Chain, step: Step, person: PersonId) -> Bool {
  @is_there(person)
    and chain.is_uninvolved(person)
    and not owns_another_step(@owners, person, step)
    and chain.company.limit_of(person) >= chain.purchase.amount
}

// Whether the step waits on someone who's late or away, though a manager above could take it. A
// late delegate may be one of those managers, and doesn't count.
pub spec fn Desks.is_neglected(self, chain: Chain, waiting: Waiting) -> Bool {
  (@is_late(chain, waiting.approver.principal(), waiting.since)
      or not @is_there(waiting.approver.person))
    and any manager in chain.company.line_above(waiting.approver.principal()) {
      manager != waiting.approver.person
        and (@can_take(chain, waiting.step, manager) or @could_cover(chain, waiting.step, manager))
    }
}

// Whether the step waits on someone who's away, though someone in its line could take it, or has a
// delegate who could.
pub spec fn Desks.is_stranded(self, chain: Chain, waiting: Waiting) -> Bool {
  (waiting.is_away or not @is_there(waiting.approver.person)) and any person: PersonId {
    is_in_line(chain.company.value, person, waiting.step)
      and (@can_take(chain, waiting.step, person)
        or @could_cover(chain, waiting.step, person)
        or (@absences.latest_of(person)?.delegate is some(delegate)
          and delegates_to(@absences.latest_of(person), delegate, @now)
          and @is_there(delegate)
          and waiting.trail.all(desk => desk.person != delegate)
          and @is_eligible(chain, waiting.step, Signer { person: delegate, on_behalf_of: person })))
  }
}

// Whether an overdue step waits on the same person afterward, with a new deadline. It may be at its
// latest desk, or have been left with them at an earlier one.
spec fn Desks.is_handed_back(self, chain: Chain, step: Step, from: Trail, to: Trail) -> Bool {
  before = @waiting_on(chain, step, from)
  after = @waiting_on(chain, step, to)
  before.is_overdue
    and (before.approver.principal() == latest(from).person
      or @sitters.get(step) == before.approver.person)
    and after.approver.person == before.approver.person
    and after.due != before.due
}

// Returns who each open step waits on, if a return could change that.
fn Desks.holders(self, chain: Chain) -> Map<Step, PersonId> {
  Map.of_pairs(@trails.filter_map((step, trail) => {
    if not trail.any(each => @absences.is_away(each.person, @now)) { return none }
    desk = @current_desk(chain, step, trail)
    (step, @attendant(chain, step, trail, desk.person)?.person else desk.person)
  }))
}

// Moves each step that's overdue or unattended to a desk where it will be attended, if there is
// one. If someone may have just returned, `holders` has who each step waited on until then.
fn Desks.pass_up(edit self, chain: Chain, holders: Map<Step, PersonId> = Map()) {
  proved require @fits(chain)
  claim @fits(chain) and @is_settled(chain)
  claim identical(@owners, old @owners) and @keeps_clashes(chain, old self)

  // A step isn't taken from someone who's there to sign it, until their time is up.
  claim every step, trail in old @trails {
    if (old self).is_in_hand(chain, step, latest(trail)) { @trails.get(step) == trail }
  }

  // Nor is it given afresh to the person who let it run out.
  claim every step, trail in old @trails {
    @trails.get(step) is some(after) and not (old self).is_handed_back(chain, step, trail, after)
  }

  clashes = @trails.filter_map((step, trail) => @new_clash(step, trail))
  moves =
    @trails.filter_map((step, trail) => (step, try @moved(chain, step, trail, holders.get(step))))
  for index, (step, trail) in moves {
    invariant @fits(chain)
    invariant every kept, before in old @trails {
      moves.any(move => move.0 == kept) or @trails.get(kept) == before
    }

    invariant every each, current in @trails {
      moves[index..].any(move => move.0 == each) or not (old self).is_stalled(chain, each, current)
    }

    invariant every each, before in old @trails {
      @trails.get(each) is some(after) and not (old self).is_handed_back(chain, each, before, after)
    }

    @trails[step] = trail
  }

  @clashes.append(clashes)
  sitters = @trails.filter_map((step, trail) => (step, try @sitter(chain, step, trail)))
  @sitters = Map.of_pairs(sitters)
}

// Returns the clash that leaves the step unattended, if there's one that isn't known yet.
fn Desks.new_clash(self, step: Step, trail: Trail) -> Clash? {
  claim if result is some(clash) { clash.step == step }

  [desk] = trail else return none
  delegate = try @absences.delegate_of(desk.person, @now)
  is_clash = desk.person == step.person()
    and @absences.is_away(desk.person, @now)
    and not @absences.is_away(delegate, @now)
    and owns_another_step(@owners, delegate, step)
  clash = Clash { step, delegate }
  if is_clash and not @clashes.has(clash) { clash } else { none }
}

pub spec fn Desks.has_step(self, person: PersonId) -> Bool { owns_a_step(@owners, person) }

// Returns the clashes that an edit could end, as their delegates have an unsigned step.
pub fn Desks.live_clashes(self) -> List<Clash> {
  claim every clash in result { @clashes.has(clash) and @has_step(clash.delegate) }
  claim every clash in @clashes { result.has(clash) or not @has_step(clash.delegate) }

  @clashes.filter(clash => owns_a_step(@owners, clash.delegate))
}

// Returns the step's trail with its next desk added, if it has to move.
fn Desks.moved(self, chain: Chain, step: Step, trail: Trail, holder: PersonId?) -> Trail? {
  claim if @is_in_hand(chain, step, latest(trail)) { result is none }
  claim not @is_stalled(chain, step, result else trail)
  claim not @is_handed_back(chain, step, trail, result else trail)
  claim if result is some(longer) {
    longer[0] == trail[0]
      and if trail.all(desk => is_in_line(chain.company.value, desk.person, step)) {
        longer.all(desk => is_in_line(chain.company.value, desk.person, step))
      }
  }

  var destination = try @next_desk(chain, step, trail, none)

  // An overdue step goes back to whoever had it until now only if nobody else can take it.
  if holder is not none and not @is_in_time(chain, @current_desk(chain, step, trail)) {
    destination = @next_desk(chain, step, trail, holder) else destination
  }

  longer: Trail = trail + [destination]
  spec next = latest(longer)
  prove @attendant(chain, step, longer, next.person) == @attendant(chain, step, trail, next.person)
  prove @current_desk(chain, step, longer) == next
  longer
}

// A step that has fallen back goes up from there too, so it can reach a manager that it went past.
fn Desks.next_desk(self, chain: Chain, step: Step, trail: Trail, holder: PersonId?) -> Desk? {
  claim if @is_in_hand(chain, step, latest(trail)) { result is none }
  claim if result is some(next) and next.reason == :overdue { @now >= due(chain, latest(trail)) }
  claim match result {
    some(next) => next.since == @now and @attendant(chain, step, trail, next.person) is not none
    none => holder is not none or not @is_stalled(chain, step, trail)
  }

  claim if result is some(next)
      and @sitter(chain, step, trail) is some(late)
      and (@current_desk(chain, step, trail) == latest(trail) or @sitters.get(step) == late) {
    @attendant(chain, step, trail, next.person)?.person != late
  }

  claim if result is some(next)
      and trail.all(desk => is_in_line(chain.company.value, desk.person, step)) {
    is_in_line(chain.company.value, next.person, step)
  }

  desk = latest(trail)
  if @attendant(chain, step, trail, desk.person) is some(attendant) {
    if @is_in_time(chain, desk) { return none }
    person = try @taker(chain, step, trail, desk, attendant.person, holder)
    return Desk { person, since: @now, reason: :overdue }
  }

  // A step falls back only if it can't go up. So on the way up from its latest desk, it passes over
  // the person at the earlier one only if it was already waiting on them.
  fallback = @current_desk(chain, step, trail)
  sitter = @sitter(chain, step, trail)
  waited_on = if @sitters.get(step) == sitter { sitter } else { none }
  person = try (@taker(chain, step, trail, desk, waited_on, holder)
    else @taker(chain, step, trail, fallback, sitter, holder)
    else @last_resort(chain, step, trail, fallback))
  Desk { person, since: @now, reason: :unattended }
}

// If the step is overdue, returns the person who's there to deal with it.
fn Desks.sitter(self, chain: Chain, step: Step, trail: Trail) -> PersonId? {
  desk = @current_desk(chain, step, trail)
  if @is_in_time(chain, desk) { return none }
  @attendant(chain, step, trail, desk.person)?.person
}

// If the step is overdue or unattended at this desk, returns the nearest manager at whose desk
// someone other than `sitter` and `holder` would take it.
fn Desks.taker(
  self,
  chain: Chain,
  step: Step,
  trail: Trail,
  desk: Desk,
  sitter: PersonId?,
  holder: PersonId?,
) -> PersonId? {
  claim if result is some(person) {
    @attendant(chain, step, trail, person) is some(next)
      and next.person != sitter
      and next.person != holder
  }

  claim if result is some(person) and is_in_line(chain.company.value, desk.person, step) {
    is_in_line(chain.company.value, person, step)
  }

  if @is_in_time(chain, desk) and @attendant(chain, step, trail, desk.person) is not none {
    return none
  }

  managers = chain.company.managers_above(desk.person)
  person = try managers.first_where(manager => {
    @attendant(chain, step, trail, manager) is some(next)
      and next.person != sitter
      and next.person != holder
  })

  proof if is_in_line(chain.company.value, desk.person, step) {
    stays_in_line(chain.company.value, desk.person, person, step)
  }

  person
}

// If nobody attends even the desk that a step has fallen back to, returns the first person in its
// line at whose desk someone would. They may be below its owner, and have been busy when it was
// given.
fn Desks.last_resort(self, chain: Chain, step: Step, trail: Trail, fallback: Desk) -> PersonId? {
  claim match result {
    some(person) => is_in_line(chain.company.value, person, step)
      and @attendant(chain, step, trail, person) is not none
    none => @attendant(chain, step, trail, fallback.person) is not none
      or not @has_taker(chain, step, trail)
  }

  if @attendant(chain, step, trail, fallback.person) is not none { return none }
  step.line(chain.company.value)
    .first_where(person => @attendant(chain, step, trail, person) is not none)
}

// Returns who would deal with the step if it were on this person's desk.
fn Desks.attendant(self, chain: Chain, step: Step, trail: Trail, person: PersonId) -> Signer? {
  @signers_at(trail, person).first_where(signer => {
    not @absences.is_away(signer.person, @now) and @is_eligible(chain, step, signer)
  })
}

// Someone who's away isn't waited for, but may still sign. Someone who has had the step on their
// own desk isn't a delegate for it, or passing it up could hand it straight back to them.
fn Desks.signers_at(self, trail: Trail, person: PersonId) -> List<Signer> {
  match @absences.delegate_of(person, @now) {
    some(delegate) if not trail.any(desk => desk.person == delegate) => {
      [Signer { person }, Signer { person: delegate, on_behalf_of: person }]
    }
    else => [Signer { person }]
  }
}

fn Desks.is_eligible(self, chain: Chain, step: Step, signer: Signer) -> Bool {
  not owns_another_step(@owners, signer.person, step)
    and not owns_another_step(@owners, signer.principal(), step)
    and chain.allows(signer, step)
}

// Call this when the chain's purchase is new or has changed. The `freed` steps start afresh.
pub fn Desks.reassign(edit self, chain: Chain, take owners: Map<Step, PersonId>, freed: [Step]) {
  proved require are_valid_owners(chain, owners) and are_in_line(chain.company.value, @trails)
  claim @fits(chain) and @is_settled(chain) and identical(@owners, old owners)

  @owners = owners
  @trails.retain((step, _) => not freed.has(step))
  @refresh(chain)
}

// Call this when the step has been signed.
pub fn Desks.close_step(edit self, chain: Chain, step: Step) {
  proved require are_in_line(chain.company.value, @trails)
  proved require @keeps_owners_without(chain, step)
  claim @fits(chain) and @is_settled(chain)

  for edit clash in @clashes {
    if clash.step == step { clash.step = heir_of(chain, step) }
  }

  _ = @owners.swap_remove(step)
  @refresh(chain)
}

// Every other step's owner may still sign it.
spec fn Desks.keeps_owners_without(self, chain: Chain, signed: Step) -> Bool {
  every step, person in @owners {
    step == signed or is_valid_owner(chain, @owners, person, step)
  }
}

pub fn Desks.set_absence(edit self, chain: read Chain?, person: PersonId, absence: Absence?) {
  proved require @fits(chain)
  claim @fits(chain) and @is_settled(chain)

  // An absence that ends by their next working moment takes no step that they could have kept.
  claim if chain is some(active)
      and absence?.until is some(end)
      and @absences.company.schedule_of(person).worked(@now, end) == 0 {
    @keeps_steps_in_hand(active, old self)
  }

  var holders = Map<Step, PersonId>()
  if chain is some(active) and @absences.is_away(person, @now) { holders = @holders(active) }
  @absences.set(person, absence)
  if @absences.is_away(person, @now) { holders.clear() }
  if chain is some(active) { @pass_up(active, holders) }
}

pub fn Desks.clear(edit self) {
  @owners.clear()
  @trails.clear()
  @sitters.clear()
  @clashes.clear()
}

// A step that's still open with the same owner keeps its trail, so an edit doesn't restart it.
fn Desks.refresh(edit self, chain: Chain) {
  proved require are_valid_owners(chain, @owners) and are_in_line(chain.company.value, @trails)
  claim @fits(chain) and @is_settled(chain) and identical(@owners, old @owners)

  var trails = Map<Step, Trail>()
  steps = chain.open_steps()
  for index, step in steps {
    invariant are_in_line(chain.company.value, trails)
    invariant every opened, trail in trails {
      chain.has_turn(opened) and @owners.get(opened) == trail[0].person
    }

    invariant every done in steps[..index] {
      if @owners.has(done) { trails.has(done) }
    }

    owner = @owners.get(step) else continue
    trails[step] = match @trails.get(step) {
      some(trail) if trail[0].person == owner => trail
      else => [Desk { person: owner, since: @now, reason: :opened }]
    }
  }

  @clashes.retain(clash => {
    chain.is_signed(clash.step)
      or (trails.get(clash.step) is some(trail) and @trails.get(clash.step) == trail)
  })

  @trails = trails
  @pass_up(chain)
}

pub type StepState =
  | signed
  | open
  | queued  // A manager lower in the line has to sign first.
  | unfillable

// `owner` is the person who's set aside for an unsigned step.
pub data Progress { step: Step, state: StepState, owner: PersonId? }
pub Progress is Json

pub fn Desks.progress(self, chain: Chain) -> List<Progress> {
  claim if @fits(chain)
      and not chain.is_complete()
      and result.all(each => each.state != :unfillable) {
    @open_count() > 0
  }

  proof if chain.unsigned_steps().first() is some(next) {
    prove if @fits(chain) and @state_of(chain, next) != :unfillable { @trails.has(next) }
  }

  chain.steps.map(step => Progress {
    step,
    state: @state_of(chain, step),
    owner: @owners.get(step),
  })
}

fn Desks.state_of(self, chain: Chain, step: Step) -> StepState {
  if @trails.has(step) { return :open }
  if @owners.has(step) { return :queued }
  if chain.is_signed(step) { :signed } else { :unfillable }
}

pub spec fn Desks.open_count(self) -> Int { @trails.size }

// Whether the entry's times go by the right people's calendars. At the last Moment, time has run
// out for everyone.
pub spec fn is_timed_fairly(company: Company, waiting: Waiting, now: Moment) -> Bool {
  opaque
  desk = company.schedule_of(waiting.approver.principal())
  approver = company.schedule_of(waiting.approver.person)
  waiting.due == desk.deadline(waiting.since, company.timeout)
    and waiting.is_overdue
      == (desk.worked(waiting.since, now) >= company.timeout.micros() or now == last_moment)
    and match waiting.off_until {
      some(start) => not waiting.is_away and approver.is_off_until(now, start)
      none => waiting.is_away or approver.works_at(now) or now >= last_moment - 1us
    }
}

pub fn Desks.waiting(self, chain: Chain) -> List<Waiting> {
  proved require @fits(chain)
  claim every waiting in result {
    @offers(chain, Turn { step: waiting.step, signer: waiting.approver })
  }

  claim every waiting in result { is_timed_fairly(chain.company.value, waiting, @now) }
  claim result.size == @open_count()
  claim if @is_settled(chain) {
    every waiting in result {
      not @is_neglected(chain, waiting) and not @is_stranded(chain, waiting)
    }
  }

  @trails.map((step, trail) => @waiting_on(chain, step, trail))
}

fn Desks.waiting_on(self, chain: Chain, step: Step, trail: Trail) -> Waiting {
  claim if @fits(chain) and @trails.get(step) == trail {
    result.step == step and @offers(chain, Turn { step, signer: result.approver })
  }

  claim if @fits(chain) and @trails.get(step) == trail and @is_neglected(chain, result) {
    @is_stalled(chain, step, trail)
  }

  claim if @fits(chain) and @trails.get(step) == trail and @is_stranded(chain, result) {
    @is_stalled(chain, step, trail)
  }

  claim is_timed_fairly(chain.company.value, result, @now)

  desk = @current_desk(chain, step, trail)
  attendant = @attendant(chain, step, trail, desk.person)
  schedule = chain.company.schedule_of(desk.person)
  proof if desk.since <= @now {
    deadline_is_first(schedule, desk.since, chain.company.timeout, @now)
  }

  // Whoever could take the step would attend it at their own desk.
  prove every manager: PersonId {
    if @can_take(chain, step, manager) {
      @attendant(chain, step, trail, manager) == Signer { person: manager }
    }
  }

  Waiting {
    step,
    approver: attendant else Signer { person: desk.person },
    since: desk.since,
    due: schedule.time_after(desk.since, chain.company.timeout),
    is_overdue: not @is_in_time(chain, desk),
    is_away: attendant is none,
    off_until: match attendant {
      some(signer) => chain.company.schedule_of(signer.person).off_until(@now)
      none => none
    },
    trail,
  }
}

// A step that someone may approve or reject now, and in what capacity.
pub data Turn { step: Step, signer: Signer }

// The step has been on the desk of the person that it would be signed for. If that's by a delegate,
// the person is away now and named them, and the delegate hasn't had the step themselves.
spec fn Desks.is_candidate(self, trail: Trail, signer: Signer) -> Bool {
  trail.any(desk => desk.person == signer.principal())
    and (signer.on_behalf_of is not some(absent)
      or (delegates_to(@absences.latest_of(absent), signer.person, @now)
        and trail.all(desk => desk.person != signer.person)))
}

pub spec fn Desks.offers(self, chain: Chain, turn: Turn) -> Bool {
  @trails.get(turn.step) is some(trail)
    and @is_candidate(trail, turn.signer)
    and @is_eligible(chain, turn.step, turn.signer)
}

// Whether the person may approve or reject the step now, in their own right or as a delegate.
pub spec fn Desks.may_decide(self, chain: Chain, person: PersonId, step: Step) -> Bool {
  any signer: Signer {
    signer.person == person and @offers(chain, Turn { step, signer })
  }
}

// Nobody has two turns at one step.
pub spec fn are_distinct(turns: [Turn]) -> Bool {
  every i, first in turns {
    every j, second in turns {
      i == j or first.step != second.step or first.signer.person != second.signer.person
    }
  }
}

// Passing a step up doesn't take it from anyone who had it, so a late signature still counts.
pub fn Desks.turns(self, chain: Chain) -> List<Turn> {
  claim every turn in result { chain.allows(turn.signer, turn.step) }
  claim every turn in result { @offers(chain, turn) }
  claim are_distinct(result)
  claim every person: PersonId {
    every step: Step {
      result.any(turn => turn.step == step and turn.signer.person == person)
        == @may_decide(chain, person, step)
    }
  }

  var turns = List<Turn>()
  for step, trail in @trails {
    invariant every turn in turns { @offers(chain, turn) and not _rest.has(turn.step) }
    invariant are_distinct(turns)
    invariant every person: PersonId {
      every done: Step {
        turns.any(turn => turn.step == done and turn.signer.person == person)
          == (not _rest.has(done) and @may_decide(chain, person, done))
      }
    }

    turns.append(@turns_at(chain, step, trail))
  }

  turns
}

fn Desks.turns_at(self, chain: Chain, step: Step, trail: Trail) -> List<Turn> {
  proved require @trails.get(step) == trail
  claim every turn in result { turn.step == step and @offers(chain, turn) }
  claim are_distinct(result)
  claim every person: PersonId {
    result.any(turn => turn.signer.person == person) == @may_decide(chain, person, step)
  }

  var turns = List<Turn>(), listed = Set<PersonId>()
  signers = @candidates(trail)
  for index, signer in signers {
    invariant every turn in turns { turn.step == step and @offers(chain, turn) }
    invariant every turn in turns { listed.has(turn.signer.person) }
    invariant are_distinct(turns)
    invariant every person in listed { turns.any(turn => turn.signer.person == person) }
    invariant every done in signers[..index] {
      if @is_eligible(chain, step, done) { listed.has(done.person) }
    }

    if @is_eligible(chain, step, signer) and listed.add(signer.person) {
      turns.push(Turn { step, signer })
    }
  }

  turns
}

// The latest desk comes first, so that a delegate for several desks signs for that one.
fn Desks.candidates(self, trail: Trail) -> List<Signer> {
  claim every signer: Signer { result.has(signer) == @is_candidate(trail, signer) }

  trail.reversed().flat_map(desk => @signers_at(trail, desk.person))
}
