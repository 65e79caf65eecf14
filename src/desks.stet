// Tracks whose desk each open step is on. This only proposes signers: the chain decides whether a
// signature is allowed.
import json { Json }
import ./absences { Absence, Absences, delegates_to }
import ./chain { Chain, Signer }
import ./company { Company, PersonId }
import ./owners { are_valid_owners, assign_owners, is_valid_owner, owns_another_step }
import ./steps { Step, is_in_line, stays_in_line }

// Why a step came to a desk.
pub type Arrival =
  | opened
  | overdue     // It was too long on the desk before.
  | unattended  // Nobody could act on it at the desk before.

pub data Desk { person: PersonId, since: Moment, reason: Arrival }

// The desks that an open step has been on, starting with its owner's. A step only moves up.
type Trail = List<Desk> where it.size > 0

// An open step, and who has to act on it now.
pub data Waiting {
  step: Step,
  approver: Signer,
  since: Moment,
  due: Moment,
  is_overdue: Bool,  // It stays here only because nobody above can take it.
  is_away: Bool,     // Nobody can stand in for the approver.
  trail: List<Desk>,
}

pub Waiting is Json

pub type Desks {
  pub readonly now: Moment,
  owners: Map<Step, PersonId> = Map(),
  trails: Map<Step, Trail> = Map(),
  pub readonly absences: Absences,
}
  claim every method except [set_absence] { identical(@absences, old @absences) }
  claim every method except [advance_to] { @now == old @now }

// What holds between the desks and their chain after every action. With no chain, they're empty.
pub spec fn Desks.fits(self, chain: read Chain?) -> Bool {
  match chain {
    some(active) => are_valid_owners(active, @owners)
      and are_in_line(active.company.value, @trails)
      and (every step, trail in @trails {
        active.has_turn(step) and @owners.get(step) == trail[0].person
      })
      and every step, _ in @owners {
        if active.is_open(step) { @trails.has(step) }
      }
    none => @owners.is_empty() and @trails.is_empty()
  }
}

// No step has been on a desk outside the line of the person that it's named after.
spec fn are_in_line(company: Company, trails: Map<Step, Trail>) -> Bool {
  every step, trail in trails {
    every desk in trail { is_in_line(company, desk.person, step) }
  }
}

pub fn Desks.new(now: Moment) -> Desks { Desks { now, absences: Absences() } }

// Stops at each moment when a step might move, so that the result doesn't depend on how often this
// is called. With no chain, there's only the time to keep.
pub fn Desks.advance_to(edit self, chain: read Chain?, time: Moment) {
  require time >= @now
  proved require @fits(chain)
  claim @fits(chain) and @now == time
  claim if time == old @now { identical(self, old self) }

  while chain is some(active) and @next_change(active) is some(next) and next <= time {
    invariant if time == old @now { identical(self, old self) }
    decreases time.micros() - @now.micros()

    @now = next
    @pass_up(active)
  }

  @now = time
}

// A step can move at its deadline, or if it couldn't then, when someone above it comes back.
fn Desks.next_change(self, chain: Chain) -> Moment? {
  claim if result is some(next) { next > @now }

  var times = List<Moment>()
  for _, trail in @trails {
    desk = top(trail)
    times.push(due(chain, desk))
    for manager in chain.company.managers_above(desk.person) {
      times.append(@absences.return_times(manager, @now))
    }
  }

  times.filter(time => time > @now).min()
}

fn top(trail: Trail) -> read Desk { trail[trail.size - 1] }

fn due(chain: Chain, desk: Desk) -> Moment { desk.since + chain.company.timeout }

spec fn Desks.is_there(self, person: PersonId) -> Bool {
  @absences.latest_of(person) is not some(absence) or (absence.until is some(end) and end <= @now)
}

spec fn Desks.can_take(self, chain: Chain, step: Step, person: PersonId) -> Bool {
  @is_there(person) and @is_eligible(chain, step, Signer { person })
}

spec fn Desks.is_in_hand(self, chain: Chain, step: Step, desk: Desk) -> Bool {
  @now < desk.since + chain.company.timeout and @can_take(chain, step, desk.person)
}

// Whether the step waits on someone who's late or away, though a manager above could take it. A
// step that has only just arrived isn't late, even at the last Moment, where deadlines are clamped.
pub spec fn Desks.is_neglected(self, chain: Chain, waiting: Waiting) -> Bool {
  is_late = @now >= waiting.since + chain.company.timeout and @now != waiting.since
  (is_late or not @is_there(waiting.approver.person))
    and any manager in chain.company.line_above(waiting.approver.principal()) {
      @can_take(chain, waiting.step, manager)
    }
}

// Moves each step that's overdue or unattended to the nearest desk above where it will be attended.
fn Desks.pass_up(edit self, chain: Chain) {
  proved require @fits(chain)
  claim @fits(chain)
  claim identical(@owners, old @owners)

  // A step isn't taken from someone who's there to sign it, until their time is up.
  claim every step, trail in old @trails {
    if (old self).is_in_hand(chain, step, top(trail)) { @trails.get(step) == trail }
  }

  moves = @trails.filter_map((step, trail) => (step, try @next_desk(chain, step, trail)))
  prove every move in moves { is_in_line(chain.company.value, move.1.person, move.0) }
  for (step, desk) in moves {
    invariant @fits(chain)
    invariant every kept, trail in old @trails {
      moves.any(move => move.0 == kept) or @trails.get(kept) == trail
    }

    @trails[step].push(desk)
  }
}

fn Desks.next_desk(self, chain: Chain, step: Step, trail: Trail) -> Desk? {
  claim if @is_in_hand(chain, step, top(trail)) { result is none }
  claim if result is some(next) and is_in_line(chain.company.value, top(trail).person, step) {
    is_in_line(chain.company.value, next.person, step)
  }

  desk = top(trail)
  is_attended = @attendant(chain, step, trail, desk.person) is not none
  if is_attended and @now < due(chain, desk) { return none }

  managers = chain.company.managers_above(desk.person)
  person = try managers.first_where(manager => @attendant(chain, step, trail, manager) is not none)
  proof if is_in_line(chain.company.value, desk.person, step) {
    stays_in_line(chain.company.value, desk.person, person, step)
  }

  Desk { person, since: @now, reason: if is_attended { :overdue } else { :unattended } }
}

// Returns who would deal with the step if it were on this person's desk.
fn Desks.attendant(self, chain: Chain, step: Step, trail: Trail, person: PersonId) -> Signer? {
  @signers_at(trail, person).first_where(signer => {
    not @absences.is_away(signer.person, @now) and @is_eligible(chain, step, signer)
  })
}

// Someone who's away isn't waited for, but may still sign. Someone who has had the step on their
// own desk isn't a delegate for it, or passing it up could hand it straight back to them.
fn Desks.signers_at(self, trail: Trail, person: PersonId) -> List<Signer> {
  match @absences.delegate_of(person, @now) {
    some(delegate) if not trail.any(desk => desk.person == delegate) => {
      [Signer { person }, Signer { person: delegate, on_behalf_of: person }]
    }
    else => [Signer { person }]
  }
}

fn Desks.is_eligible(self, chain: Chain, step: Step, signer: Signer) -> Bool {
  not owns_another_step(@owners, signer.person, step)
    and not owns_another_step(@owners, signer.principal(), step)
    and chain.allows(signer, step)
}

// Call this when the chain's purchase is new or has changed.
pub fn Desks.reassign(edit self, chain: Chain) {
  proved require are_in_line(chain.company.value, @trails)
  claim @fits(chain)

  @owners = assign_owners(chain)
  @refresh(chain)
}

// Call this when the step has been signed.
pub fn Desks.close_step(edit self, chain: Chain, step: Step) {
  proved require are_in_line(chain.company.value, @trails)
  proved require @keeps_owners_without(chain, step)
  claim @fits(chain)

  _ = @owners.swap_remove(step)
  @refresh(chain)
}

// Every other step's owner may still sign it.
spec fn Desks.keeps_owners_without(self, chain: Chain, signed: Step) -> Bool {
  every step, person in @owners {
    step == signed or is_valid_owner(chain, @owners, person, step)
  }
}

pub fn Desks.set_absence(edit self, chain: read Chain?, person: PersonId, absence: Absence?) {
  proved require @fits(chain)
  claim @fits(chain)

  @absences.set(person, absence)
  if chain is some(active) { @pass_up(active) }
}

pub fn Desks.clear(edit self) {
  @owners.clear()
  @trails.clear()
}

// A step that's still open with the same owner keeps its trail, so an edit doesn't restart it.
fn Desks.refresh(edit self, chain: Chain) {
  proved require are_valid_owners(chain, @owners) and are_in_line(chain.company.value, @trails)
  claim @fits(chain)

  var trails = Map<Step, Trail>()
  steps = chain.open_steps()
  for index, step in steps {
    invariant are_in_line(chain.company.value, trails)
    invariant every opened, trail in trails {
      chain.has_turn(opened) and @owners.get(opened) == trail[0].person
    }

    invariant every done in steps[..index] {
      if @owners.has(done) { trails.has(done) }
    }

    owner = @owners.get(step) else continue
    trails[step] = match @trails.get(step) {
      some(trail) if trail[0].person == owner => trail
      else => [Desk { person: owner, since: @now, reason: :opened }]
    }
  }

  @trails = trails
  @pass_up(chain)
}

pub type StepState =
  | signed
  | open
  | queued  // A manager lower in the line has to sign first.
  | unfillable

// `owner` is the person who's set aside for an unsigned step.
pub data Progress { step: Step, state: StepState, owner: PersonId? }
pub Progress is Json

pub fn Desks.progress(self, chain: Chain) -> List<Progress> {
  claim if @fits(chain)
      and not chain.is_complete()
      and result.all(each => each.state != :unfillable) {
    @open_count() > 0
  }

  proof if chain.unsigned_steps().first() is some(next) {
    prove if @fits(chain) and @state_of(chain, next) != :unfillable { @trails.has(next) }
  }

  chain.steps.map(step => Progress {
    step,
    state: @state_of(chain, step),
    owner: @owners.get(step),
  })
}

fn Desks.state_of(self, chain: Chain, step: Step) -> StepState {
  if @trails.has(step) { return :open }
  if @owners.has(step) { return :queued }
  if chain.is_signed(step) { :signed } else { :unfillable }
}

pub spec fn Desks.open_count(self) -> Int { @trails.size }

pub fn Desks.waiting(self, chain: Chain) -> List<Waiting> {
  proved require @fits(chain)
  claim every waiting in result {
    @offers(chain, Turn { step: waiting.step, signer: waiting.approver })
  }

  claim result.size == @open_count()

  @trails.map((step, trail) => @waiting_on(chain, step, trail))
}

// If the top desk is unattended, nobody above could take the step, so it falls back to a lower one.
fn Desks.waiting_on(self, chain: Chain, step: Step, trail: Trail) -> Waiting {
  claim if @fits(chain) and @trails.get(step) == trail {
    result.step == step and @offers(chain, Turn { step, signer: result.approver })
  }

  desk =
    trail.last_where(each => @attendant(chain, step, trail, each.person) is not none) else trail[0]
  attendant = @attendant(chain, step, trail, desk.person)
  Waiting {
    step,
    approver: attendant else Signer { person: desk.person },
    since: desk.since,
    due: due(chain, desk),
    is_overdue: @now >= due(chain, desk),
    is_away: attendant is none,
    trail,
  }
}

// A step that someone may approve or reject now, and in what capacity.
pub data Turn { step: Step, signer: Signer }

// The step has been on the desk of the person that it would be signed for. If that's by a delegate,
// the person is away now and named them, and the delegate hasn't had the step themselves.
spec fn Desks.is_candidate(self, trail: Trail, signer: Signer) -> Bool {
  trail.any(desk => desk.person == signer.principal())
    and (signer.on_behalf_of is not some(absent)
      or (delegates_to(@absences.latest_of(absent), signer.person, @now)
        and trail.all(desk => desk.person != signer.person)))
}

pub spec fn Desks.offers(self, chain: Chain, turn: Turn) -> Bool {
  @trails.get(turn.step) is some(trail)
    and @is_candidate(trail, turn.signer)
    and @is_eligible(chain, turn.step, turn.signer)
}

// Whether the person may approve or reject the step now, in their own right or as a delegate.
pub spec fn Desks.may_decide(self, chain: Chain, person: PersonId, step: Step) -> Bool {
  any signer: Signer {
    signer.person == person and @offers(chain, Turn { step, signer })
  }
}

// Nobody has two turns at one step.
pub spec fn are_distinct(turns: [Turn]) -> Bool {
  every i, first in turns {
    every j, second in turns {
      i == j or first.step != second.step or first.signer.person != second.signer.person
    }
  }
}

// Passing a step up doesn't take it from anyone who had it, so a late signature still counts.
pub fn Desks.turns(self, chain: Chain) -> List<Turn> {
  claim every turn in result { chain.allows(turn.signer, turn.step) }
  claim every turn in result { @offers(chain, turn) }
  claim are_distinct(result)
  claim every person: PersonId {
    every step: Step {
      result.any(turn => turn.step == step and turn.signer.person == person)
        == @may_decide(chain, person, step)
    }
  }

  var turns = List<Turn>()
  for step, trail in @trails {
    invariant every turn in turns { @offers(chain, turn) and not _rest.has(turn.step) }
    invariant are_distinct(turns)
    invariant every person: PersonId {
      every done: Step {
        turns.any(turn => turn.step == done and turn.signer.person == person)
          == (not _rest.has(done) and @may_decide(chain, person, done))
      }
    }

    turns.append(@turns_at(chain, step, trail))
  }

  turns
}

fn Desks.turns_at(self, chain: Chain, step: Step, trail: Trail) -> List<Turn> {
  proved require @trails.get(step) == trail
  claim every turn in result { turn.step == step and @offers(chain, turn) }
  claim are_distinct(result)
  claim every person: PersonId {
    result.any(turn => turn.signer.person == person) == @may_decide(chain, person, step)
  }

  var turns = List<Turn>(), listed = Set<PersonId>()
  signers = @candidates(trail)
  for index, signer in signers {
    invariant every turn in turns { turn.step == step and @offers(chain, turn) }
    invariant every turn in turns { listed.has(turn.signer.person) }
    invariant are_distinct(turns)
    invariant every person in listed { turns.any(turn => turn.signer.person == person) }
    invariant every done in signers[..index] {
      if @is_eligible(chain, step, done) { listed.has(done.person) }
    }

    if @is_eligible(chain, step, signer) and listed.add(signer.person) {
      turns.push(Turn { step, signer })
    }
  }

  turns
}

// The highest desk comes first, so that a delegate for several desks signs for that one.
fn Desks.candidates(self, trail: Trail) -> List<Signer> {
  claim every signer: Signer { result.has(signer) == @is_candidate(trail, signer) }

  trail.reversed().flat_map(desk => @signers_at(trail, desk.person))
}
