// Builds the report's rows for the required steps, and for who they wait on.
part of desks

pub type StepState =
  | signed
  | open
  | queued  // A manager lower in the line has to sign first.
  | unfillable

// `owner` is the person who's set aside for an unsigned step.
pub data Progress { step: Step, state: StepState, owner: PersonId? }
pub Progress is Json

pub fn Desks.progress(self, chain: Chain) -> List<Progress> {
  claim if @fits(chain)
      and not chain.is_complete()
      and result.all(each => each.state != :unfillable) {
    @open_count() > 0
  }

  proof if chain.unsigned_steps().first() is some(next) {
    prove if @fits(chain) and @state_of(chain, next) != :unfillable { @trails.has(next) }
  }

  chain.steps.map(step => Progress {
    step,
    state: @state_of(chain, step),
    owner: @owners.get(step),
  })
}

fn Desks.state_of(self, chain: Chain, step: Step) -> StepState {
  if @trails.has(step) { return :open }
  if @owners.has(step) { return :queued }
  if chain.is_signed(step) { :signed } else { :unfillable }
}

// An open step, and who has to act on it now.
pub data Waiting {
  step: Step,
  approver: Signer,
  since: Moment,
  due: Moment,
  is_overdue: Bool,           // It stays here only because nobody else above can take it.
  is_away: Bool,              // Nobody can stand in for the approver.
  off_until: Moment? = none,  // When the approver next works, if they're off and not away.
  trail: List<Desk>,
}

pub Waiting is Json

pub fn Desks.waiting(self, chain: Chain) -> List<Waiting> {
  proved require @fits(chain)
  claim every waiting in result {
    @offers(chain, Turn { step: waiting.step, signer: waiting.approver })
  }

  claim every waiting in result { is_timed_fairly(chain.company.value, waiting, @now) }
  claim result.size == @open_count()
  claim if @is_settled(chain) {
    every waiting in result {
      not @is_neglected(chain, waiting) and not @is_stranded(chain, waiting)
    }
  }

  @trails.map((step, trail) => @waiting_on(chain, step, trail))
}

fn Desks.waiting_on(self, chain: Chain, step: Step, trail: Trail) -> Waiting {
  claim if @fits(chain) and @trails.get(step) == trail {
    result.step == step and @offers(chain, Turn { step, signer: result.approver })
  }

  claim if @fits(chain) and @trails.get(step) == trail and @is_neglected(chain, result) {
    @is_stalled(chain, step, trail)
  }

  claim if @fits(chain) and @trails.get(step) == trail and @is_stranded(chain, result) {
    @is_stalled(chain, step, trail)
  }

  claim is_timed_fairly(chain.company.value, result, @now)

  desk = @current_desk(chain, step, trail)
  attendant = @attendant(chain, step, trail, desk.person)
  schedule = chain.company.schedule_of(desk.person)
  proof if desk.since <= @now {
    deadline_is_first(schedule, desk.since, chain.company.timeout, @now)
  }

  // Whoever could take the step would attend it at their own desk.
  prove every manager: PersonId {
    if @can_take(chain, step, manager) {
      @attendant(chain, step, trail, manager) == Signer { person: manager }
    }
  }

  Waiting {
    step,
    approver: attendant else Signer { person: desk.person },
    since: desk.since,
    due: schedule.time_after(desk.since, chain.company.timeout),
    is_overdue: not @is_in_time(chain, desk),
    is_away: attendant is none,
    off_until: match attendant {
      some(signer) => chain.company.schedule_of(signer.person).off_until(@now)
      none => none
    },
    trail,
  }
}
