// Plays random histories, for the tests in model.tests and promises.tests.
import random { Rng }
import ./absences { Absence }
import ./chain { CancelReason }
import ./company { Company, PersonId, Policy }
import ./desks { Arrival, StepState }
import ./fixtures { hour }
import ./history { Event, History, Report, replay }
import ./random_cases {
  random_delegation, random_event, random_haggle, random_handover, random_policy, random_requester,
  random_start, random_trip, random_wait, with_random_calendars,
}
import ./request { Refusal, Request, Status }

// A random company, and a request in it.
pub data Run {
  rng: Rng,
  policy: Policy,
  request: Request,  // As the latest event left it.
  history: History,
  absences: Map<PersonId, Absence> = Map(),  // Each person's latest, which may have run out.
  now: Int,                                  // The hour of the next event.
}

pub fn Run.new(take rng: Rng, has_calendars: Bool = false) -> Run {
  var policy = random_policy(edit rng), now = 0
  if has_calendars {
    now = random_start(edit rng)
    policy = with_random_calendars(edit rng, policy, now)
  }

  requester = random_requester(edit rng)
  request = Request(Frozen.of(Company(policy)), requester, hour(now))
  Run { rng, policy, request, history: History { requester, events: [] }, now }
}

// Adds the event to the history, and fails if it's refused.
pub fn Run.add(edit self, event: Event) {
  @history.events.push(event)
  @request.apply(event.by, event.action.value, event.at)
  if event.action.value is :away(absence) { @absences[event.by] = absence }
  if event.action.value is :back { _ = @absences.swap_remove(event.by) }
}

pub fn Run.report(self, as_of: Moment) -> Report { replay(@request.company, @history, as_of) }

// Working time starts and stops on the hour here.
pub fn hours_worked(company: Company, person: PersonId, from: Moment, to: Moment) -> Int {
  List
    .filled_by((to - from) / 1h, count => from + 1h * count)
    .count(at => company.schedule_of(person).off_until(at) is none)
}

// Whether the person's latest absence still has some of their working time in it.
pub fn Run.is_away(self, person: PersonId, at: Moment) -> Bool {
  absence = @absences.get(person) else return false
  end = absence.until else return true
  at < end and hours_worked(@request.company.value, person, at, end) > 0
}

// What a history has most of. Some have events that are meant to be refused.
pub table Theme      | has_refusals: Bool {
  anything           | true
  trips              | true
  haggling           | true
  handovers          | true
  delegating         | true
  only_haggling      | false
  haggling_and_trips | false
}

// Events are numbered from 1.
fn Run.next_event(edit self, theme: Theme, number: Int) -> Event {
  match theme {
    :trips if number % 2 == 0 => random_trip(edit @rng, @now)
    :haggling if number % 8 != 0 => random_haggle(edit @rng, @request, @now)
    :handovers if number % 2 == 0 => random_handover(edit @rng, @now)
    :delegating if number % 4 == 1 => random_delegation(edit @rng, @request, @now)
    :haggling_and_trips if number % 3 == 1 => random_trip(edit @rng, @now)
    :delegating | :only_haggling | :haggling_and_trips => random_haggle(edit @rng, @request, @now)
    :anything | :trips | :haggling | :handovers => random_event(edit @rng, @request, @now)
  }
}

// Adds random events. After each one it draws the hour of the next, and then calls `inspect`.
pub fn Run.play(edit self, theme: Theme, inspect: fn(Run, Event), event_count: Int = 40) {
  for number in 1..=event_count {
    // An offer from before the wait may no longer stand.
    if not theme.has_refusals { @request.advance_to(hour(@now)) }

    event = @next_event(theme, number)
    @add(event) catch _ { expect theme.has_refusals }
    @now += random_wait(edit @rng)
    inspect(self, event)
  }
}

// Returns the report after each event of a random history.
fn random_reports(seed: u64) -> List<Report> {
  var run = Run(random.new(seed)), reports = List<Report>()
  run.play(:anything, (played, event) => reports.push(played.report(event.at)))
  reports
}

// The rarest outcome is a needed signer, in about one history in 130. A change to the rules or the
// draws makes these seeds give other histories, and this many then miss one about once in 200.
const history_count = 700

// The tests that use these histories would still pass if they never got anywhere.
test "random histories reach every outcome that a report can show" {
  set_time_limit(120s)
  reports = List.filled_by(history_count, seed => random_reports(u64(seed))).join([])
  waiting = reports.flat_map(report => report.waiting)

  for status in Status.all { expect reports.any(report => report.status == status) }
  for state in StepState.all {
    expect reports.any(report => report.steps.any(each => each.state == state))
  }

  for reason in CancelReason.all {
    expect reports.any(report => report.cancellations.any(each => each.reason == reason))
  }

  // An event that's out of order fails the whole replay.
  for reason in Refusal.all.filter(each => each != :out_of_order) {
    expect reports.any(report => report.refused.any(each => each.reason == reason))
  }

  for reason in Arrival.all {
    expect waiting.any(each => each.trail.any(desk => desk.reason == reason))
  }

  expect reports.any(report => {
    report.purchase is some(asked) and report.signatures.any(each => each.amount < asked.amount)
  })

  expect waiting.any(each => each.is_overdue) and waiting.any(each => each.is_away)
  expect reports.any(report => report.rejection?.signer.on_behalf_of is not none)
  expect reports.any(report => {
    report.status == :approved
      and report.signatures.any(each => each.signer.on_behalf_of is not none)
  })
}
