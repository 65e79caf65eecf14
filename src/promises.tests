// Checks, after each event of a random history, what the library promises beyond its claims.
import random
import ./absences { Absence }
import ./calendar { Calendar }
import ./company { Company, PersonId, Policy }
import ./desks { Waiting }
import ./fixtures { away, hour, submit }
import ./history { Event, Report, replay }
import ./random_cases { amounts, categories, everyone, random_haggle, random_handover, weekdays }
import ./random_runs { Run, hours_worked }
import ./request { Action, Amendment, Decision, Refusal, Request, Verb }
import ./steps { Purchase, Step }

// Each history is tried in a company with no calendars, and in one that has some.
fn after_each_event(seed: u64, inspect: fn(Request, Moment)) {
  var run = Run(random.new(seed), has_calendars: each(false, true))
  run.play(:anything, (played, event) => inspect(played.request, event.at))
}

test "a pending request can always be finished, by asking whoever it waits on" (seed: u64) {
  after_each_event(seed, (request, now) => {
    if request.status() != :pending { return }

    var finished = copy request
    for index in 0..request.progress().count(each => each.state != :signed) {
      desks = finished.waiting()
      expect desks.size > 0
      waiting = desks[index % desks.size]
      finished.apply(waiting.approver.person, :approve(Decision { step: waiting.step }), now)
      expect finished.signatures().last()?.signer == waiting.approver
    }

    expect finished.status() == :approved
  })
}

fn expect_offered_if_accepted(
  request: Request,
  now: Moment,
  person: PersonId,
  verb: Verb,
  step: Step?,
) {
  action: Action = match verb {
    :submit => :submit(Purchase { amount: 1, category: "plain" })
    :amend => :amend(Amendment { amount: 1 })
    :withdraw => :withdraw
    :approve => :approve(Decision { step })
    :reject => :reject(Decision { step })
  }

  var trial = copy request, is_accepted = true
  trial.apply(person, action, now) catch _ { is_accepted = false }

  offers = request.open_actions()
    .count(open => (open.person, open.action, open.step) == (person, verb, step))
  expect offers == if is_accepted { 1 } else { 0 }
}

test "an action is offered exactly when it would be accepted" (seed: u64) {
  after_each_event(seed, (request, now) => {
    for person in everyone {
      for verb in [Verb.submit, Verb.amend, Verb.withdraw] {
        expect_offered_if_accepted(request, now, person, verb, none)
      }

      for progress in request.progress() {
        expect_offered_if_accepted(request, now, person, :approve, progress.step)
        expect_offered_if_accepted(request, now, person, :reject, progress.step)
      }
    }
  })
}

test "waiting changes no signature, and it doesn't matter how often anyone looks" (seed: u64) {
  after_each_event(seed, (request, now) => {
    var at_once = copy request, in_steps = copy request
    at_once.advance_to(now + 10h)
    for count in 1..=15 { in_steps.advance_to(now + 40m * count) }

    expect at_once.waiting() == in_steps.waiting()
    expect at_once.signatures() == request.signatures() and at_once.status() == request.status()
  })
}

test "asking for less never blocks a request, or undoes its approval" (seed: u64) {
  after_each_event(seed, (request, now) => {
    if request.status() is not :pending | :approved { return }

    for amount in amounts.filter(
      each => request.purchase() is some(asked) and each <= asked.amount
    ) {
      var lowered = copy request
      lowered.apply(request.requester, :amend(Amendment { amount }), now)
      expect lowered.status() == request.status() or lowered.status() == :approved
    }
  })
}

// Nobody is away here, so whoever had a step on their desk either signed it or let it run out.
test "nothing is approved until each reviewer has signed something, or let it go" (seed: u64) {
  var run = Run(random.new(seed)), had_a_say = Set<PersonId>(), open_steps = List<Waiting>()
  run.play(:only_haggling, (played, event) => {
    for waiting in open_steps {
      if event.action.value is :approve(decision) and decision.step == waiting.step {
        had_a_say.extend(waiting.trail.map(desk => desk.person))
      }
    }

    open_steps = played.report(hour(played.now)).waiting
    request = played.request
    if request.status() != :approved { return }
    for reviewer in request.company.reviewers_of("audited") {
      expect reviewer == request.requester or had_a_say.has(reviewer)
    }
  })
}

// Returns the same request as it would be if it were withdrawn, and this were submitted.
fn resubmitted(take request: Request, purchase: Purchase, now: Moment) -> Request {
  request.apply(request.requester, :withdraw, now)
  request.apply(request.requester, :submit(purchase), now)
  request
}

test "a change of category leaves a request just as a fresh submission would" (seed: u64) {
  after_each_event(seed, (request, now) => {
    if request.status() is not :pending | :blocked | :approved { return }

    asked = request.purchase() else panic("it's active")
    for category in categories.filter(each => each != asked.category) {
      var changed = copy request
      changed.apply(request.requester, :amend(Amendment { category }), now)
      fresh = resubmitted(request, Purchase { ..asked, category }, now)
      expect changed.waiting() == fresh.waiting() and changed.progress() == fresh.progress()
      expect changed.open_actions() == fresh.open_actions()
    }
  })
}

// Many are away, so that stand-ins sign. Every amount is tried after each event.
test "a request is blocked only if a fresh submission of that purchase would be" (seed: u64) {
  var run = Run(random.new(seed))
  run.play(:haggling_and_trips, (played, event) => {
    request = played.request
    asked = request.purchase() else return
    for amount in amounts {
      var edited = copy request
      edited.apply(request.requester, :amend(Amendment { amount }), event.at)
      fresh = resubmitted(request, Purchase { ..asked, amount }, event.at)
      expect (edited.status() == :blocked) == (fresh.status() == :blocked)
    }
  })
}

// The reviewers are away, and each has a delegate. No time passes, so nobody lets a step run out.
fn expect_no_delegate_bypassed(edit run: Run) {
  now = hour(run.now)
  for reviewer in run.request.company.reviewers_of("audited") {
    delegate = run.rng.choice(everyone.filter(each => each != reviewer))
    run.add(Event(now, reviewer, away(delegate)))
  }

  for _ in 0..12 {
    event = random_haggle(edit run.rng, run.request, run.now)
    run.add(event)
    request = run.request
    if request.status() != :approved { continue }

    signed = request.signatures() + request.cancellations.map(each => each.signature)
    purchase = request.purchase() else panic("it's approved")
    for waiting in resubmitted(request, purchase, now).waiting() {
      if waiting.step != :review(waiting.approver.principal()) { continue }
      expect signed.any(each => {
        each.signer.involves(waiting.approver.principal())
          or each.signer.involves(waiting.approver.person)
      })
    }
  }
}

// Few histories get far enough, so each seed makes many.
fn expect_haggling_is_safe(seed: u64) {
  var run = Run(random.new(seed))
  for _ in 0..50 {
    expect_no_delegate_bypassed(edit run)
    run = Run(run.rng)
  }
}

test "haggling never gets around a reviewer or delegate whom a submission would ask" (seed: u64) {
  expect_haggling_is_safe(seed)
}

test "haggling doesn't get around a delegate when stand-ins sign both of a reviewer's steps" {
  expect_haggling_is_safe(3_490_761_175_531_618_183)
}

// Whether the report shows that the person has no other part in the request, and the limit for
// this.
fn is_free(company: Company, report: Report, person: PersonId, step: Step) -> Bool {
  person != report.requester
    and report.signatures.all(each => not each.signer.involves(person))
    and report.steps.all(each => each.step == step or each.owner != person)
    and (step is not :manager(named)
      or company.limit_of(person) >= company.limit_of(named)
      or (report.purchase is some(asked) and company.limit_of(person) >= asked.amount))
}

// The managers above the person whose desk it is, who are there and free to take the step.
fn free_managers(run: Run, report: Report, waiting: Waiting) -> List<PersonId> {
  company = run.request.company.value
  company.managers_above(waiting.approver.principal()).filter(manager => {
    not run.is_away(manager, report.as_of) and is_free(company, report, manager, waiting.step)
  })
}

fn expect_none_neglected(run: Run, now: Moment) {
  report = run.report(now)
  for waiting in report.waiting {
    if now < waiting.due and not run.is_away(waiting.approver.person, now) { continue }
    expect free_managers(run, report, waiting).all(manager => manager == waiting.approver.person)
  }
}

// Steps only go past people when many are away, so every other event here is a coming or a going.
test "no step waits on someone who's late or away, if a manager above is free" (seed: u64) {
  var run = Run(random.new(seed))
  run.play(:trips, event_count: 60, inspect: (played, event) => {
    expect_none_neglected(played, event.at)
    expect_none_neglected(played, hour(played.now))
  })
}

// Returns a run in which a small purchase with one review has just been submitted.
fn submitted_run(seed: u64, has_calendars: Bool = false) -> Run {
  var run = Run(random.new(seed), has_calendars)
  run.add(Event(hour(run.now), run.history.requester, submit(5, "checked")))
  run
}

fn expect_same_deadlines(before: [Waiting], after: [Waiting]) {
  for earlier in before {
    for later in after.filter(each => each.step == earlier.step) {
      expect later.approver.person != earlier.approver.person or later.due == earlier.due
    }
  }
}

test "nobody gets more time for a step by sitting on it, or by standing in higher up" (seed: u64) {
  var run = submitted_run(seed)
  for now in 1..=30 {
    before = run.request.waiting()
    run.request.advance_to(hour(now))
    expect_same_deadlines(before, run.request.waiting())

    // A change at a desk that has had the step can bring that desk's own deadline into force.
    event = random_handover(edit run.rng, now)
    others = run.request.waiting().filter(each => each.trail.all(desk => desk.person != event.by))
    run.add(event) catch Refusal.own_delegate {}
    expect_same_deadlines(others, run.request.waiting())
  }
}

// Compares the report at this time with the one just before.
fn expect_none_handed_back(run: Run, now: Moment) {
  report = run.report(now)
  for before in run.report(now - 1us).waiting {
    after = report.waiting.first_where(each => each.step == before.step) else panic("it's unsigned")
    if now < before.due or after.trail == before.trail { continue }
    if after.approver.person != before.approver.person { continue }

    delegates = before.trail.filter_map(desk => run.absences.get(desk.person)?.delegate)
    expect free_managers(run, report, after).all(manager => delegates.has(manager))
  }
}

// Whoever a step waits on may go away until its deadline, and leave it with a manager above them.
test "whoever lets a step run out gets it again only if no other manager could" (seed: u64) {
  var run = submitted_run(seed, has_calendars: each(false, true))
  for now in run.now..run.now + 30 {
    open_steps = run.report(hour(now)).waiting
    if run.rng.choice(open_steps) is some(waiting) and hour(now) < waiting.due {
      person = waiting.approver.principal()
      delegate = run.rng.choice(run.request.company.managers_above(person))
      run.add(Event(hour(now), person, away(delegate, until: waiting.due)))
    }

    expect_none_handed_back(run, hour(now + 1))
  }
}

test "no step is overdue, or leaves a desk as overdue, before the full working time" (seed: u64) {
  after_each_event(seed, (request, now) => {
    company = request.company.value
    for waiting in request.waiting() {
      worked = hours_worked(company, waiting.approver.principal(), waiting.since, now)
      expect waiting.is_overdue == (1h * worked >= company.timeout)
      for index in 1..waiting.trail.size {
        (left, next) = (waiting.trail[index - 1], waiting.trail[index])
        expect next.reason != :overdue
          or 1h * hours_worked(company, left.person, left.since, next.since) >= company.timeout
      }
    }
  })
}

test "an absence that ends by someone's next working moment moves no step" (seed: u64) {
  var rng = random.new(seed)
  after_each_event(seed, (request, now) => {
    for index, person in everyone {
      start = request.company.schedule_of(person).off_until(now) else continue
      absence = Absence { delegate: everyone.get(index + 1), until: start - 20m * rng.below(3) }
      var absent = copy request, present = copy request
      absent.apply(person, :away(absence), now)
      present.apply(person, :back, now)
      for later in [now, start, start + 5h] {
        absent.advance_to(later)
        present.advance_to(later)
        expect absent.waiting() == present.waiting()
      }
    }
  })
}

test "working every hour of the week is the same as having no calendar" (seed: u64) {
  var run = Run(random.new(seed))
  hours = Map<Text, List<Text>>.of(weekdays, weekday => (weekday, ["00:00-24:00"]))
  calendars = Map<Text, Calendar>.of_pairs([("all", Calendar { zone: "Asia/Kathmandu", hours })])
  tireless = Frozen.of(Company(Policy { ..run.policy, calendars, calendar: "all" }))
  run.play(:anything, (played, _) => {
    now = hour(played.now)
    expect replay(tireless, played.history, now) == played.report(now)
  })
}
