// Checks, after each event of a random history, what the library promises beyond its claims.
import random { Rng }
import ./absences { Absence }
import ./calendar { Calendar }
import ./company { Company, PersonId, Policy }
import ./desks { Waiting }
import ./fixtures { hour }
import ./history { Event, History, Report, replay }
import ./random_cases {
  amounts, categories, everyone, random_event, random_haggle, random_handover, random_policy,
  random_requester, random_trip, random_wait, weekdays, with_random_calendars,
}
import ./request { Action, Amendment, Decision, Refusal, Request, Verb }
import ./steps { Purchase, Step }

// Each history is tried in a company with no calendars, and in one that has some.
fn after_each_event(seed: u64, inspect: fn(Request, Moment)) {
  var rng = random.new(seed), now = 0
  var policy = random_policy(edit rng)
  if each(false, true) { policy = with_random_calendars(edit rng, policy, now) }
  company = Frozen.of(Company(policy))
  var request = Request(company, random_requester(edit rng), hour(0)) catch _ { panic("listed") }
  for _ in 0..40 {
    now += random_wait(edit rng)
    event = random_event(edit rng, request, now)

    // Many are meant to be refused.
    request.apply(event.by, event.action.value, event.at) catch _ {}
    inspect(request, hour(now))
  }
}

test "a pending request can always be finished, by asking whoever it waits on" (seed: u64) {
  after_each_event(seed, (request, now) => {
    if request.status() != :pending { return }

    var finished = copy request
    for index in 0..request.progress().count(each => each.state != :signed) {
      desks = finished.waiting()
      expect desks.size > 0
      waiting = desks[index % desks.size]
      finished.apply(waiting.approver.person, :approve(Decision { step: waiting.step }), now)
      expect finished.signatures().last()?.signer == waiting.approver
    }

    expect finished.status() == :approved
  })
}

fn expect_offered_if_accepted(
  request: Request,
  now: Moment,
  person: PersonId,
  verb: Verb,
  step: Step?,
) {
  action: Action = match verb {
    :submit => :submit(Purchase { amount: 1, category: "plain" })
    :amend => :amend(Amendment { amount: 1 })
    :withdraw => :withdraw
    :approve => :approve(Decision { step })
    :reject => :reject(Decision { step })
  }

  var trial = copy request, is_accepted = true
  trial.apply(person, action, now) catch _ { is_accepted = false }

  offers = request.open_actions()
    .count(open => (open.person, open.action, open.step) == (person, verb, step))
  expect offers == if is_accepted { 1 } else { 0 }
}

test "an action is offered exactly when it would be accepted" (seed: u64) {
  after_each_event(seed, (request, now) => {
    for person in everyone {
      for verb in [Verb.submit, Verb.amend, Verb.withdraw] {
        expect_offered_if_accepted(request, now, person, verb, none)
      }

      for progress in request.progress() {
        expect_offered_if_accepted(request, now, person, :approve, progress.step)
        expect_offered_if_accepted(request, now, person, :reject, progress.step)
      }
    }
  })
}

test "waiting changes no signature, and it doesn't matter how often anyone looks" (seed: u64) {
  after_each_event(seed, (request, now) => {
    var at_once = copy request, in_steps = copy request
    at_once.advance_to(now + 10h)
    for count in 1..=15 { in_steps.advance_to(now + 40m * count) }

    expect at_once.waiting() == in_steps.waiting()
    expect at_once.signatures() == request.signatures() and at_once.status() == request.status()
  })
}

test "asking for less never blocks a request, or undoes its approval" (seed: u64) {
  after_each_event(seed, (request, now) => {
    if request.status() is not :pending | :approved { return }

    for amount in amounts.filter(
      each => request.purchase() is some(asked) and each <= asked.amount
    ) {
      var lowered = copy request
      lowered.apply(request.requester, :amend(Amendment { amount }), now)
      expect lowered.status() == request.status() or lowered.status() == :approved
    }
  })
}

// Nobody is away here, so whoever had a step on their desk either signed it or let it run out.
test "nothing is approved until each reviewer has signed something, or let it go" (seed: u64) {
  var rng = random.new(seed), now = 0, had_a_say = Set<PersonId>()
  company = Frozen.of(Company(random_policy(edit rng)))
  var request = Request(company, random_requester(edit rng), hour(0))
  for _ in 0..40 {
    now += random_wait(edit rng)
    request.advance_to(hour(now))
    event = random_haggle(edit rng, request, now)
    for waiting in request.waiting() {
      if event.action.value is :approve(decision) and decision.step == waiting.step {
        had_a_say.extend(waiting.trail.map(desk => desk.person))
      }
    }

    request.apply(event.by, event.action.value, event.at)
    if request.status() != :approved { continue }
    for reviewer in company.reviewers_of("audited") {
      expect reviewer == request.requester or had_a_say.has(reviewer)
    }
  }
}

// Returns the same request as it would be if it were withdrawn, and this were submitted.
fn resubmitted(take request: Request, purchase: Purchase, now: Moment) -> Request {
  request.apply(request.requester, :withdraw, now)
  request.apply(request.requester, :submit(purchase), now)
  request
}

test "a change of category leaves a request just as a fresh submission would" (seed: u64) {
  after_each_event(seed, (request, now) => {
    if request.status() is not :pending | :blocked | :approved { return }

    asked = request.purchase() else panic("it's active")
    for category in categories.filter(each => each != asked.category) {
      var changed = copy request
      changed.apply(request.requester, :amend(Amendment { category }), now)
      fresh = resubmitted(request, Purchase { ..asked, category }, now)
      expect changed.waiting() == fresh.waiting() and changed.progress() == fresh.progress()
      expect changed.open_actions() == fresh.open_actions()
    }
  })
}

// Many are away, so that stand-ins sign. Every amount is tried after each event.
test "a request is blocked only if a fresh submission of that purchase would be" (seed: u64) {
  var rng = random.new(seed), now = 0
  company = Frozen.of(Company(random_policy(edit rng)))
  var request = Request(company, random_requester(edit rng), hour(0))
  for count in 0..40 {
    now += random_wait(edit rng)
    request.advance_to(hour(now))
    event = if count % 3 == 0 {
      random_trip(edit rng, now)
    } else {
      random_haggle(edit rng, request, now)
    }

    request.apply(event.by, event.action.value, event.at)
    asked = request.purchase() else continue
    for amount in amounts {
      var edited = copy request
      edited.apply(request.requester, :amend(Amendment { amount }), event.at)
      fresh = resubmitted(request, Purchase { ..asked, amount }, event.at)
      expect (edited.status() == :blocked) == (fresh.status() == :blocked)
    }
  }
}

// The reviewers are away, and each has a delegate. No time passes, so nobody lets a step run out.
fn expect_no_delegate_bypassed(edit rng: Rng) {
  company = Frozen.of(Company(random_policy(edit rng)))
  now = hour(0)
  var request = Request(company, random_requester(edit rng), now)
  for reviewer in company.reviewers_of("audited") {
    delegate = rng.choice(everyone.filter(each => each != reviewer))
    request.apply(reviewer, :away(Absence { delegate }), now)
  }

  for _ in 0..12 {
    event = random_haggle(edit rng, request, 0)
    request.apply(event.by, event.action.value, now)
    if request.status() != :approved { continue }

    signed = request.signatures() + request.cancellations.map(each => each.signature)
    purchase = request.purchase() else panic("it's approved")
    for waiting in resubmitted(request, purchase, now).waiting() {
      if waiting.step != :review(waiting.approver.principal()) { continue }
      expect signed.any(each => {
        each.signer.involves(waiting.approver.principal())
          or each.signer.involves(waiting.approver.person)
      })
    }
  }
}

test "haggling never gets around a reviewer or delegate whom a submission would ask" (seed: u64) {
  var rng = random.new(seed)
  for _ in 0..50 { expect_no_delegate_bypassed(edit rng) }
}

test "nor does it when stand-ins have signed both of a reviewer's steps" {
  var rng = random.new(3_490_761_175_531_618_183)
  for _ in 0..50 { expect_no_delegate_bypassed(edit rng) }
}

// Whether the report shows that the person has no other part in the request, and the limit for
// this.
fn is_free(company: Company, report: Report, person: PersonId, step: Step) -> Bool {
  person != report.requester
    and report.signatures.all(each => not each.signer.involves(person))
    and report.steps.all(each => each.step == step or each.owner != person)
    and (step is not :manager(named)
      or company.limit_of(person) >= company.limit_of(named)
      or (report.purchase is some(asked) and company.limit_of(person) >= asked.amount))
}

fn expect_none_neglected(company: Company, report: Report, absences: Map<PersonId, Absence>) {
  away = absences.filter((_, absence) => absence.until is not some(end) or report.as_of < end)
  for waiting in report.waiting {
    if report.as_of < waiting.due and not away.has(waiting.approver.person) { continue }
    for manager in company.managers_above(waiting.approver.principal()) {
      if manager == waiting.approver.person { continue }
      expect away.has(manager) or not is_free(company, report, manager, waiting.step)
    }
  }
}

// Steps only go past people when many are away, so every other event here is a coming or a going.
test "no step waits on someone who's late or away, if a manager above is free" (seed: u64) {
  var rng = random.new(seed), now = 0, absences = Map<PersonId, Absence>()
  company = Frozen.of(Company(random_policy(edit rng)))
  var history = History { requester: random_requester(edit rng), events: [] }
  var request = Request(company, history.requester, hour(0))
  for count in 0..60 {
    event = if count % 2 == 0 {
      random_event(edit rng, request, now)
    } else {
      random_trip(edit rng, now)
    }

    request.apply(event.by, event.action.value, event.at) catch _ { continue }
    history.events.push(event)
    if event.action.value is :away(absence) { absences[event.by] = absence }
    if event.action.value is :back { _ = absences.swap_remove(event.by) }

    now += random_wait(edit rng)
    for as_of in [event.at, hour(now)] {
      expect_none_neglected(company.value, replay(company, history, as_of), absences)
    }
  }
}

fn expect_same_deadlines(before: [Waiting], after: [Waiting]) {
  for earlier in before {
    for later in after.filter(each => each.step == earlier.step) {
      expect later.approver.person != earlier.approver.person or later.due == earlier.due
    }
  }
}

test "nobody gets more time for a step by sitting on it, or by standing in higher up" (seed: u64) {
  var rng = random.new(seed)
  company = Frozen.of(Company(random_policy(edit rng)))
  var request = Request(company, random_requester(edit rng), hour(0))
  purchase = Purchase { amount: 5, category: "checked" }
  request.apply(request.requester, :submit(purchase), hour(0))
  for now in 1..=30 {
    before = request.waiting()
    request.advance_to(hour(now))
    expect_same_deadlines(before, request.waiting())

    // A change at a desk that has had the step can bring that desk's own deadline into force.
    event = random_handover(edit rng, now)
    others = request.waiting().filter(each => each.trail.all(desk => desk.person != event.by))
    request.apply(event.by, event.action.value, event.at) catch Refusal.own_delegate {}
    expect_same_deadlines(others, request.waiting())
  }
}

// Working time starts and stops on the hour here.
fn hours_worked(company: Company, person: PersonId, from: Moment, to: Moment) -> Int {
  List
    .filled_by((to - from) / 1h, count => from + 1h * count)
    .count(at => company.schedule_of(person).off_until(at) is none)
}

// Whoever a step waits on may go away until its deadline, and leave it with a manager above them.
test "whoever lets a step run out gets it again only if no other manager could" (seed: u64) {
  var rng = random.new(seed), absences = Map<PersonId, Absence>()
  var policy = random_policy(edit rng)
  if each(false, true) { policy = with_random_calendars(edit rng, policy, 0) }
  company = Frozen.of(Company(policy))
  submission =
    Event(hour(0), random_requester(edit rng), :submit(Purchase { amount: 5, category: "checked" }))
  var history = History { requester: submission.by, events: [submission] }
  for now in 0..30 {
    before = replay(company, history, hour(now)).waiting
    if rng.choice(before) is some(waiting) and hour(now) < waiting.due {
      person = waiting.approver.principal()
      absences[person] = Absence {
        delegate: rng.choice(company.managers_above(person)),
        until: waiting.due,
      }

      history.events.push(Event(hour(now), person, :away(absences[person])))
    }

    expect_none_handed_back(company, history, absences, hour(now + 1))
  }
}

// Compares the report at this time with the one just before.
fn expect_none_handed_back(
  company: Frozen<Company>,
  history: History,
  absences: Map<PersonId, Absence>,
  now: Moment,
) {
  report = replay(company, history, now)
  for before in replay(company, history, now - 1us).waiting {
    after = report.waiting.first_where(each => each.step == before.step) else panic("it's unsigned")
    if now < before.due or after.trail == before.trail { continue }
    if after.approver.person != before.approver.person { continue }

    for manager in company.managers_above(after.approver.principal()) {
      is_away = absences.get(manager)?.until is some(end)
        and now < end
        and hours_worked(company.value, manager, now, end) > 0
      is_standing_in = before.trail.any(desk => absences.get(desk.person)?.delegate == manager)
      expect is_away or is_standing_in or not is_free(company.value, report, manager, after.step)
    }
  }
}

test "no step is overdue, or leaves a desk as overdue, before the full working time" (seed: u64) {
  after_each_event(seed, (request, now) => {
    company = request.company.value
    for waiting in request.waiting() {
      worked = hours_worked(company, waiting.approver.principal(), waiting.since, now)
      expect waiting.is_overdue == (1h * worked >= company.timeout)
      for index in 1..waiting.trail.size {
        (left, next) = (waiting.trail[index - 1], waiting.trail[index])
        expect next.reason != :overdue
          or 1h * hours_worked(company, left.person, left.since, next.since) >= company.timeout
      }
    }
  })
}

test "an absence that ends by someone's next working moment moves no step" (seed: u64) {
  var rng = random.new(seed)
  after_each_event(seed, (request, now) => {
    for index, person in everyone {
      start = request.company.schedule_of(person).off_until(now) else continue
      absence = Absence { delegate: everyone.get(index + 1), until: start - 20m * rng.below(3) }
      var absent = copy request, present = copy request
      absent.apply(person, :away(absence), now)
      present.apply(person, :back, now)
      for later in [now, start, start + 5h] {
        absent.advance_to(later)
        present.advance_to(later)
        expect absent.waiting() == present.waiting()
      }
    }
  })
}

test "working every hour of the week is the same as having no calendar" (seed: u64) {
  var rng = random.new(seed), now = 0
  policy = random_policy(edit rng)
  hours = Map<Text, List<Text>>.of(weekdays, weekday => (weekday, ["00:00-24:00"]))
  calendars = Map<Text, Calendar>.of_pairs([("all", Calendar { zone: "Asia/Kathmandu", hours })])
  plain = Frozen.of(Company(policy))
  tireless = Frozen.of(Company(Policy { ..policy, calendars, calendar: "all" }))
  var history = History { requester: random_requester(edit rng), events: [] }
  var request = Request(plain, history.requester, hour(0))
  for _ in 0..40 {
    event = random_event(edit rng, request, now)
    request.apply(event.by, event.action.value, event.at) catch _ {}
    history.events.push(event)
    now += random_wait(edit rng)
    expect replay(tireless, history, hour(now)) == replay(plain, history, hour(now))
  }
}
