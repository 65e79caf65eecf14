// Checks, after each event of a random history, what the library promises beyond its claims.
import random
import ./company { Company, PersonId }
import ./fixtures { hour }
import ./random_cases {
  amounts, everyone, random_event, random_policy, random_requester, random_wait,
}
import ./request { Action, Amendment, Decision, Request, Verb }
import ./steps { Purchase, Step }

fn after_each_event(seed: u64, inspect: fn(Request, Moment)) {
  var rng = random.new(seed), now = 0
  company = Frozen.of(Company(random_policy(edit rng)))
  var request = Request(company, random_requester(edit rng), hour(0)) catch _ { panic("listed") }
  for _ in 0..40 {
    now += random_wait(edit rng)
    event = random_event(edit rng, request, now)

    // Many are meant to be refused.
    request.apply(event.by, event.action.value, event.at) catch _ {}
    inspect(request, hour(now))
  }
}

test "a pending request can always be finished, by asking whoever it waits on" (seed: u64) {
  after_each_event(seed, (request, now) => {
    if request.status() != :pending { return }

    var finished = copy request
    for index in 0..request.progress().count(each => each.state != :signed) {
      desks = finished.waiting()
      expect desks.size > 0
      waiting = desks[index % desks.size]
      finished.apply(waiting.approver.person, :approve(Decision { step: waiting.step }), now)
      expect finished.signatures().last()?.signer == waiting.approver
    }

    expect finished.status() == :approved
  })
}

fn expect_offered_if_accepted(
  request: Request,
  now: Moment,
  person: PersonId,
  verb: Verb,
  step: Step?,
) {
  action: Action = match verb {
    :submit => :submit(Purchase { amount: 1, category: "plain" })
    :amend => :amend(Amendment { amount: 1 })
    :withdraw => :withdraw
    :approve => :approve(Decision { step })
    :reject => :reject(Decision { step })
  }

  var trial = copy request, is_accepted = true
  trial.apply(person, action, now) catch _ { is_accepted = false }

  offers = request.open_actions()
    .count(open => (open.person, open.action, open.step) == (person, verb, step))
  expect offers == if is_accepted { 1 } else { 0 }
}

test "an action is offered exactly when it would be accepted" (seed: u64) {
  after_each_event(seed, (request, now) => {
    for person in everyone {
      for verb in [Verb.submit, Verb.amend, Verb.withdraw] {
        expect_offered_if_accepted(request, now, person, verb, none)
      }

      for progress in request.progress() {
        expect_offered_if_accepted(request, now, person, :approve, progress.step)
        expect_offered_if_accepted(request, now, person, :reject, progress.step)
      }
    }
  })
}

test "waiting changes no signature, and it doesn't matter how often anyone looks" (seed: u64) {
  after_each_event(seed, (request, now) => {
    var at_once = copy request, in_steps = copy request
    at_once.advance_to(now + 10h)
    for count in 1..=15 { in_steps.advance_to(now + 40m * count) }

    expect at_once.waiting() == in_steps.waiting()
    expect at_once.signatures() == request.signatures() and at_once.status() == request.status()
  })
}

test "asking for less never blocks a request, or undoes its approval" (seed: u64) {
  after_each_event(seed, (request, now) => {
    if request.status() is not :pending | :approved { return }

    for amount in amounts.filter(
      each => request.purchase() is some(asked) and each <= asked.amount
    ) {
      var lowered = copy request
      lowered.apply(request.requester, :amend(Amendment { amount }), now)
      expect lowered.status() == request.status() or lowered.status() == :approved
    }
  })
}
