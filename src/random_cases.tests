// Makes small companies and busy events, in which people's roles often collide. Everything
// happens on the hour.
import random { Rng }
import time
import ./absences { Absence }
import ./calendar { Calendar }
import ./company { Category, Person, PersonId, Policy }
import ./fixtures { hour }
import ./history { Event }
import ./request { Action, Amendment, Decision, Request }
import ./steps { Amount, Purchase, Step }

pub const everyone: List<PersonId> = ["a", "b", "c", "d", "e", "f", "g", "h"]
pub const categories: List<Category> = ["plain", "checked", "audited"]
pub const amounts: List<Amount> = [5, 10, 10.01, 20, 25, 30, 40.01]

fn pick<T: Copy + Owned>(edit rng: Rng, choices: [T]) -> T { choices[rng.below(choices.size)] }

// Now and then it's someone who isn't in the company.
fn random_name(edit rng: Rng) -> PersonId {
  if rng.below(12) == 0 { "A" } else { pick(edit rng, everyone) }
}

// Limits mostly grow toward the top, but not always. A third of the companies may have several
// heads, and people are listed in any order.
pub fn random_policy(edit rng: Rng) -> Policy {
  var people: List<Person> = [Person { id: everyone[0], limit: 40 }]
  is_divided = rng.below(3) == 0
  for index in 1..everyone.size {
    is_head = is_divided and rng.below(index + 1) == 0
    manager: PersonId? = if is_head { none } else { everyone[max(index - 1 - rng.below(3), 0)] }
    tens = if rng.below(4) == 0 { rng.below(5) } else { (everyone.size - index) / 2 }
    people.push(Person { id: everyone[index], manager, limit: Amount.units(1000) * tens })
  }

  rng.shuffle(edit people)

  var reviewers = Map<Category, List<PersonId>>()
  for count, category in categories {
    var shuffled = copy everyone
    rng.shuffle(edit shuffled)
    reviewers[category] = copy shuffled[..count]
  }

  Policy { people, categories: reviewers, timeout_hours: 1 + rng.below(6) }
}

pub const weekdays: List<Text> = ["mon", "tue", "wed", "thu", "fri", "sat", "sun"]

// A day or so before the clocks change in New York or in London, in spring or autumn 2026.
pub fn random_start(edit rng: Rng) -> Int {
  24 * pick(edit rng, [20_519, 20_540, 20_750, 20_757]) + rng.below(24)
}

// Short spans and short breaks, so that a history meets many. Its holidays are near hour `start`.
fn random_calendar(edit rng: Rng, start: Int) -> Calendar {
  var hours = Map<Text, List<Text>>()
  for weekday in weekdays {
    var spans = List<Text>(), from = rng.below(3)
    while from < 24 {
      to = min(from + 1 + rng.below(4), 24)
      spans.push("{from.zero_pad(2)}:00-{to.zero_pad(2)}:00")
      from = to + rng.below(7)
    }

    rng.shuffle(edit spans)
    if hours.is_empty() or rng.below(8) > 0 { hours[weekday] = spans }
  }

  Calendar {
    zone: pick(edit rng, ["America/New_York", "Europe/London", "Asia/Tokyo"]),
    hours,
    holidays: List.filled_by(rng.below(2), _ => "{time.date(hour(start + rng.below(96)))}"),
  }
}

// Some people have a calendar of their own, and some companies have none for the rest.
pub fn with_random_calendars(edit rng: Rng, take policy: Policy, start: Int) -> Policy {
  names: List<Text> = ["x", "y", "z"]
  for name in names { policy.calendars[name] = random_calendar(edit rng, start) }
  for edit person in policy.people { person.calendar = names.get(rng.below(6)) }
  policy.calendar = names.get(rng.below(4))
  policy
}

pub fn random_requester(edit rng: Rng) -> PersonId {
  pick(edit rng, if rng.below(8) == 0 { everyone[..] } else { everyone[5..] })
}

// Half of all decisions have a ceiling.
fn random_ceiling(edit rng: Rng, choices: [Amount]) -> Amount? {
  if rng.below(2) == 0 { none } else { pick(edit rng, choices) }
}

// Leans toward what the request offers, so that histories get far.
pub fn random_event(edit rng: Rng, request: Request, now: Int) -> Event {
  anyone = random_name(edit rng)
  offered = pick(edit rng, request.open_actions())
  category: Category = if rng.below(10) == 0 { "Plain" } else { pick(edit rng, categories) }
  purchase = Purchase { amount: pick(edit rng, amounts), category }
  delegate: PersonId? = if rng.below(3) == 0 { none } else { random_name(edit rng) }
  until: Moment? = if rng.below(3) == 0 { none } else { hour(now - 1 + rng.below(13)) }
  up_to = random_ceiling(edit rng, amounts)
  decision = Decision { step: offered.step, up_to }
  named = random_name(edit rng)
  step = pick(edit rng, [Step.manager(named), :review(named), :higher_limit])
  saw = pick(edit rng, [purchase, request.purchase() else purchase])

  (by, action): (PersonId, Action) = match rng.below(28) {
    _ if offered.action == :submit and rng.below(2) == 0 => (offered.person, :submit(purchase))
    0..=5 => (offered.person, :approve(decision))
    6..=8 => (anyone, :approve(Decision { up_to }))
    9 => (offered.person, :approve(Decision { saw, up_to }))
    10..=12 => (request.requester, :amend(Amendment { amount: purchase.amount }))
    13 => (offered.person, :amend(Amendment { category }))
    14 => (offered.person, if rng.below(2) == 0 { :reject(decision) } else { :withdraw })
    15..=17 => (offered.person, :away(Absence { delegate, until }))
    18..=20 => (anyone, :away(Absence { delegate, until }))
    21 => (offered.person, :submit(purchase))
    22 => (request.requester, :amend(Amendment { amount: purchase.amount, category }))
    23 => (offered.person, :approve(Decision { step }))
    24 => (offered.person, pick(edit rng, [Action.approve(Decision {}), :amend(Amendment {})]))
    25 => (anyone, :reject(pick(edit rng, [Decision { step }, Decision { saw }])))
    else => (anyone, :back)
  }

  Event(hour(now), by, action)
}

// Someone goes away with no delegate, or comes back.
pub fn random_trip(edit rng: Rng, now: Int) -> Event {
  until = hour(now + 1 + rng.below(12))
  action = pick(edit rng, [Action.back, :away(Absence {}), :away(Absence { until })])
  Event(hour(now), pick(edit rng, everyone), action)
}

// Someone goes away for good. Few people are named as delegates, so one often attends several
// desks.
pub fn random_handover(edit rng: Rng, now: Int) -> Event {
  delegate: PersonId? = if rng.below(4) == 0 { none } else { pick(edit rng, everyone[2..4]) }
  Event(hour(now), pick(edit rng, everyone), :away(Absence { delegate }))
}

// Someone who has a step goes away for a while. Their delegate is in the requester's line, and so
// is often needed for another.
pub fn random_delegation(edit rng: Rng, request: Request, now: Int) -> Event {
  owner =
    rng.choice(request.progress().filter_map(each => each.owner)) else pick(edit rng, everyone)
  delegate = rng.choice(request.company.managers_above(request.requester))
  Event(hour(now), owner, :away(Absence { delegate, until: hour(now + 1 + rng.below(24)) }))
}

// The requester changes the amount, or someone approves, so that signed steps come and go.
pub fn random_haggle(edit rng: Rng, request: Request, now: Int) -> Event {
  offered = pick(edit rng, request.open_actions())
  amount = pick(edit rng, amounts)
  asked = request.purchase()?.amount else amount
  up_to = random_ceiling(edit rng, amounts.filter(each => each >= asked))
  action: Action = match offered.action {
    :submit => :submit(Purchase { amount, category: "audited" })
    :amend | :withdraw => :amend(Amendment { amount })
    :approve | :reject => :approve(Decision { step: offered.step, up_to })
  }

  Event(hour(now), offered.person, action)
}

// How many hours pass before the next event.
pub fn random_wait(edit rng: Rng) -> Int { pick(edit rng, [0, 0, 0, 0, 1, 1, 2, 9]) }

test "some random companies have several heads" {
  heads = List.filled_by(20, seed => {
    var rng = random.new(u64(seed))
    random_policy(edit rng).people.count(person => person.manager is none)
  })

  expect heads.has(1) and heads.any(count => count > 1)
}
