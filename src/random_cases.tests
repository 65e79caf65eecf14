// Makes small companies and busy histories, in which people's roles often collide. Everything
// happens on the hour.
import random { Rng }
import ./absences { Absence }
import ./company { Category, Person, PersonId, Policy }
import ./fixtures { hour }
import ./history { Event }
import ./request { Action, Amendment, Decision, Request }
import ./steps { Amount, Purchase }

pub const everyone: List<PersonId> = ["a", "b", "c", "d", "e", "f", "g", "h"]
const categories: List<Category> = ["plain", "checked", "audited"]
pub const amounts: List<Amount> = [5, 10, 10.01, 20, 25, 30, 40.01]

fn pick<T: Copy + Owned>(edit rng: Rng, choices: [T]) -> T { choices[rng.below(choices.size)] }

// Limits mostly grow toward the top, but not always.
pub fn random_policy(edit rng: Rng) -> Policy {
  var people: List<Person> = [Person { id: everyone[0], limit: 40 }]
  for index in 1..everyone.size {
    manager = everyone[max(index - 1 - rng.below(3), 0)]
    tens = if rng.below(4) == 0 { rng.below(5) } else { (everyone.size - index) / 2 }
    people.push(Person { id: everyone[index], manager, limit: Amount.units(1000) * tens })
  }

  var reviewers = Map<Category, List<PersonId>>()
  for count, category in categories {
    var shuffled = copy everyone
    rng.shuffle(edit shuffled)
    reviewers[category] = copy shuffled[..count]
  }

  Policy { people, categories: reviewers, timeout_hours: 1 + rng.below(6) }
}

pub fn random_requester(edit rng: Rng) -> PersonId {
  pick(edit rng, if rng.below(8) == 0 { everyone[..] } else { everyone[5..] })
}

// Leans toward what the request offers, so that histories get far.
pub fn random_event(edit rng: Rng, request: Request, now: Int) -> Event {
  anyone = pick(edit rng, everyone)
  offered = pick(edit rng, request.open_actions())
  purchase = Purchase { amount: pick(edit rng, amounts), category: pick(edit rng, categories) }
  delegate: PersonId? = if rng.below(3) == 0 { none } else { pick(edit rng, everyone) }
  until: Moment? = if rng.below(3) == 0 { none } else { hour(now + rng.below(12)) }
  decision = Decision { step: offered.step }

  (by, action): (PersonId, Action) = match rng.below(24) {
    _ if offered.action == :submit and rng.below(2) == 0 => (offered.person, :submit(purchase))
    0..=5 => (offered.person, :approve(decision))
    6..=8 => (anyone, :approve(Decision {}))
    9 => (offered.person, :approve(Decision { saw: purchase }))
    10..=12 => (request.requester, :amend(Amendment { amount: purchase.amount }))
    13 => (offered.person, :amend(Amendment { category: purchase.category }))
    14 => (offered.person, if rng.below(2) == 0 { :reject(decision) } else { :withdraw })
    15..=17 => (offered.person, :away(Absence { delegate, until }))
    18..=20 => (anyone, :away(Absence { delegate, until }))
    21 => (offered.person, :submit(purchase))
    else => (anyone, :back)
  }

  Event(hour(now), by, action)
}

// How many hours pass before the next event.
pub fn random_wait(edit rng: Rng) -> Int { pick(edit rng, [0, 0, 0, 0, 1, 1, 2, 9]) }
