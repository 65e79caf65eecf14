// The times and actions that all the tests share, and the company that a module's own tests use.
// These are its people's limits:
//
//   cleo 1,000,000
//   ├─ vera 100,000
//   │  └─ dan 10,000
//   │     ├─ mia 1,000
//   │     │  ├─ ravi, who makes the requests
//   │     │  └─ tess
//   │     └─ omar 1,000
//   └─ gil 5,000
//      ├─ sam
//      └─ lee
import time
import ./absences { Absence }
import ./chain { Chain }
import ./company { Category, Company, Person, PersonId, Policy }
import ./request { Action, Amendment, Decision, Request }
import ./steps { Amount, Purchase }

pub const company_json: Str = embed "../examples/company.json"
pub const offices_json: Str = embed "../examples/offices.json"

pub fn sample_policy() -> Policy {
  Policy {
    people: [
      Person { id: "cleo", limit: 1_000_000 },
      Person { id: "vera", manager: "cleo", limit: 100_000 },
      Person { id: "dan", manager: "vera", limit: 10_000 },
      Person { id: "mia", manager: "dan", limit: 1000 },
      Person { id: "ravi", manager: "mia" },
      Person { id: "tess", manager: "mia" },
      Person { id: "omar", manager: "dan", limit: 1000 },
      Person { id: "gil", manager: "cleo", limit: 5000 },
      Person { id: "sam", manager: "gil" },
      Person { id: "lee", manager: "gil" },
    ],
    categories: Map.of_pairs([
      ("office", []),
      ("software", ["sam", "lee"]),
      ("training", ["mia"]),
      ("tools", ["ravi", "dan"]),
    ]),
    timeout_hours: 48,
  }
}

pub fn sample_company() -> Company { Company(sample_policy()) }

pub fn chain_for(amount: Amount, category: Category) -> Chain {
  Chain(Frozen.of(sample_company()), "ravi", Purchase { amount, category })
}

pub fn hour(count: Int) -> Moment { Moment.epoch() + 1h * count }

// Reads a time such as 2026-03-02T09:00.
pub fn utc(text: Str) -> Moment { time.parse("{text}:00Z") else panic("{text} isn't a time") }

pub fn submit(amount: Amount, category: Category = "office") -> Action {
  :submit(Purchase { amount, category })
}

pub fn amount_to(amount: Amount) -> Action { :amend(Amendment { amount }) }

pub const approve: Action = :approve(Decision {})

pub fn approve_up_to(up_to: Amount) -> Action { :approve(Decision { up_to }) }

pub fn away(delegate: PersonId? = none, until: Moment? = none) -> Action {
  :away(Absence { delegate, until })
}

// Returns a request that ravi submitted at hour 0.
pub fn submitted(amount: Amount, category: Category) -> Request {
  var request = Request(Frozen.of(sample_company()), "ravi", hour(0))
  request.apply("ravi", submit(amount, category), hour(0))
  request
}

pub fn waits_on(request: Request) -> List<Text> {
  request.waiting().map(waiting => waiting.approver.person)
}
