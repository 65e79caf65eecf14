// Works out which approvals a purchase needs.
import json { Json }
import ./company { Category, Company, Money, PersonId, line_goes_up, line_is_transitive }

pub type Amount = Money where it > 0, "must be more than 0"
pub data Purchase { amount: Amount, category: Category }
pub Purchase is Json

pub spec fn Purchase.asks_no_more_than(self, other: Purchase) -> Bool {
  @category == other.category and @amount <= other.amount
}

// A step is named after the person that the policy calls for, even if someone else fills it.
pub type Step =
  | manager(PersonId)
  | review(PersonId)
  | higher_limit  // No manager above the requester may sign for this much, so nobody can fill it.

pub fn Step.person(self) -> PersonId? {
  match self {
    :manager(person) | :review(person) => person
    :higher_limit => none
  }
}

// Whether this is the person that the step is named after, or a manager above them.
pub spec fn is_in_line(company: Company, person: PersonId, step: Step) -> Bool {
  match step {
    :manager(named) | :review(named) => person == named or company.line_above(named).has(person)
    :higher_limit => false
  }
}

// Returns the person that the step is named after, and then the managers above them.
pub fn Step.line(self, company: Company) -> List<PersonId> {
  claim every person: PersonId { result.has(person) == is_in_line(company, person, self) }

  named = @person() else return []
  [named] + company.managers_above(named)
}

pub proof fn stays_in_line(company: Company, lower: PersonId, upper: PersonId, step: Step) {
  require is_in_line(company, lower, step) and company.line_above(lower).has(upper)
  claim is_in_line(company, upper, step)

  if step.person() is some(named) { line_is_transitive(company, named, lower, upper) }
}

pub Step is Shown {
  fn text(self) -> Text {
    match self {
      :manager(person) => "manager:{person}"
      :review(person) => "review:{person}"
      :higher_limit => "higher-limit"
    }
  }
}

pub Step is FromText {
  misfit = "must be a step, such as manager:mia or review:sam"

  fn read(text: Str) -> Step? {
    match text.cut(':') {
      ("manager", some(person)) => :manager(try PersonId.of(person))
      ("review", some(person)) => :review(try PersonId.of(person))
      ("higher-limit", none) => :higher_limit
      else => none
    }
  }
}

// Returns the managers' steps in the order that they're signed, and then the reviews.
pub fn required_steps(company: Company, requester: PersonId, purchase: Purchase) -> List<Step> {
  require company.has_category(purchase.category)

  spec managers = company.line_above(requester)

  // Each of the category's reviewers has a step.
  claim every reviewer in company.reviewers_of(purchase.category) { result.has(:review(reviewer)) }

  // So has each manager, up to the first whose limit covers the amount.
  claim every index, manager in managers {
    if managers[..index].all(lower => company.limit_of(lower) < purchase.amount) {
      result.get(index) == :manager(manager)
    }
  }

  // There are no others, except for one that nobody can fill, if no manager's limit is enough.
  claim every step in result {
    match step {
      :review(reviewer) => company.reviewers_of(purchase.category).has(reviewer)
      :manager(manager) => any index, each in managers {
        each == manager
          and managers[..index].all(lower => company.limit_of(lower) < purchase.amount)
      }
      :higher_limit => managers.all(manager => company.limit_of(manager) < purchase.amount)
    }
  }

  // A manager's step comes after those of the managers below them.
  claim is_in_order(company, requester, result)

  // Every purchase has a step that answers for its whole amount.
  claim any step in result { answers_for(company, step, purchase.amount) }

  proof line_goes_up(company, requester)
  reviews = company.reviewers_of(purchase.category).map(reviewer => Step.review(reviewer))
  manager_steps(company, requester, purchase.amount) + reviews
}

pub proof fn less_needs_no_more(
  company: Company,
  requester: PersonId,
  more: Purchase,
  less: Purchase,
) {
  require company.has_category(more.category)
  require less.asks_no_more_than(more)
  claim every step in required_steps(company, requester, less) {
    required_steps(company, requester, more).has(step)
  }
}

// Whether this is one of the requester's managers who has to sign before the step can be.
pub spec fn signs_before(
  company: Company,
  requester: PersonId,
  lower: PersonId,
  step: Step,
) -> Bool {
  step is :manager(upper)
    and company.line_above(requester).has(lower)
    and company.line_above(lower).has(upper)
}

pub spec fn is_in_order(company: Company, requester: PersonId, steps: [Step]) -> Bool {
  every index, step in steps {
    every lower in company.line_above(requester) {
      if signs_before(company, requester, lower, step) { steps[..index].has(:manager(lower)) }
    }
  }
}

pub spec fn answers_for(company: Company, step: Step, amount: Amount) -> Bool {
  step is :higher_limit or (step is :manager(manager) and company.limit_of(manager) >= amount)
}

// Whether even the smallest amount needs this manager.
pub fn is_always_needed(company: Company, requester: PersonId, manager: PersonId) -> Bool {
  manager_steps(company, requester, Amount.units(1)).has(:manager(manager))
}

fn manager_steps(company: Company, requester: PersonId, amount: Amount) -> List<Step> {
  managers = company.managers_above(requester)
  steps = managers.map(manager => Step.manager(manager))
  match managers.find_where(manager => company.limit_of(manager) >= amount) {
    some(last) => copy steps[..last + 1]
    none => steps + [Step.higher_limit]
  }
}
