// A company's reporting lines, signing limits, extra reviewers and working time.
import json { Json }
import ./calendar { Calendar, CalendarError }
import ./schedule { Schedule }

pub type Money = Decimal(2)
pub type Limit = Money where it >= 0, "can't be negative"
pub type Hours = Int where it >= 1

// Ids and categories are compared exactly. One that the company doesn't list is refused, so a
// second spelling can't pass for a second person, or for a category with no reviewers.
pub type PersonId = Text where not it.is_empty(), "can't be empty"
pub type Category = Text where not it.is_empty(), "can't be empty"

pub data Person {
  id: PersonId,
  manager: PersonId? = none,
  limit: Limit = 0,
  calendar: Text? = none,
}

// What a company supplies. `Company.new` checks it.
pub data Policy {
  people: List<Person>,
  categories: Map<Category, List<PersonId>>,  // Each category's extra reviewers.
  timeout_hours: Hours,  // How much working time a step has on one desk before it's overdue.
  calendars: Map<Text, Calendar> = Map(),
  calendar: Text? = none,  // The calendar of everyone who doesn't name their own.
}

pub Policy is Json

pub type PolicyError =
  | repeated_person(PersonId)
  | unknown_manager(person: PersonId, manager: PersonId)
  | reporting_cycle(PersonId)
  | unknown_reviewer(category: Category, reviewer: PersonId)
  | repeated_reviewer(category: Category, reviewer: PersonId)
  | bad_calendar(name: Text, problem: CalendarError)
  | unknown_calendar(name: Text, person: PersonId?)  // With no person, it's the company's.

pub fn PolicyError.message(self) -> Text {
  match self {
    :repeated_person(person) => "{person} is listed twice"
    :unknown_manager(person, manager) => "{person} reports to {manager}, who isn't listed"
    :reporting_cycle(person) => "the reporting line above {person} leads back to them"
    :unknown_reviewer(category, reviewer) =>
      "{category} is reviewed by {reviewer}, who isn't listed"
    :repeated_reviewer(category, reviewer) => "{category} is reviewed by {reviewer} twice"
    :bad_calendar(name, problem) => "calendar {name}: {problem.message()}"
    :unknown_calendar(name, person) =>
      "{person else "the company"} has the calendar {name}, which isn't listed"
  }
}

// A policy in which every name is known and every reporting line ends.
pub type Company {
  people: Map<PersonId, Person>,
  categories: Map<Category, List<PersonId>>,
  pub readonly timeout: Duration,
  schedules: Schedules,
  seniority: ProofOnly<List<PersonId>>,
}
  claim @timeout > 0s

  // Everyone can be listed after their manager, so no reporting line goes in a circle.
  claim is_top_down(@people, @seniority)
  claim every id, _ in @people { @seniority.has(id) }
  claim every _, reviewers in @categories {
    every reviewer in reviewers { @people.has(reviewer) }
  }

spec fn is_top_down(people: Map<PersonId, Person>, order: [PersonId]) -> Bool {
  every index, id in order {
    people.get(id) is some(person)
      and (person.manager is not some(manager) or order[..index].has(manager))
  }
}

pub fn Company.new(policy: Policy) -> Company fails PolicyError {
  // The company has the policy's people, with their limits and managers, and nobody else.
  claim if succeeds {
    every person in policy.people {
      result.has_person(person.id)
        and result.limit_of(person.id) == person.limit
        and result.manager_of(person.id) == person.manager
    }
  }

  claim if succeeds {
    every id: PersonId {
      policy.people.any(person => person.id == id)
        or (not result.has_person(id)
          and result.limit_of(id) == 0
          and result.manager_of(id) is none)
    }
  }

  // It has the policy's categories and no others, each with its reviewers, who are all listed.
  claim if succeeds {
    every category: Category {
      result.has_category(category) == policy.categories.has(category)
    }
  }

  claim if succeeds {
    every category, reviewers in policy.categories {
      result.reviewers_of(category) == reviewers
        and every reviewer in reviewers { result.has_person(reviewer) }
    }
  }

  claim if succeeds { result.timeout == 1h * policy.timeout_hours }

  // Someone with no calendar, in a company that has none for everyone, works round the clock.
  claim if succeeds and policy.calendar is none {
    every id: PersonId {
      result.schedule_of(id) is :round_the_clock
        or policy.people.any(person => person.id == id and person.calendar is not none)
    }
  }

  var people = Map<PersonId, Person>()
  for index, person in policy.people {
    invariant every listed in policy.people[..index] { people.get(listed.id) == listed }
    invariant every id, listed in people { listed.id == id and policy.people.has(listed) }

    if people.has(person.id) { fail PolicyError.repeated_person(person.id) }
    people[person.id] = person
  }

  seniority = check_reporting_lines(people)
  for category, reviewers in policy.categories { check_reviewers(people, category, reviewers) }

  Company {
    people,
    categories: policy.categories,
    timeout: 1h * policy.timeout_hours,
    schedules: read_schedules(policy),
    seniority,
  }
}

type Schedules { own: Map<PersonId, Frozen<Schedule>>, usual: Frozen<Schedule> }

fn read_schedules(policy: Policy) -> Schedules {
  claim if succeeds and policy.calendar is none { result.usual.value is :round_the_clock }
  claim if succeeds {
    every id, _ in result.own {
      policy.people.any(person => person.id == id and person.calendar is not none)
    }
  }

  var named = Map<Text, Frozen<Schedule>>()
  for name, calendar in policy.calendars {
    schedule = calendar.schedule() catch problem { fail PolicyError.bad_calendar(name, problem) }
    named[name] = Frozen.of(schedule)
  }

  usual = match policy.calendar {
    some(name) => named.get(name) else fail PolicyError.unknown_calendar(name, none)
    none => Frozen.of(Schedule.round_the_clock)
  }

  var own = Map<PersonId, Frozen<Schedule>>()
  for person in policy.people {
    name = person.calendar else continue
    own[person.id] = named.get(name) else fail PolicyError.unknown_calendar(name, person.id)
  }

  Schedules { own, usual }
}

// Returns an order in which everyone comes after their manager.
fn check_reporting_lines(people: Map<PersonId, Person>) -> ProofOnly<List<PersonId>> {
  proved require every id, person in people { person.id == id }
  claim if succeeds {
    is_top_down(people, result) and every id, _ in people { result.has(id) }
  }

  spec var order: [PersonId] = []

  // Each walk stops where an earlier one has been, so that everyone is visited once.
  var checked = Set<PersonId>()
  for _, first in people {
    // A walk ends at a head or at someone who's in the order already, so it's added in reverse.
    invariant is_top_down(people, order)
    invariant every id in checked { order.has(id) }

    var line = Set<PersonId>(), person = first
    spec var walked: [PersonId] = []
    while not checked.has(person.id) {
      invariant people.get(person.id) == person
      invariant every id in line { walked.has(id) }
      invariant (walked.last() else person.id) == first.id
      invariant every index, id in walked {
        people.get(id) is some(lower)
          and lower.manager == if index == 0 { person.id } else { walked[index - 1] }
      }

      if not line.add(person.id) { fail PolicyError.reporting_cycle(person.id) }
      spec walked = [person.id] + walked
      manager = person.manager else break
      person = people.get(manager) else fail PolicyError.unknown_manager(person.id, manager)
    }

    checked.add_all(line)
    spec order = order + walked
  }

  proof_only(order)
}

fn check_reviewers(people: Map<PersonId, Person>, category: Category, reviewers: [PersonId]) {
  claim if succeeds {
    every reviewer in reviewers { people.has(reviewer) }
  }

  var seen = Set<PersonId>()
  for reviewer in reviewers {
    if not people.has(reviewer) { fail PolicyError.unknown_reviewer(category, reviewer) }
    if not seen.add(reviewer) { fail PolicyError.repeated_reviewer(category, reviewer) }
  }
}

pub fn Company.has_person(self, person: PersonId) -> Bool { @people.has(person) }

pub fn Company.has_category(self, category: Category) -> Bool { @categories.has(category) }

// Someone who isn't in the company may sign for nothing.
pub fn Company.limit_of(self, person: PersonId) -> Limit { @people.get(person)?.limit else 0 }

pub fn Company.manager_of(self, person: PersonId) -> PersonId? { (try @people.get(person)).manager }

internal fn Company.schedule_of(self, person: PersonId) -> read Schedule {
  if @schedules.own.get(person) is some(own) { own.value } else { @schedules.usual.value }
}

pub fn Company.reviewers_of(self, category: Category) -> List<PersonId> {
  require @has_category(category)

  @categories[category]
}

// The person's manager, that manager's manager, and so on to the top.
pub spec fn Company.line_above(self, person: PersonId) -> [PersonId] {
  decreases @rank(person)
  claim every manager in result { @has_person(manager) }

  manager = @manager_of(person) else return []
  [manager] + @line_above(manager)
}

spec fn Company.rank(self, person: PersonId) -> Int {
  claim result >= 0
  claim if @manager_of(person) is some(manager) { (@seniority.find(manager) else 0) < result }

  @seniority.find(person) else 0
}

pub fn Company.managers_above(self, person: PersonId) -> List<PersonId> {
  claim terminates
  claim result == @line_above(person)
  claim result.first() == @manager_of(person)
  claim every index, manager in result { result.get(index + 1) == @manager_of(manager) }

  var managers = List<PersonId>(), next = @manager_of(person)
  while next is some(manager) {
    invariant next == @manager_of(managers.last() else person)
    invariant managers + @line_above(managers.last() else person) == @line_above(person)
    decreases @rank(managers.last() else person)

    managers.push(manager)
    next = @manager_of(manager)
  }

  managers
}

pub proof fn line_is_transitive(
  company: Company,
  lower: PersonId,
  middle: PersonId,
  upper: PersonId,
) {
  decreases company.rank(lower)
  claim if company.line_above(lower).has(middle) and company.line_above(middle).has(upper) {
    company.line_above(lower).has(upper)
  }

  if company.manager_of(lower) is some(manager) {
    line_is_transitive(company, manager, middle, upper)
  }
}

// Of two managers in a line, only the later one can be above the other.
pub proof fn line_goes_up(company: Company, person: PersonId) {
  spec line = company.line_above(person)

  claim every i, lower in line {
    every j, upper in line {
      if company.line_above(lower).has(upper) { i < j }
    }
  }

  prove every lower in line {
    every upper in company.line_above(lower) { company.rank(upper) < company.rank(lower) }
  } by {
    ranks_fall(company, lower)
  }
}

proof fn ranks_fall(company: Company, person: PersonId) {
  decreases company.rank(person)

  spec line = company.line_above(person)

  claim every manager in line { company.rank(manager) < company.rank(person) }
  claim every j in 0..line.size {
    every i in 0..j { company.rank(line[j]) < company.rank(line[i]) }
  }

  if company.manager_of(person) is some(manager) { ranks_fall(company, manager) }
}
