import ./fixtures { hour, sample_company, sample_policy }

fn company_of(take people: List<Person>) -> Company {
  Company(Policy { people, categories: Map(), timeout_hours: 1 })
}

fn company_reviewed_by(take reviewers: List<PersonId>) -> Company {
  Company(Policy { ..sample_policy(), categories: Map.of_pairs([("art", reviewers)]) })
}

test "a reporting line runs from the nearest manager to the top" {
  expect sample_company().managers_above("ravi") == ["mia", "dan", "vera", "cleo"]
  expect sample_company().managers_above("cleo").is_empty()
}

test "a person can't be listed twice" {
  expect company_of([Person { id: "a" }, Person { id: "a" }]) fails :repeated_person("a")
}

test "a manager has to be listed" {
  expect company_of([Person { id: "a", manager: "b" }]) fails :unknown_manager("a", "b")
}

test "a reporting line can't go in a circle" {
  expect company_of([Person { id: "a", manager: "a" }]) fails :reporting_cycle("a")
  expect company_of([
    Person { id: "a", manager: "b" },
    Person { id: "b", manager: "c" },
    Person { id: "c", manager: "b" },
  ]) fails :reporting_cycle("b")
}

test "a reviewer has to be listed, and reviews a category once" {
  expect company_reviewed_by(["Sam"]) fails :unknown_reviewer("art", "Sam")
  expect company_reviewed_by(["sam", "lee", "sam"]) fails :repeated_reviewer("art", "sam")
}

test "a policy is read from JSON, and its numbers are checked" {
  text = `{"people":[{"id":"a","limit":10.50}],"categories":{"art":["a"]},"timeout_hours":2}`
  company = Company(json.decode_strict<Policy>(text))
  expect company.limit_of("a") == 10.50
  expect company.reviewers_of("art") == ["a"]
  expect company.timeout == 2h

  (good, bad) = each(("10.50", "-1"), ("10.50", "10.505"), (":2", ":0"), ("limit", "limits"))
  expect json.decode_strict<Policy>(text.replace(good, bad)) fails json.Error { .. }
}

// Each calendar is named after the hour at which it starts on Thursdays, such as the first of 1970.
fn company_on(usual: Text?, own: Text?) -> Company {
  calendars = Map<Text, Calendar>.of(["08", "09"], name => {
    (name, Calendar { zone: "UTC", hours: Map.of_pairs([("thu", ["{name}:00-17:00"])]) })
  })

  people: List<Person> = [Person { id: "a", calendar: own }, Person { id: "b" }]
  Company(Policy { people, categories: Map(), timeout_hours: 1, calendars, calendar: usual })
}

test "a person works by their own calendar, or else the company's, or else round the clock" {
  expect company_on("08", "09").schedule_of("a").off_until(hour(0)) == hour(9)
  expect company_on("08", "09").schedule_of("b").off_until(hour(0)) == hour(8)
  expect company_on(none, "09").schedule_of("b") is :round_the_clock
}

test "a calendar has to be listed" {
  expect company_on("07", "09") fails :unknown_calendar("07", none)
  expect company_on("08", "9") fails :unknown_calendar("9", some("a"))
}

test "a calendar is checked even if nobody uses it" {
  calendars = Map<Text, Calendar>.of_pairs([("spare", Calendar { zone: "UTC", hours: Map() })])
  expect Company(Policy { ..sample_policy(), calendars }) fails :bad_calendar("spare", :no_spans)
}

fn has_mistake(policy: Policy, mistake: PolicyError) -> Bool {
  ids = policy.people.map(person => person.id)
  match mistake {
    :repeated_person(id) => ids.count(each => each == id) > 1
    :unknown_manager(id, manager) =>
      not ids.has(manager) and policy.people.any(each => each.id == id and each.manager == manager)
    :reporting_cycle(id) => reports_to(policy, id, id, ids.size)
    :unknown_reviewer(category, id) => policy.categories[category].has(id) and not ids.has(id)
    :repeated_reviewer(category, id) => policy.categories[category].count(each => each == id) > 1
    :bad_calendar(_, _) | :unknown_calendar(_, _) => false  // These policies name no calendars.
  }
}

fn reports_to(policy: Policy, id: PersonId, upper: PersonId, levels: Int) -> Bool {
  manager = policy.people.first_where(person => person.id == id)?.manager else return false
  levels > 0 and (manager == upper or reports_to(policy, manager, upper, levels - 1))
}

// This tries every way for three people to report to each other, or to someone who isn't listed.
test "a policy is refused exactly when it has a mistake, and for one that it has" {
  ids: List<PersonId> = ["a", "b", "c", "d"]
  listed: List<PersonId> = ["a", "b", each("c", "a")]
  people = listed.map(id => Person { id, manager: ids.get(each(0..5)) })
  reviewers: List<PersonId> = ["a", each("a", "b", "d")]
  categories = Map<Category, List<PersonId>>.of_pairs([("office", []), ("art", reviewers)])
  policy = Policy { people, categories, timeout_hours: 1 }

  _ = Company(policy) catch mistake {
    expect has_mistake(policy, mistake)
    return
  }

  for id in ids {
    expect not has_mistake(policy, :repeated_person(id))
    expect not has_mistake(policy, :reporting_cycle(id))
    expect not has_mistake(policy, :unknown_reviewer("art", id))
    expect not has_mistake(policy, :repeated_reviewer("art", id))
    expect not ids.any(manager => has_mistake(policy, :unknown_manager(id, manager)))
  }
}
