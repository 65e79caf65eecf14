import ./fixtures { sample_company, sample_policy }

fn company_of(take people: List<Person>) -> Company {
  Company(Policy { people, categories: Map(), timeout_hours: 1 })
}

fn company_reviewed_by(take reviewers: List<PersonId>) -> Company {
  Company(Policy { ..sample_policy(), categories: Map.of_pairs([("art", reviewers)]) })
}

test "a reporting line runs from the nearest manager to the top" {
  expect sample_company().managers_above("ravi") == ["mia", "dan", "vera", "cleo"]
  expect sample_company().managers_above("cleo").is_empty()
}

test "a person can't be listed twice" {
  expect company_of([Person { id: "a" }, Person { id: "a" }]) fails :repeated_person("a")
}

test "a manager has to be listed" {
  expect company_of([Person { id: "a", manager: "b" }]) fails :unknown_manager("a", "b")
}

test "a reporting line can't go in a circle" {
  expect company_of([Person { id: "a", manager: "a" }]) fails :reporting_cycle("a")
  expect company_of([
    Person { id: "a", manager: "b" },
    Person { id: "b", manager: "c" },
    Person { id: "c", manager: "b" },
  ]) fails :reporting_cycle("b")
}

test "a reviewer has to be listed, and reviews a category once" {
  expect company_reviewed_by(["Sam"]) fails :unknown_reviewer("art", "Sam")
  expect company_reviewed_by(["sam", "lee", "sam"]) fails :repeated_reviewer("art", "sam")
}

test "a policy is read from JSON, and its numbers are checked" {
  text = `{"people":[{"id":"a","limit":10.50}],"categories":{"art":["a"]},"timeout_hours":2}`
  company = Company(json.decode_strict<Policy>(text))
  expect company.limit_of("a") == 10.50
  expect company.reviewers_of("art") == ["a"]
  expect company.timeout == 2h

  (good, bad) = each(("10.50", "-1"), ("10.50", "10.505"), (":2", ":0"), ("limit", "limits"))
  expect json.decode_strict<Policy>(text.replace(good, bad)) fails json.Error { .. }
}
