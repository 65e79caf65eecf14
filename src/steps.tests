import ./fixtures { sample_company }

fn steps_for(requester: PersonId, amount: Amount, category: Category) -> Text {
  steps = required_steps(sample_company(), requester, Purchase { amount, category })
  steps.map(step => "{step}").join(" ")
}

test "managers sign up to the first whose limit covers the amount" {
  expect steps_for("ravi", 0.01, "office") == "manager:mia"
  expect steps_for("ravi", 1000, "office") == "manager:mia"
  expect steps_for("ravi", 1000.01, "office") == "manager:mia manager:dan"
  expect steps_for("ravi", 50_000, "office") == "manager:mia manager:dan manager:vera"
}

test "the requester's own limit doesn't count" {
  expect steps_for("dan", 5, "office") == "manager:vera"
}

test "a category adds its reviewers" {
  expect steps_for("ravi", 5, "software") == "manager:mia review:sam review:lee"
}

test "an amount that no manager may sign for needs a step that nobody can fill" {
  expect steps_for("vera", 1_000_000.01, "office") == "manager:cleo higher-limit"
  expect steps_for("cleo", 5, "office") == "higher-limit"
}

test "a step's name reads back" (step: Step) { expect Step.read("{step}") == step }

test "other text isn't a step" {
  expect Step.read(each("", "mia", "manager", "manager:", "boss:mia", "higher-limit:x")) is none
}
