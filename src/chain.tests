import ./company { Category }
import ./fixtures { chain_for, sample_policy }

fn Chain.sign_as(edit self, person: PersonId, step: Step) {
  expect @allows(Signer { person }, step)
  @sign(step, Signer { person }, Moment.epoch())
}

test "managers sign one after another, while the reviews run beside them" {
  var chain = chain_for(5000, "software")
  expect chain.open_steps() == [:manager("mia"), :review("sam"), :review("lee")]

  chain.sign_as("lee", :review("lee"))
  chain.sign_as("mia", :manager("mia"))
  expect chain.open_steps() == [:manager("dan"), :review("sam")]

  chain.sign_as("dan", :manager("dan"))
  expect not chain.is_complete()

  chain.sign_as("sam", :review("sam"))
  expect chain.is_complete() and chain.open_steps().is_empty()
}

test "the requester can't sign in any capacity" {
  signer = each(
    Signer { person: "ravi" },
    Signer { person: "ravi", on_behalf_of: "mia" },
    Signer { person: "tess", on_behalf_of: "ravi" },
  )
  expect not chain_for(5, "tools").allows(signer, :review("ravi"))
}

test "a delegate's signature uses up both them and the person they stand for" {
  var chain = chain_for(5, "software")
  chain.sign(:review("sam"), Signer { person: "tess", on_behalf_of: "gil" }, Moment.epoch())

  used: PersonId = each("tess", "gil")
  expect not chain.allows(Signer { person: used }, :review("lee"))
  expect not chain.allows(Signer { person: "omar", on_behalf_of: used }, :review("lee"))
  expect chain.allows(Signer { person: "omar", on_behalf_of: "lee" }, :review("lee"))
}

test "a manager's step needs their limit or one that covers the amount, which a delegate borrows" {
  for_gil = each(Signer { person: "gil" }, Signer { person: "cleo", on_behalf_of: "gil" })
  expect chain_for(5000, "office").allows(for_gil, :manager("dan"))

  chain = chain_for(5000.01, "office")
  expect not chain.allows(for_gil, :manager("dan"))
  expect chain.allows(Signer { person: "omar" }, :manager("mia"))
  expect chain.allows(Signer { person: "vera" }, :manager("dan"))
  expect chain.allows(Signer { person: "tess", on_behalf_of: "dan" }, :manager("dan"))
}

test "a step can't be signed twice, or if it isn't required, or if it's beyond every limit" {
  var chain = chain_for(5, "office")
  chain.sign_as("mia", :manager("mia"))
  expect not chain.allows(Signer { person: "dan" }, :manager("mia"))
  expect not chain.allows(Signer { person: "dan" }, :manager("dan"))
  expect not chain_for(2_000_000, "office").allows(Signer { person: "cleo" }, :higher_limit)
}

fn Chain.edit_to(edit self, amount: Amount, category: Category) -> List<(Text, CancelReason)> {
  cancellations = @set_purchase(Purchase { amount, category }, Moment.epoch())
  cancellations.map(each => (each.signature.signer.person, each.reason))
}

fn signed_by_mia_and_dan() -> Chain {
  var chain = chain_for(5000, "office")
  chain.sign_as("mia", :manager("mia"))
  chain.sign_as("dan", :manager("dan"))
  chain
}

test "raising the amount by a cent cancels the signatures, and lowering it doesn't restore them" {
  var chain = signed_by_mia_and_dan()
  expect chain.edit_to(5000.01, "office") == [("mia", :amount_raised), ("dan", :amount_raised)]
  expect chain.edit_to(5000, "office").is_empty()
  expect chain.signatures.is_empty()
}

test "the amount can go down, and back up to what was signed for" {
  var chain = signed_by_mia_and_dan()
  expect chain.edit_to(2000, "office").is_empty()
  expect chain.edit_to(5000, "office").is_empty()
  expect chain.is_complete()
}

test "a raise cancels only the signatures that were given for less" {
  var chain = chain_for(5000, "office")
  chain.sign_as("mia", :manager("mia"))
  _ = chain.edit_to(2000, "office")
  chain.sign_as("dan", :manager("dan"))

  expect chain.edit_to(3000, "office") == [("dan", :amount_raised)]
  expect chain.open_steps() == [:manager("dan")]
}

test "a signature goes with its step" {
  var chain = signed_by_mia_and_dan()
  expect chain.edit_to(1000, "office") == [("dan", :step_dropped)]
  expect chain.is_complete()
}

test "another category cancels every signature" {
  var chain = signed_by_mia_and_dan()
  expect chain.edit_to(5000, "software") == [("mia", :category_changed), ("dan", :category_changed)]
}

test "a change of category comes before a reviewer's being free, as a reason" {
  var chain = chain_for(5000, "tools")
  chain.sign_as("vera", :review("dan"))
  expect chain.edit_to(900, "office") == [("vera", :category_changed)]
}

test "a stand-in's review stays if someone else signed the reviewer's dropped step" {
  var chain = chain_for(5000, "tools")
  chain.sign_as("vera", :review("dan"))
  chain.sign_as("mia", :manager("mia"))
  chain.sign_as("cleo", :manager("dan"))
  expect chain.edit_to(900, "tools") == [("cleo", :step_dropped)]
}

test "a review stays if the reviewer is part of a signature that's still valid" {
  var chain = chain_for(5000, "tools")
  signer = each(
    Signer { person: "dan" },
    Signer { person: "dan", on_behalf_of: "cleo" },
    Signer { person: "tess", on_behalf_of: "dan" },
  )
  chain.sign(each(Step.review("ravi"), :review("dan")), signer, Moment.epoch())
  if not chain.is_signed(:review("dan")) { chain.sign_as("vera", :review("dan")) }
  expect chain.edit_to(900, "tools").is_empty()
}

fn reviewed_by_two_managers() -> Chain {
  var policy = sample_policy()
  policy.categories["travel"] = ["dan", "vera"]
  Chain(Frozen.of(Company(policy)), "ravi", Purchase { amount: 50_000, category: "travel" })
}

test "a stand-in whose signature is cancelled gets their own review back too" {
  var chain = reviewed_by_two_managers()
  chain.sign_as("cleo", :review("vera"))
  chain.sign_as("vera", :review("dan"))
  expect chain.edit_to(900, "travel") == [("cleo", :reviewer_free), ("vera", :reviewer_free)]
}

test "two reviewers who signed each other's reviews both keep their signatures" {
  var chain = reviewed_by_two_managers()
  chain.sign(:review("vera"), Signer { person: "dan", on_behalf_of: "cleo" }, Moment.epoch())
  chain.sign_as("vera", :review("dan"))
  expect chain.edit_to(900, "travel").is_empty()
}
