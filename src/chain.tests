import ./company { Category }
import ./fixtures { sample_company }

fn chain_for(amount: Amount, category: Category) -> Chain {
  Chain(Frozen.of(sample_company()), "ravi", Purchase { amount, category })
}

fn Chain.sign_as(edit self, person: PersonId, step: Step) {
  expect @allows(Signer { person }, step)
  @sign(step, Signer { person }, Moment.epoch())
}

test "managers sign one after another, while the reviews run beside them" {
  var chain = chain_for(5000, "software")
  expect chain.open_steps() == [:manager("mia"), :review("sam"), :review("lee")]

  chain.sign_as("lee", :review("lee"))
  chain.sign_as("mia", :manager("mia"))
  expect chain.open_steps() == [:manager("dan"), :review("sam")]

  chain.sign_as("dan", :manager("dan"))
  expect not chain.is_complete()

  chain.sign_as("sam", :review("sam"))
  expect chain.is_complete() and chain.open_steps().is_empty()
}

test "the requester can't sign in any capacity" {
  signer = each(
    Signer { person: "ravi" },
    Signer { person: "ravi", on_behalf_of: "mia" },
    Signer { person: "tess", on_behalf_of: "ravi" },
  )
  expect not chain_for(5, "tools").allows(signer, :review("ravi"))
}

test "a delegate's signature uses up both them and the person they stand for" {
  var chain = chain_for(5, "software")
  chain.sign(:review("sam"), Signer { person: "tess", on_behalf_of: "gil" }, Moment.epoch())

  used: PersonId = each("tess", "gil")
  expect not chain.allows(Signer { person: used }, :review("lee"))
  expect not chain.allows(Signer { person: "omar", on_behalf_of: used }, :review("lee"))
  expect chain.allows(Signer { person: "omar", on_behalf_of: "lee" }, :review("lee"))
}

test "a manager's step needs that manager's limit, which a delegate borrows" {
  chain = chain_for(5000, "office")
  expect not chain.allows(Signer { person: "gil" }, :manager("dan"))
  expect chain.allows(Signer { person: "vera" }, :manager("dan"))
  expect chain.allows(Signer { person: "tess", on_behalf_of: "dan" }, :manager("dan"))
}

test "a step can't be signed twice, or if it isn't required, or if it's beyond every limit" {
  var chain = chain_for(5, "office")
  chain.sign_as("mia", :manager("mia"))
  expect not chain.allows(Signer { person: "dan" }, :manager("mia"))
  expect not chain.allows(Signer { person: "dan" }, :manager("dan"))
  expect not chain_for(2_000_000, "office").allows(Signer { person: "cleo" }, :higher_limit)
}
