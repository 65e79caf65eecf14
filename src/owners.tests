import ./company { Company }
import ./fixtures { chain_for, sample_policy }
import ./steps { Amount, Purchase }

fn owners_of(chain: Chain) -> Text {
  owners = assign_owners(chain)
  chain.unsigned_steps().map(step => "{step}={owners.get(step) else "nobody"}").join(" ")
}

test "a step belongs to the person that it names" {
  expect owners_of(chain_for(5, "software")) == "manager:mia=mia review:sam=sam review:lee=lee"
}

test "a reviewer who's also in the line leaves the review to the first manager who isn't" {
  expect owners_of(chain_for(5, "training")) == "manager:mia=mia review:mia=dan"
  expect owners_of(chain_for(5000, "training")) == "manager:mia=mia manager:dan=dan review:mia=vera"
}

test "the requester's own review moves up, past a reviewer who keeps theirs" {
  expect owners_of(chain_for(5, "tools")) == "manager:mia=mia review:ravi=vera review:dan=dan"
}

test "a step has no owner when everyone above is needed" {
  expect owners_of(chain_for(500_000, "training")).ends_with("manager:cleo=cleo review:mia=nobody")
  expect owners_of(chain_for(2_000_000, "office")).ends_with("higher-limit=nobody")
}

test "someone who has signed isn't given another step" {
  var chain = chain_for(5, "training")
  chain.sign(:manager("mia"), Signer { person: "dan", on_behalf_of: "mia" }, Moment.epoch())
  expect owners_of(chain) == "review:mia=vera"
}

test "a manager's step can be given to someone with a lower limit, if that covers the amount" {
  var policy = sample_policy()
  for edit person in policy.people {
    if person.id == "mia" { person.limit = 50_000 }
  }

  (amount, owner): (Amount, Str) = each((10_000, "dan"), (10_000.01, "vera"))
  var chain = Chain(Frozen.of(Company(policy)), "ravi", Purchase { amount, category: "training" })
  chain.sign(:review("mia"), Signer { person: "mia" }, Moment.epoch())
  expect owners_of(chain) == "manager:mia={owner}"
}
