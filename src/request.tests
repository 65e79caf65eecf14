import ./fixtures { amount_to, approve, away, hour, sample_company, submitted, waits_on }

fn Request.signers(self) -> List<Text> { @signatures().map(signature => signature.signer.person) }

fn Request.approve_now(edit self, by: PersonId) { @apply(by, approve, @desks.now) }

test "a request is approved once the managers and the reviewers have all signed" {
  var request = submitted(5000, "software")
  expect waits_on(request) == ["mia", "sam", "lee"]

  for person in ["sam", "mia", "lee"] { request.approve_now(person) }
  expect request.status() == :pending and waits_on(request) == ["dan"]

  request.approve_now("dan")
  expect request.status() == :approved and waits_on(request).is_empty()
  expect request.signers() == ["sam", "mia", "lee", "dan"]
}

test "an approval is refused from anyone whose turn it isn't" {
  var request = submitted(5000, "office")
  expect request.approve_now("ravi") fails :own_request
  expect request.approve_now("dan") fails :not_their_turn
  expect request.approve_now("cleo") fails :not_their_turn
  expect request.approve_now("Mia") fails :unknown_person
  expect request.apply(
    "mia",
    :approve(Decision { step: :manager("dan") }),
    hour(0),
  ) fails :not_their_turn

  request.approve_now("mia")
  expect request.approve_now("mia") fails :already_signed
}

test "raising an approved request reopens it, with a longer chain" {
  var request = submitted(900, "office")
  request.approve_now("mia")
  request.apply("ravi", amount_to(1100), hour(1))
  expect request.status() == :pending and request.signers().is_empty()
  expect request.cancellations.map(each => (each.reason, each.at)) == [(:amount_raised, hour(1))]

  request.approve_now("mia")
  expect waits_on(request) == ["dan"]
}

test "an approval that crosses with an edit is refused" {
  var request = submitted(5, "office")
  request.apply("ravi", amount_to(900), hour(1))

  saw = Purchase { amount: 5, category: "office" }
  expect request.apply("mia", :approve(Decision { saw }), hour(1)) fails :purchase_changed
  request.apply("mia", :approve(Decision { saw: Purchase { ..saw, amount: 900 } }), hour(1))
}

test "a request that nobody can finish is blocked, until it's lowered" {
  var request = submitted(2_000_000, "office")
  for person in ["mia", "dan", "vera", "cleo"] { request.approve_now(person) }
  expect request.status() == :blocked and request.progress().last()?.step == :higher_limit
  expect request.progress().map(each => each.state)
    == [:signed, :signed, :signed, :signed, :unfillable]

  request.apply("ravi", amount_to(1_000_000), hour(1))
  expect request.status() == :approved
}

test "only the requester submits and edits, and only with a known category" {
  company = Frozen.of(sample_company())
  expect Request(company, "nobody", hour(0)) fails :unknown_person

  var request = Request(company, "ravi", hour(0))
  purchase = Purchase { amount: 5, category: "office" }
  misspelled = Purchase { amount: 5, category: "sofware" }
  expect request.approve_now("mia") fails :not_active
  expect request.apply("ravi", amount_to(6), hour(0)) fails :not_active
  expect request.apply("mia", :submit(purchase), hour(0)) fails :not_requester
  expect request.apply("ravi", :submit(misspelled), hour(0)) fails :unknown_category

  request.apply("ravi", :submit(purchase), hour(1))
  expect request.apply("ravi", :submit(purchase), hour(1)) fails :already_submitted
  expect request.apply("mia", amount_to(6), hour(1)) fails :not_requester
  expect request.apply(
    "ravi",
    :amend(Amendment { category: "art" }),
    hour(1),
  ) fails :unknown_category
  expect request.apply("ravi", amount_to(6), hour(0)) fails :out_of_order
}

test "one rejection ends the request, and a new submission starts with no signatures" {
  var request = submitted(5000, "software")
  request.approve_now("mia")
  expect request.apply("vera", :reject(Decision {}), hour(1)) fails :not_their_turn

  request.apply("sam", :reject(Decision {}), hour(1))
  expect request.status() == :rejected and request.rejection()?.step == :review("sam")
  expect request.signers().is_empty() and waits_on(request).is_empty()
  expect request.cancellations.map(each => each.reason) == [:rejected]
  expect request.approve_now("lee") fails :not_active

  request.apply("ravi", :submit(Purchase { amount: 5000, category: "software" }), hour(2))
  expect waits_on(request) == ["mia", "sam", "lee"] and request.rejection() is none
}

test "the requester can withdraw, even after approval" {
  var request = submitted(5, "office")
  request.approve_now("mia")
  expect request.apply("mia", :withdraw, hour(1)) fails :not_requester

  request.apply("ravi", :withdraw, hour(1))
  expect request.status() == :withdrawn and request.signers().is_empty()
  expect request.cancellations.map(each => each.reason) == [:withdrawn]
  expect request.apply("ravi", :withdraw, hour(1)) fails :not_active
}

test "each step is signed, open or queued" {
  var request = submitted(50_000, "training")
  request.approve_now("mia")
  expect request.progress() == [
    Progress { step: :manager("mia"), state: :signed, owner: none },
    Progress { step: :manager("dan"), state: :open, owner: "dan" },
    Progress { step: :manager("vera"), state: :queued, owner: "vera" },
    Progress { step: :review("mia"), state: :open, owner: "cleo" },
  ]
}

test "the requester can edit or withdraw, and those who have a step can decide it" {
  var request = submitted(5000, "office")
  request.apply("mia", away("tess"), hour(1))

  step = Step.manager("mia")
  expect request.open_actions() == [
    OpenAction { person: "ravi", action: :amend },
    OpenAction { person: "ravi", action: :withdraw },
    OpenAction { person: "mia", action: :approve, step },
    OpenAction { person: "mia", action: :reject, step },
    OpenAction { person: "tess", action: :approve, step, on_behalf_of: "mia" },
    OpenAction { person: "tess", action: :reject, step, on_behalf_of: "mia" },
  ]

  request.apply("tess", :reject(Decision {}), hour(2))
  expect request.open_actions() == [OpenAction { person: "ravi", action: :submit }]
}
