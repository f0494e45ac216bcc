import ./claims { Evidence }
import ./records { Records, Specialist }
import ./samples { introduction, meeting, one_deal, settled, tenure, with_deputies }

// Cal introduced the customer, and these people all hold its account.
fn with_managers(people: [Name]) -> Records {
  Records {
    ..one_deal(),
    accounts: people.map(person => tenure(person, "Acme", -300)),
    introductions: [introduction("cal", "Acme", -200)],
    meetings: [meeting("bob", "Acme", -190)],
  }
}

test "each award comes with the evidence that won it" {
  sample = with_managers(["ann"])
  anns = Evidence { basis: :account(sample.accounts[0]) }
  cals = Evidence { basis: :introduction(sample.introductions[0]), follow_up: sample.meetings[0] }
  expect settled(sample).disputes == []
  expect settled(sample).awards == [
    Award { person: "ann", role: :account_manager, amount: 600, evidence: anns },
    Award { person: "cal", role: :introducer, amount: 400, evidence: cals },
  ]
}

test "a tie holds only that role's share" {
  outcome = settled(with_managers(["bob", "ann"]))
  expect outcome.awards.map(award => (award.person, award.amount)) == [("cal", 400)]
  expect outcome.disputes.map(held => (held.role, held.amount)) == [(:account_manager, 600)]
  expect outcome.disputes[0].claimants.map(claimant => claimant.basis.person()) == ["ann", "bob"]
}

test "a dispute goes to the nearest manager who is above every claimant" {
  expect settled(with_managers(["ann", "bob"])).disputes[0].manager == "mia"
  expect settled(with_managers(["ann", each("cal", "mia")])).disputes[0].manager == "vic"
  expect settled(with_managers(["ann", "vic"])).disputes[0].manager is none
}

// Gives the manager and the deputy of each dispute.
fn recipients(sample: Records) -> List<(Text?, Name?)> {
  settled(sample).disputes.map(dispute => (dispute.manager, dispute.deputy))
}

test "a dispute goes to its own manager's deputy, and to nobody else's" {
  deputies: List<(Name, Name)> = [("mia", "cal"), ("cal", "vic"), ("vic", "bob"), ("ann", "mia")]
  expect recipients(with_deputies(with_managers(["ann", "bob"]), deputies)) == [("mia", "cal")]
  expect recipients(with_deputies(with_managers(["ann", "mia"]), deputies)) == [("vic", "bob")]
  expect recipients(with_deputies(with_managers(["ann", "vic"]), deputies)) == [(none, none)]
  expect recipients(with_deputies(with_managers(["ann", "bob"]), deputies[1..])) == [("mia", none)]
}

test "a tie that the deputy is in stays with the manager, and the deal's other tie doesn't" {
  var sample = with_deputies(with_managers(["ann", "cal"]), [("vic", "ann")])
  sample.introductions.push(introduction("mia", "Acme", -200))
  expect recipients(sample) == [("vic", none), ("vic", "ann")]
}

test "a deputy who claimed the share and lost it still stands in" {
  var sample = with_deputies(with_managers(["ann", "bob", "cal"]), [("mia", "cal")])
  sample.meetings += [meeting("ann", "Acme", -1), meeting("bob", "Acme", -1)]
  expect recipients(sample) == [("mia", "cal")]
}

test "a deal with no surviving claim is held whole" {
  stale = introduction("cal", "Acme", -200)
  outcome = settled(Records { ..one_deal(), introductions: [stale] })
  expect outcome.awards == [] and outcome.disputes == [Dispute { deal: "D1", amount: 1000 }]
  expect outcome.rejected == [Rejection { basis: :introduction(stale), reason: :not_followed_up }]
}

test "specialists get their credit on top, even one who has primary credit too" {
  var sample = with_managers(["ann"])
  sample.deals[0].value = 100.04
  before = settled(sample)
  sample.specialists = [
    Specialist { person: "bob", deal: "D1", percent: 12.5 },
    Specialist { person: "ann", deal: "D1", percent: 100 },
  ]
  after = settled(sample)
  expect after.extras.map(extra => (extra.person, extra.amount))
    == [("ann", 100.04), ("bob", 12.51)]
  expect after.awards == before.awards and after.disputes == before.disputes
}

test "a deal is refused if the book doesn't have its customer" {
  stray = Deal { ..one_deal().deals[0], customer: "Acne" }
  expect settle_deal(Book(one_deal()), stray, Policy {}) fails UnknownCustomer { name: "Acne" }
}

test "a deal that isn't in the book is settled, if its customer is" {
  sample = with_managers(["ann"])
  forecast = Deal { ..sample.deals[0], id: "D2", value: 50 }
  outcome = settle_deal(Book(sample), forecast, Policy {})
  expect outcome.awards.map(award => (award.person, award.amount)) == [("ann", 30), ("cal", 20)]
}
