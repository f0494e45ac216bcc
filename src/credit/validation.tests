import ./policy { Role }
import ./records { Customer, Deal, Person, Specialist }
import ./samples { day, introduction, meeting, one_deal, ruling, tenure }

// Says what's wrong with the sample records after a change.
fn refusal(change: fn(edit Records)) -> Text {
  var changed = one_deal()
  change(edit changed)
  validate(changed) catch e { return "{e.table.name} {e.index}: {e.problem.message()}" }
  "accepted"
}

test "consistent records are accepted" {
  validate(Records {})
  expect refusal(r => r.accounts.push(tenure("ann", "Acme", 0, 0))) == "accepted"
}

test "a name that isn't listed is refused wherever it appears" {
  stranger = `"Ann" isn't among the people`
  expect refusal(r => r.people[1].manager = "Ann") == "people 1: {stranger}"
  expect refusal(r => r.territories.push(tenure("Ann", "west", 0))) == "territories 0: {stranger}"
  expect refusal(r => r.accounts.push(tenure("Ann", "Acme", 0))) == "accounts 0: {stranger}"
  expect refusal(r => r.meetings.push(meeting("Ann", "Acme", 0))) == "meetings 0: {stranger}"
  expect refusal(r => r.introductions.push(introduction("Ann", "Acme", 0)))
    == "introductions 0: {stranger}"
  expect refusal(r => r.specialists.push(Specialist { person: "Ann", deal: "D1", percent: 5 }))
    == "specialists 0: {stranger}"

  typo = `"Acne" isn't among the customers`
  expect refusal(r => r.customers[0].parent = "Acne") == "customers 0: {typo}"
  expect refusal(r => r.accounts.push(tenure("ann", "Acne", 0))) == "accounts 0: {typo}"
  expect refusal(r => r.meetings.push(meeting("ann", "Acne", 0))) == "meetings 0: {typo}"
  expect refusal(r => r.deals[0].customer = "Acne") == "deals 0: {typo}"
  expect refusal(r => r.introductions.push(introduction("ann", "Acne", 0)))
    == "introductions 0: {typo}"

  expect refusal(r => r.customers[2].territory = "west")
    == `customers 2: the territory "west" has no history`
  expect refusal(r => r.specialists.push(Specialist { person: "ann", deal: "D2", percent: 5 }))
    == `specialists 0: "D2" isn't among the deals`
}

test "any other person can be a deputy, for any number of people" {
  expect refusal(r => r.people[3].deputy = "zed") == `people 3: "zed" isn't among the people`
  expect refusal(r => r.people[3].deputy = "mia") == `people 3: "mia" is their own deputy`
  expect refusal(r => {
    for edit person in r.people[1..] { person.deputy = "ann" }
  }) == "accepted"
}

test "a record that would be counted twice is refused" {
  expect refusal(r => r.people.push(Person { name: "ann" })) == `people 5: "ann" is listed twice`
  expect refusal(r => r.customers.push(Customer { name: "Acme" }))
    == `customers 4: "Acme" is listed twice`
  expect refusal(r => r.deals.push(r.deals[0])) == `deals 1: "D1" is listed twice`

  helper = Specialist { person: "ann", deal: "D1", percent: 5 }
  expect refusal(r => r.specialists = [helper, helper]) == `specialists 1: "ann" is listed twice`
}

test "dates that make no sense are refused" {
  expect refusal(r => r.territories.push(tenure("ann", "west", 0, -1)))
    == "territories 0: the last day is before the first"
  expect refusal(r => r.customers[2].parent_since = day(0))
    == "customers 2: there's a parent_since, but no parent"
}

test "values that can't be added up are refused" {
  most = Money.units(Int.max_value())
  too_large = "the deals' values add up to more than 92233720368547758.07"
  expect refusal(r => r.deals.push(Deal { ..r.deals[0], id: "D2", value: most }))
    == "deals 1: {too_large}"
  expect refusal(r => {
    r.deals[0].value = most
    r.specialists.push(Specialist { person: "ann", deal: "D1", percent: 100 })
    r.specialists.push(Specialist { person: "bob", deal: "D1", percent: 100 })
  }) == "specialists 1: {too_large}"
}

// Says what's wrong after a change to two rulings, whose rows alternate.
fn ruling_refusal(change: fn(edit List<RulingRow>)) -> Text {
  refusal(r => {
    r.deals.push(Deal { ..r.deals[0], id: "D2" })
    r.rulings = ruling("R1", :introducer, "mia", 0, [("ann", 60), ("bob", 40)])
      + ruling("R2", none, none, 1, [("ann", 0), ("bob", 100)])
    r.rulings.swap(1, 2)
    change(edit r.rulings)
  })
}

test "a ruling's rows needn't be together, and each has its own note" {
  expect ruling_refusal(rows => rows[0].note = "led the negotiation") == "accepted"
}

test "a ruling is refused if it names a stranger, an unknown deal, or someone twice" {
  stranger = `"zed" isn't among the people`
  expect ruling_refusal(rows => rows[1].person = "zed") == "rulings 1: {stranger}"
  expect ruling_refusal(rows => rows[2].decided_by = "zed") == "rulings 2: {stranger}"
  expect ruling_refusal(rows => rows[3].deal = "D9") == `rulings 3: "D9" isn't among the deals`
  expect ruling_refusal(rows => rows[2].person = "ann") == `rulings 2: "ann" is listed twice`
}

test "a ruling's rows have to agree" {
  differ = `rulings 2: the rows of the ruling "R1" differ in deal, role, decider or date`
  expect ruling_refusal(rows => rows[2].deal = "D2") == differ
  expect ruling_refusal(rows => rows[2].role = each(none, Role.account_manager)) == differ
  expect ruling_refusal(rows => rows[2].decided_by = each(none, "vic")) == differ
  expect ruling_refusal(rows => rows[2].decided = day(1)) == differ
}

test "a ruling's percents have to add up to exactly 100" {
  expect ruling_refusal(rows => rows[2].percent = each(39.99, 40.01))
    == `rulings 0: the percents of the ruling "R1" don't add up to 100`
  expect ruling_refusal(rows => rows[3].percent = 0)
    == `rulings 1: the percents of the ruling "R2" don't add up to 100`
}
