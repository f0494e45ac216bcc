import ./records { Customer, Deal, Person, Specialist }
import ./samples { day, introduction, meeting, one_deal, tenure }

// Says what's wrong with the sample records after a change.
fn refusal(change: fn(edit Records)) -> Text {
  var changed = one_deal()
  change(edit changed)
  validate(changed) catch e { return "{e.table.name} {e.index}: {e.problem.message()}" }
  "accepted"
}

test "consistent records are accepted" {
  validate(Records {})
  expect refusal(r => r.accounts.push(tenure("ann", "Acme", 0, 0))) == "accepted"
}

test "a name that isn't listed is refused wherever it appears" {
  stranger = `"Ann" isn't among the people`
  expect refusal(r => r.people[1].manager = "Ann") == "people 1: {stranger}"
  expect refusal(r => r.territories.push(tenure("Ann", "west", 0))) == "territories 0: {stranger}"
  expect refusal(r => r.accounts.push(tenure("Ann", "Acme", 0))) == "accounts 0: {stranger}"
  expect refusal(r => r.meetings.push(meeting("Ann", "Acme", 0))) == "meetings 0: {stranger}"
  expect refusal(r => r.introductions.push(introduction("Ann", "Acme", 0)))
    == "introductions 0: {stranger}"
  expect refusal(r => r.specialists.push(Specialist { person: "Ann", deal: "D1", percent: 5 }))
    == "specialists 0: {stranger}"

  typo = `"Acne" isn't among the customers`
  expect refusal(r => r.customers[0].parent = "Acne") == "customers 0: {typo}"
  expect refusal(r => r.accounts.push(tenure("ann", "Acne", 0))) == "accounts 0: {typo}"
  expect refusal(r => r.meetings.push(meeting("ann", "Acne", 0))) == "meetings 0: {typo}"
  expect refusal(r => r.deals[0].customer = "Acne") == "deals 0: {typo}"
  expect refusal(r => r.introductions.push(introduction("ann", "Acne", 0)))
    == "introductions 0: {typo}"

  expect refusal(r => r.customers[2].territory = "west")
    == `customers 2: the territory "west" has no history`
  expect refusal(r => r.specialists.push(Specialist { person: "ann", deal: "D2", percent: 5 }))
    == `specialists 0: "D2" isn't among the deals`
}

test "a record that would be counted twice is refused" {
  expect refusal(r => r.people.push(Person { name: "ann" })) == `people 5: "ann" is listed twice`
  expect refusal(r => r.customers.push(Customer { name: "Acme" }))
    == `customers 4: "Acme" is listed twice`
  expect refusal(r => r.deals.push(r.deals[0])) == `deals 1: "D1" is listed twice`

  helper = Specialist { person: "ann", deal: "D1", percent: 5 }
  expect refusal(r => r.specialists = [helper, helper]) == `specialists 1: "ann" is listed twice`
}

test "dates that make no sense are refused" {
  expect refusal(r => r.territories.push(tenure("ann", "west", 0, -1)))
    == "territories 0: the last day is before the first"
  expect refusal(r => r.customers[2].parent_since = day(0))
    == "customers 2: there's a parent_since, but no parent"
}

test "values that can't be added up are refused" {
  most = Money.units(Int.max_value())
  too_large = "the deals' values add up to more than 92233720368547758.07"
  expect refusal(r => r.deals.push(Deal { ..r.deals[0], id: "D2", value: most }))
    == "deals 1: {too_large}"
  expect refusal(r => {
    r.deals[0].value = most
    r.specialists.push(Specialist { person: "ann", deal: "D1", percent: 100 })
    r.specialists.push(Specialist { person: "bob", deal: "D1", percent: 100 })
  }) == "specialists 1: {too_large}"
}
