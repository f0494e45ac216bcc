import ./book { Book }
import ./records { Records }
import ./samples { day, meeting, one_deal }

fn companies_of(records: Records) -> List<(Name, Date?)> {
  Book(records).history.companies(records.deals[0]).map(company => (company.name, company.since))
}

test "a buyer came under each parent on the day of the latest acquisition between them" {
  var records = one_deal()
  expect companies_of(records) == [("Acme Labs", none), ("Acme", none), ("Group", none)]

  records.customers[1].parent_since = day(-50)
  expect companies_of(records) == [("Acme Labs", none), ("Acme", none), ("Group", day(-50))]

  records.customers[0].parent_since = day(0)
  expect companies_of(records) == [("Acme Labs", none), ("Acme", day(0)), ("Group", day(0))]
}

test "a company that bought the customer after the close isn't its parent" {
  var records = one_deal()
  records.customers[0].parent_since = day(1)
  expect companies_of(records) == [("Acme Labs", none)]
}

test "meetings are found by date, whatever order they were logged in" {
  meetings = [meeting("ann", "Acme", -1), meeting("bob", "Acme", -5), meeting("ann", "Acme", -9)]
  history = Book(Records { ..one_deal(), meetings }).history
  expect history.next_meeting("Acme", after: day(-10)) == meetings[2]
  expect history.next_meeting("Acme", after: day(-9)) == meetings[1]
  expect history.next_meeting("Acme", after: day(-1)) is none
  expect history.last_meeting("ann", "Acme", until: day(-1)) == meetings[0]
  expect history.last_meeting("ann", "Acme", until: day(-2)) == meetings[2]
  expect history.last_meeting("ann", "Acme", until: day(-10)) is none
  expect history.last_meeting("ann", "Group", until: day(0)) is none
}
