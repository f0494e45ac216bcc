import ./samples { one_deal }

test "nobody is their own manager, and no company is its own parent" {
  var staff = one_deal(), firms = one_deal()
  staff.people[4].manager = "mia"
  firms.customers[2].parent = "Group"
  expect Book(staff) fails Invalid { table: :people, index: 3, problem: :above_itself("mia") }
  expect Book(firms) fails Invalid { table: :customers, index: 2, problem: :above_itself("Group") }
}
