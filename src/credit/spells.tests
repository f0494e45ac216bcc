fn stint(person: Name, first_day: DayNumber, last_day: DayNumber) -> Stint {
  Stint { person, first_day, last_day }
}

fn joined(stints: [Stint]) -> List<(Name, DayNumber, DayNumber, DayNumber)> {
  join_stints(stints).map(each => (each.person, each.first_day, each.last_day, each.away_until))
}

test "a person's stints make one spell if they overlap or follow on" {
  expect joined([stint("ann", 1, 5), stint("ann", each(1, 5, 6), 9), stint("ann", 7, 8)])
    == [("ann", 1, 9, end_of_time)]
}

test "a day away ends a spell, whoever else has the buyer" {
  expect joined([stint("ann", 1, 5), stint("bob", 2, 8), stint("ann", 7, 9)])
    == [("ann", 1, 5, 6), ("bob", 2, 8, end_of_time), ("ann", 7, 9, end_of_time)]
}
