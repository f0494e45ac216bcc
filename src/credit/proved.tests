import ./samples { one_deal, ruling, tenure, with_deputies }

// The claim leaves out records that are refused, so this shows that it covers some.
test "specialists can be added to a deal that has a tie" {
  sample = Records {
    ..one_deal(),
    accounts: [tenure("ann", "Acme", -9), tenure("bob", "Acme", -9)],
  }

  helpers: List<Specialist> = [Specialist { person: "ann", deal: "D1", percent: 100 }]
  expect specialists_change_no_primary_credit(sample, helpers, sample.deals[0], Policy {})
}

test "a ruling that applies can have its rows reordered" {
  rows = ruling("R1", :account_manager, "mia", 0, [("ann", 33.33), ("bob", 66.67)])
  sample = Records {
    ..one_deal(),
    accounts: [tenure("ann", "Acme", -9), tenure("bob", "Acme", -9)],
    rulings: rows,
  }

  expect settle_deal(Book(sample), sample.deals[0], Policy {}).disputes == []
  expect the_order_of_rulings_changes_no_credit(sample, rows.reversed(), sample.deals[0], Policy {})
}

test "a deputy can be named for a manager who has a tie" {
  sample = Records {
    ..one_deal(),
    accounts: [tenure("ann", "Acme", -9), tenure("bob", "Acme", -9)],
  }

  people = with_deputies(sample, [("mia", each("ann", "cal", "vic"))]).people
  expect deputies_alone_change_no_primary_credit(sample, people, sample.deals[0], Policy {})
}
