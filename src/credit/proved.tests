import ./samples { one_deal, tenure }

// The claim leaves out records that are refused, so this shows that it covers some.
test "specialists can be added to a deal that has a tie" {
  sample = Records {
    ..one_deal(),
    accounts: [tenure("ann", "Acme", -9), tenure("bob", "Acme", -9)],
  }

  helpers: List<Specialist> = [Specialist { person: "ann", deal: "D1", percent: 100 }]
  expect specialists_change_no_primary_credit(sample, helpers, sample.deals[0], Policy {})
}
