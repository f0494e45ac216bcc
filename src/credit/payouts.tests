import ./book { Book }
import ./policy { Policy }
import ./records { Deal, Money, Percent, Records }
import ./report { settle }
import ./samples { day, introduction, meeting, one_deal, ruling, settled, tenure }
import ./settlement { Settlement, settle_deal }

fn awarded(outcome: Settlement) -> List<(Name, Money)> {
  outcome.awards.map(award => (award.person, award.amount))
}

// Cal has 400.00 as the introducer, and Mia rules on the 600.00 that's held between Ann and Bob.
fn ruled_tie(anns: Percent, bobs: Percent) -> Records {
  Records {
    ..one_deal(),
    accounts: [tenure("ann", "Acme", -300), tenure("bob", "Acme", -300)],
    introductions: [introduction("cal", "Acme", -9)],
    meetings: [meeting("ann", "Acme", -20), meeting("bob", "Acme", -20)],
    rulings: ruling("R1", :account_manager, "mia", 1, [("bob", bobs), ("ann", anns)]),
  }
}

fn ruled_unclaimed(value: Money, parts: [(Name, Percent)]) -> Settlement {
  var sample = Records { ..one_deal(), rulings: ruling("R1", none, none, 1, parts) }
  sample.deals[0].value = value
  settled(sample)
}

test "ruled credit comes with its row, and the evidence that tied" {
  sample = ruled_tie(75, 25)
  before = settled(Records { ..sample, rulings: [] })
  after = settled(sample)
  expect awarded(after) == [("cal", 400), ("ann", 450), ("bob", 150)] and after.disputes == []
  expect after.awards[0] == before.awards[0] and after.rejected == []
  expect after.awards[1] == Award {
    person: "ann",
    role: :account_manager,
    amount: 450,
    evidence: before.disputes[0].claimants[0],
    ruling: Frozen.of(sample.rulings[1]),
  }
}

test "someone who tied and is given 0 is rejected, with the same details" {
  sample = ruled_tie(100, 0)
  bobs = settled(Records { ..sample, rulings: [] }).disputes[0].claimants[1]
  expect awarded(settled(sample)) == [("cal", 400), ("ann", 600)]
  expect settled(sample).rejected == [
    Rejection {
      basis: bobs.basis,
      reason: :ruled_out,
      evidence: Frozen.of(bobs),
      ruling: Frozen.of(sample.rulings[0]),
    },
  ]
}

test "spare cents go to those who lost most by rounding, and then in order of name" {
  expect awarded(ruled_unclaimed(0.1, [("ann", 12), ("bob", 39), ("cal", 49)]))
    == [("ann", 0.01), ("bob", 0.04), ("cal", 0.05)]
  expect awarded(ruled_unclaimed(0.03, [("vic", 25), ("mia", 25), ("cal", 25), ("bob", 25)]))
    == [("bob", 0.01), ("cal", 0.01), ("mia", 0.01), ("vic", 0)]
}

test "unclaimed credit has no role or evidence, and someone at 0 has no claim to reject" {
  outcome = ruled_unclaimed(0.01, [("ann", 0), ("bob", 50), ("cal", 50)])
  expect awarded(outcome) == [("bob", 0.01), ("cal", 0)] and outcome.rejected == []
  expect outcome.awards.all(award => award.role is none and award.evidence is none)
}

test "the largest value, and a tie that holds nothing, are paid out to the cent" {
  most = Money.units(Int.max_value())
  expect awarded(ruled_unclaimed(most, [("ann", 50), ("bob", 50)]))
    == [("ann", 46116860184273879.04), ("bob", 46116860184273879.03)]

  var free = ruled_tie(75, 25)
  free.deals[0].value = 0
  expect awarded(settled(free)) == [("cal", 0), ("ann", 0), ("bob", 0)]
  expect settled(free).disputes == []
}

test "ruled credit counts in the totals, and leaves the short list" {
  report = settle(Book(ruled_tie(75, 25)), Policy {})
  expect report.people.map(total => total.primary) == [450, 150, 400, 0, 0]
  expect report.teams.map(total => (total.name, total.primary)) == [("mia", 600), ("vic", 1000)]
  expect report.disputes == []
}

test "a deal settled alone gets the rulings for its id, from its own close" {
  sample = ruled_tie(75, 25)
  book = Book(sample)
  deal = sample.deals[0]
  expect awarded(settle_deal(book, Deal { ..deal, value: 100 }, Policy {}))
    == [("cal", 40), ("ann", 45), ("bob", 15)]
  expect awarded(settle_deal(book, Deal { ..deal, id: "D2" }, Policy {})) == [("cal", 400)]
  expect awarded(settle_deal(book, Deal { ..deal, closed: day(2) }, Policy {})) == [("cal", 400)]
}
