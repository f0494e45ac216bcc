import ./records { Deal, Records, Specialist }
import ./samples { day, introduction, one_deal, tenure }

fn rows(list: [Total]) -> List<(Name, Money, Money)> {
  list.map(total => (total.name, total.primary, total.extra))
}

test "a manager's total counts a deal once, when they and two of their people shared it" {
  var sample = Records {
    ..one_deal(),
    territories: [tenure("ann", "west", -300)],
    accounts: [tenure("bob", "Acme", -300)],
    introductions: [introduction("mia", "Acme", -9)],
    specialists: [
      Specialist { person: "ann", deal: "D1", percent: 10 },
      Specialist { person: "cal", deal: "D1", percent: 25 },
    ],
  }

  sample.customers[2].territory = "west"

  outcome = settle(Book(sample), Policy {})
  expect rows(outcome.people)
    == [("ann", 500, 100), ("bob", 300, 0), ("cal", 0, 250), ("mia", 200, 0), ("vic", 0, 0)]
  expect rows(outcome.teams) == [("mia", 1000, 100), ("vic", 1000, 350)]
}

test "held credit is in nobody's total, and the short list starts with the largest" {
  var sample = Records {
    ..one_deal(),
    accounts: [tenure("ann", "Acme", -9), tenure("bob", "Acme", -9)],
  }

  sample.deals.push(Deal { id: "free", customer: "Acme", closed: day(-1), value: 0 })
  sample.deals.push(Deal { id: "large", customer: "Sister", closed: day(1), value: 5000 })

  outcome = settle(Book(sample), Policy {})
  expect outcome.deals.map(each => each.deal.id) == ["free", "D1", "large"]
  expect outcome.disputes.map(held => (held.deal, held.amount)) == [("large", 5000), ("D1", 1000)]
  expect rows(outcome.teams) == [("mia", 0, 0), ("vic", 0, 0)]
}

test "leaving the rejected claims out changes nothing else" {
  accounts = [tenure("ann", "Acme", -300, -200), tenure("bob", "Acme", -199)]
  book = Book(Records { ..one_deal(), accounts })
  whole = settle(book, Policy {})
  brief = settle(book, Policy {}, keep_rejected: false)
  expect whole.deals[0].rejected.size == 1 and brief.deals[0].rejected.is_empty()
  expect brief.deals[0].awards == whole.deals[0].awards
  expect Report { ..brief, deals: whole.deals } == whole
}

test "no records make an empty report" {
  expect settle(Book(Records {}), Policy {})
    == Report { people: [], teams: [], disputes: [], deals: [] }
}
