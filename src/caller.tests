// Uses the library by its name, and so sees only what another project would.

import credit {
  Book, Customer, Deal, Invalid, Person, Policy, Records, RulingRow, Tenure, UnappliedRuling,
  UnknownCustomer,
}
import time { Date }

const day = Date { year: 2026, month: 6, day: 30 }

fn one_account() -> Records {
  Records {
    people: [Person { name: "Cal" }],
    customers: [Customer { name: "Acme" }],
    accounts: [Tenure { person: "Cal", scope: "Acme", first_day: day }],
    deals: [Deal { id: "D-1", customer: "Acme", closed: day, value: 500 }],
  }
}

test "a caller can settle a book or a deal, and read the evidence that won" {
  book = Book(one_account())
  report = credit.settle(book, Policy {})
  expect report.people[0].primary == 500 and report.disputes.is_empty()
  expect report.deals[0].awards[0].evidence?.basis == :account(one_account().accounts[0])
  expect credit.settle_deal(book, book.deals[0], Policy {}) == report.deals[0]
}

test "a caller can tell why records or a deal were refused" {
  expect Book(Records { ..one_account(), people: [] }) fails Invalid {
    table: :accounts,
    index: 0,
    problem: :unknown_person("Cal"),
  }

  stray = Deal { id: "D-2", customer: "Acne", closed: day, value: 1 }
  expect credit.settle_deal(Book(one_account()), stray, Policy {}) fails UnknownCustomer {
    name: "Acne",
  }
}

test "a caller can supply rulings, and read which of them applied" {
  row = RulingRow { id: "R1", deal: "D-1", decided: day, person: "Cal", percent: 100, note: "his" }
  rulings: List<RulingRow> = [row, RulingRow { ..row, id: "R2", decided_by: "Cal" }]
  report = credit.settle(
    Book(Records { ..one_account(), accounts: [], rulings }),
    Policy {},
    keep_rejected: false,
  )
  expect report.people[0].primary == 500 and report.deals[0].awards[0].ruling?.note == "his"
  expect report.unapplied_rulings
    == [UnappliedRuling { id: "R2", deal: "D-1", decided_by: "Cal", reason: :no_authority }]
}
