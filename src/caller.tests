// Uses the library by its name, and so sees only what another project would.

import credit {
  Book, Customer, Deal, Invalid, Person, Policy, Records, RulingRow, Tenure, UnappliedRuling,
  UnknownCustomer,
}
import csv
import time { Date }

const day = Date { year: 2026, month: 6, day: 30 }

fn one_account() -> Records {
  Records {
    people: [Person { name: "Cal" }],
    customers: [Customer { name: "Acme" }],
    accounts: [Tenure { person: "Cal", scope: "Acme", first_day: day }],
    deals: [Deal { id: "D-1", customer: "Acme", closed: day, value: 500 }],
  }
}

test "a caller can settle a book or a deal, and read the evidence that won" {
  book = Book(one_account())
  report = credit.settle(book, Policy {})
  expect report.people[0].primary == 500 and report.disputes.is_empty()
  expect report.deals[0].awards[0].evidence?.basis == :account(one_account().accounts[0])
  expect credit.settle_deal(book, book.deals[0], Policy {}) == report.deals[0]
}

test "a caller can tell why records or a deal were refused" {
  expect Book(Records { ..one_account(), people: [] }) fails Invalid {
    table: :accounts,
    index: 0,
    problem: :unknown_person("Cal"),
  }

  territories: List<Tenure> = [Tenure { person: "Cal", scope: "Wset", first_day: day }]
  expect Book(Records { ..one_account(), territories }) fails Invalid {
    table: :territories,
    index: 0,
    problem: :territory_without_customer("Wset"),
  }

  stray = Deal { id: "D-2", customer: "Acne", closed: day, value: 1 }
  expect credit.settle_deal(Book(one_account()), stray, Policy {}) fails UnknownCustomer {
    name: "Acne",
  }
}

test "a caller can supply rulings, and read which of them applied" {
  row = RulingRow { id: "R1", deal: "D-1", decided: day, person: "Cal", percent: 100, note: "his" }
  rulings: List<RulingRow> = [row, RulingRow { ..row, id: "R2", decided_by: "Cal" }]
  report = credit.settle(
    Book(Records { ..one_account(), accounts: [], rulings }),
    Policy {},
    keep_rejected: false,
  )
  expect report.people[0].primary == 500 and report.deals[0].awards[0].ruling?.note == "his"
  expect report.unapplied_rulings
    == [UnappliedRuling { id: "R2", deal: "D-1", decided_by: "Cal", reason: :no_authority }]
}

test "a caller can name a deputy, whose ruling lapses when they're replaced" {
  var sample = one_account()
  sample.people = [
    Person { name: "Mia", deputy: "Sam" },
    Person { name: "Cal", manager: "Mia" },
    Person { name: "Dev", manager: "Mia" },
    Person { name: "Sam" },
    Person { name: "Tia" },
  ]
  sample.accounts.push(Tenure { person: "Dev", scope: "Acme", first_day: day })
  cals = RulingRow {
    id: "S1",
    deal: "D-1",
    role: :account_manager,
    decided_by: "Sam",
    decided: day,
    person: "Cal",
    percent: 50,
  }

  sample.rulings = [cals, RulingRow { ..cals, person: "Dev" }]
  expect credit.settle(Book(sample), Policy {}).people[0].primary == 250

  sample.people[0].deputy = "Tia"
  report = credit.settle(Book(sample), Policy {})
  expect report.disputes.map(held => (held.amount, held.manager, held.deputy))
    == [(500, "Mia", "Tia")]
  expect report.unapplied_rulings.map(ruling => ruling.reason) == [:no_authority]
}

test "a caller can read people from CSV, with or without a column of deputies" {
  vera = Person { name: "Vera" }
  noor = Person { name: "Noor", manager: "Vera" }
  expect csv.decode<Person>("name,manager\nVera,\nNoor,Vera\n", ',') == [vera, noor]
  expect csv.decode<Person>("name,manager,deputy\nVera,,Noor\nNoor,Vera,\n", ',')
    == [Person { ..vera, deputy: "Noor" }, noor]
}

// Callers' files have these headers, so a new field mustn't need a new column.
test "each kind of record still reads with the columns that it first had" {
  expect csv.decode<Person>("name,manager", ',') == []
  expect csv.decode<Customer>("name,territory,parent,parent_since", ',') == []
  expect csv.decode<credit.Introduction>("person,customer,registered", ',') == []
  expect csv.decode<credit.Meeting>("person,customer,date", ',') == []
  expect csv.decode<Deal>("id,customer,closed,value", ',') == []
  expect csv.decode<credit.Specialist>("person,deal,percent", ',') == []
  expect csv.decode<RulingRow>("id,deal,role,decided_by,decided,person,percent,note", ',') == []
}
