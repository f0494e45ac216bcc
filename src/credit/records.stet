// What sales operations supplies. Records refer to each other by name, spelled exactly the same.

import csv { Csv }
import time { Date }
import ./policy { Role }

pub type Money = Decimal(2)
pub type DealValue = Money where it >= 0, "can't be negative"
pub type Percent = Decimal(2) where 0 <= it <= 100

pub const hundred_percent: Percent = 100

pub type Name = Text where not it.is_blank(), "can't be blank"

pub data Person {
  name: Name,
  manager: Name? = none,

  // Who stands in on the disputes that go to this person. It has no dates, so changing it can undo
  // a ruling.
  deputy: Name? = none,
}

// `is_saved` lets a caller's file leave out the optional columns, as those from before deputies do,
// though it then needs a header. It's also the only reason for the folder saved/, which has a copy
// of Person and Name. `stet check` refuses a change to either that would misread an older file,
// such as a new field with no default. After any other, run `stet accept` and commit saved/.
pub Person is Csv { is_saved = true }

pub data Customer is Csv {
  name: Name,
  territory: Name? = none,  // With none, it's in its parent's territory.
  parent: Name? = none,
  parent_since: Date? = none,  // With none, it has always had that parent.
}

// A stretch of days, including both ends, in which a person held a territory or an account.
pub data Tenure {
  person: Name,
  scope: Name,  // This names the territory, or the account's customer.
  first_day: Date,
  last_day: Date? = none,
}

pub data Introduction is Csv { person: Name, customer: Name, registered: Date }
pub data Meeting is Csv { person: Name, customer: Name, date: Date }
pub data Deal is Csv { id: Name, customer: Name, closed: Date, value: DealValue }

// A specialist who helped with a deal, and gets this much of its value as extra credit.
pub data Specialist is Csv { person: Name, deal: Name, percent: Percent }

// One person's part of the answer to a dispute. The rows that share an id make one ruling.
// Its authority goes by today's reporting lines and deputies, so changing either can undo it.
pub data RulingRow is Csv {
  id: Name,
  deal: Name,
  role: Role? = none,        // With none, it's about credit that nobody has a claim to.
  decided_by: Name? = none,  // With none, sales operations decided.
  decided: Date,
  person: Name,
  percent: Percent,
  note: Text? = none,
}

// Says whether two rows could be of the same ruling.
pub fn RulingRow.agrees_with(self, other: RulingRow) -> Bool {
  @deal == other.deal
    and @role == other.role
    and @decided_by == other.decided_by
    and @decided == other.decided
}

// Says that some rows make one ruling, which names nobody twice and gives out exactly 100 percent.
pub spec fn is_whole(rows: [RulingRow]) -> Bool {
  not rows.is_empty()
    and rows.all(row => row.id == rows[0].id and row.agrees_with(rows[0]))
    and rows.all_distinct(row => row.person)
    and rows.sum(row => row.percent.units) == 10_000
}

pub spec fn are_whole_rulings(rows: [RulingRow]) -> Bool {
  opaque
  every row in rows { is_whole(rows.filter(each => each.id == row.id)) }
}

pub data Records {
  people: List<Person> = [],
  customers: List<Customer> = [],
  territories: List<Tenure> = [],
  accounts: List<Tenure> = [],
  introductions: List<Introduction> = [],
  meetings: List<Meeting> = [],
  deals: List<Deal> = [],
  specialists: List<Specialist> = [],
  rulings: List<RulingRow> = [],
}

pub spec fn Records.has_customer(self, name: Str) -> Bool {
  any customer in @customers { customer.name == name }
}
