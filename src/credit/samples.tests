// Records for the library's tests. Days are counted from the day on which the deal closes.

import time { Date }
import ./claims { Verdicts }
import ./policy { Role }
import ./records {
  Customer, Deal, Introduction, Meeting, Name, Percent, Person, Records, RulingRow, Tenure,
}

pub fn day(offset: Int) -> Date {
  Date { year: 2026, month: 6, day: 30 }.plus_days(offset) else panic("a test's days are near")
}

// Acme Labs buys for 1,000.00. It's part of Acme, which is part of Group.
pub fn one_deal() -> Records {
  Records {
    people: [
      Person { name: "ann", manager: "mia" },
      Person { name: "bob", manager: "mia" },
      Person { name: "cal", manager: "vic" },
      Person { name: "mia", manager: "vic" },
      Person { name: "vic" },
    ],
    customers: [
      Customer { name: "Acme Labs", parent: "Acme" },
      Customer { name: "Acme", parent: "Group" },
      Customer { name: "Group" },
      Customer { name: "Sister", parent: "Group" },
    ],
    deals: [Deal { id: "D1", customer: "Acme Labs", closed: day(0), value: 1000 }],
  }
}

// Each pair is a manager and their deputy.
pub fn with_deputies(take sample: Records, pairs: [(Name, Name)]) -> Records {
  for edit person in sample.people {
    person.deputy = pairs.first_where(pair => pair.0 == person.name)?.1
  }

  sample
}

pub fn tenure(person: Name, scope: Name, first: Int, last: Int? = none) -> Tenure {
  Tenure { person, scope, first_day: day(first), last_day: last.map(offset => day(offset)) }
}

pub fn introduction(person: Name, customer: Name, offset: Int) -> Introduction {
  Introduction { person, customer, registered: day(offset) }
}

pub fn meeting(person: Name, customer: Name, offset: Int) -> Meeting {
  Meeting { person, customer, date: day(offset) }
}

// Gives the rows of a ruling on the one deal.
pub fn ruling(
  id: Name,
  role: Role?,
  decided_by: Name?,
  offset: Int,
  parts: [(Name, Percent)],
) -> List<RulingRow> {
  parts.map(((person, percent)) => {
    RulingRow { id, deal: "D1", role, decided_by, decided: day(offset), person, percent }
  })
}

// Gives a line such as "ann 0, bob faded", where a number is a survivor's days gone.
pub fn outline(verdicts: Verdicts) -> Text {
  surviving = verdicts.surviving.map(each => "{each.basis.person()} {each.days_gone}")
  rejected = verdicts.rejected.map(each => "{each.basis.person()} {each.reason.name}")
  (surviving + rejected).join(", ")
}
