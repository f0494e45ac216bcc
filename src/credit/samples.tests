// Builds records for the library's tests, and sums up its answers. Days are counted from
// June 30, 2026, which is when the deal of `one_deal` closes.

import time { Date, days_between }
import ./book { Book }
import ./claims { Verdicts }
import ./policy { Policy, Role }
import ./records {
  Customer, Deal, DealValue, Introduction, Meeting, Name, Percent, Person, Records, RulingRow,
  Tenure,
}
import ./settlement { Settlement, settle_deal }

pub fn day(offset: Int) -> Date {
  Date { year: 2026, month: 6, day: 30 }.plus_days(offset) else panic("a test's days are near")
}

// Counts a day that's written as "04-15".
pub fn on(month_and_day: Str, year: Int = 2026) -> Int {
  date = Date.parse("{year}-{month_and_day}") else panic("a test's days are real")
  days_between(day(0), date)
}

pub const long_ago = on("01-01", year: 2025)

// Acme Labs buys for 1,000.00. It's part of Acme, which is part of Group.
pub fn one_deal() -> Records {
  Records {
    people: [
      Person { name: "ann", manager: "mia" },
      Person { name: "bob", manager: "mia" },
      Person { name: "cal", manager: "vic" },
      Person { name: "mia", manager: "vic" },
      Person { name: "vic" },
    ],
    customers: [
      Customer { name: "Acme Labs", parent: "Acme" },
      Customer { name: "Acme", parent: "Group" },
      Customer { name: "Group" },
      Customer { name: "Sister", parent: "Group" },
    ],
    deals: [Deal { id: "D1", customer: "Acme Labs", closed: day(0), value: 1000 }],
  }
}

// Acme is part of Group, and is in the territory "west". Five people work for Mia. There's no deal
// until `split_on` adds one.
pub fn owned_by(territories: List<Tenure>) -> Records {
  team: List<Name> = ["ann", "bob", "cal", "dev", "eli"]
  Records {
    people: team.map(name => Person { name, manager: "mia" }) + [Person { name: "mia" }],
    customers: [
      Customer { name: "Acme", territory: "west", parent: "Group" },
      Customer { name: "Group" },
    ],
    territories,
  }
}

// Each pair is a manager and their deputy.
pub fn with_deputies(take sample: Records, pairs: [(Name, Name)]) -> Records {
  for edit person in sample.people {
    person.deputy = pairs.first_where(pair => pair.0 == person.name)?.1
  }

  sample
}

pub fn tenure(person: Name, scope: Name, first: Int, last: Int? = none) -> Tenure {
  Tenure { person, scope, first_day: day(first), last_day: last.map(offset => day(offset)) }
}

pub fn introduction(person: Name, customer: Name, offset: Int) -> Introduction {
  Introduction { person, customer, registered: day(offset) }
}

pub fn meeting(person: Name, customer: Name, offset: Int) -> Meeting {
  Meeting { person, customer, date: day(offset) }
}

// Gives the rows of a ruling on the one deal.
pub fn ruling(
  id: Name,
  role: Role?,
  decided_by: Name?,
  offset: Int,
  parts: [(Name, Percent)],
) -> List<RulingRow> {
  parts.map(((person, percent)) => {
    RulingRow { id, deal: "D1", role, decided_by, decided: day(offset), person, percent }
  })
}

// Settles the first deal.
pub fn settled(sample: Records, plan: Policy = Policy {}) -> Settlement {
  settle_deal(Book(sample), sample.deals[0], plan)
}

// Closes a deal with Acme, and gives a line such as "ann 600.00, bob/dev 400.00 held for mia".
pub fn split_on(
  sample: Records,
  closed: Str,
  plan: Policy = Policy {},
  value: DealValue = 90_000,
) -> Text {
  deal = Deal { id: "D1", customer: "Acme", closed: day(on(closed)), value }
  outcome = settled(Records { ..sample, deals: [deal] }, plan)
  credited = outcome.awards.map(award => "{award.person} {award.amount}").sorted()
  held = outcome.disputes.map(dispute => {
    names = dispute.claimants.map(claimant => claimant.basis.person()).join("/")
    "{names} {dispute.amount} held for {dispute.manager else "sales operations"}"
  })

  (credited + held).join(", ")
}

// Gives a line such as "ann 0, bob faded", where a number is a survivor's days gone.
pub fn outline(verdicts: Verdicts) -> Text {
  surviving = verdicts.surviving.map(each => "{each.basis.person()} {each.days_gone}")
  rejected = verdicts.rejected.map(each => "{each.basis.person()} {each.reason.name}")
  (surviving + rejected).join(", ")
}
