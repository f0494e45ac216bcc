// Refuses records that contradict each other. A misspelled name would otherwise move credit to the
// wrong person, with no sign that anything was amiss.

import ./records {
  Money, Name, Records, RulingRow, Tenure, are_whole_rulings, is_whole, hundred_percent,
}

// One of the lists in `Records`.
pub type Table =
  | people
  | customers
  | territories
  | accounts
  | introductions
  | meetings
  | deals
  | specialists
  | rulings

pub type Problem =
  | repeated(Text)
  | unknown_person(Text)
  | unknown_customer(Text)
  | unknown_territory(Text)
  | unknown_deal(Text)
  | above_itself(Text)
  | date_without_parent
  | ends_before_it_starts
  | total_too_large
  | rows_differ(Text)
  | not_100_percent(Text)
  | own_deputy(Text)
  | territory_without_customer(Text)

// `index` is the record's position in its list, from 0.
pub data Invalid { table: Table, index: Int, problem: Problem }

pub fn Problem.message(self) -> Text {
  match self {
    :repeated(name) => "\"{name}\" is listed twice"
    :unknown_person(name) => "\"{name}\" isn't among the people"
    :unknown_customer(name) => "\"{name}\" isn't among the customers"
    :unknown_territory(name) => "the territory \"{name}\" has no history"
    :unknown_deal(id) => "\"{id}\" isn't among the deals"
    :above_itself(name) => "the line above \"{name}\" leads back to \"{name}\""
    :date_without_parent => "there's a parent_since, but no parent"
    :ends_before_it_starts => "the last day is before the first"
    :total_too_large => "the deals' values add up to more than {Money.units(Int.max_value())}"
    :rows_differ(id) => "the rows of the ruling \"{id}\" differ in deal, role, decider or date"
    :not_100_percent(id) => "the percents of the ruling \"{id}\" don't add up to 100"
    :own_deputy(name) => "\"{name}\" is their own deputy"
    :territory_without_customer(name) => {
      "no customer is in the territory \"{name}\" "
        + "(check its spelling, and leave out territories that have no customers)"
    }
  }
}

// What the rest of the library relies on, of all that `validate` checks.
pub spec fn is_sound(records: Records) -> Bool {
  records.people.all_distinct(person => person.name)
    and records.customers.all_distinct(customer => customer.name)
    and records.customers.all(
      each => each.parent is none or (each.parent is some(parent) and records.has_customer(parent))
    )
    and records.deals.all(deal => records.has_customer(deal.customer))
    and are_whole_rulings(records.rulings)
}

pub fn validate(records: Records) fails Invalid {
  claim if succeeds { is_sound(records) }

  known = Known {
    people: unique_names(:people, records.people.map(person => person.name)),
    customers: unique_names(:customers, records.customers.map(customer => customer.name)),
    territories: Set.of(records.territories.map(tenure => tenure.scope)),
    deals: unique_names(:deals, records.deals.map(deal => deal.id)),
  }

  prove every name: Name { known.customers.has(name) == records.has_customer(name) }

  check_each(:people, records.people, person => {
    if person.manager is some(manager) { known.check_person(manager) }
    if person.deputy is some(deputy) { known.check_person(deputy) }
    if person.deputy == person.name { fail Problem.own_deputy(person.name) }
  })

  check_each(:customers, records.customers, customer => {
    if customer.territory is some(territory) { known.check_territory(territory) }
    if customer.parent is some(parent) {
      known.check_customer(parent)
    } else if customer.parent_since is not none {
      fail Problem.date_without_parent
    }
  })

  prove every customer in records.customers {
    if customer.parent is some(parent) { known.customers.has(parent) }
  }

  with_customers = Set.of(records.customers.filter_map(customer => customer.territory))
  check_each(:territories, records.territories, tenure => {
    known.check_tenure(tenure)
    if not with_customers.has(tenure.scope) {
      fail Problem.territory_without_customer(tenure.scope)
    }
  })

  check_each(:accounts, records.accounts, tenure => {
    known.check_tenure(tenure)
    known.check_customer(tenure.scope)
  })

  check_each(:introductions, records.introductions, introduction => {
    known.check_person(introduction.person)
    known.check_customer(introduction.customer)
  })

  check_each(:meetings, records.meetings, meeting => {
    known.check_person(meeting.person)
    known.check_customer(meeting.customer)
  })

  check_deals_and_specialists(records, known)
  check_each(:rulings, records.rulings, row => {
    known.check_deal(row.deal)
    known.check_person(row.person)
    if row.decided_by is some(decider) { known.check_person(decider) }
  })

  check_whole_rulings(records.rulings)
}

// Every total in a report is at most one of the two sums here, so none of them can overflow.
fn check_deals_and_specialists(records: Records, known: Known) {
  claim if succeeds {
    every deal in records.deals { known.customers.has(deal.customer) }
  }

  var total: Money = 0
  check_each(:deals, records.deals, deal => {
    known.check_customer(deal.customer)
    total = total.checked_add(deal.value) else fail Problem.total_too_large
  })

  values = Map.of(records.deals, deal => (deal.id, deal.value))
  var assisted: Money = 0, seen = Set<(Text, Text)>()
  check_each(:specialists, records.specialists, specialist => {
    known.check_person(specialist.person)
    value = values.get(specialist.deal) else fail Problem.unknown_deal(specialist.deal)
    if not seen.add((specialist.deal, specialist.person)) {
      fail Problem.repeated(specialist.person)
    }

    assisted = assisted.checked_add(value) else fail Problem.total_too_large
  })
}

fn check_whole_rulings(rows: [RulingRow]) {
  claim if succeeds { are_whole_rulings(rows) }

  rulings = rows.group_by(row => row.id)
  var seen = Set<(Text, Text)>()
  check_each(:rulings, rows, row => {
    if not row.agrees_with(rulings[row.id][0]) { fail Problem.rows_differ(row.id) }
    if not seen.add((row.id, row.person)) { fail Problem.repeated(row.person) }
  })

  prove every row in rows { row.agrees_with(rulings[row.id][0]) }
  prove rows.all_distinct(row => (row.id, row.person))
  prove every id, ruling in rulings { ruling == rows.filter(row => row.id == id) }
  prove every _, ruling in rulings { ruling.all_distinct(row => (row.id, row.person)) }
  prove every _, ruling in rulings { ruling.all_distinct(row => row.person) }
  prove every id, ruling in rulings {
    ruling.all(row => row.id == id and row.agrees_with(ruling[0]))
  }

  for id, ruling in rulings {
    invariant every done, its_rows in rulings { _rest.has(done) or is_whole(its_rows) }

    if ruling.sum(row => row.percent.units) != hundred_percent.units {
      index = rows.find_where(row => row.id == id) else panic("a ruling is made of rows")
      fail Invalid { table: :rulings, index, problem: :not_100_percent(id) }
    }
  }
}

fn unique_names(table: Table, names: [Name]) -> Set<Name> {
  claim if succeeds { names.all_distinct(name => name) }
  claim if succeeds {
    every name: Name { result.has(name) == names.has(name) }
  }

  var seen = Set<Name>()
  check_each(table, names, name => {
    if not seen.add(name) { fail Problem.repeated(name) }
  })

  seen
}

fn check_each<T>(table: Table, rows: [T], check_row: fn(T) fails Problem) {
  for index, row in rows {
    check_row(row) catch problem { fail Invalid { table, index, problem } }
  }
}

type Known { people: Set<Name>, customers: Set<Name>, territories: Set<Name>, deals: Set<Name> }

fn Known.check_person(self, name: Name) {
  if not @people.has(name) { fail Problem.unknown_person(name) }
}

fn Known.check_customer(self, name: Name) {
  if not @customers.has(name) { fail Problem.unknown_customer(name) }
}

fn Known.check_territory(self, name: Name) {
  if not @territories.has(name) { fail Problem.unknown_territory(name) }
}

fn Known.check_deal(self, id: Name) {
  if not @deals.has(id) { fail Problem.unknown_deal(id) }
}

fn Known.check_tenure(self, tenure: Tenure) {
  @check_person(tenure.person)
  if tenure.last_day is some(last_day) and last_day < tenure.first_day {
    fail Problem.ends_before_it_starts
  }
}
