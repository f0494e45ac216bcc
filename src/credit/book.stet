// Valid records, sorted so that the order in which they were supplied decides nothing.

import ./hierarchy { Hierarchy }
import ./history { History }
import ./records { Deal, Name, Person, Records, RulingRow, Specialist, are_whole_rulings }
import ./rulings { Ruling, rulings_of }
import ./validation { Invalid, Table, validate }

pub type Book {
  pub readonly people: List<Person>,
  pub readonly deals: List<Deal>,
  internal readonly reporting_lines: Hierarchy,
  internal readonly history: History,
  internal readonly deputies: Map<Name, Name?>,
  specialists_by_deal: Map<Name, List<Specialist>>,
  rulings_by_deal: Map<Name, List<Ruling>>,
}
  // The reporting lines are those that the people give, and no others.
  claim every person in @people { @reporting_lines.parent(person.name) == person.manager }
  claim every name: Text {
    @reporting_lines.parent(name) is none or any person in @people { person.name == name }
  }
  // So are the deputies.
  claim every person in @people { @deputy(person.name) == person.deputy }
  claim every name, _ in @deputies {
    any person in @people { person.name == name }
  }
  claim @people.all_distinct(person => person.name)
  claim every deal in @deals { @history.has_customer(deal.customer) }

pub fn Book.new(take records: Records) -> Book fails Invalid {
  claim if succeeds { is_permutation(result.deals, old records.deals) }
  claim if succeeds { is_permutation(result.people, old records.people) }
  claim if succeeds {
    (old records.customers).all(customer => result.history.customer(customer.name) == customer)
      and result.history.has_tenures(old records.territories, old records.accounts)
      and result.history.has_events(old records.introductions, old records.meetings)
  }

  claim if succeeds {
    every deal_id: Text {
      are_on_deal(result.specialists(deal_id), deal_id, old records.specialists)
    }
  }

  claim if succeeds {
    every deal_id: Text {
      are_its_rulings(result.rulings(deal_id), deal_id, old records.rulings)
    }
  }

  validate(records)
  reporting_lines = hierarchy_of(:people, records.people.map(p => (p.name, p.manager)))
  history = History(
    hierarchy_of(:customers, records.customers.map(c => (c.name, c.parent))),
    records.customers,
    records.territories,
    records.accounts,
    take records.introductions,
    take records.meetings,
  )

  records.people.sort_by(person => person.name[..])
  records.deals.sort_by(deal => (deal.closed, deal.id[..]))

  Book {
    reporting_lines,
    history,
    deputies: Map.of(records.people, person => (person.name, person.deputy)),
    specialists_by_deal: by_deal(records.specialists),
    rulings_by_deal: index_rulings(records.rulings),
    people: records.people,
    deals: records.deals,
  }
}

// Says that `listed` has each of a deal's specialists as often as `all` does, and no others.
spec fn are_on_deal(listed: [Specialist], deal_id: Str, all: [Specialist]) -> Bool {
  is_permutation(listed, all.filter(specialist => specialist.deal == deal_id))
}

fn by_deal(specialists: [Specialist]) -> Map<Name, List<Specialist>> {
  claim every deal_id: Text {
    are_on_deal(result.get(deal_id) else [], deal_id, specialists)
  }

  sorted = specialists.sorted_by(specialist => specialist.person[..])
  groups = sorted.group_by(specialist => specialist.deal)
  prove every deal_id: Text {
    (groups.get(deal_id) else []) == sorted.filter(each => each.deal == deal_id)
  }

  groups
}

// Says that `listed` has each ruling that the rows make on a deal, once, and no others.
pub spec fn are_its_rulings(listed: [Ruling], deal_id: Str, rows: [RulingRow]) -> Bool {
  opaque
  listed.all_distinct(ruling => ruling.id)
    and listed.all(ruling => ruling.deal == deal_id and ruling.is_made_of(rows))
    and rows.all(row => row.deal != deal_id or listed.any(ruling => ruling.id == row.id))
}

fn index_rulings(rows: [RulingRow]) -> Map<Name, List<Ruling>> {
  proved require are_whole_rulings(rows)
  claim every deal_id: Text { are_its_rulings(result.get(deal_id) else [], deal_id, rows) }

  rulings = rulings_of(rows)
  groups = rulings.group_by(ruling => ruling.deal)
  prove every deal_id: Text {
    (groups.get(deal_id) else []) == rulings.filter(each => each.deal == deal_id)
  }

  groups
}

fn hierarchy_of(table: Table, rows: [(Name, Name?)]) -> Hierarchy {
  proved require rows.all_distinct(row => row.0)
  claim if succeeds {
    every row in rows { result.parent(row.0) == row.1 }
  }

  claim if succeeds {
    every name: Text {
      result.parent(name) is none or any row in rows { row.0 == name }
    }
  }

  var parents = Map<Text, Text>()
  for at, (name, parent) in rows {
    invariant every child, _ in parents {
      any row in rows[..at] { row.0 == child }
    }

    invariant every row in rows[..at] { parents.get(row.0) == row.1 }

    parents[name] = parent else continue
  }

  Hierarchy(parents) catch cycle {
    index = rows.find_where(row => row.0 == cycle.name) else panic("a cycle is made of rows")
    fail Invalid { table, index, problem: :above_itself(cycle.name) }
  }
}

internal fn Book.deputy(self, manager: Str) -> Name? { try @deputies.get(manager) }

pub fn Book.specialists(self, deal_id: Str) -> [Specialist] {
  @specialists_by_deal.get(deal_id) else []
}

// Returns a deal's rulings in order of id.
internal fn Book.rulings(self, deal_id: Str) -> [Ruling] { @rulings_by_deal.get(deal_id) else [] }
