// Valid records, indexed for the questions that a claim raises. Every list is sorted by all that
// tells its records apart, so that the order in which they were supplied decides nothing.

import time { Date }
import ./hierarchy { Hierarchy }
import ./records {
  Customer, Deal, Introduction, Meeting, Name, Person, Records, Specialist, Tenure,
}
import ./validation { Invalid, Table, validate }

pub type Book {
  pub readonly people: List<Person>,
  pub readonly deals: List<Deal>,
  pub readonly reporting_lines: Hierarchy,
  parent_companies: Hierarchy,
  customers: Map<Name, Customer>,
  tenures_by_territory: Map<Name, List<Tenure>>,
  tenures_by_account: Map<Name, List<Tenure>>,
  introductions_by_customer: Map<Name, List<Introduction>>,
  meetings_by_customer: Map<Name, List<Meeting>>,
  meetings_by_attendees: Map<(Name, Name), List<Meeting>>,
  specialists_by_deal: Map<Name, List<Specialist>>,
}

pub fn Book.new(take records: Records) -> Book fails Invalid {
  validate(records)
  reporting_lines = hierarchy_of(:people, records.people.map(p => (p.name, p.manager)))
  parent_companies = hierarchy_of(:customers, records.customers.map(c => (c.name, c.parent)))

  records.people.sort_by(person => person.name[..])
  records.deals.sort_by(deal => (deal.closed, deal.id[..]))
  records.introductions.sort_by(introduction => (introduction.registered, introduction.person[..]))
  records.meetings.sort_by(meeting => (meeting.date, meeting.person[..]))
  records.specialists.sort_by(specialist => specialist.person[..])

  Book {
    reporting_lines,
    parent_companies,
    customers: Map.of(records.customers, customer => (customer.name, customer)),
    tenures_by_territory: by_scope(records.territories),
    tenures_by_account: by_scope(records.accounts),
    introductions_by_customer: records.introductions.group_by(each => each.customer),
    meetings_by_customer: records.meetings.group_by(meeting => meeting.customer),
    meetings_by_attendees: records.meetings.group_by(meeting => (meeting.person, meeting.customer)),
    specialists_by_deal: records.specialists.group_by(specialist => specialist.deal),
    people: records.people,
    deals: records.deals,
  }
}

fn hierarchy_of(table: Table, rows: [(Name, Name?)]) -> Hierarchy {
  var parents = Map<Text, Text>()
  for (name, parent) in rows { parents[name] = parent else continue }

  Hierarchy(parents) catch cycle {
    index = rows.find_where(row => row.0 == cycle.name) else panic("a cycle is made of rows")
    fail Invalid { table, index, problem: :above_itself(cycle.name) }
  }
}

fn by_scope(tenures: [Tenure]) -> Map<Name, List<Tenure>> {
  tenures
    .sorted_by(t => (t.first_day, t.person[..], t.last_day is none, t.last_day else t.first_day))
    .group_by(tenure => tenure.scope)
}

// The buyer, or a company above it.
pub data Company {
  name: Name,
  territory: Name?,
  since: Date?,  // The day on which the buyer came under it, or none if it always was.
}

pub fn Company.had_buyer(self, day: Date) -> Bool { (@since else day) <= day }

// Returns `day`, or the day on which the buyer came under this company, if that's later.
pub fn Company.counts_from(self, day: Date) -> Date {
  if @since is some(since) and since > day { since } else { day }
}

// Returns a deal's buyer, and then each company that was above it on the day of the close.
pub fn Book.companies(self, deal: Deal) -> List<Company> {
  var companies = @lineage(deal.customer)
  companies.retain(company => company.had_buyer(deal.closed))
  companies
}

// Returns a buyer, and then each company that's ever above it.
pub fn Book.lineage(self, buyer: Name) -> List<Company> {
  var companies = List<Company>(), since: Date? = none
  for name in @parent_companies.line(buyer) {
    customer = @customers[name]
    company = Company { name: customer.name, territory: customer.territory, since }
    companies.push(company)
    if customer.parent_since is some(acquired) { since = company.counts_from(acquired) }
  }

  companies
}

pub fn Book.territory_history(self, territory: Str) -> [Tenure] {
  @tenures_by_territory.get(territory) else []
}

pub fn Book.account_history(self, customer: Str) -> [Tenure] {
  @tenures_by_account.get(customer) else []
}

pub fn Book.introductions(self, customer: Str) -> [Introduction] {
  @introductions_by_customer.get(customer) else []
}

pub fn Book.specialists(self, deal_id: Str) -> [Specialist] {
  @specialists_by_deal.get(deal_id) else []
}

// Returns the first meeting that anyone had with a customer after a day.
pub fn Book.next_meeting(self, customer: Str, after: Date) -> Meeting? {
  meetings = try @meetings_by_customer.get(customer)
  meetings.get(meetings.partition_point(meeting => meeting.date <= after))
}

// Returns the last meeting that a person had with a customer, on or before a day.
pub fn Book.last_meeting(self, person: Name, customer: Name, until: Date) -> Meeting? {
  meetings = try @meetings_by_attendees.get((person, customer))
  meetings[..meetings.partition_point(meeting => meeting.date <= until)].last()
}
