// The dated evidence about each customer, indexed for the questions that a claim raises. Primary
// credit is settled from it before any ruling applies, so it mustn't come to hold the specialists.
//
// Every list is sorted by all that tells its records apart, so that the order in which they were
// supplied decides nothing.

import time { Date }
import ./hierarchy { Hierarchy }
import ./records { Customer, Deal, Introduction, Meeting, Name, Tenure }

pub type History {
  parent_companies: Hierarchy,
  customers: Map<Text, Customer>,
  tenures_by_territory: Map<Name, List<Tenure>>,
  tenures_by_account: Map<Name, List<Tenure>>,
  introductions_by_customer: Map<Name, List<Introduction>>,
  meetings_by_customer: Map<Name, List<Meeting>>,
  meetings_by_attendees: Map<(Name, Name), List<Meeting>>,
}
  // A customer's parent is a customer too.
  claim every name: Text {
    if @parent_companies.parent(name) is some(parent) { @customers.has(parent) }
  }
  claim every name, customer in @customers {
    customer.name == name and @parent_companies.parent(name) == customer.parent
  }
  claim every _, meetings in @meetings_by_customer { are_in_order(meetings) }
  claim are_regrouped(@meetings_by_attendees, @meetings_by_customer)

spec fn are_regrouped(
  by_attendees: Map<(Name, Name), List<Meeting>>,
  by_customer: Map<Name, List<Meeting>>,
) -> Bool {
  opaque
  (every attendees, group in by_attendees {
    are_in_order(group) and every each in group {
      each.person == attendees.0 and by_customer.get(attendees.1) is some(all) and all.has(each)
    }
  })
    and every customer, all in by_customer {
      every each in all {
        by_attendees.get((each.person, customer)) is some(group) and group.has(each)
      }
    }
}

spec fn are_in_order(meetings: [Meeting]) -> Bool {
  every later in 0..meetings.size {
    every earlier in 0..later { meetings[earlier].date <= meetings[later].date }
  }
}

// Says that the history has just these introductions and meetings, each under its own customer.
pub spec fn History.has_events(self, introductions: [Introduction], meetings: [Meeting]) -> Bool {
  every customer: Text {
    (every each in @introductions(customer) {
      introductions.has(each) and each.customer == customer
    }) and (every each in @meetings(customer) { meetings.has(each) and each.customer == customer })
  }
    and introductions.all(each => @introductions(each.customer).has(each))
    and meetings.all(each => @meetings(each.customer).has(each))
}

// Says that the history has just these tenures, each under its own territory or account.
pub spec fn History.has_tenures(self, territories: [Tenure], accounts: [Tenure]) -> Bool {
  every scope: Text {
    every tenure: Tenure {
      @territory_tenures(scope).has(tenure) == (territories.has(tenure) and tenure.scope == scope)
        and @account_tenures(scope).has(tenure) == (accounts.has(tenure) and tenure.scope == scope)
    }
  }
}

internal fn History.new(
  take parent_companies: Hierarchy,
  customers: [Customer],
  territories: [Tenure],
  accounts: [Tenure],
  take introductions: List<Introduction>,
  take meetings: List<Meeting>,
) -> History {
  proved require customers.all_distinct(customer => customer.name)
  proved require every customer in customers {
    parent_companies.parent(customer.name) == customer.parent
  }

  proved require every name: Text {
    if parent_companies.parent(name) is some(parent) { customers.any(each => each.name == parent) }
  }

  claim every name: Text {
    result.has_customer(name) == customers.any(each => each.name == name)
  }

  claim every customer in customers { result.customer(customer.name) == customer }
  claim result.has_tenures(territories, accounts)
  claim result.has_events(old introductions, old meetings)

  meetings.sort_by(meeting => (meeting.date, meeting.person[..]))
  prove are_in_order(meetings)

  History {
    parent_companies,
    customers: Map.of(customers, customer => (Text(customer.name), customer)),
    tenures_by_territory: by_scope(territories),
    tenures_by_account: by_scope(accounts),
    introductions_by_customer: index_introductions(introductions),
    meetings_by_customer: index_meetings(meetings),
    meetings_by_attendees: index_by_attendees(meetings),
  }
}

fn index_introductions(take introductions: List<Introduction>) -> Map<Name, List<Introduction>> {
  claim every customer, group in result {
    every each in group { (old introductions).has(each) and each.customer == customer }
  }

  claim every each in old introductions {
    result.get(each.customer) is some(group) and group.has(each)
  }

  introductions.sort_by(introduction => (introduction.registered, introduction.person[..]))
  introductions.group_by(each => each.customer)
}

fn index_meetings(meetings: [Meeting]) -> Map<Name, List<Meeting>> {
  proved require are_in_order(meetings)
  claim every _, group in result { are_in_order(group) }
  claim every customer, group in result {
    every each in group { meetings.has(each) and each.customer == customer }
  }

  claim every each in meetings { result.get(each.customer) is some(group) and group.has(each) }

  meetings.group_by(meeting => meeting.customer)
}

fn index_by_attendees(meetings: [Meeting]) -> Map<(Name, Name), List<Meeting>> {
  proved require are_in_order(meetings)
  claim every _, group in result { are_in_order(group) }
  claim every attendees, group in result {
    every each in group {
      meetings.has(each) and (each.person, each.customer) == attendees
    }
  }

  claim every each in meetings {
    result.get((each.person, each.customer)) is some(group) and group.has(each)
  }

  meetings.group_by(meeting => (meeting.person, meeting.customer))
}

fn by_scope(tenures: [Tenure]) -> Map<Name, List<Tenure>> {
  claim every scope, group in result {
    every each in group { tenures.has(each) and each.scope == scope }
  }

  claim every each in tenures { result.get(each.scope) is some(group) and group.has(each) }

  tenures
    .sorted_by(t => (t.first_day, t.person[..], t.last_day is none, t.last_day else t.first_day))
    .group_by(tenure => tenure.scope)
}

pub spec fn History.customer(self, name: Str) -> Customer? { @customers.get(name) }

pub fn History.has_customer(self, name: Str) -> Bool { @customers.has(name) }

// The buyer, or a company above it.
pub data Company {
  name: Name,
  territory: Name?,
  since: Date?,  // The day on which the buyer came under it, or none if it always was.
}

pub fn Company.had_buyer(self, day: Date) -> Bool { (@since else day) <= day }

// Returns `day`, or the day on which the buyer came under this company, if that's later.
pub fn Company.counts_from(self, day: Date) -> Date {
  if @since is some(since) and since > day { since } else { day }
}

// The buyer came under each company no earlier than it came under those between them.
pub spec fn nearest_first(companies: [Company]) -> Bool {
  every level in 0..companies.size {
    every closer in 0..level { is_no_later(companies[closer].since, companies[level].since) }
  }
}

spec fn is_no_later(since: Date?, other: Date?) -> Bool {
  day = since else return true
  other is some(other_day) and day.day_number() <= other_day.day_number()
}

// Returns a deal's buyer, and then each company that was above it on the day of the close.
pub fn History.companies(self, deal: Deal) -> List<Company> {
  spec all = @lineage(deal.customer)
  claim result.is_prefix_of(all)
  claim every level, company in all { company.had_buyer(deal.closed) == (level < result.size) }

  var companies = @lineage(deal.customer)
  if companies.find_where(company => not company.had_buyer(deal.closed)) is some(level) {
    companies.truncate(level)
  }

  companies
}

// Says that the companies run from the buyer, by each one's parent, up to one that has none.
spec fn History.is_lineage(self, companies: [Company], buyer: Str) -> Bool {
  opaque
  companies.first() is some(first)
    and first.name == buyer
    and first.since is none
    and every level, company in companies {
      @customer(company.name) is some(customer)
        and company.territory == customer.territory
        and if companies.get(level + 1) is some(above) {
          customer.parent == above.name and above.since == @since_above(company)
        } else {
          customer.parent is none
        }
    }
}

// The buyer came under a company's parent once it was under the company, and that was bought.
spec fn History.since_above(self, company: Company) -> Date? {
  acquired = @customer(company.name)?.parent_since else return company.since
  if company.since is some(since) and since > acquired { since } else { acquired }
}

// Returns a buyer, and then each company that's ever above it.
pub fn History.lineage(self, buyer: Name) -> List<Company> {
  require @has_customer(buyer)
  claim never panics
  claim terminates
  claim @is_lineage(result, buyer)
  claim nearest_first(result)

  var companies = List<Company>(), since: Date? = none
  names = @parent_companies.line(buyer)
  for level, name in names {
    invariant companies.size == level
    invariant every at, each in companies {
      each.name == names[at] and each.territory == @customer(each.name)?.territory
    }

    invariant every at in 1..level { companies[at].since == @since_above(companies[at - 1]) }
    invariant if level == 0 {
      since is none
    } else {
      companies[0].since is none and since == @since_above(companies[level - 1])
    }

    invariant every closer in companies { is_no_later(closer.since, since) }

    customer = @customers[name]
    company = Company { name: customer.name, territory: customer.territory, since }
    companies.push(company)
    if customer.parent_since is some(acquired) { since = company.counts_from(acquired) }
  }

  companies
}

pub fn History.territory_tenures(self, territory: Str) -> [Tenure] {
  @tenures_by_territory.get(territory) else []
}

pub fn History.account_tenures(self, customer: Str) -> [Tenure] {
  @tenures_by_account.get(customer) else []
}

pub fn History.introductions(self, customer: Str) -> [Introduction] {
  @introductions_by_customer.get(customer) else []
}

pub spec fn History.meetings(self, customer: Str) -> [Meeting] {
  @meetings_by_customer.get(customer) else []
}

// Returns the first meeting that anyone had with a customer after a day.
pub fn History.next_meeting(self, customer: Str, after: Date) -> Meeting? {
  claim if result is some(next) { @meetings(customer).has(next) and next.date > after }
  claim every other in @meetings(customer) {
    if other.date > after { result is some(next) and next.date <= other.date }
  }

  meetings = try @meetings_by_customer.get(customer)
  meetings.get(meetings.partition_point(meeting => meeting.date <= after))
}

// Returns the last meeting that a person had with a customer, on or before a day.
pub fn History.last_meeting(self, person: Name, customer: Name, until: Date) -> read Meeting? {
  claim if result is some(last) {
    @meetings(customer).has(last) and last.person == person and last.date <= until
  }

  claim every other in @meetings(customer) {
    if other.person == person and other.date <= until {
      result is some(last) and last.date >= other.date
    }
  }

  meetings = try @meetings_by_attendees.get((person, customer))
  meetings[..meetings.partition_point(meeting => meeting.date <= until)].last()
}
