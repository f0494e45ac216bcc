// Tests the claims of those who hold, or once held, a buyer's territory or account.

import time { Date, days_between }
import ./history { History, Company }
import ./claims { Evidence, Reason, Verdicts }
import ./departures { Departure, Stint, end_of_time, find_departures }
import ./policy { Policy, Role }
import ./records { Deal, Name, Tenure }

// A buyer is in one territory: its own, or else that of the nearest parent that has one.
pub fn judge_territory(history: History, deal: Deal, policy: Policy) -> Verdicts {
  var verdicts = Verdicts {}
  for company in history.companies(deal) {
    territory = company.territory else continue
    for tenure in history.territory_tenures(territory) {
      verdicts.judge(:territory(tenure), basis => {
        Evidence { basis, days_gone: days_gone(tenure, company, [], deal.closed, policy) }
      })
    }

    break
  }

  verdicts
}

// A parent company's account manager has the buyer on the days when no closer account has a
// manager.
pub fn judge_accounts(history: History, deal: Deal, policy: Policy) -> Verdicts {
  var verdicts = Verdicts {}, closer = List<Tenure>()
  for company in history.companies(deal) {
    tenures = history.account_tenures(company.name)
    for tenure in tenures {
      verdicts.judge(:account(tenure), basis => {
        Evidence { basis, days_gone: days_gone(tenure, company, closer, deal.closed, policy) }
      })
    }

    closer.extend(tenures)
  }

  verdicts
}

// Returns how long before the close a tenure last covered the buyer, which is 0 if it still did.
fn days_gone(
  tenure: Tenure,
  company: Company,
  closer: [Tenure],
  closed: Date,
  policy: Policy,
) -> Size fails Reason {
  if tenure.first_day > closed { fail :started_after_close }

  first = company.counts_from(tenure.first_day)
  last = if tenure.last_day is some(day) and day < closed { day } else { closed }
  if last < first { fail :before_acquisition }

  last_held = last_uncovered_day(first, last, closer) else fail :closer_account
  days = days_between(last_held, closed)
  if days > 0 and days >= policy.fade_days {
    fail if last_held < last { Reason.closer_account } else { Reason.faded }
  }

  days
}

fn last_uncovered_day(first: Date, last: Date, tenures: [Tenure]) -> Date? {
  var day = last
  while tenures.first_where(tenure => covers(tenure, day)) is some(covering) {
    if covering.first_day <= first { return none }
    day = covering.first_day.plus_days(-1) else panic("`first` is an earlier date")
  }

  day
}

fn covers(tenure: Tenure, day: Date) -> Bool {
  tenure.first_day <= day <= (tenure.last_day else day)
}

// Returns every departure from one of a buyer's roles. It isn't told when a deal closed, so that
// all of the buyer's deals see the same history.
pub fn departures_from(history: History, buyer: Name, role: Role) -> List<Departure> {
  find_departures(match role {
    :territory_owner => territory_stints(history, buyer)
    :account_manager => account_stints(history, buyer)
    :introducer => []
  })
}

fn territory_stints(history: History, buyer: Name) -> List<Stint> {
  for company in history.lineage(buyer) {
    territory = company.territory else continue
    return stints_under(company, history.territory_tenures(territory))
  }

  []
}

fn account_stints(history: History, buyer: Name) -> List<Stint> {
  var stints = List<Stint>()
  for company in history.lineage(buyer) {
    managed = stints_under(company, history.account_tenures(company.name))
    stints.sort_by(stint => stint.first_day)
    stints += managed.flat_map(stint => uncovered_parts(stint, closer: stints))
  }

  stints
}

fn stints_under(company: Company, tenures: [Tenure]) -> List<Stint> {
  tenures.filter_map(tenure => {
    first_day = company.counts_from(tenure.first_day).day_number()
    last_day = tenure.last_day?.day_number() else end_of_time
    if first_day <= last_day { Stint { person: tenure.person, first_day, last_day } } else { none }
  })
}

// `closer` has to be in the order of its first days.
fn uncovered_parts(stint: Stint, closer: [Stint]) -> List<Stint> {
  var parts = List<Stint>(), first_day: Int = stint.first_day
  for cover in closer {
    if cover.first_day > stint.last_day { break }
    if cover.first_day > first_day {
      parts.push(Stint { ..stint, first_day, last_day: cover.first_day - 1 })
    }

    first_day = max(first_day, cover.last_day + 1)
  }

  if first_day <= stint.last_day { parts.push(Stint { ..stint, first_day }) }
  parts
}
