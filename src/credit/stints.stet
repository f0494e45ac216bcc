// Works out the days on which each tenure gave its holder the buyer, over a role's whole history.

import time { Date, DayNumber }
import ./history { Company, History }
import ./holders { had_manager, had_role, is_covered, one_more_account, served, was_above }
import ./policy { Role }
import ./records { Name, Tenure }

// No deal can close after this day.
pub const end_of_time: DayNumber = Date { year: 9999, month: 12, day: 31 }.day_number()

// A stretch of days, including both ends, on each of which a person had the buyer.
pub data Stint { person: Name, first_day: DayNumber, last_day: DayNumber }
  where first_day <= last_day

pub spec fn Stint.includes(self, day: Int) -> Bool { @first_day <= day <= @last_day }

pub spec fn has_stint(person: Str, day: Int, stints: [Stint]) -> Bool {
  any stint in stints { stint.person == person and stint.includes(day) }
}

pub spec fn in_order(stints: [Stint]) -> Bool {
  every later in 0..stints.size {
    every earlier in 0..later { stints[earlier].first_day <= stints[later].first_day }
  }
}

spec fn is_taken(day: Int, stints: [Stint]) -> Bool {
  any stint in stints { stint.includes(day) }
}

pub spec fn are_the_stints(
  stints: [Stint],
  role: Role,
  lineage: [Company],
  history: History,
) -> Bool {
  every person: Text {
    every day: Int {
      if day <= end_of_time {
        has_stint(person, day, stints) == had_role(role, person, day, lineage, history)
      }
    }
  }
}

// Returns all the stretches of days in which anyone had one of a buyer's roles.
pub fn role_stints(history: History, buyer: Name, role: Role) -> List<Stint> {
  require history.has_customer(buyer)
  claim never panics
  claim terminates
  claim in_order(result) and are_the_stints(result, role, history.lineage(buyer), history)

  var stints = match role {
    :territory_owner => territory_stints(history, buyer)
    :account_manager => account_stints(history, buyer)
    :introducer => []
  }

  stints.sort_by(stint => stint.first_day)
  stints
}

fn territory_stints(history: History, buyer: Name) -> List<Stint> {
  spec lineage = history.lineage(buyer)
  claim are_the_stints(result, :territory_owner, lineage, history)

  for level, company in history.lineage(buyer) {
    invariant every closer in lineage[..level] { closer.territory is none }

    territory = company.territory else continue
    return stints_under(company, history.territory_tenures(territory))
  }

  []
}

fn account_stints(history: History, buyer: Name) -> List<Stint> {
  spec lineage = history.lineage(buyer)
  claim are_the_stints(result, :account_manager, lineage, history)

  // `closer` has whole stints, since there can be far more of the parts that `stints` has.
  var stints = List<Stint>(), closer = List<Stint>()
  for level, company in history.lineage(buyer) {
    invariant every day: Int {
      if day <= end_of_time and (level == 0 or was_above(lineage[level - 1], day)) {
        is_taken(day, closer) == had_manager(day, lineage[..level], history)
      }
    }

    managed = stints_under(company, history.account_tenures(company.name))
    proof one_more_account(level, lineage, history)
    prove every day: Int {
      if level > 0 and was_above(company, day) { was_above(lineage[level - 1], day) }
    }

    stints += parts_in_gaps(managed, closer)
    closer += managed
  }

  stints
}

fn stints_under(company: Company, tenures: [Tenure]) -> List<Stint> {
  claim every person: Text {
    every day: Int {
      if day <= end_of_time {
        has_stint(person, day, result) == served(person, day, company, tenures)
      }
    }
  }

  claim every day: Int {
    if day <= end_of_time {
      is_taken(day, result) == (was_above(company, day) and is_covered(day, tenures))
    }
  }

  tenures.filter_map(tenure => {
    first_day = company.counts_from(tenure.first_day).day_number()
    last_day = tenure.last_day?.day_number() else end_of_time
    if first_day <= last_day { Stint { person: tenure.person, first_day, last_day } } else { none }
  })
}

// Returns the parts of `farther` that none of `closer` covers.
fn parts_in_gaps(farther: [Stint], closer: [Stint]) -> List<Stint> {
  claim every person: Text {
    every day: Int {
      has_stint(person, day, result)
        == (has_stint(person, day, farther) and not is_taken(day, closer))
    }
  }

  sorted = closer.sorted_by(stint => stint.first_day)
  var parts = List<Stint>()
  for stint in farther { parts += uncovered_parts(stint, closer: sorted) }

  parts
}

// Returns every part of a stint that no closer account covers, since each can end in a departure.
// To judge a claim, ownership.stet needs just the last such day, and finds it more cheaply.
fn uncovered_parts(stint: Stint, closer: [Stint]) -> List<Stint> {
  proved require in_order(closer)
  claim every part in result { part.person == stint.person }
  claim every day: Int {
    is_taken(day, result) == (stint.includes(day) and not is_taken(day, closer))
  }

  var parts = List<Stint>(), first_day: Int = stint.first_day
  for at, cover in closer {
    invariant first_day >= stint.first_day
    invariant every done in closer[..at] { done.last_day < first_day }
    invariant every day: Int {
      is_taken(day, parts)
        == (day < first_day and stint.includes(day) and not is_taken(day, closer))
    }

    if cover.first_day > stint.last_day { break }
    if cover.first_day > first_day {
      parts.push(Stint { ..stint, first_day, last_day: cover.first_day - 1 })
    }

    first_day = max(first_day, cover.last_day + 1)
  }

  if first_day <= stint.last_day { parts.push(Stint { ..stint, first_day }) }
  parts
}
