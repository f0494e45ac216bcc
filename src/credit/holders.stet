// Defines, for the claims, who had a buyer on a day. The code works out stretches of days in two
// ways, for a deal's claims in ownership.stet and for a role's whole history in stints.stet, and
// both are proved against this.
//
// `lineage` is the buyer, and then each company that's ever above it.

part lemmas/holders

import ./history { Company, History }
import ./policy { Policy, Role }
import ./records { Tenure }

pub spec fn had_role(
  role: Role,
  person: Str,
  day: Int,
  lineage: [Company],
  history: History,
) -> Bool {
  opaque
  match role {
    :territory_owner => owned_territory(person, day, lineage, history)
    :account_manager => managed_account(person, day, lineage, history)
    :introducer => false
  }
}

// Says that a person had a role on `last_day`, and not on any later day up to and including `day`.
pub spec fn has_left(
  role: Role,
  person: Str,
  last_day: Int,
  day: Int,
  lineage: [Company],
  history: History,
) -> Bool {
  had_role(role, person, last_day, lineage, history)
    and every later in last_day + 1..=day { not had_role(role, person, later, lineage, history) }
}

pub spec fn owned_territory(person: Str, day: Int, lineage: [Company], history: History) -> Bool {
  any level, company in lineage {
    company.territory is some(territory)
      and lineage[..level].all(closer => closer.territory is none)
      and served(person, day, company, history.territory_tenures(territory))
  }
}

pub spec fn managed_account(person: Str, day: Int, lineage: [Company], history: History) -> Bool {
  any level, company in lineage {
    served(person, day, company, history.account_tenures(company.name))
      and not had_manager(day, lineage[..level], history)
  }
}

pub spec fn had_manager(day: Int, companies: [Company], history: History) -> Bool {
  any company in companies {
    any tenure in history.account_tenures(company.name) { includes(tenure, day) }
  }
}

pub spec fn served(person: Str, day: Int, company: Company, tenures: [Tenure]) -> Bool {
  was_above(company, day)
    and any tenure in tenures { tenure.person == person and includes(tenure, day) }
}

pub spec fn was_above(company: Company, day: Int) -> Bool {
  if company.since is some(since) { since.day_number() <= day } else { true }
}

pub spec fn includes(tenure: Tenure, day: Int) -> Bool {
  tenure.first_day.day_number() <= day
    and if tenure.last_day is some(last_day) { day <= last_day.day_number() } else { true }
}

pub spec fn is_covered(day: Int, tenures: [Tenure]) -> Bool {
  any tenure in tenures { includes(tenure, day) }
}

// Says whether having had the buyer on `day` still gives a claim to a deal that closes on `close`.
pub spec fn still_counts(day: Int, close: Int, policy: Policy) -> Bool {
  day == close or 0 < close - day < policy.fade_days
}
