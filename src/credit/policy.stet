// The numbers in the compensation plan.

import json { Json }
import ./records { Percent }

pub table Role    | title: Str {
  territory_owner | "territory owner"
  account_manager | "account manager"
  introducer      | "introducer"
}

pub data Policy is Json {
  // A deal is divided by these weights, among the roles that have a surviving claim.
  territory_weight: u32 = 50,
  account_weight: u32 = 30,
  introducer_weight: u32 = 20,

  // A fading share starts at this much of what was the leavers' on their last day, or at their
  // fraction of that day's tie if that's less. It falls evenly to nothing.
  departing_percent: Percent = 50,
  fade_days: u32 = 90,

  // An introduction expires unless someone meets the customer this soon after it's registered.
  follow_up_days: u32 = 30,
  // Even then, it only covers the deals that close this soon after it's registered.
  introduction_days: u32 = 365,

  // Between equal claims, a meeting counts if it was at most this long before the close.
  recent_days: u32 = 90,
}

pub fn Policy.weight(self, role: Role) -> u32 {
  match role {
    :territory_owner => @territory_weight
    :account_manager => @account_weight
    :introducer => @introducer_weight
  }
}
