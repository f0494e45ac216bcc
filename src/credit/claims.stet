// Claims to a deal's credit, and what becomes of them. Nobody has to file one: each tenure of
// the buyer's territory is a claim, and so is each account tenure and introduction of the buyer or
// a company above it.

import time { Date }
import ./records { Introduction, Meeting, Name, RulingRow, Tenure }

// The record that a claim rests on.
pub type Basis = territory(Tenure) | account(Tenure) | introduction(Introduction)

pub fn Basis.person(self) -> Name {
  match self {
    :territory(tenure) | :account(tenure) => tenure.person
    :introduction(introduction) => introduction.person
  }
}

pub fn Basis.registered(self) -> Date? {
  if self is :introduction(introduction) { introduction.registered } else { none }
}

// A claim that passed its test, and what supports it.
pub data Evidence {
  basis: Basis,
  days_gone: Size = 0,         // From a departing owner's last day with the buyer to the close.
  follow_up: Meeting? = none,  // The meeting that kept an introduction from expiring.

  // The claimant's own, which is only looked for in a tie. A departing owner's is the one that was
  // recent on their last day.
  recent_meeting: Meeting? = none,
}

pub table Reason         | explanation: Str {
  started_after_close    | "it began after the close"
  before_acquisition     | "the buyer wasn't yet part of that company"
  closer_account         | "an account closer to the buyer had its own manager"
  faded                  | "it ended so long ago that the share has faded away"
  registered_too_late    | "it wasn't registered before the day of the close"
  not_followed_up        | "nobody followed it up in time"
  too_old                | "it had run out before the close"
  already_claiming       | "the same person has another claim to this role that's at least as strong"
  earlier_introduction   | "an earlier introduction still stood"
  no_recent_meeting      | "someone with an equal claim had met the customer recently"
  lost_on_last_day       | "they had no recent meeting on their last day, and a joint owner did"
  repeat_without_meeting | "it was a repeat with no meeting to follow it up in time"
  ruled_out              | "a ruling gave them nothing"
}

pub data Rejection {
  basis: Basis,
  reason: Reason,

  // Someone who is ruled out has the evidence that tied, and their row of the ruling. A report may
  // hold millions of other rejections, so these two are kept out of line.
  evidence: Frozen<Evidence>? = none,
  ruling: Frozen<RulingRow>? = none,
}

// The claims to one role on one deal.
pub data Verdicts { surviving: List<Evidence> = [], rejected: List<Rejection> = [] }

// Runs a claim's test, and records how it went.
pub fn Verdicts.judge(edit self, basis: Basis, test_claim: fn() -> Evidence fails Reason) {
  evidence = test_claim() catch reason { return @rejected.push(Rejection { basis, reason }) }
  @surviving.push(evidence)
}
