// Tests the claims of those who hold, or once held, a buyer's territory or account.

import time { Date, days_between }
import ./claims { Basis, Evidence, Reason, Verdicts }
import ./history { Company, History }
import ./holders {
  had_manager, had_role, includes, is_covered, one_more_account, served, still_counts, was_above,
}
import ./policy { Policy, Role }
import ./records { Deal, Tenure }

// Says that the survivors are those who had a role recently enough, and that each of them has a
// claim for the last day on which they had it.
pub spec fn are_recent_holders(
  surviving: [Evidence],
  role: Role,
  lineage: [Company],
  history: History,
  close: Int,
  policy: Policy,
) -> Bool {
  surviving.all(evidence => {
    day = close - evidence.days_gone
    evidence.basis is not :introduction(_)
      and still_counts(day, close, policy)
      and had_role(role, evidence.basis.person(), day, lineage, history)
  })
    and every person: Text {
      every day: Int {
        if still_counts(day, close, policy) and had_role(role, person, day, lineage, history) {
          has_claim_since(day, person, surviving, close)
        }
      }
    }
}

pub spec fn has_claim_since(day: Int, person: Str, surviving: [Evidence], close: Int) -> Bool {
  any evidence in surviving {
    evidence.basis.person() == person and close - evidence.days_gone >= day
  }
}

// A buyer is in one territory: its own, or else that of the nearest parent that has one.
pub fn judge_territory(history: History, deal: Deal, policy: Policy) -> Verdicts {
  spec lineage = history.lineage(deal.customer)
  spec close = deal.closed.day_number()
  claim are_recent_holders(result.surviving, :territory_owner, lineage, history, close, policy)

  var verdicts = Verdicts {}
  for level, company in history.companies(deal) {
    invariant every closer in lineage[..level] { closer.territory is none }

    territory = company.territory else continue
    tenures = history.territory_tenures(territory)
    prove every person: Text {
      every day: Int {
        had_role(:territory_owner, person, day, lineage, history)
          == served(person, day, company, tenures)
      }
    }

    judge_tenures(edit verdicts, :territory_owner, tenures, company, [], deal.closed, policy)
    break
  }

  verdicts
}

// A parent company's account manager has the buyer on the days when no closer account has a
// manager.
pub fn judge_accounts(history: History, deal: Deal, policy: Policy) -> Verdicts {
  spec lineage = history.lineage(deal.customer)
  spec close = deal.closed.day_number()
  claim are_recent_holders(result.surviving, :account_manager, lineage, history, close, policy)

  var verdicts = Verdicts {}, closer = List<Tenure>()
  for level, company in history.companies(deal) {
    invariant every day: Int {
      is_covered(day, closer) == had_manager(day, lineage[..level], history)
    }

    invariant are_recent_holders(
      verdicts.surviving,
      :account_manager,
      lineage[..level],
      history,
      close,
      policy,
    )

    tenures = history.account_tenures(company.name)
    proof one_more_account(level, lineage, history)
    judge_tenures(edit verdicts, :account_manager, tenures, company, closer, deal.closed, policy)
    add_in_order(edit closer, tenures)
  }

  verdicts
}

spec fn in_starting_order(tenures: [Tenure]) -> Bool {
  every later in 0..tenures.size {
    every earlier in 0..later { tenures[earlier].first_day <= tenures[later].first_day }
  }
}

fn add_in_order(edit tenures: List<Tenure>, more: [Tenure]) {
  claim in_starting_order(tenures)
  claim every day: Int {
    is_covered(day, tenures) == (is_covered(day, old tenures) or is_covered(day, more))
  }

  tenures.extend(more)
  tenures.sort_by(tenure => tenure.first_day)
}

fn judge_tenures(
  edit verdicts: Verdicts,
  role: Role,
  tenures: [Tenure],
  company: Company,
  closer: [Tenure],
  closed: Date,
  policy: Policy,
) {
  proved require in_starting_order(closer)
  spec close = closed.day_number()
  claim every evidence in old verdicts.surviving { verdicts.surviving.has(evidence) }
  claim every evidence in verdicts.surviving {
    day = close - evidence.days_gone
    (old verdicts.surviving).has(evidence)
      or (evidence.basis is not :introduction(_)
        and still_counts(day, close, policy)
        and served(evidence.basis.person(), day, company, tenures)
        and not is_covered(day, closer))
  }

  claim every person: Text {
    every day: Int {
      if still_counts(day, close, policy)
          and served(person, day, company, tenures)
          and not is_covered(day, closer) {
        has_claim_since(day, person, verdicts.surviving, close)
      }
    }
  }

  for tenure in tenures {
    basis: Basis = if role == :territory_owner { :territory(tenure) } else { :account(tenure) }
    verdicts.judge(basis, () => {
      Evidence { basis, days_gone: days_gone(tenure, company, closer, closed, policy) }
    })
  }
}

spec fn gave_buyer(tenure: Tenure, day: Int, company: Company, closer: [Tenure]) -> Bool {
  includes(tenure, day) and was_above(company, day) and not is_covered(day, closer)
}

// Returns how long before the close a tenure last covered the buyer, which is 0 if it still did.
fn days_gone(
  tenure: Tenure,
  company: Company,
  closer: [Tenure],
  closed: Date,
  policy: Policy,
) -> Size fails Reason {
  proved require in_starting_order(closer)
  spec close = closed.day_number()
  claim if succeeds {
    still_counts(close - result, close, policy)
      and gave_buyer(tenure, close - result, company, closer)
  }

  claim every day: Int {
    if still_counts(day, close, policy) and gave_buyer(tenure, day, company, closer) {
      succeeds and close - result >= day
    }
  }

  if tenure.first_day > closed { fail :started_after_close }

  first = company.counts_from(tenure.first_day)
  last = if tenure.last_day is some(day) and day < closed { day } else { closed }
  if last < first { fail :before_acquisition }

  last_held = last_uncovered_day(first, last, closer) else fail :closer_account
  days = days_between(last_held, closed)
  if days > 0 and days >= policy.fade_days {
    fail if last_held < last { Reason.closer_account } else { Reason.faded }
  }

  days
}

// Returns the last day from `first` to `last` that none of the tenures covers. stints.stet's
// `uncovered_parts` would give it too, but this stays for speed. It runs for every tenure on every
// deal, and builds no list, while stints are only worked out for a deal that has a leaver.
fn last_uncovered_day(first: Date, last: Date, tenures: [Tenure]) -> Date? {
  proved require first <= last and in_starting_order(tenures)
  spec start = first.day_number()
  spec end = last.day_number()
  claim if result is some(found) {
    start <= found.day_number() <= end and not is_covered(found.day_number(), tenures)
  }

  claim every other in start..=end {
    is_covered(other, tenures) or (result is some(found) and found.day_number() >= other)
  }

  var day = last
  for at, tenure in reverse tenures {
    // One pass is enough, since a step back goes before the start of every tenure that was passed.
    invariant every passed in tenures[at..] { not includes(passed, day.day_number()) }
    invariant every later in day.day_number() + 1..=end { is_covered(later, tenures) }

    if not covers(tenure, day) { continue }
    if tenure.first_day <= first { return none }
    day = tenure.first_day.plus_days(-1) else panic("`first` is an earlier date")
  }

  day
}

fn covers(tenure: Tenure, day: Date) -> Bool {
  claim result == includes(tenure, day.day_number())

  tenure.first_day <= day <= (tenure.last_day else day)
}
