// Tests the claims of those who introduced a buyer, or a company above it.

import time { Date, days_between }
import ./claims { Evidence, Reason, Verdicts }
import ./history { Company, History }
import ./policy { Policy }
import ./records { Deal, Introduction, Meeting }

// `companies` runs from the buyer up to the one that was introduced.
pub spec fn stands(
  introduction: Introduction,
  companies: [Company],
  history: History,
  closed: Date,
  policy: Policy,
) -> Bool {
  opaque
  introduced = companies.last() else return false
  start = Int(introduction.registered.day_number())
  close = Int(closed.day_number())
  deadline = start + policy.follow_up_days
  was_met = any company in companies {
    any met in history.meetings(company.name) { start < met.date.day_number() <= deadline }
  }

  introduced.had_buyer(introduction.registered)
    and start < close <= start + policy.introduction_days
    and (close <= deadline or was_met)
}

// Says that an introduction in the history still covers a deal.
pub spec fn covers_deal(
  introduction: Introduction,
  lineage: [Company],
  history: History,
  closed: Date,
  policy: Policy,
) -> Bool {
  any level, company in lineage {
    history.introductions(company.name).has(introduction)
      and stands(introduction, lineage[..=level], history, closed, policy)
  }
}

pub fn judge_introductions(history: History, deal: Deal, policy: Policy) -> Verdicts {
  spec lineage = history.lineage(deal.customer)

  // The claims that survive are just the introductions that still cover the deal.
  claim every evidence in result.surviving {
    evidence.days_gone == 0
      and evidence.basis is :introduction(introduction)
      and covers_deal(introduction, lineage, history, deal.closed, policy)
  }

  claim every introduction: Introduction {
    if covers_deal(introduction, lineage, history, deal.closed, policy) {
      any evidence in result.surviving { evidence.basis == :introduction(introduction) }
    }
  }

  var verdicts = Verdicts {}
  companies = history.companies(deal)
  for level, company in companies {
    invariant every evidence in verdicts.surviving {
      evidence.days_gone == 0
        and evidence.basis is :introduction(introduction)
        and covers_deal(introduction, lineage, history, deal.closed, policy)
    }

    invariant every done in 0..level {
      every introduction in history.introductions(companies[done].name) {
        if stands(introduction, companies[..=done], history, deal.closed, policy) {
          any evidence in verdicts.surviving { evidence.basis == :introduction(introduction) }
        }
      }
    }

    introductions = history.introductions(company.name)
    for at, introduction in introductions {
      invariant every evidence in verdicts.surviving {
        evidence.days_gone == 0
          and evidence.basis is :introduction(passed)
          and covers_deal(passed, lineage, history, deal.closed, policy)
      }

      invariant every done in introductions[..at] {
        if stands(done, companies[..=level], history, deal.closed, policy) {
          any evidence in verdicts.surviving { evidence.basis == :introduction(done) }
        }
      }

      verdicts.judge(:introduction(introduction), _ => {
        test_against_history(introduction, companies[..=level], history, deal.closed, policy)
      })
    }
  }

  verdicts
}

fn test_against_history(
  introduction: Introduction,
  companies: [Company],
  history: History,
  closed: Date,
  policy: Policy,
) -> Evidence fails Reason {
  require not companies.is_empty()
  claim succeeds == stands(introduction, companies, history, closed, policy)
  claim if succeeds {
    result.basis == :introduction(introduction) and result.days_gone == 0
  }

  registered = introduction.registered
  if not companies[companies.size - 1].had_buyer(registered) { fail :before_acquisition }

  // Meetings further up don't count, or routine visits to a head office would keep every
  // introduction in its group alive.
  next_meeting = first_meeting(history, companies, after: registered)
  test_introduction(introduction, next_meeting, closed, policy)
}

fn first_meeting(history: History, companies: [Company], after: Date) -> Meeting? {
  claim if result is some(first) {
    first.date.day_number() > after.day_number()
      and any company in companies { history.meetings(company.name).has(first) }
  }

  claim every company in companies {
    every other in history.meetings(company.name) {
      if other.date.day_number() > after.day_number() {
        result is some(first) and first.date.day_number() <= other.date.day_number()
      }
    }
  }

  companies
    .filter_map(company => history.next_meeting(company.name, after))
    .min_by(each => each.date)
}

fn test_introduction(
  introduction: Introduction,
  next_meeting: Meeting?,
  closed: Date,
  policy: Policy,
) -> Evidence fails Reason {
  spec start = Int(introduction.registered.day_number())
  spec close = Int(closed.day_number())
  spec deadline = start + policy.follow_up_days

  // An introduction stands just when it's in force at the close, and either a meeting or the close
  // itself came by its deadline.
  claim succeeds
    == (start < close <= start + policy.introduction_days
      and (close <= deadline or (next_meeting is some(met) and met.date.day_number() <= deadline)))

  // A meeting after the close is never given as the reason.
  claim if succeeds and result.follow_up is some(met) { met.date.day_number() <= close }

  age = days_between(introduction.registered, closed)
  if age <= 0 { fail :registered_too_late }

  var evidence = Evidence { basis: :introduction(introduction) }
  days_allowed = min(age, policy.follow_up_days)
  if next_meeting is some(met) and days_between(introduction.registered, met.date) <= days_allowed {
    evidence.follow_up = met
  } else if age > policy.follow_up_days {
    fail :not_followed_up
  }

  if age > policy.introduction_days { fail :too_old }
  evidence
}
