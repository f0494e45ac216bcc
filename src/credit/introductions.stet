// Tests the claims of those who introduced a buyer, or a company above it.

import time { Date, days_between }
import ./history { History, Company }
import ./claims { Evidence, Reason, Verdicts }
import ./policy { Policy }
import ./records { Deal, Introduction, Meeting }

pub fn judge_introductions(history: History, deal: Deal, policy: Policy) -> Verdicts {
  var verdicts = Verdicts {}
  companies = history.companies(deal)
  for level, company in companies {
    for introduction in history.introductions(company.name) {
      verdicts.judge(:introduction(introduction), _ => {
        registered = introduction.registered
        if not company.had_buyer(registered) { fail :before_acquisition }

        // Meetings further up don't count, or routine visits to a head office would keep every
        // introduction in its group alive.
        next_meeting = first_meeting(history, companies[..=level], after: registered)
        test_introduction(introduction, next_meeting, deal.closed, policy)
      })
    }
  }

  verdicts
}

fn first_meeting(history: History, companies: [Company], after: Date) -> Meeting? {
  companies
    .filter_map(company => history.next_meeting(company.name, after))
    .min_by(each => each.date)
}

fn test_introduction(
  introduction: Introduction,
  next_meeting: Meeting?,
  closed: Date,
  policy: Policy,
) -> Evidence fails Reason {
  spec start = Int(introduction.registered.day_number())
  spec close = Int(closed.day_number())
  spec deadline = start + policy.follow_up_days

  // An introduction stands just when it's in force at the close, and either a meeting or the close
  // itself came by its deadline.
  claim succeeds
    == (start < close <= start + policy.introduction_days
      and (close <= deadline or (next_meeting is some(met) and met.date.day_number() <= deadline)))

  // A meeting after the close is never given as the reason.
  claim if succeeds and result.follow_up is some(met) { met.date.day_number() <= close }

  age = days_between(introduction.registered, closed)
  if age <= 0 { fail :registered_too_late }

  var evidence = Evidence { basis: :introduction(introduction) }
  days_allowed = min(age, policy.follow_up_days)
  if next_meeting is some(met) and days_between(introduction.registered, met.date) <= days_allowed {
    evidence.follow_up = met
  } else if age > policy.follow_up_days {
    fail :not_followed_up
  }

  if age > policy.introduction_days { fail :too_old }
  evidence
}
