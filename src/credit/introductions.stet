// Tests the claims of those who introduced a buyer, or a company above it.

import time { Date, DayNumber, days_between }
import ./claims { Evidence, Reason, Verdicts }
import ./history { Company, History }
import ./policy { Policy }
import ./records { Deal, Introduction, Meeting, Name }

// Says that the same person registered the buyer, or a company then above it, on an earlier day.
spec fn repeats(introduction: Introduction, lineage: [Company], history: History) -> Bool {
  any company in lineage {
    any earlier in history.introductions(company.name) {
      earlier.person == introduction.person
        and earlier.registered.day_number() < introduction.registered.day_number()
        and company.had_buyer(earlier.registered)
    }
  }
}

// `companies` runs from the buyer up to the one that was introduced.
pub spec fn stands(
  introduction: Introduction,
  is_repeat: Bool,
  companies: [Company],
  history: History,
  closed: Date,
  policy: Policy,
) -> Bool {
  opaque
  introduced = companies.last() else return false
  start = Int(introduction.registered.day_number())
  close = Int(closed.day_number())
  deadline = start + policy.follow_up_days
  was_met = any company in companies {
    any met in history.meetings(company.name) {
      start < met.date.day_number() <= min(deadline, close)
    }
  }

  introduced.had_buyer(introduction.registered)
    and start < close <= start + policy.introduction_days
    and (was_met or (close <= deadline and not is_repeat))
}

// `level` is the introduced company's place in the lineage.
spec fn stands_at(
  introduction: Introduction,
  level: Int,
  lineage: [Company],
  history: History,
  closed: Date,
  policy: Policy,
) -> Bool {
  require 0 <= level < lineage.size

  is_repeat = repeats(introduction, lineage, history)
  stands(introduction, is_repeat, lineage[..=level], history, closed, policy)
}

// Says that an introduction in the history still covers a deal.
pub spec fn covers_deal(
  introduction: Introduction,
  lineage: [Company],
  history: History,
  closed: Date,
  policy: Policy,
) -> Bool {
  any level, company in lineage {
    history.introductions(company.name).has(introduction)
      and stands_at(introduction, level, lineage, history, closed, policy)
  }
}

pub fn judge_introductions(history: History, deal: Deal, policy: Policy) -> Verdicts {
  spec lineage = history.lineage(deal.customer)

  // The claims that survive are just the introductions that still cover the deal.
  claim every evidence in result.surviving {
    evidence.days_gone == 0
      and evidence.basis is :introduction(introduction)
      and covers_deal(introduction, lineage, history, deal.closed, policy)
  }

  claim every introduction: Introduction {
    if covers_deal(introduction, lineage, history, deal.closed, policy) {
      any evidence in result.surviving { evidence.basis == :introduction(introduction) }
    }
  }

  var verdicts = Verdicts {}
  companies = history.companies(deal)
  first_days = first_registrations(history.lineage(deal.customer), history)
  for level, company in companies {
    invariant every evidence in verdicts.surviving {
      evidence.days_gone == 0
        and evidence.basis is :introduction(introduction)
        and covers_deal(introduction, lineage, history, deal.closed, policy)
    }

    invariant every done in 0..level {
      every introduction in history.introductions(companies[done].name) {
        if stands_at(introduction, done, lineage, history, deal.closed, policy) {
          any evidence in verdicts.surviving { evidence.basis == :introduction(introduction) }
        }
      }
    }

    introductions = history.introductions(company.name)
    for at, introduction in introductions {
      invariant every evidence in verdicts.surviving {
        evidence.days_gone == 0
          and evidence.basis is :introduction(passed)
          and covers_deal(passed, lineage, history, deal.closed, policy)
      }

      invariant every done in introductions[..at] {
        if stands_at(done, level, lineage, history, deal.closed, policy) {
          any evidence in verdicts.surviving { evidence.basis == :introduction(done) }
        }
      }

      is_repeat = first_days.get(introduction.person) is some(first)
        and first < introduction.registered.day_number()
      prove is_repeat == repeats(introduction, lineage, history)
      verdicts.judge(:introduction(introduction), () => {
        test_against_history(
          introduction,
          is_repeat,
          companies[..=level],
          history,
          deal.closed,
          policy,
        )
      })
    }
  }

  verdicts
}

// Returns the day on which each person first registered the buyer, or a company then above it.
fn first_registrations(lineage: [Company], history: History) -> Map<Name, DayNumber> {
  claim every introduction: Introduction {
    repeats(introduction, lineage, history)
      == (result.get(introduction.person) is some(first)
        and first < introduction.registered.day_number())
  }

  counted = lineage.flat_map(
    company => history.introductions(company.name)
      .filter(each => company.had_buyer(each.registered))
  )
  prove every company in lineage {
    every each in history.introductions(company.name) {
      if company.had_buyer(each.registered) { counted.has(each) }
    }
  }

  prove every each in counted {
    any company in lineage {
      history.introductions(company.name).has(each) and company.had_buyer(each.registered)
    }
  }

  var first_days = Map<Name, DayNumber>()
  for at, introduction in counted {
    invariant every person, first in first_days {
      any done in counted[..at] {
        done.person == person and done.registered.day_number() == first
      }
    }

    invariant every done in counted[..at] {
      first_days.get(done.person) is some(first) and first <= done.registered.day_number()
    }

    day = introduction.registered.day_number()
    edit first_day = first_days.get_or_insert(introduction.person, day)
    first_day = min(first_day, day)
  }

  first_days
}

fn test_against_history(
  introduction: Introduction,
  is_repeat: Bool,
  companies: [Company],
  history: History,
  closed: Date,
  policy: Policy,
) -> Evidence fails Reason {
  require not companies.is_empty()
  claim succeeds == stands(introduction, is_repeat, companies, history, closed, policy)
  claim if succeeds {
    result.basis == :introduction(introduction) and result.days_gone == 0
  }

  registered = introduction.registered
  if not companies[companies.size - 1].had_buyer(registered) { fail :before_acquisition }

  // Meetings further up don't count, or routine visits to a head office would keep every
  // introduction in its group alive.
  next_meeting = first_meeting(history, companies, after: registered)
  test_introduction(introduction, is_repeat, next_meeting, closed, policy)
}

fn first_meeting(history: History, companies: [Company], after: Date) -> Meeting? {
  claim if result is some(first) {
    first.date.day_number() > after.day_number()
      and any company in companies { history.meetings(company.name).has(first) }
  }

  claim every company in companies {
    every other in history.meetings(company.name) {
      if other.date.day_number() > after.day_number() {
        result is some(first) and first.date.day_number() <= other.date.day_number()
      }
    }
  }

  companies
    .filter_map(company => history.next_meeting(company.name, after))
    .min_by(each => each.date)
}

fn test_introduction(
  introduction: Introduction,
  is_repeat: Bool,
  next_meeting: Meeting?,
  closed: Date,
  policy: Policy,
) -> Evidence fails Reason {
  spec start = Int(introduction.registered.day_number())
  spec close = Int(closed.day_number())
  spec deadline = start + policy.follow_up_days

  // An introduction stands just when it's in force at the close, and a meeting followed it up in
  // time. The close itself can stand in for that meeting, but not for a repeat's.
  claim succeeds
    == (start < close <= start + policy.introduction_days
      and ((next_meeting is some(met) and met.date.day_number() <= min(deadline, close))
        or (close <= deadline and not is_repeat)))

  // A meeting after the close is never given as the reason.
  claim if succeeds and result.follow_up is some(met) { met.date.day_number() <= close }

  age = days_between(introduction.registered, closed)
  if age <= 0 { fail :registered_too_late }

  var evidence = Evidence { basis: :introduction(introduction) }
  days_allowed = min(age, policy.follow_up_days)
  if next_meeting is some(met) and days_between(introduction.registered, met.date) <= days_allowed {
    evidence.follow_up = met
  } else if is_repeat {
    fail :repeat_without_meeting
  } else if age > policy.follow_up_days {
    fail :not_followed_up
  }

  if age > policy.introduction_days { fail :too_old }
  evidence
}
