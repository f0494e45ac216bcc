// Defines, for the claims, who wins or ties for a role on a deal. It calls none of the code that
// decides that.

import ./claims { Evidence }
import ./history { Company, History }
import ./holders { had_role, still_counts, was_above }
import ./introductions { covers_deal }
import ./policy { Policy, Role }
import ./records { Deal, Introduction }

// One role on one deal. `lineage` is the buyer, and then each company that's ever above it.
pub spec data Case {
  role: Role,
  deal: Deal,
  lineage: List<Company>,
  history: History,
  policy: Policy,
}

pub spec fn case_of(history: History, deal: Deal, role: Role, policy: Policy) -> Case {
  require history.has_customer(deal.customer)

  Case { role, deal, lineage: history.lineage(deal.customer), history, policy }
}

pub spec fn Case.close(self) -> Int { @deal.closed.day_number() }

// An owner's claim is for a day on which they had the buyer, `days_gone` before the close.
pub spec fn Case.has_claim(self, person: Str, days_gone: Int) -> Bool {
  opaque
  if @role == :introducer {
    return days_gone == 0 and any introduction: Introduction {
      introduction.person == person and @is_first(introduction)
    }
  }

  day = @close() - days_gone
  still_counts(day, @close(), @policy) and had_role(@role, person, day, @lineage, @history)
}

pub spec fn Case.is_covered_by(self, introduction: Introduction) -> Bool {
  covers_deal(introduction, @lineage, @history, @deal.closed, @policy)
}

pub spec fn Case.is_first(self, introduction: Introduction) -> Bool {
  @is_covered_by(introduction) and every other: Introduction {
    if @is_covered_by(other) {
      introduction.registered.day_number() <= other.registered.day_number()
    }
  }
}

// Only a person's most recent claim counts.
pub spec fn Case.has_best_claim(self, person: Str, days_gone: Int) -> Bool {
  opaque
  @has_claim(person, days_gone) and every fewer in 0..days_gone { not @has_claim(person, fewer) }
}

// A role counts in the division of a deal only if someone has a claim to it.
pub spec fn Case.weight(self) -> Int {
  is_claimed = any person: Text {
    any days_gone: Size { @has_best_claim(person, days_gone) }
  }

  if not is_claimed { return 0 }
  match @role {
    :territory_owner => @policy.territory_weight
    :account_manager => @policy.account_weight
    :introducer => @policy.introducer_weight
  }
}

pub spec fn claimed_weight(history: History, deal: Deal, policy: Policy) -> Int {
  require history.has_customer(deal.customer)

  case_of(history, deal, :territory_owner, policy).weight()
    + case_of(history, deal, :account_manager, policy).weight()
    + case_of(history, deal, :introducer, policy).weight()
}

// Says that someone has a current claim to a role that the plan pays.
pub spec fn has_paid_claimant(history: History, deal: Deal, policy: Policy) -> Bool {
  opaque

  require history.has_customer(deal.customer)

  any role: Role {
    case = case_of(history, deal, role, policy)
    policy.weight(role) > 0 and any person: Text { case.has_best_claim(person, 0) }
  }
}

pub spec fn Case.met_recently(self, person: Str, days_gone: Int) -> Bool {
  has_recent_meeting(person, @close() - days_gone, @lineage, @history, @policy)
}

pub spec fn has_recent_meeting(
  person: Str,
  today: Int,
  lineage: [Company],
  history: History,
  policy: Policy,
) -> Bool {
  opaque
  any company in lineage {
    any met in history.meetings(company.name) {
      day = met.date.day_number()
      met.person == person and 0 <= today - day <= policy.recent_days and was_above(company, day)
    }
  }
}

// Says that nobody who had a role on a day would have beaten this holder, on a deal closing then.
pub spec fn wins_or_ties(
  role: Role,
  person: Str,
  day: Int,
  lineage: [Company],
  history: History,
  policy: Policy,
) -> Bool {
  opaque
  has_recent_meeting(person, day, lineage, history, policy) or every rival: Text {
    not (had_role(role, rival, day, lineage, history)
      and has_recent_meeting(rival, day, lineage, history, policy))
  }
}

// Says that these are just the people who won or tied for a role on a day, with each listed once.
pub spec fn are_the_tied(
  people: [Text],
  role: Role,
  day: Int,
  lineage: [Company],
  history: History,
  policy: Policy,
) -> Bool {
  people.all_distinct(person => person) and every person: Text {
    people.has(person)
      == (had_role(role, person, day, lineage, history)
        and wins_or_ties(role, person, day, lineage, history, policy))
  }
}

// Counts those of the people who didn't have a role on the day after `day`.
pub spec fn leavers_among(
  people: [Text],
  role: Role,
  day: Int,
  lineage: [Company],
  history: History,
) -> Int {
  people.count(person => not had_role(role, person, day + 1, lineage, history))
}

// Says that a person has a claim which no equal one beats. If two people do, they tie. A leaver's
// rivals are all who had the role on their last day, including those who stayed or came back.
pub spec fn Case.is_unbeaten(self, person: Str, days_gone: Int) -> Bool {
  opaque
  @has_best_claim(person, days_gone)
    and (@met_recently(person, days_gone) or every rival: Text {
      not (@has_claim(rival, days_gone) and @met_recently(rival, days_gone))
    })
}

// Says that the contenders for a share are just the unbeaten, with each listed once.
pub spec fn Case.are_the_unbeaten(self, contenders: [Evidence], days_gone: Int) -> Bool {
  opaque
  not contenders.is_empty()
    and contenders.all_distinct(each => each.basis.person())
    and contenders.all(each => each.days_gone == days_gone)
    and every person: Text {
      contenders.any(each => each.basis.person() == person) == @is_unbeaten(person, days_gone)
    }
}
