// Settles a deal's primary credit from the evidence alone. Each portion of its value is awarded to
// the one who won it, or else held.

part lemmas/primary

import ./awards { Award, Dispute }
import ./claims { Rejection }
import ./contest { hold_contests }
import ./fading { due_to_leavers, leavers_only_take_away, part_on }
import ./hierarchy { Hierarchy }
import ./history { History }
import ./policy { Policy, Role }
import ./records { Deal, Money }
import ./routing { has_impartial_judge, manager_for }
import ./rules { Case, case_of, has_paid_claimant }
import ./shares { Division, Portion, cents_in, divide, none_negative, role_share_at }
import ./succession { departures_from }

pub data Primary {
  awards: List<Award> = [],
  disputes: List<Dispute> = [],
  rejected: List<Rejection> = [],
}

// This isn't given the book, so that it can't see the specialists or the deputies.
internal fn primary_credit(
  history: History,
  lines: Hierarchy,
  deal: Deal,
  policy: Policy,
) -> Primary {
  proved require history.has_customer(deal.customer)
  claim cents_settled(result) == deal.value.units and is_fair(result, lines)
  claim have_their_due(result.awards, result.disputes, history, deal, policy)
  claim every role: Role {
    settles(case_of(history, deal, role, policy), result.awards, result.disputes)
  }

  claim result.disputes.all(dispute => dispute.deal == deal.id)
  claim if has_paid_claimant(history, deal, policy) {
    result.disputes.all(dispute => dispute.role is not none)
  }

  contests = hold_contests(history, deal, policy)
  division = divide(deal.value, deal.closed, contests, policy)
  prove every portion in division.portions {
    is_due(portion.amount, portion.seat.role, portion.seat.days_gone, history, deal, policy)
  } by {
    leavers_only_take_away(
      deal.closed.day_number(),
      role_share(history, deal, portion.seat.role, policy),
      departures_from(history, deal.customer, portion.seat.role, policy),
      policy,
    )
  }

  prove every role: Role {
    every person: Text {
      every days_gone: Size {
        if case_of(history, deal, role, policy).is_unbeaten(person, days_gone) {
          any portion in division.portions {
            portion.seat.role == role and portion.seat.days_gone == days_gone
          }
        }
      }
    }
  } by {
    prove contests[Int(role)].has_seat(days_gone)
  }

  var primary = award_or_hold(division, deal, lines)
  prove every role: Role {
    settles(case_of(history, deal, role, policy), primary.awards, primary.disputes)
  } by {
    the_portions_settle(case_of(history, deal, role, policy), division.portions, primary)
  }

  primary.rejected = contests.flat_map(contest => contest.rejected)
  primary
}

// A portion with one contender is theirs, and any other is held.
fn award_or_hold(division: Division, deal: Deal, lines: Hierarchy) -> Primary {
  spec portions = division.portions
  proved require division.unclaimed >= 0 and none_negative(portions)
  claim cents_settled(result) == cents_in(portions) + division.unclaimed.units
    and is_fair(result, lines)
  claim is_made_of(result, portions)
  claim result.disputes.all(dispute => dispute.deal == deal.id)
  claim division.unclaimed > 0 or result.disputes.all(dispute => dispute.role is not none)
  claim every dispute in result.disputes {
    dispute.role is not none or dispute.claimants.is_empty()
  }

  var primary = Primary {}
  for at, portion in division.portions {
    invariant cents_settled(primary) == cents_in(portions[..at]) and is_fair(primary, lines)
    invariant every award in primary.awards { portions.any(each => is_awarded(each, award)) }
    invariant every dispute in primary.disputes { portions.any(each => is_held(each, dispute)) }
    invariant every done in portions[..at] {
      primary.awards.any(award => is_awarded(done, award))
        or primary.disputes.any(dispute => is_held(done, dispute))
    }

    if award_for(portion) is some(award) {
      primary.awards.push(award)
    } else {
      primary.disputes.push(dispute_over(portion, deal, lines))
    }
  }

  if division.unclaimed > 0 {
    primary.disputes.push(Dispute { deal: deal.id, amount: division.unclaimed })
  }

  primary
}

fn award_for(portion: Portion) -> Award? {
  [evidence] = portion.seat.contenders else return none
  Award {
    person: evidence.basis.person(),
    role: portion.seat.role,
    amount: portion.amount,
    evidence,
  }
}

fn dispute_over(portion: Portion, deal: Deal, reporting_lines: Hierarchy) -> Dispute {
  claim result.amount == portion.amount and has_impartial_judge(result, reporting_lines)

  claimants = portion.seat.contenders
  manager = manager_for(claimants, reporting_lines)
  Dispute { deal: deal.id, amount: portion.amount, role: portion.seat.role, claimants, manager }
}

// The rest of this file defines the terms of the claims above.

spec fn cents_settled(primary: Primary) -> Int {
  primary.awards.sum(award => award.amount.units)
    + primary.disputes.sum(dispute => dispute.amount.units)
}

spec fn is_fair(primary: Primary, lines: Hierarchy) -> Bool {
  primary.awards.all(award => award.amount >= 0)
    and primary.disputes.all(dispute => dispute.amount >= 0 and has_impartial_judge(dispute, lines))
}

// A role's share of a deal, before any fading share comes out of it. Only claims ask for this.
pub fn role_share(history: History, deal: Deal, role: Role, policy: Policy) -> Money {
  role_share_at(Int(role), deal.value, hold_contests(history, deal, policy), policy)
}

// A departed owner's amount is exactly their fading share, and a current claimant's is at least
// what the fading shares leave of their role's.
spec fn is_due(
  amount: Money,
  role: Role,
  days_gone: Int,
  history: History,
  deal: Deal,
  policy: Policy,
) -> Bool {
  close = deal.closed.day_number()
  share = role_share(history, deal, role, policy)
  departures = departures_from(history, deal.customer, role, policy)
  if days_gone == 0 {
    amount.units >= part_on(close, share, departures, policy)
  } else {
    amount.units == due_to_leavers(close, days_gone, share, departures, policy)
  }
}

// Says that each award, and each dispute between claimants, is for the amount that's due to them.
pub spec fn have_their_due(
  awards: [Award],
  disputes: [Dispute],
  history: History,
  deal: Deal,
  policy: Policy,
) -> Bool {
  (every award in awards {
    award.role is some(role)
      and award.evidence is some(evidence)
      and is_due(award.amount, role, evidence.days_gone, history, deal, policy)
  })
    and every dispute in disputes {
      every claimant in dispute.claimants {
        dispute.role is some(role)
          and is_due(dispute.amount, role, claimant.days_gone, history, deal, policy)
      }
    }
}

// Says that a role's awards went to those who alone were unbeaten, that each of its disputes is
// between all who tie, and that everyone who is unbeaten is in one or the other.
pub spec fn settles(case: Case, awards: [Award], disputes: [Dispute]) -> Bool {
  opaque
  (every award in awards {
    if award.role == case.role {
      award.evidence is some(evidence)
        and award.person == evidence.basis.person()
        and case.are_the_unbeaten([evidence], evidence.days_gone)
    }
  })
    and (every dispute in disputes {
      if dispute.role == case.role {
        dispute.claimants.size > 1
          and case.are_the_unbeaten(dispute.claimants, dispute.claimants[0].days_gone)
      }
    })
    and every person: Text {
      every days_gone: Size {
        if case.is_unbeaten(person, days_gone) { has_share(case.role, days_gone, awards, disputes) }
      }
    }
}

pub spec fn has_share(role: Role, days_gone: Int, awards: [Award], disputes: [Dispute]) -> Bool {
  awards.any(award => award.role == role and award.evidence?.days_gone == days_gone)
    or disputes.any(
      dispute => dispute.role == role and dispute.claimants.first()?.days_gone == days_gone
    )
}

spec fn is_made_of(primary: Primary, portions: [Portion]) -> Bool {
  opaque
  primary.awards.all(award => portions.any(portion => is_awarded(portion, award)))
    and primary.disputes.all(
      dispute => dispute.role is none or portions.any(portion => is_held(portion, dispute))
    )
    and every portion in portions {
      primary.awards.any(award => is_awarded(portion, award))
        or primary.disputes.any(dispute => is_held(portion, dispute))
    }
}

spec fn is_awarded(portion: Portion, award: Award) -> Bool {
  award.evidence is some(evidence)
    and portion.seat.contenders == [evidence]
    and award.person == evidence.basis.person()
    and award.role == portion.seat.role
    and award.amount == portion.amount
}

spec fn is_held(portion: Portion, dispute: Dispute) -> Bool {
  portion.seat.contenders.size != 1
    and dispute.claimants == portion.seat.contenders
    and dispute.role == portion.seat.role
    and dispute.amount == portion.amount
}
