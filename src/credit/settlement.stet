// Settles one deal: who is credited, on what evidence, and what's held for a manager.

part lemmas/settlement

import json { Json }
import ./awards { Award, Dispute }
import ./book { Book }
import ./claims { Evidence, Rejection }
import ./contest { Contest, agrees_on_last_days, hold_contest, is_consistent, seats_the_unbeaten }
import ./extras { Extra, are_the_extras, extras_for }
import ./fading { due_to_leavers, leavers_only_take_away, part_on }
import ./hierarchy { Hierarchy }
import ./history { History }
import ./payouts { apply_rulings, released }
import ./policy { Policy, Role }
import ./records { Deal, Money, Name }
import ./routing { deputy_for, has_impartial_judge, has_its_deputy, manager_for }
import ./rules { Case, case_of, claimed_weight, has_paid_claimant }
import ./rulings { Ruling, UnappliedRuling, ruling_on }
import ./shares {
  Division, Portion, cents_in, divide, is_in_proportion, none_negative, role_share_at, weight_of,
  whole_weight,
}
import ./succession { departures_from }

pub type Settlement {
  pub readonly deal: Deal,
  pub readonly awards: List<Award>,
  pub readonly disputes: List<Dispute>,
  pub readonly extras: List<Extra>,
  pub readonly rejected: List<Rejection>,
  pub readonly unapplied_rulings: List<UnappliedRuling> = [],  // In order of id.
}
  // Primary credit, including any held in dispute, equals the deal's value to the cent.
  claim @awards.sum(award => award.amount.units) + @disputes.sum(dispute => dispute.amount.units)
    == @deal.value.units
  claim every award in @awards { award.amount >= 0 }
  claim every dispute in @disputes { dispute.amount >= 0 }

pub Settlement is Json { omits_defaults = true }

internal fn Settlement.without_rejected(take self) -> Settlement {
  Settlement { ..self, rejected: [] }
}

// A role's share of a deal, before any fading share comes out of it. Only claims ask for this.
pub fn role_share(history: History, deal: Deal, role: Role, policy: Policy) -> Money {
  role_share_at(Int(role), deal.value, hold_contests(history, deal, policy), policy)
}

// A deal is divided by the plan's weights, among the roles that someone has a claim to.
pub proof fn the_roles_share_by_weight(history: History, deal: Deal, role: Role, policy: Policy) {
  require history.has_customer(deal.customer)

  spec weight = case_of(history, deal, role, policy).weight()
  spec whole = claimed_weight(history, deal, policy)
  claim if hold_contests(history, deal, policy) returns _ {
    is_in_proportion(role_share(history, deal, role, policy), deal.value, weight, whole)
  }

  if hold_contests(history, deal, policy) returns contests {
    the_weights_are_the_claims(contests, history, deal, role, policy)
  }
}

// A departed owner's amount is exactly their fading share, and a current claimant's is at least
// what the fading shares leave of their role's.
spec fn is_due(
  amount: Money,
  role: Role,
  days_gone: Int,
  history: History,
  deal: Deal,
  policy: Policy,
) -> Bool {
  close = deal.closed.day_number()
  share = role_share(history, deal, role, policy)
  departures = departures_from(history, deal.customer, role, policy)
  if days_gone == 0 {
    amount.units >= part_on(close, share, departures, policy)
  } else {
    amount.units == due_to_leavers(close, days_gone, share, departures, policy)
  }
}

// Says that a role's awards went to those who alone were unbeaten, that each of its disputes is
// between all who tie, and that everyone who is unbeaten is in one or the other.
pub spec fn settles(case: Case, awards: [Award], disputes: [Dispute]) -> Bool {
  opaque
  (every award in awards {
    if award.role == case.role {
      award.evidence is some(evidence)
        and award.person == evidence.basis.person()
        and case.are_the_unbeaten([evidence], evidence.days_gone)
    }
  })
    and (every dispute in disputes {
      if dispute.role == case.role {
        dispute.claimants.size > 1
          and case.are_the_unbeaten(dispute.claimants, dispute.claimants[0].days_gone)
      }
    })
    and every person: Text {
      every days_gone: Size {
        if case.is_unbeaten(person, days_gone) { has_share(case.role, days_gone, awards, disputes) }
      }
    }
}

pub spec fn has_share(role: Role, days_gone: Int, awards: [Award], disputes: [Dispute]) -> Bool {
  awards.any(award => award.role == role and award.evidence?.days_gone == days_gone)
    or disputes.any(
      dispute => dispute.role == role and dispute.claimants.first()?.days_gone == days_gone
    )
}

pub data UnknownCustomer { name: Name }

// The deal needn't be one of the book's, but its customer has to be.
pub fn settle_deal(book: Book, deal: Deal, policy: Policy) -> Settlement fails UnknownCustomer {
  claim succeeds == book.history.has_customer(deal.customer)
  claim if succeeds { result == settle_known_deal(book, deal, policy) }

  if not book.history.has_customer(deal.customer) { fail UnknownCustomer { name: deal.customer } }
  settle_known_deal(book, deal, policy)
}

// Every settlement is made here.
internal fn settle_known_deal(book: Book, deal: Deal, policy: Policy) -> Settlement {
  proved require book.history.has_customer(deal.customer)
  claim result.deal == deal and are_the_extras(result.extras, book.specialists(deal.id), deal.value)
  claim follows_rulings(
    result,
    settle_by_evidence(book, deal, policy),
    book.rulings(deal.id),
    book.reporting_lines,
  )

  settle_by_evidence(book, deal, policy).with_rulings(book.rulings(deal.id), book.reporting_lines)
}

// Says that each dispute to which a ruling applies is paid out, and that all else is as it was.
pub spec fn follows_rulings(
  after: Settlement,
  before: Settlement,
  rulings: [Ruling],
  lines: Hierarchy,
) -> Bool {
  closed = before.deal.closed
  after.deal == before.deal
    and after.extras == before.extras
    and after.disputes
      == before.disputes.filter(each => ruling_on(each, rulings, closed, lines) is none)
    and after.awards
      == before.awards + before.disputes.flat_map(each => released(each, rulings, closed, lines))
}

fn Settlement.with_rulings(take self, rulings: [Ruling], lines: Hierarchy) -> Settlement {
  claim follows_rulings(result, old self, rulings, lines)

  if rulings.is_empty() { return self }

  ruled = apply_rulings(@disputes, rulings, @deal.closed, lines)
  Settlement {
    ..self,
    awards: @awards + ruled.awards,
    disputes: ruled.held,
    rejected: @rejected + ruled.rejected,
    unapplied_rulings: ruled.unapplied,
  }
}

// Returns the settlement before rulings.
internal fn settle_by_evidence(book: Book, deal: Deal, policy: Policy) -> Settlement {
  proved require book.history.has_customer(deal.customer)
  claim result.deal == deal
  claim every dispute in result.disputes { has_impartial_judge(dispute, book.reporting_lines) }
  claim every dispute in result.disputes { has_its_deputy(dispute, book.people) }
  claim every award in result.awards {
    award.role is some(role)
      and award.evidence is some(evidence)
      and is_due(award.amount, role, evidence.days_gone, book.history, deal, policy)
  }

  claim every dispute in result.disputes {
    every claimant in dispute.claimants {
      dispute.role is some(role)
        and is_due(dispute.amount, role, claimant.days_gone, book.history, deal, policy)
    }
  }

  claim result.disputes.all(dispute => dispute.deal == deal.id)
  claim if has_paid_claimant(book.history, deal, policy) {
    result.disputes.all(dispute => dispute.role is not none)
  }

  claim are_the_extras(result.extras, book.specialists(deal.id), deal.value)

  // The specialists have no part in primary credit, and the deputies only in where a dispute goes.
  spec alone = primary_credit(book.history, book.reporting_lines, deal, policy)
  claim result.awards == alone.awards
  claim result.disputes
    == alone.disputes.map(each => Dispute { ..each, deputy: deputy_for(each, book) })

  claim every role: Role {
    settles(case_of(book.history, deal, role, policy), result.awards, result.disputes)
  }

  var primary = primary_credit(book.history, book.reporting_lines, deal, policy)
  for edit dispute in primary.disputes { dispute.deputy = deputy_for(dispute, book) }

  Primary { awards, disputes, rejected } = take primary
  extras = extras_for(book.specialists(deal.id), deal.value)
  Settlement { deal, awards, disputes, extras, rejected }
}

data Primary {
  awards: List<Award> = [],
  disputes: List<Dispute> = [],
  rejected: List<Rejection> = [],
}

// This isn't given the book, so that it can't see the specialists or the deputies.
fn primary_credit(history: History, lines: Hierarchy, deal: Deal, policy: Policy) -> Primary {
  proved require history.has_customer(deal.customer)
  claim cents_settled(result) == deal.value.units and is_fair(result, lines)
  claim every award in result.awards {
    award.role is some(role)
      and award.evidence is some(evidence)
      and is_due(award.amount, role, evidence.days_gone, history, deal, policy)
  }

  claim every dispute in result.disputes {
    every claimant in dispute.claimants {
      dispute.role is some(role)
        and is_due(dispute.amount, role, claimant.days_gone, history, deal, policy)
    }
  }

  claim every role: Role {
    settles(case_of(history, deal, role, policy), result.awards, result.disputes)
  }

  claim result.disputes.all(dispute => dispute.deal == deal.id)
  claim if has_paid_claimant(history, deal, policy) {
    result.disputes.all(dispute => dispute.role is not none)
  }

  contests = hold_contests(history, deal, policy)
  division = divide(deal.value, deal.closed, contests, policy)
  prove every portion in division.portions {
    is_due(portion.amount, portion.seat.role, portion.seat.days_gone, history, deal, policy)
  } by {
    leavers_only_take_away(
      deal.closed.day_number(),
      role_share(history, deal, portion.seat.role, policy),
      departures_from(history, deal.customer, portion.seat.role, policy),
      policy,
    )
  }

  prove every role: Role {
    every person: Text {
      every days_gone: Size {
        if case_of(history, deal, role, policy).is_unbeaten(person, days_gone) {
          any portion in division.portions {
            portion.seat.role == role and portion.seat.days_gone == days_gone
          }
        }
      }
    }
  } by {
    prove contests[Int(role)].has_seat(days_gone)
  }

  var primary = award_or_hold(division, deal, lines)
  prove every role: Role {
    settles(case_of(history, deal, role, policy), primary.awards, primary.disputes)
  } by {
    the_portions_settle(case_of(history, deal, role, policy), division.portions, primary)
  }

  primary.rejected = contests.flat_map(contest => contest.rejected)
  primary
}

spec fn cents_settled(primary: Primary) -> Int {
  primary.awards.sum(award => award.amount.units)
    + primary.disputes.sum(dispute => dispute.amount.units)
}

spec fn is_fair(primary: Primary, lines: Hierarchy) -> Bool {
  primary.awards.all(award => award.amount >= 0)
    and primary.disputes.all(dispute => dispute.amount >= 0 and has_impartial_judge(dispute, lines))
}

fn hold_contests(history: History, deal: Deal, policy: Policy) -> List<Contest> {
  require history.has_customer(deal.customer)
  claim result.size == 3
  claim every at, contest in result {
    Int(contest.role) == at
      and is_consistent(contest)
      and agrees_on_last_days(contest, deal.closed.day_number(), policy)
      and seats_the_unbeaten(contest, case_of(history, deal, contest.role, policy))
  }

  claim if has_paid_claimant(history, deal, policy) {
    any contest in result {
      contest.current is not none and policy.weight(contest.role) > 0
    }
  }

  prove every role: Role {
    case = case_of(history, deal, role, policy)
    every person: Text {
      if case.has_best_claim(person, 0) {
        any winner: Text { case.is_unbeaten(winner, 0) }
      }
    }
  } by {
    one_of_the_latest_is_unbeaten(case_of(history, deal, role, policy), 0)
  }

  Role.all.map(role => hold_contest(history, deal, role, policy))
}

// A portion with one contender is theirs, and any other is held.
fn award_or_hold(division: Division, deal: Deal, lines: Hierarchy) -> Primary {
  spec portions = division.portions
  proved require division.unclaimed >= 0 and none_negative(portions)
  claim cents_settled(result) == cents_in(portions) + division.unclaimed.units
    and is_fair(result, lines)
  claim is_made_of(result, portions)
  claim result.disputes.all(dispute => dispute.deal == deal.id)
  claim division.unclaimed > 0 or result.disputes.all(dispute => dispute.role is not none)
  claim every dispute in result.disputes {
    dispute.role is not none or dispute.claimants.is_empty()
  }

  var primary = Primary {}
  for at, portion in division.portions {
    invariant cents_settled(primary) == cents_in(portions[..at]) and is_fair(primary, lines)
    invariant every award in primary.awards { portions.any(each => is_awarded(each, award)) }
    invariant every dispute in primary.disputes { portions.any(each => is_held(each, dispute)) }
    invariant every done in portions[..at] {
      primary.awards.any(award => is_awarded(done, award))
        or primary.disputes.any(dispute => is_held(done, dispute))
    }

    if award_for(portion) is some(award) {
      primary.awards.push(award)
    } else {
      primary.disputes.push(dispute_over(portion, deal, lines))
    }
  }

  if division.unclaimed > 0 {
    primary.disputes.push(Dispute { deal: deal.id, amount: division.unclaimed })
  }

  primary
}

spec fn is_made_of(primary: Primary, portions: [Portion]) -> Bool {
  opaque
  primary.awards.all(award => portions.any(portion => is_awarded(portion, award)))
    and primary.disputes.all(
      dispute => dispute.role is none or portions.any(portion => is_held(portion, dispute))
    )
    and every portion in portions {
      primary.awards.any(award => is_awarded(portion, award))
        or primary.disputes.any(dispute => is_held(portion, dispute))
    }
}

spec fn is_awarded(portion: Portion, award: Award) -> Bool {
  award.evidence is some(evidence)
    and portion.seat.contenders == [evidence]
    and award.person == evidence.basis.person()
    and award.role == portion.seat.role
    and award.amount == portion.amount
}

spec fn is_held(portion: Portion, dispute: Dispute) -> Bool {
  portion.seat.contenders.size != 1
    and dispute.claimants == portion.seat.contenders
    and dispute.role == portion.seat.role
    and dispute.amount == portion.amount
}

fn award_for(portion: Portion) -> Award? {
  [evidence] = portion.seat.contenders else return none
  Award {
    person: evidence.basis.person(),
    role: portion.seat.role,
    amount: portion.amount,
    evidence,
  }
}

fn dispute_over(portion: Portion, deal: Deal, reporting_lines: Hierarchy) -> Dispute {
  claim result.amount == portion.amount and has_impartial_judge(result, reporting_lines)

  claimants = portion.seat.contenders
  manager = manager_for(claimants, reporting_lines)
  Dispute { deal: deal.id, amount: portion.amount, role: portion.seat.role, claimants, manager }
}
