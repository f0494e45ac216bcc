// Settles one deal: who is credited, on what evidence, and what's held for a manager.

import json { Json }
import ./book { Book }
import ./claims { Evidence, Rejection }
import ./contest { Contest, hold_contest }
import ./fading { due_to_leavers, fading_only_shrinks, part_on, the_shares_fit }
import ./hierarchy { Hierarchy }
import ./history { History }
import ./ownership { departures_from }
import ./policy { Policy, Role }
import ./records { Deal, DealValue, Money, Name, Percent, Specialist, hundred_percent }
import ./shares { Portion, cents_in, divide, role_share_at }

// Primary credit that a person has won.
pub data Award { person: Name, role: Role, amount: Money, evidence: Evidence }

// Primary credit that's held until someone decides whose it is.
pub data Dispute {
  deal: Name,
  amount: Money,
  role: Role? = none,  // This is none for credit that nobody has a claim to.
  claimants: List<Evidence> = [],
  manager: Text? = none,  // Who decides. With none, it's left to sales operations.
}

// A specialist's credit, which is on top of the deal's value.
pub data Extra { person: Name, percent: Percent, amount: Money }

pub type Settlement {
  pub readonly deal: Deal,
  pub readonly awards: List<Award>,
  pub readonly disputes: List<Dispute>,
  pub readonly extras: List<Extra>,
  pub readonly rejected: List<Rejection>,
}
  // Primary credit, including any held in dispute, equals the deal's value to the cent.
  claim @awards.sum(award => award.amount.units) + @disputes.sum(dispute => dispute.amount.units)
    == @deal.value.units
  claim every award in @awards { award.amount >= 0 }
  claim every dispute in @disputes { dispute.amount >= 0 }

pub Settlement is Json

spec fn can_judge(manager: Str, dispute: Dispute, reporting_lines: Hierarchy) -> Bool {
  not dispute.claimants.is_empty() and every claimant in dispute.claimants {
    claimant.basis.person() != manager
      and reporting_lines.is_within(claimant.basis.person(), manager)
  }
}

// If anyone is above every claimant, the nearest such manager decides. Otherwise none is named.
spec fn has_impartial_judge(dispute: Dispute, reporting_lines: Hierarchy) -> Bool {
  opaque
  if dispute.manager is some(named) and not can_judge(named, dispute, reporting_lines) {
    return false
  }

  every other: Text {
    if can_judge(other, dispute, reporting_lines) {
      dispute.manager is some(manager) and reporting_lines.is_within(manager, other)
    }
  }
}

// A role's share of a deal, before any fading share comes out of it. Only claims ask for this.
fn role_share(history: History, deal: Deal, role: Role, policy: Policy) -> Money {
  role_share_at(Int(role), deal.value, hold_contests(history, deal, policy), policy)
}

// If the evidence is a departed owner's, the amount is exactly their fading share.
spec fn is_due(
  amount: Money,
  role: Role,
  evidence: Evidence,
  history: History,
  deal: Deal,
  policy: Policy,
) -> Bool {
  evidence.days_gone == 0
    or amount.units == due_to_leavers(
      deal.closed.day_number(),
      evidence.days_gone,
      role_share(history, deal, role, policy),
      departures_from(history, deal.customer, role),
      policy,
    )
}

pub data UnknownCustomer { name: Name }

// The deal needn't be one of the book's, but its customer has to be.
pub fn settle_deal(book: Book, deal: Deal, policy: Policy) -> Settlement fails UnknownCustomer {
  claim succeeds == book.history.has_customer(deal.customer)
  claim if succeeds { result == settle_known_deal(book, deal, policy) }

  if not book.history.has_customer(deal.customer) { fail UnknownCustomer { name: deal.customer } }
  settle_known_deal(book, deal, policy)
}

// Every settlement is made here.
internal fn settle_known_deal(book: Book, deal: Deal, policy: Policy) -> Settlement {
  proved require book.history.has_customer(deal.customer)
  claim result.deal == deal
  claim every dispute in result.disputes { has_impartial_judge(dispute, book.reporting_lines) }
  claim every award in result.awards {
    is_due(award.amount, award.role, award.evidence, book.history, deal, policy)
  }

  claim every dispute in result.disputes {
    every claimant in dispute.claimants {
      dispute.role is some(role)
        and is_due(dispute.amount, role, claimant, book.history, deal, policy)
    }
  }

  Primary { awards, disputes, rejected } =
    primary_credit(book.history, book.reporting_lines, deal, policy)
  extras = book.specialists(deal.id).map(specialist => extra_for(specialist, deal.value))
  Settlement { deal, awards, disputes, extras, rejected }
}

data Primary { awards: List<Award>, disputes: List<Dispute>, rejected: List<Rejection> }

// This isn't given the book, so that it can't see the specialists.
fn primary_credit(history: History, lines: Hierarchy, deal: Deal, policy: Policy) -> Primary {
  contests = hold_contests(history, deal, policy)
  division = divide(deal.value, deal.closed, contests, policy)

  var awards = List<Award>(), disputes = List<Dispute>()
  for at, portion in division.portions {
    invariant awards.sum(award => award.amount.units)
        + disputes.sum(dispute => dispute.amount.units)
      == cents_in(division.portions[..at])

    if award_for(portion) is some(award) {
      awards.push(award)
    } else {
      disputes.push(dispute_over(portion, deal, lines))
    }
  }

  if division.unclaimed > 0 {
    disputes.push(Dispute { deal: deal.id, amount: division.unclaimed })
  }

  Primary { awards, disputes, rejected: contests.flat_map(contest => contest.rejected) }
}

fn hold_contests(history: History, deal: Deal, policy: Policy) -> List<Contest> {
  Role.all.map(role => hold_contest(history, deal, role, policy))
}

fn award_for(portion: Portion) -> Award? {
  [evidence] = portion.seat.contenders else return none
  Award {
    person: evidence.basis.person(),
    role: portion.seat.role,
    amount: portion.amount,
    evidence,
  }
}

fn dispute_over(portion: Portion, deal: Deal, reporting_lines: Hierarchy) -> Dispute {
  claim result.amount == portion.amount and has_impartial_judge(result, reporting_lines)

  claimants = portion.seat.contenders
  manager = reporting_lines.lowest_above(claimants.map(claimant => claimant.basis.person()))
  Dispute { deal: deal.id, amount: portion.amount, role: portion.seat.role, claimants, manager }
}

fn extra_for(specialist: Specialist, value: DealValue) -> Extra {
  amount = value.mul_div(specialist.percent.units, hundred_percent.units, :half_up) else never
  Extra { person: specialist.person, percent: specialist.percent, amount }
}

// Says whether an amount is credited to, or held between, those who left a role after `last_day`.
spec fn gives_leavers(settlement: Settlement, role: Role, last_day: Int, amount: Money) -> Bool {
  days_gone = settlement.deal.closed.day_number() - last_day
  is_credited = any award in settlement.awards {
    award.role == role and award.amount == amount and award.evidence.days_gone == days_gone
  }

  is_held = any dispute in settlement.disputes {
    dispute.role == role
      and dispute.amount == amount
      and dispute.claimants.any(claimant => claimant.days_gone == days_gone)
  }

  is_credited or is_held
}

// Of two deals with the same buyer and the same role share, the later one never gives more to those
// who left after `last_day`. Someone who came back in between has a new last day.
pub proof fn a_later_close_never_gives_a_leaver_more(
  book: Book,
  earlier: Deal,
  later: Deal,
  role: Role,
  last_day: Int,
  before: Money,
  after: Money,
  policy: Policy,
) {
  require earlier.customer == later.customer and book.history.has_customer(earlier.customer)
  require last_day < earlier.closed.day_number() <= later.closed.day_number()
  require role_share(book.history, earlier, role, policy)
    == role_share(book.history, later, role, policy)
  require gives_leavers(settle_known_deal(book, earlier, policy), role, last_day, before)
  require gives_leavers(settle_known_deal(book, later, policy), role, last_day, after)
  claim after <= before

  share = role_share(book.history, earlier, role, policy)
  departures = departures_from(book.history, earlier.customer, role)
  the_shares_fit(last_day, share, departures, policy)
  fading_only_shrinks(
    part_on(last_day, share, departures, policy),
    earlier.closed.day_number() - last_day,
    later.closed.day_number() - last_day,
    policy,
  )
}
