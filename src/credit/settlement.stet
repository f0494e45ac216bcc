// Settles one deal: who is credited, on what evidence, and what's held for a manager.

import json { Json }
import ./book { Book }
import ./claims { Evidence, Rejection }
import ./contest { hold_contest }
import ./hierarchy { Hierarchy }
import ./policy { Policy, Role }
import ./records { Deal, DealValue, Money, Name, Percent, Specialist, hundred_percent }
import ./shares { Portion, cents_in, divide }

// Primary credit that a person has won.
pub data Award { person: Name, role: Role, amount: Money, evidence: Evidence }

// Primary credit that's held until someone decides whose it is.
pub data Dispute {
  deal: Name,
  amount: Money,
  role: Role? = none,  // This is none for credit that nobody has a claim to.
  claimants: List<Evidence> = [],
  manager: Text? = none,  // Who decides. With none, it's left to sales operations.
}

// A specialist's credit, which is on top of the deal's value.
pub data Extra { person: Name, percent: Percent, amount: Money }

pub type Settlement {
  pub readonly deal: Deal,
  pub readonly awards: List<Award>,
  pub readonly disputes: List<Dispute>,
  pub readonly extras: List<Extra>,
  pub readonly rejected: List<Rejection>,
}
  // Primary credit, including any held in dispute, equals the deal's value to the cent.
  claim @awards.sum(award => award.amount.units) + @disputes.sum(dispute => dispute.amount.units)
    == @deal.value.units
  claim every award in @awards { award.amount >= 0 }
  claim every dispute in @disputes { dispute.amount >= 0 }

pub Settlement is Json

spec fn has_impartial_judge(dispute: Dispute, reporting_lines: Hierarchy) -> Bool {
  manager = dispute.manager else return true
  every claimant in dispute.claimants {
    claimant.basis.person() != manager
      and reporting_lines.is_within(claimant.basis.person(), manager)
  }
}

// `deal` has to be one of the book's.
pub fn settle_deal(book: Book, deal: Deal, policy: Policy) -> Settlement {
  claim result.deal == deal
  claim every dispute in result.disputes { has_impartial_judge(dispute, book.reporting_lines) }

  contests = Role.all.map(role => hold_contest(book, deal, role, policy))
  division = divide(deal.value, deal.closed, contests, policy)

  var awards = List<Award>(), disputes = List<Dispute>()
  for at, portion in division.portions {
    invariant awards.sum(award => award.amount.units)
        + disputes.sum(dispute => dispute.amount.units)
      == cents_in(division.portions[..at])

    if award_for(portion) is some(award) {
      awards.push(award)
    } else {
      disputes.push(dispute_over(portion, deal, book.reporting_lines))
    }
  }

  if division.unclaimed > 0 {
    disputes.push(Dispute { deal: deal.id, amount: division.unclaimed })
  }

  Settlement {
    deal,
    awards,
    disputes,
    extras: book.specialists(deal.id).map(specialist => extra_for(specialist, deal.value)),
    rejected: contests.flat_map(contest => contest.rejected),
  }
}

fn award_for(portion: Portion) -> Award? {
  [evidence] = portion.seat.contenders else return none
  Award {
    person: evidence.basis.person(),
    role: portion.seat.role,
    amount: portion.amount,
    evidence,
  }
}

fn dispute_over(portion: Portion, deal: Deal, reporting_lines: Hierarchy) -> Dispute {
  claim result.amount == portion.amount and has_impartial_judge(result, reporting_lines)

  claimants = portion.seat.contenders
  manager = reporting_lines.lowest_above(claimants.map(claimant => claimant.basis.person()))
  Dispute { deal: deal.id, amount: portion.amount, role: portion.seat.role, claimants, manager }
}

fn extra_for(specialist: Specialist, value: DealValue) -> Extra {
  amount = value.mul_div(specialist.percent.units, hundred_percent.units, :half_up) else never
  Extra { person: specialist.person, percent: specialist.percent, amount }
}
