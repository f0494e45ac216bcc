// Settles one deal: who is credited, on what evidence, and what's held for a manager.
//
// This puts the steps together. primary.stet settles the deal from the evidence, routing.stet says
// who each dispute goes to, extras.stet adds the specialists, and payouts.stet applies the rulings.

import json { Json }
import ./awards { Award, Dispute }
import ./book { Book }
import ./claims { Rejection }
import ./extras { Extra, are_the_extras, extras_for }
import ./hierarchy { Hierarchy }
import ./payouts { apply_rulings, released }
import ./policy { Policy, Role }
import ./primary { Primary, have_their_due, primary_credit, settles }
import ./records { Deal, Name }
import ./routing { deputy_for, has_impartial_judge, has_its_deputy }
import ./rules { case_of, has_paid_claimant }
import ./rulings { Ruling, UnappliedRuling, ruling_on }

pub type Settlement {
  pub readonly deal: Deal,
  pub readonly awards: List<Award>,
  pub readonly disputes: List<Dispute>,
  pub readonly extras: List<Extra>,
  pub readonly rejected: List<Rejection>,
  pub readonly unapplied_rulings: List<UnappliedRuling> = [],  // In order of id.
}
  // Primary credit, including any held in dispute, equals the deal's value to the cent.
  claim @awards.sum(award => award.amount.units) + @disputes.sum(dispute => dispute.amount.units)
    == @deal.value.units
  claim every award in @awards { award.amount >= 0 }
  claim every dispute in @disputes { dispute.amount >= 0 }

pub Settlement is Json { omits_defaults = true }

internal fn Settlement.without_rejected(take self) -> Settlement {
  Settlement { ..self, rejected: [] }
}

pub data UnknownCustomer { name: Name }

// The deal needn't be one of the book's, but its customer has to be.
pub fn settle_deal(book: Book, deal: Deal, policy: Policy) -> Settlement fails UnknownCustomer {
  claim succeeds == book.history.has_customer(deal.customer)
  claim if succeeds { result == settle_known_deal(book, deal, policy) }

  if not book.history.has_customer(deal.customer) { fail UnknownCustomer { name: deal.customer } }
  settle_known_deal(book, deal, policy)
}

// Every settlement is made here.
internal fn settle_known_deal(book: Book, deal: Deal, policy: Policy) -> Settlement {
  proved require book.history.has_customer(deal.customer)
  claim result.deal == deal and are_the_extras(result.extras, book.specialists(deal.id), deal.value)
  claim follows_rulings(
    result,
    settle_by_evidence(book, deal, policy),
    book.rulings(deal.id),
    book.reporting_lines,
  )

  settle_by_evidence(book, deal, policy).with_rulings(book.rulings(deal.id), book.reporting_lines)
}

// Returns the settlement before rulings.
internal fn settle_by_evidence(book: Book, deal: Deal, policy: Policy) -> Settlement {
  proved require book.history.has_customer(deal.customer)
  claim result.deal == deal
  claim every dispute in result.disputes { has_impartial_judge(dispute, book.reporting_lines) }
  claim every dispute in result.disputes { has_its_deputy(dispute, book.people) }
  claim have_their_due(result.awards, result.disputes, book.history, deal, policy)
  claim result.disputes.all(dispute => dispute.deal == deal.id)
  claim if has_paid_claimant(book.history, deal, policy) {
    result.disputes.all(dispute => dispute.role is not none)
  }

  claim are_the_extras(result.extras, book.specialists(deal.id), deal.value)

  // The specialists have no part in primary credit, and the deputies only in where a dispute goes.
  spec alone = primary_credit(book.history, book.reporting_lines, deal, policy)
  claim result.awards == alone.awards
  claim result.disputes
    == alone.disputes.map(each => Dispute { ..each, deputy: deputy_for(each, book) })

  claim every role: Role {
    settles(case_of(book.history, deal, role, policy), result.awards, result.disputes)
  }

  var primary = primary_credit(book.history, book.reporting_lines, deal, policy)
  for edit dispute in primary.disputes { dispute.deputy = deputy_for(dispute, book) }

  Primary { awards, disputes, rejected } = take primary
  extras = extras_for(book.specialists(deal.id), deal.value)
  Settlement { deal, awards, disputes, extras, rejected }
}

// Says that each dispute to which a ruling applies is paid out, and that all else is as it was.
pub spec fn follows_rulings(
  after: Settlement,
  before: Settlement,
  rulings: [Ruling],
  lines: Hierarchy,
) -> Bool {
  closed = before.deal.closed
  after.deal == before.deal
    and after.extras == before.extras
    and after.disputes
      == before.disputes.filter(each => ruling_on(each, rulings, closed, lines) is none)
    and after.awards
      == before.awards + before.disputes.flat_map(each => released(each, rulings, closed, lines))
}

fn Settlement.with_rulings(take self, rulings: [Ruling], lines: Hierarchy) -> Settlement {
  claim follows_rulings(result, old self, rulings, lines)

  if rulings.is_empty() { return self }

  ruled = apply_rulings(@disputes, rulings, @deal.closed, lines)
  Settlement {
    ..self,
    awards: @awards + ruled.awards,
    disputes: ruled.held,
    rejected: @rejected + ruled.rejected,
    unapplied_rulings: ruled.unapplied,
  }
}
