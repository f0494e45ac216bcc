// Rules that span several calls, from the records as they were supplied to the answer.

part lemmas/proved

import time { Date }
import ./awards { Award, Dispute }
import ./book { Book, are_its_rulings }
import ./hierarchy { Hierarchy }
import ./history { Company }
import ./holders { was_above }
import ./payouts { is_ruled_part, released }
import ./policy { Policy, Role }
import ./records { Deal, Introduction, Person, Records, RulingRow, Specialist }
import ./routing { has_impartial_judge }
import ./rulings { Ruling, is_valid, rows_make_the_same_rulings, ruling_on }
import ./rules { Case }
import ./settlement {
  Settlement, UnknownCustomer, follows_rulings, has_share, settle_by_evidence, settle_deal, settles,
}

// Whoever the specialists are, the same people get the same primary credit on the same evidence,
// and the same amounts are held for the same managers.
pub fn specialists_change_no_primary_credit(
  records: Records,
  others: List<Specialist>,
  deal: Deal,
  policy: Policy,
) -> Bool {
  claim if succeeds { result }

  book = Book(records)
  changed = Book(Records { ..records, specialists: others })

  // These four are all that primary credit is worked out from.
  prove identical(changed.history, book.history)
    and identical(changed.reporting_lines, book.reporting_lines)
    and identical(changed.deputies, book.deputies)
    and identical(changed.rulings(deal.id), book.rulings(deal.id))

  before = settle_deal(book, deal, policy)
  after = settle_deal(changed, deal, policy)
  after.awards == before.awards and after.disputes == before.disputes
}

// With no rulings, whoever the deputies are, the same people get the same primary credit, and the
// same amounts are held between the same people for the same managers.
pub fn deputies_alone_change_no_primary_credit(
  records: Records,
  people: List<Person>,
  deal: Deal,
  policy: Policy,
) -> Bool {
  proved require records.rulings.is_empty()
  proved require people.map(p => (p.name, p.manager))
    == records.people.map(p => (p.name, p.manager))
  claim if succeeds { result }

  book = Book(records)
  changed = Book(Records { ..records, people })
  prove identical(changed.history, book.history)
    and identical(changed.reporting_lines, book.reporting_lines)
  prove changed.rulings(deal.id).is_empty() and book.rulings(deal.id).is_empty()

  before = settle_deal(book, deal, policy)
  after = settle_deal(changed, deal, policy)
  after.awards == before.awards
    and after.disputes.map(each => Dispute { ..each, deputy: none })
      == before.disputes.map(each => Dispute { ..each, deputy: none })
}

fn before_rulings(book: Book, deal: Deal, policy: Policy) -> Settlement {
  if not book.history.has_customer(deal.customer) { fail UnknownCustomer { name: deal.customer } }
  settle_by_evidence(book, deal, policy)
}

// Says that a person is credited with a share of a role, or is among those it's held between.
spec fn has_a_part(settlement: Settlement, role: Role, person: Str) -> Bool {
  settlement.awards.any(award => award.role == role and award.person == person)
    or settlement.disputes.any(dispute => {
      dispute.role == role and dispute.claimants.any(claimant => claimant.basis.person() == person)
    })
}

// `lineage` is the buyer, and then each company that's ever above it.
spec fn was_followed_up(
  introduction: Introduction,
  records: Records,
  lineage: [Company],
  deal: Deal,
  policy: Policy,
) -> Bool {
  start = Int(introduction.registered.day_number())
  close = Int(deal.closed.day_number())
  deadline = start + policy.follow_up_days
  is_repeat = any earlier in records.introductions {
    day = earlier.registered.day_number()
    earlier.person == introduction.person
      and day < start
      and lineage.any(company => company.name == earlier.customer and was_above(company, day))
  }

  any level, introduced in lineage {
    was_met = any meeting in records.meetings {
      start < meeting.date.day_number() <= min(deadline, close)
        and lineage[..=level].any(company => company.name == meeting.customer)
    }

    introduced.name == introduction.customer
      and start < close <= start + policy.introduction_days
      and (was_met or (close <= deadline and not is_repeat))
  }
}

// Nobody is paid or disputes as an introducer, unless the records have their introduction, and
// a meeting that followed it up in time. The close can stand in for that meeting, but only if they
// hadn't registered the buyer or a parent before.
pub fn an_expired_introduction_earns_nothing(
  records: Records,
  deal: Deal,
  policy: Policy,
  person: Text,
) -> ProofOnly<Bool> {
  claim if succeeds { result }

  book = Book(records)
  settlement = before_rulings(book, deal, policy)
  lineage = book.history.lineage(deal.customer)
  spec case = Case { role: :introducer, deal, lineage, history: book.history, policy }
  prove if has_a_part(settlement, :introducer, person) { case.has_claim(person, 0) } by {
    only_the_unbeaten_have_a_part(case, settlement, person)
  }

  prove every introduction: Introduction {
    if case.is_covered_by(introduction) {
      records.introductions.has(introduction)
        and was_followed_up(introduction, records, lineage, deal, policy)
    }
  }

  proof_only(
    not has_a_part(settlement, :introducer, person) or any introduction in records.introductions {
      introduction.person == person
        and was_followed_up(introduction, records, lineage, deal, policy)
    }
  )
}

proof fn only_the_unbeaten_have_a_part(case: Case, settlement: Settlement, person: Text) {
  require settles(case, settlement.awards, settlement.disputes)
    and has_a_part(settlement, case.role, person)
  claim any days_gone: Size { case.is_unbeaten(person, days_gone) }
}

// If the evidence can't separate two people, their share is held between them, and is awarded to
// nobody before rulings. Neither of them is named to decide.
pub fn a_tie_is_held(
  book: Book,
  deal: Deal,
  policy: Policy,
  role: Role,
  people: (Text, Text),
  days_gone: Size,
) -> ProofOnly<Bool> {
  claim if succeeds { result }

  (one, other) = people
  settlement = before_rulings(book, deal, policy)
  lineage = book.history.lineage(deal.customer)
  spec case = Case { role, deal, lineage, history: book.history, policy }
  spec is_tie =
    one != other and case.is_unbeaten(one, days_gone) and case.is_unbeaten(other, days_gone)
  spec is_awarded =
    settlement.awards.any(award => award.role == role and award.evidence?.days_gone == days_gone)
  spec is_held = any dispute in settlement.disputes {
    dispute.role == role
      and is_between(dispute, one, days_gone)
      and is_between(dispute, other, days_gone)
      and dispute.manager != one
      and dispute.manager != other
      and dispute.deputy != one
      and dispute.deputy != other
  }

  prove settles(case, settlement.awards, settlement.disputes)
  prove if is_tie { not is_awarded }
  prove if is_tie {
    has_share(role, days_gone, settlement.awards, settlement.disputes)
  }

  prove every dispute in settlement.disputes {
    if is_tie and dispute.role == role and dispute.claimants.first()?.days_gone == days_gone {
      case.are_the_unbeaten(dispute.claimants, days_gone)
        and is_between(dispute, one, days_gone)
        and is_between(dispute, other, days_gone)
    }
  }

  prove every dispute in settlement.disputes {
    every claimant in dispute.claimants {
      dispute.manager != claimant.basis.person() and dispute.deputy != claimant.basis.person()
    }
  }

  proof_only(not is_tie or (is_held and not is_awarded))
}

spec fn is_between(dispute: Dispute, person: Str, days_gone: Int) -> Bool {
  any claimant in dispute.claimants {
    claimant.basis.person() == person and claimant.days_gone == days_gone
  }
}

// Rulings take nothing from anyone. Each award that they add is from a row that was supplied for
// this deal, and comes out of a dispute that's no longer held. If that was a tie, it goes to one of
// those who tied, and none of them decided.
pub fn a_ties_money_stays_with_those_who_tied(
  records: Records,
  deal: Deal,
  policy: Policy,
) -> ProofOnly<Bool> {
  claim if succeeds { result }

  book = Book(records)
  before = before_rulings(book, deal, policy)
  after = settle_deal(book, deal, policy)
  proof ruled_awards_are_fair(
    before,
    after,
    book.rulings(deal.id),
    book.reporting_lines,
    records.rulings,
  )
  proof_only(only_adds_fair_awards(before, after, records.rulings))
}

spec fn only_adds_fair_awards(before: Settlement, after: Settlement, rows: [RulingRow]) -> Bool {
  opaque
  before.awards.is_prefix_of(after.awards) and every award in after.awards[before.awards.size..] {
    any dispute in before.disputes {
      not after.disputes.has(dispute) and is_fair_to_the_tied(award, dispute, rows)
    }
  }
}

spec fn is_fair_to_the_tied(award: Award, dispute: Dispute, rows: [RulingRow]) -> Bool {
  opaque
  award.ruling is some(row)
    and rows.has(row.value)
    and row.deal == dispute.deal
    and award.role == dispute.role
    and (dispute.role is none or dispute.claimants.any(each => each.basis.person() == award.person))
    and dispute.claimants.all(each => each.basis.person() != row.decided_by)
}

// In whatever order the rulings' rows come, the same people get the same credit.
pub fn the_order_of_rulings_changes_no_credit(
  records: Records,
  reordered: List<RulingRow>,
  deal: Deal,
  policy: Policy,
) -> Bool {
  proved require is_permutation(reordered, records.rulings)
  claim if succeeds { result }

  book = Book(records)
  changed = Book(Records { ..records, rulings: reordered })
  proof rows_make_the_same_rulings(reordered, records.rulings)
  prove identical(changed.history, book.history)
    and identical(changed.reporting_lines, book.reporting_lines)
    and identical(changed.deputies, book.deputies)
    and identical(changed.rulings(deal.id), book.rulings(deal.id))

  before = settle_deal(book, deal, policy)
  after = settle_deal(changed, deal, policy)
  after.awards == before.awards and after.disputes == before.disputes
}
