// Rules that span several calls, from the records as they were supplied to the answer.

part lemmas/proved

import time { Date }
import ./awards { Award, Dispute }
import ./book { Book, are_its_rulings }
import ./claims { Evidence }
import ./contest { Contest, hold_contests, is_consistent, seats_the_unbeaten }
import ./fading {
  departure_on, fading_only_shrinks, fading_stays_within_the_fraction, part_on, the_shares_fit,
}
import ./hierarchy { Hierarchy }
import ./history { Company, History }
import ./holders { has_left, was_above }
import ./payouts { is_ruled_part, released }
import ./policy { Policy, Role }
import ./primary { has_share, role_share, settles }
import ./records { Deal, Introduction, Money, Person, Records, RulingRow, Specialist }
import ./routing { has_impartial_judge }
import ./rules { Case, are_the_tied, case_of, claimed_weight, leavers_among }
import ./rulings { Ruling, is_valid, rows_make_the_same_rulings, ruling_on }
import ./settlement {
  Settlement, UnknownCustomer, follows_rulings, settle_by_evidence, settle_deal,
}
import ./shares { is_in_proportion, weight_of, whole_weight }
import ./succession { a_tie_has_one_count, departures_from }

// Whoever the specialists are, the same people get the same primary credit on the same evidence,
// and the same amounts are held for the same managers.
pub fn specialists_change_no_primary_credit(
  records: Records,
  others: List<Specialist>,
  deal: Deal,
  policy: Policy,
) -> Bool {
  claim if succeeds { result }

  book = Book(records)
  changed = Book(Records { ..records, specialists: others })

  // These four are all that primary credit is worked out from.
  prove identical(changed.history, book.history)
    and identical(changed.reporting_lines, book.reporting_lines)
    and identical(changed.deputies, book.deputies)
    and identical(changed.rulings(deal.id), book.rulings(deal.id))

  before = settle_deal(book, deal, policy)
  after = settle_deal(changed, deal, policy)
  after.awards == before.awards and after.disputes == before.disputes
}

// With no rulings, whoever the deputies are, the same people get the same primary credit, and the
// same amounts are held between the same people for the same managers.
pub fn deputies_alone_change_no_primary_credit(
  records: Records,
  people: List<Person>,
  deal: Deal,
  policy: Policy,
) -> Bool {
  proved require records.rulings.is_empty()
  proved require people.map(p => (p.name, p.manager))
    == records.people.map(p => (p.name, p.manager))
  claim if succeeds { result }

  book = Book(records)
  changed = Book(Records { ..records, people })
  prove identical(changed.history, book.history)
    and identical(changed.reporting_lines, book.reporting_lines)
  prove changed.rulings(deal.id).is_empty() and book.rulings(deal.id).is_empty()

  before = settle_deal(book, deal, policy)
  after = settle_deal(changed, deal, policy)
  after.awards == before.awards
    and after.disputes.map(each => Dispute { ..each, deputy: none })
      == before.disputes.map(each => Dispute { ..each, deputy: none })
}

// A deal is divided by the plan's weights, among the roles that someone has a claim to.
pub proof fn the_roles_share_by_weight(history: History, deal: Deal, role: Role, policy: Policy) {
  require history.has_customer(deal.customer)

  spec weight = case_of(history, deal, role, policy).weight()
  spec whole = claimed_weight(history, deal, policy)
  claim if hold_contests(history, deal, policy) returns _ {
    is_in_proportion(role_share(history, deal, role, policy), deal.value, weight, whole)
  }

  if hold_contests(history, deal, policy) returns contests {
    the_weights_are_the_claims(contests, history, deal, role, policy)
  }
}

fn before_rulings(book: Book, deal: Deal, policy: Policy) -> Settlement {
  if not book.history.has_customer(deal.customer) { fail UnknownCustomer { name: deal.customer } }
  settle_by_evidence(book, deal, policy)
}

// Says whether an amount is credited to a person for a role, or held between them and others.
spec fn gives_person(settlement: Settlement, role: Role, person: Str, amount: Money) -> Bool {
  is_credited = any award in settlement.awards {
    award.role == role and award.amount == amount and award.person == person
  }

  is_disputed = any dispute in settlement.disputes {
    dispute.role == role
      and dispute.amount == amount
      and dispute.claimants.any(claimant => claimant.basis.person() == person)
  }

  is_credited or is_disputed
}

spec fn has_a_part(settlement: Settlement, role: Role, person: Str) -> Bool {
  any amount: Money { gives_person(settlement, role, person, amount) }
}

// `lineage` is the buyer, and then each company that's ever above it.
spec fn was_followed_up(
  introduction: Introduction,
  records: Records,
  lineage: [Company],
  deal: Deal,
  policy: Policy,
) -> Bool {
  start = Int(introduction.registered.day_number())
  close = Int(deal.closed.day_number())
  deadline = start + policy.follow_up_days
  is_repeat = any earlier in records.introductions {
    day = earlier.registered.day_number()
    earlier.person == introduction.person
      and day < start
      and lineage.any(company => company.name == earlier.customer and was_above(company, day))
  }

  any level, introduced in lineage {
    was_met = any meeting in records.meetings {
      start < meeting.date.day_number() <= min(deadline, close)
        and lineage[..=level].any(company => company.name == meeting.customer)
    }

    introduced.name == introduction.customer
      and start < close <= start + policy.introduction_days
      and (was_met or (close <= deadline and not is_repeat))
  }
}

// Nobody is paid or disputes as an introducer, unless the records have their introduction, and
// a meeting that followed it up in time. The close can stand in for that meeting, but only if they
// hadn't registered the buyer or a parent before.
pub fn an_expired_introduction_earns_nothing(
  records: Records,
  deal: Deal,
  policy: Policy,
  person: Text,
) -> ProofOnly<Bool> {
  claim if succeeds { result }

  book = Book(records)
  settlement = before_rulings(book, deal, policy)
  lineage = book.history.lineage(deal.customer)
  spec case = Case { role: :introducer, deal, lineage, history: book.history, policy }
  prove if has_a_part(settlement, :introducer, person) { case.has_claim(person, 0) } by {
    only_the_unbeaten_have_a_part(case, settlement, person)
  }

  prove every introduction: Introduction {
    if case.is_covered_by(introduction) {
      records.introductions.has(introduction)
        and was_followed_up(introduction, records, lineage, deal, policy)
    }
  }

  proof_only(
    not has_a_part(settlement, :introducer, person) or any introduction in records.introductions {
      introduction.person == person
        and was_followed_up(introduction, records, lineage, deal, policy)
    }
  )
}

// If the evidence can't separate two people, their share is held between them, and is awarded to
// nobody before rulings. Neither of them is named to decide.
pub fn a_tie_is_held(
  book: Book,
  deal: Deal,
  policy: Policy,
  role: Role,
  people: (Text, Text),
  days_gone: Size,
) -> ProofOnly<Bool> {
  claim if succeeds { result }

  (one, other) = people
  settlement = before_rulings(book, deal, policy)
  lineage = book.history.lineage(deal.customer)
  spec case = Case { role, deal, lineage, history: book.history, policy }
  spec is_tie =
    one != other and case.is_unbeaten(one, days_gone) and case.is_unbeaten(other, days_gone)
  spec is_awarded =
    settlement.awards.any(award => award.role == role and award.evidence?.days_gone == days_gone)
  spec is_held = any dispute in settlement.disputes {
    dispute.role == role
      and is_between(dispute, one, days_gone)
      and is_between(dispute, other, days_gone)
      and dispute.manager != one
      and dispute.manager != other
      and dispute.deputy != one
      and dispute.deputy != other
  }

  prove settles(case, settlement.awards, settlement.disputes)
  prove if is_tie { not is_awarded }
  prove if is_tie {
    has_share(role, days_gone, settlement.awards, settlement.disputes)
  }

  prove every dispute in settlement.disputes {
    if is_tie and dispute.role == role and dispute.claimants.first()?.days_gone == days_gone {
      case.are_the_unbeaten(dispute.claimants, days_gone)
        and is_between(dispute, one, days_gone)
        and is_between(dispute, other, days_gone)
    }
  }

  prove every dispute in settlement.disputes {
    every claimant in dispute.claimants {
      dispute.manager != claimant.basis.person() and dispute.deputy != claimant.basis.person()
    }
  }

  proof_only(not is_tie or (is_held and not is_awarded))
}

spec fn is_between(dispute: Dispute, person: Str, days_gone: Int) -> Bool {
  any claimant in dispute.claimants {
    claimant.basis.person() == person and claimant.days_gone == days_gone
  }
}

// Says whether an amount is credited to, or held between, those who left a role after `last_day`.
spec fn gives_leavers(settlement: Settlement, role: Role, last_day: Int, amount: Money) -> Bool {
  days_gone = settlement.deal.closed.day_number() - last_day
  is_credited = any award in settlement.awards {
    award.role == role and award.amount == amount and award.evidence?.days_gone == days_gone
  }

  is_disputed = any dispute in settlement.disputes {
    dispute.role == role
      and dispute.amount == amount
      and dispute.claimants.any(claimant => claimant.days_gone == days_gone)
  }

  is_credited or is_disputed
}

// Before rulings, of two deals with the same buyer and the same role share, the later one never
// gives more to those who left after `last_day`. Someone who came back in between has a new last
// day.
pub proof fn a_later_close_never_gives_a_leaver_more(
  book: Book,
  earlier: Deal,
  later: Deal,
  role: Role,
  last_day: Int,
  before: Money,
  after: Money,
  policy: Policy,
) {
  require earlier.customer == later.customer and book.history.has_customer(earlier.customer)
  require last_day <= earlier.closed.day_number() <= later.closed.day_number()
  require last_day < later.closed.day_number()
  require role_share(book.history, earlier, role, policy)
    == role_share(book.history, later, role, policy)
  require gives_leavers(settle_by_evidence(book, earlier, policy), role, last_day, before)
  require gives_leavers(settle_by_evidence(book, later, policy), role, last_day, after)
  claim after <= before

  share = role_share(book.history, earlier, role, policy)
  departures = departures_from(book.history, earlier.customer, role, policy)
  the_shares_fit(last_day, share, departures, policy)
  if departure_on(last_day, departures) is some(departure) {
    fading_only_shrinks(
      part_on(last_day, share, departures, policy),
      departure.tie,
      earlier.closed.day_number() - last_day,
      later.closed.day_number() - last_day,
      policy,
    )
  }
}

// Before rulings, leavers never get more than their fraction of what was tied for on their last
// day, out of the same role share. `earlier` closed on that day.
pub proof fn leavers_keep_at_most_their_fraction(
  book: Book,
  earlier: Deal,
  later: Deal,
  role: Role,
  tied: [Text],
  tied_for: Money,
  after: Money,
  policy: Policy,
) {
  require earlier.customer == later.customer and book.history.has_customer(earlier.customer)

  spec last_day = earlier.closed.day_number()
  spec lineage = book.history.lineage(earlier.customer)

  require last_day < later.closed.day_number()
  require are_the_tied(tied, role, last_day, lineage, book.history, policy)
  require role_share(book.history, earlier, role, policy)
    == role_share(book.history, later, role, policy)
  require gives_leavers(settle_by_evidence(book, earlier, policy), role, last_day, tied_for)
  require gives_leavers(settle_by_evidence(book, later, policy), role, last_day, after)

  claim after.units * tied.size
    <= tied_for.units * leavers_among(tied, role, last_day, lineage, book.history)

  share = role_share(book.history, earlier, role, policy)
  departures = departures_from(book.history, earlier.customer, role, policy)
  the_shares_fit(last_day, share, departures, policy)
  if departure_on(last_day, departures) is some(departure) {
    a_tie_has_one_count(departure, tied, role, lineage, book.history, policy)
    fading_stays_within_the_fraction(
      part_on(last_day, share, departures, policy),
      tied_for.units,
      departure.tie,
      later.closed.day_number() - last_day,
      policy,
    )
  }
}

// Whatever a leaver gets before rulings, they themselves got at least as much out of the same role
// share on their last day, and at every close since.
pub proof fn nobody_gains_by_being_away(
  book: Book,
  earlier: Deal,
  later: Deal,
  role: Role,
  person: Text,
  last_day: Int,
  after: Money,
  policy: Policy,
) {
  require earlier.customer == later.customer and book.history.has_customer(earlier.customer)

  spec close = later.closed.day_number()
  spec lineage = book.history.lineage(later.customer)

  require last_day <= earlier.closed.day_number() < close
  require has_left(role, person, last_day, close, lineage, book.history)
  require role_share(book.history, earlier, role, policy)
    == role_share(book.history, later, role, policy)
  require gives_person(settle_by_evidence(book, later, policy), role, person, after)

  claim if settle_by_evidence(book, earlier, policy) returns settled {
    any before: Money {
      gives_person(settled, role, person, before) and after <= before
    }
  }

  earlier_case = case_of(book.history, earlier, role, policy)
  later_case = case_of(book.history, later, role, policy)
  an_amount_is_a_winners(later_case, settle_by_evidence(book, later, policy), person, after)
  a_leaver_won_all_along(earlier_case, later_case, person, last_day)

  days_gone = earlier.closed.day_number() - last_day
  if settle_by_evidence(book, earlier, policy) returns settled {
    a_winner_has_an_amount(earlier_case, settled, person, days_gone)
    if amount_of_share(settled, role, days_gone) is some(before) {
      a_later_close_never_gives_a_leaver_more(
        book, earlier, later, role, last_day, before, after, policy,
      )
    }
  }
}

// Rulings take nothing from anyone. Each award that they add is from a row that was supplied for
// this deal, and comes out of a dispute that's no longer held. If that was a tie, it goes to one of
// those who tied, and none of them decided.
pub fn a_ties_money_stays_with_those_who_tied(
  records: Records,
  deal: Deal,
  policy: Policy,
) -> ProofOnly<Bool> {
  claim if succeeds { result }

  book = Book(records)
  before = before_rulings(book, deal, policy)
  after = settle_deal(book, deal, policy)
  proof ruled_awards_are_fair(
    before,
    after,
    book.rulings(deal.id),
    book.reporting_lines,
    records.rulings,
  )
  proof_only(only_adds_fair_awards(before, after, records.rulings))
}

spec fn only_adds_fair_awards(before: Settlement, after: Settlement, rows: [RulingRow]) -> Bool {
  opaque
  before.awards.is_prefix_of(after.awards) and every award in after.awards[before.awards.size..] {
    any dispute in before.disputes {
      not after.disputes.has(dispute) and is_fair_to_the_tied(award, dispute, rows)
    }
  }
}

spec fn is_fair_to_the_tied(award: Award, dispute: Dispute, rows: [RulingRow]) -> Bool {
  opaque
  award.ruling is some(row)
    and rows.has(row.value)
    and row.deal == dispute.deal
    and award.role == dispute.role
    and (dispute.role is none or dispute.claimants.any(each => each.basis.person() == award.person))
    and dispute.claimants.all(each => each.basis.person() != row.decided_by)
}

// In whatever order the rulings' rows come, the same people get the same credit.
pub fn the_order_of_rulings_changes_no_credit(
  records: Records,
  reordered: List<RulingRow>,
  deal: Deal,
  policy: Policy,
) -> Bool {
  proved require is_permutation(reordered, records.rulings)
  claim if succeeds { result }

  book = Book(records)
  changed = Book(Records { ..records, rulings: reordered })
  proof rows_make_the_same_rulings(reordered, records.rulings)
  prove identical(changed.history, book.history)
    and identical(changed.reporting_lines, book.reporting_lines)
    and identical(changed.deputies, book.deputies)
    and identical(changed.rulings(deal.id), book.rulings(deal.id))

  before = settle_deal(book, deal, policy)
  after = settle_deal(changed, deal, policy)
  after.awards == before.awards and after.disputes == before.disputes
}
