part of proved

proof fn the_weights_are_the_claims(
  contests: [Contest],
  history: History,
  deal: Deal,
  role: Role,
  policy: Policy,
) {
  require history.has_customer(deal.customer) and contests.size == 3
  require every at, contest in contests {
    Int(contest.role) == at
      and is_consistent(contest)
      and seats_the_unbeaten(contest, case_of(history, deal, contest.role, policy))
  }

  claim weight_of(contests[Int(role)], policy) == case_of(history, deal, role, policy).weight()
  claim whole_weight(contests, policy) == claimed_weight(history, deal, policy)

  a_seat_is_a_claim(contests[0], case_of(history, deal, :territory_owner, policy))
  a_seat_is_a_claim(contests[1], case_of(history, deal, :account_manager, policy))
  a_seat_is_a_claim(contests[2], case_of(history, deal, :introducer, policy))
  three_weights_add_up(contests, policy)
}

proof fn a_seat_is_a_claim(contest: Contest, case: Case) {
  require is_consistent(contest) and seats_the_unbeaten(contest, case) and contest.role == case.role
  claim weight_of(contest, case.policy) == case.weight()

  if (contest.current else contest.departed.first()) is some(seat) {
    a_contender_has_a_claim(case, seat.contenders, seat.days_gone)
  } else {
    prove every person: Text {
      every days_gone: Size { not case.has_claim(person, days_gone) }
    } by {
      no_winner_means_no_claim(case, days_gone)
    }
  }
}

// The most recent claims can't all be beaten, so a leaver's loss never takes away a role's weight.
proof fn no_winner_means_no_claim(case: Case, days_gone: Size) {
  decreases days_gone
  require every person: Text {
    every days: Size { not case.is_unbeaten(person, days) }
  }

  claim every person: Text {
    every days in 0..=days_gone { not case.has_claim(person, days) }
  }

  if days_gone > 0 { no_winner_means_no_claim(case, days_gone - 1) }
}

proof fn a_contender_has_a_claim(case: Case, contenders: [Evidence], days_gone: Size) {
  require case.are_the_unbeaten(contenders, days_gone)
  claim any person: Text { case.has_best_claim(person, days_gone) }

  prove contenders.first() is some(first) and case.is_unbeaten(first.basis.person(), days_gone)
}

proof fn three_weights_add_up(contests: [Contest], policy: Policy) {
  require contests.size == 3
  claim whole_weight(contests, policy)
    == weight_of(contests[0], policy)
      + weight_of(contests[1], policy)
      + weight_of(contests[2], policy)
}

proof fn only_the_unbeaten_have_a_part(case: Case, settlement: Settlement, person: Text) {
  require settles(case, settlement.awards, settlement.disputes)
    and has_a_part(settlement, case.role, person)
  claim any days_gone: Size { case.is_unbeaten(person, days_gone) }
}

proof fn an_amount_is_a_winners(case: Case, settlement: Settlement, person: Text, amount: Money) {
  require settles(case, settlement.awards, settlement.disputes)
  require gives_person(settlement, case.role, person, amount)
  claim any days_gone: Size {
    case.is_unbeaten(person, days_gone)
      and gives_leavers(
        settlement,
        case.role,
        settlement.deal.closed.day_number() - days_gone,
        amount,
      )
  }
}

spec fn amount_of_share(settlement: Settlement, role: Role, days_gone: Int) -> Money? {
  award = settlement.awards.first_where(
    each => each.role == role and each.evidence?.days_gone == days_gone
  )
  dispute = settlement.disputes.first_where(
    each => each.role == role and each.claimants.first()?.days_gone == days_gone
  )
  award?.amount else dispute?.amount
}

proof fn a_winner_has_an_amount(case: Case, settlement: Settlement, person: Text, days_gone: Size) {
  require settles(case, settlement.awards, settlement.disputes)
  require case.is_unbeaten(person, days_gone)
  claim amount_of_share(settlement, case.role, days_gone) is some(amount)
    and gives_person(settlement, case.role, person, amount)
    and gives_leavers(
      settlement,
      case.role,
      settlement.deal.closed.day_number() - days_gone,
      amount,
    )

  prove has_share(case.role, days_gone, settlement.awards, settlement.disputes)
  prove every award in settlement.awards {
    if award.role == case.role and award.evidence?.days_gone == days_gone {
      gives_person(settlement, case.role, person, award.amount)
    }
  }

  prove every dispute in settlement.disputes {
    if dispute.role == case.role and dispute.claimants.first()?.days_gone == days_gone {
      gives_person(settlement, case.role, person, dispute.amount)
    }
  }
}

proof fn a_leaver_won_all_along(earlier: Case, later: Case, person: Text, last_day: Int) {
  require identical(earlier, Case { ..later, deal: earlier.deal })
  require last_day <= earlier.close() < later.close()
  require has_left(later.role, person, last_day, later.close(), later.lineage, later.history)
  claim every days_gone: Size {
    if later.is_unbeaten(person, days_gone) {
      days_gone == later.close() - last_day
        and earlier.is_unbeaten(person, earlier.close() - last_day)
    }
  }
}

proof fn ruled_awards_are_fair(
  before: Settlement,
  after: Settlement,
  rulings: [Ruling],
  lines: Hierarchy,
  rows: [RulingRow],
) {
  require follows_rulings(after, before, rulings, lines)
    and are_its_rulings(rulings, before.deal.id, rows)
  require every dispute in before.disputes {
    dispute.deal == before.deal.id and has_impartial_judge(dispute, lines)
  }

  claim only_adds_fair_awards(before, after, rows)

  closed = before.deal.closed
  prove every dispute in before.disputes {
    every award in released(dispute, rulings, closed, lines) {
      not after.disputes.has(dispute) and is_fair_to_the_tied(award, dispute, rows)
    }
  } by {
    if ruling_on(dispute, rulings, closed, lines) is some(ruling) {
      a_valid_ruling_is_fair(award, dispute, ruling, closed, lines, rows)
    }
  }

  added = before.disputes.flat_map(each => released(each, rulings, closed, lines))
  prove every award in added {
    any dispute in before.disputes {
      not after.disputes.has(dispute) and is_fair_to_the_tied(award, dispute, rows)
    }
  }
}

proof fn a_valid_ruling_is_fair(
  award: Award,
  dispute: Dispute,
  ruling: Ruling,
  closed: Date,
  lines: Hierarchy,
  rows: [RulingRow],
) {
  require is_ruled_part(award, dispute, ruling) and is_valid(ruling, dispute, closed, lines)
  require ruling.deal == dispute.deal
    and ruling.is_made_of(rows)
    and has_impartial_judge(dispute, lines)
  claim is_fair_to_the_tied(award, dispute, rows)
}
