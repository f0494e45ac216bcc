part of proved

proof fn only_the_unbeaten_have_a_part(case: Case, settlement: Settlement, person: Text) {
  require settles(case, settlement.awards, settlement.disputes)
    and has_a_part(settlement, case.role, person)
  claim any days_gone: Size { case.is_unbeaten(person, days_gone) }
}

proof fn an_amount_is_a_winners(case: Case, settlement: Settlement, person: Text, amount: Money) {
  require settles(case, settlement.awards, settlement.disputes)
  require gives_person(settlement, case.role, person, amount)
  claim any days_gone: Size {
    case.is_unbeaten(person, days_gone)
      and gives_leavers(
        settlement,
        case.role,
        settlement.deal.closed.day_number() - days_gone,
        amount,
      )
  }
}

spec fn amount_of_share(settlement: Settlement, role: Role, days_gone: Int) -> Money? {
  award = settlement.awards.first_where(
    each => each.role == role and each.evidence?.days_gone == days_gone
  )
  dispute = settlement.disputes.first_where(
    each => each.role == role and each.claimants.first()?.days_gone == days_gone
  )
  award?.amount else dispute?.amount
}

proof fn a_winner_has_an_amount(case: Case, settlement: Settlement, person: Text, days_gone: Size) {
  require settles(case, settlement.awards, settlement.disputes)
  require case.is_unbeaten(person, days_gone)
  claim amount_of_share(settlement, case.role, days_gone) is some(amount)
    and gives_person(settlement, case.role, person, amount)
    and gives_leavers(
      settlement,
      case.role,
      settlement.deal.closed.day_number() - days_gone,
      amount,
    )

  prove has_share(case.role, days_gone, settlement.awards, settlement.disputes)
  prove every award in settlement.awards {
    if award.role == case.role and award.evidence?.days_gone == days_gone {
      gives_person(settlement, case.role, person, award.amount)
    }
  }

  prove every dispute in settlement.disputes {
    if dispute.role == case.role and dispute.claimants.first()?.days_gone == days_gone {
      gives_person(settlement, case.role, person, dispute.amount)
    }
  }
}

proof fn a_leaver_won_all_along(earlier: Case, later: Case, person: Text, last_day: Int) {
  require identical(earlier, Case { ..later, deal: earlier.deal })
  require last_day <= earlier.close() < later.close()
  require has_left(later.role, person, last_day, later.close(), later.lineage, later.history)
  claim every days_gone: Size {
    if later.is_unbeaten(person, days_gone) {
      days_gone == later.close() - last_day
        and earlier.is_unbeaten(person, earlier.close() - last_day)
    }
  }
}

proof fn ruled_awards_are_fair(
  before: Settlement,
  after: Settlement,
  rulings: [Ruling],
  lines: Hierarchy,
  rows: [RulingRow],
) {
  require follows_rulings(after, before, rulings, lines)
    and are_its_rulings(rulings, before.deal.id, rows)
  require every dispute in before.disputes {
    dispute.deal == before.deal.id and has_impartial_judge(dispute, lines)
  }

  claim only_adds_fair_awards(before, after, rows)

  closed = before.deal.closed
  prove every dispute in before.disputes {
    every award in released(dispute, rulings, closed, lines) {
      not after.disputes.has(dispute) and is_fair_to_the_tied(award, dispute, rows)
    }
  } by {
    if ruling_on(dispute, rulings, closed, lines) is some(ruling) {
      a_valid_ruling_is_fair(award, dispute, ruling, closed, lines, rows)
    }
  }

  added = before.disputes.flat_map(each => released(each, rulings, closed, lines))
  prove every award in added {
    any dispute in before.disputes {
      not after.disputes.has(dispute) and is_fair_to_the_tied(award, dispute, rows)
    }
  }
}

proof fn a_valid_ruling_is_fair(
  award: Award,
  dispute: Dispute,
  ruling: Ruling,
  closed: Date,
  lines: Hierarchy,
  rows: [RulingRow],
) {
  require is_ruled_part(award, dispute, ruling) and is_valid(ruling, dispute, closed, lines)
  require ruling.deal == dispute.deal
    and ruling.is_made_of(rows)
    and has_impartial_judge(dispute, lines)
  claim is_fair_to_the_tied(award, dispute, rows)
}
