part of proved

proof fn ruled_awards_are_fair(
  before: Settlement,
  after: Settlement,
  rulings: [Ruling],
  lines: Hierarchy,
  rows: [RulingRow],
) {
  require follows_rulings(after, before, rulings, lines)
    and are_its_rulings(rulings, before.deal.id, rows)
  require every dispute in before.disputes {
    dispute.deal == before.deal.id and has_impartial_judge(dispute, lines)
  }

  claim only_adds_fair_awards(before, after, rows)

  closed = before.deal.closed
  prove every dispute in before.disputes {
    every award in released(dispute, rulings, closed, lines) {
      not after.disputes.has(dispute) and is_fair_to_the_tied(award, dispute, rows)
    }
  } by {
    if ruling_on(dispute, rulings, closed, lines) is some(ruling) {
      a_valid_ruling_is_fair(award, dispute, ruling, closed, lines, rows)
    }
  }

  added = before.disputes.flat_map(each => released(each, rulings, closed, lines))
  prove every award in added {
    any dispute in before.disputes {
      not after.disputes.has(dispute) and is_fair_to_the_tied(award, dispute, rows)
    }
  }
}

proof fn a_valid_ruling_is_fair(
  award: Award,
  dispute: Dispute,
  ruling: Ruling,
  closed: Date,
  lines: Hierarchy,
  rows: [RulingRow],
) {
  require is_ruled_part(award, dispute, ruling) and is_valid(ruling, dispute, closed, lines)
  require ruling.deal == dispute.deal
    and ruling.is_made_of(rows)
    and has_impartial_judge(dispute, lines)
  claim is_fair_to_the_tied(award, dispute, rows)
}
