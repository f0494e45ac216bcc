// Turns the money in a deal's disputes into credit, as the rulings on them say.

import time { Date }
import ./awards { Award, Dispute }
import ./claims { Evidence, Rejection }
import ./hierarchy { Hierarchy }
import ./records { Name }
import ./rulings { Ruling, UnappliedRuling, hear, ruling_on, unapplied }

// What a deal's rulings make of its disputes.
pub data Ruled {
  awards: List<Award>,
  held: List<Dispute>,  // Those to which no ruling applies.
  rejected: List<Rejection>,
  unapplied: List<UnappliedRuling>,
}

pub fn apply_rulings(
  disputes: [Dispute],
  rulings: [Ruling],
  closed: Date,
  lines: Hierarchy,
) -> Ruled {
  proved require disputes.all(each => each.amount >= 0)
  claim result.held == disputes.filter(each => ruling_on(each, rulings, closed, lines) is none)
  claim result.awards == disputes.flat_map(each => released(each, rulings, closed, lines))
  claim result.awards.sum(award => award.amount.units) + result.held.sum(each => each.amount.units)
    == disputes.sum(each => each.amount.units)
  claim result.awards.all(award => award.amount >= 0)

  hearings = disputes.map(dispute => hear(dispute, rulings, closed, lines))
  var awards = List<Award>(), held = List<Dispute>(), rejected = List<Rejection>()
  for at, hearing in hearings {
    invariant awards.sum(award => award.amount.units) + held.sum(each => each.amount.units)
      == disputes[..at].sum(each => each.amount.units)
    invariant held == disputes[..at].filter(each => ruling_on(each, rulings, closed, lines) is none)
    invariant awards == disputes[..at].flat_map(each => released(each, rulings, closed, lines))
    invariant awards.all(award => award.amount >= 0)

    if hearing.decision() is some(ruling) {
      awards += pay_out(hearing.dispute, ruling)
      rejected += ruled_out(hearing.dispute, ruling)
    } else {
      held.push(hearing.dispute)
    }
  }

  Ruled { awards, held, rejected, unapplied: unapplied(rulings, hearings, closed, lines) }
}

pub spec fn released(
  dispute: Dispute,
  rulings: [Ruling],
  closed: Date,
  lines: Hierarchy,
) -> [Award] {
  if ruling_on(dispute, rulings, closed, lines) is some(ruling) {
    pay_out(dispute, ruling)
  } else {
    []
  }
}

// Says that an award is from a row of a ruling, and is less than a cent from that row's percent of
// what was held.
pub spec fn is_ruled_part(award: Award, dispute: Dispute, ruling: Ruling) -> Bool {
  award.ruling is some(row)
    and ruling.rows.has(row.value)
    and award.person == row.person
    and award.role == dispute.role
    and -10_000 < award.amount.units * 10_000 - dispute.amount.units * row.percent.units < 10_000
}

// Gives an award to each person whose percent isn't 0.
fn pay_out(dispute: Dispute, ruling: Ruling) -> List<Award> {
  claim result.sum(award => award.amount.units) == dispute.amount.units
  claim every award in result {
    (award.amount >= 0 or dispute.amount < 0) and is_ruled_part(award, dispute, ruling)
  }

  claim result.map(award => award.person)
    == ruling.rows.filter(row => row.percent > 0).map(row => row.person)

  tied = evidence_by_person(dispute)
  rows = ruling.rows.filter(row => row.percent > 0)
  prove rows.sum(row => row.percent.units) == 10_000
  prove rows.map(row => row.percent.units).sum() == 10_000
  amounts = dispute.amount.split_by_weights(rows.map(row => row.percent.units))
    else panic("a ruling's percents add up to 100")

  prove every at, amount in amounts {
    -10_000 < amount.units * 10_000 - dispute.amount.units * rows[at].percent.units < 10_000
  }

  List.filled_by(rows.size, at => Award {
    person: rows[at].person,
    role: dispute.role,
    amount: amounts[at],
    evidence: tied.get(rows[at].person),
    ruling: Frozen.of(rows[at]),
  })
}

// Rejects the claim of each person who tied, and is given 0.
fn ruled_out(dispute: Dispute, ruling: Ruling) -> List<Rejection> {
  tied = evidence_by_person(dispute)
  ruling.rows.filter(row => row.percent == 0).filter_map(row => {
    evidence = try tied.get(row.person)
    Rejection {
      basis: evidence.basis,
      reason: :ruled_out,
      evidence: Frozen.of(evidence),
      ruling: Frozen.of(row),
    }
  })
}

fn evidence_by_person(dispute: Dispute) -> Map<Name, Evidence> {
  Map.of(dispute.claimants, claimant => (claimant.basis.person(), claimant))
}
