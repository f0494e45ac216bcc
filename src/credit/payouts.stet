// Turns a dispute's money into credit, as a ruling on it says.

import ./awards { Award, Dispute }
import ./claims { Evidence, Rejection }
import ./records { Name }
import ./rulings { Ruling }

// Says that an award is from a row of a ruling, and is less than a cent from that row's percent of
// what was held.
pub spec fn is_ruled_part(award: Award, dispute: Dispute, ruling: Ruling) -> Bool {
  award.ruling is some(row)
    and ruling.rows.has(row.value)
    and award.person == row.person
    and award.role == dispute.role
    and -10_000 < award.amount.units * 10_000 - dispute.amount.units * row.percent.units < 10_000
}

// Gives an award to each person whose percent isn't 0.
pub fn pay_out(dispute: Dispute, ruling: Ruling) -> List<Award> {
  claim result.sum(award => award.amount.units) == dispute.amount.units
  claim every award in result {
    (award.amount >= 0 or dispute.amount < 0) and is_ruled_part(award, dispute, ruling)
  }

  claim result.map(award => award.person)
    == ruling.rows.filter(row => row.percent > 0).map(row => row.person)

  tied = evidence_by_person(dispute)
  rows = ruling.rows.filter(row => row.percent > 0)
  prove rows.sum(row => row.percent.units) == 10_000
  prove rows.map(row => row.percent.units).sum() == 10_000
  amounts = dispute.amount.split_by_weights(rows.map(row => row.percent.units))
    else panic("a ruling's percents add up to 100")

  prove every at, amount in amounts {
    -10_000 < amount.units * 10_000 - dispute.amount.units * rows[at].percent.units < 10_000
  }

  List.filled_by(rows.size, at => Award {
    person: rows[at].person,
    role: dispute.role,
    amount: amounts[at],
    evidence: tied.get(rows[at].person),
    ruling: Frozen.of(rows[at]),
  })
}

// Rejects the claim of each person who tied, and is given 0.
pub fn ruled_out(dispute: Dispute, ruling: Ruling) -> List<Rejection> {
  tied = evidence_by_person(dispute)
  ruling.rows.filter(row => row.percent == 0).filter_map(row => {
    evidence = try tied.get(row.person)
    Rejection {
      basis: evidence.basis,
      reason: :ruled_out,
      evidence: Frozen.of(evidence),
      ruling: Frozen.of(row),
    }
  })
}

fn evidence_by_person(dispute: Dispute) -> Map<Name, Evidence> {
  Map.of(dispute.claimants, claimant => (claimant.basis.person(), claimant))
}
