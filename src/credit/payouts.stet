// Turns a dispute's money into credit, as a ruling on it says.

import ./claims { Evidence, Rejection }
import ./records { Name }
import ./rulings { Ruling }
import ./settlement { Award, Dispute }

// Gives an award to each person whose percent isn't 0.
pub fn pay_out(dispute: Dispute, ruling: Ruling) -> List<Award> {
  tied = evidence_by_person(dispute)
  rows = ruling.rows.filter(row => row.percent > 0)
  amounts = dispute.amount.split_by_weights(rows.map(row => row.percent.units))
    else panic("a ruling's percents add up to 100")

  List.filled_by(rows.size, at => Award {
    person: rows[at].person,
    role: dispute.role,
    amount: amounts[at],
    evidence: tied.get(rows[at].person),
    ruling: Frozen.of(rows[at]),
  })
}

// Rejects the claim of each person who tied, and is given 0.
pub fn ruled_out(dispute: Dispute, ruling: Ruling) -> List<Rejection> {
  tied = evidence_by_person(dispute)
  ruling.rows.filter(row => row.percent == 0).filter_map(row => {
    evidence = try tied.get(row.person)
    Rejection {
      basis: evidence.basis,
      reason: :ruled_out,
      evidence: Frozen.of(evidence),
      ruling: Frozen.of(row),
    }
  })
}

fn evidence_by_person(dispute: Dispute) -> Map<Name, Evidence> {
  Map.of(dispute.claimants, claimant => (claimant.basis.person(), claimant))
}
