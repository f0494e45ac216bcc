// The two things that can become of primary credit: it's awarded, or it's held in a dispute.

import ./claims { Evidence }
import ./policy { Role }
import ./records { Money, Name, RulingRow }

// Primary credit that a person has won, or been given by a ruling. It has a role and evidence
// unless it's from a ruling on credit that nobody had a claim to.
pub data Award {
  person: Name,
  role: Role?,
  amount: Money,
  evidence: Evidence?,
  ruling: Frozen<RulingRow>? = none,  // This person's row of it.
}

// Primary credit that's held until someone decides whose it is.
pub data Dispute {
  deal: Name,
  amount: Money,
  role: Role? = none,  // This is none for credit that nobody has a claim to.
  claimants: List<Evidence> = [],
  manager: Text? = none,  // Who decides. With none, it's left to sales operations.
  deputy: Name? = none,   // Who it goes to in the manager's place. It's never one of the claimants.
}
