// Rules that span several calls, from the records as they were supplied to the answer.

import ./book { Book }
import ./policy { Policy }
import ./records { Deal, Records, Specialist }
import ./settlement { settle_deal }

// Whoever the specialists are, the same people get the same primary credit on the same evidence,
// and the same amounts are held for the same managers.
pub fn specialists_change_no_primary_credit(
  records: Records,
  others: List<Specialist>,
  deal: Deal,
  policy: Policy,
) -> Bool {
  claim if succeeds { result }

  before = settle_deal(Book(records), deal, policy)
  after = settle_deal(Book(Records { ..records, specialists: others }), deal, policy)
  after.awards == before.awards and after.disputes == before.disputes
}
