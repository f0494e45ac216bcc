// Settles a deal that has thousands of claims, under a limit on CPU time.

import tasks
import ./book { Book }
import ./policy { Policy }
import ./records { Records }
import ./samples { one_deal, tenure }
import ./settlement { Settlement, settle_deal }

fn settled_in_time(sample: Records) -> Settlement {
  book = Book(sample)
  limits = tasks.Limits { cpu: :total(2s) }
  tasks.isolated(limits, () => settle_deal(book, sample.deals[0], Policy {}))
}

test "a deal is settled promptly when its account and its parent's have long histories" {
  var sample = one_deal()
  for ago in 0..1500 {
    sample.accounts.push(tenure("ann", "Acme Labs", -ago, -ago))
    sample.accounts.push(tenure("bob", "Group", -ago))
  }

  expect settled_in_time(sample).awards.map(award => (award.person, award.amount))
    == [("ann", 1000)]
}
