// Settles a deal that has thousands of claims, under a limit on CPU time.

import random
import tasks
import ./book { Book }
import ./policy { Policy }
import ./records { Name, Percent, Person, Records }
import ./samples { introduction, meeting, one_deal, ruling, tenure }
import ./settlement { Settlement, settle_deal }

fn settled_in_time(sample: Records) -> Settlement {
  book = Book(sample)
  limits = tasks.Limits { cpu: :total(500ms) }
  tasks.isolated(limits, () => settle_deal(book, sample.deals[0], Policy {}))
}

test "a deal is settled promptly when its account and its parent's have long histories" {
  var sample = one_deal()
  for ago in 0..1500 {
    sample.accounts.push(tenure("ann", "Acme Labs", -ago, -ago))
    sample.accounts.push(tenure("bob", "Group", -ago))
  }

  expect settled_in_time(sample).awards.map(award => (award.person, award.amount))
    == [("ann", 1000)]
}

test "a deal is settled promptly, however its group's long histories overlap" (seed: u64) {
  var rng = random.new(seed), sample = one_deal()
  for edit customer in sample.customers[..3] {
    customer.territory = customer.name

    // A company's tenures have gaps between them, follow on, overlap or never end.
    stride = 1 + rng.below(2)
    length: Int? = if rng.below(3) == 0 { none } else { 1 + rng.below(3) }
    for step in 0..800 {
      person = sample.people[rng.below(5)].name
      first = -step * stride
      held = tenure(person, customer.name, first, length.map(days => first + days - 1))
      sample.territories.push(held)
      sample.accounts.push(held)
      sample.introductions.push(introduction(person, customer.name, first))
      sample.meetings.push(meeting(person, customer.name, first))
    }
  }

  // Each record of the buyer's territory, the three accounts and their introductions is judged.
  outcome = settled_in_time(sample)
  tied = outcome.disputes.sum(dispute => dispute.claimants.size)
  expect outcome.awards.size + tied + outcome.rejected.size == 7 * 800
}

test "a deal is settled promptly with thousands of rulings, or of people in one" {
  var sample = one_deal(), parts = List<(Name, Percent)>()
  for number in 0..5000 {
    person: Name = "p{number}"
    sample.people.push(Person { name: person })
    parts.push((person, 0.02))
    sample.rulings += ruling("R{number}", none, none, number % 2, [(person, 100)])
  }

  sample.rulings += ruling("last", none, none, 2, parts)
  outcome = settled_in_time(sample)
  expect outcome.awards.size == 5000 and outcome.unapplied_rulings.size == 5000
}
