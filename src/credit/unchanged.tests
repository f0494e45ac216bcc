// Changes generated worlds in ways that mustn't move any primary credit.

import random
import time { days_between }
import ./records { Customer, Deal, Specialist, Tenure }
import ./samples { day, introduction, meeting, tenure }
import ./worlds {
  any_customer, any_day, any_person, any_restless_world, any_world, fill_empty_territories,
}

test "registering again, with no meeting to follow, changes nobody's credit" (seed: u64) {
  var rng = random.new(seed)
  var world = any_world(edit rng)
  last_meeting_day = any_day(edit rng)
  world.facts.meetings.retain(met => met.date <= day(last_meeting_day) or met.date > day(0))
  before = world.actual()

  for first in copy world.facts.introductions {
    offset = days_between(day(0), first.registered)
    if not world.family(offset).has(first.customer) { continue }
    for later in max(offset + 1, last_meeting_day)..=0 {
      world.facts.introductions.push(introduction(first.person, any_customer(edit rng), later))
    }
  }

  expect world.actual() == before
}

test "the order of the records changes nothing in the report" (seed: u64) {
  var rng = random.new(seed)
  for _ in 0..10 { check_shuffled_world(edit rng) }
}

fn check_shuffled_world(edit rng: random.Rng) {
  var world = any_world(edit rng)
  world.facts.deals.push(Deal {
    ..world.facts.deals[0],
    id: "D2",
    customer: any_customer(edit rng),
  })

  world.facts.specialists =
    world.facts.people.map(each => Specialist { person: each.name, deal: "D1", percent: 5 })
  before = world.settled()

  edit facts = world.facts
  rng.shuffle(edit facts.people)
  rng.shuffle(edit facts.customers)
  rng.shuffle(edit facts.territories)
  rng.shuffle(edit facts.accounts)
  rng.shuffle(edit facts.introductions)
  rng.shuffle(edit facts.meetings)
  rng.shuffle(edit facts.deals)
  rng.shuffle(edit facts.specialists)
  expect world.settled() == before
}

test "neither a specialist nor anything after the close changes primary credit" (seed: u64) {
  var rng = random.new(seed)
  var world = any_world(edit rng)
  before = world.actual()

  for later in [1, 2, 2_000_000] {
    person = any_person(edit rng)
    customer = any_customer(edit rng)
    world.facts.territories.push(tenure(person, "west", later))
    world.facts.accounts.push(tenure(person, customer, later))
    world.facts.introductions.push(introduction(person, customer, later))
    world.facts.meetings.push(meeting(person, customer, later))
  }

  fill_empty_territories(edit world.facts)
  world.facts.specialists.push(Specialist {
    person: any_person(edit rng),
    deal: "D1",
    percent: 100,
  })

  expect world.actual() == before
}

test "a tenure's end or an acquisition that comes after the close changes nothing" (seed: u64) {
  var rng = random.new(seed)
  var world = any_restless_world(edit rng)
  before = world.actual()

  for edit held in world.facts.territories { move_future_end(edit held, edit rng) }
  for edit held in world.facts.accounts { move_future_end(edit held, edit rng) }

  // Next day, the whole group is bought by a company that has its own territory and manager.
  world.facts.customers.push(Customer { name: "Holding", territory: "north" })
  world.facts.customers[2].parent = "Holding"
  world.facts.customers[2].parent_since = day(1)
  world.facts.territories.push(tenure(any_person(edit rng), "north", -20))
  world.facts.accounts.push(tenure(any_person(edit rng), "Holding", -20))
  world.facts.introductions.push(introduction(any_person(edit rng), "Holding", -1))
  world.facts.meetings.push(meeting(any_person(edit rng), "Holding", 0))

  expect world.actual() == before
}

fn move_future_end(edit held: Tenure, edit rng: random.Rng) {
  if held.last_day is some(last) and last < day(0) { return }
  earliest = if held.first_day > day(0) { held.first_day } else { day(0) }
  held.last_day = if rng.below(3) == 0 { none } else { earliest.plus_days(rng.below(3)) }
}
