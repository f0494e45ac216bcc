// Generates small and crowded worlds, where dates often coincide.

import random
import ./model { World }
import ./policy { Policy }
import ./records { Customer, Money, Name, Percent, Records, Tenure }
import ./samples { day, introduction, meeting, one_deal, tenure }

pub fn any_person(edit rng: random.Rng) -> Name { one_deal().people[rng.below(5)].name }
pub fn any_customer(edit rng: random.Rng) -> Name { one_deal().customers[rng.below(4)].name }
pub fn any_day(edit rng: random.Rng) -> Int { rng.below(12) - 9 }

// Gives unpaid roles, equal weights, weights that leave spare cents, and the largest there is.
fn any_weight(edit rng: random.Rng) -> u32 {
  match rng.below(8) {
    0 => 0
    1 => u32.max_value()
    2 | 3 => u32(1 + rng.below(3))
    else => u32(1 + rng.below(100))
  }
}

fn any_tenure(edit rng: random.Rng, scope: Name) -> Tenure {
  first = any_day(edit rng)
  last: Int? = if rng.below(3) == 0 { none } else { first + rng.below(6) }
  tenure(any_person(edit rng), scope, first, last)
}

// A book refuses a territory that has no customer, so this gives it one who buys nothing.
pub fn fill_empty_territories(edit facts: Records) {
  for held in facts.territories {
    if facts.customers.all(customer => customer.territory != held.scope) {
      facts.customers.push(Customer { name: "Idle in {held.scope}", territory: held.scope })
    }
  }
}

pub fn any_world(edit rng: random.Rng) -> World {
  var facts = one_deal()
  facts.deals[0].value = Money.units(rng.below(100_000))
  for _ in 0..rng.below(7) {
    territory: Name = if rng.below(4) == 0 { "east" } else { "west" }
    facts.territories.push(any_tenure(edit rng, territory))
  }

  for _ in 0..rng.below(7) {
    customer = any_customer(edit rng)
    facts.accounts.push(any_tenure(edit rng, customer))
  }

  for _ in 0..rng.below(7) {
    facts.introductions.push(
      introduction(any_person(edit rng), any_customer(edit rng), any_day(edit rng))
    )
  }

  for _ in 0..rng.below(12) {
    facts.meetings.push(meeting(any_person(edit rng), any_customer(edit rng), any_day(edit rng)))
  }

  for edit customer in facts.customers {
    if rng.below(2) == 0 { customer.territory = rng.choice(facts.territories)?.scope }
    if customer.parent is not none and rng.below(4) == 0 {
      customer.parent_since = day(any_day(edit rng))
    }
  }

  plan = Policy {
    territory_weight: any_weight(edit rng),
    account_weight: any_weight(edit rng),
    introducer_weight: any_weight(edit rng),
    departing_percent: if rng.below(3) == 0 { 100 } else { Percent.units(rng.below(10_000)) },
    fade_days: u32(rng.below(10)),
    follow_up_days: u32(rng.below(6)),
    introduction_days: u32(rng.below(12)),
    recent_days: u32(rng.below(9)),
  }

  fill_empty_territories(edit facts)
  World { facts, plan }
}

// Gives a world in which the buyer's territory and account change hands every day or two.
pub fn any_restless_world(edit rng: random.Rng) -> World {
  var world = any_world(edit rng)
  world.facts.customers[rng.below(3)].territory = "west"
  for first in -14..0 by 2 {
    world.facts.territories.push(tenure(any_person(edit rng), "west", first, first + rng.below(4)))
    customer = any_customer(edit rng)
    world.facts.accounts.push(tenure(any_person(edit rng), customer, first, first + rng.below(4)))
  }

  fill_empty_territories(edit world.facts)
  world
}

// Gives a restless world in which most days have several owners, some of them listed twice.
pub fn any_crowded_world(edit rng: random.Rng) -> World {
  var world = any_restless_world(edit rng)
  for _ in 0..6 {
    world.facts.territories.push(tenure(any_person(edit rng), "west", -14, any_day(edit rng)))
    world.facts.accounts.push(tenure(any_person(edit rng), "Acme", -14, any_day(edit rng)))
  }

  world
}
