// Checks what each person gets in generated worlds, against model.tests and the plan's rules.

import random
import ./policy { Role }
import ./records { Deal, Money, Name, Percent, Specialist }
import ./samples { day }
import ./settlement { Settlement }
import ./worlds { any_crowded_world, any_restless_world, any_world }

test "every cent goes where the model sends it" (seed: u64) {
  var rng = random.new(seed)
  for _ in 0..10 {
    world = any_world(edit rng)
    expect world.actual() == world.expected()
  }
}

test "after many handovers, every cent still goes where the model sends it" (seed: u64) {
  var rng = random.new(seed)
  world = any_restless_world(edit rng)
  expect world.actual() == world.expected()
}

test "when some leave a tie, every cent still goes where the model sends it" (seed: u64) {
  var rng = random.new(seed)
  world = any_crowded_world(edit rng)
  expect world.actual() == world.expected()
}

test "a later close never gives a leaver more, unless they came back" (seed: u64) {
  var rng = random.new(seed)
  var world = any_restless_world(edit rng)
  closes = List.filled_by(26, at => at - 15)
  world.facts.deals =
    closes.map(offset => Deal { ..world.facts.deals[0], id: "D{offset}", closed: day(offset) })

  // With only one role paid, its share is the same at every close.
  role: Role = if rng.below(2) == 0 { :territory_owner } else { :account_manager }
  weight = u32(1 + rng.below(100))
  world.plan.territory_weight = if role == :territory_owner { weight } else { 0 }
  world.plan.account_weight = if role == :account_manager { weight } else { 0 }
  world.plan.introducer_weight = 0

  outcomes = world.settled().deals
  for person in world.facts.people {
    var most: Money = 0
    for at, outcome in outcomes {
      amount = credited_or_held(outcome, role, person.name)
      expect amount <= most or world.holders(role, closes[at]).has(person.name)
      most = amount
    }
  }
}

fn credited_or_held(outcome: Settlement, role: Role, person: Name) -> Money {
  credited = outcome.awards.filter(award => award.role == role and award.person == person)
  held = outcome.disputes.filter(dispute => {
    dispute.role == role and dispute.claimants.any(claimant => claimant.basis.person() == person)
  })

  credited.sum(award => award.amount) + held.sum(dispute => dispute.amount)
}

test "each specialist gets their percentage of their own deal, and it's in their total" (
  seed: u64,
) {
  var rng = random.new(seed)
  var world = any_world(edit rng)
  edit facts = world.facts
  facts.deals.push(Deal { ..facts.deals[0], id: "D2", value: Money.units(rng.below(1000)) })
  for person in facts.people {
    for deal in facts.deals {
      percent = Percent.units(rng.below(10_001))
      if rng.below(2) == 0 {
        facts.specialists.push(Specialist { person: person.name, deal: deal.id, percent })
      }
    }
  }

  for total in world.settled().people {
    var cents = 0
    for helper in world.facts.specialists.filter(each => each.person == total.name) {
      value = world.facts.deals[if helper.deal == "D1" { 0 } else { 1 }].value
      cents += (value.units * helper.percent.units + 5_000) / 10_000
    }

    expect total.extra.units == cents
  }
}
