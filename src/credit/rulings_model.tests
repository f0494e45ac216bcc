// Compares rulings with a slow model, which takes README.md's five reasons why a ruling doesn't
// apply, one at a time. It starts from the settlement without rulings, which amounts.tests checks,
// and calls none of the rulings' code.

import random
import ./awards { Dispute }
import ./model { World, apportion }
import ./policy { Role }
import ./records { Money, Name, Percent, Person, RulingRow }
import ./rulings { Obstacle }
import ./samples { ruling }
import ./settlement { Settlement }
import ./worlds { any_person, any_restless_world, any_world }

fn tied_in(dispute: Dispute) -> List<Name> {
  dispute.claimants.map(claimant => claimant.basis.person()).sorted()
}

fn deputy_of(manager: Str?, world: World) -> Name? {
  world.facts.people.first_where(person => person.name == manager)?.deputy
}

// Gives a world whose deal has a dispute, under reporting lines that may have several tops. Most
// people have a deputy, who may be anyone else.
fn any_disputed_world(edit rng: random.Rng) -> World {
  loop {
    var world = if rng.below(2) == 0 { any_world(edit rng) } else { any_restless_world(edit rng) }
    edit people = world.facts.people
    rng.shuffle(edit people)

    // Without these, a dispute's manager would seldom have anyone above them.
    for level in 0..rng.below(5) { people.push(Person { name: "senior {level}" }) }
    for at in 0..people.size {
      above = at + 1 + rng.below(2)
      people[at].manager = if rng.below(8) == 0 { none } else { people.get(above)?.name }
      deputy = rng.below(people.size)
      if deputy != at { people[at].deputy = people[deputy].name }
    }

    if not world.settled().deals[0].disputes.is_empty() { return world }
  }
}

// Gives a ruling that would apply to a dispute, or one that's a little off.
fn any_ruling(edit rng: random.Rng, id: Name, dispute: Dispute, world: World) -> List<RulingRow> {
  var people = tied_in(dispute)
  if people.size > 1 and rng.below(8) == 0 { _ = people.pop() }
  while people.is_empty() or rng.below(if dispute.role is none { 2 } else { 8 }) == 0 {
    _ = people.push_unique(any_person(edit rng))
  }

  role: Role? = if rng.below(8) == 0 { Role.all.get(rng.below(4)) } else { dispute.role }
  decider: Name? = match rng.below(11) {
    0 => none
    1 | 2 | 3 => rng.choice(world.facts.people)?.name
    4 | 5 | 6 => deputy_of(dispute.manager, world)
    else => dispute.manager.map(manager => Name(manager))
  }

  // Small weights often give 0, or leave people level for a spare cent.
  limit = if rng.below(2) == 0 { 3 } else { 10_000 }
  var weights = List.filled_by(people.size, _ => rng.below(limit))
  weights[rng.below(people.size)] += 1
  units = apportion(10_000, weights)
  parts = List.filled_by(people.size, at => (people[at], Percent.units(units[at])))
  ruling(id, role, decider, rng.below(4) - 1, parts)
}

// A world with rulings, and how its deal is settled without them.
data Trial { world: World, before: Settlement }

fn any_trial(edit rng: random.Rng) -> Trial {
  var world = any_disputed_world(edit rng)
  before = world.settled().deals[0]
  for number in 0..1 + rng.below(6) {
    dispute = before.disputes[rng.below(before.disputes.size)]
    world.facts.rulings += any_ruling(edit rng, "R{number}", dispute, world)
  }

  rng.shuffle(edit world.facts.rulings)
  Trial { world, before }
}

fn Trial.ids(self) -> List<Name> {
  Set.of(@world.facts.rulings.map(row => row.id)).keys().sorted()
}

fn Trial.rows(self, id: Name) -> List<RulingRow> {
  @world.facts.rulings.filter(row => row.id == id).sorted_by(row => row.person)
}

fn Trial.is_above(self, top: Str?, name: Str?) -> Bool {
  person = @world.facts.people.first_where(each => each.name == name) else return false
  person.manager is not none and (person.manager == top or @is_above(top, person.manager))
}

fn Trial.dispute_of(self, id: Name) -> Dispute? {
  rows = @rows(id)
  @before.disputes.first_where(dispute => {
    dispute.role == rows[0].role
      and (dispute.role is none or tied_in(dispute) == rows.map(row => row.person))
  })
}

fn Trial.stand_in(self, dispute: Dispute) -> Name? {
  deputy = try deputy_of(dispute.manager, @world)
  if tied_in(dispute).has(deputy) { none } else { deputy }
}

fn Trial.has_own_authority(self, decider: Str?, dispute: Dispute) -> Bool {
  decider == dispute.manager or @is_above(decider, dispute.manager)
}

fn Trial.first_three_tests(self, id: Name) -> Obstacle? {
  own = @rows(id)[0]
  if own.decided < @before.deal.closed { return :before_the_close }
  dispute = @dispute_of(id) else return :no_such_dispute
  if @has_own_authority(own.decided_by, dispute) { return none }
  if @stand_in(dispute) is some(deputy) and own.decided_by == deputy { return none }
  :no_authority
}

// Gives the other rulings on the same dispute that pass the first three tests.
fn Trial.rivals(self, id: Name) -> List<Name> {
  @ids().filter(other => {
    other != id and @first_three_tests(other) is none and @dispute_of(other) == @dispute_of(id)
  })
}

fn Trial.is_superseded(self, id: Name) -> Bool {
  own = @rows(id)[0]
  dispute = @dispute_of(id) else panic("it has passed the first three tests")
  only_stands_in = not @has_own_authority(own.decided_by, dispute)
  @rivals(id).map(other => @rows(other)[0]).any(theirs => {
    @is_above(theirs.decided_by, own.decided_by)
      or (only_stands_in and @has_own_authority(theirs.decided_by, dispute))
      or (theirs.decided_by == own.decided_by and theirs.decided > own.decided)
  })
}

fn Trial.obstacle(self, id: Name) -> Obstacle? {
  if @first_three_tests(id) is some(reason) { return reason }
  if @is_superseded(id) { return :superseded }
  if @rivals(id).any(other => not @is_superseded(other)) { :conflicting } else { none }
}

test "rulings apply and pay as the model says, and change nothing else" (seed: u64) {
  var rng = random.new(seed)
  for _ in 0..5 { any_trial(edit rng).check() }
}

fn Trial.check(self) {
  expect @before.disputes.all(dispute => dispute.deputy == @stand_in(dispute))

  var held = @before.disputes, paid = List<(RulingRow, Money)>(), ruled_out = List<RulingRow>()
  for id in @ids().filter(each => @obstacle(each) is none) {
    dispute = @dispute_of(id) else panic("a ruling that applies has a dispute")
    held.retain(each => each != dispute)
    rows = @rows(id)
    for at, cents in apportion(dispute.amount.units, rows.map(row => row.percent.units)) {
      if rows[at].percent > 0 {
        paid.push((rows[at], Money.units(cents)))
      } else if dispute.role is not none {
        ruled_out.push(rows[at])
      }
    }
  }

  report = @world.settled()
  after = report.deals[0]
  expect after.disputes == held
  expect after.awards.filter(award => award.ruling is none) == @before.awards
  expect after.rejected.filter(lost => lost.ruling is none) == @before.rejected
  expect after.rejected.filter_map(lost => lost.ruling?.value).sorted_by(row => row.id) == ruled_out
  expect after.awards
      .filter_map(award => (try award.ruling?.value, award.amount))
      .sorted_by(each => each.0.id)
    == paid
  expect after.awards.all(award => (award.ruling?.person else award.person) == award.person)
  expect report.unapplied_rulings.map(each => (each.id, each.reason))
    == @ids().filter_map(id => (id, try @obstacle(id)))
}

test "the generated rulings meet every reason, and often apply to ties" {
  var rng = random.new(1), reasons = Set<Obstacle>(), ties_paid = 0
  for _ in 0..200 {
    after = any_trial(edit rng).world.settled().deals[0]
    reasons.extend(after.unapplied_rulings.map(each => each.reason))
    if after.awards.any(award => award.ruling?.role is not none) { ties_paid += 1 }
  }

  expect reasons == Set.of(Obstacle.all) and ties_paid > 40
}

test "the generated deputies rule from above the manager, from elsewhere and on their own ties" {
  var rng = random.new(1), above = 0, elsewhere = 0, tied = 0
  for _ in 0..200 {
    trial = any_trial(edit rng)
    for id in trial.ids() {
      dispute = trial.dispute_of(id) else continue
      deputy = deputy_of(dispute.manager, trial.world) else continue
      if trial.rows(id)[0].decided_by != deputy { continue }

      if tied_in(dispute).has(deputy) {
        tied += 1
      } else if trial.is_above(deputy, dispute.manager) {
        above += 1
      } else {
        elsewhere += 1
      }
    }
  }

  expect above > 5 and elsewhere > 5 and tied > 5
}

test "with no rulings, deputies change no credit, no total and no amount held" (seed: u64) {
  var rng = random.new(seed)
  var world = any_disputed_world(edit rng)
  named = world.settled()
  for edit person in world.facts.people { person.deputy = none }
  unnamed = world.settled()
  expect named.people == unnamed.people and named.teams == unnamed.teams
  expect named.disputes.map(dispute => Dispute { ..dispute, deputy: none }) == unnamed.disputes
}

test "the order of the rulings' rows changes nothing in the report" (seed: u64) {
  var rng = random.new(seed)
  var world = any_trial(edit rng).world
  before = world.settled()
  rng.shuffle(edit world.facts.rulings)
  rng.shuffle(edit world.facts.people)
  expect world.settled() == before
}
