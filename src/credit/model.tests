// Compares the library with a slow model, in small and crowded worlds where dates often coincide.
// The model walks the calendar a day at a time, and calls none of the library's code.

import random
import time { Date, days_between }
import ./book { Book }
import ./claims { Basis, Evidence, Reason, Rejection }
import ./policy { Policy, Role }
import ./records { Customer, Deal, Introduction, Money, Name, Percent, Records, Specialist, Tenure }
import ./report { Report, settle }
import ./samples { day, introduction, meeting, one_deal, tenure }
import ./settlement { Settlement }

pub data World { facts: Records, plan: Policy }

pub fn any_person(edit rng: random.Rng) -> Name { one_deal().people[rng.below(5)].name }
fn any_customer(edit rng: random.Rng) -> Name { one_deal().customers[rng.below(4)].name }
fn any_day(edit rng: random.Rng) -> Int { rng.below(12) - 9 }

// Gives unpaid roles, equal weights, weights that leave spare cents, and the largest there is.
fn any_weight(edit rng: random.Rng) -> u32 {
  match rng.below(8) {
    0 => 0
    1 => u32.max_value()
    2 | 3 => u32(1 + rng.below(3))
    else => u32(1 + rng.below(100))
  }
}

fn any_tenure(edit rng: random.Rng, scope: Name) -> Tenure {
  first = any_day(edit rng)
  last: Int? = if rng.below(3) == 0 { none } else { first + rng.below(6) }
  tenure(any_person(edit rng), scope, first, last)
}

// A book refuses a territory that has no customer, so this gives it one who buys nothing.
fn fill_empty_territories(edit facts: Records) {
  for held in facts.territories {
    if facts.customers.all(customer => customer.territory != held.scope) {
      facts.customers.push(Customer { name: "Idle in {held.scope}", territory: held.scope })
    }
  }
}

pub fn any_world(edit rng: random.Rng) -> World {
  var facts = one_deal()
  facts.deals[0].value = Money.units(rng.below(100_000))
  for _ in 0..rng.below(7) {
    territory: Name = if rng.below(4) == 0 { "east" } else { "west" }
    facts.territories.push(any_tenure(edit rng, territory))
  }

  for _ in 0..rng.below(7) {
    customer = any_customer(edit rng)
    facts.accounts.push(any_tenure(edit rng, customer))
  }

  for _ in 0..rng.below(7) {
    facts.introductions.push(
      introduction(any_person(edit rng), any_customer(edit rng), any_day(edit rng))
    )
  }

  for _ in 0..rng.below(12) {
    facts.meetings.push(meeting(any_person(edit rng), any_customer(edit rng), any_day(edit rng)))
  }

  for edit customer in facts.customers {
    if rng.below(2) == 0 { customer.territory = rng.choice(facts.territories)?.scope }
    if customer.parent is not none and rng.below(4) == 0 {
      customer.parent_since = day(any_day(edit rng))
    }
  }

  plan = Policy {
    territory_weight: any_weight(edit rng),
    account_weight: any_weight(edit rng),
    introducer_weight: any_weight(edit rng),
    departing_percent: if rng.below(3) == 0 { 100 } else { Percent.units(rng.below(10_000)) },
    fade_days: u32(rng.below(10)),
    follow_up_days: u32(rng.below(6)),
    introduction_days: u32(rng.below(12)),
    recent_days: u32(rng.below(9)),
  }

  fill_empty_territories(edit facts)
  World { facts, plan }
}

// Gives a world in which the buyer's territory and account change hands every day or two.
pub fn any_restless_world(edit rng: random.Rng) -> World {
  var world = any_world(edit rng)
  world.facts.customers[rng.below(3)].territory = "west"
  for first in -14..0 by 2 {
    world.facts.territories.push(tenure(any_person(edit rng), "west", first, first + rng.below(4)))
    customer = any_customer(edit rng)
    world.facts.accounts.push(tenure(any_person(edit rng), customer, first, first + rng.below(4)))
  }

  fill_empty_territories(edit world.facts)
  world
}

// Gives a restless world in which most days have several owners, some of them listed twice.
fn any_crowded_world(edit rng: random.Rng) -> World {
  var world = any_restless_world(edit rng)
  for _ in 0..6 {
    world.facts.territories.push(tenure(any_person(edit rng), "west", -14, any_day(edit rng)))
    world.facts.accounts.push(tenure(any_person(edit rng), "Acme", -14, any_day(edit rng)))
  }

  world
}

// The buyer and the companies above it on a day.
fn World.family(self, offset: Int) -> List<Name> {
  var names: List<Name> = [@facts.deals[0].customer]
  loop {
    top = @facts.customers.first_where(each => each.name == names.last()) else panic("it's listed")
    parent = top.parent else return names
    if top.parent_since is some(since) and since > day(offset) { return names }
    names.push(parent)
  }
}

fn holders_of(history: [Tenure], scope: Name, date: Date) -> List<Name> {
  history
    .filter(
      t => t.scope == scope and t.first_day <= date and not (t.last_day is some(end) and end < date)
    )
    .map(t => t.person)
}

fn World.holders(self, role: Role, offset: Int) -> List<Name> {
  for name in @family(offset) {
    if role == :account_manager {
      managers = holders_of(@facts.accounts, name, day(offset))
      if not managers.is_empty() { return managers }
    } else if @facts.customers.first_where(each => each.name == name)?.territory
        is some(territory) {
      return holders_of(@facts.territories, territory, day(offset))
    }
  }

  []
}

fn World.is_repeat(self, introduced: Introduction) -> Bool {
  @facts.introductions.any(earlier => {
    earlier.person == introduced.person
      and earlier.registered < introduced.registered
      and @family(days_between(day(0), earlier.registered)).has(earlier.customer)
  })
}

fn World.stands(self, introduced: Introduction, offset: Int) -> Bool {
  family = @family(offset)
  level = family.find(introduced.customer) else return false
  for later in offset + 1..=offset + @plan.follow_up_days {
    if @facts.meetings.any(m => m.date == day(later) and family[..=level].has(m.customer)) {
      return true
    }

    if later == 0 { return not @is_repeat(introduced) }
  }

  false
}

fn World.first_introducers(self) -> List<Name> {
  for offset in -Int(@plan.introduction_days)..0 {
    standing =
      @facts.introductions.filter(each => each.registered == day(offset) and @stands(each, offset))
    if not standing.is_empty() { return standing.map(each => each.person) }
  }

  []
}

fn World.met_recently(self, person: Name, today: Int = 0) -> Bool {
  for offset in today - @plan.recent_days..=today {
    if @family(offset).any(name => @facts.meetings.has(meeting(person, name, offset))) {
      return true
    }
  }

  false
}

// Cents for one person, or held between several, or with no role and nobody, unclaimed.
data Line { role: Role?, people: List<Name>, cents: Int }

// Gives those of `people` who would win or tie on a deal that closed on `today`.
fn World.winners(self, people: [Name], today: Int) -> List<Name> {
  equals = Set.of(people).keys().sorted()
  active = equals.filter(person => @met_recently(person, today))
  if active.is_empty() { equals } else { active }
}

fn World.weight(self, role: Role?) -> Int {
  [@plan.territory_weight, @plan.account_weight, @plan.introducer_weight][Int(role else return 0)]
}

// Gives those who won or tied on their last day in the role, from long ago up to `today`.
fn World.last_winners(self, role: Role, today: Int = 0) -> List<(Int, List<Name>)> {
  var found = List<(Int, List<Name>)>()
  if role == :introducer {
    found.push((0, @winners(@first_introducers(), 0)))
  } else {
    var held_later = List<Name>()
    for gone in 0..max(1, Int(@plan.fade_days)) {
      holders = @holders(role, today - gone)
      leavers = @winners(holders, today - gone).filter(person => not held_later.has(person))
      found.insert(0, (gone, leavers))
      held_later += holders
    }
  }

  found.filter(each => not each.1.is_empty())
}

// The share on `today` of someone whose last day was `gone` days before it.
fn World.fading_cents(self, role: Role, role_share: Int, today: Int, gone: Int) -> Int {
  last_day = today - gone
  var theirs = role_share
  for (earlier, _) in @last_winners(role, last_day) {
    if earlier > 0 { theirs -= @fading_cents(role, role_share, last_day, earlier) }
  }

  tied = @winners(@holders(role, last_day), last_day)
  leavers = tied.count(person => not @holders(role, last_day + 1).has(person))
  fade = Int(@plan.fade_days)
  min(
    theirs * @plan.departing_percent.units * (fade - gone) / (10_000 * fade),
    theirs * leavers * (fade - gone) / (tied.size * fade),
  )
}

pub fn apportion(cents: Int, weights: [Int]) -> List<Int> {
  whole = weights.sum()
  if whole == 0 { return weights }
  var parts = weights.map(weight => cents * weight / whole)
  while parts.sum() < cents {
    owed = List.filled_by(parts.size, at => cents * weights[at] - parts[at] * whole)
    parts[owed.find_where(each => each == owed.max()) else panic("there's a part")] += 1
  }

  parts
}

fn World.expected(self) -> List<Line> {
  value = @facts.deals[0].value.units
  var pots = apportion(value, Role.all.map(role => if @last_winners(role).is_empty() {
    0
  } else {
    @weight(role)
  }))

  var lines = List<Line>(), current = List<Line>()
  for at, role in Role.all {
    role_share = pots[at]
    for (gone, people) in @last_winners(role) {
      cents = if gone == 0 { pots[at] } else { @fading_cents(role, role_share, 0, gone) }
      pots[at] -= cents
      edit list = if gone == 0 { current } else { lines }
      list.push(Line { role, people, cents })
    }
  }

  for at, cents in apportion(pots.sum(), current.map(line => @weight(line.role))) {
    lines.push(Line { ..current[at], cents: current[at].cents + cents })
  }

  lines.push(Line { role: none, people: [], cents: value - lines.sum(line => line.cents) })
  in_order(lines)
}

fn in_order(lines: [Line]) -> List<Line> {
  lines.filter(line => line.cents != 0).sorted_by(line => "{line.role?.name else ""} {line.people}")
}

fn World.settled(self) -> Report { settle(Book(@facts), @plan) }

fn World.actual(self) -> List<Line> {
  outcome = @settled()
  paid = outcome.deals[0].awards.map(award => Line {
    role: award.role,
    people: [award.person],
    cents: award.amount.units,
  })

  held = outcome.disputes.map(dispute => {
    people = dispute.claimants.map(claimant => claimant.basis.person()).sorted()
    Line { role: dispute.role, people, cents: dispute.amount.units }
  })

  in_order(paid + held)
}

test "every cent goes where the model sends it" (seed: u64) {
  var rng = random.new(seed)
  for _ in 0..10 {
    world = any_world(edit rng)
    expect world.actual() == world.expected()
  }
}

test "after many handovers, every cent still goes where the model sends it" (seed: u64) {
  var rng = random.new(seed)
  world = any_restless_world(edit rng)
  expect world.actual() == world.expected()
}

test "when some leave a tie, every cent still goes where the model sends it" (seed: u64) {
  var rng = random.new(seed)
  world = any_crowded_world(edit rng)
  expect world.actual() == world.expected()
}

test "a later close never gives a leaver more, unless they came back" (seed: u64) {
  var rng = random.new(seed)
  var world = any_restless_world(edit rng)
  closes = List.filled_by(26, at => at - 15)
  world.facts.deals =
    closes.map(offset => Deal { ..world.facts.deals[0], id: "D{offset}", closed: day(offset) })

  // With only one role paid, its share is the same at every close.
  role: Role = if rng.below(2) == 0 { :territory_owner } else { :account_manager }
  weight = u32(1 + rng.below(100))
  world.plan.territory_weight = if role == :territory_owner { weight } else { 0 }
  world.plan.account_weight = if role == :account_manager { weight } else { 0 }
  world.plan.introducer_weight = 0

  outcomes = world.settled().deals
  for person in world.facts.people {
    var most: Money = 0
    for at, outcome in outcomes {
      amount = credited_or_held(outcome, role, person.name)
      expect amount <= most or world.holders(role, closes[at]).has(person.name)
      most = amount
    }
  }
}

fn credited_or_held(outcome: Settlement, role: Role, person: Name) -> Money {
  credited = outcome.awards.filter(award => award.role == role and award.person == person)
  held = outcome.disputes.filter(dispute => {
    dispute.role == role and dispute.claimants.any(claimant => claimant.basis.person() == person)
  })

  credited.sum(award => award.amount) + held.sum(dispute => dispute.amount)
}

test "registering again, with no meeting to follow, changes nobody's credit" (seed: u64) {
  var rng = random.new(seed)
  var world = any_world(edit rng)
  last_meeting_day = any_day(edit rng)
  world.facts.meetings.retain(met => met.date <= day(last_meeting_day) or met.date > day(0))
  before = world.actual()

  for first in copy world.facts.introductions {
    offset = days_between(day(0), first.registered)
    if not world.family(offset).has(first.customer) { continue }
    for later in max(offset + 1, last_meeting_day)..=0 {
      world.facts.introductions.push(introduction(first.person, any_customer(edit rng), later))
    }
  }

  expect world.actual() == before
}

test "the order of the records changes nothing in the report" (seed: u64) {
  var rng = random.new(seed)
  for _ in 0..10 { check_shuffled_world(edit rng) }
}

fn check_shuffled_world(edit rng: random.Rng) {
  var world = any_world(edit rng)
  world.facts.deals.push(Deal {
    ..world.facts.deals[0],
    id: "D2",
    customer: any_customer(edit rng),
  })

  world.facts.specialists =
    world.facts.people.map(each => Specialist { person: each.name, deal: "D1", percent: 5 })
  before = world.settled()

  edit facts = world.facts
  rng.shuffle(edit facts.people)
  rng.shuffle(edit facts.customers)
  rng.shuffle(edit facts.territories)
  rng.shuffle(edit facts.accounts)
  rng.shuffle(edit facts.introductions)
  rng.shuffle(edit facts.meetings)
  rng.shuffle(edit facts.deals)
  rng.shuffle(edit facts.specialists)
  expect world.settled() == before
}

test "neither a specialist nor anything after the close changes primary credit" (seed: u64) {
  var rng = random.new(seed)
  var world = any_world(edit rng)
  before = world.actual()

  for later in [1, 2, 2_000_000] {
    person = any_person(edit rng)
    customer = any_customer(edit rng)
    world.facts.territories.push(tenure(person, "west", later))
    world.facts.accounts.push(tenure(person, customer, later))
    world.facts.introductions.push(introduction(person, customer, later))
    world.facts.meetings.push(meeting(person, customer, later))
  }

  fill_empty_territories(edit world.facts)
  world.facts.specialists.push(Specialist {
    person: any_person(edit rng),
    deal: "D1",
    percent: 100,
  })

  expect world.actual() == before
}

test "a tenure's end or an acquisition that comes after the close changes nothing" (seed: u64) {
  var rng = random.new(seed)
  var world = any_restless_world(edit rng)
  before = world.actual()

  for edit held in world.facts.territories { move_future_end(edit held, edit rng) }
  for edit held in world.facts.accounts { move_future_end(edit held, edit rng) }

  // Next day, the whole group is bought by a company that has its own territory and manager.
  world.facts.customers.push(Customer { name: "Holding", territory: "north" })
  world.facts.customers[2].parent = "Holding"
  world.facts.customers[2].parent_since = day(1)
  world.facts.territories.push(tenure(any_person(edit rng), "north", -20))
  world.facts.accounts.push(tenure(any_person(edit rng), "Holding", -20))
  world.facts.introductions.push(introduction(any_person(edit rng), "Holding", -1))
  world.facts.meetings.push(meeting(any_person(edit rng), "Holding", 0))

  expect world.actual() == before
}

fn move_future_end(edit held: Tenure, edit rng: random.Rng) {
  if held.last_day is some(last) and last < day(0) { return }
  earliest = if held.first_day > day(0) { held.first_day } else { day(0) }
  held.last_day = if rng.below(3) == 0 { none } else { earliest.plus_days(rng.below(3)) }
}

test "the evidence that's given is in the records, and supports its claim" (seed: u64) {
  var rng = random.new(seed)
  for _ in 0..10 {
    world = any_world(edit rng)
    outcome = world.settled().deals[0]
    for award in outcome.awards {
      (some(role), some(evidence)) = (award.role, award.evidence) else panic("there's no ruling")
      world.check_evidence(role, evidence)
    }

    for dispute in outcome.disputes {
      role = dispute.role else continue
      expect dispute.deal == outcome.deal.id
      for claimant in dispute.claimants { world.check_evidence(role, claimant) }
    }
  }
}

fn World.check_evidence(self, role: Role, evidence: Evidence) {
  last_day = -evidence.days_gone
  match evidence.basis {
    :territory(held) => {
      expect role == :territory_owner and @facts.territories.has(held)
      expect holders_of([held], held.scope, day(last_day)) == [held.person]
      expect @facts.customers.any(
        each => @family(last_day).has(each.name) and each.territory == held.scope
      )
    }
    :account(held) => {
      expect role == :account_manager and @facts.accounts.has(held)
      expect holders_of([held], held.scope, day(last_day)) == [held.person]
      expect @family(last_day).has(held.scope)
    }
    :introduction(introduced) => {
      offset = days_between(day(0), introduced.registered)
      deadline = offset + @plan.follow_up_days
      expect role == :introducer
        and @facts.introductions.has(introduced)
        and @stands(introduced, offset)
      if evidence.follow_up is some(met) {
        expect @facts.meetings.has(met) and @family(offset).has(met.customer)
        expect day(offset) < met.date <= day(min(deadline, 0))
      } else {
        expect deadline >= 0
      }
    }
  }

  if evidence.recent_meeting is some(met) {
    expect @facts.meetings.has(met) and met.person == evidence.basis.person()
    expect day(last_day - @plan.recent_days) <= met.date <= day(last_day)
    expect @family(last_day).has(met.customer)
  }
}

test "a claim is rejected for a reason that's true" (seed: u64) {
  var rng = random.new(seed)
  for _ in 0..10 {
    world = any_world(edit rng)
    outcome = world.settled().deals[0]
    for lost in outcome.rejected { expect world.is_true(lost, outcome) }
  }
}

fn World.is_true(self, lost: Rejection, outcome: Settlement) -> Bool {
  person = lost.basis.person()
  rivals = finalists(outcome).filter(basis => role_of(basis) == role_of(lost.basis))
  match (lost.reason, lost.basis) {
    (:already_claiming, _) => rivals.any(rival => rival.person() == person)
    (:no_recent_meeting, _) => {
      role = role_of(lost.basis)
      is_current = role == :introducer or @holders(role, 0).has(person)
      is_current
        and not @met_recently(person)
        and rivals.any(rival => @met_recently(rival.person()))
    }
    (:lost_on_last_day, basis) => {
      last_day = @last_day_in(role_of(basis), person) else return false
      last_day < 0 and not @winners(@holders(role_of(basis), last_day), last_day).has(person)
    }
    (:earlier_introduction, :introduction(own)) => {
      rivals.any(rival => rival.registered() is some(theirs) and theirs < own.registered)
    }
    (reason, :introduction(own)) => @is_true_of_introduction(reason, own)
    (reason, :territory(held)) | (reason, :account(held)) => @is_true_of_tenure(reason, held)
  }
}

fn World.last_day_in(self, role: Role, person: Name) -> Int? {
  for gone in 0..Int(@plan.fade_days) {
    if @holders(role, -gone).has(person) { return -gone }
  }

  none
}

// Gives the claims that won, tied, or lost only for want of a recent meeting.
fn finalists(outcome: Settlement) -> List<Basis> {
  outcome.awards.filter_map(award => award.evidence?.basis)
    + outcome.disputes.flat_map(dispute => dispute.claimants.map(claimant => claimant.basis))
    + outcome.rejected
      .filter(lost => lost.reason is :no_recent_meeting | :lost_on_last_day)
      .map(lost => lost.basis)
}

table role_of(basis: Basis) -> Role {
  :territory(_)    => :territory_owner
  :account(_)      => :account_manager
  :introduction(_) => :introducer
}

fn World.is_true_of_introduction(self, reason: Reason, introduced: Introduction) -> Bool {
  offset = days_between(day(0), introduced.registered)
  was_in_family = @family(offset).has(introduced.customer)
  lacks_meeting = was_in_family and offset < 0 and not @stands(introduced, offset)
  match reason {
    :before_acquisition => not was_in_family
    :registered_too_late => offset >= 0
    :not_followed_up => lacks_meeting and not @is_repeat(introduced)
    :repeat_without_meeting => lacks_meeting and @is_repeat(introduced)
    :too_old => -offset > @plan.introduction_days
    else => false
  }
}

fn World.is_true_of_tenure(self, reason: Reason, held: Tenure) -> Bool {
  last = min(0, days_between(day(0), held.last_day else day(0)))
  family = @family(last)
  match reason {
    :started_after_close => held.first_day > day(0)
    :faded => last < 0 and -last >= @plan.fade_days
    :before_acquisition => {
      members = @facts.customers.filter(each => family.has(each.name))
      members.all(each => each.name != held.scope and each.territory != held.scope)
    }
    :closer_account => {
      level = family.find(held.scope) else return false
      family[..level].any(name => not holders_of(@facts.accounts, name, day(last)).is_empty())
    }
    else => false
  }
}

test "each specialist gets their percentage of their own deal, and it's in their total" (
  seed: u64,
) {
  var rng = random.new(seed)
  var world = any_world(edit rng)
  edit facts = world.facts
  facts.deals.push(Deal { ..facts.deals[0], id: "D2", value: Money.units(rng.below(1000)) })
  for person in facts.people {
    for deal in facts.deals {
      percent = Percent.units(rng.below(10_001))
      if rng.below(2) == 0 {
        facts.specialists.push(Specialist { person: person.name, deal: deal.id, percent })
      }
    }
  }

  for total in world.settled().people {
    var cents = 0
    for helper in world.facts.specialists.filter(each => each.person == total.name) {
      value = world.facts.deals[if helper.deal == "D1" { 0 } else { 1 }].value
      cents += (value.units * helper.percent.units + 5_000) / 10_000
    }

    expect total.extra.units == cents
  }
}
