// A slow model of who gets what before rulings. It walks the calendar a day at a time, and calls
// none of the library's code. amounts.tests compares the two, in the worlds of worlds.tests.

import time { Date, days_between }
import ./book { Book }
import ./policy { Policy, Role }
import ./records { Introduction, Name, Records, Tenure }
import ./report { Report, settle }
import ./samples { day, meeting }

pub data World { facts: Records, plan: Policy }

// The buyer and the companies above it on a day.
pub fn World.family(self, offset: Int) -> List<Name> {
  var names: List<Name> = [@facts.deals[0].customer]
  loop {
    top = @facts.customers.first_where(each => each.name == names.last()) else panic("it's listed")
    parent = top.parent else return names
    if top.parent_since is some(since) and since > day(offset) { return names }
    names.push(parent)
  }
}

pub fn holders_of(history: [Tenure], scope: Name, date: Date) -> List<Name> {
  history
    .filter(
      t => t.scope == scope and t.first_day <= date and not (t.last_day is some(end) and end < date)
    )
    .map(t => t.person)
}

pub fn World.holders(self, role: Role, offset: Int) -> List<Name> {
  for name in @family(offset) {
    if role == :account_manager {
      managers = holders_of(@facts.accounts, name, day(offset))
      if not managers.is_empty() { return managers }
    } else if @facts.customers.first_where(each => each.name == name)?.territory
        is some(territory) {
      return holders_of(@facts.territories, territory, day(offset))
    }
  }

  []
}

pub fn World.is_repeat(self, introduced: Introduction) -> Bool {
  @facts.introductions.any(earlier => {
    earlier.person == introduced.person
      and earlier.registered < introduced.registered
      and @family(days_between(day(0), earlier.registered)).has(earlier.customer)
  })
}

pub fn World.stands(self, introduced: Introduction, offset: Int) -> Bool {
  family = @family(offset)
  level = family.find(introduced.customer) else return false
  for later in offset + 1..=offset + @plan.follow_up_days {
    if @facts.meetings.any(m => m.date == day(later) and family[..=level].has(m.customer)) {
      return true
    }

    if later == 0 { return not @is_repeat(introduced) }
  }

  false
}

fn World.first_introducers(self) -> List<Name> {
  for offset in -Int(@plan.introduction_days)..0 {
    standing =
      @facts.introductions.filter(each => each.registered == day(offset) and @stands(each, offset))
    if not standing.is_empty() { return standing.map(each => each.person) }
  }

  []
}

pub fn World.met_recently(self, person: Name, today: Int = 0) -> Bool {
  for offset in today - @plan.recent_days..=today {
    if @family(offset).any(name => @facts.meetings.has(meeting(person, name, offset))) {
      return true
    }
  }

  false
}

// Cents for one person, or held between several, or with no role and nobody, unclaimed.
pub data Line { role: Role?, people: List<Name>, cents: Int }

// Gives those of `people` who would win or tie on a deal that closed on `today`.
pub fn World.winners(self, people: [Name], today: Int) -> List<Name> {
  equals = Set.of(people).keys().sorted()
  active = equals.filter(person => @met_recently(person, today))
  if active.is_empty() { equals } else { active }
}

fn World.weight(self, role: Role?) -> Int {
  [@plan.territory_weight, @plan.account_weight, @plan.introducer_weight][Int(role else return 0)]
}

// Gives those who won or tied on their last day in the role, from long ago up to `today`.
fn World.last_winners(self, role: Role, today: Int = 0) -> List<(Int, List<Name>)> {
  var found = List<(Int, List<Name>)>()
  if role == :introducer {
    found.push((0, @winners(@first_introducers(), 0)))
  } else {
    var held_later = List<Name>()
    for gone in 0..max(1, Int(@plan.fade_days)) {
      holders = @holders(role, today - gone)
      leavers = @winners(holders, today - gone).filter(person => not held_later.has(person))
      found.insert(0, (gone, leavers))
      held_later += holders
    }
  }

  found.filter(each => not each.1.is_empty())
}

// The share on `today` of someone whose last day was `gone` days before it.
fn World.fading_cents(self, role: Role, role_share: Int, today: Int, gone: Int) -> Int {
  last_day = today - gone
  var theirs = role_share
  for (earlier, _) in @last_winners(role, last_day) {
    if earlier > 0 { theirs -= @fading_cents(role, role_share, last_day, earlier) }
  }

  tied = @winners(@holders(role, last_day), last_day)
  leavers = tied.count(person => not @holders(role, last_day + 1).has(person))
  fade = Int(@plan.fade_days)
  min(
    theirs * @plan.departing_percent.units * (fade - gone) / (10_000 * fade),
    theirs * leavers * (fade - gone) / (tied.size * fade),
  )
}

pub fn apportion(cents: Int, weights: [Int]) -> List<Int> {
  whole = weights.sum()
  if whole == 0 { return weights }
  var parts = weights.map(weight => cents * weight / whole)
  while parts.sum() < cents {
    owed = List.filled_by(parts.size, at => cents * weights[at] - parts[at] * whole)
    parts[owed.find_where(each => each == owed.max()) else panic("there's a part")] += 1
  }

  parts
}

pub fn World.expected(self) -> List<Line> {
  value = @facts.deals[0].value.units
  var pots = apportion(value, Role.all.map(role => if @last_winners(role).is_empty() {
    0
  } else {
    @weight(role)
  }))

  var lines = List<Line>(), current = List<Line>()
  for at, role in Role.all {
    role_share = pots[at]
    for (gone, people) in @last_winners(role) {
      cents = if gone == 0 { pots[at] } else { @fading_cents(role, role_share, 0, gone) }
      pots[at] -= cents
      edit list = if gone == 0 { current } else { lines }
      list.push(Line { role, people, cents })
    }
  }

  for at, cents in apportion(pots.sum(), current.map(line => @weight(line.role))) {
    lines.push(Line { ..current[at], cents: current[at].cents + cents })
  }

  lines.push(Line { role: none, people: [], cents: value - lines.sum(line => line.cents) })
  in_order(lines)
}

fn in_order(lines: [Line]) -> List<Line> {
  lines.filter(line => line.cents != 0).sorted_by(line => "{line.role?.name else ""} {line.people}")
}

// These last two aren't part of the model. They give the library's answer, to compare with it.
pub fn World.settled(self) -> Report { settle(Book(@facts), @plan) }

pub fn World.actual(self) -> List<Line> {
  outcome = @settled()
  paid = outcome.deals[0].awards.map(award => Line {
    role: award.role,
    people: [award.person],
    cents: award.amount.units,
  })

  held = outcome.disputes.map(dispute => {
    people = dispute.claimants.map(claimant => claimant.basis.person()).sorted()
    Line { role: dispute.role, people, cents: dispute.amount.units }
  })

  in_order(paid + held)
}
