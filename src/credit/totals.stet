// Adds up credit for each person, and for each manager's team.

import ./hierarchy { Hierarchy }
import ./records { Money, Name }

pub data Credit { person: Name, amount: Money }

pub type Totals { by_name: Map<Text, Money> = Map() }

pub fn Totals.of(self, name: Str) -> Money { @by_name.get(name) else 0 }

fn Totals.add(edit self, name: Str, amount: Money) {
  claim every other: Text {
    @of(other).units == (old self).of(other).units + if other == name { amount.units } else { 0 }
  }

  @by_name.get_or_insert(name, 0) += amount
}

pub fn by_person(credits: [Credit]) -> Totals {
  claim every name: Text { result.of(name).units == own_cents(credits, name) }

  var totals = Totals {}
  for credit in credits { totals.add(credit.person, credit.amount) }

  totals
}

// A team is a manager and everyone under them, at any depth.
pub fn by_team(credits: [Credit], lines: Hierarchy) -> Totals {
  claim every name: Text { result.of(name).units == team_cents(credits, lines, name) }

  var totals = Totals {}
  for credit in credits { totals.add_to_each(lines.line(credit.person), credit.amount) }

  totals
}

fn Totals.add_to_each(edit self, names: [Text], amount: Money) {
  claim every other: Text {
    @of(other).units
      == (old self).of(other).units + names.count(name => name == other) * amount.units
  }

  for name in names { @add(name, amount) }
}

pub spec fn own_cents(credits: [Credit], person: Str) -> Int {
  credits.sum(credit => if credit.person == person { credit.amount.units } else { 0 })
}

pub spec fn team_cents(credits: [Credit], lines: Hierarchy, manager: Str) -> Int {
  credits.sum(credit => if lines.is_within(credit.person, manager) {
    credit.amount.units
  } else {
    0
  })
}
