part of succession

spec fn was_absent(spells: [Spell], person: Str, last_day: Int, day: Int) -> Bool {
  any spell in spells {
    spell.person == person and spell.last_day == last_day and day <= spell.away_until
  }
}

spec fn show_who_left(spells: [Spell], role: Role, lineage: [Company], history: History) -> Bool {
  every person: Text {
    every last_day: Int {
      every day: DayNumber {
        if last_day < day {
          was_absent(spells, person, last_day, day)
            == has_left(role, person, last_day, day, lineage, history)
        }
      }
    }
  }
}

proof fn spells_show_who_left(
  spells: [Spell],
  stints: [Stint],
  role: Role,
  lineage: [Company],
  history: History,
) {
  require are_the_stints(stints, role, lineage, history) and are_the_spells(spells, stints)
  claim show_who_left(spells, role, lineage, history)
  claim every each in spells { had_role(role, each.person, each.last_day, lineage, history) }

  prove every person: Text {
    every last_day: Int {
      every day: DayNumber {
        if last_day < day {
          was_absent(spells, person, last_day, day)
            == has_left(role, person, last_day, day, lineage, history)
        }
      }
    }
  } by {
    an_absence_is_a_leavers(person, last_day, day, spells, stints, role, lineage, history)
  }
}

proof fn an_absence_is_a_leavers(
  person: Text,
  last_day: Int,
  day: DayNumber,
  spells: [Spell],
  stints: [Stint],
  role: Role,
  lineage: [Company],
  history: History,
) {
  require are_the_stints(stints, role, lineage, history) and are_the_spells(spells, stints)
  require last_day < day
  claim was_absent(spells, person, last_day, day)
    == has_left(role, person, last_day, day, lineage, history)

  prove every other in last_day..=day {
    has_spell(person, other, spells) == had_role(role, person, other, lineage, history)
  }
}

proof fn holders_only_drop_out(day: Int, later: Int, spells: [Spell]) {
  require day <= later and every spell in spells { spell.first_day <= day }
  claim holders_on(later, spells) == holders_on(day, spells).filter(each => each.last_day >= later)

  if not spells.is_empty() { holders_only_drop_out(day, later, spells[..spells.size - 1]) }
}

// Says that these are the spells of all who had a role on a day, and end then just for its leavers.
spec fn are_the_holders(
  holders: [Spell],
  day: Int,
  role: Role,
  lineage: [Company],
  history: History,
) -> Bool {
  holders.all_distinct(each => each.person)
    and holders.all(
      each => (each.last_day == day) != had_role(role, each.person, day + 1, lineage, history)
    )
    and every person: Text {
      holders.any(each => each.person == person) == had_role(role, person, day, lineage, history)
    }
}

proof fn spells_show_the_holders(
  day: Int,
  spells: [Spell],
  stints: [Stint],
  role: Role,
  lineage: [Company],
  history: History,
) {
  require are_the_stints(stints, role, lineage, history) and are_the_spells(spells, stints)
  require day < end_of_time
  claim are_the_holders(holders_on(day, spells), day, role, lineage, history)
}

// Says that a tie tells which of a day's holders won or tied, and has their numbers.
spec fn shows_who_tied(
  tie: Tie,
  day: Int,
  role: Role,
  lineage: [Company],
  history: History,
  policy: Policy,
) -> Bool {
  counts_the_tied(tie, day, role, lineage, history, policy) and every person: Text {
    if had_role(role, person, day, lineage, history) {
      wins_or_ties(role, person, day, lineage, history, policy)
        == (not tie.needed_meeting or has_recent_meeting(person, day, lineage, history, policy))
    }
  }
}

proof fn holders_show_who_tied(
  tie: Tie,
  day: Int,
  holders: [Spell],
  role: Role,
  lineage: [Company],
  history: History,
  policy: Policy,
) {
  require are_the_holders(holders, day, role, lineage, history)
  require is_the_tie(tie, day, holders, lineage, history, policy)
  claim shows_who_tied(tie, day, role, lineage, history, policy)

  prove every each in holders {
    wins_or_ties(role, each.person, day, lineage, history, policy)
      == (not tie.needed_meeting or has_recent_meeting(each.person, day, lineage, history, policy))
  }

  winners = holders.filter(each => wins_or_ties(role, each.person, day, lineage, history, policy))
  tied: List<Text> = winners.map(each => each.person)
  prove are_the_tied(tied, role, day, lineage, history, policy)
  prove tie.people == tied.size
  prove tie.leavers == winners.count(each => each.last_day == day)
}

proof fn the_winners_depart(
  departures: [Departure],
  winners: [Spell],
  spells: [Spell],
  role: Role,
  lineage: [Company],
  history: History,
  policy: Policy,
) {
  require show_who_left(spells, role, lineage, history)
  require every each in winners {
    spells.has(each) and wins_or_ties(role, each.person, each.last_day, lineage, history, policy)
  }

  require every each in spells {
    if each.ends() and wins_or_ties(role, each.person, each.last_day, lineage, history, policy) {
      shows_absence(departures, each.last_day, each.away_until)
    }
  }

  require every kept in departures {
    winners.any(each => each.last_day == kept.last_day and each.away_until == kept.away_until)
  }

  claim are_the_departures(departures, role, lineage, history, policy)
}

// However those who tied are listed, they give the departure's numbers.
pub proof fn a_tie_has_one_count(
  departure: Departure,
  tied: [Text],
  role: Role,
  lineage: [Company],
  history: History,
  policy: Policy,
) {
  spec day = departure.last_day

  require counts_the_tied(departure.tie, departure.last_day, role, lineage, history, policy)
  require are_the_tied(tied, role, day, lineage, history, policy)

  claim departure.tie.people == tied.size
  claim departure.tie.leavers == leavers_among(tied, role, day, lineage, history)

  prove every other: List<Text> {
    if are_the_tied(other, role, day, lineage, history, policy) {
      other.size == tied.size
        and leavers_among(other, role, day, lineage, history)
          == leavers_among(tied, role, day, lineage, history)
    }
  } by {
    the_same_people_are_as_many(other, tied)
    the_same_people_are_as_many(
      other.filter(person => not had_role(role, person, day + 1, lineage, history)),
      tied.filter(person => not had_role(role, person, day + 1, lineage, history)),
    )
  }
}

proof fn the_same_people_are_as_many(these: [Text], those: [Text]) {
  require these.all_distinct(person => person) and those.all_distinct(person => person)
  require every person: Text { these.has(person) == those.has(person) }
  claim these.size == those.size

  pigeonhole(these, person => person, those)
  pigeonhole(those, person => person, these)
}
