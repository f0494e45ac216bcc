part of succession

spec fn show_who_left(
  absences: [Absence],
  role: Role,
  lineage: [Company],
  history: History,
) -> Bool {
  every person: Text {
    every last_day: Int {
      every day: DayNumber {
        if last_day < day {
          was_absent(absences, person, last_day, day)
            == has_left(role, person, last_day, day, lineage, history)
        }
      }
    }
  }
}

proof fn absences_show_who_left(
  absences: [Absence],
  stints: [Stint],
  role: Role,
  lineage: [Company],
  history: History,
) {
  require are_the_stints(stints, role, lineage, history)
  require are_real(absences, stints) and miss_nobody(absences, stints)
  claim show_who_left(absences, role, lineage, history)

  prove every person: Text {
    every last_day: Int {
      every day: DayNumber {
        if last_day < day {
          stayed_away(person, last_day, day, stints)
            == has_left(role, person, last_day, day, lineage, history)
        }
      }
    }
  } by {
    stints_show_who_left(person, last_day, day, stints, role, lineage, history)
  }
}

proof fn stints_show_who_left(
  person: Text,
  last_day: Int,
  day: DayNumber,
  stints: [Stint],
  role: Role,
  lineage: [Company],
  history: History,
) {
  require are_the_stints(stints, role, lineage, history) and last_day < day
  claim stayed_away(person, last_day, day, stints)
    == has_left(role, person, last_day, day, lineage, history)

  prove every stint in stints {
    if stint.person == person and stint.last_day > last_day and stint.first_day <= day {
      had_role(role, person, max(stint.first_day, last_day + 1), lineage, history)
    }
  }
}

proof fn only_a_missing_meeting_loses(
  person: Text,
  day: DayNumber,
  stints: [Stint],
  role: Role,
  lineage: [Company],
  history: History,
  policy: Policy,
) {
  require are_the_stints(stints, role, lineage, history) and has_stint(person, day, stints)
  claim wins_or_ties(role, person, day, lineage, history, policy)
    == (not took_a_meeting(day, stints, lineage, history, policy)
      or has_recent_meeting(person, day, lineage, history, policy))
}

proof fn spells_show_who_tied(
  tie: Tie,
  day: DayNumber,
  spells: Map<Name, Spell>,
  stints: [Stint],
  lineage: [Company],
  history: History,
  policy: Policy,
) {
  require tie == tie_on(day, spells, lineage, history, policy)
  require are_unbroken(spells, stints) and every _, spell in spells { spell.last_day >= day }
  require every stint in stints {
    if stint.first_day <= day + 1 and stint.last_day >= day { is_in_a_spell(stint, spells) }
  }

  claim is_the_tie(tie, day, stints, lineage, history, policy)

  prove every person: Text {
    has_stint(person, day, stints) == (spells.get(person) is some(spell) and spell.first_day <= day)
  }

  prove every person, spell in spells {
    if spell.first_day <= day {
      has_stint(person, day + 1, stints) == (spell.last_day != day)
    }
  }

  holders = spells.entry_list().filter(each => each.value.first_day <= day)
  prove holders.all_distinct(each => each.key)
  prove every person: Text {
    has_stint(person, day, stints) == holders.any(each => each.key == person)
  }

  prove tie.needed_meeting
    == (holders.size > 1
      and holders.any(each => has_recent_meeting(each.key, day, lineage, history, policy)))
  prove if holders.size > 1 {
    holders[0].key != holders[1].key
      and has_stint(holders[0].key, day, stints)
      and has_stint(holders[1].key, day, stints)
  }

  prove tie.needed_meeting == took_a_meeting(day, stints, lineage, history, policy)

  winners = spells.entry_list().filter(each => {
    each.value.first_day <= day
      and (not tie.needed_meeting or has_recent_meeting(each.key, day, lineage, history, policy))
  })

  tied: List<Text> = winners.map(each => each.key)
  prove tied.all_distinct(person => person)
  prove tie.people == tied.size
  prove tie.leavers == winners.count(each => each.value.last_day == day)
  prove tie.leavers == tied.count(person => not has_stint(person, day + 1, stints))
  prove every person: Text {
    tied.has(person)
      == (has_stint(person, day, stints)
        and (not tie.needed_meeting or has_recent_meeting(person, day, lineage, history, policy)))
  }
}

proof fn stints_show_who_tied(
  departure: Departure,
  stints: [Stint],
  role: Role,
  lineage: [Company],
  history: History,
  policy: Policy,
) {
  require are_the_stints(stints, role, lineage, history) and departure.last_day < end_of_time
  require is_the_tie(departure.tie, departure.last_day, stints, lineage, history, policy)
  claim has_its_tie(departure, role, lineage, history, policy)
}

proof fn the_winners_depart(
  departures: [Departure],
  winners: [Absence],
  absences: [Absence],
  role: Role,
  lineage: [Company],
  history: History,
  policy: Policy,
) {
  require show_who_left(absences, role, lineage, history)
  require every each in winners {
    absences.has(each) and wins_or_ties(role, each.person, each.last_day, lineage, history, policy)
  }

  require every each in absences {
    if wins_or_ties(role, each.person, each.last_day, lineage, history, policy) {
      shows_absence(departures, each.last_day, each.away_until)
    }
  }

  require every kept in departures {
    winners.any(each => each.last_day == kept.last_day and each.away_until == kept.away_until)
  }

  claim are_the_departures(departures, role, lineage, history, policy)
}

// However those who tied are listed, they give the departure's numbers.
pub proof fn a_tie_has_one_count(
  departure: Departure,
  tied: [Text],
  role: Role,
  lineage: [Company],
  history: History,
  policy: Policy,
) {
  spec day = departure.last_day

  require has_its_tie(departure, role, lineage, history, policy)
  require are_the_tied(tied, role, day, lineage, history, policy)

  claim departure.tie.people == tied.size
  claim departure.tie.leavers == leavers_among(tied, role, day, lineage, history)

  prove every other: List<Text> {
    if are_the_tied(other, role, day, lineage, history, policy) {
      other.size == tied.size
        and leavers_among(other, role, day, lineage, history)
          == leavers_among(tied, role, day, lineage, history)
    }
  } by {
    the_same_people_are_as_many(other, tied)
    the_same_people_are_as_many(
      other.filter(person => not had_role(role, person, day + 1, lineage, history)),
      tied.filter(person => not had_role(role, person, day + 1, lineage, history)),
    )
  }
}

proof fn the_same_people_are_as_many(these: [Text], those: [Text]) {
  require these.all_distinct(person => person) and those.all_distinct(person => person)
  require every person: Text { these.has(person) == those.has(person) }
  claim these.size == those.size

  pigeonhole(these, person => person, those)
  pigeonhole(those, person => person, these)
}
