part of succession

spec fn show_who_left(
  absences: [Absence],
  role: Role,
  lineage: [Company],
  history: History,
) -> Bool {
  every person: Text {
    every last_day: Int {
      every day: DayNumber {
        if last_day < day {
          was_absent(absences, person, last_day, day)
            == has_left(role, person, last_day, day, lineage, history)
        }
      }
    }
  }
}

proof fn absences_show_who_left(
  absences: [Absence],
  stints: [Stint],
  role: Role,
  lineage: [Company],
  history: History,
) {
  require are_the_stints(stints, role, lineage, history)
  require are_real(absences, stints) and miss_nobody(absences, stints)
  claim show_who_left(absences, role, lineage, history)

  prove every person: Text {
    every last_day: Int {
      every day: DayNumber {
        if last_day < day {
          stayed_away(person, last_day, day, stints)
            == has_left(role, person, last_day, day, lineage, history)
        }
      }
    }
  } by {
    stints_show_who_left(person, last_day, day, stints, role, lineage, history)
  }
}

proof fn stints_show_who_left(
  person: Text,
  last_day: Int,
  day: DayNumber,
  stints: [Stint],
  role: Role,
  lineage: [Company],
  history: History,
) {
  require are_the_stints(stints, role, lineage, history) and last_day < day
  claim stayed_away(person, last_day, day, stints)
    == has_left(role, person, last_day, day, lineage, history)

  prove every stint in stints {
    if stint.person == person and stint.last_day > last_day and stint.first_day <= day {
      had_role(role, person, max(stint.first_day, last_day + 1), lineage, history)
    }
  }
}

proof fn only_a_contest_is_lost(
  person: Text,
  day: DayNumber,
  stints: [Stint],
  role: Role,
  lineage: [Company],
  history: History,
  policy: Policy,
) {
  require are_the_stints(stints, role, lineage, history) and has_stint(person, day, stints)
  claim wins_or_ties(role, person, day, lineage, history, policy)
    == (not was_contested(day, stints, lineage, history, policy)
      or has_recent_meeting(person, day, lineage, history, policy))
}

proof fn the_winners_depart(
  departures: [Departure],
  winners: [Absence],
  absences: [Absence],
  role: Role,
  lineage: [Company],
  history: History,
  policy: Policy,
) {
  require show_who_left(absences, role, lineage, history)
  require every each in winners {
    absences.has(each) and wins_or_ties(role, each.person, each.last_day, lineage, history, policy)
  }

  require every each in absences {
    if wins_or_ties(role, each.person, each.last_day, lineage, history, policy) {
      shows_absence(departures, each.last_day, each.away_until)
    }
  }

  require every kept in departures {
    winners.any(each => each.last_day == kept.last_day and each.away_until == kept.away_until)
  }

  claim are_the_departures(departures, role, lineage, history, policy)
}
