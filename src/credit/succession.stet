// Works out which of a role's leavers earned a fading share, by how they stood on their last day.

part lemmas/succession

import time { DayNumber }
import ./departures {
  Absence, Departure, Stint, are_real, earliest_first, find_absences, has_stint, in_order,
  miss_nobody, needed_meeting, one_for_each_day, shows_absence, stayed_away, was_absent,
}
import ./history { Company, History }
import ./holders { had_role, has_left }
import ./meetings { recent_meeting }
import ./ownership { are_the_stints, role_stints }
import ./policy { Policy, Role }
import ./records { Name }
import ./rules { has_recent_meeting, wins_or_ties }

// Says that the departures show an absence just where someone who had won or tied was away.
pub spec fn are_the_departures(
  departures: [Departure],
  role: Role,
  lineage: [Company],
  history: History,
  policy: Policy,
) -> Bool {
  every day: DayNumber {
    every last_day: Int {
      if last_day < day {
        shows_absence(departures, last_day, day) == any person: Text {
          has_left(role, person, last_day, day, lineage, history)
            and wins_or_ties(role, person, last_day, lineage, history, policy)
        }
      }
    }
  }
}

// Says that a leaver lost on their last day just if they needed a recent meeting, and had none.
pub spec fn show_who_lost(
  departures: List<Departure>,
  role: Role,
  lineage: [Company],
  history: History,
  policy: Policy,
) -> Bool {
  every person: Text {
    every last_day: DayNumber {
      every day: DayNumber {
        if last_day < day and has_left(role, person, last_day, day, lineage, history) {
          wins_or_ties(role, person, last_day, lineage, history, policy)
            == (not needed_meeting(departures, last_day)
              or has_recent_meeting(person, last_day, lineage, history, policy))
        }
      }
    }
  }
}

// This isn't told when a deal closed, so that all of the buyer's deals see the same history.
pub fn departures_from(
  history: History,
  buyer: Name,
  role: Role,
  policy: Policy,
) -> List<Departure> {
  require history.has_customer(buyer)
  claim never panics
  claim terminates
  claim earliest_first(result)
  claim are_the_departures(result, role, history.lineage(buyer), history, policy)
  claim show_who_lost(result, role, history.lineage(buyer), history, policy)

  lineage = history.lineage(buyer)
  stints = role_stints(history, buyer, role)
  absences = find_absences(stints)
  var last_days = absences.map(absence => absence.last_day)
  last_days.sort()
  last_days.dedup()
  contested_days = contested_among(last_days, stints, lineage, history, policy)
  with_a_share = absences.filter(absence => {
    not contested_days.has(absence.last_day)
      or recent_meeting(absence.person, absence.last_day, lineage, history, policy) is not none
  })

  proof absences_show_who_left(absences, stints, role, lineage, history)
  prove every each in absences {
    wins_or_ties(role, each.person, each.last_day, lineage, history, policy)
      == (not contested_days.has(each.last_day)
        or has_recent_meeting(each.person, each.last_day, lineage, history, policy))
  } by {
    prove last_days.has(each.last_day)
    only_a_contest_is_lost(each.person, each.last_day, stints, role, lineage, history, policy)
  }

  departures = one_for_each_day(with_a_share, contested_days)
  proof the_winners_depart(departures, with_a_share, absences, role, lineage, history, policy)

  // A last day has no departure only if it was contested, so a deal needs just the departures.
  prove every each in absences {
    needed_meeting(departures, each.last_day) == contested_days.has(each.last_day)
  }

  departures
}

// Says that several people had the buyer on a day, and one of them had met it recently.
spec fn was_contested(
  day: Int,
  stints: [Stint],
  lineage: [Company],
  history: History,
  policy: Policy,
) -> Bool {
  any stint in stints {
    stint.includes(day)
      and has_recent_meeting(stint.person, day, lineage, history, policy)
      and any other in stints { other.includes(day) and other.person != stint.person }
  }
}

// Goes through the days and the stints together, so that each day looks only at its own holders.
fn contested_among(
  days: [DayNumber],
  stints: [Stint],
  lineage: [Company],
  history: History,
  policy: Policy,
) -> Set<DayNumber> {
  proved require days.is_sorted() and in_order(stints)
  claim every day in days {
    result.has(day) == was_contested(day, stints, lineage, history, policy)
  }

  var contested = Set<DayNumber>(), holders = List<Stint>(), begun: Size = 0
  for at, day in days {
    invariant every each in contested { was_contested(each, stints, lineage, history, policy) }
    invariant every done in days[..at] {
      if was_contested(done, stints, lineage, history, policy) { contested.has(done) }
    }

    invariant every stint in holders {
      stints.has(stint) and at > 0 and stint.first_day <= days[at - 1]
    }

    invariant every stint in stints[..begun] {
      holders.has(stint) or (at > 0 and stint.last_day < days[at - 1])
    }

    while begun < stints.size and stints[begun].first_day <= day {
      invariant every stint in holders { stints.has(stint) and stint.first_day <= day }
      invariant every stint in stints[..begun] { holders.has(stint) or stint.last_day < day }

      holders.push(stints[begun])
      begun += 1
    }

    holders.retain(stint => stint.last_day >= day)
    prove every stint in stints {
      if stint.includes(day) { holders.has(stint) }
    }

    prove every stint in holders { stints.has(stint) and stint.includes(day) }

    // A sole owner needs no meeting, even if they have several tenures.
    if holders.all(stint => stint.person == holders[0].person) { continue }
    someone_met =
      holders.any(stint => recent_meeting(stint.person, day, lineage, history, policy) is not none)
    if someone_met { contested.add(day) }
  }

  contested
}
