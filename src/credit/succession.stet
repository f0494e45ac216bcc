// Works out which of a role's leavers earned a fading share, by how they stood on their last day.

part lemmas/succession

import time { DayNumber }
import ./departures {
  Absence, Departure, Tie, are_real, earliest_first, find_absences, miss_nobody, one_for_each_day,
  shows_absence, stayed_away, tie_left_on, was_absent,
}
import ./history { Company, History }
import ./holders { had_role, has_left }
import ./meetings { met_recently, winners_among }
import ./policy { Policy, Role }
import ./records { Name }
import ./rules { are_the_tied, has_recent_meeting, leavers_among, wins_or_ties }
import ./stints { Stint, are_the_stints, end_of_time, has_stint, in_order, role_stints }

// Says that the departures show an absence just where someone who had won or tied was away.
pub spec fn are_the_departures(
  departures: [Departure],
  role: Role,
  lineage: [Company],
  history: History,
  policy: Policy,
) -> Bool {
  every day: DayNumber {
    every last_day: Int {
      if last_day < day {
        shows_absence(departures, last_day, day) == any person: Text {
          has_left(role, person, last_day, day, lineage, history)
            and wins_or_ties(role, person, last_day, lineage, history, policy)
        }
      }
    }
  }
}

// Says that a leaver won or tied just if their last day has a departure, and they had any meeting
// that it took.
pub spec fn show_who_lost(
  departures: List<Departure>,
  role: Role,
  lineage: [Company],
  history: History,
  policy: Policy,
) -> Bool {
  every person: Text {
    every last_day: DayNumber {
      every day: DayNumber {
        if last_day < day and has_left(role, person, last_day, day, lineage, history) {
          wins_or_ties(role, person, last_day, lineage, history, policy)
            == (tie_left_on(departures, last_day) is some(tie)
              and (not tie.needed_meeting
                or has_recent_meeting(person, last_day, lineage, history, policy)))
        }
      }
    }
  }
}

// Says that a departure counts just those who won or tied on its day, and the leavers among them.
pub spec fn has_its_tie(
  departure: Departure,
  role: Role,
  lineage: [Company],
  history: History,
  policy: Policy,
) -> Bool {
  opaque
  any tied: List<Text> {
    are_the_tied(tied, role, departure.last_day, lineage, history, policy)
      and departure.tie.people == tied.size
      and departure.tie.leavers == leavers_among(tied, role, departure.last_day, lineage, history)
  }
}

// This isn't told when a deal closed, so that all of the buyer's deals see the same history.
pub fn departures_from(
  history: History,
  buyer: Name,
  role: Role,
  policy: Policy,
) -> List<Departure> {
  require history.has_customer(buyer)
  claim never panics
  claim terminates
  claim earliest_first(result)
  claim are_the_departures(result, role, history.lineage(buyer), history, policy)
  claim show_who_lost(result, role, history.lineage(buyer), history, policy)
  claim every each in result {
    has_its_tie(each, role, history.lineage(buyer), history, policy)
  }

  lineage = history.lineage(buyer)
  stints = role_stints(history, buyer, role)
  absences = find_absences(stints)
  var last_days = absences.map(absence => absence.last_day)
  last_days.sort()
  last_days.dedup()
  ties = ties_on(last_days, stints, lineage, history, policy)
  prove every each in absences { last_days.has(each.last_day) }
  prove every each in absences {
    ties.get(each.last_day) is some(tie)
      and is_the_tie(tie, each.last_day, stints, lineage, history, policy)
  }

  with_a_share = absences.filter(absence => {
    not ties[absence.last_day].needed_meeting
      or met_recently(absence.person, absence.last_day, lineage, history, policy)
  })

  proof absences_show_who_left(absences, stints, role, lineage, history)
  prove every each in absences {
    wins_or_ties(role, each.person, each.last_day, lineage, history, policy)
      == (not ties[each.last_day].needed_meeting
        or has_recent_meeting(each.person, each.last_day, lineage, history, policy))
  } by {
    only_a_missing_meeting_loses(each.person, each.last_day, stints, role, lineage, history, policy)
  }

  departures = one_for_each_day(with_a_share, ties)
  proof the_winners_depart(departures, with_a_share, absences, role, lineage, history, policy)

  // A last day has no departure only if all its leavers lost, so a deal needs just the departures.
  prove every each in with_a_share {
    tie_left_on(departures, each.last_day) == ties[each.last_day]
  }

  prove every each in departures { has_its_tie(each, role, lineage, history, policy) } by {
    prove absences.any(absence => absence.last_day == each.last_day)
    prove each.last_day < end_of_time
    stints_show_who_tied(each, stints, role, lineage, history, policy)
  }

  departures
}

// Says that several people had the buyer on a day, and one of them had met it recently.
spec fn took_a_meeting(
  day: Int,
  stints: [Stint],
  lineage: [Company],
  history: History,
  policy: Policy,
) -> Bool {
  any stint in stints {
    stint.includes(day)
      and has_recent_meeting(stint.person, day, lineage, history, policy)
      and any other in stints { other.includes(day) and other.person != stint.person }
  }
}

// Says that a tie counts those whose stints won or tied on a day, and the leavers among them.
spec fn is_the_tie(
  tie: Tie,
  day: Int,
  stints: [Stint],
  lineage: [Company],
  history: History,
  policy: Policy,
) -> Bool {
  opaque
  tie.needed_meeting == took_a_meeting(day, stints, lineage, history, policy)
    and any tied: List<Text> {
      tied.all_distinct(person => person)
        and tie.people == tied.size
        and tie.leavers == tied.count(person => not has_stint(person, day + 1, stints))
        and every person: Text {
          tied.has(person)
            == (has_stint(person, day, stints)
              and (not tie.needed_meeting
                or has_recent_meeting(person, day, lineage, history, policy)))
        }
    }
}

// Days on each of which one person had the buyer, by however many stints.
data Spell { first_day: DayNumber, last_day: DayNumber } where first_day <= last_day

spec fn are_unbroken(spells: Map<Name, Spell>, stints: [Stint]) -> Bool {
  every person, spell in spells {
    every day: Int {
      if spell.first_day <= day <= spell.last_day { has_stint(person, day, stints) }
    }
  }
}

spec fn began_first(spells: Map<Name, Spell>, later: [Stint]) -> Bool {
  later.is_empty() or every _, spell in spells { spell.first_day <= later[0].first_day }
}

spec fn is_in_a_spell(stint: Stint, spells: Map<Name, Spell>) -> Bool {
  spells.get(stint.person) is some(spell)
    and spell.first_day <= stint.first_day
    and stint.last_day <= spell.last_day
}

// Goes through the days and the stints together, so that each day looks only at its own holders
// and the next day's.
fn ties_on(
  days: [DayNumber],
  stints: [Stint],
  lineage: [Company],
  history: History,
  policy: Policy,
) -> Map<DayNumber, Tie> {
  proved require days.is_sorted() and in_order(stints)
  claim every day in days {
    result.get(day) is some(tie) and is_the_tie(tie, day, stints, lineage, history, policy)
  }

  var ties = Map<DayNumber, Tie>(), spells = Map<Name, Spell>(), begun: Size = 0
  for at, day in days {
    invariant every done in days[..at] {
      ties.get(done) is some(tie) and is_the_tie(tie, done, stints, lineage, history, policy)
    }

    invariant are_unbroken(spells, stints) and began_first(spells, stints[begun..])
    invariant every stint in stints[..begun] {
      is_in_a_spell(stint, spells) or (at > 0 and stint.last_day < days[at - 1])
    }

    while begun < stints.size and stints[begun].first_day <= day + 1 {
      invariant are_unbroken(spells, stints) and began_first(spells, stints[begun..])
      invariant every stint in stints[..begun] {
        is_in_a_spell(stint, spells) or stint.last_day < day
      }

      join_spell(edit spells, stints[begun])
      begun += 1
    }

    spells.retain((_, spell) => spell.last_day >= day)
    tie = tie_on(day, spells, lineage, history, policy)
    proof spells_show_who_tied(tie, day, spells, stints, lineage, history, policy)
    ties[day] = tie
  }

  ties
}

// A stint extends its person's spell, or starts a new one if there's a gap.
fn join_spell(edit spells: Map<Name, Spell>, stint: Stint) {
  proved require if spells.get(stint.person) is some(spell) { spell.first_day <= stint.first_day }
  claim is_in_a_spell(stint, spells)
  claim every other: Stint {
    if is_in_a_spell(other, old spells) {
      is_in_a_spell(other, spells) or other.last_day + 1 < stint.first_day
    }
  }

  own = Spell { first_day: stint.first_day, last_day: stint.last_day }
  edit spell = spells.get_or_insert(stint.person, own)
  if own.first_day > spell.last_day + 1 {
    spell = own
  } else {
    spell.last_day = max(spell.last_day, own.last_day)
  }
}

// None of the spells has ended before `day`, but some may begin on the next day.
fn tie_on(
  day: DayNumber,
  spells: Map<Name, Spell>,
  lineage: [Company],
  history: History,
  policy: Policy,
) -> Tie {
  holders = spells.count((_, spell) => spell.first_day <= day)
  winners = winners_among(holders, () => spells.count((person, spell) => {
    spell.first_day <= day and met_recently(person, day, lineage, history, policy)
  }))

  leavers = spells.count((person, spell) => {
    spell.last_day == day
      and (not winners.needed_meeting or met_recently(person, day, lineage, history, policy))
  })

  Tie { people: winners.count, leavers, needed_meeting: winners.needed_meeting }
}
