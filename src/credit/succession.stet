// Works out which of a role's leavers earned a fading share, by how they stood on their last day.
//
// The history of one buyer's role is built up in these steps:
//
// 1. A tenure (records.stet) is a row as it was supplied: someone held a territory or an account.
// 2. A stint (stints.stet) is a part of a tenure in which it gave them this buyer. That leaves out
//    the days before an acquisition, and those on which a closer account had a manager.
// 3. A spell (spells.stet) joins a person's stints that overlap or follow on, so its end is a real
//    last day. Their absence runs from then until their next spell, and the spell records that too.
// 4. A departure (departures.stet) stands for all whose spells ended on one day, and who won or
//    tied on that day. It lasts until they have all come back. This module finds the departures.
// 5. A stake (fading.stet) is a departure with its part of one deal's role share, which then fades.

part lemmas/succession

import time { DayNumber }
import ./departures { Departure, Tie, earliest_first, one_for_each_day, shows_absence, tie_left_on }
import ./history { Company, History }
import ./holders { had_role, has_left }
import ./meetings { met_recently, needs_meeting }
import ./policy { Policy, Role }
import ./records { Name }
import ./rules { are_the_tied, has_recent_meeting, leavers_among, wins_or_ties }
import ./spells { Spell, are_the_spells, follow_each_other, has_spell, join_stints }
import ./stints { Stint, are_the_stints, end_of_time, has_stint, role_stints }

// Says that the departures show an absence just where someone who had won or tied was away.
pub spec fn are_the_departures(
  departures: [Departure],
  role: Role,
  lineage: [Company],
  history: History,
  policy: Policy,
) -> Bool {
  every day: DayNumber {
    every last_day: Int {
      if last_day < day {
        shows_absence(departures, last_day, day) == any person: Text {
          has_left(role, person, last_day, day, lineage, history)
            and wins_or_ties(role, person, last_day, lineage, history, policy)
        }
      }
    }
  }
}

// Says that a leaver won or tied just if their last day has a departure, and they had any meeting
// that it took.
pub spec fn show_who_lost(
  departures: List<Departure>,
  role: Role,
  lineage: [Company],
  history: History,
  policy: Policy,
) -> Bool {
  every person: Text {
    every last_day: DayNumber {
      every day: DayNumber {
        if last_day < day and has_left(role, person, last_day, day, lineage, history) {
          wins_or_ties(role, person, last_day, lineage, history, policy)
            == (tie_left_on(departures, last_day) is some(tie)
              and (not tie.needed_meeting
                or has_recent_meeting(person, last_day, lineage, history, policy)))
        }
      }
    }
  }
}

// Says that a tie counts just those who won or tied on a day, and the leavers among them.
pub spec fn counts_the_tied(
  tie: Tie,
  day: Int,
  role: Role,
  lineage: [Company],
  history: History,
  policy: Policy,
) -> Bool {
  opaque
  any tied: List<Text> {
    are_the_tied(tied, role, day, lineage, history, policy)
      and tie.people == tied.size
      and tie.leavers == leavers_among(tied, role, day, lineage, history)
  }
}

// This isn't told when a deal closed, so that all of the buyer's deals see the same history.
pub fn departures_from(
  history: History,
  buyer: Name,
  role: Role,
  policy: Policy,
) -> List<Departure> {
  require history.has_customer(buyer)
  claim never panics
  claim terminates
  claim earliest_first(result)
  claim are_the_departures(result, role, history.lineage(buyer), history, policy)
  claim show_who_lost(result, role, history.lineage(buyer), history, policy)
  claim every each in result {
    counts_the_tied(each.tie, each.last_day, role, history.lineage(buyer), history, policy)
  }

  lineage = history.lineage(buyer)
  stints = role_stints(history, buyer, role)
  spells = join_stints(stints)
  var last_days = spells.filter_map(spell => if spell.ends() { spell.last_day } else { none })
  last_days.sort()
  last_days.dedup()
  ties = ties_on(last_days, spells, lineage, history, policy)
  prove every each in spells {
    if each.ends() { last_days.has(each.last_day) }
  }

  prove every each in spells {
    if each.ends() {
      ties.get(each.last_day) is some(tie)
        and shows_who_tied(tie, each.last_day, role, lineage, history, policy)
    }
  } by {
    if each.ends() {
      holders = holders_on(each.last_day, spells)
      spells_show_the_holders(each.last_day, spells, stints, role, lineage, history)
      holders_show_who_tied(
        ties[each.last_day],
        each.last_day,
        holders,
        role,
        lineage,
        history,
        policy,
      )
    }
  }

  with_a_share = spells.filter(spell => {
    spell.ends()
      and (not ties[spell.last_day].needed_meeting
        or met_recently(spell.person, spell.last_day, lineage, history, policy))
  })

  proof spells_show_who_left(spells, stints, role, lineage, history)
  prove every each in spells {
    if each.ends() {
      wins_or_ties(role, each.person, each.last_day, lineage, history, policy)
        == (not ties[each.last_day].needed_meeting
          or has_recent_meeting(each.person, each.last_day, lineage, history, policy))
    }
  }

  departures = one_for_each_day(with_a_share, ties)
  proof the_winners_depart(departures, with_a_share, spells, role, lineage, history, policy)

  // A last day has no departure only if all its leavers lost, so a deal needs just the departures.
  prove every each in with_a_share {
    tie_left_on(departures, each.last_day) == ties[each.last_day]
  }

  departures
}

spec fn holders_on(day: Int, spells: [Spell]) -> [Spell] {
  spells.filter(spell => spell.includes(day))
}

// Says that a tie counts those of a day's holders who won or tied, and the leavers among them.
spec fn is_the_tie(
  tie: Tie,
  day: Int,
  holders: [Spell],
  lineage: [Company],
  history: History,
  policy: Policy,
) -> Bool {
  opaque
  met = holders.filter(each => has_recent_meeting(each.person, day, lineage, history, policy))
  tied = if tie.needed_meeting { met } else { holders }
  tie.needed_meeting == (holders.size > 1 and not met.is_empty())
    and tie.people == tied.size
    and tie.leavers == tied.count(each => each.last_day == day)
}

// Goes through the days and the spells together, so that each day looks only at its own holders.
fn ties_on(
  days: [DayNumber],
  spells: [Spell],
  lineage: [Company],
  history: History,
  policy: Policy,
) -> Map<DayNumber, Tie> {
  proved require days.is_sorted() and follow_each_other(spells)
  claim every day in days {
    result.get(day) is some(tie)
      and is_the_tie(tie, day, holders_on(day, spells), lineage, history, policy)
  }

  var ties = Map<DayNumber, Tie>(), holders = List<Spell>(), begun: Size = 0
  for at, day in days {
    invariant every done in days[..at] {
      ties.get(done) is some(tie)
        and is_the_tie(tie, done, holders_on(done, spells), lineage, history, policy)
    }

    invariant begun <= spells.size
    invariant every spell in spells[..begun] { at > 0 and spell.first_day <= days[at - 1] }
    invariant holders
      == if at == 0 { spells[..0] } else { holders_on(days[at - 1], spells[..begun]) }

    proof if at > 0 { holders_only_drop_out(days[at - 1], day, spells[..begun]) }
    holders.retain(each => each.last_day >= day)
    while begun < spells.size and spells[begun].first_day <= day {
      invariant every spell in spells[..begun] { spell.first_day <= day }
      invariant holders == holders_on(day, spells[..begun])

      if spells[begun].last_day >= day { holders.push(spells[begun]) }
      begun += 1
    }

    prove holders == holders_on(day, spells[..begun])
    prove holders_on(day, spells[begun..]).is_empty()
    prove holders == holders_on(day, spells)
    ties[day] = tie_on(day, holders, lineage, history, policy)
  }

  ties
}

fn tie_on(
  day: DayNumber,
  holders: [Spell],
  lineage: [Company],
  history: History,
  policy: Policy,
) -> Tie {
  claim is_the_tie(result, day, holders, lineage, history, policy)

  var met: Size = 0
  needed_meeting = needs_meeting(holders.size, () => {
    met = holders.count(each => met_recently(each.person, day, lineage, history, policy))
    met > 0
  })

  leavers = holders.count(each => {
    each.last_day == day
      and (not needed_meeting or met_recently(each.person, day, lineage, history, policy))
  })

  Tie { people: if needed_meeting { met } else { holders.size }, leavers, needed_meeting }
}
