// Joins each person's stints, to find when they really left a role and how long they stayed away.

import time { DayNumber }
import ./records { Name }
import ./stints { Stint, end_of_time, has_stint, in_order }

// A person had the buyer on every day from `first_day` to `last_day`, by however many stints. They
// were then absent up to and including `away_until`, which is the end of time if they never came
// back.
pub data Spell { person: Name, first_day: DayNumber, last_day: DayNumber, away_until: DayNumber }

pub fn Spell.ends(self) -> Bool { @last_day < end_of_time }

pub spec fn Spell.includes(self, day: Int) -> Bool { @first_day <= day <= @last_day }

pub spec fn has_spell(person: Str, day: Int, spells: [Spell]) -> Bool {
  any spell in spells { spell.person == person and spell.includes(day) }
}

// Says that the spells are in the order in which they began, and that each of a person's begins
// after their absence from the one before.
pub spec fn follow_each_other(spells: [Spell]) -> Bool {
  every later in 0..spells.size {
    every earlier in 0..later {
      spells[earlier].first_day <= spells[later].first_day
        and (spells[earlier].person != spells[later].person
          or spells[earlier].last_day < spells[earlier].away_until < spells[later].first_day)
    }
  }
}

// Says that a spell's absence lasts for good, or until its person has a stint again.
spec fn Spell.is_away_until_back(self, stints: [Stint]) -> Bool {
  @first_day <= @last_day
    and (@away_until == end_of_time
      or (@last_day < @away_until and has_stint(@person, @away_until + 1, stints)))
}

// Says that the spells have just the stints' days, with nobody's cut short or listed twice.
pub spec fn are_the_spells(spells: [Spell], stints: [Stint]) -> Bool {
  follow_each_other(spells)
    and spells.all(spell => spell.is_away_until_back(stints))
    and every person: Text {
      every day: Int {
        has_spell(person, day, spells) == has_stint(person, day, stints)
      }
    }
}

// A stint extends its person's latest spell, or starts a new one if there's a gap.
pub fn join_stints(stints: [Stint]) -> List<Spell> {
  proved require in_order(stints)
  claim are_the_spells(result, stints)

  var spells = List<Spell>(), latest = Map<Name, Size>()
  for at, stint in stints {
    invariant every person, place in latest {
      place < spells.size
        and spells[place].person == person
        and spells[place].away_until == end_of_time
    }

    invariant every place, spell in spells {
      latest.get(spell.person) is some(last) and place <= last
    }

    invariant every spell in spells { at > 0 and spell.first_day <= stints[at - 1].first_day }
    invariant follow_each_other(spells)
    invariant every spell in spells { spell.is_away_until_back(stints) }
    invariant every person: Text {
      every day: Int {
        has_spell(person, day, spells) == has_stint(person, day, stints[..at])
      }
    }

    edit place = latest.get_or_insert(stint.person, spells.size)
    if edit spells.get(place) is some(spell) {
      if stint.first_day <= spell.last_day + 1 {
        spell.last_day = max(spell.last_day, stint.last_day)
        continue
      }

      spell.away_until = stint.first_day - 1
    }

    place = spells.size
    Stint { person, first_day, last_day } = stint
    spells.push(Spell { person, first_day, last_day, away_until: end_of_time })
  }

  spells
}
