// Finds the days on which people left a role, and how long they stayed away.

import time { DayNumber }
import ./records { Name }
import ./stints { Stint, end_of_time, has_stint, in_order }

// A person had the buyer on `last_day`, and then not again up to and including `away_until`.
pub data Absence { person: Name, last_day: DayNumber, away_until: DayNumber }

// Counts those who won or tied for a role on a day. A sole winner is a tie of one.
pub data Tie {
  people: Size,
  leavers: Size,                 // How many of them didn't have the role the next day.
  needed_meeting: Bool = false,  // Whether it took a recent meeting to win or tie.
}

// Stands for all who won or tied on the same last day, since they have one share between them.
pub data Departure {
  last_day: DayNumber,
  away_until: DayNumber,  // The last day before all of them had come back.
  tie: Tie,
}

// Returns the tie that people left after `last_day`, or none if nobody left who had won or tied.
pub fn tie_left_on(departures: [Departure], last_day: DayNumber) -> Tie? {
  departures.first_where(departure => departure.last_day == last_day)?.tie
}

pub spec fn earliest_first(departures: [Departure]) -> Bool {
  every later in 0..departures.size {
    every earlier in 0..later { departures[earlier].last_day < departures[later].last_day }
  }
}

// Says that a person had the buyer on `last_day`, and then not again up to and including `day`.
pub spec fn stayed_away(person: Str, last_day: Int, day: Int, stints: [Stint]) -> Bool {
  last_day < day and has_stint(person, last_day, stints) and every stint in stints {
    stint.person != person or stint.last_day <= last_day or stint.first_day > day
  }
}

// Says that someone who left after `last_day` was still away on `day`.
pub spec fn shows_absence(departures: [Departure], last_day: Int, day: Int) -> Bool {
  any departure in departures {
    departure.last_day == last_day and day <= departure.away_until
  }
}

pub spec fn was_absent(absences: [Absence], person: Str, last_day: Int, day: Int) -> Bool {
  any absence in absences {
    absence.person == person and absence.last_day == last_day and day <= absence.away_until
  }
}

pub spec fn are_real(absences: [Absence], stints: [Stint]) -> Bool {
  every absence in absences {
    stayed_away(absence.person, absence.last_day, absence.away_until, stints)
  }
}

pub spec fn miss_nobody(absences: [Absence], stints: [Stint]) -> Bool {
  every person: Text {
    every last_day: Int {
      every day: DayNumber {
        if stayed_away(person, last_day, day, stints) {
          was_absent(absences, person, last_day, day)
        }
      }
    }
  }
}

pub fn find_absences(stints: [Stint]) -> List<Absence> {
  proved require in_order(stints)
  claim are_real(result, stints) and miss_nobody(result, stints)

  var absences = List<Absence>(), last_days = Map<Name, DayNumber>()
  for at, stint in stints {
    invariant every person, last in last_days {
      any done in stints[..at] { done.person == person and done.last_day == last }
    }

    invariant every done in stints[..at] {
      last_days.get(done.person) is some(last) and done.last_day <= last
    }

    invariant every comeback in stints[..at] {
      every left: Int {
        every day: DayNumber {
          if stayed_away(comeback.person, left, day, stints) and comeback.first_day > left {
            was_absent(absences, comeback.person, left, day)
          }
        }
      }
    }

    edit last_day = last_days.get_or_insert(stint.person, stint.last_day)
    away_until = stint.first_day - 1
    if away_until > last_day {
      absences.push(Absence { person: stint.person, last_day, away_until })
    }

    last_day = max(last_day, stint.last_day)
  }

  spec returns_found = absences
  for person, last_day in last_days {
    invariant every found in returns_found { absences.has(found) }
    invariant every other, last in last_days {
      _rest.has(other) or last >= end_of_time or was_absent(absences, other, last, end_of_time)
    }

    if last_day < end_of_time {
      absences.push(Absence { person, last_day, away_until: end_of_time })
    }
  }

  absences
}

// Of those who left on the same day, keeps the one who stayed away longest.
pub fn one_for_each_day(absences: [Absence], ties: Map<DayNumber, Tie>) -> List<Departure> {
  proved require every each in absences { ties.has(each.last_day) }
  claim earliest_first(result)
  claim every kept in result {
    absences.any(each => each.last_day == kept.last_day and each.away_until == kept.away_until)
  }

  claim every kept in result { ties.get(kept.last_day) == kept.tie }
  claim every each in absences { shows_absence(result, each.last_day, each.away_until) }

  var departures = absences.map(each => Departure {
    last_day: each.last_day,
    away_until: each.away_until,
    tie: ties[each.last_day],
  })

  departures.sort_by(departure => (departure.last_day, -departure.away_until))
  departures.dedup_by(departure => departure.last_day)
  departures
}
