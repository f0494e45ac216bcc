// Finds the days on which people left a role, and how long they stayed away.

import time { Date, DayNumber }
import ./records { Name }

// No deal can close after this day.
pub const end_of_time: DayNumber = Date { year: 9999, month: 12, day: 31 }.day_number()

// A stretch of days, including both ends, on each of which a person had the buyer.
pub data Stint { person: Name, first_day: DayNumber, last_day: DayNumber }
  where first_day <= last_day

// Stands for everyone who left after the same last day, since they have one share between them.
pub data Departure {
  last_day: DayNumber,
  away_until: DayNumber,  // The last day before all of them had come back.
}

pub spec fn earliest_first(departures: [Departure]) -> Bool {
  every later in 0..departures.size {
    every earlier in 0..later { departures[earlier].last_day < departures[later].last_day }
  }
}

pub spec fn Stint.includes(self, day: Int) -> Bool { @first_day <= day <= @last_day }

pub spec fn has_stint(person: Str, day: Int, stints: [Stint]) -> Bool {
  any stint in stints { stint.person == person and stint.includes(day) }
}

// Says that a person had the buyer on `last_day`, and then not again up to and including `day`.
pub spec fn stayed_away(person: Str, last_day: Int, day: Int, stints: [Stint]) -> Bool {
  last_day < day and has_stint(person, last_day, stints) and every stint in stints {
    stint.person != person or stint.last_day <= last_day or stint.first_day > day
  }
}

// Says that someone who left after `last_day` was still away on `day`.
pub spec fn shows_absence(departures: [Departure], last_day: Int, day: Int) -> Bool {
  any departure in departures {
    departure.last_day == last_day and day <= departure.away_until
  }
}

pub spec fn are_real(departures: [Departure], stints: [Stint]) -> Bool {
  every departure in departures {
    any stint in stints {
      stayed_away(stint.person, departure.last_day, departure.away_until, stints)
    }
  }
}

pub spec fn miss_nobody(departures: [Departure], stints: [Stint]) -> Bool {
  every person: Text {
    every last_day: Int {
      every day: DayNumber {
        if stayed_away(person, last_day, day, stints) { shows_absence(departures, last_day, day) }
      }
    }
  }
}

pub spec fn in_order(stints: [Stint]) -> Bool {
  every later in 0..stints.size {
    every earlier in 0..later { stints[earlier].first_day <= stints[later].first_day }
  }
}

pub fn find_departures(take stints: List<Stint>) -> List<Departure> {
  claim earliest_first(result)
  claim are_real(result, old stints) and miss_nobody(result, old stints)

  stints.sort_by(stint => stint.first_day)

  one_for_each_day(personal_departures(stints))
}

fn personal_departures(stints: [Stint]) -> List<Departure> {
  proved require in_order(stints)
  claim are_real(result, stints) and miss_nobody(result, stints)

  var departures = List<Departure>(), last_days = Map<Name, DayNumber>()
  for at, stint in stints {
    invariant every person, last in last_days {
      any done in stints[..at] { done.person == person and done.last_day == last }
    }

    invariant every done in stints[..at] {
      last_days.get(done.person) is some(last) and done.last_day <= last
    }

    invariant every comeback in stints[..at] {
      every left: Int {
        every day: DayNumber {
          if stayed_away(comeback.person, left, day, stints) and comeback.first_day > left {
            shows_absence(departures, left, day)
          }
        }
      }
    }

    edit last_day = last_days.get_or_insert(stint.person, stint.last_day)
    away_until = stint.first_day - 1
    if away_until > last_day { departures.push(Departure { last_day, away_until }) }
    last_day = max(last_day, stint.last_day)
  }

  spec returns_found = departures
  for _, last_day in last_days {
    invariant every found in returns_found { departures.has(found) }
    invariant every other, last in last_days {
      _rest.has(other) or last >= end_of_time or shows_absence(departures, last, end_of_time)
    }

    if last_day < end_of_time {
      departures.push(Departure { last_day, away_until: end_of_time })
    }
  }

  departures
}

// Of those who left on the same day, keeps the one who stayed away longest.
fn one_for_each_day(take departures: List<Departure>) -> List<Departure> {
  claim earliest_first(result)
  claim every kept in result { (old departures).has(kept) }
  claim every each in old departures { shows_absence(result, each.last_day, each.away_until) }

  departures.sort_by(departure => (departure.last_day, -departure.away_until))
  departures.dedup_by(departure => departure.last_day)
  departures
}
