// Finds the days on which people left a role, and how long they stayed away.

import time { Date, DayNumber }
import ./records { Name }

// No deal can close after this day.
pub const end_of_time: DayNumber = Date { year: 9999, month: 12, day: 31 }.day_number()

// A stretch of days, including both ends, on each of which a person had the buyer.
pub data Stint { person: Name, first_day: DayNumber, last_day: DayNumber }

// Stands for everyone who left after the same last day, since they have one share between them.
pub data Departure {
  last_day: DayNumber,
  away_until: DayNumber,  // The last day before all of them had come back.
}

pub spec fn earliest_first(departures: [Departure]) -> Bool {
  every later in 0..departures.size {
    every earlier in 0..later { departures[earlier].last_day < departures[later].last_day }
  }
}

pub fn find_departures(take stints: List<Stint>) -> List<Departure> {
  claim earliest_first(result)

  stints.sort_by(stint => stint.first_day)

  var departures = List<Departure>(), last_days = Map<Name, DayNumber>()
  for stint in stints {
    edit last_day = last_days.get_or_insert(stint.person, stint.last_day)
    away_until = stint.first_day - 1
    if away_until > last_day { departures.push(Departure { last_day, away_until }) }
    last_day = max(last_day, stint.last_day)
  }

  for _, last_day in last_days {
    if last_day < end_of_time {
      departures.push(Departure { last_day, away_until: end_of_time })
    }
  }

  departures.sort_by(departure => (departure.last_day, -departure.away_until))
  departures.dedup_by(departure => departure.last_day)
  departures
}
