// The days on which people left a role that they had won or tied for.

import time { DayNumber }
import ./spells { Spell }

// Counts those who won or tied for a role on a day. A sole winner is a tie of one.
pub data Tie {
  people: Size,
  leavers: Size,                 // How many of them didn't have the role the next day.
  needed_meeting: Bool = false,  // Whether it took a recent meeting to win or tie.
}

// Stands for all who won or tied on the same last day, since they have one share between them.
pub data Departure {
  last_day: DayNumber,
  away_until: DayNumber,  // The last day before all of them had come back.
  tie: Tie,
}

// Returns the tie that people left after `last_day`, or none if nobody left who had won or tied.
pub fn tie_left_on(departures: [Departure], last_day: DayNumber) -> Tie? {
  departures.first_where(departure => departure.last_day == last_day)?.tie
}

pub spec fn earliest_first(departures: [Departure]) -> Bool {
  every later in 0..departures.size {
    every earlier in 0..later { departures[earlier].last_day < departures[later].last_day }
  }
}

// Says that someone who left after `last_day` was still away on `day`.
pub spec fn shows_absence(departures: [Departure], last_day: Int, day: Int) -> Bool {
  any departure in departures {
    departure.last_day == last_day and day <= departure.away_until
  }
}

// Of those who left on the same day, keeps the one who stayed away longest.
pub fn one_for_each_day(spells: [Spell], ties: Map<DayNumber, Tie>) -> List<Departure> {
  proved require every each in spells { ties.has(each.last_day) }
  claim earliest_first(result)
  claim every kept in result {
    spells.any(each => each.last_day == kept.last_day and each.away_until == kept.away_until)
  }

  claim every kept in result { ties.get(kept.last_day) == kept.tie }
  claim every each in spells { shows_absence(result, each.last_day, each.away_until) }

  var departures = spells.map(each => Departure {
    last_day: each.last_day,
    away_until: each.away_until,
    tie: ties[each.last_day],
  })

  departures.sort_by(departure => (departure.last_day, -departure.away_until))
  departures.dedup_by(departure => departure.last_day)
  departures
}
