// Works out what departed owners keep of a role's share.

import time { DayNumber }
import ./departures { Departure, Tie, earliest_first }
import ./policy { Policy }
import ./records { Money, hundred_percent }

// The part of a role's share that was a leaver's on their last day. Nothing later changes it.
pub data Stake { departure: Departure, part: Money }

// Returns the stakes that are still fading on a day, with the earliest leaver's first.
pub fn stakes_on(
  day: DayNumber,
  role_share: Money,
  departures: [Departure],
  policy: Policy,
) -> List<Stake> {
  proved require role_share >= 0 and earliest_first(departures)
  claim every stake in result {
    stake.part >= 0
      and is_fading(stake.departure, day, policy)
      and stake.part.units == part_on(stake.departure.last_day, role_share, departures, policy)
  }

  // Nobody who is still fading is left out, and what the stakes leave is the owner's part.
  claim every stake in result { departures.has(stake.departure) }
  claim every departure in departures {
    if is_fading(departure, day, policy) { result.any(stake => stake.departure == departure) }
  }

  claim kept_by_stakes(result, day, policy)
    == role_share.units - part_on(day, role_share, departures, policy)
  claim kept_by_stakes(result, day, policy) <= role_share.units

  // Each leaver's part is fixed in turn, from the stakes that were fading on their last day.
  var stakes = List<Stake>()
  for at, departure in departures {
    invariant every stake in stakes {
      stake.part >= 0
        and stake.part.units == part_on(stake.departure.last_day, role_share, departures, policy)
    }

    invariant every stake in stakes {
      at > 0 and stake.departure.last_day <= departures[at - 1].last_day
    }

    invariant every stake in stakes { departures.has(stake.departure) }
    invariant every done in departures[..at] {
      if is_fading(done, day, policy) { stakes.any(stake => stake.departure == done) }
    }

    invariant at == 0 or departures[at - 1].last_day < day
    invariant kept_by_stakes(stakes, day, policy) <= role_share.units
    invariant every later: DayNumber {
      if at == 0 or departures[at - 1].last_day < later {
        kept_by_stakes(stakes, later, policy)
          == role_share.units - part_on(later, role_share, departures[..at], policy)
      }
    }

    last_day = departure.last_day
    if last_day >= day {
      proof later_departures_change_nothing(day, at, role_share, departures, policy)
      break
    }

    drop_lapsed(edit stakes, last_day, policy)
    part = role_share - stakes.sum(stake => stake.share_on(last_day, policy))
    prove part.units == role_share.units - kept_by_stakes(stakes, last_day, policy)
    prove part.units == part_on(last_day, role_share, departures[..at], policy)
    proof later_departures_change_nothing(last_day, at, role_share, departures, policy)
    proof the_shares_fit(last_day, role_share, departures[..at], policy)
    proof the_shares_fit(day, role_share, departures[..at + 1], policy)
    stakes.push(Stake { departure, part })
  }

  drop_lapsed(edit stakes, day, policy)
  stakes
}

fn drop_lapsed(edit stakes: List<Stake>, day: DayNumber, policy: Policy) {
  proved require every stake in stakes { stake.departure.last_day < day }
  claim every stake in stakes {
    (old stakes).has(stake) and is_fading(stake.departure, day, policy)
  }

  claim every stake in old stakes {
    if is_fading(stake.departure, day, policy) { stakes.has(stake) }
  }

  claim every later: DayNumber {
    if later >= day {
      kept_by_stakes(stakes, later, policy) == kept_by_stakes(old stakes, later, policy)
    }
  }

  stakes.retain(stake => is_fading(stake.departure, day, policy))
}

pub fn is_fading(departure: Departure, day: DayNumber, policy: Policy) -> Bool {
  departure.last_day < day <= departure.away_until and day - departure.last_day < policy.fade_days
}

pub fn Stake.share_on(self, day: DayNumber, policy: Policy) -> Money {
  fading_share(@part, @departure.tie, day - @departure.last_day, policy)
}

// Returns the leavers' part of `share`, rounded down to the cent. It starts at the lesser of the
// plan's percent and their fraction of the tie.
pub fn fading_share(share: Money, tie: Tie, days_gone: Size, policy: Policy) -> Money {
  require share >= 0
  claim 0 <= result <= share
  claim result.units == faded(share.units, tie, days_gone, policy)
  claim if days_gone >= policy.fade_days { result == 0 }

  if days_gone >= policy.fade_days { return 0 }

  percent = policy.departing_percent.units
  (part, whole) = if tie.leavers * hundred_percent.units < percent * tie.people {
    (tie.leavers, tie.people)
  } else {
    (percent, hundred_percent.units)
  }

  days_left = policy.fade_days - days_gone
  share.mul_div(part * days_left, whole * policy.fade_days, :floor) else never
}

// The fading share, in cents, of those whose last day was `days_gone` before the close.
pub spec fn due_to_leavers(
  close: Int,
  days_gone: Int,
  role_share: Money,
  departures: [Departure],
  policy: Policy,
) -> Int {
  last_day = close - days_gone
  departure = departure_on(last_day, departures) else return 0
  faded(part_on(last_day, role_share, departures, policy), departure.tie, days_gone, policy)
}

pub spec fn departure_on(last_day: Int, departures: [Departure]) -> Departure? {
  departures.first_where(departure => departure.last_day == last_day)
}

// The owner's part of a role's share on a day, in cents. It's that share, less each leaver's fading
// share of what was their own part on their last day.
pub spec fn part_on(day: Int, role_share: Money, departures: [Departure], policy: Policy) -> Int {
  claim if role_share == 0 { result == 0 }

  latest = departures.last() else return role_share.units
  earlier = departures[..departures.size - 1]
  theirs = part_on(latest.last_day, role_share, earlier, policy)
  part_on(day, role_share, earlier, policy) - kept(theirs, latest, day, policy)
}

pub spec fn faded(cents: Int, tie: Tie, days_gone: Int, policy: Policy) -> Int {
  if days_gone < 0 or days_gone >= policy.fade_days { return 0 }
  days_left = policy.fade_days - days_gone
  if tie.leavers * 10_000 < policy.departing_percent.units * tie.people {
    cents * (tie.leavers * days_left) / (tie.people * policy.fade_days)
  } else {
    cents * (policy.departing_percent.units * days_left) / (10_000 * policy.fade_days)
  }
}

spec fn kept(cents: Int, departure: Departure, day: Int, policy: Policy) -> Int {
  is_away = departure.last_day < day <= departure.away_until
  if is_away {
    faded(cents, departure.tie, day - departure.last_day, policy)
  } else {
    0
  }
}

pub spec fn kept_by_stakes(stakes: [Stake], day: Int, policy: Policy) -> Int {
  stakes.sum(stake => kept(stake.part.units, stake.departure, day, policy))
}

pub proof fn fading_only_shrinks(cents: Int, tie: Tie, earlier: Int, later: Int, policy: Policy) {
  require cents >= 0 and 0 <= earlier <= later
  claim 0 <= faded(cents, tie, later, policy) <= faded(cents, tie, earlier, policy) <= cents
}

pub proof fn fading_stays_within_the_fraction(
  cents: Int,
  tied_for: Int,
  tie: Tie,
  days_gone: Int,
  policy: Policy,
) {
  require 0 <= cents <= tied_for
  claim faded(cents, tie, days_gone, policy) * tie.people <= tied_for * tie.leavers

  // It's within the fraction at the start, and only shrinks from there.
  prove faded(cents, tie, 0, policy) * tie.people <= cents * tie.leavers
}

proof fn later_departures_change_nothing(
  day: Int,
  at: Int,
  role_share: Money,
  departures: [Departure],
  policy: Policy,
) {
  require 0 <= at < departures.size and earliest_first(departures)
  require day <= departures[at].last_day
  claim part_on(day, role_share, departures, policy)
    == part_on(day, role_share, departures[..at], policy)

  if at < departures.size - 1 {
    later_departures_change_nothing(day, at, role_share, departures[..departures.size - 1], policy)
  }
}

pub proof fn the_shares_fit(day: Int, role_share: Money, departures: [Departure], policy: Policy) {
  require role_share >= 0 and earliest_first(departures)
  claim part_on(day, role_share, departures, policy) >= 0

  if departures.last() is some(latest) and latest.last_day >= day {
    the_shares_fit(day, role_share, departures[..departures.size - 1], policy)
  } else {
    the_successors_part_only_grows(day, day, role_share, departures, policy)
  }
}

proof fn the_successors_part_only_grows(
  day: Int,
  later: Int,
  role_share: Money,
  departures: [Departure],
  policy: Policy,
) {
  require role_share >= 0 and earliest_first(departures) and day <= later
  require every departure in departures { departure.last_day < day }
  claim 0
    <= part_on(day, role_share, departures, policy)
    <= part_on(later, role_share, departures, policy)

  if departures.last() is some(latest) {
    earlier = departures[..departures.size - 1]
    the_successors_part_only_grows(latest.last_day, day, role_share, earlier, policy)
    the_successors_part_only_grows(day, later, role_share, earlier, policy)
    theirs = part_on(latest.last_day, role_share, earlier, policy)

    // The latest leaver keeps at most what the earlier ones left them, and less with each day.
    fading_only_shrinks(theirs, latest.tie, day - latest.last_day, later - latest.last_day, policy)
  }
}

pub proof fn leavers_only_take_away(
  day: Int,
  role_share: Money,
  departures: [Departure],
  policy: Policy,
) {
  require role_share >= 0 and earliest_first(departures)
  claim part_on(day, role_share, departures, policy) <= role_share.units

  if departures.last() is some(latest) {
    earlier = departures[..departures.size - 1]
    leavers_only_take_away(day, role_share, earlier, policy)
    the_shares_fit(latest.last_day, role_share, earlier, policy)
  }
}
