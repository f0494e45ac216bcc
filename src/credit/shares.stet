// Fits the surviving claims into one deal's value.

import time { Date, DayNumber }
import ./contest { Contest, Seat, agrees_on_last_days, is_consistent, left_together }
import ./fading { due_to_leavers, kept_by_stakes, part_on, stakes_on }
import ./policy { Policy }
import ./records { DealValue, Money }

pub data Portion { seat: Seat, amount: Money }

pub data Division {
  portions: List<Portion>,
  unclaimed: Money,  // What's left when no role has a current claimant.
}

pub spec fn cents_in(portions: [Portion]) -> Int { portions.sum(portion => portion.amount.units) }

pub spec fn none_negative(portions: [Portion]) -> Bool {
  every portion in portions { portion.amount >= 0 }
}

// A departed owner's portion is exactly their fading share, and a current claimant's is at least
// what the fading shares leave of their role's.
spec fn follows_the_rule(
  portion: Portion,
  value: DealValue,
  closed: Date,
  contests: [Contest],
  policy: Policy,
) -> Bool {
  seat = portion.seat
  if not left_together(seat) { return false }
  if seat.days_gone == 0 {
    return any at, contest in contests {
      share = role_share_at(at, value, contests, policy)
      contest.role == seat.role
        and portion.amount.units >= part_on(closed.day_number(), share, contest.departures, policy)
    }
  }

  any at, contest in contests {
    share = role_share_at(at, value, contests, policy)
    due = due_to_leavers(closed.day_number(), seat.days_gone, share, contest.departures, policy)
    contest.role == seat.role and not contest.departed.is_empty() and portion.amount.units == due
  }
}

pub spec fn is_paid(seat: Seat, portions: [Portion]) -> Bool {
  any portion in portions {
    portion.seat.role == seat.role and portion.seat.days_gone == seat.days_gone
  }
}

pub spec fn is_seated(seat: Seat, contests: [Contest]) -> Bool {
  any contest in contests { contest.current == seat or contest.departed.has(seat) }
}

pub fn divide(value: DealValue, closed: Date, contests: [Contest], policy: Policy) -> Division {
  proved require every contest in contests {
    is_consistent(contest) and agrees_on_last_days(contest, closed.day_number(), policy)
  }

  claim cents_in(result.portions) + result.unclaimed.units == value.units
  claim result.unclaimed >= 0 and none_negative(result.portions)
  claim every portion in result.portions {
    follows_the_rule(portion, value, closed, contests, policy)
  }

  // Nothing is left over while a role that the plan pays has a current claimant.
  claim every contest in contests {
    if contest.current is not none and policy.weight(contest.role) > 0 { result.unclaimed == 0 }
  }

  // Every seat has a portion, and every portion is a seat's.
  claim every contest in contests {
    every seat in contest.departed { is_paid(seat, result.portions) }
  }

  claim every contest in contests {
    if contest.current is some(seat) { is_paid(seat, result.portions) }
  }

  claim every portion in result.portions { is_seated(portion.seat, contests) }

  role_shares = split_among_roles(value, contests, policy) else {
    seats = contests.flat_map(contest => contest.seats())
    return Division { portions: seats.map(seat => Portion { seat, amount: 0 }), unclaimed: value }
  }

  close = closed.day_number()
  var current = List<Portion>(), departed = List<Portion>(), vacant: Money = 0
  for at, contest in contests {
    invariant cents_in(current) + cents_in(departed) + vacant.units
      == role_shares[..at].sum(share => share.units)

    invariant every portion in current {
      portion.seat.days_gone == 0 and left_together(portion.seat)
    }

    invariant vacant >= 0 and none_negative(current) and none_negative(departed)
    invariant every portion in departed {
      follows_the_rule(portion, value, closed, contests, policy)
    }

    invariant every portion in current {
      follows_the_rule(portion, value, closed, contests, policy)
    }

    invariant every portion in departed { is_seated(portion.seat, contests) }
    invariant every portion in current { is_seated(portion.seat, contests) }
    invariant every done in contests[..at] {
      every seat in done.departed { is_paid(seat, departed) }
    }

    invariant every done in contests[..at] {
      if done.current is some(seat) { is_paid(seat, current) }
    }

    fading = fading_portions(contest, role_shares[at], close, policy)
    left = role_shares[at] - fading.sum(portion => portion.amount)
    departed += fading
    if contest.current is some(seat) {
      current.push(Portion { seat, amount: left })
    } else {
      vacant += left
    }
  }

  // What a missing successor would have had can't go back to the departed, or they'd never fade.
  unclaimed = share_out(vacant, edit current, policy)
  Division { portions: current + departed, unclaimed }
}

fn fading_portions(
  contest: Contest,
  role_share: Money,
  close: DayNumber,
  policy: Policy,
) -> List<Portion> {
  proved require role_share >= 0
    and is_consistent(contest)
    and agrees_on_last_days(contest, close, policy)
  claim none_negative(result) and cents_in(result) <= role_share.units
  claim cents_in(result)
    == role_share.units - part_on(close, role_share, contest.departures, policy)
  claim every seat in contest.departed { is_paid(seat, result) }
  claim every portion in result {
    contest.departed.has(portion.seat)
      and portion.seat.days_gone > 0
      and portion.amount.units
        == due_to_leavers(close, portion.seat.days_gone, role_share, contest.departures, policy)
  }

  var portions = List<Portion>()
  stakes = stakes_on(close, role_share, contest.departures, policy)
  for at, stake in stakes {
    invariant none_negative(portions)
      and cents_in(portions) == kept_by_stakes(stakes[..at], close, policy)
    invariant every done in stakes[..at] {
      portions.any(portion => portion.seat.days_gone == close - done.departure.last_day)
    }

    invariant every portion in portions {
      contest.departed.has(portion.seat)
        and portion.seat.days_gone > 0
        and portion.amount.units
          == due_to_leavers(close, portion.seat.days_gone, role_share, contest.departures, policy)
    }

    seat = contest.departed_seat(close - stake.departure.last_day)
    portions.push(Portion { seat, amount: stake.share_on(close, policy) })
  }

  portions
}

// Returns a share for each contest, or none if no role that the plan pays has a claim.
fn split_among_roles(value: DealValue, contests: [Contest], policy: Policy) -> List<Money>? {
  value.split_by_weights(contests.map(contest => weight_of(contest, policy)))
}

pub fn role_share_at(at: Int, value: DealValue, contests: [Contest], policy: Policy) -> Money {
  require 0 <= at < contests.size
  claim never panics
  claim terminates

  spec whole = whole_weight(contests, policy)
  claim is_in_proportion(result, value, weight_of(contests[at], policy), whole)

  role_shares = split_among_roles(value, contests, policy) else return 0
  role_shares[at]
}

pub fn weight_of(contest: Contest, policy: Policy) -> Int {
  is_claimed = contest.current is not none or not contest.departed.is_empty()
  if is_claimed { policy.weight(contest.role) } else { 0 }
}

pub spec fn whole_weight(contests: [Contest], policy: Policy) -> Int {
  contests.sum(contest => weight_of(contest, policy))
}

// Says that a share is less than a cent from its exact part of the value.
pub spec fn is_in_proportion(share: Money, value: Money, weight: Int, whole: Int) -> Bool {
  opaque
  if whole == 0 { share == 0 } else { -whole < share.units * whole - value.units * weight < whole }
}

// Adds an amount to the portions by their roles' weights. Returns it instead if none can take it.
fn share_out(amount: Money, edit portions: List<Portion>, policy: Policy) -> Money {
  proved require amount >= 0 and none_negative(portions)
  claim cents_in(portions) + result.units == cents_in(old portions) + amount.units
  claim result >= 0 and none_negative(portions)
  claim result == 0 or portions.all(portion => policy.weight(portion.seat.role) == 0)
  claim portions.size == (old portions).size
  claim every at, portion in portions {
    portion.seat == (old portions)[at].seat and portion.amount >= (old portions)[at].amount
  }

  weights = portions.map(portion => Int(policy.weight(portion.seat.role)))
  extras = amount.split_by_weights(weights) else return amount
  for at, extra in extras { portions[at].amount += extra }

  0
}
