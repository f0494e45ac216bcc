// Fits the surviving claims into one deal's value.

import time { Date }
import ./contest { Contest, Seat, is_consistent, left_together }
import ./fading { due_to_leavers, kept_by_stakes, stakes_on }
import ./policy { Policy }
import ./records { DealValue, Money }

pub data Portion { seat: Seat, amount: Money }

pub data Division {
  portions: List<Portion>,
  unclaimed: Money,  // What's left when no role has a current claimant.
}

pub spec fn cents_in(portions: [Portion]) -> Int { portions.sum(portion => portion.amount.units) }

pub spec fn none_negative(portions: [Portion]) -> Bool {
  every portion in portions { portion.amount >= 0 }
}

// If the seat is a departed owner's, the portion is exactly their fading share.
spec fn fades_by_the_rule(
  portion: Portion,
  value: DealValue,
  closed: Date,
  contests: [Contest],
  policy: Policy,
) -> Bool {
  seat = portion.seat
  if not left_together(seat) { return false }
  if seat.days_gone == 0 { return true }

  any at, contest in contests {
    share = role_share_at(at, value, contests, policy)
    due = due_to_leavers(closed.day_number(), seat.days_gone, share, contest.departures, policy)
    contest.role == seat.role and not contest.departed.is_empty() and portion.amount.units == due
  }
}

pub fn divide(value: DealValue, closed: Date, contests: [Contest], policy: Policy) -> Division {
  proved require every contest in contests { is_consistent(contest) }
  claim cents_in(result.portions) + result.unclaimed.units == value.units
  claim result.unclaimed >= 0 and none_negative(result.portions)
  claim every portion in result.portions {
    fades_by_the_rule(portion, value, closed, contests, policy)
  }

  role_shares = split_among_roles(value, contests, policy) else {
    seats = contests.flat_map(contest => contest.seats())
    return Division { portions: seats.map(seat => Portion { seat, amount: 0 }), unclaimed: value }
  }

  close = closed.day_number()
  var current = List<Portion>(), departed = List<Portion>(), vacant: Money = 0
  for at, contest in contests {
    invariant cents_in(current) + cents_in(departed) + vacant.units
      == role_shares[..at].sum(share => share.units)

    invariant every portion in current {
      portion.seat.days_gone == 0 and left_together(portion.seat)
    }

    invariant vacant >= 0 and none_negative(current) and none_negative(departed)

    var left = role_shares[at]
    stakes = stakes_on(close, role_shares[at], contest.departures, policy)
    for done, stake in stakes {
      invariant every portion in departed {
        fades_by_the_rule(portion, value, closed, contests, policy)
      }

      invariant left.units == role_shares[at].units - kept_by_stakes(stakes[..done], close, policy)
      invariant cents_in(current) + cents_in(departed) + vacant.units + left.units
        == role_shares[..at + 1].sum(share => share.units)

      seat = contest.departed_seat(close - stake.departure.last_day)
      amount = stake.share_on(close, policy)
      departed.push(Portion { seat, amount })
      left -= amount
    }

    if contest.current is some(seat) {
      current.push(Portion { seat, amount: left })
    } else {
      vacant += left
    }
  }

  // What a missing successor would have had can't go back to the departed, or they'd never fade.
  unclaimed = share_out(vacant, edit current, policy)
  Division { portions: current + departed, unclaimed }
}

// Returns a share for each contest, or none if no role that the plan pays has a claim.
fn split_among_roles(value: DealValue, contests: [Contest], policy: Policy) -> List<Money>? {
  weights =
    contests.map(contest => if is_claimed(contest) { Int(policy.weight(contest.role)) } else { 0 })
  value.split_by_weights(weights)
}

pub fn role_share_at(at: Int, value: DealValue, contests: [Contest], policy: Policy) -> Money {
  role_shares = split_among_roles(value, contests, policy) else return 0
  role_shares[at]
}

fn is_claimed(contest: Contest) -> Bool {
  contest.current is not none or not contest.departed.is_empty()
}

// Adds an amount to the portions by their roles' weights. Returns it instead if none can take it.
fn share_out(amount: Money, edit portions: List<Portion>, policy: Policy) -> Money {
  proved require amount >= 0 and none_negative(portions)
  claim cents_in(portions) + result.units == cents_in(old portions) + amount.units
  claim result >= 0 and none_negative(portions)
  claim portions.size == (old portions).size
  claim every at, portion in portions { portion.seat == (old portions)[at].seat }

  weights = portions.map(portion => Int(policy.weight(portion.seat.role)))
  extras = amount.split_by_weights(weights) else return amount
  for at, extra in extras { portions[at].amount += extra }

  0
}
