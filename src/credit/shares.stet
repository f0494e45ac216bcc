// Fits the surviving claims into one deal's value.

import time { Date }
import ./contest { Contest, Seat }
import ./departures { earliest_first }
import ./fading { kept_by_stakes, stakes_on }
import ./policy { Policy }
import ./records { DealValue, Money }

pub data Portion { seat: Seat, amount: Money }

pub data Division {
  portions: List<Portion>,
  unclaimed: Money,  // What's left when no role has a current claimant.
}

pub spec fn cents_in(portions: [Portion]) -> Int { portions.sum(portion => portion.amount.units) }

pub spec fn none_negative(portions: [Portion]) -> Bool {
  every portion in portions { portion.amount >= 0 }
}

pub fn divide(value: DealValue, closed: Date, contests: [Contest], policy: Policy) -> Division {
  proved require every contest in contests { earliest_first(contest.departures) }
  claim cents_in(result.portions) + result.unclaimed.units == value.units
  claim result.unclaimed >= 0 and none_negative(result.portions)

  weights =
    contests.map(contest => if is_claimed(contest) { Int(policy.weight(contest.role)) } else { 0 })
  role_shares = value.split_by_weights(weights) else {
    seats = contests.flat_map(contest => contest.seats())
    return Division { portions: seats.map(seat => Portion { seat, amount: 0 }), unclaimed: value }
  }

  close = closed.day_number()
  var current = List<Portion>(), departed = List<Portion>(), vacant: Money = 0
  for at, contest in contests {
    invariant cents_in(current) + cents_in(departed) + vacant.units
      == role_shares[..at].sum(share => share.units)
    invariant vacant >= 0 and none_negative(current) and none_negative(departed)

    var left = role_shares[at]
    stakes = stakes_on(close, role_shares[at], contest.departures, policy)
    for done, stake in stakes {
      invariant left.units == role_shares[at].units - kept_by_stakes(stakes[..done], close, policy)
      invariant cents_in(current) + cents_in(departed) + vacant.units + left.units
        == role_shares[..at + 1].sum(share => share.units)

      seat = contest.departed_seat(close - stake.departure.last_day)
      amount = stake.share_on(close, policy)
      departed.push(Portion { seat, amount })
      left -= amount
    }

    if contest.current is some(seat) {
      current.push(Portion { seat, amount: left })
    } else {
      vacant += left
    }
  }

  // What a missing successor would have had can't go back to the departed, or they'd never fade.
  unclaimed = share_out(vacant, edit current, policy)
  Division { portions: current + departed, unclaimed }
}

fn is_claimed(contest: Contest) -> Bool {
  contest.current is not none or not contest.departed.is_empty()
}

// Adds an amount to the portions by their roles' weights. Returns it instead if none can take it.
fn share_out(amount: Money, edit portions: List<Portion>, policy: Policy) -> Money {
  proved require amount >= 0 and none_negative(portions)
  claim cents_in(portions) + result.units == cents_in(old portions) + amount.units
  claim result >= 0 and none_negative(portions)

  weights = portions.map(portion => Int(policy.weight(portion.seat.role)))
  extras = amount.split_by_weights(weights) else return amount
  for at, extra in extras { portions[at].amount += extra }

  0
}
