// Fits the surviving claims into one deal's value.

import ./contest { Contest, Seat }
import ./policy { Policy }
import ./records { DealValue, Money, hundred_percent }

pub data Portion { seat: Seat, amount: Money }

pub data Division {
  portions: List<Portion>,
  unclaimed: Money,  // What's left when no role has a current claimant.
}

pub spec fn cents_in(portions: [Portion]) -> Int { portions.sum(portion => portion.amount.units) }

pub spec fn none_negative(portions: [Portion]) -> Bool {
  every portion in portions { portion.amount >= 0 }
}

pub fn divide(value: DealValue, contests: [Contest], policy: Policy) -> Division {
  claim cents_in(result.portions) + result.unclaimed.units == value.units
  claim result.unclaimed >= 0 and none_negative(result.portions)

  weights =
    contests.map(contest => if is_claimed(contest) { Int(policy.weight(contest.role)) } else { 0 })
  role_shares = value.split_by_weights(weights) else {
    seats = contests.flat_map(contest => contest.seats())
    return Division { portions: seats.map(seat => Portion { seat, amount: 0 }), unclaimed: value }
  }

  var current = List<Portion>(), departed = List<Portion>(), vacant: Money = 0
  for at, contest in contests {
    invariant cents_in(current) + cents_in(departed) + vacant.units
      == role_shares[..at].sum(share => share.units)
    invariant vacant >= 0 and none_negative(current) and none_negative(departed)

    // Each departed owner's share comes out of what would have been theirs if they had stayed.
    var left = role_shares[at]
    for seat in contest.departed {
      invariant cents_in(current) + cents_in(departed) + vacant.units + left.units
        == role_shares[..at + 1].sum(share => share.units)

      amount = fading_share(left, seat.days_gone, policy)
      departed.push(Portion { seat, amount })
      left -= amount
    }

    if contest.current is some(seat) {
      current.push(Portion { seat, amount: left })
    } else {
      vacant += left
    }
  }

  // What a missing successor would have had can't go back to the departed, or they'd never fade.
  unclaimed = share_out(vacant, edit current, policy)
  Division { portions: current + departed, unclaimed }
}

fn is_claimed(contest: Contest) -> Bool {
  contest.current is not none or not contest.departed.is_empty()
}

// Adds an amount to the portions by their roles' weights. Returns it instead if none can take it.
fn share_out(amount: Money, edit portions: List<Portion>, policy: Policy) -> Money {
  proved require amount >= 0 and none_negative(portions)
  claim cents_in(portions) + result.units == cents_in(old portions) + amount.units
  claim result >= 0 and none_negative(portions)

  weights = portions.map(portion => Int(policy.weight(portion.seat.role)))
  extras = amount.split_by_weights(weights) else return amount
  for at, extra in extras { portions[at].amount += extra }

  0
}

// Returns a departed owner's part of `share`, rounded down to the cent.
pub fn fading_share(share: Money, days_gone: Size, policy: Policy) -> Money {
  require share >= 0
  claim 0 <= result <= share
  claim if days_gone >= policy.fade_days { result == 0 }

  if days_gone >= policy.fade_days { return 0 }

  days_left = policy.fade_days - days_gone
  part = policy.departing_percent.units * days_left
  share.mul_div(part, hundred_percent.units * policy.fade_days, :floor) else never
}

pub proof fn a_fading_share_never_grows(share: Money, earlier: Size, later: Size, policy: Policy) {
  require share >= 0 and earlier <= later
  claim fading_share(share, later, policy) <= fading_share(share, earlier, policy)
}
