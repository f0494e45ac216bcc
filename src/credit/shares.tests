import ./departures { Departure, Tie }
import ./policy { Role }
import ./samples { day }
import ./stints { end_of_time }

// Makes a seat for each number of days gone, where 0 is the current holder's.
fn seats(role: Role, days: [Size]) -> Contest {
  all = days.map(days_gone => Seat { role, days_gone, contenders: [] })
  Contest {
    role,
    departed: all.filter(seat => seat.days_gone > 0),
    current: all.first_where(seat => seat.days_gone == 0),
    departures: days.filter(days_gone => days_gone > 0).map(days_gone => {
      Departure {
        last_day: day(-days_gone).day_number(),
        away_until: end_of_time,
        tie: Tie { people: 1, leavers: 1 },
      }
    }),
  }
}

// Gives the current holders' amounts, then the departed owners', and last what's unclaimed.
fn amounts(value: DealValue, contests: [Contest], plan: Policy = Policy {}) -> List<Money> {
  division = divide(value, day(0), contests, plan)
  division.portions.map(portion => portion.amount) + [division.unclaimed]
}

test "the roles that have a claim share the whole deal" {
  all = Role.all.map(role => seats(role, [0]))
  expect amounts(1000, all) == [500, 300, 200, 0]
  expect amounts(1000, [all[0], all[1], seats(:introducer, [])]) == [625, 375, 0]
  expect amounts(1000, [all[0], all[2]]) == [714.29, 285.71, 0]
  expect amounts(0.01, all) == [0.01, 0, 0, 0]
}

test "a departing owner's share fades, at the successor's expense alone" {
  manager = seats(:account_manager, [0])
  expect amounts(1440, [seats(:territory_owner, [1, 0]), manager]) == [455, 540, 445, 0]
  expect amounts(1440, [seats(:territory_owner, [45, 0]), manager]) == [675, 540, 225, 0]
  expect amounts(1440, [seats(:territory_owner, [89, 0]), manager]) == [895, 540, 5, 0]
}

test "several quick handovers still fit in the role's share" {
  // On their last days, the three leavers had 1,000.00, 550.00 and 352.50.
  expect amounts(1000, [seats(:territory_owner, [27, 18, 9, 0])]) == [271.38, 350, 220, 158.62, 0]
}

test "with no successor, the rest goes to the other roles, or else is unclaimed" {
  left = seats(:territory_owner, [45])
  expect amounts(1000, [left, seats(:account_manager, [0]), seats(:introducer, [0])])
    == [525, 350, 125, 0]
  expect amounts(1000, [left]) == [250, 750]
  expect amounts(1000, []) == [1000]
}

test "a role that the plan doesn't pay gets nothing, even alone" {
  expect amounts(1000, [seats(:introducer, [0])], Policy { introducer_weight: 0 }) == [0, 1000]
}

test "the largest value is divided under the largest plan" {
  most = u32.max_value()
  plan = Policy {
    territory_weight: most,
    account_weight: most,
    departing_percent: 100,
    fade_days: most,
  }

  value = Money.units(Int.max_value())
  expect amounts(value, [seats(:territory_owner, [2, 1]), seats(:account_manager, [1, 0])], plan)
      .sum()
    == value
}
