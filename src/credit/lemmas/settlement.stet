part of settlement

proof fn the_portions_settle(case: Case, portions: [Portion], primary: Primary) {
  require is_made_of(primary, portions)
  require every portion in portions {
    if portion.seat.role == case.role {
      case.are_the_unbeaten(portion.seat.contenders, portion.seat.days_gone)
    }
  }

  require every person: Text {
    every days_gone: Size {
      if case.is_unbeaten(person, days_gone) {
        any portion in portions {
          portion.seat.role == case.role and portion.seat.days_gone == days_gone
        }
      }
    }
  }

  claim settles(case, primary.awards, primary.disputes)
}

proof fn the_weights_are_the_claims(
  contests: [Contest],
  history: History,
  deal: Deal,
  role: Role,
  policy: Policy,
) {
  require history.has_customer(deal.customer) and contests.size == 3
  require every at, contest in contests {
    Int(contest.role) == at
      and is_consistent(contest)
      and seats_the_unbeaten(contest, case_of(history, deal, contest.role, policy))
  }

  claim weight_of(contests[Int(role)], policy) == case_of(history, deal, role, policy).weight()
  claim whole_weight(contests, policy) == claimed_weight(history, deal, policy)

  a_seat_is_a_claim(contests[0], case_of(history, deal, :territory_owner, policy))
  a_seat_is_a_claim(contests[1], case_of(history, deal, :account_manager, policy))
  a_seat_is_a_claim(contests[2], case_of(history, deal, :introducer, policy))
  three_weights_add_up(contests, policy)
}

proof fn a_seat_is_a_claim(contest: Contest, case: Case) {
  require is_consistent(contest) and seats_the_unbeaten(contest, case) and contest.role == case.role
  claim weight_of(contest, case.policy) == case.weight()

  if (contest.current else contest.departed.first()) is some(seat) {
    a_contender_has_a_claim(case, seat.contenders, seat.days_gone)
  } else {
    prove every person: Text {
      every days_gone: Size { not case.has_claim(person, days_gone) }
    } by {
      no_winner_means_no_claim(case, days_gone)
    }
  }
}

// The most recent claims can't all be beaten, so a leaver's loss never takes away a role's weight.
proof fn no_winner_means_no_claim(case: Case, days_gone: Size) {
  decreases days_gone
  require every person: Text {
    every days: Size { not case.is_unbeaten(person, days) }
  }

  claim every person: Text {
    every days in 0..=days_gone { not case.has_claim(person, days) }
  }

  if days_gone > 0 { no_winner_means_no_claim(case, days_gone - 1) }
}

proof fn one_of_the_latest_is_unbeaten(case: Case, days_gone: Size) {
  require every person: Text {
    every fewer in 0..days_gone { not case.has_claim(person, fewer) }
  }

  claim every person: Text {
    if case.has_claim(person, days_gone) {
      any winner: Text { case.is_unbeaten(winner, days_gone) }
    }
  }
}

proof fn a_contender_has_a_claim(case: Case, contenders: [Evidence], days_gone: Size) {
  require case.are_the_unbeaten(contenders, days_gone)
  claim any person: Text { case.has_best_claim(person, days_gone) }

  prove contenders.first() is some(first) and case.is_unbeaten(first.basis.person(), days_gone)
}

proof fn three_weights_add_up(contests: [Contest], policy: Policy) {
  require contests.size == 3
  claim whole_weight(contests, policy)
    == weight_of(contests[0], policy)
      + weight_of(contests[1], policy)
      + weight_of(contests[2], policy)
}
