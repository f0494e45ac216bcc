part of contest

proof fn one_of_the_latest_is_unbeaten(case: Case, days_gone: Size) {
  require every person: Text {
    every fewer in 0..days_gone { not case.has_claim(person, fewer) }
  }

  claim every person: Text {
    if case.has_claim(person, days_gone) {
      any winner: Text { case.is_unbeaten(winner, days_gone) }
    }
  }
}

// The seats and the departures are worked out apart, but each is proved against `had_role`.
proof fn last_days_agree(contest: Contest, case: Case) {
  require seats_the_unbeaten(contest, case)
  require are_the_departures(contest.departures, case.role, case.lineage, case.history, case.policy)

  spec close = case.deal.closed.day_number()
  claim agrees_on_last_days(contest, close, case.policy)

  prove every seat in contest.departed {
    seat.contenders.first() is some(first)
      and case.is_unbeaten(first.basis.person(), seat.days_gone)
  }

  prove every person: Text {
    every days_gone: Size {
      if days_gone > 0 {
        case.is_unbeaten(person, days_gone)
          == (days_gone < case.policy.fade_days
            and has_left(case.role, person, close - days_gone, close, case.lineage, case.history)
            and wins_or_ties(
              case.role,
              person,
              close - days_gone,
              case.lineage,
              case.history,
              case.policy,
            ))
      }
    }
  } by {
    a_fading_claim_is_a_leavers(case, person, days_gone)
  }

  prove every days_gone: Size {
    if days_gone > 0 {
      contest.has_seat(days_gone)
        == (days_gone < case.policy.fade_days
          and shows_absence(contest.departures, close - days_gone, close))
    }
  }
}

proof fn a_fading_claim_is_a_leavers(case: Case, person: Text, days_gone: Size) {
  require days_gone > 0

  spec close = case.close()
  claim case.has_best_claim(person, days_gone)
    == (days_gone < case.policy.fade_days
      and has_left(case.role, person, close - days_gone, close, case.lineage, case.history))
  claim case.is_unbeaten(person, days_gone)
    == (case.has_best_claim(person, days_gone)
      and wins_or_ties(
        case.role,
        person,
        close - days_gone,
        case.lineage,
        case.history,
        case.policy,
      ))
}

proof fn runs_are_groups(claims: [Evidence]) {
  decreases claims.size
  require latest_first(claims) and claims.all_distinct(each => each.basis.person())

  spec runs = claims.chunks_by(evidence => evidence.days_gone)
  claim every run in runs { is_one_group(run, claims) }

  if runs.first() is some(first) {
    rest = claims[first.size..]
    prove first == claims[..first.size]
    prove every each in first { each.days_gone == claims[0].days_gone }
    runs_are_groups(rest)
    prove every run in rest.chunks_by(evidence => evidence.days_gone) { is_one_group(run, claims) }
  }
}
