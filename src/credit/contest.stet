// Weighs the surviving claims to one role against each other.

part lemmas/contest

import time { DayNumber }
import ./claims { Evidence, Reason, Rejection, Verdicts }
import ./departures { Departure, earliest_first, shows_absence, tie_left_on }
import ./fading { is_fading }
import ./history { History }
import ./holders { had_role, has_left }
import ./introductions { judge_introductions }
import ./meetings { met_recently, needs_meeting, recent_meeting }
import ./ownership { judge_accounts, judge_territory }
import ./policy { Policy, Role }
import ./records { Deal, Name }
import ./rules { Case, case_of, has_paid_claimant, has_recent_meeting, wins_or_ties }
import ./succession { are_the_departures, departures_from, show_who_lost }

// A place that earns credit. It has one winner, or several whom the evidence can't separate.
pub data Seat { role: Role, days_gone: Size, contenders: List<Evidence> }

pub spec fn left_together(seat: Seat) -> Bool {
  every contender in seat.contenders { contender.days_gone == seat.days_gone }
}

pub data Contest {
  role: Role,
  departed: List<Seat> = [],  // In the order in which they left.
  current: Seat? = none,
  rejected: List<Rejection> = [],
  departures: List<Departure> = [],  // The role's whole history, if any seat is a departed owner's.
}

pub spec fn is_consistent(contest: Contest) -> Bool {
  (if contest.current is some(held) {
    held.role == contest.role and held.days_gone == 0 and left_together(held)
  } else {
    true
  })
    and contest.departed.all(seat => seat.role == contest.role and left_together(seat))
    and earliest_first(contest.departures)
}

pub fn Contest.seats(self) -> List<Seat> {
  if @current is some(seat) { @departed + [seat] } else { @departed }
}

// Says that the seats and the departures agree on the last days of those who are still fading.
pub spec fn agrees_on_last_days(contest: Contest, close: DayNumber, policy: Policy) -> Bool {
  (every departure in contest.departures {
    if is_fading(departure, close, policy) { contest.has_seat(close - departure.last_day) }
  })
    and every seat in contest.departed {
      any departure in contest.departures {
        is_fading(departure, close, policy) and seat.days_gone == close - departure.last_day
      }
    }
}

pub fn Contest.departed_seat(self, days_gone: Size) -> Seat {
  proved require days_gone > 0 and @has_seat(days_gone)
  claim never panics
  claim @departed.has(result) and result.days_gone == days_gone

  @departed.first_where(seat => seat.days_gone == days_gone)
    else panic("every leaver who is still fading has a claim that survived")
}

// Says that each seat has just the unbeaten claimants, and that all of those have a seat.
pub spec fn seats_the_unbeaten(contest: Contest, case: Case) -> Bool {
  opaque
  contest.departed.all(
    seat => seat.days_gone > 0 and case.are_the_unbeaten(seat.contenders, seat.days_gone)
  )
    and (if contest.current is some(held) {
      held.role == case.role and case.are_the_unbeaten(held.contenders, 0)
    } else {
      true
    })
    and every person: Text {
      every days_gone: Size {
        if case.is_unbeaten(person, days_gone) { contest.has_seat(days_gone) }
      }
    }
}

pub spec fn Contest.has_seat(self, days_gone: Int) -> Bool {
  if days_gone == 0 {
    @current is not none
  } else {
    @departed.any(seat => seat.days_gone == days_gone)
  }
}

// Returns a contest for each role, in the roles' order.
pub fn hold_contests(history: History, deal: Deal, policy: Policy) -> List<Contest> {
  require history.has_customer(deal.customer)
  claim result.size == 3
  claim every at, contest in result {
    Int(contest.role) == at
      and is_consistent(contest)
      and agrees_on_last_days(contest, deal.closed.day_number(), policy)
      and seats_the_unbeaten(contest, case_of(history, deal, contest.role, policy))
  }

  claim if has_paid_claimant(history, deal, policy) {
    any contest in result {
      contest.current is not none and policy.weight(contest.role) > 0
    }
  }

  prove every role: Role {
    case = case_of(history, deal, role, policy)
    every person: Text {
      if case.has_best_claim(person, 0) {
        any winner: Text { case.is_unbeaten(winner, 0) }
      }
    }
  } by {
    one_of_the_latest_is_unbeaten(case_of(history, deal, role, policy), 0)
  }

  Role.all.map(role => hold_contest(history, deal, role, policy))
}

fn hold_contest(history: History, deal: Deal, role: Role, policy: Policy) -> Contest {
  require history.has_customer(deal.customer)
  spec case = case_of(history, deal, role, policy)
  claim result.role == role and is_consistent(result)
  claim result.departed.is_empty()
    or result.departures == departures_from(history, deal.customer, role, policy)
  claim seats_the_unbeaten(result, case)
  claim agrees_on_last_days(result, deal.closed.day_number(), policy)
  claim not result.departed.is_empty() or result.departures.is_empty()

  var contest = Contest { role }
  strongest = contest.best_claims(history, deal, policy)
  has_leavers = strongest.any(evidence => evidence.days_gone > 0)
  departures = if has_leavers {
    departures_from(history, deal.customer, role, policy)
  } else {
    List<Departure>()
  }

  groups = equal_claims(strongest)
  for at, equals in groups {
    invariant if contest.current is some(held) {
      held.role == role and case.are_the_unbeaten(held.contenders, 0)
    }

    invariant has_leavers or contest.departed.is_empty()
    invariant every done in groups[..at] {
      every person: Text {
        if case.is_unbeaten(person, done[0].days_gone) { contest.has_seat(done[0].days_gone) }
      }
    }

    seat = contest.seat_for(equals, departures, history, deal, policy) else continue
    if seat.days_gone == 0 { contest.current = seat } else { contest.departed.push(seat) }
  }

  contest.departed.reverse()
  if not contest.departed.is_empty() {
    contest.departures = departures
    proof last_days_agree(contest, case)
  }

  contest
}

// Returns each person's best claim, with the most recent owners' first.
fn Contest.best_claims(edit self, history: History, deal: Deal, policy: Policy) -> List<Evidence> {
  proved require history.has_customer(deal.customer)
  spec case = case_of(history, deal, old @role, policy)
  claim self == Contest { ..old self, rejected: @rejected }
  claim latest_first(result) and result.all_distinct(each => each.basis.person())
  claim every each in result { case.has_best_claim(each.basis.person(), each.days_gone) }
  claim every person: Text {
    every days_gone: Size {
      if case.has_best_claim(person, days_gone) {
        any each in result {
          each.basis.person() == person and each.days_gone == days_gone
        }
      }
    }
  }

  Verdicts { surviving, rejected } = judge(history, deal, @role, policy)
  @rejected = rejected
  @keep_strongest(surviving)
}

fn judge(history: History, deal: Deal, role: Role, policy: Policy) -> Verdicts {
  proved require history.has_customer(deal.customer)
  spec case = case_of(history, deal, role, policy)
  claim every each in result.surviving {
    if is_earliest(each, result.surviving) { case.has_claim(each.basis.person(), each.days_gone) }
  }

  claim every person: Text {
    every days_gone: Size {
      if case.has_claim(person, days_gone) {
        any each in result.surviving {
          is_earliest(each, result.surviving)
            and each.basis.person() == person
            and each.days_gone <= days_gone
        }
      }
    }
  }

  match role {
    :territory_owner => judge_territory(history, deal, policy)
    :account_manager => judge_accounts(history, deal, policy)
    :introducer => judge_introductions(history, deal, policy)
  }
}

// Says that no introduction among the survivors came before this claim.
spec fn is_earliest(evidence: Evidence, surviving: [Evidence]) -> Bool {
  every other in surviving {
    if other.basis is :introduction(theirs) {
      evidence.basis is :introduction(own)
        and own.registered.day_number() <= theirs.registered.day_number()
    }
  }
}

spec fn latest_first(claims: [Evidence]) -> Bool {
  every later in 0..claims.size {
    every earlier in 0..later { claims[earlier].days_gone <= claims[later].days_gone }
  }
}

// Keeps each person's best claim, and only the earliest introductions. The most recent owners come
// first.
fn Contest.keep_strongest(edit self, surviving: [Evidence]) -> List<Evidence> {
  claim self == Contest { ..old self, rejected: @rejected }
  claim latest_first(result) and result.all_distinct(each => each.basis.person())
  claim every each in result { surviving.has(each) and is_earliest(each, surviving) }
  claim every each in surviving {
    if is_earliest(each, surviving) { has_as_good(result, each) }
  }

  earliest = surviving.filter_map(evidence => evidence.basis.registered()).min()
  prove every each in surviving {
    (each.basis.registered() == earliest) == is_earliest(each, surviving)
  }

  var kept = List<Evidence>(), people = Set<Name>()
  sorted = surviving.sorted_by(each => each.days_gone)
  for at, evidence in sorted {
    invariant every each in kept {
      sorted[..at].has(each) and each.basis.registered() == earliest
    }

    invariant every each in kept { people.has(each.basis.person()) }
    invariant every person in people { kept.any(each => each.basis.person() == person) }
    invariant every done in sorted[..at] {
      if done.basis.registered() == earliest { has_as_good(kept, done) }
    }

    if evidence.basis.registered() != earliest {
      @reject(evidence, :earlier_introduction)
    } else if not people.add(evidence.basis.person()) {
      @reject(evidence, :already_claiming)
    } else {
      kept.push(evidence)
    }
  }

  kept
}

spec fn has_as_good(kept: [Evidence], evidence: Evidence) -> Bool {
  any each in kept {
    each.basis.person() == evidence.basis.person() and each.days_gone <= evidence.days_gone
  }
}

// Says that a group has all the claims with one number of days, and no others.
spec fn is_one_group(group: [Evidence], claims: [Evidence]) -> Bool {
  not group.is_empty()
    and group.all_distinct(each => each.basis.person())
    and group.all(each => claims.has(each) and each.days_gone == group[0].days_gone)
    and claims.all(each => each.days_gone != group[0].days_gone or group.has(each))
}

fn equal_claims(claims: [Evidence]) -> List<[Evidence]> {
  proved require latest_first(claims) and claims.all_distinct(each => each.basis.person())
  claim every group in result { is_one_group(group, claims) }
  claim every each in claims { result.any(group => group.has(each)) }

  proof runs_are_groups(claims)
  claims.chunks_by(evidence => evidence.days_gone)
}

// Returns none if they all left, and had lost on their last day.
fn Contest.seat_for(
  edit self,
  equals: [Evidence],
  departures: List<Departure>,
  history: History,
  deal: Deal,
  policy: Policy,
) -> Seat? {
  require not equals.is_empty()
  proved require history.has_customer(deal.customer)
  spec case = case_of(history, deal, old @role, policy)
  proved require equals.all_distinct(each => each.basis.person())
  proved require every each in equals { each.days_gone == equals[0].days_gone }
  proved require every person: Text {
    equals.any(each => each.basis.person() == person)
      == case.has_best_claim(person, equals[0].days_gone)
  }

  proved require equals[0].days_gone == 0
    or show_who_lost(departures, case.role, case.lineage, history, policy)
  claim self == Contest { ..old self, rejected: @rejected }
  claim if result is some(seat) {
    seat.role == @role
      and seat.days_gone == equals[0].days_gone
      and left_together(seat)
      and case.are_the_unbeaten(seat.contenders, seat.days_gone)
  } else {
    every person: Text { not case.is_unbeaten(person, equals[0].days_gone) }
  }

  days_gone = equals[0].days_gone
  day: DayNumber = deal.closed.day_number() - days_gone
  needed_meeting = if days_gone == 0 {
    needs_meeting(equals.size, () => has_anyone_met(equals, history, deal, policy))
  } else if tie_left_on(departures, day) is some(tie) {
    tie.needed_meeting
  } else {
    prove every person: Text { not case.is_unbeaten(person, days_gone) } by {
      a_fading_claim_is_a_leavers(case, person, days_gone)
    }

    for evidence in equals { @reject(evidence, :lost_on_last_day) }
    return none
  }

  prove every each in equals {
    case.is_unbeaten(each.basis.person(), days_gone)
      == (not needed_meeting or case.met_recently(each.basis.person(), days_gone))
  } by {
    if days_gone > 0 {
      a_fading_claim_is_a_leavers(case, each.basis.person(), days_gone)
    } else {
      prove every rival: Text { case.has_claim(rival, 0) == case.has_best_claim(rival, 0) }
    }
  }

  contenders = if needed_meeting {
    @break_tie(equals, day, history, deal, policy)
  } else {
    copy equals
  }

  if contenders.is_empty() { none } else { Seat { role: @role, days_gone, contenders } }
}

fn has_anyone_met(current: [Evidence], history: History, deal: Deal, policy: Policy) -> Bool {
  lineage = history.lineage(deal.customer)
  close = deal.closed.day_number()
  current.any(each => met_recently(each.basis.person(), close, lineage, history, policy))
}

// Having met the customer recently beats not having done so. More meetings don't beat fewer, since
// those who both worked on a deal have a real conflict, and meetings are easy to log.
fn Contest.break_tie(
  edit self,
  take equals: List<Evidence>,
  day: DayNumber,
  history: History,
  deal: Deal,
  policy: Policy,
) -> List<Evidence> {
  proved require history.has_customer(deal.customer)
  proved require equals.all_distinct(each => each.basis.person())
  claim self == Contest { ..old self, rejected: @rejected }
  claim result.all_distinct(each => each.basis.person())
  claim every winner in result {
    any rival in old equals {
      rival.days_gone == winner.days_gone and rival.basis == winner.basis
    }
  }

  claim every rival in old equals {
    result.any(winner => winner.basis.person() == rival.basis.person()) == has_recent_meeting(
      rival.basis.person(),
      day,
      history.lineage(deal.customer),
      history,
      policy,
    )
  }

  lineage = history.lineage(deal.customer)
  for at, edit evidence in equals {
    invariant every done in equals[..at] {
      (done.recent_meeting is not none)
        == has_recent_meeting(done.basis.person(), day, lineage, history, policy)
    }

    evidence.recent_meeting = recent_meeting(evidence.basis.person(), day, lineage, history, policy)
  }

  for evidence in equals {
    if evidence.recent_meeting is none {
      @reject(
        evidence,
        if evidence.days_gone == 0 { :no_recent_meeting } else { :lost_on_last_day },
      )
    }
  }

  equals.filter(evidence => evidence.recent_meeting is not none)
}

fn Contest.reject(edit self, evidence: Evidence, reason: Reason) {
  @rejected.push(Rejection { basis: evidence.basis, reason })
}
