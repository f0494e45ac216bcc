// Weighs the surviving claims to one role against each other.

import time { days_between }
import ./history { History }
import ./claims { Evidence, Reason, Rejection, Verdicts }
import ./departures { Departure, earliest_first }
import ./introductions { judge_introductions }
import ./ownership { departures_from, judge_accounts, judge_territory }
import ./policy { Policy, Role }
import ./records { Deal, Meeting, Name }

// A place that earns credit. It has one winner, or several whom the evidence can't separate.
pub data Seat { role: Role, days_gone: Size, contenders: List<Evidence> }

pub spec fn left_together(seat: Seat) -> Bool {
  every contender in seat.contenders { contender.days_gone == seat.days_gone }
}

pub data Contest {
  role: Role,
  departed: List<Seat> = [],  // In the order in which they left.
  current: Seat? = none,
  rejected: List<Rejection> = [],
  departures: List<Departure> = [],  // The role's whole history, if any seat is a departed owner's.
}

pub spec fn is_consistent(contest: Contest) -> Bool {
  (if contest.current is some(held) { held.days_gone == 0 and left_together(held) } else { true })
    and contest.departed.all(seat => seat.role == contest.role and left_together(seat))
    and earliest_first(contest.departures)
}

pub fn Contest.seats(self) -> List<Seat> {
  if @current is some(seat) { @departed + [seat] } else { @departed }
}

pub fn Contest.departed_seat(self, days_gone: Size) -> Seat {
  @departed.first_where(seat => seat.days_gone == days_gone)
    else panic("every leaver who is still fading has a claim that survived")
}

pub fn hold_contest(history: History, deal: Deal, role: Role, policy: Policy) -> Contest {
  claim result.role == role and is_consistent(result)
  claim result.departed.is_empty()
    or result.departures == departures_from(history, deal.customer, role)

  Verdicts { surviving, rejected } = match role {
    :territory_owner => judge_territory(history, deal, policy)
    :account_manager => judge_accounts(history, deal, policy)
    :introducer => judge_introductions(history, deal, policy)
  }

  var contest = Contest { role, rejected }
  strongest = contest.keep_strongest(surviving)
  for equals in strongest.chunks_by(evidence => evidence.days_gone) {
    invariant contest.role == role and is_consistent(contest)

    contenders = contest.break_tie(equals, person => recent_meeting(history, deal, person, policy))
    seat = Seat { role, days_gone: equals[0].days_gone, contenders }
    if seat.days_gone == 0 { contest.current = seat } else { contest.departed.push(seat) }
  }

  contest.departed.reverse()
  if not contest.departed.is_empty() {
    contest.departures = departures_from(history, deal.customer, role)
  }

  contest
}

// Keeps each person's best claim, and only the earliest introductions. The most recent owners come
// first.
fn Contest.keep_strongest(edit self, surviving: [Evidence]) -> List<Evidence> {
  earliest = surviving.filter_map(evidence => evidence.basis.registered()).min()
  var kept = List<Evidence>(), people = Set<Name>()
  for evidence in surviving.sorted_by(each => each.days_gone) {
    if evidence.basis.registered() != earliest {
      @reject(evidence, :earlier_introduction)
    } else if not people.add(evidence.basis.person()) {
      @reject(evidence, :already_claiming)
    } else {
      kept.push(evidence)
    }
  }

  kept
}

// Having met the customer recently beats not having done so. More meetings don't beat fewer, since
// those who both worked on a deal have a real conflict, and meetings are easy to log.
fn Contest.break_tie(
  edit self,
  take equals: List<Evidence>,
  find_meeting: fn(Name) -> Meeting?,
) -> List<Evidence> {
  claim every winner in result {
    any rival in old equals { rival.days_gone == winner.days_gone }
  }

  if equals.size == 1 { return equals }

  for edit evidence in equals {
    evidence.recent_meeting = find_meeting(evidence.basis.person())
  }

  if equals.all(evidence => evidence.recent_meeting is none) { return equals }

  for evidence in equals {
    if evidence.recent_meeting is none { @reject(evidence, :no_recent_meeting) }
  }

  equals.filter(evidence => evidence.recent_meeting is not none)
}

fn Contest.reject(edit self, evidence: Evidence, reason: Reason) {
  @rejected.push(Rejection { basis: evidence.basis, reason })
}

fn recent_meeting(history: History, deal: Deal, person: Name, policy: Policy) -> Meeting? {
  meetings = history.companies(deal).filter_map(company => {
    meeting = try history.last_meeting(person, company.name, until: deal.closed)
    is_recent = days_between(meeting.date, deal.closed) <= policy.recent_days
    if is_recent and company.had_buyer(meeting.date) { meeting } else { none }
  })

  meetings.max_by(meeting => meeting.date)
}
