// Decides which of a deal's rulings apply to its disputes.

part lemmas/rulings

import time { Date }
import ./awards { Dispute }
import ./hierarchy { Hierarchy }
import ./policy { Role }
import ./records { Name, RulingRow, are_whole_rulings, is_whole }

pub type Ruling {
  pub readonly id: Name,
  pub readonly deal: Name,
  pub readonly role: Role?,
  pub readonly decided_by: Name?,
  pub readonly decided: Date,
  pub readonly rows: List<RulingRow>,  // In order of name, which is who gets a spare cent first.
}
  claim is_whole(@rows)
  claim every at in 1..@rows.size { @rows[at - 1].person < @rows[at].person }
  claim every row in @rows {
    row.id == @id
      and row.deal == @deal
      and row.role == @role
      and row.decided_by == @decided_by
      and row.decided == @decided
  }

fn Ruling.new(take rows: List<RulingRow>) -> Ruling {
  proved require is_whole(rows)
  claim is_permutation(result.rows, old rows) and result.id == (old rows)[0].id

  rows.sort_by(row => row.person[..])
  RulingRow { id, deal, role, decided_by, decided, .. } = rows[0]
  Ruling { id, deal, role, decided_by, decided, rows }
}

// Says that a ruling has just those of the rows that have its id.
pub spec fn Ruling.is_made_of(self, rows: [RulingRow]) -> Bool {
  is_permutation(@rows, rows.filter(row => row.id == @id))
}

// Puts together the rows that share an id, and returns the rulings in order of id.
internal fn rulings_of(rows: [RulingRow]) -> List<Ruling> {
  proved require are_whole_rulings(rows)
  claim result.all_distinct(ruling => ruling.id)
  claim every at in 1..result.size { result[at - 1].id < result[at].id }
  claim every ruling in result { ruling.is_made_of(rows) }
  claim every row in rows { result.any(ruling => ruling.id == row.id) }

  groups = rows.group_by(row => row.id)
  prove every id, group in groups {
    group == rows.filter(row => row.id == id) and is_whole(group)
  }

  ids = groups.keys().sorted()
  prove ids.all_distinct(id => id)
  prove every row in rows { ids.has(row.id) }
  rulings = ids.map(id => Ruling(groups[id]))
  prove every at, ruling in rulings { ruling.id == ids[at] and ruling.is_made_of(rows) }
  rulings
}

// These six define, for the claims, which ruling applies. They call none of the code that decides.
//
// Says that a ruling isn't before the close, is on this very dispute, and has authority over it.
pub spec fn is_valid(ruling: Ruling, dispute: Dispute, closed: Date, lines: Hierarchy) -> Bool {
  opaque
  has_authority = if dispute.manager is some(manager) {
    ruling.decided_by is some(decider)
      and (lines.is_within(manager, decider) or decider == dispute.deputy)
  } else {
    ruling.decided_by is none
  }

  ruling.decided.day_number() >= closed.day_number()
    and ruling.role == dispute.role
    and (ruling.role is none or names_the_tied(ruling, dispute))
    and has_authority
}

spec fn names_the_tied(ruling: Ruling, dispute: Dispute) -> Bool {
  ruling.rows.all(row => dispute.claimants.any(each => each.basis.person() == row.person))
    and dispute.claimants.all(each => ruling.rows.any(row => row.person == each.basis.person()))
}

spec fn is_by_manager_or_above(ruling: Ruling, dispute: Dispute, lines: Hierarchy) -> Bool {
  dispute.manager is some(manager)
    and ruling.decided_by is some(decider)
    and lines.is_within(manager, decider)
}

spec fn supersedes(other: Ruling, ruling: Ruling, dispute: Dispute, lines: Hierarchy) -> Bool {
  if other.decided_by == ruling.decided_by {
    return other.decided.day_number() > ruling.decided.day_number()
  }

  // A deputy who has no authority of their own ranks below all who do.
  if not is_by_manager_or_above(other, dispute, lines) { return false }
  if not is_by_manager_or_above(ruling, dispute, lines) { return true }

  ruling.decided_by is some(lower)
    and other.decided_by is some(higher)
    and lines.is_within(lower, higher)
}

spec fn is_left(
  ruling: Ruling,
  dispute: Dispute,
  all: [Ruling],
  closed: Date,
  lines: Hierarchy,
) -> Bool {
  opaque
  is_valid(ruling, dispute, closed, lines)
    and not all.any(
      other => is_valid(other, dispute, closed, lines) and supersedes(other, ruling, dispute, lines)
    )
}

pub spec fn ruling_on(dispute: Dispute, all: [Ruling], closed: Date, lines: Hierarchy) -> Ruling? {
  opaque

  claim if result is some(ruling) { all.has(ruling) and is_valid(ruling, dispute, closed, lines) }

  left = all.filter(ruling => is_left(ruling, dispute, all, closed, lines))
  if left.size == 1 { left[0] } else { none }
}

// Says whether a dispute is over this ruling's role, and any tie is between just those it names.
fn Ruling.is_about(self, dispute: Dispute) -> Bool {
  claim result == (@role == dispute.role and (@role is none or names_the_tied(self, dispute)))

  if @role != dispute.role { return false }
  @role is none
    or Set.of(@rows.map(row => row.person))
      == Set.of(dispute.claimants.map(claimant => claimant.basis.person()))
}

// Returns how many levels the decider is above the dispute's manager, or none if they have no
// authority over it. Its deputy is one level below, unless they're already above.
fn Ruling.authority(self, dispute: Dispute, lines: Hierarchy) -> Int? {
  manager = dispute.manager else return if @decided_by is none { 0 } else { none }
  decider = try @decided_by
  if lines.line(manager).find(decider) is some(levels) { return levels }
  if decider == dispute.deputy { -1 } else { none }
}

// A ruling's authority, and then its day. It supersedes any on its dispute that has a lower rank.
type Rank = (Int, Int)

// Returns none if it's dated before the close, is about something else or has no authority.
fn Ruling.rank(self, dispute: Dispute, closed: Date, lines: Hierarchy) -> Rank? {
  claim (result is not none) == is_valid(self, dispute, closed, lines)
  claim if result is some(rank) {
    rank.1 == @decided.day_number() and rank.0 == @authority(dispute, lines)
  }

  if @decided < closed or not @is_about(dispute) { return none }
  (try @authority(dispute, lines), @decided.day_number())
}

// A dispute, and the rulings on it that nothing supersedes.
pub type Hearing { pub readonly dispute: Dispute, highest: Rank?, standing: List<Ruling> }

pub fn hear(dispute: Dispute, rulings: [Ruling], closed: Date, lines: Hierarchy) -> Hearing {
  claim result.dispute == dispute
    and result.decision() == ruling_on(dispute, rulings, closed, lines)

  highest = rulings.filter_map(ruling => ruling.rank(dispute, closed, lines)).max()
  standing =
    rulings.filter(ruling => ruling.rank(dispute, closed, lines) is some(rank) and rank == highest)
  prove every ruling in rulings {
    every other in rulings {
      if ruling.rank(dispute, closed, lines) is some(own)
          and other.rank(dispute, closed, lines) is some(theirs) {
        supersedes(other, ruling, dispute, lines) == (theirs > own)
      }
    }
  }

  prove every ruling in rulings {
    is_left(ruling, dispute, rulings, closed, lines)
      == (ruling.rank(dispute, closed, lines) is some(rank) and rank == highest)
  }

  Hearing { dispute, highest, standing }
}

// Returns the ruling that applies. If several stand, they conflict, and none does.
pub fn Hearing.decision(self) -> read Ruling? {
  if @standing.size == 1 { @standing[0] } else { none }
}

// Why a ruling doesn't apply.
pub table Obstacle | explanation: Str {
  before_the_close | "before the close: it's dated earlier than the day that the deal closed"
  no_such_dispute  | "no such dispute: the evidence leaves none with its role and its people"
  no_authority     | "no authority: by today's reporting lines and deputies, the dispute isn't its decider's"
  superseded       | "superseded: another ruling has a higher decider, or the same one and a later date"
  conflicting      | "conflicting: its decider made another ruling on the dispute that day"
}

pub data UnappliedRuling {
  id: Name,
  deal: Name,
  decided_by: Name?,  // With none, sales operations decided.
  reason: Obstacle,
}

// `hearings` has one for each of the deal's disputes.
pub fn unapplied(
  rulings: [Ruling],
  hearings: [Hearing],
  closed: Date,
  lines: Hierarchy,
) -> List<UnappliedRuling> {
  rulings.filter_map(ruling => {
    reason = try ruling.obstacle(hearings, closed, lines)
    UnappliedRuling { id: ruling.id, deal: ruling.deal, decided_by: ruling.decided_by, reason }
  })
}

fn Ruling.obstacle(self, hearings: [Hearing], closed: Date, lines: Hierarchy) -> Obstacle? {
  if @decided < closed { return :before_the_close }
  hearing = hearings.first_where(each => @is_about(each.dispute)) else return :no_such_dispute
  rank = @rank(hearing.dispute, closed, lines) else return :no_authority
  if rank != hearing.highest { return :superseded }
  if hearing.decision() is none { :conflicting } else { none }
}
