// Decides which of a deal's rulings apply to its disputes.

import time { Date }
import ./hierarchy { Hierarchy }
import ./policy { Role }
import ./records { Name, RulingRow }
import ./settlement { Dispute }

pub type Ruling {
  pub readonly id: Name,
  pub readonly deal: Name,
  pub readonly role: Role?,
  pub readonly decided_by: Name?,
  pub readonly decided: Date,
  pub readonly rows: List<RulingRow>,  // In order of name, which is who gets a spare cent first.
}

fn Ruling.new(take rows: List<RulingRow>) -> Ruling {
  rows.sort_by(row => row.person[..])
  RulingRow { id, deal, role, decided_by, decided, .. } = rows[0]
  Ruling { id, deal, role, decided_by, decided, rows }
}

// Puts together the rows that share an id, and returns the rulings in order of id.
internal fn rulings_of(rows: [RulingRow]) -> List<Ruling> {
  var rulings = rows.group_by(row => row.id).map((_, group) => Ruling(group))
  rulings.sort_by(ruling => ruling.id[..])
  rulings
}

// Says whether a dispute is over this ruling's role, and any tie is between just those it names.
fn Ruling.is_about(self, dispute: Dispute) -> Bool {
  if @role != dispute.role { return false }
  @role is none
    or Set.of(@rows.map(row => row.person))
      == Set.of(dispute.claimants.map(claimant => claimant.basis.person()))
}

// Returns how many levels the decider is above whoever the dispute goes to, or none if they have no
// authority over it.
fn Ruling.authority(self, dispute: Dispute, lines: Hierarchy) -> Int? {
  manager = dispute.manager else return if @decided_by is none { 0 } else { none }
  lines.line(manager).find(try @decided_by)
}

// A ruling's authority, and then its day. It supersedes any on its dispute that has a lower rank.
type Rank = (Int, Int)

// Returns none if it's dated before the close, is about something else or has no authority.
fn Ruling.rank(self, dispute: Dispute, closed: Date, lines: Hierarchy) -> Rank? {
  if @decided < closed or not @is_about(dispute) { return none }
  (try @authority(dispute, lines), @decided.day_number())
}

// A dispute, and the rulings on it that nothing supersedes.
pub type Hearing { pub readonly dispute: Dispute, highest: Rank?, standing: List<Ruling> }

pub fn hear(dispute: Dispute, rulings: [Ruling], closed: Date, lines: Hierarchy) -> Hearing {
  highest = rulings.filter_map(ruling => ruling.rank(dispute, closed, lines)).max()
  standing =
    rulings.filter(ruling => ruling.rank(dispute, closed, lines) is some(rank) and rank == highest)
  Hearing { dispute, highest, standing }
}

// Returns the ruling that applies. If several stand, they conflict, and none does.
pub fn Hearing.decision(self) -> read Ruling? {
  if @standing.size == 1 { @standing[0] } else { none }
}

// Why a ruling doesn't apply.
pub table Obstacle | explanation: Str {
  before_the_close | "before the close: it's dated earlier than the day that the deal closed"
  no_such_dispute  | "no such dispute: nothing that the evidence leaves held has its role and people"
  no_authority     | "no authority: by today's reporting lines, the dispute isn't its decider's"
  superseded       | "superseded: another ruling has a higher decider, or the same one and a later date"
  conflicting      | "conflicting: its decider made another ruling on the dispute that day"
}

pub data UnappliedRuling {
  id: Name,
  deal: Name,
  decided_by: Name?,  // With none, sales operations decided.
  reason: Obstacle,
}

// `hearings` has one for each of the deal's disputes.
pub fn unapplied(
  rulings: [Ruling],
  hearings: [Hearing],
  closed: Date,
  lines: Hierarchy,
) -> List<UnappliedRuling> {
  rulings.filter_map(ruling => {
    reason = try ruling.obstacle(hearings, closed, lines)
    UnappliedRuling { id: ruling.id, deal: ruling.deal, decided_by: ruling.decided_by, reason }
  })
}

fn Ruling.obstacle(self, hearings: [Hearing], closed: Date, lines: Hierarchy) -> Obstacle? {
  if @decided < closed { return :before_the_close }
  hearing = hearings.first_where(each => @is_about(each.dispute)) else return :no_such_dispute
  rank = @rank(hearing.dispute, closed, lines) else return :no_authority
  if rank != hearing.highest { return :superseded }
  if hearing.decision() is none { :conflicting } else { none }
}
