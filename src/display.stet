// Words the library's answers for people to read.

import credit {
  Award, Basis, Dispute, Evidence, Meeting, Money, Percent, Rejection, Report, RulingRow,
  Settlement, Tenure, Total, UnappliedRuling,
}
import printf
import unicode { Align }

pub fn summary(report: Report) -> Text {
  sold = report.deals.sum(settlement => settlement.deal.value)
  credited = report.people.sum(person => person.primary)
  held = report.disputes.sum(dispute => dispute.amount)

  "{report.deals.size.with_noun("deal", "deals")} worth {money(sold)}: "
    + "{money(credited)} credited, {money(held)} held\n"
    + totals_table("Person", report.people)
    + totals_table("Manager's team", report.teams)
    + disputes_table(report.disputes)
    + unapplied_table(report.unapplied_rulings)
}

fn totals_table(title: Text, totals: [Total]) -> Text {
  section([title, "Primary", "Extra"], [:left, :right, :right], totals, total => {
    [total.name, money(total.primary), money(total.extra)]
  })
}

fn disputes_table(disputes: [Dispute]) -> Text {
  section(["Dispute", "Held", "Goes to", "Why"], [:left, :right], disputes, dispute => {
    [dispute.deal, money(dispute.amount), recipient(dispute), cause(dispute)]
  })
}

fn unapplied_table(rulings: [UnappliedRuling]) -> Text {
  section(["Ruling", "Deal", "Decided by", "Why it doesn't apply"], [], rulings, ruling => {
    [ruling.id, ruling.deal, decider(ruling.decided_by), ruling.reason.explanation]
  })
}

fn recipient(dispute: Dispute) -> Text {
  manager = decider(dispute.manager)
  if dispute.deputy is some(deputy) { "{deputy} for {manager}" } else { manager }
}

fn cause(dispute: Dispute) -> Text {
  role = dispute.role else return "nobody has a claim to it"
  names = dispute.claimants.map(claimant => claimant.basis.person())
  "{names.join(" and ")} have equal claims as {role.title}"
}

// Shows every claim to one deal, and why it won, tied or lost.
pub fn explanation(settlement: Settlement) -> Text {
  deal = settlement.deal
  heading = "{deal.id}: {deal.customer}, closed on {deal.closed} for {money(deal.value)}"

  awards = section(
    ["Credited", "Primary", "Evidence"],
    [:left, :right],
    settlement.awards,
    award => { [award.person, money(award.amount), describe_award(award)] },
  )
  extras = section(["Specialist", "Extra", "Rate"], [:left, :right], settlement.extras, extra => {
    [extra.person, money(extra.amount), percentage(extra.percent)]
  })

  claimants = settlement.disputes.flat_map(dispute => dispute.claimants)
  tied = section(["Tied", "Evidence"], [], claimants, claimant => {
    [claimant.basis.person(), describe_evidence(claimant)]
  })

  rejected = section(["Rejected", "Why"], [], settlement.rejected, lost => {
    [lost.basis.person(), describe_rejection(lost)]
  })

  disputes = disputes_table(settlement.disputes)
  unapplied = unapplied_table(settlement.unapplied_rulings)
  "{printf.replace_control_chars(heading)}\n{awards}{extras}{disputes}{tied}{rejected}{unapplied}"
}

fn describe_award(award: Award) -> Text {
  var parts = List<Text>()
  if award.evidence is some(evidence) { parts.push(describe_evidence(evidence)) }
  if award.ruling is some(row) { parts.push(describe_ruling(row)) }
  parts.join("; ")
}

fn describe_rejection(lost: Rejection) -> Text {
  grounds = if lost.evidence is some(tied) {
    describe_evidence(tied)
  } else {
    describe_basis(lost.basis)
  }

  outcome: Text = if lost.ruling is some(row) {
    describe_ruling(row)
  } else {
    lost.reason.explanation
  }

  "{grounds}, but {outcome}"
}

fn describe_ruling(row: RulingRow) -> Text {
  ruled = "ruling {row.id} by {decider(row.decided_by)} on {row.decided}"
  given = "{ruled} gave them {percentage(row.percent)}"
  if row.note is some(note) { "{given}: {on_one_line(note)}" } else { given }
}

fn on_one_line(text: Str) -> Text {
  text.replace("\r\n", " ").replace("\n", " ").replace("\r", " ")
}

fn describe_evidence(evidence: Evidence) -> Text {
  var text = describe_basis(evidence.basis)
  if evidence.days_gone > 0 {
    text.add("; fading for {evidence.days_gone.with_noun("day", "days")}")
  }

  if evidence.follow_up is some(meeting) {
    text.add("; {describe_meeting(meeting)}")
  } else if evidence.basis is :introduction(_) {
    text.add("; closed before a follow-up was due")
  }

  if evidence.recent_meeting is some(meeting) and meeting != evidence.follow_up {
    text.add("; {describe_meeting(meeting)}")
  }

  text
}

fn describe_basis(basis: Basis) -> Text {
  match basis {
    :territory(tenure) => "owned the territory {describe_tenure(tenure)}"
    :account(tenure) => "managed {describe_tenure(tenure)}"
    :introduction(introduction) => "introduced {introduction.customer} on {introduction.registered}"
  }
}

fn describe_tenure(tenure: Tenure) -> Text {
  start = "{tenure.scope} from {tenure.first_day}"
  if tenure.last_day is some(last_day) { "{start} to {last_day}" } else { start }
}

fn describe_meeting(meeting: Meeting) -> Text {
  "{meeting.person} met {meeting.customer} on {meeting.date}"
}

// Returns a table after a blank line, or nothing if there are no items.
fn section<T>(
  header: List<Text>,
  alignments: [Align],
  items: [T],
  cells: fn(T) -> List<Text>,
) -> Text {
  if items.is_empty() { return "" }
  "\n" + unicode.format_table([header] + items.map(cells), alignments)
}

fn decider(manager: Str?) -> Text { manager else "sales operations" }

fn percentage(percent: Percent) -> Text { "{percent.text().without_trailing_zeros()}%" }

fn money(amount: Money) -> Text { amount.text().with_commas() }
