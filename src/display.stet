// Words the library's answers for people to read.

import unicode { Align }
import ./credit/records { Money }
import ./credit/report { Report, Total }
import ./credit/settlement { Dispute }

pub fn summary(report: Report) -> Text {
  sold = report.deals.sum(settlement => settlement.deal.value)
  credited = report.people.sum(person => person.primary)
  held = report.disputes.sum(dispute => dispute.amount)

  "{report.deals.size.with_noun("deal", "deals")} worth {money(sold)}: "
    + "{money(credited)} credited, {money(held)} held\n"
    + totals_table("Person", report.people)
    + totals_table("Manager's team", report.teams)
    + disputes_table(report.disputes)
}

fn totals_table(title: Text, totals: [Total]) -> Text {
  section([title, "Primary", "Extra"], [:left, :right, :right], totals, total => {
    [total.name, money(total.primary), money(total.extra)]
  })
}

fn disputes_table(disputes: [Dispute]) -> Text {
  section(["Dispute", "Held", "Goes to", "Why"], [:left, :right], disputes, dispute => {
    [dispute.deal, money(dispute.amount), dispute.manager else "sales operations", cause(dispute)]
  })
}

fn cause(dispute: Dispute) -> Text {
  role = dispute.role else return "nobody has a claim to it"
  names = dispute.claimants.map(claimant => claimant.basis.person())
  "{names.join(" and ")} have equal claims as {role.title}"
}

// Returns a table after a blank line, or nothing if there are no items.
fn section<T>(
  header: List<Text>,
  alignments: [Align],
  items: [T],
  cells: fn(T) -> List<Text>,
) -> Text {
  if items.is_empty() { return "" }
  "\n" + unicode.format_table([header] + items.map(cells), alignments)
}

fn money(amount: Money) -> Text { amount.text().with_commas() }
