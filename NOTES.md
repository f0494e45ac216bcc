# Notes

## Rules that must always hold
1. A deal's primary credit, with what's held in dispute, equals its value to the cent, and nobody's credit is negative.
2. A specialist's extra credit never takes a cent from anyone's primary credit.
3. A manager's total counts each credited amount once, however many of their people worked on the deal.
4. The order of the rows, in any table, changes nobody's credit.
5. Before rulings, nothing dated after the close changes who is paid.
6. Before rulings, an introduction that nobody followed up in time earns nothing, and a repeated one earns nothing without a follow-up meeting.
7. Before rulings, and out of the same role share, what's credited to or held for each departed owner is never more than on their last day, or at any earlier close since, unless they themselves came back. It's never more than the leavers' fraction of what was tied for on that day, and it ends at nothing.
8. When the evidence can't separate two people, the money is held. It goes only to those who tied, and none of them gets to decide.
9. A ruling moves all the money held in its own dispute, to the cent, and nothing else.
10. With no rulings, naming a deputy changes nobody's credit, no team's total and no amount held.

## Other rules that a user would notice
These add to SPEC.md and README.md.

**Records**
- There are no refunds, and there's one currency. A negative value is refused.
- A customer whose territory has no history is refused. A territory that no customer names is refused however long ago it was held.
- If rulings.csv is there, it needs every column, including the note. If it isn't, the command has to be able to list the folder, to look for a misnamed one.
- A ruling's rows needn't be next to each other. Percents that don't add up are reported at its first row, and a row that differs from the first at its own line.
- A line break in a note is LF, CR LF or a lone CR.
- Rulings' ids and people's names are ordered as text, by their bytes. So R10 comes before R2, and Zed gets a spare cent before ann.

**Claims**
- A tenure includes its first and last days, so two that share a handover day are equal claims on that day.
- A parent company's records count for a buyer only from `parent_since`. A sister company's or a subsidiary's never do.
- The owner of a parent's territory isn't listed among the rejected if the buyer has a closer one.
- A person can win several roles on a deal, and be its specialist too, but only their best claim to each role counts.
- A sole owner needs no meeting, and nobody has to show other work on the deal.
- A meeting that breaks a tie is the claimant's own, with the buyer or any parent. More meetings don't beat fewer.
- An introduction has to be registered before the day of the close. The day before will do, even if others were already meeting the customer. Two from the same day are equal claims.
- A follow-up is anyone's meeting with the introduced company, the buyer or a company between them. One on the day of registration doesn't count, since it may be the introduction itself.
- A repeat with no follow-up is rejected as a repeat with no meeting, whether or not its deadline has passed.

**Leavers**
- A parent's account manager counts as departing on the day that a closer account gets its own manager.
- Someone who moves the next day to another account in the buyer's line, and so keeps the role, isn't a leaver.
- Someone who lost on their last day gets nothing, even if the winner leaves or comes back, or they had a share from an older departure. They take nothing from a later leaver's part. They're rejected for having no recent meeting on that day, or as faded once the fading period is over.
- A leaver's evidence shows the meeting that was recent on their last day, if anyone else held the role that day.
- Nothing after a leaver's last day changes what was theirs on it. An earlier leaver who was fading then still counts against it, even if they have since faded out or come back.
- Those who tied and left on the same day have one share, held between them. No later meeting, and no meeting going stale, separates them. If some come back, all of it goes on for the others who left with them, so one of five who tied can be paid from two fifths.
- With no successor, the rest of a role's share goes to the other roles' current claimants, by their weights.

**Amounts**
- Spare cents go to the roles that lost most by rounding, and then in the order territory, account, introducer.
- Each specialist gets 0 to 100% of a deal, and together they may get more than its value.
- The library settles a single deal that isn't in the book, such as a forecast. It gets the specialists and the rulings of the book's deal with the same id, if there is one. Those rulings are tested against its own close and disputes.

**Disputes and rulings**
- A manager or a deputy may decide a dispute over a share that they claimed and lost. A deputy may also report to someone who ties.
- A deputy who is already above the manager is still shown as standing in, as in "Vera for Noor".
- A ruling on credit that nobody has a claim to may pay someone whose claim expired or faded. Someone it names at 0 isn't listed, since they had no claim to reject.
- "Given 0" means 0 percent. Someone whose percent comes to 0.00 is credited with 0.00, and isn't rejected. A tie that holds 0.00 can be ruled on like any other.
- Two rulings that are left on one dispute conflict even if they give the same percents. They still supersede the others, so an older or lower ruling doesn't come back.
- A ruling may be dated in the future, since there's no clock.
