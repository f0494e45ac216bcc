# Notes

## Rules that must always hold
Rules 4 to 7, and 12, describe the settlement before rulings. The others hold of the final answer.

1. A deal's primary credit, with what's held in dispute, equals its value to the cent, and nobody's credit is negative.
2. A specialist's extra credit never takes a cent from anyone's primary credit.
3. A manager's total counts each credited amount once, however many of their people worked on the deal.
4. An introduction that nobody followed up in time earns nothing. A repeated one earns nothing without a follow-up meeting.
5. Out of the same role share, what's credited to or held for each departed owner is never more than on their last day, or at any earlier close since, unless they themselves came back. It ends at nothing.
6. When the evidence can't separate two people, the money is held, and neither of them gets to decide.
7. Neither the order of the records, nor anything dated after the close, changes who is paid.
8. A ruling moves all the money held in its own dispute, to the cent, and nothing else.
9. A tie's money goes only to those who tied, and never on a ruling by one of them.
10. The order of the rows, in the rulings or any other table, changes nobody's credit.
11. With no rulings, naming a deputy changes nobody's credit, no team's total and no amount held.
12. Out of the same role share, leavers never keep more than their fraction of what was tied for on their last day.

## Other rules that a user would notice
- Reporting lines and a customer's territory have no dates, so changing one also changes past deals. A customer has one parent company, which may have a starting date.
- There are no refunds, and there's one currency. A negative value is refused.
- A tenure includes its first and last days, so two that share a handover day tie on that day.
- A parent company's records count for a buyer only from `parent_since`. A sister company's or a subsidiary's never do.
- The owner of a parent's territory has no claim if the buyer has a closer one, and isn't listed among the rejected.
- A parent's account manager counts as departing on the day that a closer account gets its own manager.
- A departing owner of a territory or an account has a fading share only if they would have won that role for this buyer, or tied for it, on their last day. They're compared with everyone who held it that day, whether those left or stayed, by the meetings that were recent then. A sole owner needs no meeting, and nobody has to show other work on the deal.
- Someone who would have lost gets nothing, even if the winner leaves or comes back, and takes nothing from a later leaver's part. They're rejected for having no recent meeting on their last day, or as faded once the fading period is over.
- Someone whose next tenure of the role starts the next day isn't a leaver, even if it's of another account in the buyer's line.
- Only a person's latest departure counts. Losing on that day doesn't revive an older share.
- A leaver's evidence shows the meeting that was recent on their last day, if anyone else held the role that day.
- A departing owner's share fades from the part of the role's share that was theirs on their last day. That part is this deal's role share, less the fading shares that earlier leavers had on that day, each worked out by this same rule and rounded down to the cent. The successor gets what the fading shares leave.
- Nothing after that last day changes the part. An earlier leaver who was fading on that day still counts against it, even if they have since faded out or come back.
- Those who tied and left on the same day have one share, held between them. No later meeting, and no meeting going stale, separates them. If some come back, all of it goes on for the others who left with them, so one of five who tied can be paid from two fifths.
- With no successor, the rest of a role's share goes to the other roles' current claimants, by their weights.
- When one role's last claim lapses, the other roles' shares grow, and so does any fading share that's taken from them.
- Credit that nobody can take is held for sales operations, and so is a tie with no manager above every claimant.
- A manager may decide a dispute on a deal that they have a claim to, unless they're among those who tie. That includes one who claimed the same share, and lost it.
- So may a deputy, even one who reports to someone who ties.
- A deputy who is already above the manager is still shown as standing in, as in "Vera for Noor".
- A ruling on credit that nobody has a claim to may pay anyone, including someone whose claim expired or faded. Someone it names at 0 isn't listed, since they had no claim to reject.
- "Given 0" means 0 percent. Someone whose percent comes to 0.00 is credited with 0.00, and isn't rejected. A tie that holds 0.00 can be ruled on like any other.
- Two rulings that are left on one dispute conflict even if they give the same percents. They still supersede the others, so an older or lower ruling doesn't come back.
- A ruling may be dated any time from the close on, even in the future, since there's no clock.
- Rulings' ids and people's names are ordered as text, by their bytes. So R10 comes before R2, and Zed gets a spare cent before ann.
- A ruling's rows needn't be next to each other. Percents that don't add up are reported at its first row, and a row that differs from the first at its own line.
- rulings.csv may be missing, but if it's there it needs every column, including the note.
- A line break in a note is LF, CR LF or a lone CR.
- With no rulings.csv, the command has to be able to list the folder, to look for a misnamed one.
- The JSON leaves out a list of unapplied rulings that's empty. An award of credit that nobody had a claim to has no role and no evidence.
- A person can win several roles on a deal, and be its specialist too, but only their best claim to each role counts.
- An introduction has to be registered before the day of the close. The day before will do, even if others were already meeting the customer. Two from the same day are equal claims.
- For a deal, an introduction is a repeat if the same person registered the buyer or one of its parents on an earlier day, however long before. Someone else's earlier introduction doesn't make it one.
- A repeat needs a follow-up by its own deadline, and no later than the day of the close. Otherwise it's rejected as a repeat with no meeting, whether or not that deadline has passed.
- A follow-up is anyone's meeting with the introduced company, the buyer or a company between them. One on the day of registration doesn't count, since it may be the introduction itself.
- A meeting that breaks a tie is the claimant's own, with the buyer or any parent. More meetings don't beat fewer.
- Spare cents go to the roles that lost most by rounding, and then in the order territory, account, introducer. A fading share rounds down, and a specialist's credit rounds half up.
- Each specialist gets 0 to 100% of a deal, and together they may get more than its value.
- Held credit is in nobody's total. The short list of disputes has the largest first, and leaves out any that hold 0.00.
- The library settles a single deal that isn't in the book, such as a forecast, but refuses one whose customer isn't. It gets the specialists and the rulings of the book's deal with the same id, if there is one. Those rulings are tested against its own close and disputes.
- One bad record stops the whole run. That includes a customer whose territory has no history, and a territory that no customer names, however long ago it was held. Either is likely to be a misspelling.
