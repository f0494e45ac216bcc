# Who Gets Credit for Deals

When a large deal closes, the territory's owner, the account's manager and whoever introduced the customer may all claim the credit. This Stet library settles those claims from the dated records that sales operations keeps, and a small command runs it on a folder of CSV files. It gives each person's credit, each manager's total and the evidence that won. Where the evidence can't separate two people, it holds the money in a dispute until a manager rules on it.

The main rules about money are [proved](#whats-proved) for every input. For example, a deal's primary credit, with what's held, always equals its value to the cent. Reading the files and printing the answer are [only tested](#whats-only-tested).

## Settling the example
The folder example/ has the records of three deals. From the top of this project, build the command and give it that folder:

```sh
stet build
tmp/main example
```

The command prints this summary. Primary credit is a share of a deal's value, and extra credit is what a specialist gets on top. What's held is in nobody's total.

```text
3 deals worth 173,000.50: 132,857.14 credited, 40,143.36 held

Person    Primary      Extra
Ann     27,857.14       0.00
Bob     45,000.00       0.00
Cal     36,000.00       0.00
Dev          0.00       0.00
Eli     24,000.00       0.00
Mia          0.00       0.00
Noor         0.00       0.00
Sam          0.00  12,000.00
Vera         0.00       0.00

Manager's team     Primary      Extra
Mia             108,857.14       0.00
Noor             24,000.00       0.00
Vera            132,857.14  12,000.00

Dispute       Held  Goes to           Why
D-102    32,142.86  Noor              Dev and Eli have equal claims as territory owner
D-103     8,000.50  sales operations  nobody has a claim to it
```

To see why one deal was settled as it was, name it:

```sh
tmp/main example --deal D-101
```

```text
D-101: Acme Labs, closed on 2026-06-30 for 120,000.00

Credited    Primary  Evidence
Bob       45,000.00  owned the territory West from 2026-05-17
Cal       36,000.00  managed Acme Group from 2025-01-01
Eli       24,000.00  introduced Acme Labs on 2026-03-02; Ann met Acme Labs on 2026-03-12
Ann       15,000.00  owned the territory West from 2024-01-01 to 2026-05-16; fading for 45 days

Specialist      Extra  Rate
Sam         12,000.00  10%

Rejected  Why
Dev       introduced Acme Labs on 2025-11-03, but nobody followed it up in time
```

For another program, add `--json`. That prints the whole report, or with `--deal` just one deal:

```sh
tmp/main example --deal D-103 --json
```

```text
{"deal":{"id":"D-103","customer":"Cobalt","closed":"2026-07-15","value":8000.50},"awards":[],"disputes":[{"deal":"D-103","amount":8000.50,"claimants":[]}],"extras":[],"rejected":[]}
```

## Your own records
The folder needs the first eight files, as in example/, though one may hold just its header. rulings.csv is optional, and so is the people's `deputy` column. A cell marked `?` may be empty. Dates look like 2026-06-30, and names have to match exactly.

| File | Columns |
|-|-|
| people.csv | name, manager?, deputy? |
| customers.csv | name, territory?, parent?, parent_since? |
| territories.csv | territory, person, first_day, last_day? |
| accounts.csv | customer, person, first_day, last_day? |
| introductions.csv | person, customer, registered |
| meetings.csv | person, customer, date |
| deals.csv | id, customer, closed, value |
| specialists.csv | person, deal, percent |
| rulings.csv | id, deal, role?, decided_by?, decided, person, percent, note? |

**Other columns and files are ignored,** so filter out lost deals, cancelled meetings and other currencies first.

**Warning: a stray quote in an ignored column can swallow the rows below it, unnoticed.** A cell that opens a quote runs on to the next quote, even if that's many rows down. So remove columns of free text, such as a meeting's notes, first.

**Warning: editing a customer's parent or territory changes its past deals, even with a later `parent_since`.** A customer has just one row, so its old parent or territory is forgotten. If you change Acme Labs's parent to Birch Foods since 2026-12-01, Eli gets all 120,000.00 of D-101, which closed that June. To leave past deals alone, keep the old row and enter the company as a new customer under another name, as in `Birch Labs,,Birch Foods,2026-12-01`. Use that name in its later records.

## How a deal is settled
The numbers are defaults. To change some, pass `--policy plan.json`, with a file such as `{"fade_days": 180}`.

1. **Territory owners** claim by the buyer's territory, or else that of its nearest parent company. **Account managers** claim by the closest account, from the buyer upward, that had a manager.
2. **An introduction** to the buyer or a parent expires unless someone meets the customer, or the deal closes, in the next 30 days (`follow_up_days`). If the same person had registered the buyer or a parent on any earlier day, it's a repeat, and only a meeting will do. An introduction covers deals for 365 days (`introduction_days`). The earliest one that stands wins.
3. **The value is divided** 50 : 30 : 20 (`territory_weight`, `account_weight`, `introducer_weight`) among the roles that have a surviving claim.
4. **A departing owner** of a territory or an account keeps a fading part of that role's share, if they would have won or tied for it on their last day, by step 5. It starts at 50% (`departing_percent`) of what was theirs on that day, or less if they left a tie. It falls evenly to nothing over 90 days (`fade_days`), and is rounded down once. The successor gets the rest.
   - In D-101, the territory's share is 60,000.00. Ann was its only owner, so her part starts at 30,000.00. The deal closed 45 days after her last day, which is halfway, so she gets 15,000.00 and Bob gets 45,000.00.
   - Those who leave a tie start at their fraction of it, if that's less than the 50%. The fraction is how many of those who tied didn't hold the role the next day, out of all who tied. So if one of five tied owners leaves, her part of a 90,000.00 share starts at 18,000.00. It's 17,800.00 after one day, and 9,000.00 after 45.
   - What was a leaver's is this deal's share for the role, less what earlier leavers had of it on that last day. Say that the share is 90,000.00, Ann leaves on March 31, and her successor Bob leaves on April 15. Ann had 37,500.00 on Bob's last day, so 52,500.00 was his, and his part starts at 26,250.00. On May 20, Ann gets 20,000.00, Bob gets 16,041.66 and his successor gets 53,958.34.
5. **Between equal claims,** those who met the customer in the 90 days before the close (`recent_days`) beat those who didn't. For a departed owner, those days are counted back from their last day, and their rivals are all who held the role then. If several remain, their share is held, and the dispute goes to the nearest manager above them all, or to that manager's deputy. It goes to sales operations if there's no such manager, and so does credit that nobody can take.
6. **A specialist** gets a percentage of the value on top.

NOTES.md has the finer points, for these steps and for the sections below.

## Rulings
A ruling answers one dispute, with a row for each person. Its rows share an id, a deal, a role, a decider and a date, and their percents add up to exactly 100.

```text
id,deal,role,decided_by,decided,person,percent,note
R1,D-102,territory_owner,Noor,2026-07-20,Dev,60,led the negotiation
R1,D-102,territory_owner,Noor,2026-07-20,Eli,40,
```

The role is `territory_owner`, `account_manager` or `introducer`, or empty for credit that nobody has a claim to. An empty `decided_by` means sales operations. The deal is first settled from the evidence, and then a ruling applies unless one of these stops it. Such a ruling is listed with the first reason that fits, and never stops the run.

1. **Before the close:** it's dated earlier than the day of the close.
2. **No such dispute:** its role has no tie between exactly the people it names, counting those at 0. So it lapses if late evidence changes who ties. With an empty role it may name anyone, but the deal has to hold unclaimed credit.
3. **No authority:** its decider isn't the dispute's manager, anyone above that manager, or the deputy that it goes to. Sales operations alone decides the disputes that go to it, and no others.
4. **Superseded:** another ruling on that dispute passes those three tests, and has a higher decider, or the same one and a later date.
5. **Conflicting:** more than one ruling on that dispute is left, so the money stays held.

**Warning: a reorganization can undo a ruling.** Authority goes by the reporting lines in people.csv today, and not by those on the day of the ruling. If its decider is no longer above everyone who tied, or a tie that sales operations decided now has a manager, the money is held again, or goes by another ruling that has authority. Check the summary's list of rulings that don't apply after you change anyone's manager.

**Warning: a ruling gives percents, so corrected records can change how much it releases.** Say that Ann and Bob left a territory together 89 days before a 90,000.00 deal with no other roles, so 500.00 is held between them. A ruling of 100 for Ann pays her that. If their last day is then corrected to after the close, they tie for the whole deal, and the same ruling pays her 90,000.00. Check a deal's rulings after you correct its records.

Each person gets their percent of the held amount as primary credit, rounded down. Spare cents go to those who lost most by rounding, and then in order of name. Someone who tied and is given 0 is listed among the rejected.

In the JSON and the library, ruled credit is among a deal's `awards`, with the person's row as its `ruling`. An award has no `role` or `evidence` if nobody had a claim to it. A rejection whose reason is `ruled_out` has the `ruling` and the `evidence` that tied. The report and each deal have `unapplied_rulings`, which the JSON leaves out if there are none.

## Deputies
A manager can hand their disputes to a deputy, with a row such as `Noor,Vera,Sam` in people.csv. Any other person can be a deputy, for any number of managers. The dispute then goes to `Sam for Noor`. In the JSON and the library, it keeps its `manager` and gains a `deputy`, which the JSON leaves out if there's none. Disputes for sales operations stay there.

Nobody decides their own tie. If the deputy is one of those who tied, that dispute stays with the manager, as if they had no deputy.

A deputy can rule on the disputes that go to them, and so can the manager and those above. The deputy ranks just below the manager, whose ruling supersedes theirs whatever the dates, but one who is already above the manager keeps that rank. Standing in gives no authority over a lower manager's disputes, and none to the deputy's own deputy or managers.

**Warning: changing a deputy can undo a ruling.** Deputies have no dates, so authority goes by who is the deputy today. If you replace or remove one, even because the manager is back, the rulings that they made as deputy lose their authority. The money is held again, or goes by another ruling that has authority. To keep such a ruling, have the manager make it too. Naming a deputy also gives authority to any rulings that they had already made on that manager's disputes. Check the summary's list of rulings that don't apply after you change a deputy.

## Input that's refused
One bad record, such as one that names an unknown person, stops the whole run. The message gives its file and line.

The command also refuses these likely slips, which would otherwise move money unnoticed:
- It refuses a heading in people.csv that contains `deput`, in any letter case, if there's no `deputy` column.
- It refuses a name in the folder that begins with `ruling` and ends with `.csv`, in any letter case, if there's no rulings.csv.
- It refuses a deal's value with exactly three digits after the point, since `8.000` may mean eight thousand.
- It refuses a ruling's note with both a line break and seven or more commas, since a stray quote may have swallowed the rows below it. In any other note, `--deal` shows each line break as one space, and the JSON keeps the note as it's written.

Leave out of territories.csv any territory that has no customers. It's refused as a likely misspelling, by the library too.

## Exit codes
| Code | Meaning |
|-|-|
| 0 | The deals were settled, even if some have disputes. |
| 1 | The input has a mistake. |
| 2 | An option is wrong, or a file can't be read, such as a CSV that isn't UTF-8 or that links outside the folder. |
| 3 | The output couldn't be written, as on a full disk. |

## Time and memory
A million deals with five million meetings take under a minute and 4.2 GB, or 8.5 GB as JSON. A ruling on each of 100,000 deals adds a second or two.

Each deal tests every tenure and introduction that its buyer's line of companies ever had, so the time grows with those, and so does the memory for JSON, which lists the rejected ones. A deal with a departed owner also works through all of that role's handovers, with each person who held it on each last day and their meetings, and each tenure of a parent's account is compared with each of a closer one's.

## The library
The library uses no files or clock, and credit.stet lists all that a caller sees. In your own project, run `stet add FOLDER sales/credit` with this project's folder, and then:

```stet
import sales/credit { Book, Customer, Deal, Person, Policy, Records, Tenure, settle }
import time { Date }

test "an account manager with no rival gets the whole deal" {
  day = Date { year: 2026, month: 6, day: 30 }

  // This fails with a credit.Invalid if the records contradict each other.
  book = Book(Records {
    people: [Person { name: "Cal" }],
    customers: [Customer { name: "Acme" }],
    accounts: [Tenure { person: "Cal", scope: "Acme", first_day: day }],
    deals: [Deal { id: "D-1", customer: "Acme", closed: day, value: 500 }],
  })

  report = settle(book, Policy {})
  expect report.people[0].primary == 500 and report.disputes.is_empty()
}
```

`settle_deal` settles a single deal, and fails with `UnknownCustomer` if the book doesn't have its customer. If you don't need to know why claims lost, `settle(book, policy, keep_rejected: false)` takes less memory.

To read people straight from CSV, call `csv.decode<Person>(text, ',')`. The text needs a header, but `name` is the only column that it has to have. Unlike the command, that call doesn't notice a missing or misnamed `manager` or `deputy` column, so check the header yourself.

## What's proved
These hold for every answer that the library returns, under every plan. How the command reads its files and prints the answer is only tested.

Several rules share one gap: it's only tested that a deal never pays or holds the same share twice, and that one ruling can't match two disputes. The deal's total is proved either way.

**The records**
- A book has just the deals, people, reporting lines, deputies, tenures, introductions, meetings, specialists and rulings of its records, and a buyer's parent companies are those that the records give.
- Each ruling's rows agree, name nobody twice and add up to 100 percent.
- `settle_deal` fails just when the book doesn't have the deal's customer, and every deal in a book has its customer there.
- Most other checks of the records are only tested, such as refusing a deal listed twice, a specialist listed twice on a deal, an unknown person, a territory with no customers, and someone who is their own deputy. Accepting every consistent set of records is only tested too.

**Who is paid, before rulings**
- A share is awarded only to someone whose claim beats every rival's, going by the dated records. Everyone whose claim is unbeaten, whether current or fading, is awarded the share or is in its dispute. Which record is shown as their evidence is only tested.
- A leaver has a fading share if, and only if, they won or tied against everyone who held the role on their last day, they haven't come back, and the fading period isn't over. Only their latest departure counts.
- Nobody is paid as an introducer, or is in a dispute as one, unless the records have their introduction, it hadn't run out, and a meeting in the records followed it up by its deadline and by the close. A close by that deadline stands in for the meeting only if the introduction isn't a repeat.
- If the evidence can't separate two people, their share is held between them and awarded to nobody.
- A dispute names its deal, and its manager is the nearest one above all who tie, and so is never one of them. That manager may have another claim to the deal. A tie names no manager only if there's no such person.
- A dispute goes to its manager's deputy, if there is one, unless that deputy is among those who tie. It never goes to any other deputy.

**How much, before rulings**
- Each role's share is less than a cent from its exact part of the value, by the plan's weights, among the roles that someone has a claim to.
- What's credited or held for a leaver is exactly the fading share of what was theirs on their last day, after the shares of earlier leavers who had won or tied. It starts at the lesser of the plan's percent and the leavers' fraction of their tie, in which each person counts once, and it ends at nothing.
- Leavers never get more than their fraction of what was tied for on their last day. This compares a deal that closed on that day with a later one that has the same buyer and the same amount for the role.
- An amount for a current claimant, or for several who tie, is at least what the fading shares leave of their role's share.
- Until a leaver comes back, what's credited to or held for them is never more than it would have been on their last day, or at any close since. This compares deals with the same buyer and the same amount for the role. A leaver can still get more if the role's share grows, as when another role's last claim lapses.
- No credit is held as unclaimed while someone has a current claim to a role that the plan pays.
- It's only tested which role gets a spare cent, and how the other roles divide what a missing successor would have had.

**Rulings**
- A dispute is paid out if, and only if, exactly one ruling on it is left after the five tests under [Rulings](#rulings). It then leaves the deal, and its awards add up to what it held, to the cent. Every other dispute, every award from the evidence and all extra credit stay as they were.
- Each person whose percent isn't 0 gets one award, which is less than a cent from that percent of what was held. Who gets a spare cent is only tested.
- A tie's money goes only to those who tied, by a row that was supplied for that deal, and never on a ruling by one of them, even one who is a deputy.
- The order of the rulings' rows changes no award and no dispute.
- The list of rulings that don't apply, their reasons, and the rejection of those given 0 are only tested.

**The final answer**
- Every deal in a book is settled once, just as `settle_deal` would settle it. Its primary credit, with what's held, equals its value to the cent, and no part of it is negative.
- Each specialist on a deal, and nobody else, gets their percentage of it as extra credit, rounded half up.
- Changing the specialists changes no award and no dispute.
- With no rulings, changing the deputies changes no award, and nothing in a dispute but its deputy.

**The report**
- Each person has one total, which is the sum of their credits. Each manager has one for their team, which counts each amount credited to them or to anyone under them exactly once. Extra credit is kept apart, and no team's primary credit is more than was sold.
- The short list has each dispute that holds any money once, with the largest first. With the awards, it adds up to all that was sold.

The exact statements are in src/credit. holders.stet, introductions.stet and rules.stet define who has a claim and who beats whom, and rulings.stet defines which ruling applies. proved.stet has the rules that span several calls.

## What's only tested
Who wins, who ties and what each gets are compared with a separate day-by-day model, on generated records and plans that vary every weight and period. Other generated tests check the evidence that's shown and the reasons given for rejected claims, limit the time that a long history takes, follow each leaver's amount from their last day on, and check that the order of the records, registering again with no meeting and any evidence dated after the close change nobody's primary credit. Rulings are compared with a second model, under generated reporting lines and deputies. Whole reports, with their teams' totals, are compared with and without deputies. Examples cover reading and checking the records, and what's printed.

Arithmetic is checked for overflow at run time, and values too large to add up are refused. It isn't proved that a settlement never panics, only that looking up a buyer's parents, a role's departures and a leaver's claim can't.

## Changing the code
The command is in src, and the library is in src/credit. Start there with records.stet, which has what goes in, and report.stet, which has what comes out. The top of settlement.stet names the steps for one deal, and the top of succession.stet explains the terms for who held a role and when.

The command's tests share the helpers in src/example.tests, and the library's share those in src/credit/samples.tests. The two slow models are model.tests and rulings_model.tests. To check a change, run `stet prove --thorough` and then `stet test --thorough --scripts`.
