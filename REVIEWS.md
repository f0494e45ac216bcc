# Reviews

## 2027-01-08, of 72d545c
One minor bug, for callers of the library. I found no amount that broke the rules, and no panic.

### Bug: a library caller's people file no longer reads without a `deputy` column
- **Input.** In a project that has added the library, import `csv` and `sales/credit { Person }`, and call `csv.decode<Person>("name,manager\nVera,\nNoor,Vera\n", ',')`. That's the header of example/people.csv.
- **Right answer.** Two people with no deputies. The ticket adds the column "for the command and the library", and says that it may be missing and that with no deputies every answer is as before. The same call returns two people at 7a46acc, just before deputies.
- **What it did.** It failed with `RecordError { column: "deputy", line: 1, … }`, "there's no column with this name". The command isn't affected.

### For the owner to decide
I saw each of these. None breaks a stated rule, but each could hurt a user. They use example/, unless they say otherwise. The first four exit with 0, and don't point to the mistake.

1. **A misspelled territory in territories.csv moves money.** With Bob's `West` as `Wset`, his 45,000.00 goes to Cal and Eli. With a space after Eli's `East`, Dev is paid the 32,142.86 that was in dispute. Other misspelled names are refused. Should a territory that no customer is in be refused, or at least listed?
2. **A misspelled optional name is ignored.** A people.csv column headed `Deputy`, `deputies` or `deputy ` reads as no deputies, so the ticket's S1 has "no authority: by today's reporting lines". That reason never mentions deputies. On Linux, a file named Rulings.csv reads as no rulings, and nothing is listed.
3. **A file that's cut short can still be accepted.** Without the last six bytes of deals.csv, D-103 is worth 80.00 and not 8,000.50. Without the last line of meetings.csv, Dev wins the disputed 32,142.86.
4. **A shared handover day can erase a fading share.** Ann's last day is March 31, her successor Bob meets the customer that day, and a 90,000.00 deal with no other claims or meetings closes on April 1. If Bob's first day is April 1, Ann gets 44,500.00. If it's March 31, she gets nothing.
5. **A deputy may be on one side of a tie between teams.** As Vera's deputy, Ann gave all of a 90,000.00 tie between Mia and Dev to Mia, her own manager. As Vera's deputy, Mia gave all of one between Ann and Dev to Ann, and so to her own team's total. Only a deputy who tied is passed over, which is still the open question in NOTES.md.
6. **Removing a deputy takes back what they paid out.** When Sam stops being Noor's deputy, S1's 32,142.86 is held again. Naming Cal instead brings to life an older ruling that Cal had no authority to make. Moving Eli under Mia likewise undoes a ruling by Noor. The tickets accept this, README.md warns of it and the summary lists the lapsed ruling, but it will happen whenever a stand-in ends.
7. **A mistyped year outranks later corrections.** Noor's ruling dated 2062-07-20 is paid, and hers of 2026-07-25 is listed as superseded. Also, the same ruling entered under two ids conflicts with itself, and the money stays held.
8. **Long histories are costly,** as README.md says. 100,000 deals in one territory with 261 tenures, 52 at a time, took 38 s, against 1 s with one owner a quarter. With `--json`, just 10,000 of those deals took 1.1 GB. 100,000 deals under a parent with 1,000 introductions took 22 s.

The owner has already accepted these three, which behave as NOTES.md says. An introduction on the day before the close, with no meeting, takes all of D-103. A leaver's amount rose from 31,785.71 to 44,000.00 on the day that an introduction lapsed. A manager who claimed a share and lost it decides the tie for it.

### What else I tried
- A separate model, written for this review, on 5,000 random worlds of ten deals, with shuffled rows, many ties, handovers, acquisitions, deputies, rulings and varied plans. The built program agreed on every award, dispute, recipient and total, and on each reason that a ruling didn't apply.
- Byte order marks, line endings, UTF-16, blank lines, repeated rows and columns, stray quotes, control characters, names that aren't ASCII, and the line numbers in errors.
- The largest value, the first and last dates, extreme and malformed plans, empty tables, missing and linked files, and a full disk.
- Another project as the library's caller, with README.md's example and a forecast that goes to a deputy.

## 2027-01-08, second review, of 71ed305
I found no new bug. The code is the same as in the review above, so its bug and its gaps are still open.

### For the owner to decide
I saw each of these, and each exits with 0. None breaks a stated rule, and the owner has accepted the rules behind the first four, but perhaps not these results. They use example/, unless they say otherwise.

1. **Recording that a customer was sold again changes its past deals.** Change Acme Labs's parent to Birch Foods, with a `parent_since` of 2026-12-01. D-101 closed five months before that, but Bob, Cal and Ann lose their 96,000.00 to Eli, and aren't even listed among the rejected. A second row that keeps the old parent is refused, so there's no right way to enter the sale. Likewise, moving Acme Group to East takes 60,000.00 from Bob and Ann, and holds it between Dev and Eli. NOTES.md mentions the territory, but README.md warns of neither, and rule 7 suggests that a later date is safe.
2. **A ruling on a small amount can release a large one.** Ann and Bob hold a territory until January 2, and Cal from January 3. A 90,000.00 deal with no other claims or meetings closes on April 1, and holds 500.00 between Ann and Bob. Mia rules 100 for Ann. If the handover is then corrected to April 2 and 3, that ruling pays Ann 90,000.00, and nothing is listed. Should a ruling record the amount that its decider saw?
3. **One of many tied owners gets half by leaving.** Ann, Bob, Cal, Dev and Eli own a territory, with no meetings or other claims, and Ann leaves after March 31. A 90,000.00 deal that closes that day is held among all five. On April 1, Ann is paid 44,500.00 with no dispute, and 45,500.00 is held among the other four. The ticket's case had only two owners.
4. **A routine visit can validate an introduction to a whole group.** Sam registers Acme Group on 2025-07-01, and Cal, who has managed it since January, meets it on July 20. Sam never meets anyone, but takes Eli's 24,000.00 on D-101, a subsidiary's deal a year later.
5. **Extra columns are ignored, even if they change a row's meaning.** D-101 with a `currency` of JPY and a `stage` of Closed Lost is credited as 120,000.00. Eli's meeting with a `status` of cancelled still ties D-102. Exports often have such columns, and README.md doesn't say to filter them first.
6. **Two slips read as valid input.** A value of `8.000`, written for eight thousand, is 8.00. A ruling's note that opens a quote swallows the rows below, up to a note that ends in one, such as `sold the 27"`. Vera's overruling of R1 vanished that way, and the summary doesn't list it.
7. **"sales operations" can also be a person.** It's refused as a `decided_by` until someone adds it to people.csv. Then D-103 "goes to sales operations", while the ruling "decided by sales operations" has "no authority".

### What else I tried
All but the last three lines were on 2,000 random worlds of eight deals, with varied plans, dates around a leap day, and values up to 10^14.
- The evidence that's shown, and each reason for rejecting a claim, are true of the records. Each claim is listed once.
- The printed names, amounts and recipients match the JSON, and `--deal` matches the whole report.
- With no rulings, the summary and the JSON are byte for byte those of 6412363. With rulings and no deputies, they're those of 7a46acc.
- Shuffling the columns and rows changes no output. Nobody's pay changes if evidence is entered twice, a tenure is cut into two, or all evidence after a close is removed.
- Odd folder names, one folder inside another, a rulings.csv that's a broken link, a loop, a pipe or a folder, a piped policy, a closed output, and other ways to write amounts and dates.
- As a caller of the library: a report survives a trip through JSON, an altered settlement that doesn't add up is refused, and a forecast of the largest value settles.
- A million deals take the time and about the memory that README.md gives. With names and ids as long as a CRM's, they took 44 s and 6.1 GB, or 51 s and 12.1 GB as JSON. 100,000 deals took under 8 s with each of 200,000 people, two million meetings at one customer, a group of 20,000 companies, and 50 tied owners, though that last one needed 3.2 GB.
