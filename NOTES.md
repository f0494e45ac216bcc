# Notes

## Open questions for the owner
SPEC.md is a brief, so each of these has an answer for now.

1. **What are the plan's numbers?** The shares and the periods are guesses, and a policy can change each one.
2. **Should a departing owner have to show work on the deal?** For now, no. Having held the territory or the account is enough.
3. **Should an introduction count if others were already meeting the customer?** For now, yes, even if it was registered the day before the close.
4. **How does a manager's decision come back?** For now, sales operations corrects the records and settles again. So a manager can choose a winner, but can't split a disputed amount.
5. **Do reporting lines and a customer's territory need a history?** For now they have no dates, so changing one also changes past deals. A customer has one parent company, which may have a starting date.
6. **Are there refunds, or several currencies?** For now, no. A negative value is refused.

## Rules that must always hold
1. A deal's primary credit, with what's held in dispute, equals its value to the cent, and nobody's credit is negative.
2. A specialist's extra credit never takes a cent from anyone's primary credit.
3. A manager's total counts each credited amount once, however many of their people worked on the deal.
4. An introduction that nobody followed up in time earns nothing.
5. A departing owner's part of their role's share only shrinks as the days pass, and ends at nothing.
6. When the evidence can't separate two people, the money is held, and neither of them gets to decide.
7. Neither the order of the records, nor anything dated after the close, changes who is paid.
