# Notes

## Open questions
None.

## Rules that must always hold
1. An expense's live cost and proposals never add up to more than it cost, which is its amount less its refunds. A line's live cost is its cost less its credits, which are what its donor has disallowed and what finance has withdrawn.
2. No cost goes to a grant whose dates, location or category exclude it.
3. Crediting a cost also reverses the overhead claimed on it. A line keeps its original overhead × live cost ÷ original cost, rounded down to the fils, so crediting an amount in pieces reverses the same as crediting it in one go.
4. No budget line is charged more than the donor put in it.
5. The service proposes the grant that ends soonest first, and offers a rejected cost to the other eligible grants, never to the one that rejected it.
6. A grant's claims are numbered 1, 2, 3 with no gap or repeat, none is dated before an earlier one, and what was claimed is never rewritten. A claim never gains or loses a line, and a decision stands, except that an accepted line may be credited.
7. Only a grant's own donor accepts or disallows its lines, only finance withdraws from them, and no donor sees another's claims.
8. A donor sees nothing of an expense's other funding, not even by a gap in ids.
9. A line's overhead is its grant's rate at the time of claiming, rounded down to the fils.
10. No two expenses that aren't void share a voucher, even if they're entered at once.
11. Once a grant has disallowed any of a voucher's cost, no expense with that voucher is proposed to it or newly claimed from it, however often it's voided and entered again.
12. A line's credits never add up to more than its cost or its overhead, even if they're sent at once.
13. A claim's `due` is its original cost and overhead, less those of its listed credits. A credit is never changed or removed, and a claim's credits are numbered 1, 2, 3 with no gap or repeat.
14. An expense's refunds never add up to more than its amount, even if they're sent at once, and a refund is never undone.
15. A refund changes no other expense, and one that's refused changes nothing.
16. A write that's repeated with its `Idempotency-Key` is done once, however much later, except that a token is always new.
17. A new entry can't get round a voucher's expense or its disallowances by invisible characters, another script's digits or a dash that counts as a hyphen, however old that expense is. Expenses that were stored with different vouchers before this rule stay separate costs from each other, in rules 10 and 11 too.
18. A write that's sent a query or a body that it doesn't read changes nothing.

## Other rules
- A token that's revoked or replaced stops working at once, even for a request that it had already begun to send.
- A grant's first and last days are both inside it.
- A grant's locations are matched exactly. One place doesn't contain another, so a grant for a governorate lists each of its sites.
- Two donors can't share a name, and nor can two grants of one donor. Case, spaces at either end and the way that an accent was typed don't make a new name different.
- "Today" is the date in Jordan, and an expense can't be dated after it.
- A proposal holds its money in the budget line, so expenses get a line's money in the order that they're entered.
- Of two grants that end on the same day, the one that was recorded first is used first.
- An expense that no grant can take is still recorded, as unfunded.
- A claim can't be edited. To undo some or all of a line, its donor disallows it or finance withdraws it.
- An accepted line may still be credited, as after an audit. Credited money goes back to the budget line, and a line with no live cost is final.
- A credit is never dated before an earlier one of its claim, whatever the clock says.
- A withdrawn amount stays unfunded until finance acts, even if more of the expense is then disallowed and offered elsewhere.
- `only=rejected` lists an expense whenever some of it was disallowed and some isn't claimed now. So one that another grant had taken is listed again if finance withdraws it from there.
- Once a grant has disallowed any of an expense, it's offered no more of it, and what was still proposed on it is offered elsewhere too. The rest of the line, and its other lines for that expense, stay for the donor to decide.
- A new grant, or money that comes free, doesn't move other expenses' proposals or fund them by itself. Finance asks for a new proposal.
- An expense can't be edited, though it may be refunded. One that's wrong is voided and entered again, which is refused while any of its lines has live cost.
- A void expense still shows what was refunded of it, but neither its amount nor its refunds count as spent.
- `refunded_before` stays as it is when finance records the refund again. It doesn't pass between two old expenses that are separate costs by rule 17.
- An amendment is refused if it would exclude, or leave no budget for, a cost that's proposed or live on a claim. A new overhead rate applies only to later claims.
- The report on lapsing money leaves out a grant that has ended or is fully claimed. What's still proposed on one that has ended is in the report on unclaimed spending.

### Decided by the owner
- Overhead is claimed on top of the cost. It doesn't count toward what an expense cost, or use up a budget line.
- A rejected cost may go to another grant of the same donor. Only the grant that disallowed it is ruled out.
- Claiming a proposal is its only approval. Until then finance may change it.
- Every amount is in Jordanian dinars, to the fils.
- Expenses' and grants' ids count up across all donors, so a donor may tell roughly how many there are.
- An admin is trusted with everyone's tokens.
- The time that a reply takes needn't be hidden.
- A grant's locations and budget lines have no limit but a request's size.
- There's no last day for claiming, for now. A cost from inside a grant's dates can be proposed and claimed after the grant has ended.
- A refund that reaches claimed cost gets 409 `claimed`, so that finance chooses which donor is credited.
- Only the total of an expense's refunds is kept, and not each one's amount, author or time.
- A voucher is optional.
- A wholly withdrawn line is final. Its donor can disallow the cost if it's claimed again.
