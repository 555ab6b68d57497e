# Reviews

## 2027-01-08, at a11dea7
**No bug found.**

### For the owner to decide
Each of these was seen, and each agrees with README.md and NOTES.md. Winter and Camps are as in README.md, and an expense is 1,000 of water at azraq unless it says otherwise.

1. **Should vouchers that look the same be the same?** An invisible character makes a voucher different, such as the right-to-left mark (U+200F) that can be pasted in with Arabic text, or a zero-width space (U+200B). With 2,000 in Winter's water, a voucher was entered and then entered again with U+200F at its end. Both got 201, and the claim had 2,140 due for one payment. After a disallowance and a void, the same mark had 600 proposed to Winter again. "17" and "١٧" also count as different, and so do a hyphen and an en dash.
2. **Should an entry with a void expense's voucher be warned of its refunds?** With 2,000 in Winter's water, 400 was refunded, and the expense was voided and entered again for the voucher's 1,000. All 1,000 was claimed, though the office paid 600. The ticket asks for this, but nothing tells whoever enters it, or finance.
3. **Should a voucher be required?** An expense of 600 with none was disallowed, voided and entered again, and all 600 was proposed to the grant that had rejected it.
4. **Should a donor be able to reject a cost that finance has withdrawn?** Finance withdrew Winter's whole line, so the donor's disallowance got 409 `already_decided`. A fresh proposal then gave Winter the 600 again. The donor can still disallow it on the next claim.
5. **What should a refund do when it reaches claimed cost?** This is the open question in NOTES.md. With 600 claimed and 400 unfunded, a refund of 500 got 409 `claimed`. It was recorded once 100 had been withdrawn, and the claim then had 535 due. Until finance does that, the books don't show that the supplier paid anything back.

The limit that README.md names is real. With 200 grants of 16,000 locations each, entering an expense in their category got 500. You've already accepted that.

### What was tried
- 100 random histories of about 100 changes each, over HTTP, against a model written for this review. They mixed entries, vouchers, both kinds of proposal, claims, decisions, credits, refunds, voids and amendments. Every share, balance and `due` agreed, and so did the totals in the report on unclaimed spending.
- The edges of dates and amounts, odd text, unknown and repeated fields, and bad paging.
- Strangers, the wrong roles, another donor, a replaced token, and repeats with one `Idempotency-Key`.
- 60 rounds of refunds, a claim, a disallowance, a withdrawal, a proposal and a void, sent at once for one expense.
- Killing the server during a claim of 20,000 lines. Two retries made one claim, numbered 1.
- 100,000 shares on one budget line, loaded by SQL. A claim of 20,000 took 6 to 9 s, and every other request under 1.3 s. Then 9,000 entries and 4,000 disallowances by HTTP.
- 30 grants of 8,000 budget lines each. The report on lapsing money still answered, in 14 s.

Upgrading from an older build, and two copies on one database under load, weren't tried.

## 2027-01-08, at 3c51888
A second review of the same code, which looked where the first didn't. **One bug found.**

### Bug: a write that's repeated the next day is done twice
**Input.** Start with Winter and Camps as in README.md. Program staff enter 300 of water at azraq with no voucher, under `Idempotency-Key: entry`. The same request is sent again 25 hours later, as by a laptop that lost the reply and was then offline. Finance claims Winter.

**The right answer** is one expense, and 321 due. README.md says that a write that's repeated with the same key "is done once, except that a token is always new". Neither it nor NOTES.md gives a time limit.

**What it did.** A repeat after 23 hours got expense 1 back. The one after 25 hours got 201 with a new expense, and no warning. The claim had two lines and 642 due, for one payment of 300.

The same happened to two writes that can't be undone, each repeated after 25 hours on the ticket's expense of 1,000:
- A refund of 100 got 200 again, and left `refunded` at 200.
- A disallowance of 100 from Winter's line left `cost_disallowed` at 200, and 428 due where 535 is right.

These were seen in scenes, which run the real server on a simulated clock.

### For the owner to decide
The first review's five questions are still open.

6. **Should a write be refused if it's sent something that it doesn't read?** An unknown field in a body gets 400, but only on a route that takes a body. Other routes ignore theirs, and an unknown name in a query string is ignored too. Each of these succeeded, on 1,000 of water spent on 2026-12-15:
   - Accepting with `{"amount": 100}` accepted the whole line of 600.
   - Voiding with `{"amount": 100}` voided the whole expense.
   - `POST /grants/1/claims?through=2026-11-30` with `{}` claimed the December cost.
   - Disallowing with `?amount=100` and a reason disallowed all 600.
   - A division by hand that was sent by `POST`, and not `PUT`, got the service's own division.

README.md is slightly off in saying that reads only wait once writes have all 16 of a copy's connections. They waited at 14, with one large claim and 13 entries behind it, for the 5 s that the claim had left. The other copy answered at once. That's the server library's way of holding off callers, so it isn't counted as a bug.

### What was tried
- Upgrading from each of five earlier builds (bce6702, ee452c3, 353dffc, 3094e16 and e2eeb8d), and through all of them in turn, with 500 random requests on each and two copies starting at once. Balances, claims and reports were unchanged, keys still worked, and no older build would start again.
- Killing the server 40 times as it started an upgrade. Then a dump and restore, after which the books were the same and the database still refused an overspent budget line.
- Two copies with 32 callers making every kind of change to the books, and again while copies were killed or frozen and their database connections were cut. With retries by key, the stored expenses, claims, credits and refunds matched the replies exactly.
- Seven claims of 20,000 lines at once. Five were made, and two got 503 after 30 s, as did an entry behind them. Retries left one claim on each grant.
- 300,000 expenses on 200 grants, with 1,995 claims. The upgrade from 3094e16 took 8 s, and every request that was then tried took under 1 s. A claim of 19,000 on a grant that Postgres had no statistics for took 5 s.
- One expense divided among 3,000 grants, and 3,001 credits on one line.
- Odd keys, one key from two accounts, a repeat after its shares were replaced, a body that stalls, and the reports on either side of midnight in Jordan as a grant ends.

A failover to a standby, a pooler, and any Postgres but 15 weren't tried. README.md's list of what's proved wasn't checked again.
