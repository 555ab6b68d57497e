# Reviews

## 2027-01-08, at a11dea7
**No bug found.**

### For the owner to decide
Each of these was seen, and each agrees with README.md and NOTES.md. Winter and Camps are as in README.md, and an expense is 1,000 of water at azraq unless it says otherwise.

1. **Should vouchers that look the same be the same?** An invisible character makes a voucher different, such as the right-to-left mark (U+200F) that can be pasted in with Arabic text, or a zero-width space (U+200B). With 2,000 in Winter's water, a voucher was entered and then entered again with U+200F at its end. Both got 201, and the claim had 2,140 due for one payment. After a disallowance and a void, the same mark had 600 proposed to Winter again. "17" and "١٧" also count as different, and so do a hyphen and an en dash.
2. **Should an entry with a void expense's voucher be warned of its refunds?** With 2,000 in Winter's water, 400 was refunded, and the expense was voided and entered again for the voucher's 1,000. All 1,000 was claimed, though the office paid 600. The ticket asks for this, but nothing tells whoever enters it, or finance.
3. **Should a voucher be required?** An expense of 600 with none was disallowed, voided and entered again, and all 600 was proposed to the grant that had rejected it.
4. **Should a donor be able to reject a cost that finance has withdrawn?** Finance withdrew Winter's whole line, so the donor's disallowance got 409 `already_decided`. A fresh proposal then gave Winter the 600 again. The donor can still disallow it on the next claim.
5. **What should a refund do when it reaches claimed cost?** This is the open question in NOTES.md. With 600 claimed and 400 unfunded, a refund of 500 got 409 `claimed`. It was recorded once 100 had been withdrawn, and the claim then had 535 due. Until finance does that, the books don't show that the supplier paid anything back.

The limit that README.md names is real. With 200 grants of 16,000 locations each, entering an expense in their category got 500. You've already accepted that.

### What was tried
- 100 random histories of about 100 changes each, over HTTP, against a model written for this review. They mixed entries, vouchers, both kinds of proposal, claims, decisions, credits, refunds, voids and amendments. Every share, balance and `due` agreed, and so did the totals in the report on unclaimed spending.
- The edges of dates and amounts, odd text, unknown and repeated fields, and bad paging.
- Strangers, the wrong roles, another donor, a replaced token, and repeats with one `Idempotency-Key`.
- 60 rounds of refunds, a claim, a disallowance, a withdrawal, a proposal and a void, sent at once for one expense.
- Killing the server during a claim of 20,000 lines. Two retries made one claim, numbered 1.
- 100,000 shares on one budget line, loaded by SQL. A claim of 20,000 took 6 to 9 s, and every other request under 1.3 s. Then 9,000 entries and 4,000 disallowances by HTTP.
- 30 grants of 8,000 budget lines each. The report on lapsing money still answered, in 14 s.

Upgrading from an older build, and two copies on one database under load, weren't tried.
