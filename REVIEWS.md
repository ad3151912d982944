# Reviews

## 2027-01-08, of commit aa9e02e
**No bug was found.**

### What was tried
All of it was over HTTP, against the release build on Postgres.
- 500 random contracts against a separate model, written from README.md and NOTES.md, with ties, zero
  prices, amendments added and deleted, and charges at and just past the tolerance. About 13,800
  statements and 2,500 bills agreed, as did the refusals, confirmations, `/prepaid` and pages of `/usage`.
  No approved statement changed.
- Odd numbers, text, days, filters and page cursors, misspelled and repeated fields, and contracts in the
  years 1000 and 9999. None got a 500.
- Strangers, wrong roles, a replaced token, and an `Idempotency-Key` that was reused, sent by someone else,
  or sent 12 times at once.
- 16 callers entering usage, confirming, amending and reading one contract at once, and approvals during
  a bulk load of usage.
- Killing the server while it saved contracts. Each one that it had acknowledged was there, and whole. An
  approval that was sent again after the restart got its first reply.
- 50 regions with usage on every day for 39 quarters (178,500 entries), among 500 other contracts. A
  statement took 0.08 s, and `/prepaid` 0.23 s.

Not tried: an upgrade from an older release, two copies of the server, or a quarter ending while it runs.

### For the owner to decide
Each of these was seen, and each follows README.md or NOTES.md, so none is counted as a bug. The costliest
come first. Unless it says otherwise, a contract lists eu, with a minimum of 1,000 GB at 0.02, and overage
at 0.05.

1. **One day's usage is enough to close a quarter for good.** With 11 GB entered for 1 of 90 days, the
   quarter was confirmed, and a shortfall of 989 GB approved. The second day then got 409. Should
   confirming with days missing have to be asked for?
2. **Approving the last quarter rules out a renewal.** A contract for just 2026-Q4 has two makeup quarters,
   and falls 400 GB short. Once that bill is approved, an extension from 2026-Q4 gets 409, and one from
   2027-Q1 gets 400, so the 400 GB are lost. Likewise, a longer contract can't be ended at a quarter that's
   already approved, and a replacement from the next quarter is refused as an overlap. Should an amendment
   that only moves the end be allowed then?
3. **An extension that's already entered doesn't guide earlier draws, and that can cost money.** A contract
   runs from 2025-Q4 to 2026-Q4, with four makeup quarters and 50% shiftable, and is extended from 2026-Q4
   to 2027-Q4. From 2025-Q4 on, eu uses 600, 1,000, 600, 1,400, 1,000 and 1,400 GB. 2026-Q3 treats both
   balances as expiring together, and takes 200 GB from each, though the newer really lasts half a year
   longer. So 200 GB expire, and 2027-Q1 has 10.00 of overage. With the same extension from 2026-Q3,
   nothing expires and there's no overage. Should a quarter that's still open draw by the real expiry?
4. **Overage isn't always the least possible.** Add us, with overage at 0.50, and make 100% shiftable for
   two quarters. eu falls 400 GB short, and next quarter both are 400 GB over. eu takes its own balance,
   and us owes 200.00, where sharing it would leave 20.00. An earlier ticket accepted this.
5. **A shortfall that was never billed shows as paid.** eu uses 990 GB, with two makeup quarters. A bill with
   no charges and a tolerance of 10 is approved, and `/prepaid` lists 10 GB with `is_paid` true. The
   supplier may not honor them. Should `is_paid` be false when the charge was left out?
6. **A shortfall that nobody could ever use still blocks rounded overage.** With no makeup quarters and no
   share, eu uses 999.8 GB. A bill for 0.3 GB of overage, for 0.02, with a tolerance of 1, gets
   `wrong_gigabytes` and 409. The 0.2 GB shortfall counts as a remaining balance, though this contract lets
   no traffic draw on it. It's part of the open question in NOTES.md, but this part could be allowed
   without an exception to SPEC.md.
7. **Tolerances add up, and one accountant can both set one and approve the bill.** With 50 regions exactly
   at their minimums, nothing is owed. A bill with 10 GB of shortfall and 10 GB of overage in each, 35.00
   in all, is approved with a tolerance of 10. Should a region be allowed both kinds of charge?
8. **`/prepaid` can overstate a balance early in a quarter.** eu carries 400 GB from 2026-Q4, with two makeup
   quarters and 100% shiftable, and an amendment sets no makeup quarters from 2027-Q1. In that quarter eu
   has used 1,300 GB so far, and us, with the same minimum, nothing yet. `/prepaid` still shows 400 GB,
   since eu's extra 300 are set against the shortfall that us has for now. Once us meets its minimum, it
   shows 100.
