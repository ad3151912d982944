# Reviews
Nothing here is still open. The bug is fixed, and the owner has decided every case, so NOTES.md and README.md
have today's rules. These records say what the program did when it was reviewed.

## 2027-01-08, of commit f537e87
**One small bug was found.** It changes no figure and loses no data. This review looked where the one
below didn't.

### Bug: an approval that's too early by the database's clock is refused with no code
- **Input:** a bill for 2027-Q1 is exact, its usage is confirmed, and the earlier quarters are approved. The
  server's clock has just passed 2027-04-01T00:00Z, and the database's is still in Q1. An accountant sends
  `GET /bills/:id`, and then `POST /bills/:id/approve`.
- **Right answer:** `blocked_by` is `quarter_not_ended`, and the approval gets 409 with that code. NOTES.md
  says that the quarter has to have ended by both clocks, and README.md gives that code for the refusal.
- **What it did:** the bill had no `blocked_by`. The approval got 409 with
  `{"error":"That quarter hasn't ended."}` and no `code`, so a client that goes by the code can't tell that
  it only has to wait. This lasts only as long as the clocks disagree about the quarter.

### What was tried
All of it was over HTTP, against real builds on Postgres 15.
- Upgrades from each of four earlier releases, and through all of them in turn, with 1,152 approvals in
  random contracts. No approved statement or bill changed, and each retry from before an upgrade got its
  first reply. Only the release just before tolerances could start again.
- Upgrades while each of those releases was taking writes, with new copies killed as they started, and
  then two started at once. Each upgrade finished.
- Two copies, with seven callers entering usage, amending, confirming and approving, while 2,597 database
  connections were cut, some just after a commit. In about 28,000 requests, with retries under one
  `Idempotency-Key`, no bill or amendment was lost or doubled. Each of 882 approvals was on confirmed usage,
  and stayed as it was. Five requests got 500 and not 503 ("it can't be done now"), and their retries worked.
- A quarter and a year ending while the server ran, in time zones on both sides of UTC, with its clock
  behind the database's and ahead of it.
- A token replaced on one copy and used at once on the other. It got 401.
- A dump and restore, a collation that ignores hyphens, and a database role with another date style, time
  zone and isolation. Every statement, bill and balance was the same, and paging missed no day.
- 64 contracts of 50 regions and 40 quarters. `/prepaid` listed 121,836 balances in 1.9 s.

Not tried: a pooler, a failover to a standby, or another version of Postgres.

### Cases that the owner has since decided
Cases 1 and 3 were changed. For case 2, older copies are to be stopped before an upgrade. The others stay as
they are.

Each of these was seen, and the costliest come first. A contract lists eu, with a minimum of 1,000 GB at
0.02, and overage at 0.05.

1. **A handover can lock an open quarter's terms for good.** A contract for 2026 has Q1 approved, and is
   ended by an amendment from Q3. Its successor's first quarter, Q4, is approved. Then it turns out that
   the minimum was 800 GB from Q2. That amendment gets `later_amendment`, deleting the early end is refused
   as an overlap, and neither contract can be deleted. With 600 GB used, the right bill of 4.00 gets
   `charges_differ`, and Q3 waits behind it. Each refusal follows README.md.
2. **A copy from before amendments can still confirm an amended quarter.** With commit adad74c still
   serving after the upgrade, an amendment adds us, on the same terms and with no usage entered. The new
   copy refuses to confirm, with `no_usage`, but the old one confirms, and shows only eu. The new copy then
   approves a shortfall of 1,000 GB for us, for 20.00, and us's real usage gets 409. That goes against
   rule 10 in NOTES.md. It isn't counted as a bug only because it takes a build that's two releases old and
   can't be restarted.
3. **Usage under a misspelled region gives no warning if the right one has entries too.** eu has 460 GB,
   over all 92 days, and 540 GB more were entered under `europe`. Neither the confirmation nor the bill
   mentions those, and a shortfall of 540 GB is approved for good. Only `/usage?unmatched=true` would show
   them.
4. **A past quarter with no usage entered shows up as prepaid traffic.** A contract from 2026-Q3, with two
   makeup quarters, has only Q4's 1,400 GB entered. Q4's statement takes 400 GB from Q3's "shortfall", and
   `/prepaid` lists 600 GB more, with `is_paid` false. A bill with no charges has no differences. It can't be
   approved before Q3's, but nothing says that Q3 has no usage.
5. **`/prepaid` lists a balance that no region can use as if it were ready.** eu carries 400 GB with no
   share, and an amendment replaces eu with us. It's listed with `to_minimum_gb` 0, just like a balance
   whose region has met its minimum.
6. **One invoice can be approved twice.** With eu 400 GB short in two quarters, a bill with the reference
   `INV-7` was approved for each.

## 2027-01-08, of commit aa9e02e
**No bug was found.**

### What was tried
All of it was over HTTP, against the release build on Postgres.
- 500 random contracts against a separate model, written from README.md and NOTES.md, with ties, zero
  prices, amendments added and deleted, and charges at and just past the tolerance. About 13,800
  statements and 2,500 bills agreed, as did the refusals, confirmations, `/prepaid` and pages of `/usage`.
  No approved statement changed.
- Odd numbers, text, days, filters and page cursors, misspelled and repeated fields, and contracts in the
  years 1000 and 9999. None got a 500.
- Strangers, wrong roles, a replaced token, and an `Idempotency-Key` that was reused, sent by someone else,
  or sent 12 times at once.
- 16 callers entering usage, confirming, amending and reading one contract at once, and approvals during
  a bulk load of usage.
- Killing the server while it saved contracts. Each one that it had acknowledged was there, and whole. An
  approval that was sent again after the restart got its first reply.
- 50 regions with usage on every day for 39 quarters (178,500 entries), among 500 other contracts. A
  statement took 0.08 s, and `/prepaid` 0.23 s.

Not tried: an upgrade from an older release, two copies of the server, or a quarter ending while it runs.

### Cases that the owner has since decided
Case 5 was changed, and a region can no longer have both kinds of charge, as it did in case 7. The rest stays
as it is.

Each of these was seen, and each follows README.md or NOTES.md, so none is counted as a bug. The costliest
come first. Unless it says otherwise, a contract lists eu, with a minimum of 1,000 GB at 0.02, and overage
at 0.05.

1. **One day's usage is enough to close a quarter for good.** With 11 GB entered for 1 of 90 days, the
   quarter was confirmed, and a shortfall of 989 GB approved. The second day then got 409.
2. **Approving the last quarter rules out a renewal.** A contract for just 2026-Q4 has two makeup quarters,
   and falls 400 GB short. Once that bill is approved, an extension from 2026-Q4 gets 409, and one from
   2027-Q1 gets 400, so the 400 GB are lost. Likewise, a longer contract can't be ended at a quarter that's
   already approved, and a replacement from the next quarter is refused as an overlap.
3. **An extension that's already entered doesn't guide earlier draws, and that can cost money.** A contract
   runs from 2025-Q4 to 2026-Q4, with four makeup quarters and 50% shiftable, and is extended from 2026-Q4
   to 2027-Q4. From 2025-Q4 on, eu uses 600, 1,000, 600, 1,400, 1,000 and 1,400 GB. 2026-Q3 treats both
   balances as expiring together, and takes 200 GB from each, though the newer really lasts half a year
   longer. So 200 GB expire, and 2027-Q1 has 10.00 of overage. With the same extension from 2026-Q3,
   nothing expires and there's no overage.
4. **Overage isn't always the least possible.** Add us, with overage at 0.50, and make 100% shiftable for
   two quarters. eu falls 400 GB short, and next quarter both are 400 GB over. eu takes its own balance,
   and us owes 200.00, where sharing it would leave 20.00. An earlier ticket accepted this.
5. **A shortfall that was never billed shows as paid.** eu uses 990 GB, with two makeup quarters. A bill with
   no charges and a tolerance of 10 is approved, and `/prepaid` lists 10 GB with `is_paid` true. The
   supplier may not honor them.
6. **A shortfall that nobody could ever use still blocks rounded overage.** With no makeup quarters and no
   share, eu uses 999.8 GB. A bill for 0.3 GB of overage, for 0.02, with a tolerance of 1, gets
   `wrong_gigabytes` and 409. The 0.2 GB shortfall counts as a remaining balance, though this contract lets
   no traffic draw on it.
7. **Tolerances add up, and one accountant can both set one and approve the bill.** With 50 regions exactly
   at their minimums, nothing is owed. A bill with 10 GB of shortfall and 10 GB of overage in each, 35.00
   in all, is approved with a tolerance of 10.
8. **`/prepaid` can overstate a balance early in a quarter.** eu carries 400 GB from 2026-Q4, with two makeup
   quarters and 100% shiftable, and an amendment sets no makeup quarters from 2027-Q1. In that quarter eu
   has used 1,300 GB so far, and us, with the same minimum, nothing yet. `/prepaid` still shows 400 GB,
   since eu's extra 300 are set against the shortfall that us has for now. Once us meets its minimum, it
   shows 100.
