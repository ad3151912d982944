# Notes

## Open questions
- **What should confirming answer for a quarter that was approved with no usage in a region?** That
  was possible before there were confirmations. It gives 409 `no_usage`, as for any quarter, though its
  statement shows `usage_confirmed` as true. The alternative is 200.

## Rules that must always hold
1. We meet this quarter's minimum before we use an earlier shortfall.
2. The prepaid gigabytes that expire soonest are used first.
3. Each gigabyte counts against one commitment, and a prepaid gigabyte is used only once.
4. We never approve overage while we have a prepaid balance that could cover it.
5. We use only what the contract allows: nothing after it expires, and no more in other regions
   than the agreed share.
6. A quarter is approved once, for exactly what we owe, and its figures never change afterward, not
   even by an upgrade.
7. Only engineers enter or confirm usage, and only accountants enter contracts and bills or decide
   on them.
8. A token that has been replaced no longer works.
9. What we owe, and which balances remain, never depends on the order in which a contract's regions
   were entered, except through quarters that were approved under the earlier order of draws.
10. We approve a bill only on the very usage that an engineer confirmed, even when requests arrive
    together.

## Other rules
- Quarters are calendar quarters, and days are in UTC. A balance lasts through its last day.
- Usage may be entered before its contract, but not for a day that hasn't begun. A day with no entry
  had no traffic.
- The minimum to meet first is that of the region that uses the balance. Another region may be
  falling short, even the one whose balance it is.
- Shifting moves a share of a shortfall, gigabyte for gigabyte, whatever the regions' prices. The
  shortfall is still paid in full, and the share covers other regions' traffic above their minimums,
  in the same quarter or until the balance expires.
- A balance ends with its contract at the latest, and a renewal doesn't inherit it.
- A bill's gigabytes and amounts must match exactly, even where the difference is in our favor.
- An approval is final, and a contract isn't amended. Its minimums and prices are the same in each
  quarter, and it can only be deleted until its first bill is approved.
- Only a bill's shortfall and overage are checked, and not its ordinary charge for the traffic within
  the minimum. A shortfall costs `price_per_gb`, and making it up costs nothing more.
- Adding a day or changing its total, for a contract's supplier and one of its regions, withdraws that
  quarter's confirmation, even if the change is later reversed. Sending the same total again doesn't.
- Quarters may be confirmed in any order, and missing days are the engineer's to judge. A confirmation
  is deleted with its contract. A retry with the same `Idempotency-Key` gets the first reply, and
  doesn't confirm usage that has changed since.
- A confirmation covers the usage as it is then, which its reply shows. An approved quarter counts as
  confirmed. A bill can be entered, compared and rejected without a confirmation.
- Every quarter needs an approved bill, in order, even if that has no charges.
- A bill can be approved once its quarter has ended by both the server's clock and the database's.
- Each charge is rounded to the cent by itself, a half upward. The currency isn't recorded, so a bill
  has to be entered in its contract's.
- `prepaid_used` lists its lines in the order that each was first drawn on.
- The shiftable share is for a balance's whole life, and is rounded down to 0.001 GB.
- A statement for a quarter that hasn't ended assumes no more traffic. `/prepaid` leaves out the
  current quarter's shortfalls, and takes off what its traffic has used so far.
- The admin is trusted. An admin can issue a token for anyone's account, and what's done with it is
  recorded under that account. No route lists accounts, so after an admin's token has leaked, look in
  the database for any that were added with it.
- The admin manages accounts, and an admin's token can't enter or approve anything. An accountant
  may approve a bill that they entered. To shut someone out, issue their account a new token and
  discard it. For account 1, change `ADMIN_TOKEN` and restart every copy of the server. A request
  that has already begun may still finish.
- Suppliers and regions are named by up to 64 lower-case letters, digits or hyphens, and references
  have up to 200 characters.
- Gigabytes have up to 3 decimal places, prices 6 and amounts 2. A day has at most 100 million GB, a
  minimum at most 10 billion, and a price is at most 10,000. A contract has at most 40 quarters and
  50 regions, and a bill at most 200 charges.
