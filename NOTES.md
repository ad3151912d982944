# Notes

## Open questions
None.

## Rules that must always hold
1. We meet this quarter's minimum before we use an earlier shortfall.
2. The prepaid gigabytes that expire soonest are used first.
3. Each gigabyte counts against one commitment, and a prepaid gigabyte is used only once.
4. We never approve overage while we have a prepaid balance that could cover it, or in a quarter where
   its region fell short, whatever the bill's tolerance.
5. We use only what the contract allows: nothing after it expires, and no more in other regions
   than the agreed share.
6. A quarter is approved once, and its figures never change afterward, not even by an upgrade. An
   approved charge is never further from what we owe than its bill's tolerance, and its amount is always
   its gigabytes at its quarter's price.
7. Only engineers enter or confirm usage, and only accountants enter or amend contracts, and enter or
   decide on bills.
8. A token that has been replaced no longer works.
9. What we owe, and which balances remain, never depends on the order in which a contract's regions
   were entered, except through quarters that were approved under the earlier order of draws.
10. We approve a bill only on the very usage that an engineer confirmed, even when requests arrive
    together.
11. Adding or deleting an amendment never changes the statement of a quarter before its
    `from_quarter`, or of an approved one, even when requests arrive together.
12. Through any amendments, a prepaid gigabyte is used once at most, is never lost before it expires,
    and never comes back after.
13. No supplier's region is ever under two contracts in one quarter.
14. A tolerance never changes a statement or a balance.
15. A bill with no tolerance has to be exactly what we owe, even where the difference is in our favor.
16. A quarter's terms never depend on the order in which amendments from different quarters were entered.
17. We never again approve both a shortfall and overage for one region on one bill.

## Other rules
- Quarters are calendar quarters, and days are in UTC. A balance lasts through its last day.
- Usage may be entered before its contract, but not for a day that hasn't begun. A day with no entry
  had no traffic.
- The minimum to meet first is that of the region that uses the balance. Another region may be
  falling short, even the one whose balance it is.
- Shifting moves a share of a shortfall, gigabyte for gigabyte, whatever the regions' prices. The
  shortfall is still paid in full, and the share covers other regions' traffic above their minimums,
  in the same quarter or until the balance expires.
- A balance keeps the makeup quarters and the share that applied in its own quarter, so a newer one may
  expire first.
- A balance ends with its contract at the latest, and a new contract doesn't inherit it. An extension
  gives back the makeup time that the old end cut off, and no more. An early end cuts it short.
- A statement takes expiry, for its draws and its dates, from the end that applied in its quarter.
  `/prepaid` shows and filters by the real expiry, under all amendments, including future ones.
- A dropped region's balances stay. Other regions, including new ones, can use their shares, and it can
  use them itself if it returns. Meanwhile their `to_minimum_gb` is 0.
- Each charge has the whole tolerance, in either direction. One that isn't billed, or isn't owed, counts
  as 0 GB on that side. It never excuses a charge that's billed twice, or one for a region that the
  quarter doesn't list.
- Overage that rule 4 bars is a difference, with the reason that it would have with no tolerance. Any
  balance that the region could use bars it, however small. So does its own shortfall in that quarter, even
  if other regions have used it all, or none ever could.
- An approved bill keeps its `differences` and `tolerated`, even if rule 4 or 17 would refuse it today.
- A bill's tolerance is fixed when it's entered, and only `GET /bills/:id` shows it. To change it, reject
  the bill and enter it again.
- A shortfall's balance is our own figure, and is drawn on whether or not it's paid. It counts as paid even
  if its approved bill charged a little less, but not if that left it out or charged 0 GB.
- Tolerances add up over a bill's charges, and the accountant who sets one may approve that bill.
- A bill's `reference` needn't be unique, so one invoice can be approved for two quarters.
- Once a quarter is approved, the contract can't be ended at it. Once its last quarter is, it can't be
  extended, and its balances are lost.
- An approval is final. A contract can only be deleted until its first bill is approved, and its
  amendments go with it.
- Each quarter goes by its own terms: in charges, in overlaps, in which contract usage counts against,
  in which usage must be entered before confirming or withdraws a confirmation, and in which usage an
  approval closes.
- An amendment gets 404 for an unknown contract before its body is read. A term that's null gets 400,
  as in a contract. One that only repeats the present terms is accepted.
- An amendment with a `last_quarter` that begins before another gets `later_amendment`, unless it has too
  many regions even without the later ones, which is a 400.
- Adding or deleting an amendment withdraws the confirmation of just those quarters that gain or lose a
  region, or leave the contract.
- Pending bills are compared with the new terms. A rejected bill whose quarter has left the contract
  can still be read, with no differences and nothing tolerated.
- Only a bill's shortfall and overage are checked, and not its ordinary charge for the traffic within
  the minimum. A shortfall costs `price_per_gb`, and making it up costs nothing more.
- Adding a day or changing its total, for a contract's supplier and one of that quarter's regions,
  withdraws the quarter's confirmation, even if the change is later reversed. Sending the same total
  again doesn't.
- Quarters may be confirmed in any order, and missing days are the engineer's to judge. A confirmation
  is deleted with its contract. A retry with the same `Idempotency-Key` gets the first reply, and
  doesn't confirm usage that has changed since.
- A confirmation covers the usage as it is then, which its reply shows. An approved quarter counts as
  confirmed, and confirming it answers 200 and changes nothing, even if it has no usage. A bill can be
  entered, compared and rejected without a confirmation.
- Every quarter needs an approved bill, in order, even if that has no charges.
- A bill gets `quarter_not_ended` until its quarter has ended by both the server's clock and the
  database's. Confirming goes by the server's alone.
- Each charge is rounded to the cent by itself, a half upward. The currency isn't recorded, so a bill
  has to be entered in its contract's.
- `prepaid_used` lists its lines in the order that each was first drawn on.
- The shiftable share is for a balance's whole life, and is rounded down to 0.001 GB.
- A statement for a quarter that hasn't ended assumes no more traffic. `/prepaid` leaves out the
  current quarter's shortfalls, and takes off what its traffic has used so far. Traffic that's drawing on
  one of those shortfalls isn't taken off, so a balance may fall when another region meets its minimum.
- A past quarter with no usage entered is a whole shortfall. Later statements draw on it, and `/prepaid`
  lists it as unpaid, without saying that its quarter isn't confirmed.
- The admin is trusted. An admin can issue a token for anyone's account, and what's done with it is
  recorded under that account. No route lists accounts, so after an admin's token has leaked, look in
  the database for any that were added with it.
- The admin manages accounts, and an admin's token can't enter or approve anything. An accountant
  may approve a bill that they entered. To shut someone out, issue their account a new token and
  discard it. For account 1, change `ADMIN_TOKEN` and restart every copy of the server. A request
  that has already begun may still finish.
- Suppliers and regions are named by up to 64 lower-case letters, digits or hyphens, and references
  have up to 200 characters.
- Gigabytes have up to 3 decimal places, prices 6 and amounts 2. A day has at most 100 million GB, a
  minimum at most 10 billion, and a price is at most 10,000. A contract has at most 40 quarters, 50
  different regions in its life and 100 amendments, and a bill at most 200 charges. A region that never
  applies in any quarter doesn't count toward the 50.
