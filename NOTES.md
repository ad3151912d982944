# Notes

## Open questions
None.

## Rules that must always hold

### Prepaid balances
1. We meet this quarter's minimum before we use an earlier shortfall.
2. The prepaid gigabytes that expire soonest are used first.
3. Each gigabyte counts against one commitment. Through any amendments, a prepaid gigabyte is used once at most,
   is never lost before it expires, and is never used or brought back after that.
4. Other regions use no more of a shortfall than the agreed share.

### Bills
5. An approved charge is never further from what we owe than its bill's tolerance, so a bill with none has to
   be exact, even where the difference is in our favor. Its amount is always its gigabytes at its quarter's
   price.
6. Whatever the tolerance, we never approve overage for a region in any of these cases:
   - A prepaid balance that could cover it remains, however small.
   - It fell short in that quarter, even if other regions have used all of that shortfall, or none ever could.
   - The same bill charges it for a shortfall.
7. A tolerance never changes a statement or a balance.
8. We approve a bill only on the very usage that an engineer confirmed, even when requests arrive together.
9. A quarter is approved once, and its figures never change afterward, not even by an upgrade. That includes
   its bill's `differences` and `tolerated`, even if rule 6 would refuse that bill today.

### Contracts and amendments
10. No supplier's region is ever under two contracts in one quarter.
11. Adding or deleting an amendment never changes the statement of a quarter before its `from_quarter`, or of an
    approved one, even when requests arrive together.
12. A quarter's terms never depend on the order in which amendments from different quarters were entered. What
    we owe, and which balances remain, never depends on the order in which a contract's regions were entered,
    except through quarters that were approved under the earlier order of draws.

### Access
13. Only engineers enter or confirm usage. Only accountants enter or amend contracts, and enter or decide on
    bills.
14. A token that has been replaced no longer works.

## Other rules

### Usage and confirmations
- Quarters are calendar quarters, and days are in UTC.
- Usage may be entered before its contract, but not for a day that hasn't begun. A day with no entry had no
  traffic.
- Quarters may be confirmed in any order, and missing days are the engineer's to judge. Only the server's clock
  says whether a quarter has ended and can be confirmed.
- A confirmation covers the usage as it is then, which its reply shows. A retry with the same `Idempotency-Key`
  gets the first reply, and doesn't confirm usage that has changed since.
- Adding a day or changing its total, for a contract's supplier and one of that quarter's regions, withdraws
  the quarter's confirmation, even if the change is later reversed. Sending the same total again doesn't.
- Adding or deleting an amendment withdraws the confirmation of just those quarters that gain or lose a region,
  or leave the contract. A confirmation is deleted with its contract.
- An approved quarter counts as confirmed. Confirming it answers 200 and changes nothing, even if it has no
  usage.

### Prepaid balances
- The minimum to meet first is that of the region that uses the balance. Another region may be falling short,
  even the one whose balance it is.
- A share covers other regions' traffic gigabyte for gigabyte, whatever their prices, from the shortfall's own
  quarter on. It's for the balance's whole life, and is rounded down to 0.001 GB.
- A balance is drawn on whether or not it's paid.
- A balance keeps the makeup quarters and the share that applied in its own quarter, so a newer one may expire
  first. It lasts through its last day.
- A balance ends with its contract at the latest, and a new contract doesn't inherit it. An extension gives
  back the makeup time that the old end cut off, and no more. An early end cuts it short.
- A dropped region's balances stay. Other regions, including new ones, can use their shares, and it can use
  them itself if it returns. Meanwhile their `to_minimum_gb` is 0.

### Statements and `/prepaid`
- A statement takes expiry, for its draws and its dates, from the end that applied in its quarter. `/prepaid`
  shows and filters by the real expiry, under all amendments, including future ones.
- `prepaid_used` lists its lines in the order that each was first drawn on.
- A statement for a quarter that hasn't ended assumes no more traffic. `/prepaid` leaves out the current
  quarter's shortfalls, and takes off what its traffic has used so far. Traffic that's drawing on one of those
  shortfalls isn't taken off, so a balance may fall when another region meets its minimum.
- A past quarter with no usage entered is a whole shortfall. Later statements draw on it, and `/prepaid` lists
  it as unpaid, without saying that its quarter isn't confirmed.

### Bills
- Only a bill's shortfall and overage are checked, and not its ordinary charge for the traffic within the
  minimum. A shortfall costs `price_per_gb`, in full even if it's shared, and making it up costs nothing more.
- Each charge is rounded to the cent by itself, a half upward. The currency isn't recorded, so a bill has to be
  entered in its contract's.
- A bill's `reference` needn't be unique, so one invoice can be approved for two quarters.
- A bill can be entered, compared and rejected without a confirmation.
- Only `GET /bills/:id` shows a bill's tolerance. To change it, reject the bill and enter it again.
- Overage that rule 6 bars is a difference, with the reason that it would have with no tolerance.
- `differences` has the bill's own charges first, in its order, and then those that it left out, in the order
  of the contract's regions.
- A pending or rejected bill is compared with the usage, terms and rules as they are now. A rejected bill whose
  quarter has left the contract can still be read, with no differences and nothing tolerated.

### Amendments
- Each quarter goes by its own terms. That covers its charges, overlaps, which contract its usage counts
  against, which usage it needs before it's confirmed, and which usage an approval closes.
- Once a quarter is approved, the contract can't be ended at it. Once its last quarter is, it can't be extended,
  and its balances are lost.
- An amendment gets 404 for an unknown contract before its body is read. In an amendment or a contract, a term
  that's null gets 400. An amendment that only repeats the present terms is accepted.
- An amendment with a `last_quarter` that begins before another gets `later_amendment`, unless it has too many
  regions even without the later ones, which is a 400.

### Accounts
- The admin is trusted. An admin's token can't enter or approve anything, but it can issue a token for anyone's
  account, and what's done with that is recorded under that account.
- No route lists accounts, so after an admin's token has leaked, look in the database for any that were added
  with it.
- An accountant may approve a bill that they entered, even if they gave it a tolerance.
- To shut someone out, issue their account a new token and discard it. For account 1, change `ADMIN_TOKEN` and
  restart every copy of the server. A request that has already begun may still finish.
- If `ADMIN_TOKEN` is missing or too short, the server exits with status 2 and names that setting.

### Limits
- Suppliers and regions are named by up to 64 lower-case letters, digits or hyphens. A reference has up to 200
  characters, and an account's name has 1 to 100.
- Gigabytes have up to 3 decimal places, prices 6 and amounts 2. A day has at most 100 million GB, a minimum is
  at most 10 billion, and a price is at most 10,000.
- A contract has at most 40 quarters, 100 amendments and 50 different regions in its life. A region that never
  applies in any quarter doesn't count toward the 50. A bill has at most 200 charges.
