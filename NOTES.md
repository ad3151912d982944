# Notes

## Open questions
SPEC.md leaves these open. Each says what the service does until the owner decides.

- **Whose minimum has to be met first?** The region's own. A region that is above its minimum may
  use a prepaid balance while another region of the contract falls short.
- **What does shifting move?** A percentage of each shortfall, gigabyte for gigabyte, whatever the
  regions' prices. The shortfall is still paid in full, and the shifted part covers another region's
  traffic above its minimum, in the same quarter or until the balance expires.
- **Which region gets a balance that several could use?** Its own region, and then the others in
  the order that the contract lists them. The service doesn't search for the cheapest assignment.
- **Does a balance outlive its contract?** No. It expires with the contract at the latest, and a
  renewal doesn't inherit it.
- **May a bill be a little off?** No. Gigabytes and amounts have to match exactly, even where the
  difference is in the network's favor, since an unbilled shortfall would become a balance that
  nobody paid for.
- **Can an approval be undone, or a contract amended?** No. A contract's minimums and prices are the
  same in each of its quarters, and it can only be deleted until its first bill is approved.

## Rules that must always hold
1. We meet this quarter's minimum before we use an earlier shortfall.
2. The prepaid gigabytes that expire soonest are used first.
3. Each gigabyte counts against one commitment, and a prepaid gigabyte is used only once.
4. We never approve overage while we have a prepaid balance that could cover it.
5. We use only what the contract allows: nothing after it expires, and no more in other regions
   than the agreed share.
6. A quarter is approved once, for exactly what we owe, and its figures never change afterward.
7. Only engineers enter usage, and only accountants enter contracts and bills or decide on them.
