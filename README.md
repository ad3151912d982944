# Committed Download Traffic

An HTTP service on Postgres for a podcast network that promises its hosting suppliers a minimum of
download traffic each quarter, by region. It matches traffic to those commitments, checks the
shortfall and overage charges on each bill, and shows which prepaid gigabytes are about to expire.
NOTES.md has the rules.

A region that falls short pays for the difference, which becomes a prepaid balance. The contract's
`makeup_quarters` says for how many more quarters that can be used, and its `shift_percent` says how
much of it the other regions may use. Both are 0 if they're left out. Traffic above a region's minimum
draws on those balances, soonest to expire first, and the rest is overage.

Among balances that expire together:
1. Each region uses its own: first the parts that can't be shifted (`left_gb` less `shiftable_gb`),
   oldest balance first, and then the rest, oldest first.
2. The remaining shares are offered, oldest balance first, with ties by the name of the balance's
   region. Each goes first to the region with the highest overage price, with ties by name.

Names are in ASCII order. This order isn't always the cheapest: a region can use up its own balance
while another, whose overage costs more, could have had a share of it.

A quarter that was approved under the earlier order of draws keeps it. There each region used its own
balances whole, oldest first, and the shares went, oldest first, by the order of the contract's regions.

An amendment changes a contract from its `from_quarter` on. It has a `reference`, and at least one of
`commitments`, `makeup_quarters`, `shift_percent` and `last_quarter`. Whatever it leaves out stays, and
`commitments` replaces the whole list. In each quarter, each term comes from the amendment that gives it
and has the latest `from_quarter` up to that quarter. In a tie, the one entered last wins. So an amendment
may begin before others, unless it has a `last_quarter`. To keep prepaid traffic through a renewal, extend
the contract before its last quarter's bill is approved.

For a supplier that rounds, a bill may have a `tolerance_gb` from 0 to 10, which is 0 if it's left out.
Each charge's gigabytes may be off from ours by that much, in either direction, as long as its amount is
those gigabytes at the quarter's price. Such a charge is listed in `tolerated`, and not in `differences`.
Statements and balances still go by our own figures. No tolerance lets overage through while a balance
that its region could use remains, or in a quarter where the region fell short. If a bill has more than 0 GB
of both kinds for a region, neither charge is tolerated. One that isn't exact is a difference, with the
reason that it would have with no tolerance.

A confirmation's reply and a pending bill have `unmatched`, which shows traffic under a misspelled region.
It lists each of the supplier's regions that has more than 0 GB in that quarter and is under no contract
then, with its `region` and total `gigabytes`, in ASCII order. It blocks nothing, since not every region has
a commitment, and it's empty for a decided bill or an approved quarter. **A misspelled supplier isn't
noticed.** Only `GET /usage?unmatched=true` shows that traffic.

## Running it
Build it with `stet build`, which writes tmp/main. It needs Postgres 14 or later, named by
`DATABASE_URL`, and an `ADMIN_TOKEN` of at least 16 bytes. `HOST` and `PORT` default to
127.0.0.1:8080, and `HOSTS` lists the names that it answers to. This runs it on a development database:

    export ADMIN_TOKEN=$(openssl rand -hex 16)
    kit/bin/with-database tmp/main &

Once it says that it's ready, add an accountant and an engineer:

    api() { curl -s "127.0.0.1:8080$2" -H "Authorization: Bearer $1" "${@:3}"; echo; }
    api $ADMIN_TOKEN /accounts --json '{"name": "Ann", "role": "accountant"}'
    api $ADMIN_TOKEN /accounts --json '{"name": "Eve", "role": "engineer"}'
    ANN=$(api $ADMIN_TOKEN /accounts/2/token -X POST | cut -d'"' -f4)
    EVE=$(api $ADMIN_TOKEN /accounts/3/token -X POST | cut -d'"' -f4)

Then enter a contract and a quarter that falls 400 GB short, confirm that usage, and enter its bill:

    api $ANN /contracts --json '{"supplier": "acme", "reference": "MSA-12",
      "first_quarter": "2026-Q4", "last_quarter": "2027-Q4", "makeup_quarters": 2,
      "commitments": [{"region": "eu", "minimum_gb": 1000,
        "price_per_gb": 0.02, "overage_price_per_gb": 0.05}]}'
    api $EVE /usage/acme/eu/2026-11-05 -X PUT --json '{"gigabytes": 600}'
    api $EVE /contracts/1/quarters/2026-Q4/confirm -X POST
    api $ANN /bills --json '{"contract_id": 1, "quarter": "2026-Q4", "reference": "INV-7",
      "charges": [{"region": "eu", "kind": "shortfall", "gigabytes": 400, "amount": 8.00}]}'
    api $ANN /bills/1
    api $ANN /bills/1/approve -X POST
    api $ANN '/prepaid?expiring_within_days=180'

This extends the contract by a year:

    api $ANN /contracts/1/amendments --json '{"reference": "MSA-12-A",
      "from_quarter": "2027-Q4", "last_quarter": "2028-Q4"}'

**Stop every older copy of the server before an upgrade.** One that's still running goes by its own rules,
and could confirm or approve a quarter on the wrong terms. Once the database has been upgraded, no earlier
release can start on it.

## Routes
Anyone with a token may read. A write may carry an `Idempotency-Key`, which makes a retry safe.

| Route | Who | What it does |
|-|-|-|
| `POST /accounts` | admin | Adds an `engineer`, an `accountant` or an `admin` |
| `POST /accounts/:id/token` | admin | Issues a token, and ends the last one. A retry issues another. Account 1 gets 409, since its token is `ADMIN_TOKEN` |
| `PUT /usage/:supplier/:region/:day` | engineer | Sets or corrects that day's total |
| `GET /usage` | | Lists days, each with the contract that it counts against. Filters: `supplier`, `region`, `quarter`, `unmatched=true` |
| `POST /contracts`, `DELETE /contracts/:id` | accountant | Adds a contract, or deletes one with its amendments and bills if no bill is approved |
| `GET /contracts`, `GET /contracts/:id` | | Shows contracts as first entered, but with the present end as `last_quarter`. The second also has the `amendments`, as they were entered |
| `POST /contracts/:id/amendments` | accountant | Amends, extends or ends a contract. It gives 409 with `quarter_approved`, `later_amendment` or `bill_pending`, or for an overlap with another contract, whichever comes first |
| `DELETE /contracts/:id/amendments/:amendment_id` | accountant | Takes an amendment back, with the same refusals, and then 409 if that would leave more than 50 regions. Here `later_amendment` means that another was entered after it, from the same quarter or a later one |
| `GET /contracts/:id/quarters/:quarter` | | Shows where each gigabyte counted, what's owed, and which balances carry forward or expire. It also has `usage_confirmed`, `days_in_quarter` and each region's prices and `days_entered` |
| `POST /contracts/:id/quarters/:quarter/confirm` | engineer | Says that the quarter's usage is complete, and shows its statement, with `unmatched`. Unless the quarter is approved, it gives 409 with `quarter_not_ended`, or with `no_usage` if a region has no entry, not even of 0 GB |
| `POST /bills` | accountant | Enters a quarter's `shortfall` and `overage` charges, which may be none, and any `tolerance_gb` |
| `GET /bills` | | Lists bills. Filters: `contract_id`, `status` |
| `GET /bills/:id` | | Shows a bill with its `tolerance_gb`, its `differences` from what's owed, the charges that are `tolerated`, any `unmatched` traffic, and in `blocked_by` why it can't be approved yet |
| `POST /bills/:id/approve` | accountant | Approves it and closes its quarter, or gives 409 with `quarter_not_ended`, `earlier_quarter_open`, `usage_not_confirmed` or `charges_differ`, whichever comes first |
| `POST /bills/:id/reject` | accountant | Makes room for a corrected bill |
| `GET /prepaid` | | Lists balances, soonest to expire first. Filters: `supplier`, `expiring_within_days` |
| `GET /healthz` | anyone | Says whether the server is up, without asking the database |

The lists of usage, contracts and bills come in pages, so pass a reply's `next` as `after`. A
difference's `reason` is `prepaid_applies`, `wrong_gigabytes`, `wrong_amount`, `not_billed`,
`billed_twice` or `no_commitment`. In `/prepaid`, `is_paid` says whether that quarter's approved bill
charges the region for more than 0 GB of shortfall, and `to_minimum_gb` is the traffic that the region
still needs this quarter before it can use the balance itself.

## What's proved, and what's tested
**Proved,** for any traffic and any balances that a quarter begins with:
- A region uses no balance until it's above its minimum, and never one that has expired.
- If it uses a balance, nothing that it could have used is left in one that expires sooner. That goes by
  the contract's end as it stood in that quarter. An extension from a later quarter doesn't count, even
  if it has already been entered.
- Each gigabyte counts once: toward the minimum, against one balance, or as overage. A balance falls
  by exactly what it covered, and other regions never get more than its shiftable part.
- No region has overage in a quarter where a share went to one whose overage is cheaper, except under
  the earlier order of draws.
- A new balance is exactly the shortfall, whatever was billed for it. It has the expiry and the share that
  its quarter's terms give.

**Proved of the check on a bill's charges:**
- They pass if all of these hold, and not otherwise:
  - Each charge is for one of the quarter's regions, and isn't billed twice.
  - Its gigabytes are within the tolerance of what's owed. A charge that's left out counts as 0 GB.
  - Its amount is its own gigabytes at its price, to the cent.
  - No overage is billed for a region while it has a balance left, or a share of another region's,
    whatever the tolerance.
  - No overage is billed for a region that fell short in that quarter, or that's also billed a shortfall.
    A charge of 0 GB doesn't count.
- No charge that passes costs more than what's owed, plus the price of the tolerance and a cent. That's
  for each charge, so a whole bill can be over by that much for every charge that it has.
- With no tolerance, only an exact bill passes, and nothing is tolerated.
- If a bill passes and isn't exact, it has a tolerated charge. An exact bill has none.
- For a bill that's already approved, the check leaves out just the last of the five conditions, so an
  approval from before that one still has no differences.

**Proved over a contract's whole life,** for any quarterly totals of usage, and any terms and
amendments that list a region at most once (src/terms.stet, src/statement.stet and src/lifetime.stet):
- In each quarter, each term comes from the amendment that gives it and has the latest `from_quarter` up to
  that quarter, or the last entered of those that tie. Whatever an amendment leaves out stays.
- A quarter's terms, draws and balances don't depend on the order in which amendments from different
  quarters were entered.
- Adding or deleting an amendment changes no earlier quarter's commitments, draws or balances.
- A quarter's traffic is its own regions' totals. It opens with just the last quarter's unused,
  unexpired balances, and one new balance for each shortfall, all dated by the end that applies in that
  quarter. What's left of each is either carried forward or expires.
- Across all quarters, a shortfall covers no more traffic than its size, no more than its own quarter's
  share in other regions, and none before that quarter or after it expires. Nothing else covers any.
- Until its real expiry, under all amendments, each of a shortfall's gigabytes has either covered traffic
  or is still in a balance. After that, none is in any balance.
- A region has overage only once its own unexpired shortfalls are used up, and each other region's is
  used up or has given its whole share.
- Usage in later quarters, or in a region that its quarter doesn't list, never changes a quarter's figures.

**Proved of dates:** which quarter a day is in, its last day, and that it has ended only after that.

**Proved for every route,** including later ones: a route gets the right to approve a bill only after
checking that bill in the same transaction. Going by the rows that were read:
- The bill is pending, and its charges pass the check above, with its own tolerance.
- Its quarter has ended by both the server's clock and the database's, and is confirmed.
- Its contract has at least as many earlier approvals as earlier quarters. It's the database that keeps
  those to one for each quarter.

**Where the proofs stop.** They don't say that overage is as low as it could be, and sometimes it isn't.
They don't say that a request finishes. And they trust the terms, totals, charges, tolerances,
confirmations and approvals that they're handed. So it's only tested that those are read correctly from
the database, that the days' usage is added up, that the right quarters keep the earlier order of draws,
and that src/access.stet gives a route no other way to approve a bill. That each amendment begins within
the contract as it then stood, and that none moves the end before one that was entered earlier, is checked
whenever a contract's terms are used.

**Checked by the database** as each change is saved, whoever sends it. These are tested, and not proved:
- A supplier's region is under one contract in any quarter, and a quarter has one bill that isn't
  rejected.
- A day's usage is filed under its own quarter.
- Account 1 can't be given a token beside `ADMIN_TOKEN`.
- A change to a quarter's usage or to its set of regions withdraws its confirmation.
- A bill is approved only after its quarter has ended, its usage is confirmed and the earlier quarters
  are approved. It has to have its quarter's prices, no charge twice, and no region with more than 0 GB of
  both kinds. To within its tolerance, it has to have the shortfalls, and no more overage than the traffic
  above the minimum.
- A bill's tolerance is from 0 to 10 GB, and never changes.
- A release that has only the earlier order of draws can't approve a bill, and one from before
  amendments can't approve an amended quarter's.
- A decision is final. An approved bill's usage, charges, contract and commitments can't be added to,
  altered, moved or deleted, and no amendment that applies to its quarter can be added, altered or deleted.

**No other program is to write to the database.** It doesn't know the balances, so another program
could approve too much or too little overage within that limit. Another program's usage could also slip
in during a confirmation or an approval, which rely on every writer being serializable. The order of
amendments, their limits and `bill_pending` are checked only by the server.

**Only tested:**
- Draws: the rest of the order among balances that expire together (against a plain model), and that the
  order of a contract's regions doesn't change what's owed or what remains.
- Bills: that one which passes its check is then approved, which charges are in `differences` and which in
  `tolerated`, and which reason a difference or a refusal is given. A search through generated requests
  also checks that every approved bill has no differences.
- That a tolerance changes no statement or balance, and that an upgrade leaves approved quarters and
  their bills as they were.
- When a quarter may be confirmed, when an amendment may be added or deleted, and which confirmations that
  withdraws, and that the database's rules go by the same terms as the server (against books that the tests
  keep).
- What statements, `unmatched` and `/prepaid` show, including `is_paid`.
- Races between requests, who may do what, and that a replaced token stops working.
