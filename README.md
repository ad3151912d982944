# Committed Download Traffic

A podcast network promises its hosting suppliers a certain amount of download traffic each quarter, and
pays for it even when it uses less. This HTTP service checks the suppliers' bills against those promises,
and shows which gigabytes were paid for and can still be used. Engineers enter the traffic, and
accountants enter the contracts and the bills. It keeps its data in Postgres.

- A **minimum** is the traffic that a contract promises for one region in each quarter.
- A **shortfall** is the amount by which a region's traffic is below its minimum. The network pays for it.
- A **prepaid balance** is what's left of a shortfall, which can cover traffic above a minimum until it
  expires. The contract says for how many more quarters it lasts, and how much of it other regions may use.
- **Overage** is traffic above the minimum that no prepaid balance covers. It has a price of its own.

For example, a region with a minimum of 1,000 GB that uses 600 GB has a shortfall of 400 GB. If its contract
lets it make that up, and it uses 1,500 GB in the next quarter, the balance covers 400 GB, and 100 GB is
overage.

## From a contract to an approved bill
You need Stet, Postgres 14 or later, bash, openssl and curl 7.82 or later. Run these commands from the
project's folder. They build the server and start it on a development database, which is empty the first
time. The ids below depend on that.

```sh
stet build
export ADMIN_TOKEN=$(openssl rand -hex 16)
kit/bin/with-database tmp/main 2> server.log &
until curl -sfo /dev/null 127.0.0.1:8080/healthz; do sleep 1; done
```

If that keeps waiting, server.log says why. As the admin, add an accountant and an engineer, and get a token
for each.

```sh
api() { curl -s "127.0.0.1:8080$2" -H "Authorization: Bearer $1" "${@:3}"; echo; }
api $ADMIN_TOKEN /accounts --json '{"name": "Ann", "role": "accountant"}'
api $ADMIN_TOKEN /accounts --json '{"name": "Eve", "role": "engineer"}'
ANN=$(api $ADMIN_TOKEN /accounts/2/token -X POST | cut -d'"' -f4)
EVE=$(api $ADMIN_TOKEN /accounts/3/token -X POST | cut -d'"' -f4)
```

**1. Ann enters a contract.** It promises 1,000 GB a quarter in the region eu, and allows two more quarters
to make up a shortfall. The reply is `{"id":1}`.

```sh
api $ANN /contracts --json '{"supplier": "acme", "reference": "MSA-12",
  "first_quarter": "2026-Q4", "last_quarter": "2027-Q4", "makeup_quarters": 2,
  "commitments": [{"region": "eu", "minimum_gb": 1000,
    "price_per_gb": 0.02, "overage_price_per_gb": 0.05}]}'
```

**2. Eve enters the traffic, and confirms that the quarter's is complete.** Traffic is entered by the day,
and here one day has all of it.

```sh
api $EVE /usage/acme/eu/2026-11-05 -X PUT --json '{"gigabytes": 600}'
api $EVE /contracts/1/quarters/2026-Q4/confirm -X POST
```

The confirmation's reply is the quarter's statement. It shows a shortfall of 400 GB, which costs 8.00 and
becomes a prepaid balance. The replies on this page have line breaks added.

```json
{"contract_id":1,"quarter":"2026-Q4","usage_confirmed":true,"days_in_quarter":92,
 "regions":[{"region":"eu","minimum_gb":1000.000,"price_per_gb":0.020000,"overage_price_per_gb":0.050000,
   "used_gb":600.000,"toward_minimum_gb":600.000,"from_prepaid_gb":0.000,"overage_gb":0.000,
   "overage_amount":0.00,"shortfall_gb":400.000,"shortfall_amount":8.00,"days_entered":1}],
 "prepaid_used":[],
 "carried_forward":[{"region":"eu","from_quarter":"2026-Q4","expires_on":"2027-06-30",
   "left_gb":400.000,"shiftable_gb":0.000}],
 "expiring":[],"unmatched":[]}
```

**3. Ann enters the supplier's bill, and looks at how it compares.**

```sh
api $ANN /bills --json '{"contract_id": 1, "quarter": "2026-Q4", "reference": "INV-7",
  "charges": [{"region": "eu", "kind": "shortfall", "gigabytes": 400, "amount": 8.00}]}'
api $ANN /bills/1
```

This bill has no `differences` from what's owed, and no `blocked_by`, so it can be approved. If it were
wrong, Ann would reject it and enter the corrected one.

```json
{"id":1,"contract_id":1,"quarter":"2026-Q4","reference":"INV-7","status":"pending","entered_by":2,
 "tolerance_gb":0.000,"charges":[{"region":"eu","kind":"shortfall","gigabytes":400.000,"amount":8.00}],
 "differences":[],"tolerated":[],"unmatched":[]}
```

**4. Ann approves it.** An approval is final, and closes the quarter to changes. Every quarter needs an
approved bill, in order, even if that bill has no charges.

```sh
api $ANN /bills/1/approve -X POST
```

```json
{"id":1,"contract_id":1,"quarter":"2026-Q4","reference":"INV-7","status":"approved","entered_by":2,
 "decided_by":2,"decided_at":"2027-01-09T02:22:06.149002Z"}
```

**5. Anyone with a token can see what's prepaid, and when it expires.**

```sh
api $ANN /prepaid
```

```json
{"as_of":"2027-01-09","items":[{"contract_id":1,"supplier":"acme","region":"eu","from_quarter":"2026-Q4",
 "expires_on":"2027-06-30","left_gb":400.000,"shiftable_gb":0.000,"days_left":172,"is_paid":true,
 "to_minimum_gb":1000.000}]}
```

**Two of these replies depend on the day,** and are shown as they were on 2027-01-09. The approval's
`decided_at` is the time when you send it. In `/prepaid`, `as_of` and `days_left` change daily, and this
balance is gone after 2027-06-30. From 2027-04-01 until the contract ends, it also lists an unpaid balance of
1,000 GB for each recent quarter that has ended with no traffic entered. The other replies are the same on any
day from 2027-01-01, since a quarter has to have ended before it's confirmed or its bill is approved.

To stop the server, run `kill %%`.

## Running it for real
The program is tmp/main, or out/main after `stet release`. It needs `DATABASE_URL` to name its database, and
an `ADMIN_TOKEN` of at least 16 bytes. It listens on `HOST` and `PORT`, which default to 127.0.0.1 and 8080,
and `HOSTS` lists the names that it answers to. It creates or upgrades its tables when it starts, and several
copies can share one database.

**Stop every older copy of the server before an upgrade.** One that's still running goes by its own rules,
and could confirm or approve a quarter on the wrong terms. There may be no way back, since an earlier release
can't start on an upgraded database that it would misread.

**No other program is to write to the database.** The database doesn't know the balances, so another program
could approve too much or too little overage, up to all the traffic above the minimum. Another program's usage
could also slip in during a confirmation or an approval, which rely on every writer being serializable. The
order of amendments, their limits and `bill_pending` are checked only by the server.

**A misspelled supplier isn't noticed.** Its traffic counts against no contract, and only
`GET /usage?unmatched=true` shows it. A misspelled region shows up in `unmatched`, which is described below.

## How it works
NOTES.md has the rules that must always hold, and the finer points that aren't here.

### Prepaid balances
A contract's `makeup_quarters` says for how many more quarters a shortfall can be used, and its
`shift_percent` says how much of it the other regions may use. Both are 0 if they're left out. The part that
other regions may use is called the share. Traffic above a region's minimum draws on the balances, starting
with those that expire soonest.

Among balances that expire together, the order is this:
1. Each region uses its own. It takes the parts that can't be shifted (`left_gb` less `shiftable_gb`),
   oldest balance first, and then the rest, oldest first.
2. The remaining shares are offered, oldest balance first, with ties by the name of the balance's
   region. Each goes first to the region with the highest overage price, with ties by name.

Names are in ASCII order. This order isn't always the cheapest: a region can use up its own balance
while another, whose overage costs more, could have had a share of it.

An earlier release had another order of draws, and a quarter that was approved under it keeps it. There each
region used its own balances whole, oldest first, and the shares went, oldest first, by the order of the
contract's regions.

### Amendments
An amendment changes a contract from its `from_quarter` on. If the example's server is still running, this
extends its contract by a year.

```sh
api $ANN /contracts/1/amendments --json '{"reference": "MSA-12-A",
  "from_quarter": "2027-Q4", "last_quarter": "2028-Q4"}'
```

An amendment has a `reference`, and at least one of `commitments`, `makeup_quarters`, `shift_percent` and
`last_quarter`. Whatever it leaves out stays, and `commitments` replaces the whole list. In each quarter, each
term comes from the amendment that gives it and has the latest `from_quarter` up to that quarter. In a tie, the
one entered last wins. So an amendment may begin before others, unless it has a `last_quarter`. To keep prepaid
traffic through a renewal, extend the contract before its last quarter's bill is approved.

### Suppliers that round
For a supplier that rounds, a bill may have a `tolerance_gb` from 0 to 10, which is 0 if it's left out.
Each charge's gigabytes may be off from ours by that much, in either direction, as long as its amount is
those gigabytes at the quarter's price. Such a charge is listed in `tolerated`, and not in `differences`.
Statements and balances still go by our own figures. No tolerance lets overage through while a balance
that its region could use remains, or in a quarter where the region fell short. If a bill has more than 0 GB
of both kinds for a region, neither charge is tolerated. One that isn't exact is a difference, with the
reason that it would have with no tolerance.

### Traffic under no contract
A confirmation's reply and a pending bill have `unmatched`, which shows traffic under a misspelled region.
It lists each of the supplier's regions that has more than 0 GB in that quarter and is under no contract
then, with its `region` and total `gigabytes`, in ASCII order. It blocks nothing, since not every region has
a commitment, and it's empty for a decided bill or an approved quarter.

## Routes
Anyone with a token may read. A write may carry an `Idempotency-Key`, which makes a retry safe.

| Route | Who | What it does |
|-|-|-|
| `POST /accounts` | admin | Adds an `engineer`, an `accountant` or an `admin` |
| `POST /accounts/:id/token` | admin | Issues a token, and ends the last one. A retry issues another. Account 1 gets 409, since its token is `ADMIN_TOKEN` |
| `PUT /usage/:supplier/:region/:day` | engineer | Sets or corrects that day's total |
| `GET /usage` | | Lists days, each with the contract that it counts against. Filters: `supplier`, `region`, `quarter`, `unmatched=true` |
| `POST /contracts`, `DELETE /contracts/:id` | accountant | Adds a contract, or deletes one with its amendments and bills if no bill is approved |
| `GET /contracts`, `GET /contracts/:id` | | Shows contracts as first entered, but with the present end as `last_quarter`. The second also has the `amendments`, as they were entered |
| `POST /contracts/:id/amendments` | accountant | Amends, extends or ends a contract. It gives 409 with `quarter_approved`, `later_amendment` or `bill_pending`, or for an overlap with another contract, whichever comes first |
| `DELETE /contracts/:id/amendments/:amendment_id` | accountant | Takes an amendment back, with the same refusals, and then 409 if that would leave more than 50 regions. Here `later_amendment` means that another was entered after it, from the same quarter or a later one |
| `GET /contracts/:id/quarters/:quarter` | | Shows where each gigabyte counted, what's owed, and which balances carry forward or expire. It also has `usage_confirmed`, `days_in_quarter` and each region's prices and `days_entered` |
| `POST /contracts/:id/quarters/:quarter/confirm` | engineer | Says that the quarter's usage is complete, and shows its statement, with `unmatched`. Unless the quarter is approved, it gives 409 with `quarter_not_ended`, or with `no_usage` if a region has no entry, not even of 0 GB |
| `POST /bills` | accountant | Enters a quarter's `shortfall` and `overage` charges, which may be none, and any `tolerance_gb` |
| `GET /bills` | | Lists bills. Filters: `contract_id`, `status` |
| `GET /bills/:id` | | Shows a bill with its `tolerance_gb`, its `differences` from what's owed, the charges that are `tolerated`, any `unmatched` traffic, and in `blocked_by` why it can't be approved yet |
| `POST /bills/:id/approve` | accountant | Approves it and closes its quarter, or gives 409 with `quarter_not_ended`, `earlier_quarter_open`, `usage_not_confirmed` or `charges_differ`, whichever comes first |
| `POST /bills/:id/reject` | accountant | Makes room for a corrected bill |
| `GET /prepaid` | | Lists balances, soonest to expire first. Filters: `supplier`, `expiring_within_days` |
| `GET /healthz` | anyone | Says whether the server is up, without asking the database |

The lists of usage, contracts and bills come in pages, so pass a reply's `next` as `after`. A
difference's `reason` is `prepaid_applies`, `wrong_gigabytes`, `wrong_amount`, `not_billed`,
`billed_twice` or `no_commitment`. In `/prepaid`, `is_paid` says whether that quarter's approved bill
charges the region for more than 0 GB of shortfall, and `to_minimum_gb` is the traffic that the region
still needs this quarter before it can use the balance itself.

## What's proved, and what's only tested
A rule that's proved has been shown by the compiler to hold for every possible input. A rule that's only
tested has been tried on many examples.

**The main rules for prepaid balances are proved,** starting from a contract's terms and each quarter's total
traffic. A region meets its minimum before it uses a balance, and the balance that expires soonest goes first. No
gigabyte is counted twice, no balance is used after it expires, and other regions never get more than the agreed
share.

**The check on a bill is proved too.** A bill passes only if each charge is within the bill's tolerance of what's
owed, and is at the contract's price. It never passes with overage that a remaining balance could cover. The
step that approves a bill is only reached once that bill has passed, and its quarter has ended and is confirmed.

**The rest is only tested.** That includes reading the right figures from the database, adding up the days, what
the replies show, keeping an approved quarter unchanged, and who may do what. Nothing checks that the traffic
that an engineer entered is true, or that a contract was copied correctly.

The lists below give the exact statements. `stet prove --thorough` checks the proofs, and
`stet test --thorough --scripts` runs the tests.

### Proved
**Within one quarter,** these hold for any traffic and any balances that it begins with:
- A region uses no balance until it's above its minimum, and never one that has expired.
- If it uses a balance, nothing that it could have used is left in one that expires sooner. That goes by
  the contract's end as it stood in that quarter. An extension from a later quarter doesn't count, even
  if it has already been entered.
- Each gigabyte counts once: toward the minimum, against one balance, or as overage. A balance falls
  by exactly what it covered, and other regions never get more than its shiftable part.
- No region has overage in a quarter where a share went to one whose overage is cheaper, except under
  the earlier order of draws.
- A new balance is exactly the shortfall, whatever was billed for it. It has the expiry and the share that
  its quarter's terms give.

**The check on a bill's charges** follows these rules (src/right_bill.stet and src/review.stet):
- The charges pass if all of these hold, and not otherwise:
  - Each charge is for one of the quarter's regions, and isn't billed twice.
  - Its gigabytes are within the tolerance of what's owed. A charge that's left out counts as 0 GB.
  - Its amount is its own gigabytes at its price, to the cent.
  - No overage is billed for a region while it has a balance left, or a share of another region's,
    whatever the tolerance.
  - No overage is billed for a region that fell short in that quarter, or that's also billed a shortfall.
    A charge of 0 GB doesn't count.
- No charge that passes costs more than what's owed, plus the price of the tolerance and a cent. That's
  for each charge, so a whole bill can be over by that much for every charge that it has.
- With no tolerance, only an exact bill passes, and nothing is tolerated.
- If a bill passes and isn't exact, it has a tolerated charge. An exact bill has none.
- The earlier rules, which are kept for showing approved bills, leave out just the last of the five
  conditions.

**Over a contract's whole life,** these hold for any quarterly totals of usage, and any terms and
amendments that list a region at most once (src/terms.stet, src/statement.stet and src/lifetime.stet):
- In each quarter, each term comes from the amendment that gives it and has the latest `from_quarter` up to
  that quarter, or the last entered of those that tie. Whatever an amendment leaves out stays.
- A quarter's terms, draws and balances don't depend on the order in which amendments from different
  quarters were entered.
- Adding or deleting an amendment changes no earlier quarter's commitments, draws or balances.
- A quarter's traffic is its own regions' totals. It opens with just the last quarter's unused,
  unexpired balances, and one new balance for each shortfall, all dated by the end that applies in that
  quarter. What's left of each is either carried forward or expires.
- Across all quarters, a shortfall covers no more traffic than its size, no more than its own quarter's
  share in other regions, and none before that quarter or after it expires. Nothing else covers any.
- Until its real expiry, under all amendments, each of a shortfall's gigabytes has either covered traffic
  or is still in a balance. After that, none is in any balance.
- A region has overage only once its own unexpired shortfalls are used up, and each other region's is
  used up or has given its whole share.
- Usage in later quarters, or in a region that its quarter doesn't list, never changes a quarter's figures.

**For dates,** it's proved which quarter a day is in, which day is a quarter's last, and that a quarter has
ended only after that day.

**Every route,** including any that's added later, gets the right to approve a bill only after checking
that bill in the same transaction. These then hold of the rows that were read:
- The bill is pending, and its charges pass the check above, with its own tolerance.
- Its quarter has ended by both the server's clock and the database's, and is confirmed.
- Its contract has at least as many earlier approvals as earlier quarters. It's the database that keeps
  those to one for each quarter.

### Where the proofs stop
They don't say that overage is as low as it could be, and sometimes it isn't.
They don't say that a request finishes. And they trust the terms, totals, charges, tolerances,
confirmations and approvals that they're handed. So it's only tested that those are read correctly from
the database, that the days' usage is added up, that the right quarters keep the earlier order of draws,
and that src/access.stet gives a route no other way to approve a bill. That each amendment begins within
the contract as it then stood, and that none moves the end before one that was entered earlier, is checked
whenever a contract's terms are read.

### Checked by the database
The database checks these as each change is saved, whoever sends it. They're tested, and not proved.
- A supplier's region is under one contract in any quarter, and a quarter has one bill that isn't
  rejected.
- A day's usage is filed under its own quarter.
- Account 1 can't be given a token beside `ADMIN_TOKEN`.
- A change to a quarter's usage or to its set of regions withdraws its confirmation.
- A bill is approved only after its quarter has ended, its usage is confirmed and the earlier quarters
  are approved. It has to have its quarter's prices, no charge twice, and no region with more than 0 GB of
  both kinds. To within its tolerance, it has to have the shortfalls, and no more overage than the traffic
  above the minimum.
- A bill's tolerance is from 0 to 10 GB, and never changes.
- A release that has only the earlier order of draws can't approve a bill, and one from before
  amendments can't approve an amended quarter's.
- A decision is final. An approved bill's usage, charges, contract and commitments can't be added to,
  altered, moved or deleted, and no amendment that applies to its quarter can be added, altered or deleted.

### Only tested
- The rest of the order among balances that expire together is tested against a plain model. It's also tested
  that the order of a contract's regions doesn't change what's owed or what remains.
- It's tested that a bill which passes its check is then approved, and that an approved bill is shown by the
  earlier rules. So are which charges are in `differences` and which in `tolerated`, and which reason a
  difference or a refusal is given. A search through generated requests checks that every approved bill has no
  differences.
- It's tested that a tolerance changes no statement or balance, and that an upgrade leaves approved quarters and
  their bills as they were.
- The tests keep their own books, to check when a quarter may be confirmed, when an amendment may be added or
  deleted, which confirmations that withdraws, and that the database's rules go by the same terms as the server.
- What statements, `unmatched` and `/prepaid` show is tested, including `is_paid`.
- Races between requests are tested, as are who may do what and that a replaced token stops working.
