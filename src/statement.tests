import random
import ./terms { Amendment, Percent }

const regions: List<Code> = ["eu", "us", "asia"]

fn nth_quarter(n: Int) -> Quarter { Quarter { index: 2026 * 4 + n } }

// Each region promises 10 GB in each of six quarters.
fn terms_with(makeup_quarters: Int, shift_percent: Percent) -> Terms {
  Terms {
    first_quarter: nth_quarter(0),
    last_quarter: nth_quarter(5),
    makeup_quarters,
    shift_percent,
    commitments: regions.map(region => {
      Commitment { region, minimum_gb: 10, price_per_gb: 2, overage_price_per_gb: 3 }
    }),
  }
}

// Each row has one quarter's gigabytes, for each region.
fn history_of(rows: [[Int; 3]]) -> History {
  var totals: Totals = Map()
  for n, row in rows {
    for at, region in regions { totals[(nth_quarter(n), region)] = units.Volume(row[at]) }
  }

  History { totals, approved_as_listed: [] }
}

test "a shortfall is charged, and can be made up until its last quarter ends" {
  history = history_of([[4, 10, 10], [11, 10, 10], [12, 10, 10], [13, 10, 10]])
  statements = List.filled_by(4, n => for_quarter(terms_with(2, 0), history, nth_quarter(n)))
  expect statements.map(each => each.charge(0, :shortfall).amount) == [12, 0, 0, 0]
  expect statements.map(each => each.charge(0, :overage).amount) == [0, 0, 0, 9]
}

test "with no make-up, a shortfall can only be shifted in its own quarter" {
  (terms, history) = (terms_with(0, 50), history_of([[2, 13, 10], [15, 15, 10]]))
  first = for_quarter(terms, history, nth_quarter(0))
  expect first.matching.overage == [0, 0, 0] and first.charge(0, :shortfall).amount == 16
  expect for_quarter(terms, history, nth_quarter(1)).matching.overage == [5, 5, 0]
}

test "the shiftable share is for a balance's whole life, and not for each quarter" {
  history = history_of([[0, 12, 10], [10, 12, 10], [10, 12, 10]])
  expect for_quarter(terms_with(4, 50), history, nth_quarter(2)).matching.overage == [0, 1, 0]
}

test "a balance expires with its contract" {
  statement = for_quarter(terms_with(40, 0), history_of([]), nth_quarter(5))
  expect statement.matching.closing.size == 18 and statement.carried_forward().is_empty()
}

test "a region leaves the shares to others while it has gigabytes that can't be shifted" {
  history = history_of([[0, 10, 10], [0, 10, 10], [20, 20, 10]])
  terms = Terms { ..terms_with(2, 50), last_quarter: nth_quarter(2) }
  statement = for_quarter(terms, history, nth_quarter(2))
  expect statement.matching.overage == [0, 0, 0] and statement.expiring().is_empty()
}

test "an extension gives back the makeup time that the old end cut off, and no more" {
  extension = Amendment { from_quarter: nth_quarter(1), last_quarter: nth_quarter(5) }
  terms = Terms { ..terms_with(2, 0), last_quarter: nth_quarter(1), amendments: [extension] }
  history = history_of([[4, 10, 10], [10, 10, 10], [12, 10, 10], [12, 10, 10]])
  statements = List.filled_by(4, n => for_quarter(terms, history, nth_quarter(n)))
  expect statements.map(each => each.matching.closing.map(balance => balance.expires))
    == [[nth_quarter(1)], [nth_quarter(2)], [nth_quarter(2)], []]
  expect statements.map(each => each.charge(0, :overage).gigabytes) == [0, 0, 0, 2]
}

test "a balance can be carried into the last quarter that there is" {
  (from, last) = (Quarter { index: 39_998 }, Quarter { index: 39_999 })
  extension = Amendment { from_quarter: from, last_quarter: last }
  terms = Terms {
    ..terms_with(40, 0),
    first_quarter: from,
    last_quarter: from,
    amendments: [extension],
  }

  expect for_quarter(terms, history_of([]), last).expiring().size == 6
}

// ## A plain model
// It keeps a voucher for each megabyte that was paid for and not used, and spends them singly. A
// megabyte is the smallest volume, so most shares have to be rounded.

type Minimum = Int where 0 <= it <= 30
type Used = Int where 0 <= it <= 40
type QuarterCount = Int where 0 <= it <= 6
type PriceLevel = Int where 0 <= it <= 2
type Nth = Int where 0 <= it <= 5

// A region's minimum and its price for overage.
data Promise { minimum: Minimum, overage_price: PriceLevel }

// An amendment. A region that has no promise is dropped. Those that are late are entered after the
// others, which are entered in the order of their quarters.
data Change {
  from: Nth,
  promises: [Promise?; 3]?,
  makeup: QuarterCount?,
  percent: Percent?,
  last: Nth?,
  is_late: Bool = false,
}

type Changes = List<Change> where it.size <= 5

// A contract for up to six quarters and three regions, with its traffic. Volumes are in megabytes.
// Its first `quarters_as_listed` were approved under the earlier order of draws.
data Case {
  minimums: [Minimum; 3],
  overage_prices: [PriceLevel; 3],
  used: [[Used; 3]; 6],
  makeup: QuarterCount,
  percent: Percent,
  quarters_as_listed: QuarterCount = 0,
  last: Nth = 5,
  changes: Changes = [],
}

fn Case.unamended(self) -> Case { Case { ..self, last: 5, changes: [] } }

fn Case.promises(self) -> [Promise?; 3] {
  var promises: [Promise?; 3] = [none, none, none]
  for at in 0..3 {
    promises[at] = Promise { minimum: @minimums[at], overage_price: @overage_prices[at] }
  }

  promises
}

// The changes that could have been entered, in order.
fn Case.accepted(self) -> List<Change> {
  var accepted = List<Change>(), last = @last
  for change in @changes.sorted_by(change => if change.is_late { 6 } else { change.from }) {
    if change.from > last or (change.last else last) < change.from { continue }
    if change.last is not none and accepted.any(other => other.from > change.from) { continue }
    accepted.push(change)
    last = change.last else last
  }

  accepted
}

// Generated numbers lean toward the ends of their ranges, where little is shifted or rounded. These
// are spread evenly, so regions often compete for a share.
fn busy_case(seed: u64) -> Case {
  var rng = random.new(seed)
  var case = Case {
    minimums: [20; 3],
    overage_prices: [0; 3],
    used: [[0; 3]; 6],
    makeup: rng.below(7),
    percent: rng.below(101),
  }

  for at in 0..3 {
    case.overage_prices[at] = rng.below(3)
    for now in 0..6 { case.used[now][at] = rng.below(41) }
  }

  case
}

fn some_promise(edit rng: random.Rng) -> Promise? {
  promise = Promise { minimum: 15 + rng.below(11), overage_price: rng.below(3) }
  if rng.below(3) == 0 { none } else { promise }
}

fn amended_case(seed: u64) -> Case {
  var rng = random.new(seed + 1000), case = busy_case(seed)
  case.last = 1 + rng.below(5)
  for _ in 0..4 {
    from = rng.below(6)
    var change = Change { from, promises: none, makeup: none, percent: none, last: none }
    if rng.below(2) == 0 {
      change.promises = [some_promise(edit rng), some_promise(edit rng), some_promise(edit rng)]
    }

    if rng.below(2) == 0 { change.makeup = rng.below(7) }
    if rng.below(2) == 0 { change.percent = rng.below(101) }
    if rng.below(2) == 0 { change.last = from + rng.below(6 - from) }
    change.is_late = change.last is none and rng.below(2) == 0
    case.changes.push(change)
  }

  case
}

// `expires` is worked out afresh in each quarter, from the other fields and the contract's end.
data Voucher {
  from: Int,
  owner: Int,
  makeup: Int,
  percent: Int,
  expires: Int = 0,
  spent_by: Int? = none,
}

// Traffic of `user`'s, which the shortfall that `owner` had in `from` covered.
data Use { user: Code, owner: Code, from: Quarter }

// All that happened in a quarter. Volumes are in megabytes, and shortfalls and overage are by
// region.
data Outcome {
  shortfalls: List<Int>,
  overage: List<Int>,
  uses: List<(Use, Int)>,
  carried: List<Balance>,
  expiring: List<Balance>,
}

fn Case.modeled(self) -> List<Outcome> {
  var vouchers = List<Voucher>(), outcomes = List<Outcome>()
  var promises = @promises(), makeup = @makeup, percent = @percent, last = @last
  for now, row in @used {
    if now > last { break }
    for change in @accepted().filter(change => change.from == now) {
      promises = change.promises else promises
      makeup = change.makeup else makeup
      percent = change.percent else percent
      last = change.last else last
    }

    var above = List.filled(3, 0), uses = Map<Use, Int>()
    for owner in 0..3 {
      promise = promises[owner] else continue
      above[owner] = max(row[owner] - promise.minimum, 0)
      for _ in row[owner]..promise.minimum {
        vouchers.push(Voucher { from: now, owner, makeup, percent })
      }
    }

    for edit voucher in vouchers { voucher.expires = min(voucher.from + voucher.makeup, last) }
    while @next_use(vouchers, above, promises, now) is some((at, user)) {
      edit voucher = vouchers[at]
      voucher.spent_by = user
      above[user] -= 1
      uses.increment(Use {
        user: regions[user],
        owner: regions[voucher.owner],
        from: nth_quarter(voucher.from),
      })
    }

    listed = [0, 1, 2].filter(at => promises[at] is not none)
    outcomes.push(Outcome {
      shortfalls: listed.map(owner => batch(vouchers, now, owner).size),
      overage: listed.map(at => above[at]),
      uses: uses.map((use, count) => (use, count)),
      carried: balances_of(vouchers.filter(voucher => voucher.expires > now)),
      expiring: balances_of(vouchers.filter(voucher => voucher.expires == now)),
    })

    vouchers.retain(voucher => voucher.expires > now)
  }

  outcomes
}

// The vouchers that came from one shortfall.
fn batch(vouchers: [Voucher], from: Int, owner: Int) -> List<Voucher> {
  vouchers.filter(voucher => voucher.from == from and voucher.owner == owner)
}

// Whether other regions would still be within their share, if they spent `more` of this batch.
fn may_shift(siblings: [Voucher], more: Int) -> Bool {
  shifted = siblings.count(voucher => voucher.spent_by is some(user) and user != voucher.owner)
  (shifted + more) * 100 <= siblings.size * siblings[0].percent
}

// Returns the position of the voucher that's spent next, and the region that spends it.
fn Case.next_use(
  self,
  vouchers: [Voucher],
  above: [Int],
  promises: [Promise?],
  now: Int,
) -> (Int, Int)? {
  var uses = List<(Rank, Int, Int)>()
  for at, voucher in vouchers {
    if voucher.spent_by is not none { continue }
    siblings = batch(vouchers, voucher.from, voucher.owner)
    for user in 0..3 {
      promise = promises[user] else continue
      if above[user] > 0 and (user == voucher.owner or may_shift(siblings, 1)) {
        uses.push((@rank(voucher, siblings, user, promise, now), at, user))
      }
    }
  }

  (_, at, user) = try uses.min()
  (at, user)
}

// The lowest goes first, comparing these fields in turn.
data Rank is Ordered {
  expires: Int,
  is_shift: Bool,
  is_shiftable: Bool = false,
  from: Int,
  owner: Text = "",
  cheapness: Int = 0,
  user: Text = "",
}

fn Case.rank(
  self,
  voucher: Voucher,
  siblings: [Voucher],
  user: Int,
  promise: Promise,
  now: Int,
) -> Rank {
  rank = Rank { expires: voucher.expires, is_shift: user != voucher.owner, from: voucher.from }
  if now < @quarters_as_listed { return rank }
  if rank.is_shift {
    return Rank {
      ..rank,
      owner: regions[voucher.owner],
      cheapness: -promise.overage_price,
      user: regions[user],
    }
  }

  Rank { ..rank, is_shiftable: may_shift(siblings, siblings.count(each => each.spent_by is none)) }
}

fn balances_of(vouchers: [Voucher]) -> List<Balance> {
  var balances = List<Balance>()
  for siblings in vouchers.chunks_by(voucher => (voucher.from, voucher.owner)) {
    left = siblings.count(voucher => voucher.spent_by is none)
    if left == 0 { continue }

    var shiftable = 0
    while shiftable < left and may_shift(siblings, shiftable + 1) { shiftable += 1 }
    balances.push(Balance {
      region: regions[siblings[0].owner],
      from: nth_quarter(siblings[0].from),
      expires: nth_quarter(siblings[0].expires),
      left: megabytes(left),
      shiftable: megabytes(shiftable),
    })
  }

  balances
}

fn megabytes(count: Int) -> Gigabytes { units.Volume.units(count) }

fn commitments_of(promises: [Promise?], order: [Int]) -> List<Commitment> {
  order.filter_map(at => promises[at].map(promise => Commitment {
    region: regions[at],
    minimum_gb: megabytes(promise.minimum),
    price_per_gb: 2,
    overage_price_per_gb: units.Rate(promise.overage_price * 1000),
  }))
}

// The case's nth statement, if its contract lists the regions at these positions, in this order.
fn Case.statement(self, n: Int, order: [Int; 3] = [0, 1, 2]) -> Statement {
  var totals: Totals = Map()
  for at, region in regions {
    for now, row in @used {
      if row[at] > 0 { totals[(nth_quarter(now), region)] = megabytes(row[at]) }
    }
  }

  terms = Terms {
    ..terms_with(@makeup, @percent),
    last_quarter: nth_quarter(@last),
    commitments: commitments_of(@promises(), order),
    amendments: @accepted().map(change => Amendment {
      from_quarter: nth_quarter(change.from),
      commitments: change.promises.map(promises => commitments_of(promises, order)),
      makeup_quarters: change.makeup,
      shift_percent: change.percent,
      last_quarter: change.last.map(last => nth_quarter(last)),
    }),
  }

  approved_as_listed = List.filled_by(@quarters_as_listed, now => nth_quarter(now))
  for_quarter(terms, History { totals, approved_as_listed }, nth_quarter(n))
}

// What the real code makes of the case's nth quarter.
fn Case.settled(self, n: Int) -> Outcome {
  statement = @statement(n)
  listed = statement.commitments
  Outcome {
    shortfalls: List.filled_by(listed.size, at => statement.charge(at, :shortfall).gigabytes.units),
    overage: List.filled_by(listed.size, at => statement.charge(at, :overage).gigabytes.units),
    uses: statement.matching.draws.map(draw => {
      source = statement.matching.opening[draw.balance]
      use = Use { user: listed[draw.traffic].region, owner: source.region, from: source.from }
      (use, draw.gigabytes.units)
    }),
    carried: statement.carried_forward(),
    expiring: statement.expiring(),
  }
}

test "every quarter's charges, draws and balances are the model's" (drawn: Case) {
  for case in [drawn.unamended(), drawn] {
    for n, expected in case.modeled() { expect case.settled(n) == expected }
  }
}

test "busy contracts agree with the model" {
  case = Case { ..busy_case(u64(each(0..150))), quarters_as_listed: each(0, 3) }
  for n, expected in case.modeled() { expect case.settled(n) == expected }
}

test "busy contracts agree with the model through their amendments" {
  case = amended_case(u64(each(0..400)))
  for n, expected in case.modeled() { expect case.settled(n) == expected }
}

test "a busy contract agrees with the model at every share" {
  case = Case {
    minimums: [30, 17, 8],
    overage_prices: [1, 2, 1],
    used: [[3, 19, 1], [19, 22, 11], [33, 4, 15], [30, 25, 14], [40, 10, 9], [36, 18, 5]],
    makeup: 2,
    percent: each(0..=100),
  }

  for n, expected in case.modeled() { expect case.settled(n) == expected }
}

// ## The order in which regions were entered

// What's owed and what's left of each balance, by the regions' names.
fn Statement.by_name(self) -> (List<Charge>, List<Balance>) {
  positions = List.filled_by(@commitments.size, at => at)
  charges = positions.flat_map(at => ChargeKind.all.map(kind => @charge(at, kind)))
  (
    charges.sorted_by(charge => charge.region),
    @matching.closing.sorted_by(balance => (balance.region[..], balance.from.index)),
  )
}

fn Case.expect_same_in_any_order(self) {
  last = @accepted().filter_map(change => change.last).last() else @last
  for order in [[0, 2, 1], [1, 0, 2], [1, 2, 0], [2, 0, 1], [2, 1, 0]] {
    for n in 0..=last {
      expect @statement(n, order).by_name() == @statement(n).by_name()
    }
  }
}

test "what's owed and what remains don't depend on the order of the regions" (case: Case) {
  Case { ..case.unamended(), quarters_as_listed: 0 }.expect_same_in_any_order()
  Case { ..case, quarters_as_listed: 0 }.expect_same_in_any_order()
}

test "in busy contracts, the order of the regions changes neither what's owed nor what remains" {
  busy_case(u64(each(0..150))).expect_same_in_any_order()
}

test "in amended contracts, the order of the regions changes neither what's owed nor what remains" {
  amended_case(u64(each(0..150))).expect_same_in_any_order()
}
