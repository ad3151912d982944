import ./terms { Percent }

const regions: List<Code> = ["eu", "us", "asia"]

fn nth_quarter(n: Int) -> Quarter { Quarter { index: 2026 * 4 + n } }

// Each region promises 10 GB in each of six quarters.
fn terms_with(makeup_quarters: Int, shift_percent: Percent) -> Terms {
  Terms {
    first_quarter: nth_quarter(0),
    last_quarter: nth_quarter(5),
    makeup_quarters,
    shift_percent,
    commitments: regions.map(region => {
      Commitment { region, minimum_gb: 10, price_per_gb: 2, overage_price_per_gb: 3 }
    }),
  }
}

// Each row has one quarter's gigabytes, for each region.
fn totals_of(rows: [[Int; 3]]) -> Totals {
  var totals: Totals = Map()
  for n, row in rows {
    for at, region in regions { totals[(nth_quarter(n), region)] = units.Volume(row[at]) }
  }

  totals
}

test "a shortfall is charged, and can be made up until its last quarter ends" {
  totals = totals_of([[4, 10, 10], [11, 10, 10], [12, 10, 10], [13, 10, 10]])
  statements = List.filled_by(4, n => for_quarter(terms_with(2, 0), totals, nth_quarter(n)))
  expect statements.map(each => each.charge(0, :shortfall).amount) == [12, 0, 0, 0]
  expect statements.map(each => each.charge(0, :overage).amount) == [0, 0, 0, 9]
}

test "with no make-up, a shortfall can only be shifted in its own quarter" {
  (terms, totals) = (terms_with(0, 50), totals_of([[2, 13, 10], [15, 15, 10]]))
  first = for_quarter(terms, totals, nth_quarter(0))
  expect first.matching.overage == [0, 0, 0] and first.charge(0, :shortfall).amount == 16
  expect for_quarter(terms, totals, nth_quarter(1)).matching.overage == [5, 5, 0]
}

test "the shiftable share is for a balance's whole life, and not for each quarter" {
  totals = totals_of([[0, 12, 10], [10, 12, 10], [10, 12, 10]])
  expect for_quarter(terms_with(4, 50), totals, nth_quarter(2)).matching.overage == [0, 1, 0]
}

test "a balance expires with its contract" {
  statement = for_quarter(terms_with(40, 0), totals_of([]), nth_quarter(5))
  expect statement.matching.closing.size == 18 and statement.carried_forward().is_empty()
}

// ## A plain model
// It keeps a voucher for each half gigabyte that was paid for and not used, and spends them singly.

data Voucher {
  expires: Int,
  from: Int,
  owner: Int,
  is_spent: Bool = false,
  is_shifted: Bool = false,
}

// Returns each quarter's overage by region, in half gigabytes. `halves` of every two may be
// shifted.
fn model_overage(rows: [[Int; 3]], makeup: Int, halves: Int) -> List<[Int; 3]> {
  var vouchers = List<Voucher>(), overage = List<[Int; 3]>()
  for now, row in rows {
    var above = [0; 3]
    for owner in 0..3 {
      for _ in row[owner] * 2..20 {
        vouchers.push(Voucher { expires: min(now + makeup, 5), from: now, owner })
      }

      above[owner] = max(row[owner] * 2 - 20, 0)
    }

    while next_use(vouchers, above, now, halves) is some((at, user)) {
      vouchers[at].is_spent = true
      vouchers[at].is_shifted = user != vouchers[at].owner
      above[user] -= 1
    }

    overage.push(above)
  }

  overage
}

fn next_use(vouchers: [Voucher], above: [Int; 3], now: Int, halves: Int) -> (Int, Int)? {
  var uses = List<(Int, Bool, Int, Int)>()
  for at, voucher in vouchers {
    if voucher.is_spent or voucher.expires < now { continue }
    siblings = vouchers.filter(other => other.from == voucher.from and other.owner == voucher.owner)
    may_shift = siblings.count(other => other.is_shifted) < siblings.size * halves / 2
    for user in 0..3 {
      if above[user] > 0 and (user == voucher.owner or may_shift) {
        uses.push((voucher.expires, user != voucher.owner, at, user))
      }
    }
  }

  (_, _, at, user) = try uses.min()
  (at, user)
}

type Used = Int where 0 <= it <= 20
type Makeup = Int where 0 <= it <= 6
type Halves = Int where 0 <= it <= 2

test "every quarter's overage is the model's" (used: [Used; 18], makeup: Makeup, halves: Halves) {
  rows = List.filled_by(6, n => [Int(used[n * 3]), Int(used[n * 3 + 1]), Int(used[n * 3 + 2])])
  for n, expected in model_overage(rows, makeup, halves) {
    statement = for_quarter(terms_with(makeup, halves * 50), totals_of(rows), nth_quarter(n))
    for at in 0..3 {
      expect statement.matching.overage[at].units == expected[at] * 500
    }
  }
}
