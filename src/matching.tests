const now = Quarter { index: 2027 * 4 }

fn used(region: Code, gigabytes: Gigabytes, overage_price: Price = 1) -> Traffic {
  Traffic { region, minimum: 100, used: gigabytes, overage_price }
}

fn prepaid(region: Code, left: Gigabytes, expires_in: Int, shiftable: Gigabytes = 0) -> Balance {
  from = Quarter { index: now.index - 2 }
  Balance { region, from, expires: Quarter { index: now.index + expires_in }, left, shiftable }
}

fn Matching.left(self) -> List<Gigabytes> { @closing.map(balance => balance.left) }

test "a balance isn't touched until the minimum is met" {
  matching = match_traffic(now, [used("eu", each(0, 99.999, 100))], [prepaid("eu", 50, 0)])
  expect matching.left() == [50] and matching.overage == [0] and matching.draws.is_empty()
}

test "the balance that expires soonest goes first, wherever it's listed" {
  matching = match_traffic(now, [used("eu", 160)], [prepaid("eu", 50, 2), prepaid("eu", 50, 1)])
  expect matching.left() == [40, 0] and matching.overage == [0]
}

test "overage is what's left when the balances run out" {
  matching = match_traffic(now, [used("eu", 160.5)], [prepaid("eu", 50, 0)])
  expect matching.left() == [0] and matching.overage == [10.5]
}

test "an expired balance covers nothing" {
  matching = match_traffic(now, [used("eu", 160)], [prepaid("eu", 50, -1)])
  expect matching.left() == [50] and matching.overage == [60]
}

test "other regions share the shiftable part, dearest first and then by name" {
  traffic = [used("us", 115), used("asia", 115), used("oceania", 115, overage_price: 1.000001)]
  matching = match_traffic(now, traffic, [prepaid("eu", 50, 0, shiftable: 20)])
  expect matching.left() == [30] and matching.overage == [15, 10, 0]
}

test "names are in ASCII order" {
  (first, second) = each(("a-z", "a0"), ("a10", "a9"), ("a9", "aa"), ("a", "a-"))
  traffic = [used(second, 110), used(first, 110)]
  expect match_traffic(now, traffic, [prepaid("eu", 10, 0, shiftable: 10)]).overage == [10, 0]

  balances = [prepaid(second, 10, 0, shiftable: 10), prepaid(first, 10, 0, shiftable: 10)]
  expect match_traffic(now, [used("eu", 110)], balances).left() == [10, 0]
}

test "under the earlier order of draws, regions get a share in the order that they're listed" {
  traffic = [used("us", 115), used("asia", 115)]
  matching = match_traffic(now, traffic, [prepaid("eu", 50, 0, shiftable: 20)], :as_listed)
  expect matching.left() == [30] and matching.overage == [0, 10]
}

// README.md gives this as the reason that the order isn't always the cheapest.
test "a region uses up its own balance, even if another's overage is dearer" {
  traffic = [used("eu", 150), used("us", 120, overage_price: 9)]
  expect match_traffic(now, traffic, [prepaid("eu", 50, 0, shiftable: 20)]).overage == [0, 20]
}

test "another region's balance goes before a region's own, if it expires sooner" {
  balances = [prepaid("us", 50, 1), prepaid("eu", 50, 0, shiftable: 20)]
  expect match_traffic(now, [used("us", 130)], balances).left() == [40, 30]
}

test "where balances expire together, a region uses its own first" {
  balances = [prepaid("eu", 50, 0, shiftable: 20), prepaid("us", 20, 0)]
  matching = match_traffic(now, [used("us", 120), used("asia", 120)], balances)
  expect matching.left() == [30, 0] and matching.overage == [0, 0]
}

test "what a region has used can't be shifted as well" {
  traffic = [used("us", 150), used("eu", 145)]
  matching = match_traffic(now, traffic, [prepaid("eu", 50, 0, shiftable: 20)])
  expect matching.left() == [0] and matching.overage == [45, 0]
}
