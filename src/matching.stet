// Matches one quarter's traffic to its minimums and to the prepaid balances.
import ./quarter { Quarter }
import ./units { Code, Gigabytes, Volume }

// One region's traffic in the quarter.
pub data Traffic { region: Code, minimum: Gigabytes, used: Gigabytes }

pub fn Traffic.shortfall(self) -> Gigabytes {
  if @used < @minimum { @minimum - @used } else { 0 }
}

pub fn Traffic.excess(self) -> Gigabytes {
  if @used > @minimum { @used - @minimum } else { 0 }
}

// What's left of the shortfall that `region` had in the quarter `from`. It can be used until the
// end of the quarter `expires`, and `shiftable` is how much of it other regions may still use.
pub data Balance {
  region: Code,
  from: Quarter,
  expires: Quarter,
  left: Gigabytes,
  shiftable: Gigabytes,
} where shiftable <= left

fn Balance.available_to(self, region: Str) -> Gigabytes {
  if region == @region { @left } else { @shiftable }
}

// Traffic that a balance covered. Each of the two is given by its position in a Matching.
pub data Draw { traffic: Size, balance: Size, gigabytes: Gigabytes }

// `overage` has an item for each of `traffic`, and `closing` has one for each of `opening`.
pub type Matching {
  pub readonly quarter: Quarter,
  pub readonly traffic: List<Traffic>,
  pub readonly opening: List<Balance>,
  pub readonly draws: List<Draw>,
  pub readonly overage: List<Gigabytes>,
  pub readonly closing: List<Balance>,
}

// Covers as much as it can of the traffic that's above its minimum, and leaves the rest as overage.
pub fn match_traffic(quarter: Quarter, traffic: [Traffic], balances: [Balance]) -> Matching {
  var matching = Matching {
    quarter,
    traffic,
    opening: balances,
    draws: [],
    overage: traffic.map(each => each.excess()),
    closing: balances,
  }

  last = balances.map(balance => balance.expires.index).max() else return matching
  for expiry in quarter.index..last + 1 {
    // Regions use their own balances first, which saves the shiftable parts for those with none.
    matching.offer_expiring(expiry, may_shift: false)
    matching.offer_expiring(expiry, may_shift: true)
  }

  matching
}

fn Matching.offer_expiring(edit self, expiry: Int, may_shift: Bool) {
  for balance in 0..@closing.size {
    if @closing[balance].expires.index == expiry { @offer(balance, may_shift) }
  }
}

fn Matching.offer(edit self, balance: Size, may_shift: Bool) {
  for traffic in 0..@traffic.size {
    if may_shift or @traffic[traffic].region == @closing[balance].region { @draw(traffic, balance) }
  }
}

fn Matching.draw(edit self, traffic: Size, balance: Size) {
  gigabytes = min(@overage[traffic], @closing[balance].available_to(@traffic[traffic].region))
  if gigabytes == 0 { return }

  @overage[traffic] -= gigabytes
  @closing[balance] = @closing[balance].after_use(@traffic[traffic].region, gigabytes)
  @draws.push(Draw { traffic, balance, gigabytes })
}

fn Balance.after_use(self, region: Str, gigabytes: Gigabytes) -> Balance {
  require gigabytes <= @available_to(region)

  left = @left - gigabytes
  shiftable = if region == @region { min(@shiftable, left) } else { @shiftable - gigabytes }
  Balance { ..self, left, shiftable }
}
