// Matches one quarter's traffic to its minimums and to the prepaid balances.
import ./quarter { Quarter }
import ./units { Code, Gigabytes, Price, Volume }

// One region's traffic in the quarter.
pub data Traffic { region: Code, minimum: Gigabytes, used: Gigabytes, overage_price: Price }

pub fn Traffic.shortfall(self) -> Gigabytes {
  if @used < @minimum { @minimum - @used } else { 0 }
}

pub fn Traffic.excess(self) -> Gigabytes {
  if @used > @minimum { @used - @minimum } else { 0 }
}

// What's left of the shortfall that `region` had in the quarter `from`. It can be used until the
// end of the quarter `expires`, and `shiftable` is how much of it other regions may still use.
pub data Balance {
  region: Code,
  from: Quarter,
  expires: Quarter,
  left: Gigabytes,
  shiftable: Gigabytes,
} where shiftable <= left

// Whether any of this balance could cover a region's traffic in a quarter.
pub spec fn Balance.is_eligible(self, region: Str, quarter: Quarter) -> Bool {
  quarter.index <= @expires.index and @left > 0 and (region == @region or @shiftable > 0)
}

// All the traffic that a balance covered for a region. Each of the two is given by its position in
// a Matching.
pub data Draw { traffic: Size, balance: Size, gigabytes: Gigabytes, is_shift: Bool }

// `overage` has an item for each of `traffic`, and `closing` has one for each of `opening`.
pub type Matching {
  pub readonly quarter: Quarter,
  pub readonly traffic: List<Traffic>,
  pub readonly opening: List<Balance>,
  pub readonly draws: List<Draw>,
  pub readonly overage: List<Gigabytes>,
  pub readonly closing: List<Balance>,
}
  claim @overage.size == @traffic.size and @closing.size == @opening.size
  claim every draw in @draws {
    draw.traffic < @traffic.size and draw.balance < @opening.size
  }

  // There's one draw for each region and balance.
  claim every at, draw in @draws {
    every other in 0..at {
      @draws[other].traffic != draw.traffic or @draws[other].balance != draw.balance
    }
  }

  // The minimum is met before a balance is used, and an expired balance is never used.
  claim every draw in @draws {
    @traffic[draw.traffic].used > @traffic[draw.traffic].minimum
      and @quarter.index <= @opening[draw.balance].expires.index
  }

  // Each gigabyte counts once: toward the minimum, against one balance, or as overage.
  claim every at, each in @traffic {
    each.used.units
      == min(each.used.units, each.minimum.units) + covered(@draws, at) + @overage[at].units
  }

  // A balance falls by just what it covered, and keeps its region and its dates.
  claim every at, before in @opening {
    @closing[at].left.units == before.left.units - drawn(@draws, at)
      and @closing[at].region == before.region
      and @closing[at].from == before.from
      and @closing[at].expires == before.expires
  }

  // Other regions never get more than the shiftable part, and the rest of it stays theirs to use.
  claim every at, before in @opening {
    @closing[at].shiftable.units
      == min(before.shiftable.units - shifted(@draws, at), @closing[at].left.units)
  }
  claim every draw in @draws {
    draw.is_shift == (@traffic[draw.traffic].region != @opening[draw.balance].region)
  }

  // A region never passes over a balance that expires sooner than one that it used.
  claim every draw in @draws {
    every other in @closing {
      if other.expires.index < @opening[draw.balance].expires.index {
        not other.is_eligible(@traffic[draw.traffic].region, @quarter)
      }
    }
  }

spec fn covered(draws: [Draw], traffic: Int) -> Int {
  draws.sum(draw => if draw.traffic == traffic { draw.gigabytes.units } else { 0 })
}

pub spec fn drawn(draws: [Draw], balance: Int) -> Int {
  draws.sum(draw => if draw.balance == balance { draw.gigabytes.units } else { 0 })
}

pub spec fn shifted(draws: [Draw], balance: Int) -> Int {
  draws.sum(draw => if draw.balance == balance and draw.is_shift {
    draw.gigabytes.units
  } else {
    0
  })
}

// Whether this balance can do nothing more for this traffic.
spec fn Matching.is_spent_for(self, traffic: Int, balance: Int) -> Bool {
  @overage[traffic] == 0 or not @closing[balance].is_eligible(@traffic[traffic].region, @quarter)
}

spec fn Matching.is_spent(self, balance: Int) -> Bool {
  every traffic in 0..@traffic.size { @is_spent_for(traffic, balance) }
}

spec fn Matching.is_spent_before(self, expiry: Int) -> Bool {
  every at, balance in @opening {
    if balance.expires.index < expiry { @is_spent(at) }
  }
}

// Whether this balance hasn't expired, and all that expire sooner are spent.
spec fn Matching.is_next(self, balance: Int) -> Bool {
  0 <= balance < @opening.size
    and @quarter.index <= @opening[balance].expires.index
    and @is_spent_before(@opening[balance].expires.index)
}

// Whether no region has overage at a higher price than that of one that was given a share.
spec fn Matching.serves_dearest_first(self) -> Bool {
  every draw in @draws {
    every at, each in @traffic {
      if draw.is_shift and each.overage_price > @traffic[draw.traffic].overage_price {
        @overage[at] == 0
      }
    }
  }
}

// Whether these positions in `traffic` go from the highest overage price to the lowest.
spec fn Matching.is_dearest_first(self, takers: [Size]) -> Bool {
  every turn, at in takers {
    every earlier in 0..turn {
      @traffic[takers[earlier]].overage_price >= @traffic[at].overage_price
    }
  }
}

// Whether this has the same inputs as `earlier`, and nothing in it has grown.
spec fn Matching.follows(self, earlier: Matching) -> Bool {
  @quarter == earlier.quarter
    and @traffic == earlier.traffic
    and @opening == earlier.opening
    and (every at, overage in @overage { overage <= earlier.overage[at] })
    and every at, balance in @closing {
      balance.left <= earlier.closing[at].left
        and balance.shiftable <= earlier.closing[at].shiftable
    }
}

// The order of draws among balances that expire together. README.md describes both. `as_listed` is
// only for the quarters that were approved under it. Statements aren't stored, so a change to
// either order would change approved quarters. Add another instead.
pub type DrawOrder = as_listed | by_price

// Covers as much as it can of the traffic that's above its minimum, and leaves the rest as overage.
// `balances` has the oldest first.
pub fn match_traffic(
  quarter: Quarter,
  traffic: [Traffic],
  balances: [Balance],
  order: DrawOrder = :by_price,
) -> Matching {
  claim result.quarter == quarter and result.traffic == traffic and result.opening == balances

  // No region has overage while a balance that it could use remains.
  claim every at, each in traffic {
    every balance in result.closing {
      if result.overage[at] > 0 { not balance.is_eligible(each.region, quarter) }
    }
  }

  // We never pay for overage while a share has gone to a region where overage is cheaper.
  claim if order == :by_price { result.serves_dearest_first() }

  var matching = Matching {
    quarter,
    traffic,
    opening: balances,
    draws: [],
    overage: traffic.map(each => each.excess()),
    closing: balances,
  }

  is_by_price = order == :by_price
  var shares = positions(balances.size), takers = positions(traffic.size)
  if is_by_price {
    shares.sort_by(at => (balances[at].from.index, balances[at].region[..]))
    takers.sort_by(at => (-traffic[at].overage_price.units, traffic[at].region[..]))
  }

  last = balances.map(balance => balance.expires.index).max() else return matching
  for expiry in quarter.index..last + 1 {
    // Every balance that expires sooner has covered all that it can.
    invariant matching.is_spent_before(expiry)

    if is_by_price { matching.offer_to_owners(expiry, spares_share: true) }
    matching.offer_to_owners(expiry, spares_share: false)
    matching.offer_shares(expiry, shares, takers)
  }

  matching
}

// Whether these are the positions in a list of this size, in some order.
spec fn are_positions(order: [Size], size: Int) -> Bool {
  (every at in order { at < size }) and every at in 0..size { order.has(at) }
}

fn positions(size: Size) -> List<Size> {
  claim are_positions(result, size)

  List.filled_by(size, at => at)
}

// Each region draws on its own balances. With `spares_share`, it leaves their shiftable parts.
fn Matching.offer_to_owners(edit self, expiry: Int, spares_share: Bool) {
  proved require @quarter.index <= expiry and @is_spent_before(expiry)
  claim @follows(old self) and @is_spent_before(expiry)
  claim if (old self).serves_dearest_first() { @serves_dearest_first() }

  for balance in 0..@opening.size {
    invariant @follows(old self) and @is_spent_before(expiry)

    if @opening[balance].expires.index != expiry { continue }
    if @traffic.find_where(each => each.region == @opening[balance].region) is some(owner) {
      @draw(owner, balance, spares_share)
    }
  }
}

// Offers each balance to each region. `shares` has the balances' order, and `takers` the regions'.
fn Matching.offer_shares(edit self, expiry: Int, shares: [Size], takers: [Size]) {
  proved require @quarter.index <= expiry and @is_spent_before(expiry)
  proved require are_positions(shares, @opening.size) and are_positions(takers, @traffic.size)
  claim @follows(old self) and @is_spent_before(expiry + 1)
  claim if (old self).serves_dearest_first() and @is_dearest_first(takers) {
    @serves_dearest_first()
  }

  for turn, balance in shares {
    invariant @follows(old self) and @is_spent_before(expiry)
    invariant every done in shares[..turn] {
      @opening[done].expires.index != expiry or @is_spent(done)
    }

    if @opening[balance].expires.index == expiry { @offer(balance, takers) }
  }
}

fn Matching.offer(edit self, balance: Size, takers: [Size]) {
  proved require @is_next(balance) and are_positions(takers, @traffic.size)
  claim @follows(old self) and @is_spent(balance)
  claim if (old self).serves_dearest_first() and @is_dearest_first(takers) {
    @serves_dearest_first()
  }

  for turn, traffic in takers {
    invariant @follows(old self) and @is_next(balance)
    invariant every done in takers[..turn] { @is_spent_for(done, balance) }

    @draw(traffic, balance, spares_share: false)
  }
}

fn Matching.draw(edit self, traffic: Size, balance: Size, spares_share: Bool) {
  proved require traffic < @traffic.size and @is_next(balance)
  claim @follows(old self) and (spares_share or @is_spent_for(traffic, balance))

  if @overage[traffic] == 0 { return }

  edit source = @closing[balance]
  is_shift = @traffic[traffic].region != source.region
  usable = if is_shift { source.shiftable } else { source.left }
  gigabytes = min(@overage[traffic], if spares_share { usable - source.shiftable } else { usable })
  if gigabytes == 0 { return }

  left = source.left - gigabytes
  shiftable = if is_shift { source.shiftable - gigabytes } else { min(source.shiftable, left) }
  source = Balance { ..source, left, shiftable }
  @overage[traffic] -= gigabytes
  if @draws.find_where(draw => draw.traffic == traffic and draw.balance == balance) is some(at) {
    @draws[at].gigabytes += gigabytes
  } else {
    @draws.push(Draw { traffic, balance, gigabytes, is_shift })
  }
}
