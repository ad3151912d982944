// What a contract promises, and what it lets the network do with a shortfall.
import json { Json }
import sql { Row }
import ./matching { Balance, DrawOrder, Traffic }
import ./quarter { Quarter }
import ./units { Code, Gigabytes, Price, Volume }

// A region's minimum for each quarter. A shortfall is charged at `price_per_gb`.
pub data Commitment is Json, Row {
  region: Code,
  minimum_gb: Gigabytes,
  price_per_gb: Price,
  overage_price_per_gb: Price,
}

pub const max_quarters = 40
pub const max_regions = 50

pub type MakeupQuarters = Int where 0 <= it <= max_quarters
pub type Percent = Int where 0 <= it <= 100

// A shortfall can be used for `makeup_quarters` after its own, and `shift_percent` of it can be
// used by the contract's other regions. The quarters in `approved_as_listed` keep the order of
// draws that they were approved under.
pub data Terms {
  first_quarter: Quarter,
  last_quarter: Quarter,
  makeup_quarters: MakeupQuarters,
  shift_percent: Percent,
  commitments: List<Commitment>,
  approved_as_listed: List<Quarter> = [],
}

pub fn Terms.covers(self, quarter: Quarter) -> Bool {
  @first_quarter.index <= quarter.index <= @last_quarter.index
}

pub fn Terms.draw_order(self, quarter: Quarter) -> DrawOrder {
  if @approved_as_listed.has(quarter) { :as_listed } else { :by_price }
}

// The balance that the network gets by paying for this traffic's shortfall.
pub fn Terms.balance_from(self, quarter: Quarter, traffic: Traffic) -> Balance {
  claim result.region == traffic.region and result.from == quarter
  claim result.left.units == max(traffic.minimum.units - traffic.used.units, 0)
  claim result.expires.index == min(quarter.index + @makeup_quarters, @last_quarter.index)

  // The shiftable part is the agreed share, rounded down.
  claim 0 <= result.left.units * @shift_percent - result.shiftable.units * 100 < 100

  left = traffic.shortfall()
  Balance {
    region: traffic.region,
    from: quarter,
    expires: Quarter { index: min(quarter.index + @makeup_quarters, @last_quarter.index) },
    left,
    shiftable: Volume.units(left.units * @shift_percent / 100),
  }
}
