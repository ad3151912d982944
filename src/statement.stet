// Works out a contract's quarters in order, carrying balances from each to the next. Statements and
// balances are never stored, since they follow from the terms and the usage.
part lifetime

import json { Json }
import sql { Row }
import ./matching { Balance, DrawOrder, Matching, Traffic }
import ./quarter { Quarter }
import ./terms {
  ends_once, moves_end_too_soon, order_of_entry_is_ignored, Amendment, Commitment, Terms,
}
import ./units { Amount, Code, Gigabytes, Price }

// A supplier's traffic. A quarter and region that aren't listed had none.
pub type Totals = Map<(Quarter, Code), Gigabytes>

// All that a statement needs besides the terms. The quarters in `approved_as_listed` keep the order
// of draws that they were approved under, so that list has no default.
pub data History { totals: Totals, approved_as_listed: List<Quarter> }

fn History.draw_order(self, quarter: Quarter) -> DrawOrder {
  if @approved_as_listed.has(quarter) { :as_listed } else { :by_price }
}

// `matching` has the traffic of each commitment, in the same order.
pub type Statement { pub readonly commitments: List<Commitment>, pub readonly matching: Matching }
  claim @commitments.size == @matching.traffic.size
  claim every at, traffic in @matching.traffic {
    traffic.region == @commitments[at].region and traffic.minimum == @commitments[at].minimum_gb
  }

  // No region has overage while a balance that it could use remains.
  claim every at, commitment in @commitments {
    every balance in @matching.closing {
      if @matching.overage[at] > 0 {
        not balance.is_eligible(commitment.region, @matching.quarter)
      }
    }
  }

// ## From one quarter to the next

spec fn traffic_in(terms: Terms, history: History, quarter: Quarter) -> [Traffic] {
  terms.commitments_in(quarter).map(commitment => Traffic {
    region: commitment.region,
    minimum: commitment.minimum_gb,
    used: history.totals.get((quarter, commitment.region)) else 0,
    overage_price: commitment.overage_price_per_gb,
  })
}

// One balance for each region that falls short.
spec fn new_in(terms: Terms, history: History, quarter: Quarter) -> [Balance] {
  traffic_in(terms, history, quarter)
    .filter(each => each.used < each.minimum)
    .map(each => terms.balance_from(quarter, each))
}

// Just what the quarter before left unused and unexpired. The first quarter gets nothing.
spec fn carried_into(terms: Terms, history: History, index: Int) -> [Balance]? {
  decreases (max(index, 0), 0)

  if index <= terms.first_quarter.index { return [] }
  before = try matching_in(terms, history, index - 1)
  before.closing.filter(balance => balance.left > 0 and balance.expires.index >= index)
}

// Those balances, with the expiry that this quarter's end of the contract gives them, and the new.
spec fn opening_in(
  terms: Terms,
  history: History,
  quarter: Quarter,
  carried: [Balance],
) -> [Balance] {
  carried.map(balance => terms.redated(balance, terms.end_in(quarter)))
    + new_in(terms, history, quarter)
}

// How the quarter with this index is matched. It's none if the contract has no such quarter, or if
// matching it or an earlier one wouldn't return, as when memory runs out.
spec fn matching_in(terms: Terms, history: History, index: Int) -> Matching? {
  decreases (max(index, 0), 1)

  if not (terms.first_quarter.index <= index <= terms.end().index) { return none }
  quarter = Quarter { index }
  traffic = traffic_in(terms, history, quarter)
  opening = opening_in(terms, history, quarter, try carried_into(terms, history, index))
  order = history.draw_order(quarter)
  if opening.size > Size.max_items() { return none }
  if not (matching.match_traffic(quarter, traffic, opening, order) returns _) { return none }
  matching.match_traffic(quarter, traffic, opening, order)
}

pub fn for_quarter(terms: Terms, history: History, quarter: Quarter) -> Statement {
  require terms.covers(quarter)
  claim result.matching.quarter == quarter and result.commitments == terms.commitments_in(quarter)
  claim result.matching.traffic == traffic_in(terms, history, quarter)
  claim matching_in(terms, history, quarter.index) == result.matching

  var carried = List<Balance>()
  for index in terms.first_quarter.index..quarter.index {
    invariant carried_into(terms, history, index) == carried

    carried = settle(terms, history, Quarter { index }, carried).carried_forward()
  }

  settle(terms, history, quarter, carried)
}

fn settle(terms: Terms, history: History, quarter: Quarter, carried: [Balance]) -> Statement {
  proved require terms.covers(quarter) and carried_into(terms, history, quarter.index) == carried
  claim result.matching.quarter == quarter and result.commitments == terms.commitments_in(quarter)
  claim result.matching.traffic == traffic_in(terms, history, quarter)
  claim result.matching.opening == opening_in(terms, history, quarter, carried)
  claim matching_in(terms, history, quarter.index) == result.matching

  commitments = terms.commitments_in(quarter)
  traffic = commitments.map(commitment => Traffic {
    region: commitment.region,
    minimum: commitment.minimum_gb,
    used: history.totals.get((quarter, commitment.region)) else 0,
    overage_price: commitment.overage_price_per_gb,
  })

  // An amendment may have moved the contract's end since the last quarter.
  end = terms.end_in(quarter)
  earlier = carried.map(balance => terms.redated(balance, end))

  // This quarter's shortfalls count at once, since other regions may use their shiftable parts.
  new = traffic.filter(each => each.shortfall() > 0).map(each => terms.balance_from(quarter, each))
  Statement {
    commitments,
    matching: matching.match_traffic(quarter, traffic, earlier + new, history.draw_order(quarter)),
  }
}

pub fn Statement.carried_forward(self) -> List<Balance> {
  // Each balance that can still be used is carried once, as it stands, and no other is.
  claim every balance: Balance {
    is_usable_later = balance.left > 0 and balance.expires.index > @matching.quarter.index
    result.count_of(balance)
      == if is_usable_later { @matching.closing.count_of(balance) } else { 0 }
  }

  @matching.closing.filter(balance => balance.left > 0 and balance.expires > @matching.quarter)
}

// The balances that are lost when the quarter ends.
pub fn Statement.expiring(self) -> List<Balance> {
  // What's left of each unexpired balance is either carried forward or listed here, but not both.
  claim every balance: Balance {
    is_usable = balance.left > 0 and balance.expires.index >= @matching.quarter.index
    result.count_of(balance) + @carried_forward().count_of(balance)
      == if is_usable { @matching.closing.count_of(balance) } else { 0 }
  }

  @matching.closing.filter(balance => balance.left > 0 and balance.expires == @matching.quarter)
}

// ## Charges

pub type ChargeKind = shortfall | overage
pub ChargeKind is Row

pub data Charge is Json, Row {
  region: Code,
  kind: ChargeKind,
  gigabytes: Gigabytes,
  amount: Amount,
}

// What the supplier may charge for the commitment at this position.
pub fn Statement.charge(self, at: Size, kind: ChargeKind) -> Charge {
  require at < @commitments.size

  gigabytes = match kind {
    :shortfall => @matching.traffic[at].shortfall()
    :overage => @matching.overage[at]
  }

  amount = units.cost(gigabytes, @price(at, kind))
  Charge { region: @commitments[at].region, kind, gigabytes, amount }
}

pub fn Statement.price(self, at: Size, kind: ChargeKind) -> Price {
  require at < @commitments.size

  match kind {
    :shortfall => @commitments[at].price_per_gb
    :overage => @commitments[at].overage_price_per_gb
  }
}
