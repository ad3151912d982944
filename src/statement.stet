// Works out a contract's quarters in order, carrying balances from each to the next. Statements and
// balances are never stored, since they follow from the terms and the usage.
import json { Json }
import sql { Row }
import ./matching { Balance, Matching, Traffic }
import ./quarter { Quarter }
import ./terms { Commitment, Terms }
import ./units { Amount, Code, Gigabytes }

// A supplier's traffic. A quarter and region that aren't listed had none.
pub type Totals = Map<(Quarter, Code), Gigabytes>

// `matching` has the traffic of each commitment, in the same order.
pub type Statement { pub readonly commitments: List<Commitment>, pub readonly matching: Matching }
  claim @commitments.size == @matching.traffic.size
  claim every at, traffic in @matching.traffic {
    traffic.region == @commitments[at].region and traffic.minimum == @commitments[at].minimum_gb
  }

  // No region has overage while a balance that it could use remains.
  claim every at, commitment in @commitments {
    every balance in @matching.closing {
      if @matching.overage[at] > 0 {
        not balance.is_eligible(commitment.region, @matching.quarter)
      }
    }
  }

pub fn for_quarter(terms: Terms, totals: Totals, quarter: Quarter) -> Statement {
  require terms.covers(quarter)
  claim result.matching.quarter == quarter and result.commitments == terms.commitments

  var carried = List<Balance>()
  for index in terms.first_quarter.index..quarter.index {
    carried = settle(terms, totals, Quarter { index }, carried).carried_forward()
  }

  settle(terms, totals, quarter, carried)
}

fn settle(terms: Terms, totals: Totals, quarter: Quarter, carried: [Balance]) -> Statement {
  claim result.matching.quarter == quarter and result.commitments == terms.commitments

  traffic = terms.commitments.map(commitment => Traffic {
    region: commitment.region,
    minimum: commitment.minimum_gb,
    used: totals.get((quarter, commitment.region)) else 0,
  })

  // This quarter's shortfalls count at once, since other regions may use their shiftable parts.
  new = traffic.filter(each => each.shortfall() > 0).map(each => terms.balance_from(quarter, each))
  Statement {
    commitments: terms.commitments,
    matching: matching.match_traffic(quarter, traffic, carried + new),
  }
}

pub fn Statement.carried_forward(self) -> List<Balance> {
  @matching.closing.filter(balance => balance.left > 0 and balance.expires > @matching.quarter)
}

// The balances that are lost when the quarter ends.
pub fn Statement.expiring(self) -> List<Balance> {
  @matching.closing.filter(balance => balance.left > 0 and balance.expires == @matching.quarter)
}

// ## Charges

pub type ChargeKind = shortfall | overage
pub ChargeKind is Row

pub data Charge is Json, Row {
  region: Code,
  kind: ChargeKind,
  gigabytes: Gigabytes,
  amount: Amount,
}

// What the supplier may charge for the commitment at this position.
pub fn Statement.charge(self, at: Size, kind: ChargeKind) -> Charge {
  require at < @commitments.size

  commitment = @commitments[at]
  (gigabytes, price) = match kind {
    :shortfall => (@matching.traffic[at].shortfall(), commitment.price_per_gb)
    :overage => (@matching.overage[at], commitment.overage_price_per_gb)
  }

  Charge { region: commitment.region, kind, gigabytes, amount: units.cost(gigabytes, price) }
}
