// Shows how a contract's traffic was matched. Each report is worked out from the usage as it is
// now.
import error
import json { Json }
import time
import server/db { Tx }
import server/http { SignedIn }
import server/row_ids { Id }
import server/verbs { Verbs }
import ./access { Contracts }
import ./contracts
import ./matching { Balance }
import ./quarter { Quarter }
import ./statement { Statement }
import ./units { Amount, Code, Gigabytes }

pub fn add_routes(edit router: http.Router<Text>) {
  router.query("GET /contracts/:id/quarters/:quarter", show_statement)
}

data RegionView {
  region: Code,
  minimum_gb: Gigabytes,
  used_gb: Gigabytes,
  toward_minimum_gb: Gigabytes,
  from_prepaid_gb: Gigabytes,
  overage_gb: Gigabytes,
  overage_amount: Amount,
  shortfall_gb: Gigabytes,
  shortfall_amount: Amount,
}

data DrawView { region: Code, gigabytes: Gigabytes, from_region: Code, from_quarter: Quarter }

data BalanceView {
  region: Code,
  from_quarter: Quarter,
  expires_on: time.Date,
  left_gb: Gigabytes,
  shiftable_gb: Gigabytes,
}

data StatementView is Json {
  contract_id: Id<Contracts>,
  quarter: Quarter,
  regions: List<RegionView>,
  prepaid_used: List<DrawView>,
  carried_forward: List<BalanceView>,
  expiring: List<BalanceView>,
}

fn show_statement(
  _: SignedIn<Text>,
  edit tx: Tx,
  id: Id<Contracts>,
  quarter: Quarter,
) -> StatementView {
  contract = contracts.find(edit tx, id)
  if not contract.terms().covers(quarter) {
    fail error.not_found("the contract has no such quarter")
  }

  settled = contract.statement(edit tx, quarter)
  matched = settled.matching
  StatementView {
    contract_id: id,
    quarter,
    regions: List.filled_by(matched.traffic.size, at => region_view(settled, at)),
    prepaid_used: matched.draws.map(draw => DrawView {
      region: matched.traffic[draw.traffic].region,
      gigabytes: draw.gigabytes,
      from_region: matched.opening[draw.balance].region,
      from_quarter: matched.opening[draw.balance].from,
    }),
    carried_forward: settled.carried_forward().map(balance_view),
    expiring: settled.expiring().map(balance_view),
  }
}

fn region_view(settled: Statement, at: Size) -> RegionView {
  traffic = settled.matching.traffic[at]
  (overage, shortfall) = (settled.charge(at, :overage), settled.charge(at, :shortfall))
  RegionView {
    region: traffic.region,
    minimum_gb: traffic.minimum,
    used_gb: traffic.used,
    toward_minimum_gb: min(traffic.used, traffic.minimum),
    from_prepaid_gb: traffic.excess() - overage.gigabytes,
    overage_gb: overage.gigabytes,
    overage_amount: overage.amount,
    shortfall_gb: shortfall.gigabytes,
    shortfall_amount: shortfall.amount,
  }
}

fn balance_view(balance: Balance) -> BalanceView {
  BalanceView {
    region: balance.region,
    from_quarter: balance.from,
    expires_on: balance.expires.last_day(),
    left_gb: balance.left,
    shiftable_gb: balance.shiftable,
  }
}
