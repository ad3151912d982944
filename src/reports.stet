// Shows how traffic was matched, and what's still prepaid. Each report is worked out from the usage
// as it is now.
import format
import json { Json }
import time
import server/db { Tx }
import server/http { SignedIn }
import server/row_ids { Id }
import server/verbs { Verbs }
import ./access { Contracts }
import ./bills
import ./contracts { Contract }
import ./matching { Balance }
import ./quarter { Quarter }
import ./statement { Statement }
import ./units { Amount, Code, Gigabytes, Price }

pub fn add_routes(edit router: http.Router<Text>) {
  router.query("GET /contracts/:id/quarters/:quarter", show_statement)
  router.query("GET /prepaid", list_prepaid)
}

// ## Statements

data RegionView {
  region: Code,
  minimum_gb: Gigabytes,
  price_per_gb: Price,
  overage_price_per_gb: Price,
  used_gb: Gigabytes,
  toward_minimum_gb: Gigabytes,
  from_prepaid_gb: Gigabytes,
  overage_gb: Gigabytes,
  overage_amount: Amount,
  shortfall_gb: Gigabytes,
  shortfall_amount: Amount,
  days_entered: Int,
}

data DrawView { region: Code, gigabytes: Gigabytes, from_region: Code, from_quarter: Quarter }

data BalanceView {
  region: Code,
  from_quarter: Quarter,
  expires_on: time.Date,
  left_gb: Gigabytes,
  shiftable_gb: Gigabytes,
}

pub data StatementView is Json {
  contract_id: Id<Contracts>,
  quarter: Quarter,
  usage_confirmed: Bool,
  days_in_quarter: Int,
  regions: List<RegionView>,
  prepaid_used: List<DrawView>,
  carried_forward: List<BalanceView>,
  expiring: List<BalanceView>,
}

// These lists have no text but the contract's regions, which `contract_id` stands for.
pub StatementView is row_ids.Searchable {
  skip regions
  skip prepaid_used
  skip carried_forward
  skip expiring
}

fn show_statement(
  _: SignedIn<Text>,
  edit tx: Tx,
  id: Id<Contracts>,
  quarter: Quarter,
) -> StatementView {
  statement_view(edit tx, contracts.find_covering(edit tx, id, quarter), quarter)
}

pub fn statement_view(edit tx: Tx, contract: Contract, quarter: Quarter) -> StatementView {
  settled = contract.statement(edit tx, quarter)
  matched = settled.matching
  days_entered = contract.days_entered(edit tx, quarter)
  StatementView {
    contract_id: contract.id,
    quarter,
    usage_confirmed: contracts.is_confirmed(edit tx, contract.id, quarter),
    days_in_quarter: quarter.days(),
    regions: List.filled_by(matched.traffic.size, at => region_view(settled, at, days_entered[at])),
    prepaid_used: matched.draws.map(draw => DrawView {
      region: matched.traffic[draw.traffic].region,
      gigabytes: draw.gigabytes,
      from_region: matched.opening[draw.balance].region,
      from_quarter: matched.opening[draw.balance].from,
    }),
    carried_forward: settled.carried_forward().map(balance_view),
    expiring: settled.expiring().map(balance_view),
  }
}

fn region_view(settled: Statement, at: Size, days_entered: Int) -> RegionView {
  traffic = settled.matching.traffic[at]
  (overage, shortfall) = (settled.charge(at, :overage), settled.charge(at, :shortfall))
  RegionView {
    region: traffic.region,
    minimum_gb: traffic.minimum,
    price_per_gb: settled.commitments[at].price_per_gb,
    overage_price_per_gb: settled.commitments[at].overage_price_per_gb,
    used_gb: traffic.used,
    toward_minimum_gb: min(traffic.used, traffic.minimum),
    from_prepaid_gb: traffic.excess() - overage.gigabytes,
    overage_gb: overage.gigabytes,
    overage_amount: overage.amount,
    shortfall_gb: shortfall.gigabytes,
    shortfall_amount: shortfall.amount,
    days_entered,
  }
}

fn balance_view(balance: Balance) -> BalanceView {
  BalanceView {
    region: balance.region,
    from_quarter: balance.from,
    expires_on: balance.expires.last_day(),
    left_gb: balance.left,
    shiftable_gb: balance.shiftable,
  }
}

// ## Prepaid balances

// `is_paid` is false unless an approved bill has charged for the shortfall. `to_minimum_gb` is how
// much more traffic the region needs this quarter before it can use a balance itself, and is 0 if
// the region has been dropped.
data PrepaidView {
  contract_id: Id<Contracts>,
  supplier: Code,
  balance: format.Flat<BalanceView>,
  days_left: Int,
  is_paid: Bool,
  to_minimum_gb: Gigabytes,
}

data Prepaid is Json { as_of: time.Date, items: List<PrepaidView> }

type Days = Int where it >= 0
data Filter is http.Query { supplier: Code? = none, expiring_within_days: Days? = none }

fn list_prepaid(_: SignedIn<Text>, edit tx: Tx, filter: Filter) -> Prepaid {
  today = time.date(Clock.now())
  quarter = Quarter.containing(today) else panic("the clock is past the year 1000")

  var items = List<PrepaidView>()
  for id in contracts.running_in(edit tx, quarter, filter.supplier) {
    items.append(prepaid_under(edit tx, contracts.find(edit tx, id), quarter, today))
  }

  if filter.expiring_within_days is some(days) { items.retain(item => item.days_left <= days) }
  items.sort_by(item => item.days_left)
  Prepaid { as_of: today, items }
}

// Counts the traffic so far in this quarter. Its own shortfalls are left out, since they may yet
// be met, and nobody has paid for them. Unlike a statement, this dates them by the real end.
fn prepaid_under(
  edit tx: Tx,
  contract: Contract,
  quarter: Quarter,
  today: time.Date,
) -> List<PrepaidView> {
  matched = contract.statement(edit tx, quarter).matching
  paid = bills.paid_shortfalls(edit tx, contract.id)
  matched.closing.filter(balance => balance.left > 0 and balance.from < quarter).map(held => {
    balance = contract.terms.redated(held, contract.terms.end())
    traffic = matched.traffic.first_where(each => each.region == balance.region)
    PrepaidView {
      contract_id: contract.id,
      supplier: contract.supplier,
      balance: format.Flat(balance_view(balance)),
      days_left: time.days_between(today, balance.expires.last_day()),
      is_paid: paid.has((balance.from, balance.region)),
      to_minimum_gb: traffic.map(each => each.shortfall()) else 0,
    }
  })
}
