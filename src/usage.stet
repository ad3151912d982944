// Engineers enter how much was downloaded from a supplier, for each region and day.
import error
import json { Json }
import sql { Row }
import time { Date }
import server/db { Page, Tx }
import server/http { SignedIn }
import server/owned
import server/verbs { Verbs }
import ./access { Engineer, Usage }
import ./quarter { Quarter }
import ./units { Code, DailyGigabytes, Gigabytes }

pub fn add_routes(edit router: http.Router<Text>) {
  router.change("PUT /usage/:supplier/:region/:day", set_usage)
  router.read("GET /usage", list_usage)
}

data DailyTotal is Json { gigabytes: DailyGigabytes }

// A day has one total, which this replaces, so entering it twice can't count its traffic twice.
// The database refuses it, with 409, if that quarter's bill has been approved. Otherwise a new day
// or a new total withdraws the quarter's confirmation, by a trigger.
fn set_usage(
  engineer: Engineer,
  edit tx: Tx,
  supplier: Code,
  region: Code,
  day: Date,
  total: DailyTotal,
) {
  quarter = Quarter.containing(day) else fail error.bad_request("that day is too long ago")
  error.check(day <= time.date(Clock.now()), "that day hasn't begun", code: "future_day")
  tx.execute("""
    insert into {access.usage_for_engineer(engineer)}
      (supplier, region, day, quarter, gigabytes, entered_by)
    values ({supplier}, {region}, {day}, {quarter}, {total.gigabytes}, {engineer.id})
    on conflict (supplier, region, day)
    do update set gigabytes = excluded.gigabytes, entered_by = excluded.entered_by
    """)
}

// `contract_id` names the contract that this traffic counts against, if there is one.
data Entry { supplier: Code, region: Code, day: Date, gigabytes: DailyGigabytes, contract_id: Int? }
Entry is Json { writes_null = true }
Entry is Row

fn with_contracts(days: sql.Rows<Usage>) -> sql.Rows<Entry> {
  """
    select usage.supplier, usage.region, usage.day, usage.gigabytes, span.contract_id
    from {days}
    left join {access.spans()} span on span.supplier = usage.supplier and span.region = usage.region
      and usage.quarter between span.first_quarter and span.last_quarter
    """
}

fn unmatched_entries(days: sql.Rows<Usage>) -> sql.Rows<Entry> {
  with_contracts(days).where("contract_id is null and gigabytes > 0")
}

data Filter is http.Query {
  supplier: Code? = none,
  region: Code? = none,
  quarter: Quarter? = none,
  unmatched: Bool = false,
}

fn list_usage(_: SignedIn<Text>, filter: Filter, paging: owned.Wanted<1000>) -> Page<Entry> {
  var days = access.usage()
  if filter.supplier is some(supplier) { days = days.where("supplier = {supplier}") }
  if filter.region is some(region) { days = days.where("region = {region}") }
  if filter.quarter is some(quarter) { days = days.where("quarter = {quarter}") }

  entries = if filter.unmatched { unmatched_entries(days) } else { with_contracts(days) }
  db.page<Entry>(entries, "supplier, region, day", paging.page())
}

// A region's total for a quarter in which it's under no contract, perhaps because it's misspelled.
pub data Unmatched is Json, Row { region: Code, gigabytes: Gigabytes }

// These are sorted here, since the database's collation may not be ASCII's.
pub fn unmatched(edit tx: Tx, supplier: Code, quarter: Quarter) -> List<Unmatched> {
  days = access.usage()
    .where("supplier = {supplier} and day between {quarter.first_day()} and {quarter.last_day()}")
  tx.all<Unmatched>(
    "select region, sum(gigabytes) as gigabytes from {unmatched_entries(days)} group by region"
  ).sorted_by(each => each.region[..])
}
