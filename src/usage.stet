// Engineers enter how much was downloaded from a supplier, for each region and day.
import error
import json { Json }
import time { Date }
import server/db { Tx }
import server/http
import server/verbs { Verbs }
import ./access { Engineer }
import ./quarter { Quarter }
import ./units { Code, DailyGigabytes }

pub fn add_routes(edit router: http.Router<Text>) {
  router.change("PUT /usage/:supplier/:region/:day", set_usage)
}

data DailyTotal is Json { gigabytes: DailyGigabytes }

// A day has one total, which this replaces, so entering it twice can't count its traffic twice.
fn set_usage(
  engineer: Engineer,
  edit tx: Tx,
  supplier: Code,
  region: Code,
  day: Date,
  total: DailyTotal,
) {
  quarter = Quarter.containing(day) else fail error.bad_request("that day is too long ago")
  error.check(day <= time.date(Clock.now()), "that day hasn't begun", code: "future_day")
  tx.execute("""
    insert into {access.usage_for_engineer(engineer)}
      (supplier, region, day, quarter, gigabytes, entered_by)
    values ({supplier}, {region}, {day}, {quarter}, {total.gigabytes}, {engineer.id})
    on conflict (supplier, region, day)
    do update set gigabytes = excluded.gigabytes, entered_by = excluded.entered_by
    """)
}
