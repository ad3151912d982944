// Entering usage, and showing the traffic that no contract covers.
import server/scenarios { Reply, anonymous }
import server/test_db
import /src/main { with_server }
import /src/units { Code, Volume }
import ./helpers {
  Draft, Office, admin, amend, approve, confirm, enter_bill, enter_contract, enter_usage, hire,
  lines_of, listing, new_office, office_with, office_with_a_year, reject, shortfall, small,
}

with main

test "only an engineer enters usage" {
  with_server(() => {
    expect enter_usage(anonymous(), "eu", "2027-01-05", "1").status() == 401
    expect enter_usage(hire("ann", :accountant), "eu", "2027-01-05", "1").status() == 403
    expect enter_usage(admin(), "eu", "2027-01-05", "1").status() == 403
  })
}

test "a day's second total replaces its first" {
  with_server(() => {
    eve = hire("eve", :engineer)
    expect enter_usage(eve, "eu", "2027-01-05", "10").status() == 204
    expect enter_usage(eve, "eu", "2027-01-05", "12.5").status() == 204
    expect test_db.rows("select quarter, gigabytes from usage") == [["2027-Q1", "12.500"]]
  })
}

test "usage that can't be right is refused" {
  with_server(() => {
    eve = hire("eve", :engineer)
    for gigabytes in ["-1", "0.0001", "100000000.001", "null"] {
      expect enter_usage(eve, "eu", "2027-01-05", gigabytes).status() == 400
    }

    expect enter_usage(eve, "eu", "2027-03-01", "1").status() == 204
    expect enter_usage(eve, "eu", "2027-03-02", "1").status() == 400
    expect enter_usage(eve, "eu", "0000-01-01", "1").status() == 400
    expect enter_usage(eve, "eu", "2027-02-30", "1").status() == 404
    expect enter_usage(eve, "EU", "2027-01-05", "1").status() == 404
  })
}

// ## Unmatched traffic

test "traffic that no commitment covers is listed, and counts against none" {
  with_server(() => {
    eve = office_with_a_year().engineer
    before = eve.get("/contracts/1/quarters/2026-Q1").body
    for (supplier, region, on_day) in [
      ("acme", "asia", "2026-01-05"),
      ("acme", "eu", "2025-12-31"),
      ("other", "eu", "2026-01-05"),
    ] {
      expect enter_usage(eve, region, on_day, "500", supplier).status() == 204
    }

    expect eve.get("/contracts/1/quarters/2026-Q1").body == before
    expect eve.get("/usage?unmatched=true").int_at("items.size") == 3
    expect eve.get("/usage?unmatched=true").json_at("items.0.contract_id") == "null"

    page = eve.get("/usage?supplier=acme&region=eu&quarter=2026-Q1&limit=1")
    expect page.json_at("items")
      == `[{"supplier":"acme","region":"eu","day":"2026-01-01","gigabytes":59.500,"contract_id":1}]`
    rest = eve.get("/usage?supplier=acme&region=eu&quarter=2026-Q1&after={page.text_at("next")}")
    expect rest.int_at("items.size") == 1 and rest.text_at("items.0.day") == "2026-03-31"
  })
}

fn unmatched_in(shown: Reply) -> List<Text> {
  lines_of(shown, "unmatched", ["region", "gigabytes"])
}

test "a confirmation and a pending bill show the supplier's traffic that's under no contract" {
  with_server(() => {
    office = office_with(Draft {})
    (ann, eve) = (office.accountant, office.engineer)
    expect enter_contract(ann, Draft { ..small, regions: ["us"] }).status() == 201
    for (region, on_day, gigabytes) in [
      ("eu", "2026-01-01", "460"),
      ("europe", "2026-01-01", "500"),
      ("europe", "2026-03-31", "40"),
      ("asia", "2026-02-01", "7"),
      ("test", "2026-02-01", "0"),
      ("us", "2026-02-01", "300"),
      ("europe", "2026-04-01", "9"),
    ] {
      expect enter_usage(eve, region, on_day, gigabytes).status() == 204
    }

    expect enter_usage(eve, "europe", "2026-02-01", "9", supplier: "other").status() == 204
    confirmed = confirm(eve, "2026-Q1")
    expect confirmed.status() == 200
    expect confirmed.json_at("unmatched")
      == `[{"region":"asia","gigabytes":7.000},{"region":"europe","gigabytes":540.000}]`
    expect not office.statement("2026-Q1").contains("unmatched")

    rejected = enter_bill(ann, "2026-Q1", []).int_at("id")
    expect reject(ann, rejected).status() == 200
    expect unmatched_in(eve.get("/bills/{rejected}")).is_empty()

    id = enter_bill(ann, "2026-Q1", [shortfall("eu", "540", "10.80")]).int_at("id")
    pending = eve.get("/bills/{id}")
    expect unmatched_in(pending) == ["asia 7", "europe 540"] and not pending.contains("blocked_by")

    for on_day in ["2026-01-01", "2026-03-31"] {
      expect enter_usage(eve, "europe", on_day, "0").status() == 204
    }

    expect unmatched_in(eve.get("/bills/{id}")) == ["asia 7"] and office.is_confirmed("2026-Q1")
    expect approve(ann, id).status() == 200
    expect unmatched_in(eve.get("/bills/{id}")).is_empty()
    expect unmatched_in(confirm(eve, "2026-Q1")).is_empty()
  })
}

// Contract 1 has eu in 2026-Q2. Another with acme has us then, but e-u only before and ez only
// after, and one with another supplier has e0.
const spellings: List<Code> = ["eu", "us", "ez", "e0", "e-u", "eu-", "ea"]

// The first and last are just outside 2026-Q2.
const days_around: List<Text> = ["03-31", "04-01", "05-15", "06-30", "07-01"]

type Spelling = Int where 0 <= it < 7
type DayAround = Int where 0 <= it < 5

data Stray { is_acme: Bool, spelling: Spelling, day: DayAround, gigabytes: units.DailyGigabytes }
type Strays = List<Stray> where it.size <= 16

fn expect_all_traffic_shown(strays: [Stray]) {
  Office { accountant, engineer } = new_office()
  for draft in [
    Draft { ..small, regions: ["eu"] },
    Draft { ..small, regions: ["e-u"] },
    Draft { ..small, regions: ["e0"], supplier: "other" },
  ] {
    expect enter_contract(accountant, draft).status() == 201
  }

  for (from, region) in [("2026-Q3", "ez"), ("2026-Q2", "us")] {
    expect amend(accountant, from, listing([region]), contract_id: 2).status() == 201
  }

  var totals = Map<Code, Volume>()
  expect enter_usage(engineer, "eu", "2026-04-02", "0").status() == 204
  for stray in Map.of(strays, each => ((each.is_acme, each.spelling, each.day), each)).values() {
    (supplier, region) = (if stray.is_acme { "acme" } else { "other" }, spellings[stray.spelling])
    on_day = "2026-{days_around[stray.day]}"
    expect enter_usage(engineer, region, on_day, "{stray.gigabytes}", supplier).status() == 204
    if stray.is_acme and 1 <= stray.day <= 3 { totals.get_or_insert(region, 0) += stray.gigabytes }
  }

  confirmed = confirm(engineer, "2026-Q2")
  expect confirmed.json_at("regions.0.used_gb") == "{totals.get("eu") else 0}"
  expect engineer.get("/contracts/2/quarters/2026-Q2").json_at("regions.0.used_gb")
    == "{totals.get("us") else 0}"

  totals.retain((region, total) => region != "eu" and region != "us" and total > 0)
  expected = totals.map((region, total) => "{region} {total}".replace(".000", "")).sorted()
  expect unmatched_in(confirmed) == expected
  id = enter_bill(accountant, "2026-Q2", []).int_at("id")
  expect unmatched_in(engineer.get("/bills/{id}")) == expected
}

test "all of a supplier's traffic in a quarter is either in a statement or shown as unmatched" (
  strays: Strays,
) {
  set_time_limit(2m)
  with_server(() => expect_all_traffic_shown(strays))
}
