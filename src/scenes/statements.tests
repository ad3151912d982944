// What a quarter's statement shows. src/statement.tests checks the figures against a model.
import server/scenarios
import /src/main { with_server }
import /src/units { Volume }
import ./helpers {
  Draft, Office, Promise, balances_in, draws_in, enter_usage, lines_of, office_with,
  office_with_a_year, overage_in, small,
}

with main

test "a statement shows where each gigabyte counted" {
  with_server(() => {
    eve = office_with_a_year().engineer
    first = eve.get("/contracts/1/quarters/2026-Q1")
    expect first.json_at("regions.0.toward_minimum_gb") == "60.000"
    expect first.json_at("regions.0.shortfall_gb") == "40.000"
    expect first.json_at("regions.0.shortfall_amount") == "0.80"

    second = eve.get("/contracts/1/quarters/2026-Q2")
    expect second.json_at("regions.1")
      == `{"region":"us","minimum_gb":100.000,`
        + `"price_per_gb":0.020000,"overage_price_per_gb":0.050000,"used_gb":115.000,`
        + `"toward_minimum_gb":100.000,"from_prepaid_gb":10.000,"overage_gb":5.000,`
        + `"overage_amount":0.25,"shortfall_gb":0.000,"shortfall_amount":0.00,"days_entered":1}`
    expect second.json_at("prepaid_used.1")
      == `{"region":"us","gigabytes":10.000,"from_region":"eu","from_quarter":"2026-Q1"}`
    expect second.json_at("carried_forward")
      == `[{"region":"eu","from_quarter":"2026-Q1",`
        + `"expires_on":"2026-09-30","left_gb":20.000,"shiftable_gb":0.000}]`
    expect second.int_at("expiring.size") == 0

    third = eve.get("/contracts/1/quarters/2026-Q3")
    expect third.json_at("expiring") == second.json_at("carried_forward")
    expect eve.get("/contracts/1/quarters/2026-Q4").json_at("regions.0.overage_gb") == "45.000"
    expect eve.get("/contracts/1/quarters/2025-Q4").status() == 404
    expect eve.get("/contracts/1/quarters/2028-Q1").status() == 404
  })
}

test "every day of a quarter counts, even if they all have the same traffic" {
  with_server(() => {
    Office { accountant: ann, engineer: eve } = office_with(Draft { ..small, regions: ["eu"] })
    for (month, days) in [(7, 31), (8, 31), (9, 30)] {
      for n in 1..=days {
        _ = enter_usage(eve, "eu", "2026-0{month}-{n.zero_pad(2)}", "1.001")
      }
    }

    shown = eve.get("/contracts/1/quarters/2026-Q3")
    expect shown.json_at("regions.0.used_gb") == "92.092"
    expect shown.int_at("regions.0.days_entered") == 92 and shown.int_at("days_in_quarter") == 92
  })
}

test "a statement counts the days that each region has entered, including days of 0 GB" {
  with_server(() => {
    office = office_with_a_year()
    expect enter_usage(office.engineer, "us", "2027-01-01", "0").status() == 204
    fields = ["region", "days_entered"]
    expect lines_of(office.statement("2026-Q1"), "regions", fields) == ["eu 2", "us 1"]
    expect lines_of(office.statement("2027-Q1"), "regions", fields) == ["eu 0", "us 1"]
  })
}

// ## The order of draws

test "a share goes to the dearest overage, and then by name, however the regions are listed" {
  order = each([0, 1, 2], [0, 2, 1], [1, 0, 2], [1, 2, 0], [2, 0, 1], [2, 1, 0])
  is_tied = each(false, true)
  regions = [
    Promise { region: "eu" },
    Promise { region: "us", overage_price_per_gb: if is_tied { 0.05 } else { 0.03 } },
    Promise { region: "ap", overage_price_per_gb: if is_tied { 0.05 } else { 0.12 } },
  ]

  promises = order.map(at => regions[at])
  with_server(() => {
    office = office_with(Draft { promises, last: "2026-Q1", shift_percent: 50 })
    for (region, used) in [("eu", 600), ("us", 1200), ("ap", 1200)] {
      office.enter_totals(region, [Volume(used)])
    }

    shown = office.statement("2026-Q1")
    expect draws_in(shown) == ["ap 200 eu 2026-Q1"]
    expect overage_in(shown).sorted()
      == ["ap 0 0.00", "eu 0 0.00", if is_tied { "us 200 10.00" } else { "us 200 6.00" }]
    expect lines_of(shown, "regions", ["region", "shortfall_gb", "shortfall_amount"])
      .has("eu 400 8.00")
    expect lines_of(shown, "regions", ["region"]) == promises.map(each => each.region)
  })
}

test "a region uses what can't be shifted before it uses a share that another could" {
  with_server(() => {
    office = office_with(Draft {
      regions: ["eu", "us"],
      last: "2026-Q3",
      makeup_quarters: 2,
      shift_percent: 25,
    })

    office.enter_totals("eu", [900, 900, 1100])
    office.enter_totals("us", [1000, 1000, 1050])
    shown = office.statement("2026-Q3")
    expect overage_in(shown) == ["eu 0 0.00", "us 0 0.00"]
    expect draws_in(shown)
      == ["eu 75 eu 2026-Q1", "eu 25 eu 2026-Q2", "us 25 eu 2026-Q1", "us 25 eu 2026-Q2"]
    expect balances_in(shown, "expiring") == ["eu 2026-Q2 50 0"]

    office.enter_totals("eu", [900, 900, 1160])
    busier = office.statement("2026-Q3")
    expect overage_in(busier) == ["eu 0 0.00", "us 10 0.50"]
    expect draws_in(busier)
      == ["eu 85 eu 2026-Q1", "eu 75 eu 2026-Q2", "us 15 eu 2026-Q1", "us 25 eu 2026-Q2"]
  })
}

test "shares of the same age are used by name, and balances are still listed as entered" {
  with_server(() => {
    office = office_with(Draft {
      regions: ["us", "eu", "ap"],
      last: "2026-Q2",
      makeup_quarters: 1,
      shift_percent: 50,
    })

    for (region, used) in [("us", 800), ("eu", 800), ("ap", 1100)] {
      office.enter_totals(region, [Volume(used)])
    }

    shown = office.statement("2026-Q1")
    expect draws_in(shown) == ["ap 100 eu 2026-Q1"]
    expect balances_in(shown, "carried_forward") == ["us 2026-Q1 200 100", "eu 2026-Q1 100 0"]
  })
}
