// What /prepaid lists.
import server/scenarios { TestClient }
import /src/main { with_server }
import ./helpers {
  Draft, Office, Region, approve, confirm, conflict_in, enter_and_approve, enter_bill,
  enter_contract, enter_usage, first_charges, in_2026, lines_of, new_office, office_with, pass_days,
  reject, shortfall, small,
}

with main

// In 2026-Q3 eu falls 40 short, and in Q4 us falls 30 short.
fn office_with_balances() -> Office {
  office = office_with(Draft { ..small, first: "2026-Q3" })
  for (region, on_day, gigabytes) in [
    ("eu", "2026-08-01", "60"),
    ("us", "2026-08-01", "100"),
    ("eu", "2026-11-01", "100"),
    ("us", "2026-11-01", "70"),
  ] {
    expect enter_usage(office.engineer, region, on_day, gigabytes).status() == 204
  }

  expect confirm(office.engineer, "2026-Q3").status() == 200
  office
}

test "prepaid balances are listed soonest first, less what this quarter has used" {
  with_server(() => {
    Office { accountant, engineer } = office_with_balances()
    expect enter_and_approve(accountant, "2026-Q3", first_charges()).status() == 200
    _ = enter_usage(engineer, "eu", "2027-02-01", "135")
    _ = enter_usage(engineer, "us", "2027-02-01", "45")

    all_balances = engineer.get("/prepaid")
    expect all_balances.int_at("items.size") == 2
    expect all_balances.json_at("items.0")
      == `{"contract_id":1,"supplier":"acme","region":"eu",`
        + `"from_quarter":"2026-Q3","expires_on":"2027-03-31","left_gb":5.000,"shiftable_gb":5.000,`
        + `"days_left":30,"is_paid":true,"to_minimum_gb":0.000}`
    expect all_balances.json_at("items.1")
      == `{"contract_id":1,"supplier":"acme","region":"us",`
        + `"from_quarter":"2026-Q4","expires_on":"2027-06-30","left_gb":30.000,"shiftable_gb":7.500,`
        + `"days_left":121,"is_paid":false,"to_minimum_gb":55.000}`

    expect engineer.get("/prepaid?expiring_within_days=30").int_at("items.size") == 1
    expect engineer.get("/prepaid?expiring_within_days=29").int_at("items.size") == 0
    expect engineer.get("/prepaid?expiring_within_days=-1").status() == 400
    expect engineer.get("/prepaid?supplier=acme").int_at("items.size") == 2
    expect engineer.get("/prepaid?supplier=other").int_at("items.size") == 0
  })
}

test "a balance that's used up isn't listed" {
  with_server(() => {
    eve = office_with_balances().engineer
    _ = enter_usage(eve, "eu", "2027-02-01", "140")
    listed = eve.get("/prepaid")
    expect listed.int_at("items.size") == 1 and listed.text_at("items.0.region") == "us"
  })
}

test "an approval neither pays for another contract's shortfall nor settles its quarter" {
  with_server(() => {
    ann = office_with_balances().accountant
    expect enter_and_approve(ann, "2026-Q3", first_charges()).status() == 200
    draft = Draft { ..small, regions: ["eu"], first: "2026-Q3", supplier: "other" }
    expect enter_contract(ann, draft).status() == 201
    expect ann.get("/prepaid?supplier=other").json_at("items.0.is_paid") == "false"

    refused = enter_and_approve(ann, "2026-Q4", [shortfall("eu", "100", "2")], contract_id: 2)
    expect conflict_in(refused) == "earlier_quarter_open"
  })
}

test "a later contract's balance is listed first if it expires sooner" {
  with_server(() => {
    ann = office_with_balances().accountant
    for (region, last) in [("asia", "2027-Q1"), ("africa", "2026-Q4")] {
      draft = Draft { ..small, regions: [region], first: "2026-Q4", last }
      expect enter_contract(ann, draft).status() == 201
    }

    listed = ann.get("/prepaid")
    expect listed.int_at("items.size") == 3
    expect [0, 1, 2].map(at => listed.text_at("items.{at}.region")) == ["eu", "asia", "us"]
  })
}

test "a balance is listed on its last day, and not after" {
  with_server(() => {
    eve = office_with_balances().engineer
    pass_days(30)
    expect eve.get("/prepaid?expiring_within_days=0").text_at("items.0.from_quarter") == "2026-Q3"
    pass_days(1)
    expect eve.get("/prepaid").text_at("items.0.from_quarter") == "2026-Q4"
  })
}

// ## Shortfalls that weren't billed

test "a shortfall that its approved bill didn't charge for isn't paid" {
  has_zero_line = each(false, true)
  with_server(() => {
    draft = Draft { regions: ["eu", "us"], first: "2026-Q4", last: "2027-Q4", makeup_quarters: 2 }
    Office { accountant, engineer } = office_with(draft)
    for region in ["eu", "us"] {
      expect enter_usage(engineer, region, "2026-10-01", "990").status() == 204
    }

    expect confirm(engineer, "2026-Q4").status() == 200
    var charges: List<Text> = [shortfall("us", "9", "0.18")]
    if has_zero_line { charges.push(shortfall("eu", "0", "0.00")) }
    id = enter_bill(accountant, "2026-Q4", charges, tolerance: "10").int_at("id")
    expect approve(accountant, id).status() == 200
    expect lines_of(engineer.get("/prepaid"), "items", [
      "region", "left_gb", "expires_on", "is_paid",
    ]) == ["eu 10 2027-06-30 false", "us 10 2027-06-30 true"]
  })
}

// How a bill has a shortfall of 1 GB. Each of these is within a tolerance of 1.
table Billing | gigabytes: Str | amount: Str {
  left_out    | "0"            | "0.00"
  zero        | "0"            | "0.00"
  least       | "0.001"        | "0.00"
  exact       | "1"            | "0.02"
}

// A bill for the next quarter of one of two contracts, with a shortfall for eu and one for us.
data Invoice { is_other: Bool, billings: [Billing; 2], is_rejected: Bool }

type Invoices = List<Invoice> where it.size <= 5

// Both regions of both contracts fall 1 GB short in 2026-Q3 and Q4.
fn expect_paid_only_when_billed(invoices: [Invoice]) {
  Office { accountant, engineer } = new_office()
  var is_paid = Map<Text, Bool>()
  for n, supplier in ["acme", "other"] {
    expect enter_contract(accountant, Draft { ..small, first: "2026-Q3", supplier }).status() == 201
    for (quarter, on_day) in [("2026-Q3", "2026-07-01"), ("2026-Q4", "2026-10-01")] {
      for region in Region.all {
        expect enter_usage(engineer, region.name, on_day, "99", supplier).status() == 204
        is_paid["{n + 1} {region.name} {quarter}"] = false
      }

      expect confirm(engineer, quarter, n + 1).status() == 200
    }
  }

  expect_shown_as_paid(engineer, is_paid)
  var next = [2, 2]
  for invoice in invoices {
    at = Int(invoice.is_other)
    if next[at] == 4 { continue }
    charges = Region.all.filter_map(region => {
      billing = invoice.billings[Int(region)]
      if billing == :left_out { return none }
      shortfall(region.name, billing.gigabytes, billing.amount)
    })

    quarter = in_2026(next[at])
    id = enter_bill(accountant, quarter, charges, at + 1, tolerance: "1").int_at("id")
    expect_shown_as_paid(engineer, is_paid)
    if invoice.is_rejected {
      expect reject(accountant, id).status() == 200
    } else {
      expect approve(accountant, id).status() == 200
      next[at] += 1
      for region in Region.all {
        is_paid["{at + 1} {region.name} {quarter}"] = invoice.billings[Int(region)].gigabytes != "0"
      }
    }

    expect_shown_as_paid(engineer, is_paid)
  }
}

fn expect_shown_as_paid(client: TestClient, is_paid: Map<Text, Bool>) {
  fields = ["contract_id", "region", "from_quarter", "left_gb", "is_paid"]
  expect lines_of(client.get("/prepaid"), "items", fields).sorted()
    == is_paid.map((balance, paid) => "{balance} 1 {paid}").sorted()
}

test "a balance is paid just when an approved bill charged for it, and keeps its size" (
  invoices: Invoices,
) {
  set_time_limit(2m)
  with_server(() => expect_paid_only_when_billed(invoices))
}
