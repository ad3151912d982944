// Which charges a bill's tolerance lets through.
import server/scenarios { day, move_clock }
import /src/main { with_server }
import /src/units { Volume }
import ./helpers {
  Draft, Office, approve, balances_in, confirm, draws_in, enter_bill, enter_usage, in_2026,
  lines_of, office_that_used, office_with, overage, reject, shortfall,
}

with main

// Enters a bill from a supplier that rounds, and returns its id.
fn Office.enter_rounded(
  self,
  charges: [Text],
  quarter: Str = "2026-Q1",
  tolerance: Str = "1",
) -> Int {
  enter_bill(@accountant, quarter, charges, tolerance: tolerance).int_at("id")
}

fn Office.expect_refused(self, id: Int, reasons: [Str]) {
  shown = @engineer.get("/bills/{id}")
  expect lines_of(shown, "differences", ["reason"]) == reasons.map(reason => "{reason}")
  expect shown.json_at("tolerated") == "[]"
  @expect_blocked(id, "charges_differ")
  expect reject(@accountant, id).status() == 200
}

// The bill has to show the same before and after it's approved, and to leave our own figures alone.
fn Office.expect_approved(self, id: Int, tolerated: [Str]) {
  before = @engineer.get("/bills/{id}")
  fields = ["kind", "billed_gb", "billed_amount", "expected_gb", "expected_amount"]
  expect lines_of(before, "tolerated", fields) == tolerated.map(line => "{line}")
  expect before.json_at("differences") == "[]" and not before.contains("blocked_by")

  statements = List.filled_by(4, n => @statement(in_2026(n)).body)
  expect approve(@accountant, id).text_at("status") == "approved"
  expect List.filled_by(4, n => @statement(in_2026(n)).body) == statements

  after = @engineer.get("/bills/{id}")
  expect after.json_at("tolerated") == before.json_at("tolerated")
  expect after.json_at("differences") == "[]"
}

test "a shortfall that's rounded down is approved, and we still go by our own figure" {
  with_server(() => {
    office = office_that_used(599.6)
    rounded = [shortfall("eu", "400", "8.00")]
    strict = enter_bill(office.accountant, "2026-Q1", rounded).int_at("id")
    office.expect_refused(strict, ["wrong_gigabytes"])

    id = office.enter_rounded(rounded)
    office.expect_approved(id, ["shortfall 400 8.00 400.400 8.01"])
    expect office.engineer.get("/bills/{id}").json_at("tolerated")
      == `[{"region":"eu","kind":"shortfall","billed_gb":400.000,"billed_amount":8.00,`
        + `"expected_gb":400.400,"expected_amount":8.01}]`

    shown = office.statement("2026-Q1")
    expect shown.json_at("regions.0.shortfall_amount") == "8.01"
    expect balances_in(shown, "carried_forward") == ["eu 2026-Q1 400.400 0"]

    move_clock(day * -290)
    expect lines_of(office.engineer.get("/prepaid"), "items", ["left_gb", "is_paid"])
      == ["400.400 true"]
  })
}

test "a charge may be off by the whole tolerance in either direction, and an exact one isn't listed" {
  (gigabytes, amount) = each(("401", "8.02"), ("399", "7.98"), ("400", "8.00"))
  with_server(() => {
    office = office_that_used(600)
    for beyond in [shortfall("eu", "401.001", "8.02"), shortfall("eu", "398.999", "7.98")] {
      office.expect_refused(office.enter_rounded([beyond]), ["wrong_gigabytes"])
    }

    id = office.enter_rounded([shortfall("eu", gigabytes, amount)])
    if gigabytes == "400" { return office.expect_approved(id, []) }
    office.expect_approved(id, ["shortfall {gigabytes} {amount} 400 8.00"])
  })
}

test "a tolerated charge's amount has to be its own gigabytes at the price" {
  with_server(() => {
    office = office_that_used(599.6)
    for amount in ["9.00", "8.01"] {
      office.expect_refused(office.enter_rounded([shortfall("eu", "400", amount)]), [
        "wrong_gigabytes",
      ])
    }

    office.expect_refused(office.enter_rounded([shortfall("eu", "400.4", "8.02")]), [
      "wrong_amount",
    ])
  })
}

test "a charge that isn't billed counts as 0 GB" {
  with_server(() => {
    office = office_that_used(1001.5)
    office.expect_refused(office.enter_rounded([]), ["not_billed"])
    office.enter_totals("eu", [1000.4])
    expect confirm(office.engineer, "2026-Q1").status() == 200
    office.expect_approved(office.enter_rounded([]), ["overage 0 0.00 0.400 0.02"])
  })
}

test "a charge that isn't owed counts as 0 GB" {
  with_server(() => {
    office = office_that_used(1000)
    id = office.enter_rounded([shortfall("eu", "1", "0.02")])
    office.expect_approved(id, ["shortfall 1 0.02 0 0.00"])
    expect office.statement("2026-Q1").json_at("carried_forward") == "[]"
  })
}

test "overage that's rounded up is approved once the balance is used up" {
  with_server(() => {
    office = office_that_used(600)
    office.expect_approved(office.enter_rounded([shortfall("eu", "400", "8.00")]), [])
    office.enter_totals("eu", [1500.6], from: "2026-Q2")
    expect confirm(office.engineer, "2026-Q2").status() == 200
    id = office.enter_rounded([overage("eu", "101", "5.05")], "2026-Q2")
    office.expect_approved(id, ["overage 101 5.05 100.600 5.03"])
  })
}

test "no tolerance lets overage through while a balance that could cover it remains" {
  with_server(() => {
    office = office_that_used(600)
    (owed, extra) = (shortfall("eu", "400", "8.00"), overage("eu", "1", "0.05"))
    office.expect_refused(office.enter_rounded([owed, extra]), ["wrong_gigabytes"])
    office.expect_approved(office.enter_rounded([owed]), [])

    cases: List<(Volume, Str)> = [
      (1000, "wrong_gigabytes"),
      (1000.6, "prepaid_applies"),
      (1399.999, "prepaid_applies"),
    ]

    for (used, reason) in cases {
      office.enter_totals("eu", [used], from: "2026-Q2")
      expect confirm(office.engineer, "2026-Q2").status() == 200
      office.expect_refused(office.enter_rounded([extra], "2026-Q2"), [reason])
    }

    office.enter_totals("eu", [1400], from: "2026-Q2")
    expect confirm(office.engineer, "2026-Q2").status() == 200
    office.expect_approved(office.enter_rounded([extra], "2026-Q2"), ["overage 1 0.05 0 0.00"])
  })
}

test "no tolerance lets a region be charged both a shortfall and overage" {
  (short, over) = (shortfall("eu", "10", "0.20"), overage("eu", "10", "0.50"))
  choices: List<(List<Text>, Text)> = [
    ([short], "shortfall 10 0.20 0 0.00"),
    ([over], "overage 10 0.50 0 0.00"),
    ([short, overage("eu", "0", "0.00")], "shortfall 10 0.20 0 0.00"),
  ]

  (allowed, tolerated) = each(choices)
  with_server(() => {
    office = office_that_used(1000)
    both = office.enter_rounded([short, over], tolerance: "10")
    office.expect_refused(both, ["wrong_gigabytes", "wrong_gigabytes"])

    office.enter_totals("eu", [1005])
    expect confirm(office.engineer, "2026-Q1").status() == 200
    id = office.enter_rounded(
      [overage("eu", "5", "0.25"), shortfall("eu", "1", "0.02")],
      tolerance: "10",
    )
    expect lines_of(office.engineer.get("/bills/{id}"), "differences", ["kind"]) == ["shortfall"]
    office.expect_refused(id, ["wrong_gigabytes"])

    office.enter_totals("eu", [1000])
    expect confirm(office.engineer, "2026-Q1").status() == 200
    office.expect_approved(office.enter_rounded(allowed, tolerance: "10"), [tolerated])
  })
}

test "no tolerance lets overage through where the region fell short, even with no balance left" {
  with_server(() => {
    office = office_with(Draft { regions: ["eu", "us"], shift_percent: 100 })
    office.enter_totals("eu", [995])
    office.enter_totals("us", [1005])
    expect draws_in(confirm(office.engineer, "2026-Q1")) == ["us 5 eu 2026-Q1"]

    over = overage("eu", "10", "0.50")
    id = office.enter_rounded([over], tolerance: "10")
    shown = office.engineer.get("/bills/{id}")
    expect lines_of(shown, "differences", ["kind", "reason"]) == ["overage wrong_gigabytes"]
    expect lines_of(shown, "tolerated", ["kind"]) == ["shortfall"]
    office.expect_blocked(id, "charges_differ")
  })
}

test "a rejected bill goes by today's rules and today's usage" {
  with_server(() => {
    office = office_with(Draft {})
    office.enter_totals("eu", [1000])
    both = [shortfall("eu", "10", "0.20"), overage("eu", "10", "0.50")]
    id = office.enter_rounded(both, tolerance: "10")
    expect reject(office.accountant, id).status() == 200

    shown = office.engineer.get("/bills/{id}")
    expect lines_of(shown, "differences", ["kind", "reason"])
      == ["shortfall wrong_gigabytes", "overage wrong_gigabytes"]
    expect shown.json_at("tolerated") == "[]" and not shown.contains("blocked_by")

    office.enter_totals("eu", [990])
    corrected = office.engineer.get("/bills/{id}")
    expect lines_of(corrected, "differences", ["kind"]) == ["overage"]
    expect corrected.json_at("tolerated") == "[]"
  })
}

test "a tolerance excuses no other ground for refusing a bill" {
  with_server(() => {
    office = office_that_used(600)
    right = shortfall("eu", "400", "8.00")
    twice = office.enter_rounded([right, shortfall("eu", "0.5", "0.01")])
    office.expect_refused(twice, ["billed_twice", "billed_twice"])
    stranger = office.enter_rounded([right, shortfall("us", "0.5", "0.01")])
    office.expect_refused(stranger, ["no_commitment"])

    expect enter_usage(office.engineer, "eu", "2026-01-02", "0").status() == 204
    office.expect_blocked(
      office.enter_rounded([shortfall("eu", "401", "8.02")]),
      "usage_not_confirmed",
    )
  })
}

test "a tolerance is from 0 to 10 GB, is 0 if it's left out, and is only shown with the charges" {
  with_server(() => {
    ann = office_that_used(600).accountant
    for wrong in ["-1", "10.001", "0.0005", "null", `"11"`, `"one"`, "true"] {
      expect enter_bill(ann, "2026-Q1", [], tolerance: wrong).status() == 400
    }

    cases: List<(Str?, Str)> = [
      (none, "0.000"),
      ("0", "0.000"),
      ("0.001", "0.001"),
      ("10", "10.000"),
    ]
    for (tolerance, shown) in cases {
      id = enter_bill(ann, "2026-Q1", [], tolerance: tolerance).int_at("id")
      expect ann.get("/bills/{id}").json_at("tolerance_gb") == shown
      rejected = reject(ann, id)
      expect rejected.status() == 200 and not rejected.contains("tolerance_gb")
    }

    expect not ann.get("/bills").contains("tolerance_gb")
  })
}
