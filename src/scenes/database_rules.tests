// The database's own rules. Most of these send plain statements, as a later route or another
// program might.
import json
import sql
import server/scenarios { TestClient }
import server/test_db
import /src/main { with_server }
import /src/units { Volume }
import ./helpers {
  Draft, Office, Promise, broke, confirm, confirm_as_it_is, enter_and_approve, enter_bill,
  enter_contract, enter_usage, first_charges, hire, lines_of, office_that_used, office_with,
  office_with_a_confirmed_year, office_with_a_year, outcome_of, overage, pass_days, reject,
  shortfall, small, violates,
}

with main

test "the database refuses a change to what an approval rests on, whoever sends it" {
  closed: Text = "That quarter's bill has been approved."
  kept: Text = "That contract has an approved bill."
  changes: List<(sql.Statement, Text)> = [
    ("update bill set status = 'pending'", broke("decision_is_final")),
    ("delete from bill", kept),
    (
      "insert into charge values (1, 1, 'us', 'overage', 1, 0.05)",
      broke("no_charge_added_after_decision"),
    ),
    ("update charge set amount = 0", broke("charge_is_final")),
    ("delete from charge", broke("charge_goes_with_its_bill")),
    ("update contract set shift_percent = 0", broke("contract_is_final")),
    ("delete from contract", kept),
    (
      "insert into commitment values (1, 2, 'asia', 1, 1, 1)",
      broke("no_commitment_added_after_approval"),
    ),
    ("update commitment set minimum_gb = 0", broke("commitment_is_final")),
    ("delete from commitment where region = 'us'", broke("commitment_goes_with_its_contract")),
    ("delete from commitment_span", violates("only_triggers_write_spans")),
    ("update commitment_span set minimum_gb = 0", violates("only_triggers_write_spans")),
    (
      "insert into amendment values (1, 1, 'B', '2026-Q1', null, 0, null, null, 2)",
      broke("no_amendment_added_after_approval"),
    ),
    ("insert into usage values ('acme', 'eu', '2026-01-02', '2026-Q1', 1, 3)", closed),
    ("update usage set gigabytes = 1 where day = '2026-03-31'", closed),
    ("delete from usage where day = '2026-03-31'", closed),
    (
      "update usage set day = '2026-01-02', quarter = '2026-Q1' where day = '2026-04-01'",
      broke("usage_is_never_moved"),
    ),
    (
      "update usage set day = '2026-04-02', quarter = '2026-Q2' where day = '2026-03-31'",
      broke("usage_is_never_moved"),
    ),
    ("update usage set region = 'asia' where day = '2026-03-31'", broke("usage_is_never_moved")),
    ("update usage set supplier = 'other' where day = '2026-03-31'", broke("usage_is_never_moved")),
    (
      "update usage set quarter = '2026-Q2' where day = '2026-03-31'",
      violates("usage_in_its_quarter"),
    ),
    (
      "insert into usage values ('acme', 'eu', '2026-01-02', '2026-Q2', 1, 3)",
      violates("usage_in_its_quarter"),
    ),
  ]

  with_server(() => {
    _ = enter_and_approve(office_with_a_confirmed_year().accountant, "2026-Q1", first_charges())
    for (statement, refusal) in changes { expect outcome_of([statement]) == refusal }

    expect outcome_of(["update account set name = 'anyone'"]) == "saved"
    expect outcome_of(["delete from usage where quarter = '2026-Q2'"]) == "saved"
  })
}

// Enters a bill, and tries to approve it without the server's check. If that fails, it's rejected.
fn force_approval(
  client: TestClient,
  quarter: Str,
  charges: [Text],
  contract_id: Int = 1,
  tolerance: Str? = none,
) -> Text {
  id = enter_bill(client, quarter, charges, contract_id, tolerance).int_at("id")
  outcome = outcome_of([
    "update bill set status = 'approved', draw_order = 'by_price', saw_amendments = true where id = {id}",
  ])
  if outcome != "saved" { expect reject(client, id).status() == 200 }
  outcome
}

test "the database refuses to approve a wrong shortfall, a wrong price or impossible overage" {
  with_server(() => {
    ann = office_with_a_confirmed_year().accountant
    short = first_charges()[0]
    wrong_bills: List<(List<Text>, Text)> = [
      ([], "approved_within_its_tolerance"),
      ([shortfall("eu", "40.001", "0.80")], "approved_within_its_tolerance"),
      ([shortfall("eu", "39.999", "0.80")], "approved_within_its_tolerance"),
      ([short, overage("us", "0.001", "0")], "approved_within_its_tolerance"),
      ([shortfall("eu", "40", "0.81")], "approved_at_its_quarters_prices"),
      ([short, overage("us", "0", "0.01")], "approved_at_its_quarters_prices"),
      ([short, overage("asia", "0", "0")], "approved_at_its_quarters_prices"),
      (List.filled(2, shortfall("eu", "20", "0.40")), "approved_with_each_charge_once"),
    ]

    for (charges, rule) in wrong_bills {
      expect force_approval(ann, "2026-Q1", charges) == broke(rule)
    }

    expect force_approval(ann, "2026-Q1", [short]) == "saved"
  })
}

test "the database refuses to approve a quarter out of order, or before it has ended" {
  with_server(() => {
    office = office_with(Draft { ..small, regions: ["eu"], first: "2026-Q4" })
    (ann, eve) = (office.accountant, office.engineer)
    draft = Draft { ..small, regions: ["eu"], first: "2026-Q3", supplier: "other" }
    expect enter_contract(ann, draft).status() == 201
    for (quarter, id) in [("2026-Q4", 1), ("2026-Q3", 2), ("2026-Q4", 2)] {
      confirm_as_it_is(eve, quarter, id)
    }

    owed = [shortfall("eu", "100", "2")]
    expect force_approval(ann, "2026-Q4", owed, contract_id: 2) == broke("approved_in_order")
    expect force_approval(ann, "2026-Q3", owed, contract_id: 2) == "saved"
    expect force_approval(ann, "2026-Q4", owed) == "saved"

    pass_days(30)
    expect force_approval(ann, "2027-Q1", owed) == "That quarter hasn't ended."
    pass_days(1)
    for id in [1, 2] { confirm_as_it_is(eve, "2027-Q1", id) }
    expect force_approval(ann, "2027-Q1", owed) == "saved"

    // Neither a rejected bill nor another contract's stands in for the quarter before.
    expect force_approval(ann, "2027-Q1", owed, contract_id: 2) == broke("approved_in_order")
  })
}

test "the database refuses to approve a quarter that isn't confirmed" {
  with_server(() => {
    Office { accountant, engineer } = office_with_a_year()
    expect enter_contract(accountant, Draft { ..small, supplier: "other" }).status() == 201
    for (quarter, id) in [("2026-Q2", 1), ("2026-Q1", 2), ("2026-Q1", 1)] {
      expect force_approval(accountant, "2026-Q1", first_charges())
        == broke("approved_with_its_usage_confirmed")
      confirm_as_it_is(engineer, quarter, id)
    }

    expect force_approval(accountant, "2026-Q1", first_charges()) == "saved"
  })
}

test "the database's rules go by each quarter's own regions, minimums and prices" {
  with_server(() => {
    Office { accountant, engineer } = office_with_a_confirmed_year()
    listed = json.encode([
      Promise { region: "us", minimum_gb: 120, price_per_gb: 0.1, overage_price_per_gb: 0.2 },
    ])

    expect outcome_of([
      "insert into amendment values (1, 1, 'B', '2026-Q2', {listed}::text::jsonb, null, null, '2026-Q3', 2)",
    ]) == "saved"
    expect test_db.rows("select quarter from confirmation") == [["2026-Q1"]]
    expect lines_of(engineer.get("/usage?unmatched=true"), "items", ["region", "day"])
      == ["eu 2026-04-01", "eu 2026-08-01", "eu 2026-12-31", "us 2026-11-01"]

    expect force_approval(accountant, "2026-Q1", first_charges()) == "saved"
    expect confirm(engineer, "2026-Q2").status() == 200
    expect enter_usage(engineer, "eu", "2026-04-01", "1").status() == 204
    expect force_approval(accountant, "2026-Q2", []) == broke("approved_within_its_tolerance")
    expect force_approval(accountant, "2026-Q2", [shortfall("us", "5", "0.10")])
      == broke("approved_at_its_quarters_prices")
    expect force_approval(accountant, "2026-Q2", [shortfall("us", "5", "0.50")]) == "saved"

    expect outcome_of(["delete from amendment"]) == broke("no_amendment_deleted_after_approval")
    expect outcome_of(["update amendment set shift_percent = 0"]) == broke("amendment_is_final")
    expect outcome_of(["delete from usage where day = '2026-04-01'"]) == "saved"
    expect outcome_of(["delete from usage where day = '2026-05-01'"])
      == "That quarter's bill has been approved."
    expect outcome_of(["insert into bill values (default, 1, '2026-Q4', 'INV-7', 'pending', 2)"])
      == broke("bill_starts_pending_before_the_end")
  })
}

test "a bill can't get round the database's rules by how it's added, or by moving" {
  with_server(() => {
    _ = enter_bill(office_with_a_year().accountant, "2026-Q2", [])
    for (quarter, status) in [
      ("2026-Q1", "approved"),
      ("2025-Q4", "pending"),
      ("2028-Q1", "pending"),
      ("2026-Q5", "pending"),
    ] {
      added = outcome_of([
        """
          insert into bill (contract_id, quarter, reference, status, entered_by)
          values (1, {quarter}, 'INV-7', {status}, 2)
          """,
      ])
      expect added == broke("bill_starts_pending_before_the_end")
    }

    expect outcome_of(["update bill set quarter = '2026-Q1'"]) == broke("bill_is_never_moved")
  })
}

// ## Tolerances

test "the database keeps a tolerance within its limits, and as it was entered" {
  with_server(() => {
    expect enter_bill(office_that_used(600).accountant, "2026-Q1", []).status() == 201
    expect outcome_of(["update bill set tolerance_gb = 1"]) == broke("tolerance_is_final")
    wrong: List<Volume> = [-0.001, 10.001]
    for tolerance in wrong {
      added = outcome_of([
        """
          insert into bill (contract_id, quarter, reference, tolerance_gb, entered_by)
          values (1, '2026-Q2', 'INV-7', {tolerance}, 2)
          """,
      ])
      expect added == violates("tolerance_in_range")
    }
  })
}

test "the database allows each charge its bill's tolerance, and no more" {
  edge = each(shortfall("eu", "399", "7.98"), shortfall("eu", "401", "8.02"))
  with_server(() => {
    office = office_that_used(600)
    ann = office.accountant
    wrong_bills: List<(List<Text>, Text)> = [
      ([], "approved_within_its_tolerance"),
      ([shortfall("eu", "401.001", "8.02")], "approved_within_its_tolerance"),
      ([shortfall("eu", "398.999", "7.98")], "approved_within_its_tolerance"),
      ([edge, overage("eu", "1.001", "0.05")], "approved_within_its_tolerance"),
      ([edge, overage("eu", "0.001", "0.00")], "approved_without_both_kinds"),
      ([shortfall("eu", "401", "8.00")], "approved_at_its_quarters_prices"),
      ([edge, shortfall("us", "0.5", "0.01")], "approved_at_its_quarters_prices"),
      (
        [shortfall("eu", "400", "8.00"), shortfall("eu", "0.5", "0.01")],
        "approved_with_each_charge_once",
      ),
    ]

    for (charges, rule) in wrong_bills {
      expect force_approval(ann, "2026-Q1", charges, tolerance: "1") == broke(rule)
    }

    expect force_approval(ann, "2026-Q1", [edge], tolerance: "1") == "saved"

    office.enter_totals("eu", [1500], from: "2026-Q2")
    expect confirm(office.engineer, "2026-Q2").status() == 200
    expect force_approval(ann, "2026-Q2", [overage("eu", "501.001", "25.05")], tolerance: "1")
      == broke("approved_within_its_tolerance")
    expect force_approval(ann, "2026-Q2", [overage("eu", "501", "25.05")], tolerance: "1")
      == "saved"
  })
}

// ## Agreeing with the server

test "the database and the server agree on each day's quarter" {
  with_server(() => {
    eve = hire("eve", :engineer)
    for year in [1000, 2024] {
      for date in ["01-01", "03-31", "04-01", "06-30", "07-01", "09-30", "10-01", "12-31"] {
        expect enter_usage(eve, "eu", "{year}-{date}", "1").status() == 204
      }
    }
  })
}

test "the database rounds half a cent as the server does" {
  with_server(() => {
    Office { accountant: ann, engineer: eve } = office_with(small)
    _ = enter_usage(eve, "eu", "2026-01-01", "98.75")
    _ = enter_usage(eve, "us", "2026-01-01", "98.751")
    expect confirm(eve, "2026-Q1").status() == 200
    owed = [shortfall("eu", "1.25", "0.03"), shortfall("us", "1.249", "0.02")]
    expect enter_and_approve(ann, "2026-Q1", owed).status() == 200
  })
}
