// Scenes that call the real server. The helpers that they share are in scenes/helpers.tests.
import json
import sql
import server/access_test { Customer }
import server/request_search
import server/scenarios { TestClient }
import server/test_db
import ./scenes/helpers {
  Draft, Office, Promise, admin, amend, approve, balances_in, broke, confirm, confirm_as_it_is,
  conflict_in, draws_in, ending, enter_and_approve, enter_bill, enter_contract, enter_usage,
  first_charges, hire, is_signed_in, lines_of, listing, new_office, office_that_used,
  office_to_amend, office_with, office_with_a_confirmed_year, office_with_a_year, outcome_of,
  overage, overage_in, pass_days, reject, shortfall, small, statement_in, violates,
}
import ./units { Volume }

with main

// ## Accounts

test "an upgrade ends a token that the first admin was issued, and no other" {
  rows: List<Sql> = [
    "update account set token_hash = sha256('the token of the first admin')",
    "insert into account values (2, 'bo', 'admin', sha256('the token of another admin'))",
  ]

  with_upgrade_from(:first_release, rows, () => {
    expect is_signed_in(admin_token) and is_signed_in("the token of another admin")
    expect not is_signed_in("the token of the first admin")
  })
}

// ## The database's own rules
// These send plain statements, as a later route or another program might.

test "the database refuses a change to what an approval rests on, whoever sends it" {
  closed: Text = "That quarter's bill has been approved."
  kept: Text = "That contract has an approved bill."
  changes: List<(sql.Statement, Text)> = [
    ("update bill set status = 'pending'", broke("decision_is_final")),
    ("delete from bill", kept),
    (
      "insert into charge values (1, 1, 'us', 'overage', 1, 0.05)",
      broke("no_charge_added_after_decision"),
    ),
    ("update charge set amount = 0", broke("charge_is_final")),
    ("delete from charge", broke("charge_goes_with_its_bill")),
    ("update contract set shift_percent = 0", broke("contract_is_final")),
    ("delete from contract", kept),
    (
      "insert into commitment values (1, 2, 'asia', 1, 1, 1)",
      broke("no_commitment_added_after_approval"),
    ),
    ("update commitment set minimum_gb = 0", broke("commitment_is_final")),
    ("delete from commitment where region = 'us'", broke("commitment_goes_with_its_contract")),
    ("delete from commitment_span", violates("only_triggers_write_spans")),
    ("update commitment_span set minimum_gb = 0", violates("only_triggers_write_spans")),
    (
      "insert into amendment values (1, 1, 'B', '2026-Q1', null, 0, null, null, 2)",
      broke("no_amendment_added_after_approval"),
    ),
    ("insert into usage values ('acme', 'eu', '2026-01-02', '2026-Q1', 1, 3)", closed),
    ("update usage set gigabytes = 1 where day = '2026-03-31'", closed),
    ("delete from usage where day = '2026-03-31'", closed),
    (
      "update usage set day = '2026-01-02', quarter = '2026-Q1' where day = '2026-04-01'",
      broke("usage_is_never_moved"),
    ),
    (
      "update usage set day = '2026-04-02', quarter = '2026-Q2' where day = '2026-03-31'",
      broke("usage_is_never_moved"),
    ),
    ("update usage set region = 'asia' where day = '2026-03-31'", broke("usage_is_never_moved")),
    ("update usage set supplier = 'other' where day = '2026-03-31'", broke("usage_is_never_moved")),
    (
      "update usage set quarter = '2026-Q2' where day = '2026-03-31'",
      violates("usage_in_its_quarter"),
    ),
    (
      "insert into usage values ('acme', 'eu', '2026-01-02', '2026-Q2', 1, 3)",
      violates("usage_in_its_quarter"),
    ),
  ]

  with_server(() => {
    _ = enter_and_approve(office_with_a_confirmed_year().accountant, "2026-Q1", first_charges())
    for (statement, refusal) in changes { expect outcome_of([statement]) == refusal }

    expect outcome_of(["update account set name = 'anyone'"]) == "saved"
    expect outcome_of(["delete from usage where quarter = '2026-Q2'"]) == "saved"
  })
}

// Enters a bill, and tries to approve it without the server's check. If that fails, it's rejected.
fn force_approval(
  client: TestClient,
  quarter: Str,
  charges: [Text],
  contract_id: Int = 1,
  tolerance: Str? = none,
) -> Text {
  id = enter_bill(client, quarter, charges, contract_id, tolerance).int_at("id")
  outcome = outcome_of([
    "update bill set status = 'approved', draw_order = 'by_price', saw_amendments = true where id = {id}",
  ])
  if outcome != "saved" { expect reject(client, id).status() == 200 }
  outcome
}

test "the database refuses to approve a wrong shortfall, a wrong price or impossible overage" {
  with_server(() => {
    ann = office_with_a_confirmed_year().accountant
    short = first_charges()[0]
    wrong_bills: List<(List<Text>, Text)> = [
      ([], "approved_within_its_tolerance"),
      ([shortfall("eu", "40.001", "0.80")], "approved_within_its_tolerance"),
      ([shortfall("eu", "39.999", "0.80")], "approved_within_its_tolerance"),
      ([short, overage("us", "0.001", "0")], "approved_within_its_tolerance"),
      ([shortfall("eu", "40", "0.81")], "approved_at_its_quarters_prices"),
      ([short, overage("us", "0", "0.01")], "approved_at_its_quarters_prices"),
      ([short, overage("asia", "0", "0")], "approved_at_its_quarters_prices"),
      (List.filled(2, shortfall("eu", "20", "0.40")), "approved_with_each_charge_once"),
    ]

    for (charges, rule) in wrong_bills {
      expect force_approval(ann, "2026-Q1", charges) == broke(rule)
    }

    expect force_approval(ann, "2026-Q1", [short]) == "saved"
  })
}

test "the database refuses to approve a quarter out of order, or before it has ended" {
  with_server(() => {
    office = office_with(Draft { ..small, regions: ["eu"], first: "2026-Q4" })
    (ann, eve) = (office.accountant, office.engineer)
    draft = Draft { ..small, regions: ["eu"], first: "2026-Q3", supplier: "other" }
    expect enter_contract(ann, draft).status() == 201
    for (quarter, id) in [("2026-Q4", 1), ("2026-Q3", 2), ("2026-Q4", 2)] {
      confirm_as_it_is(eve, quarter, id)
    }

    owed = [shortfall("eu", "100", "2")]
    expect force_approval(ann, "2026-Q4", owed, contract_id: 2) == broke("approved_in_order")
    expect force_approval(ann, "2026-Q3", owed, contract_id: 2) == "saved"
    expect force_approval(ann, "2026-Q4", owed) == "saved"

    pass_days(30)
    expect force_approval(ann, "2027-Q1", owed) == "That quarter hasn't ended."
    pass_days(1)
    for id in [1, 2] { confirm_as_it_is(eve, "2027-Q1", id) }
    expect force_approval(ann, "2027-Q1", owed) == "saved"

    // Neither a rejected bill nor another contract's stands in for the quarter before.
    expect force_approval(ann, "2027-Q1", owed, contract_id: 2) == broke("approved_in_order")
  })
}

test "the database refuses to approve a quarter that isn't confirmed" {
  with_server(() => {
    Office { accountant, engineer } = office_with_a_year()
    expect enter_contract(accountant, Draft { ..small, supplier: "other" }).status() == 201
    for (quarter, id) in [("2026-Q2", 1), ("2026-Q1", 2), ("2026-Q1", 1)] {
      expect force_approval(accountant, "2026-Q1", first_charges())
        == broke("approved_with_its_usage_confirmed")
      confirm_as_it_is(engineer, quarter, id)
    }

    expect force_approval(accountant, "2026-Q1", first_charges()) == "saved"
  })
}

test "the database's rules go by each quarter's own regions, minimums and prices" {
  with_server(() => {
    Office { accountant, engineer } = office_with_a_confirmed_year()
    listed = json.encode([
      Promise { region: "us", minimum_gb: 120, price_per_gb: 0.1, overage_price_per_gb: 0.2 },
    ])

    expect outcome_of([
      "insert into amendment values (1, 1, 'B', '2026-Q2', {listed}::text::jsonb, null, null, '2026-Q3', 2)",
    ]) == "saved"
    expect test_db.rows("select quarter from confirmation") == [["2026-Q1"]]
    expect lines_of(engineer.get("/usage?unmatched=true"), "items", ["region", "day"])
      == ["eu 2026-04-01", "eu 2026-08-01", "eu 2026-12-31", "us 2026-11-01"]

    expect force_approval(accountant, "2026-Q1", first_charges()) == "saved"
    expect confirm(engineer, "2026-Q2").status() == 200
    expect enter_usage(engineer, "eu", "2026-04-01", "1").status() == 204
    expect force_approval(accountant, "2026-Q2", []) == broke("approved_within_its_tolerance")
    expect force_approval(accountant, "2026-Q2", [shortfall("us", "5", "0.10")])
      == broke("approved_at_its_quarters_prices")
    expect force_approval(accountant, "2026-Q2", [shortfall("us", "5", "0.50")]) == "saved"

    expect outcome_of(["delete from amendment"]) == broke("no_amendment_deleted_after_approval")
    expect outcome_of(["update amendment set shift_percent = 0"]) == broke("amendment_is_final")
    expect outcome_of(["delete from usage where day = '2026-04-01'"]) == "saved"
    expect outcome_of(["delete from usage where day = '2026-05-01'"])
      == "That quarter's bill has been approved."
    expect outcome_of(["insert into bill values (default, 1, '2026-Q4', 'INV-7', 'pending', 2)"])
      == broke("bill_starts_pending_before_the_end")
  })
}

test "a bill can't get round the database's rules by how it's added, or by moving" {
  with_server(() => {
    _ = enter_bill(office_with_a_year().accountant, "2026-Q2", [])
    for (quarter, status) in [
      ("2026-Q1", "approved"),
      ("2025-Q4", "pending"),
      ("2028-Q1", "pending"),
      ("2026-Q5", "pending"),
    ] {
      added = outcome_of([
        """
          insert into bill (contract_id, quarter, reference, status, entered_by)
          values (1, {quarter}, 'INV-7', {status}, 2)
          """,
      ])
      expect added == broke("bill_starts_pending_before_the_end")
    }

    expect outcome_of(["update bill set quarter = '2026-Q1'"]) == broke("bill_is_never_moved")
  })
}

test "the database and the server agree on each day's quarter" {
  with_server(() => {
    eve = hire("eve", :engineer)
    for year in [1000, 2024] {
      for date in ["01-01", "03-31", "04-01", "06-30", "07-01", "09-30", "10-01", "12-31"] {
        expect enter_usage(eve, "eu", "{year}-{date}", "1").status() == 204
      }
    }
  })
}

test "a database from the first release gets the later rules, and keeps its approvals" {
  rows: List<Sql> = [
    "insert into usage values ('acme', 'eu', '2026-03-31', '2026-Q1', 60, 1)",
    "insert into contract values (1, 'acme', 'A-1', '2026-Q1', '2026-Q4', 2, 25, 1)",
    "insert into commitment values (1, 0, 'eu', 100, 0.02, 0.05)",
    "insert into bill values (1, 1, '2026-Q1', 'INV-7', 'approved', 1, 1, now())",
    "insert into charge values (1, 0, 'eu', 'shortfall', 40, 0.80)",
  ]

  with_upgrade_from(:first_release, rows, () => {
    expect admin().get("/bills/1").json_at("differences") == "[]"
    expect outcome_of(["delete from charge"]) == broke("charge_goes_with_its_bill")
  })
}

// Q1 was approved under the earlier order of draws, with ap drawing on us, which is listed first.
// Q2's bill is pending.
const approved_as_listed: Sql = """
  insert into contract values (default, 'acme', 'A-1', '2026-Q1', '2026-Q2', 1, 50, 1);
  insert into commitment values (1, 0, 'us', 1000, 0.02, 0.05), (1, 1, 'eu', 1000, 0.02, 0.05),
    (1, 2, 'ap', 1000, 0.02, 0.12);
  insert into usage values ('acme', 'us', '2026-01-01', '2026-Q1', 800, 1),
    ('acme', 'eu', '2026-01-01', '2026-Q1', 800, 1),
    ('acme', 'ap', '2026-01-01', '2026-Q1', 1100, 1);
  insert into bill values (default, 1, '2026-Q1', 'INV-7', 'pending', 1);
  insert into charge values (1, 0, 'us', 'shortfall', 200, 4), (1, 1, 'eu', 'shortfall', 200, 4);
  insert into bill values (default, 1, '2026-Q2', 'INV-8', 'pending', 1);
  insert into charge values (2, 0, 'us', 'overage', 100, 5);
  set constraints all immediate;
  update bill set status = 'approved' where id = 1
  """

test "a quarter that was approved under the earlier order of draws keeps it, and the next doesn't" {
  with_upgrade_from(:before_draws_by_price, [approved_as_listed], () => {
    office = new_office()
    first = office.statement("2026-Q1")
    expect draws_in(first) == ["ap 100 us 2026-Q1"]
    expect balances_in(first, "carried_forward") == ["us 2026-Q1 100 0", "eu 2026-Q1 200 100"]
    expect office.engineer.get("/bills/1").json_at("differences") == "[]"
    expect office.is_confirmed("2026-Q1") and not office.is_confirmed("2026-Q2")

    for (region, used) in [("us", 1200), ("eu", 1000), ("ap", 1100)] {
      office.enter_totals(region, [Volume(used)], from: "2026-Q2")
    }

    second = confirm(office.engineer, "2026-Q2")
    expect draws_in(second) == ["us 100 us 2026-Q1", "ap 100 eu 2026-Q1"]
    expect overage_in(second) == ["us 100 5.00", "eu 0 0.00", "ap 0 0.00"]

    // This is how a release that has only the earlier order approves.
    expect outcome_of(["update bill set status = 'approved' where id = 2"])
      == broke("approved_with_its_draw_order")

    expect approve(office.accountant, 2).status() == 200
    expect office.statement("2026-Q1").body == first.body
    expect office.statement("2026-Q2").body == statement_in(second)
  })
}

test "a quarter that was approved with no usage counts as confirmed, and stays closed" {
  rows: List<Sql> = [
    "insert into contract values (1, 'acme', 'A-1', '2026-Q1', '2026-Q4', 2, 25, 1)",
    "insert into commitment values (1, 0, 'eu', 100, 0.02, 0.05)",
    "insert into bill values (1, 1, '2026-Q1', 'INV-7', 'approved', 1, 1, now())",
    "insert into charge values (1, 0, 'eu', 'shortfall', 100, 2)",
  ]

  with_upgrade_from(:first_release, rows, () => {
    office = new_office()
    confirmed = confirm(office.engineer, "2026-Q1")
    expect statement_in(confirmed) == office.statement("2026-Q1").body
    expect test_db.rows("select quarter from confirmation").is_empty()
    expect conflict_in(confirm(office.engineer, "2026-Q2")) == "no_usage"
    expect enter_usage(office.engineer, "eu", "2026-01-01", "60").status() == 409
    expect office.is_confirmed("2026-Q1")

    expect office.engineer.get("/contracts/1").json_at("amendments") == "[]"
    expect amend(office.accountant, "2026-Q2", listing(["us"])).status() == 201
    expect office.statement("2026-Q1").body == statement_in(confirmed)
  })
}

// ## Amendments

test "a release from before amendments can't approve an amended quarter, which it would get wrong" {
  with_server(() => {
    office = office_to_amend()
    ann = office.accountant
    expect amend(ann, "2026-Q2", `"shift_percent":100`).status() == 201
    office.enter_totals("eu", [600], from: "2026-Q2")
    office.enter_totals("us", [1500], from: "2026-Q2")
    expect confirm(office.engineer, "2026-Q2").status() == 200
    unamended = [shortfall("eu", "400", "8"), overage("us", "100", "5")]
    id = enter_bill(ann, "2026-Q2", unamended).int_at("id")
    office.expect_blocked(id, "charges_differ")

    // This is how such a release approves.
    approval: sql.Statement =
      "update bill set status = 'approved', draw_order = 'by_price' where id = {id}"
    expect outcome_of([approval]) == broke("approved_with_its_amendments")
    expect ann.delete("/contracts/1/amendments/1").status() == 204
    expect outcome_of([approval]) == "saved"
  })
}

// ## Tolerance

// Bill 1, for 2026-Q1, was approved with a tolerance of 10. eu and us each promise 1,000 GB, and
// all of a shortfall can be shifted.
fn approved_with_tolerance(usage_and_charges: Sql) -> List<Sql> {
  [
    """
      insert into contract values (default, 'acme', 'A-1', '2026-Q1', '2027-Q4', 4, 100, 1);
      insert into commitment values (1, 0, 'eu', 1000, 0.02, 0.05), (1, 1, 'us', 1000, 0.02, 0.05);
      insert into bill (contract_id, quarter, reference, tolerance_gb, entered_by)
      values (1, '2026-Q1', 'INV-7', 10, 1)
      """,
    usage_and_charges,
    """
      insert into confirmation values (1, '2026-Q1', 1);
      update bill set status = 'approved', draw_order = 'by_price', saw_amendments = true
      """,
  ]
}

test "a bill that was approved with both kinds for a region still shows them as tolerated" {
  rows = approved_with_tolerance("""
    insert into usage values ('acme', 'eu', '2026-01-01', '2026-Q1', 1000, 1),
      ('acme', 'us', '2026-01-01', '2026-Q1', 1000, 1), ('acme', 'ap', '2026-01-01', '2026-Q1', 7, 1);
    insert into charge values (1, 0, 'eu', 'shortfall', 10, 0.20), (1, 1, 'eu', 'overage', 10, 0.50)
    """)

  with_upgrade_from(:before_both_kinds_barred, rows, () => {
    shown = admin().get("/bills/1")
    expect shown.text_at("status") == "approved" and shown.json_at("differences") == "[]"
    expect lines_of(shown, "tolerated", ["kind", "billed_gb"]) == ["shortfall 10", "overage 10"]
    expect shown.json_at("unmatched") == "[]"
  })
}

test "a bill that was approved with overage for a region that fell short still shows it as tolerated" {
  rows = approved_with_tolerance("""
    insert into usage values ('acme', 'eu', '2026-01-01', '2026-Q1', 995, 1),
      ('acme', 'us', '2026-01-01', '2026-Q1', 1005, 1);
    insert into charge values (1, 0, 'eu', 'overage', 10, 0.50)
    """)

  with_upgrade_from(:before_both_kinds_barred, rows, () => {
    shown = admin().get("/bills/1")
    expect shown.text_at("status") == "approved" and shown.json_at("differences") == "[]"
    expect lines_of(shown, "tolerated", ["kind", "billed_gb"]) == ["overage 10", "shortfall 0"]
  })
}

test "a bill from before there were tolerances has none" {
  with_upgrade_from(:before_draws_by_price, [approved_as_listed], () => {
    approved = admin().get("/bills/1")
    expect approved.text_at("status") == "approved" and approved.json_at("tolerance_gb") == "0.000"
    expect approved.json_at("tolerated") == "[]"
    expect admin().get("/bills/2").json_at("tolerance_gb") == "0.000"
  })
}

test "the database keeps a tolerance within its limits, and as it was entered" {
  with_server(() => {
    expect enter_bill(office_that_used(600).accountant, "2026-Q1", []).status() == 201
    expect outcome_of(["update bill set tolerance_gb = 1"]) == broke("tolerance_is_final")
    wrong: List<Volume> = [-0.001, 10.001]
    for tolerance in wrong {
      added = outcome_of([
        """
          insert into bill (contract_id, quarter, reference, tolerance_gb, entered_by)
          values (1, '2026-Q2', 'INV-7', {tolerance}, 2)
          """,
      ])
      expect added == violates("tolerance_in_range")
    }
  })
}

test "the database allows each charge its bill's tolerance, and no more" {
  edge = each(shortfall("eu", "399", "7.98"), shortfall("eu", "401", "8.02"))
  with_server(() => {
    office = office_that_used(600)
    ann = office.accountant
    wrong_bills: List<(List<Text>, Text)> = [
      ([], "approved_within_its_tolerance"),
      ([shortfall("eu", "401.001", "8.02")], "approved_within_its_tolerance"),
      ([shortfall("eu", "398.999", "7.98")], "approved_within_its_tolerance"),
      ([edge, overage("eu", "1.001", "0.05")], "approved_within_its_tolerance"),
      ([edge, overage("eu", "0.001", "0.00")], "approved_without_both_kinds"),
      ([shortfall("eu", "401", "8.00")], "approved_at_its_quarters_prices"),
      ([edge, shortfall("us", "0.5", "0.01")], "approved_at_its_quarters_prices"),
      (
        [shortfall("eu", "400", "8.00"), shortfall("eu", "0.5", "0.01")],
        "approved_with_each_charge_once",
      ),
    ]

    for (charges, rule) in wrong_bills {
      expect force_approval(ann, "2026-Q1", charges, tolerance: "1") == broke(rule)
    }

    expect force_approval(ann, "2026-Q1", [edge], tolerance: "1") == "saved"

    office.enter_totals("eu", [1500], from: "2026-Q2")
    expect confirm(office.engineer, "2026-Q2").status() == 200
    expect force_approval(ann, "2026-Q2", [overage("eu", "501.001", "25.05")], tolerance: "1")
      == broke("approved_within_its_tolerance")
    expect force_approval(ann, "2026-Q2", [overage("eu", "501", "25.05")], tolerance: "1")
      == "saved"
  })
}

// ## Shortfalls that weren't billed

test "a shortfall that an earlier release approved without charging for it isn't paid" {
  rows = approved_with_tolerance("""
    insert into usage values ('acme', 'eu', '2026-01-01', '2026-Q1', 990, 1),
      ('acme', 'us', '2026-01-01', '2026-Q1', 990, 1);
    insert into charge values (1, 0, 'us', 'shortfall', 9, 0.18)
    """)

  with_upgrade_from(:before_both_kinds_barred, rows, () => {
    fields = ["region", "from_quarter", "left_gb", "is_paid"]
    expect lines_of(admin().get("/prepaid?expiring_within_days=30"), "items", fields)
      == ["eu 2026-Q1 10 false", "us 2026-Q1 10 true"]
  })
}

// ## Against plain books
// The proofs begin with terms and totals. This keeps those itself, to test the SQL that supplies
// them, and that the database's rules never refuse a right bill.

test "the database rounds half a cent as the server does" {
  with_server(() => {
    Office { accountant: ann, engineer: eve } = office_with(small)
    _ = enter_usage(eve, "eu", "2026-01-01", "98.75")
    _ = enter_usage(eve, "us", "2026-01-01", "98.751")
    expect confirm(eve, "2026-Q1").status() == 200
    owed = [shortfall("eu", "1.25", "0.03"), shortfall("us", "1.249", "0.02")]
    expect enter_and_approve(ann, "2026-Q1", owed).status() == 200
  })
}

// ## Every route
// These find the routes by themselves, so they also cover any that are added later.

fn set_up_office(name: Str) -> Customer {
  (accountant, engineer) = (hire("{name} accountant", :accountant), hire(name, :engineer))
  supplier = name.lower_ascii()
  id = enter_contract(accountant, Draft { ..small, supplier }).int_at("id")
  _ = enter_usage(engineer, "eu", "2026-01-05", "100", supplier)
  for (region, on_day) in [("us", "2026-01-05"), ("eu", "2026-04-05"), ("us", "2026-04-05")] {
    _ = enter_usage(engineer, region, on_day, "0", supplier)
  }

  for quarter in ["2026-Q1", "2026-Q2"] { expect confirm(engineer, quarter, id).status() == 200 }
  charges = [shortfall("us", "100", "2"), overage("us", "0", "0")]
  _ = reject(accountant, enter_bill(accountant, "2026-Q1", [], id).int_at("id"))
  _ = enter_and_approve(accountant, "2026-Q1", charges, id)
  _ = enter_bill(
    accountant,
    "2026-Q2",
    charges + [shortfall("eu", "99.5", "1.99")],
    id,
    tolerance: "1",
  )
  _ = engineer.get("/contracts/{id}/quarters/2026-Q1")
  expect amend(accountant, "2026-Q2", `"makeup_quarters":1`, id).status() == 201
  mistake =
    amend(accountant, "2026-Q2", listing(["eu", "us"]) + "," + ending("2026-Q3"), id).int_at("id")
  expect accountant.delete("/contracts/{id}/amendments/{mistake}").status() == 204

  // The search goes on until each route has saved something, so leave a bill that can be sent
  // again.
  _ = reject(accountant, enter_bill(accountant, "2026-Q3", [], id).int_at("id"))

  Customer {
    people: [accountant, engineer],
    staff: [admin()],
    staff_only: ["/accounts/*"],
    refused: [
      (
        engineer,
        "POST PUT PATCH DELETE /* except /usage/* /contracts/:id/quarters/:quarter/confirm",
      ),
      (accountant, "POST PUT PATCH DELETE /usage/*"),
      (accountant, "POST /contracts/:id/quarters/:quarter/confirm"),
      (admin(), "POST PUT PATCH DELETE /* except /accounts/*"),
    ],
  }
}

test "each role writes only through its own routes" {
  set_time_limit(5m)
  access_test.run(with_server, set_up_office, [:shared("/*")])
}

// Also leaves a bill for overage that a prepaid balance covers, which is the kind of mistake that
// the database's rules can't see.
fn set_up_with_wrong_overage(name: Str) -> Customer {
  office = set_up_office(name)
  (accountant, engineer, supplier) = (office.people[0], office.people[1], name.lower_ascii())
  id = enter_contract(accountant, Draft { ..small, regions: ["asia", "africa"], supplier })
    .int_at("id")
  _ = enter_usage(engineer, "asia", "2026-01-05", "120", supplier)
  confirm_as_it_is(engineer, "2026-Q1", id)
  charges = [shortfall("africa", "100", "2"), overage("asia", "20", "1")]
  wrong = enter_bill(accountant, "2026-Q1", charges, id).int_at("id")
  expect conflict_in(approve(accountant, wrong)) == "charges_differ"

  // The search goes on until each route has saved something, so these are easy to approve or
  // delete.
  for region in ["north", "south"] {
    spare = enter_contract(accountant, Draft { ..small, regions: [region], supplier }).int_at("id")
    _ = enter_usage(engineer, region, "2026-01-05", "100", supplier)
    expect confirm(engineer, "2026-Q1", spare).status() == 200
    expect enter_bill(accountant, "2026-Q1", [], spare).status() == 201
  }

  office
}

// Whatever the scene does, each bill that's approved at its end has to be within its tolerance.
fn with_audited_server(scene: fn()) {
  with_server(() => {
    scene()
    for row in test_db.rows("select id from bill where status = 'approved'") {
      id = row[0] else panic("a bill has an id")
      expect admin().get("/bills/{id}").json_at("differences") == "[]"
    }
  })
}

test "no sequence of requests breaks a rule or gets a 500" (seed: request_search.Seed) {
  set_time_limit(5m)
  request_search.run(with_audited_server, seed, set_up_with_wrong_overage)
}
