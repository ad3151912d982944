// Databases that earlier releases left, and what such a release may still send.
import sql
import server/scenarios
import server/test_db
import /src/main { admin_token, with_server, with_upgrade_from }
import /src/units { Volume }
import ./helpers {
  admin, amend, approve, balances_in, broke, confirm, conflict_in, draws_in, enter_bill,
  enter_usage, is_signed_in, lines_of, listing, new_office, office_to_amend, outcome_of, overage,
  overage_in, shortfall, statement_in,
}

with main

// ## From the first release

test "a database from the first release gets the later rules, and keeps its approvals" {
  rows: List<Sql> = [
    "insert into usage values ('acme', 'eu', '2026-03-31', '2026-Q1', 60, 1)",
    "insert into contract values (1, 'acme', 'A-1', '2026-Q1', '2026-Q4', 2, 25, 1)",
    "insert into commitment values (1, 0, 'eu', 100, 0.02, 0.05)",
    "insert into bill values (1, 1, '2026-Q1', 'INV-7', 'approved', 1, 1, now())",
    "insert into charge values (1, 0, 'eu', 'shortfall', 40, 0.80)",
  ]

  with_upgrade_from(:first_release, rows, () => {
    expect admin().get("/bills/1").json_at("differences") == "[]"
    expect outcome_of(["delete from charge"]) == broke("charge_goes_with_its_bill")
  })
}

test "an upgrade ends a token that the first admin was issued, and no other" {
  rows: List<Sql> = [
    "update account set token_hash = sha256('the token of the first admin')",
    "insert into account values (2, 'bo', 'admin', sha256('the token of another admin'))",
  ]

  with_upgrade_from(:first_release, rows, () => {
    expect is_signed_in(admin_token) and is_signed_in("the token of another admin")
    expect not is_signed_in("the token of the first admin")
  })
}

test "a quarter that was approved with no usage counts as confirmed, and stays closed" {
  rows: List<Sql> = [
    "insert into contract values (1, 'acme', 'A-1', '2026-Q1', '2026-Q4', 2, 25, 1)",
    "insert into commitment values (1, 0, 'eu', 100, 0.02, 0.05)",
    "insert into bill values (1, 1, '2026-Q1', 'INV-7', 'approved', 1, 1, now())",
    "insert into charge values (1, 0, 'eu', 'shortfall', 100, 2)",
  ]

  with_upgrade_from(:first_release, rows, () => {
    office = new_office()
    confirmed = confirm(office.engineer, "2026-Q1")
    expect statement_in(confirmed) == office.statement("2026-Q1").body
    expect test_db.rows("select quarter from confirmation").is_empty()
    expect conflict_in(confirm(office.engineer, "2026-Q2")) == "no_usage"
    expect enter_usage(office.engineer, "eu", "2026-01-01", "60").status() == 409
    expect office.is_confirmed("2026-Q1")

    expect office.engineer.get("/contracts/1").json_at("amendments") == "[]"
    expect amend(office.accountant, "2026-Q2", listing(["us"])).status() == 201
    expect office.statement("2026-Q1").body == statement_in(confirmed)
  })
}

// ## From before draws went by price

// Q1 was approved under the earlier order of draws, with ap drawing on us, which is listed first.
// Q2's bill is pending.
const approved_as_listed: Sql = """
  insert into contract values (default, 'acme', 'A-1', '2026-Q1', '2026-Q2', 1, 50, 1);
  insert into commitment values (1, 0, 'us', 1000, 0.02, 0.05), (1, 1, 'eu', 1000, 0.02, 0.05),
    (1, 2, 'ap', 1000, 0.02, 0.12);
  insert into usage values ('acme', 'us', '2026-01-01', '2026-Q1', 800, 1),
    ('acme', 'eu', '2026-01-01', '2026-Q1', 800, 1),
    ('acme', 'ap', '2026-01-01', '2026-Q1', 1100, 1);
  insert into bill values (default, 1, '2026-Q1', 'INV-7', 'pending', 1);
  insert into charge values (1, 0, 'us', 'shortfall', 200, 4), (1, 1, 'eu', 'shortfall', 200, 4);
  insert into bill values (default, 1, '2026-Q2', 'INV-8', 'pending', 1);
  insert into charge values (2, 0, 'us', 'overage', 100, 5);
  set constraints all immediate;
  update bill set status = 'approved' where id = 1
  """

test "a quarter that was approved under the earlier order of draws keeps it, and the next doesn't" {
  with_upgrade_from(:before_draws_by_price, [approved_as_listed], () => {
    office = new_office()
    first = office.statement("2026-Q1")
    expect draws_in(first) == ["ap 100 us 2026-Q1"]
    expect balances_in(first, "carried_forward") == ["us 2026-Q1 100 0", "eu 2026-Q1 200 100"]
    expect office.engineer.get("/bills/1").json_at("differences") == "[]"
    expect office.is_confirmed("2026-Q1") and not office.is_confirmed("2026-Q2")

    for (region, used) in [("us", 1200), ("eu", 1000), ("ap", 1100)] {
      office.enter_totals(region, [Volume(used)], from: "2026-Q2")
    }

    second = confirm(office.engineer, "2026-Q2")
    expect draws_in(second) == ["us 100 us 2026-Q1", "ap 100 eu 2026-Q1"]
    expect overage_in(second) == ["us 100 5.00", "eu 0 0.00", "ap 0 0.00"]

    // This is how a release that has only the earlier order approves.
    expect outcome_of(["update bill set status = 'approved' where id = 2"])
      == broke("approved_with_its_draw_order")

    expect approve(office.accountant, 2).status() == 200
    expect office.statement("2026-Q1").body == first.body
    expect office.statement("2026-Q2").body == statement_in(second)
  })
}

test "a bill from before there were tolerances has none" {
  with_upgrade_from(:before_draws_by_price, [approved_as_listed], () => {
    approved = admin().get("/bills/1")
    expect approved.text_at("status") == "approved" and approved.json_at("tolerance_gb") == "0.000"
    expect approved.json_at("tolerated") == "[]"
    expect admin().get("/bills/2").json_at("tolerance_gb") == "0.000"
  })
}

// ## From before amendments

test "a release from before amendments can't approve an amended quarter, which it would get wrong" {
  with_server(() => {
    office = office_to_amend()
    ann = office.accountant
    expect amend(ann, "2026-Q2", `"shift_percent":100`).status() == 201
    office.enter_totals("eu", [600], from: "2026-Q2")
    office.enter_totals("us", [1500], from: "2026-Q2")
    expect confirm(office.engineer, "2026-Q2").status() == 200
    unamended = [shortfall("eu", "400", "8"), overage("us", "100", "5")]
    id = enter_bill(ann, "2026-Q2", unamended).int_at("id")
    office.expect_blocked(id, "charges_differ")

    // This is how such a release approves.
    approval: sql.Statement =
      "update bill set status = 'approved', draw_order = 'by_price' where id = {id}"
    expect outcome_of([approval]) == broke("approved_with_its_amendments")
    expect ann.delete("/contracts/1/amendments/1").status() == 204
    expect outcome_of([approval]) == "saved"
  })
}

// ## From before a region could be charged only one kind

// Bill 1, for 2026-Q1, was approved with a tolerance of 10. eu and us each promise 1,000 GB, and
// all of a shortfall can be shifted.
fn approved_with_tolerance(usage_and_charges: Sql) -> List<Sql> {
  [
    """
      insert into contract values (default, 'acme', 'A-1', '2026-Q1', '2027-Q4', 4, 100, 1);
      insert into commitment values (1, 0, 'eu', 1000, 0.02, 0.05), (1, 1, 'us', 1000, 0.02, 0.05);
      insert into bill (contract_id, quarter, reference, tolerance_gb, entered_by)
      values (1, '2026-Q1', 'INV-7', 10, 1)
      """,
    usage_and_charges,
    """
      insert into confirmation values (1, '2026-Q1', 1);
      update bill set status = 'approved', draw_order = 'by_price', saw_amendments = true
      """,
  ]
}

test "a bill that was approved with both kinds for a region still shows them as tolerated" {
  rows = approved_with_tolerance("""
    insert into usage values ('acme', 'eu', '2026-01-01', '2026-Q1', 1000, 1),
      ('acme', 'us', '2026-01-01', '2026-Q1', 1000, 1), ('acme', 'ap', '2026-01-01', '2026-Q1', 7, 1);
    insert into charge values (1, 0, 'eu', 'shortfall', 10, 0.20), (1, 1, 'eu', 'overage', 10, 0.50)
    """)

  with_upgrade_from(:before_both_kinds_barred, rows, () => {
    shown = admin().get("/bills/1")
    expect shown.text_at("status") == "approved" and shown.json_at("differences") == "[]"
    expect lines_of(shown, "tolerated", ["kind", "billed_gb"]) == ["shortfall 10", "overage 10"]
    expect shown.json_at("unmatched") == "[]"
  })
}

test "a bill that was approved with overage for a region that fell short still shows it as tolerated" {
  rows = approved_with_tolerance("""
    insert into usage values ('acme', 'eu', '2026-01-01', '2026-Q1', 995, 1),
      ('acme', 'us', '2026-01-01', '2026-Q1', 1005, 1);
    insert into charge values (1, 0, 'eu', 'overage', 10, 0.50)
    """)

  with_upgrade_from(:before_both_kinds_barred, rows, () => {
    shown = admin().get("/bills/1")
    expect shown.text_at("status") == "approved" and shown.json_at("differences") == "[]"
    expect lines_of(shown, "tolerated", ["kind", "billed_gb"]) == ["overage 10", "shortfall 0"]
  })
}

test "a shortfall that an earlier release approved without charging for it isn't paid" {
  rows = approved_with_tolerance("""
    insert into usage values ('acme', 'eu', '2026-01-01', '2026-Q1', 990, 1),
      ('acme', 'us', '2026-01-01', '2026-Q1', 990, 1);
    insert into charge values (1, 0, 'us', 'shortfall', 9, 0.18)
    """)

  with_upgrade_from(:before_both_kinds_barred, rows, () => {
    fields = ["region", "from_quarter", "left_gb", "is_paid"]
    expect lines_of(admin().get("/prepaid?expiring_within_days=30"), "items", fields)
      == ["eu 2026-Q1 10 false", "us 2026-Q1 10 true"]
  })
}
