// Entering bills, and approving or rejecting them.
import server/scenarios { day }
import server/test_db
import /src/main { with_server }
import ./helpers {
  Draft, Office, Race, amend, approve, at_once, confirm, confirm_as_it_is, conflict_in, ending,
  enter_and_approve, enter_bill, enter_contract, enter_usage, first_charges, hire, ids_by_page,
  in_2026, in_any_order, lines_of, new_office, office_with, office_with_a_confirmed_year,
  office_with_a_year, overage, pass_days, race, reject, second_trailing, shortfall, small,
}

with main

test "a bill shows how it differs from the usage as that is now" {
  with_server(() => {
    Office { accountant, engineer } = office_with_a_year()
    id = enter_bill(accountant, "2026-Q2", [overage("us", "15", "0.75")]).int_at("id")
    shown = engineer.get("/bills/{id}")
    expect shown.text_at("status") == "pending" and shown.json_at("charges.0.amount") == "0.75"
    expect shown.json_at("differences")
      == `[{"region":"us","kind":"overage",`
        + `"reason":"prepaid_applies","billed_gb":15.000,"billed_amount":0.75,`
        + `"expected_gb":5.000,"expected_amount":0.25}]`
    expect shown.text_at("blocked_by") == "earlier_quarter_open"

    expect enter_usage(engineer, "us", "2026-05-02", "10").status() == 204
    expect engineer.get("/bills/{id}").int_at("differences.size") == 0
    expect engineer.get("/bills?contract_id=1&status=pending").int_at("items.0.id") == id
    expect engineer.get("/bills?status=approved").int_at("items.size") == 0
    expect engineer.get("/bills?contract_id=2").int_at("items.size") == 0
  })
}

test "differences follow the bill's own order, and then what it left out follows the contract's" {
  with_server(() => {
    office = office_with(Draft { regions: ["us", "eu", "ap"] })
    office.enter_totals("us", [1100])
    office.enter_totals("eu", [900])
    office.enter_totals("ap", [800])
    charges = [overage("sa", "1", "0.05"), shortfall("ap", "200", "4.01")]
    id = enter_bill(office.accountant, "2026-Q1", charges).int_at("id")
    expect lines_of(office.engineer.get("/bills/{id}"), "differences", ["region", "kind", "reason"])
      == [
        "sa overage no_commitment",
        "ap shortfall wrong_amount",
        "us overage not_billed",
        "eu shortfall not_billed",
      ]
  })
}

test "a rejected bill past its contract's end shows its charges, and is compared with nothing" {
  with_server(() => {
    ann = office_with(Draft {}).accountant
    id = enter_bill(ann, "2026-Q4", [shortfall("eu", "999", "19.98")], tolerance: "1").int_at("id")
    expect reject(ann, id).status() == 200
    before = ann.get("/bills/{id}")
    expect lines_of(before, "tolerated", ["kind", "billed_gb"]) == ["shortfall 999"]

    expect amend(ann, "2026-Q3", ending("2026-Q3")).status() == 201
    shown = ann.get("/bills/{id}")
    expect lines_of(shown, "charges", ["kind", "gigabytes", "amount"]) == ["shortfall 999 19.98"]
    expect shown.json_at("tolerance_gb") == "1.000"
    for list in ["differences", "tolerated", "unmatched"] { expect shown.json_at(list) == "[]" }
    expect conflict_in(approve(ann, id)) == "already_decided"

    expect ann.delete("/contracts/1/amendments/1").status() == 204
    expect ann.get("/bills/{id}").body == before.body
  })
}

test "only an accountant enters a bill, and only one for each of a contract's quarters" {
  with_server(() => {
    Office { accountant, engineer } = office_with_a_year()
    expect enter_bill(engineer, "2026-Q1", []).status() == 403
    expect enter_bill(accountant, "2026-Q1", [], contract_id: 2).status() == 404
    expect enter_bill(accountant, "2025-Q4", []).status() == 400
    expect enter_bill(accountant, "2026-Q1", [overage("eu", "1", "-1")]).status() == 400
    expect enter_bill(accountant, "2026-Q1", List.filled(201, first_charges()[0])).status() == 400
    expect enter_bill(accountant, "2026-Q1", []).status() == 201
    expect enter_bill(accountant, "2026-Q1", first_charges()).status() == 409
  })
}

test "bills come in pages, with or without a filter" {
  with_server(() => {
    ann = office_with(Draft {}).accountant
    for n in 0..3 { expect enter_bill(ann, in_2026(n), []).int_at("id") == n + 1 }
    expect reject(ann, 2).status() == 200
    expect ids_by_page(ann, "/bills?limit=2") == ["1 2", "3"]
    expect ids_by_page(ann, "/bills?status=pending&limit=1") == ["1", "3"]
  })
}

test "a bill that's sent again with its key gets the same id, and with a new key is refused" {
  with_server(() => {
    ann = office_with(Draft {}).accountant
    for _ in 0..2 {
      added = enter_bill(ann.with_header("idempotency-key", "k"), "2026-Q1", [])
      expect added.status() == 201 and added.int_at("id") == 1
    }

    another = enter_bill(ann.with_header("idempotency-key", "new"), "2026-Q1", [])
    expect conflict_in(another) == "already_billed"
  })
}

// ## Approval

test "overage that a prepaid balance covers isn't approved, but the corrected bill is" {
  with_server(() => {
    Office { accountant, engineer } = office_with_a_confirmed_year()
    first = enter_bill(accountant, "2026-Q1", first_charges()).int_at("id")
    wrong = enter_bill(accountant, "2026-Q2", [overage("us", "15", "0.75")]).int_at("id")
    expect conflict_in(approve(accountant, wrong)) == "earlier_quarter_open"
    expect approve(engineer, first).status() == 403
    expect approve(accountant, first).int_at("decided_by") == 2
    expect conflict_in(approve(accountant, wrong)) == "charges_differ"

    expect reject(engineer, wrong).status() == 403
    expect reject(accountant, wrong).text_at("status") == "rejected"
    expect conflict_in(approve(accountant, wrong)) == "already_decided"

    // A rejected bill doesn't settle its quarter.
    third = enter_bill(accountant, "2026-Q3", [shortfall("us", "20", "0.40")]).int_at("id")
    expect conflict_in(approve(accountant, third)) == "earlier_quarter_open"

    corrected = enter_and_approve(accountant, "2026-Q2", [overage("us", "5", "0.25")])
    expect corrected.text_at("status") == "approved"
    expect approve(accountant, third).text_at("status") == "approved"
  })
}

test "a bill isn't approved on missing usage, or until that usage is confirmed as it stands" {
  with_server(() => {
    office = office_with(Draft { last: "2026-Q2" })
    (ann, eve) = (office.accountant, office.engineer)
    office.enter_totals("europe", [600])
    whole = enter_bill(ann, "2026-Q1", [shortfall("eu", "1000", "20")]).int_at("id")
    office.expect_blocked(whole, "usage_not_confirmed")
    expect conflict_in(confirm(eve, "2026-Q1")) == "no_usage"
    shown = office.statement("2026-Q1")
    expect shown.json_at("usage_confirmed") == "false" and shown.int_at("days_in_quarter") == 90
    expect shown.int_at("regions.0.days_entered") == 0

    office.enter_totals("eu", [600])
    office.expect_blocked(whole, "usage_not_confirmed")
    expect confirm(eve, "2026-Q1").int_at("regions.0.days_entered") == 1
    office.expect_blocked(whole, "charges_differ")

    expect reject(ann, whole).status() == 200
    right = enter_bill(ann, "2026-Q1", [shortfall("eu", "400", "8")]).int_at("id")
    office.enter_totals("eu", [600, 50])
    office.enter_totals("europe", [0])
    expect office.is_confirmed("2026-Q1")

    expect enter_usage(eve, "eu", "2026-01-02", "0").status() == 204
    office.expect_blocked(right, "usage_not_confirmed")
    expect confirm(eve, "2026-Q1").status() == 200
    expect approve(ann, right).text_at("status") == "approved"
  })
}

test "nothing changes an approved quarter" {
  with_server(() => {
    Office { accountant, engineer } = office_with_a_confirmed_year()
    id = enter_and_approve(accountant, "2026-Q1", first_charges()).int_at("id")
    before = engineer.get("/contracts/1/quarters/2026-Q1").body

    for on_day in ["2026-01-01", "2026-01-02"] {
      refused = enter_usage(engineer, "eu", on_day, "1")
      expect refused.status() == 409 and refused.contains("bill has been approved")
    }

    expect approve(accountant, id).status() == 409
    expect reject(accountant, id).status() == 409
    expect enter_bill(accountant, "2026-Q1", first_charges()).status() == 409
    expect accountant.delete("/contracts/1").status() == 409

    // Other quarters, regions and suppliers stay open.
    for (supplier, region, on_day) in [
      ("acme", "eu", "2026-04-01"),
      ("acme", "asia", "2026-01-01"),
      ("other", "eu", "2026-01-01"),
    ] {
      expect enter_usage(engineer, region, on_day, "500", supplier).status() == 204
    }

    expect engineer.get("/contracts/1/quarters/2026-Q1").body == before
  })
}

test "an approval that's sent again after a lost reply gets the first answer" {
  with_server(() => {
    ann = hire("ann", :accountant)
    expect enter_contract(ann, Draft { ..small, regions: ["eu"] }).status() == 201
    confirm_as_it_is(hire("eve", :engineer), "2026-Q1")
    id = enter_bill(ann, "2026-Q1", [shortfall("eu", "100", "2")]).int_at("id")
    retrying = ann.with_header("idempotency-key", "k")
    _ = simulate(only: [:lost_reply], () => approve(retrying, id))
    expect approve(retrying, id).text_at("status") == "approved"
  })
}

// ## The clocks

test "a bill waits for its quarter to end" {
  with_server(() => {
    office = office_with(Draft { ..small, regions: ["eu"], first: "2027-Q1" })
    (ann, eve) = (office.accountant, office.engineer)
    id = enter_bill(ann, "2027-Q1", [shortfall("eu", "100", "2")]).int_at("id")
    pass_days(30)
    expect conflict_in(confirm(eve, "2027-Q1")) == "quarter_not_ended"
    expect conflict_in(approve(ann, id)) == "quarter_not_ended"
    pass_days(1)
    confirm_as_it_is(eve, "2027-Q1")
    expect approve(ann, id).status() == 200
  })
}

// Starts a second copy of the server, whose clock is this far from the database's, and returns the
// office as it is when it calls that copy.
fn Office.at_other_copy(self, ahead_by: Duration) -> Office {
  machine = scenarios.host("other")
  machine.move_clock(ahead_by)
  url = test_db.url.replace("127.0.0.1", "server")
  machine.start_service("HOST=0.0.0.0 PORT=8090 DATABASE_URL={url}")
  Office { accountant: @accountant.with_host("other"), engineer: @engineer.with_host("other") }
}

test "a bill waits for its quarter to end by the database's clock too, and says so" {
  with_server(() => {
    office = new_office().at_other_copy(day * 31)
    (ann, eve) = (office.accountant, office.engineer)
    draft = Draft { ..small, regions: ["eu"], first: "2027-Q1", minimum_gb: 1000 }
    expect enter_contract(ann, draft).status() == 201
    expect enter_usage(eve, "eu", "2027-01-05", "600").status() == 204
    id = enter_bill(ann, "2027-Q1", [shortfall("eu", "400", "8.00")]).int_at("id")

    office.expect_blocked(id, "quarter_not_ended")
    expect confirm(eve, "2027-Q1").status() == 200
    office.expect_blocked(id, "quarter_not_ended")

    // The database has the first machine's clock.
    scenarios.main_host().move_clock(day * 31)
    expect approve(ann, id).text_at("status") == "approved"
  })
}

test "whatever the clocks say, a bill shows the refusal that it gets, or is approved" {
  (is_server_past, is_database_past) = (each(false, true), each(false, true))
  (is_next, is_confirmed, is_right) = (each(false, true), each(false, true), each(false, true))
  refusals: List<(Bool, Str)> = [
    (is_server_past and is_database_past, "quarter_not_ended"),
    (is_next, "earlier_quarter_open"),
    (is_confirmed, "usage_not_confirmed"),
    (is_right, "charges_differ"),
  ]

  with_server(() => {
    office = new_office().at_other_copy(day * 31)
    (ann, eve) = (office.accountant, office.engineer)
    first = if is_next { "2027-Q1" } else { "2026-Q4" }
    expect enter_contract(ann, Draft { ..small, regions: ["eu"], first }).status() == 201
    if is_confirmed { confirm_as_it_is(eve, "2027-Q1") }
    charges: List<Text> = if is_right { [shortfall("eu", "100", "2")] } else { [] }
    id = enter_bill(ann, "2027-Q1", charges).int_at("id")

    // Each clock ends up at 23:00 on the quarter's last day, or just past midnight.
    scenarios.host("other").move_clock(if is_server_past { -9h } else { -10h })
    scenarios.main_host().move_clock(day * 31 - if is_database_past { 9h } else { 10h })
    if refusals.first_where(((is_met, _)) => not is_met) is some((_, refusal)) {
      return office.expect_blocked(id, refusal)
    }

    expect not eve.get("/bills/{id}").contains("blocked_by") and approve(ann, id).status() == 200
  })
}

// ## Races

test "when usage arrives as its bill is approved, only one of the two succeeds" {
  (on_day, delays) = (each("2026-01-01", "2026-01-02"), each(second_trailing))
  with_server(() => {
    Office { accountant, engineer } = office_with_a_confirmed_year()
    id = enter_bill(accountant, "2026-Q1", first_charges()).int_at("id")
    Race { statuses, .. } =
      race(delays, () => approve(accountant, id), () => enter_usage(engineer, "eu", on_day, "1"))
    expect statuses == [200, 409] or statuses == [409, 204]
  })
}

// A day of 0 GB leaves the charges right, so only the confirmation stands in the way.
test "when a confirmation is withdrawn as its bill is approved, only one of the two succeeds" {
  delays = each(in_any_order)
  with_server(() => {
    office = office_with_a_confirmed_year()
    id = enter_bill(office.accountant, "2026-Q1", first_charges()).int_at("id")
    Race { statuses, .. } = race(
      delays,
      () => approve(office.accountant, id),
      () => enter_usage(office.engineer, "eu", "2026-01-02", "0"),
    )
    expect statuses == [200, 409] or statuses == [409, 204]
    expect office.is_confirmed("2026-Q1") == (statuses[0] == 200)
  })
}

test "when one accountant approves as another rejects, only one of them decides" {
  with_server(() => {
    (ann, bo) = (office_with_a_confirmed_year().accountant, hire("bo", :accountant))
    id = enter_bill(ann, "2026-Q1", first_charges()).int_at("id")
    raced = race(at_once, () => approve(ann, id), () => reject(bo, id))
    expect raced.statuses.sorted() == [200, 409]
  })
}

test "when a contract is deleted as its bill is approved, only one of the two succeeds" {
  delays = each(second_trailing)
  with_server(() => {
    (ann, bo) = (office_with_a_confirmed_year().accountant, hire("bo", :accountant))
    id = enter_bill(ann, "2026-Q1", first_charges()).int_at("id")
    Race { statuses, .. } = race(delays, () => approve(ann, id), () => bo.delete("/contracts/1"))
    expect statuses == [200, 409] or statuses == [404, 204]
  })
}

test "of two bills for a quarter that are entered at once, one is refused" {
  with_server(() => {
    (ann, bo) = (office_with_a_year().accountant, hire("bo", :accountant))
    raced = race(
      at_once,
      () => enter_bill(ann, "2026-Q1", first_charges()),
      () => enter_bill(bo, "2026-Q1", first_charges()),
    )
    expect raced.statuses.sorted() == [201, 409]
  })
}
