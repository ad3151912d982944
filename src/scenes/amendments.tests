// What an amendment does to a contract's terms, balances and confirmations.
import server/scenarios { Reply, day, move_clock }
import /src/main { with_server }
import /src/units { Volume }
import ./helpers {
  Draft, Promise, admin, amend, committing, confirm, confirm_as_it_is, conflict_in, draws_in,
  ending, enter_and_approve, enter_bill, enter_contract, enter_usage, in_2026, lines_of, listing,
  office_to_amend, office_with, overage, overage_in, reject, shortfall, small,
}

with main

fn dated_in(shown: Reply, list: Str) -> List<Text> {
  lines_of(shown, list, ["region", "left_gb", "shiftable_gb", "expires_on"])
}

test "new prices apply from their quarter on, and a pending bill is compared with them" {
  with_server(() => {
    office = office_to_amend()
    (ann, eve) = (office.accountant, office.engineer)
    first = office.statement("2026-Q1")
    office.enter_totals("eu", [1300], from: "2026-Q2")
    expect confirm(eve, "2026-Q2").status() == 200
    stale = enter_bill(ann, "2026-Q2", []).int_at("id")
    expect not eve.get("/bills/{stale}").contains("blocked_by")

    cheaper = Promise {
      region: "eu",
      minimum_gb: 800,
      price_per_gb: 0.03,
      overage_price_per_gb: 0.06,
    }

    fields = committing([cheaper, Promise { region: "us" }])
    expect amend(ann, "2026-Q2", fields).status() == 201
    second = office.statement("2026-Q2")
    expect draws_in(second) == ["eu 400 eu 2026-Q1"]
      and overage_in(second) == ["eu 100 6.00", "us 0 0.00"]
    prices = ["minimum_gb", "price_per_gb", "overage_price_per_gb", "shortfall_amount"]
    expect lines_of(second, "regions", prices)[0] == "800 0.030000 0.060000 0.00"
    office.expect_blocked(stale, "charges_differ")

    expect reject(ann, stale).status() == 200
    expect enter_and_approve(ann, "2026-Q2", [overage("eu", "100", "6")]).status() == 200
    expect office.statement("2026-Q1").body == first.body
    expect lines_of(first, "regions", prices)[0] == "1000 0.020000 0.050000 8.00"
    expect conflict_in(amend(ann, "2026-Q1", fields)) == "quarter_approved"
    expect amend(eve, "2026-Q1", fields).status() == 403
  })
}

test "a newer balance that expires first is used first" {
  with_server(() => {
    office = office_to_amend()
    expect amend(office.accountant, "2026-Q2", `"makeup_quarters":0,"shift_percent":100`).status()
      == 201
    office.enter_totals("eu", [1100], from: "2026-Q2")
    office.enter_totals("us", [850], from: "2026-Q2")
    shown = office.statement("2026-Q2")
    expect draws_in(shown) == ["eu 100 us 2026-Q2"]
    expect shown.json_at("regions.1.shortfall_amount") == "3.00"
    expect dated_in(shown, "expiring") == ["us 50 50 2026-06-30"]
    expect dated_in(shown, "carried_forward") == ["eu 400 200 2026-09-30"]
  })
}

test "an extension keeps a balance, and leaves the dates of earlier statements" {
  with_server(() => {
    office = office_to_amend(last: "2026-Q2")
    expect amend(office.accountant, "2026-Q2", ending("2026-Q4")).status() == 201
    expect dated_in(office.statement("2026-Q1"), "carried_forward") == ["eu 400 200 2026-06-30"]
    expect dated_in(office.statement("2026-Q2"), "carried_forward") == ["eu 400 200 2026-09-30"]

    office.enter_totals("eu", [1300], from: "2026-Q3")
    third = office.statement("2026-Q3")
    expect overage_in(third) == ["eu 0 0.00", "us 0 0.00"]
    expect dated_in(third, "expiring") == ["eu 100 100 2026-09-30"]
    for quarter in ["2026-Q2", "2026-Q3", "2026-Q4"] { office.settle(quarter, []) }
  })
}

test "a dropped region's balance stays, and each quarter closes its own regions' usage" {
  with_server(() => {
    office = office_to_amend()
    (ann, eve) = (office.accountant, office.engineer)
    office.enter_totals("eu", [1500], from: "2026-Q2")
    office.enter_totals("ap", [1300], from: "2026-Q2")
    expect confirm(eve, "2026-Q2").status() == 200
    expect amend(ann, "2026-Q2", listing(["us", "ap"])).status() == 201
    expect not office.is_confirmed("2026-Q2")

    second = office.statement("2026-Q2")
    expect draws_in(second) == ["ap 200 eu 2026-Q1"]
      and overage_in(second) == ["us 0 0.00", "ap 100 5.00"]
    expect dated_in(second, "carried_forward") == ["eu 200 0 2026-09-30"]
    expect lines_of(eve.get("/usage?unmatched=true&quarter=2026-Q2"), "items", ["region"]) == ["eu"]
    expect conflict_in(confirm(eve, "2026-Q3")) == "no_usage"

    office.settle("2026-Q2", [overage("ap", "100", "5")])
    expect enter_usage(eve, "eu", "2026-04-01", "1").status() == 204
    expect enter_usage(eve, "ap", "2026-01-01", "1").status() == 204
    expect enter_usage(eve, "ap", "2026-04-01", "1").status() == 409
    expect enter_usage(eve, "eu", "2026-01-01", "1").status() == 409

    expect amend(ann, "2026-Q3", listing(["us", "ap", "eu"])).status() == 201
    office.enter_totals("eu", [1250], from: "2026-Q3")
    office.enter_totals("ap", [1000], from: "2026-Q3")
    third = office.statement("2026-Q3")
    expect draws_in(third) == ["eu 200 eu 2026-Q1"]
    expect overage_in(third) == ["us 0 0.00", "ap 0 0.00", "eu 50 2.50"]
  })
}

test "/prepaid follows a contract past its first end, and lists a dropped region's balance" {
  with_server(() => {
    office = office_to_amend(makeup_quarters: 6)
    expect amend(office.accountant, "2026-Q4", listing(["us"]) + "," + ending("2027-Q2")).status()
      == 201
    fields = ["region", "left_gb", "expires_on", "to_minimum_gb"]
    expect lines_of(office.engineer.get("/prepaid"), "items", fields) == ["eu 400 2027-06-30 0"]

    expect amend(office.accountant, "2027-Q2", ending("2028-Q4")).status() == 201
    expect lines_of(office.engineer.get("/prepaid"), "items", fields) == ["eu 400 2027-09-30 0"]
    expect office.engineer.get("/prepaid?expiring_within_days=212").int_at("items.size") == 0
  })
}

test "an early end cuts a balance short, and makes room for another contract" {
  with_server(() => {
    office = office_to_amend(makeup_quarters: 3)
    (ann, eve) = (office.accountant, office.engineer)
    move_clock(day * -290)
    expect amend(ann, "2026-Q3", ending("2026-Q3")).status() == 201
    prepaid = eve.get("/prepaid?expiring_within_days=138")
    expect prepaid.text_at("as_of") == "2026-05-15"
    expect lines_of(prepaid, "items", ["left_gb", "expires_on", "days_left"])
      == ["400 2026-09-30 138"]
    for quarter in ["2026-Q1", "2026-Q2"] {
      expect dated_in(office.statement(quarter), "carried_forward") == ["eu 400 200 2026-12-31"]
    }

    expect dated_in(office.statement("2026-Q3"), "expiring") == ["eu 400 200 2026-09-30"]
    expect office.statement("2026-Q4").status() == 404

    renewal = Draft { ..small, regions: ["eu"], first: "2026-Q4" }
    expect enter_contract(ann, renewal).status() == 201
    overlap = enter_contract(ann, renewal)
    for refused in [
      ann.delete("/contracts/1/amendments/1"),
      amend(ann, "2026-Q3", ending("2026-Q4")),
    ] {
      expect refused.status() == 409 and refused.body == overlap.body
    }

    move_clock(day * 139)
    expect eve.get("/prepaid").int_at("items.size") == 0
  })
}

test "a quarter leaves the contract only once its bill is rejected, and comes back unconfirmed" {
  with_server(() => {
    office = office_to_amend()
    (ann, eve) = (office.accountant, office.engineer)
    for quarter in ["2026-Q3", "2026-Q4"] { expect confirm(eve, quarter).status() == 200 }
    expect enter_bill(ann, "2026-Q3", []).status() == 201
    id = enter_bill(ann, "2026-Q4", [overage("eu", "1", "0.05")]).int_at("id")
    expect conflict_in(amend(ann, "2026-Q3", ending("2026-Q3"))) == "bill_pending"

    expect reject(ann, id).status() == 200
    expect amend(ann, "2026-Q3", ending("2026-Q3")).status() == 201
    expect eve.get("/bills/{id}").json_at("differences") == "[]"
    expect eve.get("/bills/{id}").json_at("tolerated") == "[]"
    expect enter_bill(ann, "2026-Q4", []).status() == 400
      and confirm(eve, "2026-Q4").status() == 404

    expect ann.delete("/contracts/1/amendments/1").status() == 204
    expect office.is_confirmed("2026-Q3") and not office.is_confirmed("2026-Q4")
    expect eve.get("/bills/{id}").int_at("differences.size") == 1
  })
}

test "an amendment that's sent again with its key gets the same id, and is listed once" {
  with_server(() => {
    retrying = office_with(Draft {}).accountant.with_header("idempotency-key", "k")
    for _ in 0..2 {
      added = amend(retrying, "2026-Q2", `"shift_percent":50`)
      expect added.status() == 201 and added.int_at("id") == 1
    }

    expect lines_of(admin().get("/contracts/1"), "amendments", ["id"]) == ["1"]
  })
}

// ## Several amendments

test "amendments from one quarter apply on top of each other, and the later is deleted first" {
  with_server(() => {
    office = office_to_amend()
    ann = office.accountant
    office.enter_totals("us", [900], from: "2026-Q3")
    expect amend(ann, "2026-Q3", `"shift_percent":0`).status() == 201
    expect amend(ann, "2026-Q3", `"makeup_quarters":0`).status() == 201
    expect dated_in(office.statement("2026-Q3"), "expiring")
      == ["eu 400 200 2026-09-30", "us 100 0 2026-09-30"]
    expect conflict_in(amend(ann, "2026-Q2", ending("2026-Q4"))) == "later_amendment"
    expect conflict_in(ann.delete("/contracts/1/amendments/1")) == "later_amendment"

    for id in [2, 1] {
      expect ann.delete("/contracts/1/amendments/{id}").status() == 204
    }

    expect dated_in(office.statement("2026-Q3"), "carried_forward") == ["us 100 50 2026-12-31"]
  })
}

fn eu_minimum(minimum_gb: Volume) -> Text { committing([Promise { region: "eu", minimum_gb }]) }

test "an open quarter's terms can be corrected after a handover, and its right bill is approved" {
  with_server(() => {
    office = office_with(Draft {})
    (ann, eve) = (office.accountant, office.engineer)
    office.enter_totals("eu", [1000, 600, 1000, 100])
    office.settle("2026-Q1", [])
    expect amend(ann, "2026-Q3", ending("2026-Q3")).status() == 201
    successor = Draft { ..small, regions: ["eu"], first: "2026-Q4" }
    expect enter_contract(ann, successor).int_at("id") == 2
    expect confirm(eve, "2026-Q4", contract_id: 2).status() == 200
    expect enter_and_approve(ann, "2026-Q4", [], contract_id: 2).status() == 200

    expect amend(ann, "2026-Q2", eu_minimum(800)).status() == 201
    office.settle("2026-Q2", [shortfall("eu", "200", "4.00")])
    expect office.minimums(3) == ["eu 1000", "eu 800", "eu 800"]
    expect eve.get("/contracts/1").text_at("last_quarter") == "2026-Q3"
    expect office.statement("2026-Q4").status() == 404
  })
}

test "amendments go by their quarters, whatever order they're entered or deleted in" {
  with_server(() => {
    office = office_with(Draft {})
    ann = office.accountant
    expect amend(ann, "2026-Q4", eu_minimum(700)).status() == 201
    expect amend(ann, "2026-Q2", eu_minimum(800)).status() == 201
    expect amend(ann, "2026-Q2", eu_minimum(900)).status() == 201
    expect office.minimums() == ["eu 1000", "eu 900", "eu 900", "eu 700"]
    expect lines_of(ann.get("/contracts/1"), "amendments", ["id"]) == ["1", "2", "3"]

    expect conflict_in(amend(ann, "2026-Q3", ending("2027-Q4"))) == "later_amendment"
    expect conflict_in(ann.delete("/contracts/1/amendments/2")) == "later_amendment"
    expect ann.delete("/contracts/1/amendments/1").status() == 204
    expect office.minimums() == ["eu 1000", "eu 900", "eu 900", "eu 900"]
    expect ann.delete("/contracts/1/amendments/3").status() == 204
    expect office.minimums() == ["eu 1000", "eu 800", "eu 800", "eu 800"]
  })
}

test "an amendment that begins before another only reaches the quarters between" {
  rival_begins = each("2026-Q4", "2026-Q3")
  with_server(() => {
    office = office_with(Draft {})
    ann = office.accountant
    expect amend(ann, "2026-Q4", eu_minimum(700)).status() == 201
    for n in 0..4 { confirm_as_it_is(office.engineer, in_2026(n)) }
    rival = Draft { ..small, regions: ["us"], first: rival_begins }
    expect enter_contract(ann, rival).status() == 201

    reply = amend(ann, "2026-Q2", listing(["eu", "us"]))
    if rival_begins == "2026-Q3" {
      expect reply.status() == 409 and reply.contains("Another contract")
      return
    }

    expect reply.status() == 201
    expect List.filled_by(4, n => office.is_confirmed(in_2026(n))) == [true, false, false, true]
    expect office.minimums() == ["eu 1000", "eu 1000, us 1000", "eu 1000, us 1000", "eu 700"]
  })
}
