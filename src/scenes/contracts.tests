// Entering, showing and deleting contracts.
import server/scenarios { anonymous }
import server/test_db
import /src/main { with_server }
import ./helpers {
  Draft, Promise, amend, at_once, ending, enter_bill, enter_contract, first_charges, hire,
  ids_by_page, lines_of, listing, office_to_amend, office_with, office_with_a_year, race, reject,
  small,
}

with main

test "an accountant enters a contract, which anyone who's signed in can read" {
  with_server(() => {
    (ann, eve) = (hire("ann", :accountant), hire("eve", :engineer))
    expect enter_contract(eve, small).status() == 403
    id = enter_contract(ann, Draft { ..small, regions: ["us", "eu"] }).int_at("id")

    shown = eve.get("/contracts/{id}")
    expect shown.text_at("last_quarter") == "2027-Q4" and shown.int_at("shift_percent") == 25
    expect shown.json_at("commitments.0")
      == `{"region":"us","minimum_gb":100.000,"price_per_gb":0.020000,"overage_price_per_gb":0.050000}`
    expect eve.get("/contracts").text_at("items.0.reference") == "A-1"
    expect anonymous().get("/contracts/{id}").status() == 401

    expect eve.delete("/contracts/{id}").status() == 403
    expect ann.delete("/contracts/{id}").status() == 204
    expect eve.get("/contracts/{id}").status() == 404
  })
}

test "a contract that can't be right is refused" {
  with_server(() => {
    ann = hire("ann", :accountant)
    too_many = List.filled_by(51, n => "r{n}")
    for draft in [
      Draft { ..small, regions: [] },
      Draft { ..small, regions: ["eu", "eu"] },
      Draft { ..small, regions: ["EU"] },
      Draft { ..small, regions: too_many },
      Draft { ..small, last: "2025-Q4" },
      Draft { ..small, last: "2036-Q1" },
      Draft { ..small, first: "2026-Q5" },
      Draft { ..small, shift_percent: 101 },
      Draft { ..small, promises: [Promise { region: "eu", price_per_gb: -0.02 }] },
    ] {
      expect enter_contract(ann, draft).status() == 400
    }
  })
}

test "a supplier's region has one commitment in any quarter" {
  with_server(() => {
    ann = hire("ann", :accountant)
    for (draft, status) in [
      (small, 201),
      (Draft { ..small, regions: ["asia", "eu"], first: "2027-Q4", last: "2028-Q4" }, 409),
      (Draft { ..small, regions: ["us"], first: "2025-Q1", last: "2026-Q1" }, 409),
      (Draft { ..small, regions: ["us"], first: "2025-Q1", last: "2029-Q1" }, 409),
      (Draft { ..small, first: "2028-Q1", last: "2028-Q4" }, 201),
      (Draft { ..small, regions: ["asia"] }, 201),
      (Draft { ..small, supplier: "other" }, 201),
    ] {
      expect enter_contract(ann, draft).status() == status
    }
  })
}

test "of two overlapping contracts that are entered at once, one is refused" {
  with_server(() => {
    (ann, bo) = (hire("ann", :accountant), hire("bo", :accountant))
    raced = race(at_once, () => enter_contract(ann, small), () => enter_contract(bo, small))
    expect raced.statuses.sorted() == [201, 409]
  })
}

test "a contract shows its first terms, its present end and each amendment as it was given" {
  with_server(() => {
    ann = office_to_amend().accountant
    entered = ann.get("/contracts/1")
    expect entered.json_at("amendments") == "[]"
    expect amend(ann, "2026-Q2", listing(["ap"]) + "," + ending("2027-Q2")).body == `{"id":1}`
    expect amend(ann, "2027-Q1", `"shift_percent":0`).body == `{"id":2}`

    amendments = `[{"id":1,"reference":"B","from_quarter":"2026-Q2",`
      + listing(["ap"])
      + `,"last_quarter":"2027-Q2"},{"id":2,"reference":"B","from_quarter":"2027-Q1","shift_percent":0}]`
    expect ann.get("/contracts/1").body
      == entered.body.replace("2026-Q4", "2027-Q2").replace("[]", amendments)
    expect ann.get("/contracts").text_at("items.0.last_quarter") == "2027-Q2"
  })
}

test "a contract's present end is an extension's, even if an earlier quarter is amended after it" {
  with_server(() => {
    ann = office_with(Draft {}).accountant
    expect amend(ann, "2026-Q4", ending("2027-Q4")).status() == 201
    expect amend(ann, "2026-Q2", `"makeup_quarters":4`).status() == 201
    expect ann.get("/contracts").text_at("items.0.last_quarter") == "2027-Q4"
    expect ann.get("/contracts/1").text_at("last_quarter") == "2027-Q4"
    expect lines_of(ann.get("/prepaid"), "items", ["from_quarter", "left_gb", "expires_on"])
      == ["2026-Q2 1000 2027-06-30", "2026-Q3 1000 2027-09-30", "2026-Q4 1000 2027-12-31"]

    expect ann.delete("/contracts/1/amendments/1").status() == 204
    expect ann.get("/contracts").text_at("items.0.last_quarter") == "2026-Q4"
    shown = ann.get("/contracts/1")
    expect shown.text_at("last_quarter") == "2026-Q4"
    expect lines_of(shown, "amendments", ["from_quarter"]) == ["2026-Q2"]
    expect ann.get("/prepaid").json_at("items") == "[]"
  })
}

test "contracts come in pages" {
  with_server(() => {
    ann = hire("ann", :accountant)
    for supplier in ["acme", "other", "third"] {
      expect enter_contract(ann, Draft { supplier }).status() == 201
    }

    expect ids_by_page(ann, "/contracts?limit=2") == ["1 2", "3"]
  })
}

test "a contract with no approved bill is deleted with its bills, and leaves its usage" {
  with_server(() => {
    ann = office_with_a_year().accountant
    rejected = enter_bill(ann, "2026-Q1", first_charges()).int_at("id")
    expect reject(ann, rejected).status() == 200
    expect enter_bill(ann, "2026-Q1", first_charges()).status() == 201

    expect ann.delete("/contracts/1").status() == 204
    expect test_db.rows("select region from charge union select region from commitment").is_empty()
    expect ann.get("/usage?unmatched=true").int_at("items.size") == 9
  })
}
