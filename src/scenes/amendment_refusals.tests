// When an amendment may not be added or deleted, including in a race with another request.
import server/scenarios { Reply, TestClient }
import server/test_db
import /src/main { with_server }
import ./helpers {
  Draft, Office, Race, amend, approve, committing, confirm, conflict_in, ending, enter_bill,
  enter_contract, hire, in_any_order, lines_of, listing, numbered, office_to_amend, office_with,
  office_with_a_confirmed_year, overage, race, reject, shortfall, small, statement_in,
}

with main

fn try_both(client: TestClient, fields: Str) -> [Reply; 2] {
  [amend(client, "2026-Q3", fields), client.delete("/contracts/1/amendments/2")]
}

test "a change to the amendments gets the first refusal that applies" {
  with_server(() => {
    office = office_to_amend(last: "2026-Q3")
    ann = office.accountant
    expect amend(ann, "2026-Q2", `"shift_percent":0`).status() == 201
    expect amend(ann, "2026-Q3", listing(["eu"]) + "," + ending("2026-Q4")).status() == 201
    expect amend(ann, "2026-Q4", `"shift_percent":1`).status() == 201
    office.settle("2026-Q2", [])
    id = enter_bill(ann, "2026-Q4", []).int_at("id")
    expect enter_contract(ann, Draft { ..small, regions: ["us"], first: "2026-Q3" }).status() == 201

    // Like deleting the second amendment, this would bring back us and end the contract in Q3.
    fields = listing(["us"]) + "," + ending("2026-Q3")
    for refused in [amend(ann, "2026-Q2", fields), ann.delete("/contracts/1/amendments/1")] {
      expect conflict_in(refused) == "quarter_approved"
    }

    for refused in try_both(ann, fields) { expect conflict_in(refused) == "later_amendment" }
    expect ann.delete("/contracts/1/amendments/3").status() == 204
    for refused in try_both(ann, fields) { expect conflict_in(refused) == "bill_pending" }
    expect reject(ann, id).status() == 200
    for refused in try_both(ann, fields) {
      expect refused.status() == 409 and refused.contains("Another contract")
    }
  })
}

test "a contract can't be extended once its last quarter is approved" {
  with_server(() => {
    office = office_to_amend(last: "2026-Q2")
    office.settle("2026-Q2", [])
    expect conflict_in(amend(office.accountant, "2026-Q2", ending("2026-Q4"))) == "quarter_approved"
    expect amend(office.accountant, "2026-Q3", ending("2026-Q4")).status() == 400
  })
}

test "only an accountant deletes an amendment, through its own contract or with it" {
  with_server(() => {
    Office { accountant, engineer } = office_with_a_confirmed_year()
    expect enter_contract(accountant, Draft { ..small, regions: ["asia"] }).status() == 201
    for from in ["2026-Q1", "2026-Q2"] {
      expect amend(accountant, from, listing(["eu"])).status() == 201
    }

    expect engineer.delete("/contracts/1/amendments/2").status() == 403
    for path in ["1/amendments/3", "2/amendments/2", "3/amendments/2"] {
      expect accountant.delete("/contracts/{path}").status() == 404
    }

    expect accountant.delete("/contracts/1").status() == 204
    expect test_db.rows("select id from amendment").is_empty()
    expect enter_contract(accountant, small).status() == 201
  })
}

test "an amendment that can't be right gets 400, before any other refusal" {
  with_server(() => {
    ann = office_to_amend().accountant
    for body in [
      `{"reference":"B","from_quarter":"2026-Q2"}`,
      `{"from_quarter":"2026-Q2","shift_percent":0}`,
    ] {
      expect ann.post("/contracts/1/amendments", body).status() == 400
      expect ann.post("/contracts/2/amendments", body).status() == 404
    }

    for from in ["2025-Q4", "2027-Q1", "2026-Q5"] {
      expect amend(ann, from, ending("2027-Q4")).status() == 400
    }

    wrong_fields: List<Text> = [
      `"shift_percent":101`,
      `"makeup_quarters":41`,
      `"makeup_quarters":null,"shift_percent":0`,
      `"supplier":"other","shift_percent":0`,
      listing([]),
      listing(["eu", "eu"]),
      listing(["EU"]),
      ending("2025-Q4"),
      ending("2036-Q1"),
    ]

    for fields in wrong_fields {
      for from in ["2026-Q1", "2026-Q2"] { expect amend(ann, from, fields).status() == 400 }
    }

    expect amend(ann, "2026-Q3", ending("2026-Q2")).status() == 400
    expect amend(ann, "2026-Q3", ending("2035-Q4")).status() == 201
  })
}

// ## Limits

test "a contract has at most 50 regions in its life, and 100 amendments" {
  with_server(() => {
    ann = office_to_amend().accountant
    others = numbered("r", 49)
    expect amend(ann, "2026-Q2", committing(others)).status() == 400
    expect amend(ann, "2026-Q2", committing(others[..48])).status() == 201
    expect amend(ann, "2026-Q3", listing(["eu", "r48"])).status() == 400

    // The list that this replaces no longer applies in any quarter.
    expect amend(ann, "2026-Q2", listing(["eu", "r48"])).status() == 201
    for _ in 2..100 {
      expect amend(ann, "2026-Q3", `"shift_percent":0`).status() == 201
    }

    expect amend(ann, "2026-Q3", `"shift_percent":0`).status() == 400
  })
}

test "an amendment isn't deleted if that would give the contract more than 50 regions" {
  with_server(() => {
    office = office_to_amend()
    ann = office.accountant

    // The first applies in no quarter, so long as the second is there.
    expect amend(ann, "2026-Q3", committing(numbered("a", 24))).status() == 201
    expect amend(ann, "2026-Q3", listing(["eu"]) + "," + ending("2027-Q1")).status() == 201
    expect amend(ann, "2026-Q2", committing(numbered("b", 49))).status() == 400
    expect amend(ann, "2026-Q2", committing(numbered("b", 25))).status() == 201

    pending = enter_bill(ann, "2027-Q1", []).int_at("id")
    rival = enter_contract(ann, Draft { ..small, regions: ["a23"] }).int_at("id")
    expect conflict_in(ann.delete("/contracts/1/amendments/2")) == "bill_pending"
    expect reject(ann, pending).status() == 200
    overlap = ann.delete("/contracts/1/amendments/2")
    expect overlap.status() == 409 and overlap.contains("Another contract")
    expect ann.delete("/contracts/{rival}").status() == 204

    shown = (ann.get("/contracts/1").body, office.minimums())
    too_many = ann.delete("/contracts/1/amendments/2")
    expect too_many.status() == 409 and too_many.contains("at most 50 regions")
    expect (ann.get("/contracts/1").body, office.minimums()) == shown

    expect amend(ann, "2026-Q2", committing(numbered("b", 24))).status() == 201
    expect ann.delete("/contracts/1/amendments/2").status() == 204
  })
}

test "the limit on regions has the same words for a deletion and for an amendment, and no code" {
  with_server(() => {
    ann = office_with(Draft {}).accountant
    expect amend(ann, "2026-Q4", committing(numbered("a", 25))).status() == 201
    expect amend(ann, "2026-Q4", listing(["eu"])).status() == 201
    expect amend(ann, "2026-Q2", committing(numbered("b", 25))).status() == 201

    words = `{"error":"a contract has at most 50 regions in its life"}`
    deletion = ann.delete("/contracts/1/amendments/2")
    expect deletion.status() == 409 and deletion.body == words
    addition = amend(ann, "2026-Q3", committing(numbered("a", 25)))
    expect addition.status() == 400 and addition.body == words
  })
}

test "a later amendment keeps an extension from being deleted, and the end from moving before it" {
  with_server(() => {
    ann = office_to_amend().accountant
    expect amend(ann, "2026-Q4", ending("2027-Q4")).status() == 201
    expect amend(ann, "2027-Q3", committing(numbered("a", 48))).status() == 201
    expect conflict_in(ann.delete("/contracts/1/amendments/1")) == "later_amendment"

    // Only too many regions of its own get it a 400 first.
    end = "," + ending("2027-Q4")
    expect amend(ann, "2026-Q2", committing(numbered("b", 49)) + end).status() == 400
    expect conflict_in(amend(ann, "2026-Q2", committing(numbered("b", 48)) + end))
      == "later_amendment"
  })
}

// ## Races

// The database's rules can't see a change of share, so this rests on the check and the transaction.
test "when an amendment is added or deleted as its quarter is approved, only one of the two succeeds" {
  (is_deleted, delays) = (each(false, true), each(in_any_order))
  with_server(() => {
    (office, bo) = (office_to_amend(), hire("bo", :accountant))
    office.enter_totals("eu", [600], from: "2026-Q2")
    office.enter_totals("us", [1400], from: "2026-Q2")
    expect amend(bo, "2026-Q2", `"shift_percent":0`).status() == 201
    before = statement_in(confirm(office.engineer, "2026-Q2"))
    owed = [shortfall("eu", "400", "8"), overage("us", "200", "10")]
    id = enter_bill(bo, "2026-Q2", owed).int_at("id")
    Race { statuses, .. } = race(
      delays,
      () => approve(office.accountant, id),
      () => if is_deleted {
        bo.delete("/contracts/1/amendments/1")
      } else {
        amend(bo, "2026-Q2", `"shift_percent":50`)
      },
    )

    expect statuses == [200, 409] or statuses == [409, if is_deleted { 204 } else { 201 }]
    expect (office.statement("2026-Q2").body == before) == (statuses[0] == 200)
  })
}

type Rival = new_contract | amendment | deletion

test "when two contracts reach for a region at once, only one of them gets it" {
  (rival, delays) = (each(Rival.all), each(in_any_order))
  with_server(() => {
    (ann, bo) = (hire("ann", :accountant), hire("bo", :accountant))
    for region in ["eu", "us"] {
      expect enter_contract(ann, Draft { ..small, regions: [region] }).status() == 201
    }

    expect amend(bo, "2026-Q1", listing(["asia"]), contract_id: 2).status() == 201
    Race { statuses, .. } = race(
      delays,
      () => amend(ann, "2026-Q3", listing(["us"])),
      () => match rival {
        :new_contract => enter_contract(bo, Draft { ..small, regions: ["us"] })
        :amendment => amend(bo, "2027-Q4", listing(["us"]), contract_id: 2)
        :deletion => bo.delete("/contracts/2/amendments/1")
      },
    )

    expect statuses == [201, 409] or statuses == [409, if rival == :deletion { 204 } else { 201 }]
  })
}

test "when a contract is ended as something is entered past that end, only one of the two succeeds" {
  (is_bill, delays) = (each(false, true), each(in_any_order))
  with_server(() => {
    (ann, bo) = (office_to_amend().accountant, hire("bo", :accountant))
    Race { statuses, .. } = race(
      delays,
      () => amend(ann, "2026-Q2", ending("2026-Q3")),
      () => if is_bill {
        enter_bill(bo, "2026-Q4", [])
      } else {
        amend(bo, "2026-Q4", `"shift_percent":0`)
      },
    )

    expect statuses == [201, 400] or statuses == [409, 201]
  })
}

test "two amendments from different quarters give the same terms, whichever arrives first" {
  delays = each(in_any_order)
  with_server(() => {
    (office, bo) = (office_to_amend(), hire("bo", :accountant))
    Race { statuses, .. } = race(
      delays,
      () => amend(office.accountant, "2026-Q2", listing(["eu"])),
      () => amend(bo, "2026-Q4", listing(["us"])),
    )
    expect statuses == [201, 201]
    expect office.minimums() == ["eu 1000, us 1000", "eu 1000", "eu 1000", "us 1000"]
    expect lines_of(bo.get("/usage?unmatched=true"), "items", ["region", "day"])
      == ["eu 2026-10-01", "us 2026-04-01", "us 2026-07-01"]
  })
}

test "a confirmation doesn't come to cover a region that's added as it arrives" {
  delays = each(in_any_order)
  with_server(() => {
    office = office_to_amend()
    Race { statuses, .. } = race(
      delays,
      () => confirm(office.engineer, "2026-Q2"),
      () => amend(office.accountant, "2026-Q2", listing(["eu", "us", "ap"])),
    )
    expect statuses == [200, 201] or statuses == [409, 201]
    expect not office.is_confirmed("2026-Q2")
  })
}
