// These scenes find the routes by themselves, so they also cover any that are added later. The
// folder scenes/ has the others, in a file for each subject.
import server/access_test { Customer }
import server/request_search
import server/scenarios
import server/test_db
import ./scenes/helpers {
  Draft, admin, amend, approve, confirm, confirm_as_it_is, conflict_in, ending, enter_and_approve,
  enter_bill, enter_contract, enter_usage, hire, listing, overage, reject, shortfall, small,
}

with main

fn set_up_office(name: Str) -> Customer {
  (accountant, engineer) = (hire("{name} accountant", :accountant), hire(name, :engineer))
  supplier = name.lower_ascii()
  id = enter_contract(accountant, Draft { ..small, supplier }).int_at("id")
  _ = enter_usage(engineer, "eu", "2026-01-05", "100", supplier)
  for (region, on_day) in [("us", "2026-01-05"), ("eu", "2026-04-05"), ("us", "2026-04-05")] {
    _ = enter_usage(engineer, region, on_day, "0", supplier)
  }

  for quarter in ["2026-Q1", "2026-Q2"] { expect confirm(engineer, quarter, id).status() == 200 }
  charges = [shortfall("us", "100", "2"), overage("us", "0", "0")]
  _ = reject(accountant, enter_bill(accountant, "2026-Q1", [], id).int_at("id"))
  _ = enter_and_approve(accountant, "2026-Q1", charges, id)
  _ = enter_bill(
    accountant,
    "2026-Q2",
    charges + [shortfall("eu", "99.5", "1.99")],
    id,
    tolerance: "1",
  )
  _ = engineer.get("/contracts/{id}/quarters/2026-Q1")
  expect amend(accountant, "2026-Q2", `"makeup_quarters":1`, id).status() == 201
  mistake =
    amend(accountant, "2026-Q2", listing(["eu", "us"]) + "," + ending("2026-Q3"), id).int_at("id")
  expect accountant.delete("/contracts/{id}/amendments/{mistake}").status() == 204

  // The search goes on until each route has saved something, so leave a bill that can be sent
  // again.
  _ = reject(accountant, enter_bill(accountant, "2026-Q3", [], id).int_at("id"))

  Customer {
    people: [accountant, engineer],
    staff: [admin()],
    staff_only: ["/accounts/*"],
    refused: [
      (
        engineer,
        "POST PUT PATCH DELETE /* except /usage/* /contracts/:id/quarters/:quarter/confirm",
      ),
      (accountant, "POST PUT PATCH DELETE /usage/*"),
      (accountant, "POST /contracts/:id/quarters/:quarter/confirm"),
      (admin(), "POST PUT PATCH DELETE /* except /accounts/*"),
    ],
  }
}

test "each role writes only through its own routes" {
  set_time_limit(5m)
  access_test.run(with_server, set_up_office, [:shared("/*")])
}

// Also leaves a bill for overage that a prepaid balance covers, which is the kind of mistake that
// the database's rules can't see.
fn set_up_with_wrong_overage(name: Str) -> Customer {
  office = set_up_office(name)
  (accountant, engineer, supplier) = (office.people[0], office.people[1], name.lower_ascii())
  id = enter_contract(accountant, Draft { ..small, regions: ["asia", "africa"], supplier })
    .int_at("id")
  _ = enter_usage(engineer, "asia", "2026-01-05", "120", supplier)
  confirm_as_it_is(engineer, "2026-Q1", id)
  charges = [shortfall("africa", "100", "2"), overage("asia", "20", "1")]
  wrong = enter_bill(accountant, "2026-Q1", charges, id).int_at("id")
  expect conflict_in(approve(accountant, wrong)) == "charges_differ"

  // The search goes on until each route has saved something, so these are easy to approve or
  // delete.
  for region in ["north", "south"] {
    spare = enter_contract(accountant, Draft { ..small, regions: [region], supplier }).int_at("id")
    _ = enter_usage(engineer, region, "2026-01-05", "100", supplier)
    expect confirm(engineer, "2026-Q1", spare).status() == 200
    expect enter_bill(accountant, "2026-Q1", [], spare).status() == 201
  }

  office
}

// Whatever the scene does, each bill that's approved at its end has to be within its tolerance.
fn with_audited_server(scene: fn()) {
  with_server(() => {
    scene()
    for row in test_db.rows("select id from bill where status = 'approved'") {
      id = row[0] else panic("a bill has an id")
      expect admin().get("/bills/{id}").json_at("differences") == "[]"
    }
  })
}

test "no sequence of requests breaks a rule or gets a 500" (seed: request_search.Seed) {
  set_time_limit(5m)
  request_search.run(with_audited_server, seed, set_up_with_wrong_overage)
}
