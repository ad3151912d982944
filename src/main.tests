// These tests run the real server beside an empty database, on a simulated network and clock.
// Each scene begins on 2027-03-01.
import json
import keys { FakeKeys }
import server/db { Schema }
import server/scenarios { Reply, TestClient, anonymous, as_user }
import server/test_db

with scenarios

const admin_token: Str = "the admin's token for tests"

// The test database accepts any client, so its password is empty.
with Keys, KeyChecks =
  FakeKeys.with_keys([("DATABASE_URL", "".bytes), ("ADMIN_TOKEN", admin_token.bytes)])

fn with_server(scene: fn()) { test_db.run(main, database.Migrations.steps, scene) }

// ## Accounts

fn with_token(name: Str, token: Str) -> TestClient {
  as_user(name).with_header("authorization", "Bearer {token}")
}

fn admin() -> TestClient { with_token("admin", admin_token) }

fn hire(name: Str, role: Role) -> TestClient {
  body = json.object().text("name", name).text("role", role.name).finish()
  id = admin().post("/accounts", body).int_at("id")
  with_token(name, admin().post("/accounts/{id}/token", "").text_at("token"))
}

test "only the admin hands out tokens, and a new token ends the last one" {
  with_server(() => {
    eve = hire("eve", :engineer)
    expect enter_usage(eve, "eu", "2027-01-05", "1").status() == 204
    expect eve.post("/accounts/2/token", "").status() == 403
    expect admin().post("/accounts/2/token", "").status() == 201
    expect enter_usage(eve, "eu", "2027-01-05", "1").status() == 401
  })
}

// ## Usage

fn enter_usage(client: TestClient, region: Str, on_day: Str, gigabytes: Str) -> Reply {
  client.put("/usage/acme/{region}/{on_day}", "\{\"gigabytes\":{gigabytes}}")
}

test "only an engineer enters usage" {
  with_server(() => {
    expect enter_usage(anonymous(), "eu", "2027-01-05", "1").status() == 401
    expect enter_usage(hire("ann", :accountant), "eu", "2027-01-05", "1").status() == 403
    expect enter_usage(admin(), "eu", "2027-01-05", "1").status() == 403
  })
}

test "a day's second total replaces its first" {
  with_server(() => {
    eve = hire("eve", :engineer)
    expect enter_usage(eve, "eu", "2027-01-05", "10").status() == 204
    expect enter_usage(eve, "eu", "2027-01-05", "12.5").status() == 204
    expect test_db.rows("select quarter, gigabytes from usage") == [["2027-Q1", "12.500"]]
  })
}

test "usage that can't be right is refused" {
  with_server(() => {
    eve = hire("eve", :engineer)
    for gigabytes in ["-1", "0.0001", "100000000.001", "null"] {
      expect enter_usage(eve, "eu", "2027-01-05", gigabytes).status() == 400
    }

    expect enter_usage(eve, "eu", "2027-03-01", "1").status() == 204
    expect enter_usage(eve, "eu", "2027-03-02", "1").status() == 400
    expect enter_usage(eve, "eu", "0000-01-01", "1").status() == 400
    expect enter_usage(eve, "eu", "2027-02-30", "1").status() == 404
    expect enter_usage(eve, "EU", "2027-01-05", "1").status() == 404
  })
}
