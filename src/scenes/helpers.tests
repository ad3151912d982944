// What the scenes in this folder share. A function that takes a client sends one kind of request,
// and returns the reply, whatever that is. An Office's steps expect to succeed.
import json { Json }
import sql
import tasks
import server/db
import server/scenarios { Reply, TestClient, as_user, day, kill, start, wait }
import server/test_db
import /src/access { Role }
import /src/main { admin_token }
import /src/quarter { Quarter }
import /src/units { Rate, Volume }

// ## Accounts

pub fn with_token(name: Str, token: Str) -> TestClient {
  as_user(name).with_header("authorization", "Bearer {token}")
}

pub fn admin() -> TestClient { with_token("admin", admin_token) }

pub fn add_account(client: TestClient, name: Str, role: Str) -> Reply {
  client.post("/accounts", json.object().text("name", name).text("role", role).finish())
}

pub fn hire(name: Str, role: Role) -> TestClient {
  id = add_account(admin(), name, role.name).int_at("id")
  with_token(name, admin().post("/accounts/{id}/token", "").text_at("token"))
}

pub fn is_signed_in(token: Str) -> Bool {
  status = with_token("someone", token).get("/bills").status()
  expect status is 200 | 401
  status == 200
}

// ## Usage

pub fn enter_usage(
  client: TestClient,
  region: Str,
  on_day: Str,
  gigabytes: Str,
  supplier: Str = "acme",
) -> Reply {
  client.put("/usage/{supplier}/{region}/{on_day}", "\{\"gigabytes\":{gigabytes}}")
}

pub fn confirm(client: TestClient, quarter: Str, contract_id: Int = 1) -> Reply {
  client.post("/contracts/{contract_id}/quarters/{quarter}/confirm", "")
}

// Confirms a quarter, after entering 0 GB for each region that has no entry.
pub fn confirm_as_it_is(engineer: TestClient, quarter: Str, contract_id: Int = 1) {
  supplier = engineer.get("/contracts/{contract_id}").text_at("supplier")
  last_day = quarter_named(quarter).last_day()
  shown = engineer.get("/contracts/{contract_id}/quarters/{quarter}")
  for at in 0..shown.int_at("regions.size") {
    if shown.int_at("regions.{at}.days_entered") > 0 { continue }
    region = shown.text_at("regions.{at}.region")
    expect enter_usage(engineer, region, "{last_day}", "0", supplier).status() == 204
  }

  expect confirm(engineer, quarter, contract_id).status() == 200
}

// ## Contracts and amendments

// A commitment as an accountant sends it. Its fields are plain, so a test can send a wrong one.
pub data Promise is Json {
  region: Text,
  minimum_gb: Volume = 1000,
  price_per_gb: Rate = 0.02,
  overage_price_per_gb: Rate = 0.05,
}

// Promises for this many regions, whose names begin with the prefix.
pub fn numbered(prefix: Str, count: Int) -> List<Promise> {
  List.filled_by(count, n => Promise { region: "{prefix}{n}" })
}

// A contract to enter. Each of its `regions` promises `minimum_gb` at the usual prices. If the
// regions differ, give `promises` instead.
pub data Draft {
  supplier: Text = "acme",
  first: Text = "2026-Q1",
  last: Text = "2026-Q4",
  makeup_quarters: Int = 0,
  shift_percent: Int = 0,
  regions: List<Text> = ["eu"],
  minimum_gb: Volume = 1000,
  promises: List<Promise>? = none,
}

// A second starting point, with small minimums, and shortfalls that can be made up and shared.
pub const small = Draft {
  last: "2027-Q4",
  makeup_quarters: 2,
  shift_percent: 25,
  regions: ["eu", "us"],
  minimum_gb: 100,
}

pub fn enter_contract(client: TestClient, draft: Draft) -> Reply {
  alike = draft.regions.map(region => Promise { region, minimum_gb: draft.minimum_gb })
  body = json.object()
    .put("supplier", draft.supplier)
    .put("reference", "A-1")
    .put("first_quarter", draft.first)
    .put("last_quarter", draft.last)
    .put("makeup_quarters", draft.makeup_quarters)
    .put("shift_percent", draft.shift_percent)
    .put("commitments", draft.promises else alike)
    .finish()
  client.post("/contracts", body)
}

// `fields` has the amendment's terms, as members of a JSON object.
pub fn amend(client: TestClient, from: Str, fields: Str, contract_id: Int = 1) -> Reply {
  body = "\{\"reference\":\"B\",\"from_quarter\":\"{from}\",{fields}}"
  client.post("/contracts/{contract_id}/amendments", body)
}

pub fn committing(promises: [Promise]) -> Text { "\"commitments\":{json.encode(promises)}" }
pub fn listing(regions: [Str]) -> Text { committing(regions.map(region => Promise { region })) }
pub fn ending(quarter: Str) -> Text { "\"last_quarter\":\"{quarter}\"" }

// ## Bills

pub fn charge(region: Str, kind: Str, gigabytes: Str, amount: Str) -> Text {
  "\{\"region\":\"{region}\",\"kind\":\"{kind}\",\"gigabytes\":{gigabytes},\"amount\":{amount}}"
}

pub fn shortfall(region: Str, gigabytes: Str, amount: Str) -> Text {
  charge(region, "shortfall", gigabytes, amount)
}

pub fn overage(region: Str, gigabytes: Str, amount: Str) -> Text {
  charge(region, "overage", gigabytes, amount)
}

pub fn enter_bill(
  client: TestClient,
  quarter: Str,
  charges: [Text],
  contract_id: Int = 1,
  tolerance: Str? = none,
) -> Reply {
  field = if tolerance is some(given) { "\"tolerance_gb\":{given}," } else { "" }
  client.post(
    "/bills",
    """
      \{"contract_id":{contract_id},"quarter":"{quarter}","reference":"INV-7",{field}
      "charges":[{charges.join(",")}]}
      """,
  )
}

pub fn approve(client: TestClient, id: Int) -> Reply { client.post("/bills/{id}/approve", "") }
pub fn reject(client: TestClient, id: Int) -> Reply { client.post("/bills/{id}/reject", "") }

pub fn enter_and_approve(
  client: TestClient,
  quarter: Str,
  charges: [Text],
  contract_id: Int = 1,
) -> Reply {
  approve(client, enter_bill(client, quarter, charges, contract_id).int_at("id"))
}

// ## Reading replies

// Has a line for each item of a list in the reply, with these fields of it.
pub fn lines_of(reply: Reply, list: Str, fields: [Str]) -> List<Text> {
  List.filled_by(reply.int_at("{list}.size"), at => {
    fields
      .map(field => reply.json_at("{list}.{at}.{field}").replace(`"`, "").replace(".000", ""))
      .join(" ")
  })
}

pub fn overage_in(shown: Reply) -> List<Text> {
  lines_of(shown, "regions", ["region", "overage_gb", "overage_amount"])
}

pub fn draws_in(shown: Reply) -> List<Text> {
  lines_of(shown, "prepaid_used", ["region", "gigabytes", "from_region", "from_quarter"])
}

pub fn balances_in(shown: Reply, list: Str) -> List<Text> {
  lines_of(shown, list, ["region", "from_quarter", "left_gb", "shiftable_gb"])
}

// Follows a list to its end, and has a line for each page, with its items' ids.
pub fn ids_by_page(client: TestClient, path: Str) -> List<Text> {
  var pages = List<Text>(), after = ""
  loop {
    page = client.get("{path}{after}")
    pages.push(lines_of(page, "items", ["id"]).join(" "))
    if not page.contains(`"next"`) { return pages }
    after = "&after={page.text_at("next")}"
  }
}

// The statement in a confirmation's reply, which must have no unmatched traffic.
pub fn statement_in(confirmed: Reply) -> Text {
  expect confirmed.status() == 200 and confirmed.json_at("unmatched") == "[]"
  confirmed.body.replace(`,"unmatched":[]`, "")
}

// The code of a 409.
pub fn conflict_in(reply: Reply) -> Text {
  expect reply.status() == 409
  reply.text_at("code")
}

// ## Offices

pub data Office { accountant: TestClient, engineer: TestClient }

pub fn new_office() -> Office {
  Office { accountant: hire("ann", :accountant), engineer: hire("eve", :engineer) }
}

// A new office, which has entered this as contract 1.
pub fn office_with(draft: Draft) -> Office {
  office = new_office()
  expect enter_contract(office.accountant, draft).int_at("id") == 1
  office
}

// Enters a region's total for each quarter in turn, on that quarter's first day.
pub fn Office.enter_totals(self, region: Str, totals: [Volume], from: Str = "2026-Q1") {
  for n, gigabytes in totals {
    first_day = Quarter { index: quarter_named(from).index + n }.first_day()
    expect enter_usage(@engineer, region, "{first_day}", "{gigabytes}").status() == 204
  }
}

pub fn Office.statement(self, quarter: Str) -> Reply {
  @engineer.get("/contracts/1/quarters/{quarter}")
}

pub fn Office.is_confirmed(self, quarter: Str) -> Bool {
  @statement(quarter).json_at("usage_confirmed") == "true"
}

// Has a line for each of these first quarters of 2026, with its regions and their minimums.
pub fn Office.minimums(self, quarters: Int = 4) -> List<Text> {
  List.filled_by(quarters, n => {
    lines_of(@statement(in_2026(n)), "regions", ["region", "minimum_gb"]).join(", ")
  })
}

pub fn Office.settle(self, quarter: Str, charges: [Text]) {
  expect confirm(@engineer, quarter).status() == 200
  expect enter_and_approve(@accountant, quarter, charges).status() == 200
}

pub fn Office.expect_blocked(self, id: Int, refusal: Str) {
  expect conflict_in(approve(@accountant, id)) == refusal
  expect @engineer.get("/bills/{id}").text_at("blocked_by") == refusal
}

// ## Offices with a history

// Contract 1 has these gigabytes, against minimums of 100:
//        2026-Q1  Q2   Q3   Q4
//   eu   60       110  100  150
//   us   100      115  80   100
pub fn office_with_a_year() -> Office {
  office = office_with(small)
  for (region, on_day, gigabytes) in [
    ("eu", "2026-01-01", "59.5"),
    ("eu", "2026-03-31", "0.5"),
    ("eu", "2026-04-01", "110"),
    ("eu", "2026-08-01", "100"),
    ("eu", "2026-12-31", "150"),
    ("us", "2026-02-01", "100"),
    ("us", "2026-05-01", "115"),
    ("us", "2026-08-01", "80"),
    ("us", "2026-11-01", "100"),
  ] {
    expect enter_usage(office.engineer, region, on_day, gigabytes).status() == 204
  }

  office
}

// What `office_with_a_year` owes for its first quarter.
pub fn first_charges() -> List<Text> { [shortfall("eu", "40", "0.80")] }

pub fn office_with_a_confirmed_year() -> Office {
  office = office_with_a_year()
  for n in 1..=4 { expect confirm(office.engineer, "2026-Q{n}").status() == 200 }
  office
}

// Contract 1 begins in 2026-Q1, with half of a shortfall shiftable. eu and us each promise and use
// 1,000 GB a quarter, except that eu uses 600 in Q1, which is approved.
pub fn office_to_amend(last: Str = "2026-Q4", makeup_quarters: Int = 2) -> Office {
  office = office_with(Draft { regions: ["eu", "us"], last, makeup_quarters, shift_percent: 50 })
  office.enter_totals("eu", [600, 1000, 1000, 1000])
  office.enter_totals("us", [1000, 1000, 1000, 1000])
  office.settle("2026-Q1", [shortfall("eu", "400", "8.00")])
  office
}

// Contract 1 runs through 2026, with two makeup quarters. eu promises 1,000 GB a quarter, and has
// used this much in Q1, which is confirmed.
pub fn office_that_used(gigabytes: Volume) -> Office {
  office = office_with(Draft { makeup_quarters: 2 })
  office.enter_totals("eu", [gigabytes])
  expect confirm(office.engineer, "2026-Q1").status() == 200
  office
}

// ## Quarters, regions and time

pub fn quarter_named(name: Str) -> Quarter { Quarter.read(name) else panic("that's a quarter") }

pub fn in_2026(n: Int) -> Text { "2026-Q{n + 1}" }

pub type Region = eu | us

// Time passes quickest while the server is off.
pub fn pass_days(days: Int) {
  kill()
  wait(day * days)
  start([])
}

// ## Races

// How long each of two requests waits before it's sent.
pub type Delays = [Duration; 2]

pub const at_once: Delays = [0ms, 0ms]
pub const in_any_order: List<Delays> = [at_once, [0ms, 1s], [1s, 0ms]]
pub const second_trailing: List<Delays> = [at_once, [0ms, 1ms], [0ms, 5ms], [0ms, 1s]]

pub data Race { replies: List<Reply>, statuses: List<Int> }

pub fn race(
  delays: Delays,
  first: concurrent fn() -> Reply,
  second: concurrent fn() -> Reply,
) -> Race {
  replies = tasks.map_index(2, at => {
    wait(delays[at])
    if at == 0 { first() } else { second() }
  })

  Race { statuses: replies.map(reply => reply.status()), replies }
}

// ## Statements that bypass the server

// Sends the statements in one transaction, and returns "saved" or why it was refused.
pub fn outcome_of(statements: [sql.Statement]) -> Text {
  with db.Pool = db.new_pool(), db.Db = test_db.of_scene() {
    db.transaction(tx => for statement in statements { tx.execute(statement) }) catch e {
      return "{e.detail()}"
    }
  }

  "saved"
}

pub fn broke(rule: Str) -> Text { "it broke the rule {rule}" }
pub fn violates(constraint: Str) -> Text { "a value is invalid (violates {constraint})" }
