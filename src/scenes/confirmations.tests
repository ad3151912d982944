// Confirming a quarter's usage, and what withdraws a confirmation.
import server/scenarios { anonymous }
import server/test_db
import /src/main { with_server }
import /src/units
import ./helpers {
  Draft, Office, Race, admin, confirm, conflict_in, enter_and_approve, enter_contract, enter_usage,
  hire, in_any_order, new_office, office_with, office_with_a_year, outcome_of, race, shortfall,
  small, statement_in,
}

with main

test "only an engineer confirms a quarter, and doing it again changes nothing" {
  with_server(() => {
    office = office_with_a_year()
    expect confirm(anonymous(), "2026-Q1").status() == 401
    for client in [office.accountant, admin()] { expect confirm(client, "2026-Q1").status() == 403 }
    expect not office.is_confirmed("2026-Q1")

    first = confirm(office.engineer, "2026-Q1")
    expect statement_in(first) == office.statement("2026-Q1").body
    expect office.is_confirmed("2026-Q1") and not office.is_confirmed("2026-Q2")

    expect confirm(hire("ed", :engineer), "2026-Q1").body == first.body
    expect test_db.rows("select confirmed_by from confirmation") == [["3"]]
  })
}

test "a quarter of the contract is confirmed once it has ended and every region has an entry" {
  with_server(() => {
    draft = Draft { regions: ["eu", "us"], last: "2035-Q4" }
    office = office_with(draft)
    eve = office.engineer
    expect confirm(eve, "2026-Q1", contract_id: 2).status() == 404
    for outside in ["2025-Q4", "2036-Q1"] { expect confirm(eve, outside).status() == 404 }
    for later in ["2027-Q1", "2035-Q4"] {
      expect conflict_in(confirm(eve, later)) == "quarter_not_ended"
    }

    for (supplier, region, on_day) in [
      ("acme", "eu", "2026-04-01"),
      ("acme", "us", "2026-03-31"),
      ("acme", "us", "2026-07-01"),
      ("other", "us", "2026-04-01"),
    ] {
      expect enter_usage(eve, region, on_day, "5", supplier).status() == 204
      expect conflict_in(confirm(eve, "2026-Q2")) == "no_usage"
    }

    // Q1 needn't be confirmed first, and a confirmation doesn't keep a contract.
    expect enter_usage(eve, "us", "2026-06-30", "0").status() == 204
    expect confirm(eve, "2026-Q2").status() == 200
    expect office.accountant.delete("/contracts/1").status() == 204

    again = enter_contract(office.accountant, draft).int_at("id")
    expect eve.get("/contracts/{again}/quarters/2026-Q2").json_at("usage_confirmed") == "false"
  })
}

test "changed usage withdraws a confirmation, and neither undoing it nor a late retry restores that" {
  with_server(() => {
    office = office_with_a_year()
    retrying = office.engineer.with_header("idempotency-key", "k")
    first = confirm(retrying, "2026-Q2")
    expect enter_usage(office.engineer, "eu", "2026-04-01", "110.000").status() == 204
    expect office.is_confirmed("2026-Q2")

    for gigabytes in ["110.001", "110"] {
      expect enter_usage(office.engineer, "eu", "2026-04-01", gigabytes).status() == 204
      expect confirm(retrying, "2026-Q2").body == first.body
      expect not office.is_confirmed("2026-Q2")
    }

    // No route deletes usage yet.
    expect confirm(office.engineer, "2026-Q1").status() == 200
    expect outcome_of(["delete from usage where day = '2026-03-31'"]) == "saved"
    expect not office.is_confirmed("2026-Q1")
  })
}

test "usage that arrives during a confirmation is either in its reply or withdraws it" {
  (on_day, is_repeat) = (each("2026-01-01", "2026-01-02"), each(false, true))
  delays = each(in_any_order)
  with_server(() => {
    (office, ed) = (office_with_a_year(), hire("ed", :engineer))
    if is_repeat { expect confirm(ed, "2026-Q1").status() == 200 }
    Race { replies, statuses } = race(
      delays,
      () => confirm(ed, "2026-Q1"),
      () => enter_usage(office.engineer, "eu", on_day, "1"),
    )
    expect statuses == [200, 204]
    is_current = replies[0].json_at("regions") == office.statement("2026-Q1").json_at("regions")
    expect office.is_confirmed("2026-Q1") == is_current
  })
}

// ## Against plain books

// Two contracts with acme each cover one region for 2026-Q1 and Q2, and a third with another
// supplier covers eu. A `Period` is one quarter of one of them.
table Site | supplier: Str | region: Str {
  acme_eu  | "acme"        | "eu"
  acme_us  | "acme"        | "us"
  other_eu | "other"       | "eu"
}

data Period { site: Site, is_second: Bool }

fn Period.quarter(self) -> Str {
  if @is_second { "2026-Q2" } else { "2026-Q1" }
}

fn Period.contract_id(self) -> Int { Int(@site) + 1 }

type UsageStep = enter(period: Period, is_last_day: Bool, is_zero: Bool) | confirm(Period)
type UsageSteps = List<UsageStep> where it.size <= 8

fn expect_approval_only_when_confirmed(steps: [UsageStep]) {
  Office { accountant, engineer } = new_office()
  for site in Site.all {
    draft = Draft { ..small, regions: [site.region], supplier: site.supplier }
    expect enter_contract(accountant, draft).status() == 201
  }

  var entered = Map<(Period, Bool), Int>(), confirmed = Set<Period>()
  for step in steps {
    match step {
      :enter(period, is_last_day, is_zero) => {
        days = if period.is_second { ["04-01", "06-30"] } else { ["01-01", "03-31"] }
        (site, on_day) = (period.site, "2026-{days[Int(is_last_day)]}")
        gigabytes = if is_zero { 0 } else { 1 }
        reply = enter_usage(engineer, site.region, on_day, "{gigabytes}", site.supplier)
        expect reply.status() == 204
        if entered.get((period, is_last_day)) != gigabytes { _ = confirmed.swap_remove(period) }
        entered[(period, is_last_day)] = gigabytes
      }
      :confirm(period) => {
        has_usage = entered.has((period, false)) or entered.has((period, true))
        reply = confirm(engineer, period.quarter(), period.contract_id())
        expect reply.status() == if has_usage { 200 } else { 409 }
        if has_usage { confirmed.add(period) }
      }
    }
  }

  for period in all_periods() {
    short = 100 - [false, true].sum(is_last_day => entered.get((period, is_last_day)) else 0)
    owed = [shortfall(period.site.region, "{short}", "{units.Money.units(short * 2)}")]
    reply = enter_and_approve(accountant, period.quarter(), owed, period.contract_id())
    if period.is_second and not confirmed.has(Period { ..period, is_second: false }) {
      expect conflict_in(reply) == "earlier_quarter_open"
    } else if confirmed.has(period) {
      expect reply.status() == 200
    } else {
      expect conflict_in(reply) == "usage_not_confirmed"
    }
  }
}

fn all_periods() -> List<Period> {
  Site.all.flat_map(site => [false, true].map(is_second => Period { site, is_second }))
}

test "a right bill is approved just when its usage hasn't changed since it was confirmed" (
  begins_confirmed: Bool,
  steps: UsageSteps,
) {
  set_time_limit(2m)
  var opening = List<UsageStep>()
  for period in all_periods() {
    if begins_confirmed { opening += [:enter(period, false, false), :confirm(period)] }
  }

  with_server(() => expect_approval_only_when_confirmed(opening + steps))
}
