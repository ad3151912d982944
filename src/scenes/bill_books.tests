// Bills, against plain books. The proofs begin with terms and totals. These tests keep those
// themselves, to test the SQL that supplies them, and that the database's rules never refuse a
// right bill.
import json
import time
import server/scenarios { Reply }
import /src/main { with_server }
import /src/quarter { Quarter }
import /src/statement { Charge, ChargeKind, History }
import /src/terms { Commitment, MakeupQuarters, Percent, Terms }
import /src/units { Price, Tolerance, Volume }
import ./helpers {
  Draft, Office, Promise, Region, approve, confirm_as_it_is, conflict_in, enter_and_approve,
  enter_bill, enter_usage, lines_of, office_with, reject,
}

with main

type Small = Volume where 0 <= it <= 50

type Month = Int where 0 <= it < 12

data Offer { minimum: Small, price: Price, overage_price: Price }
data Deal { offers: [Offer; 2], makeup_quarters: MakeupQuarters, shift_percent: Percent }

// A total for the first or the last day of one of the contract's months.
data DayEntry { region: Region, month: Month, is_last_day: Bool, gigabytes: Small }

type DayEntries = List<DayEntry> where it.size <= 8

// The contract runs for four quarters, from July 2025.
fn nth_quarter(n: Int) -> Quarter { Quarter { index: 2025 * 4 + 2 + n } }

fn DayEntry.day(self) -> time.Date {
  month = time.YearMonth { year: 2025 + (@month + 6) / 12, month: (@month + 6) % 12 + 1 }
  if @is_last_day { month.last_day() } else { month.first_day() }
}

fn Deal.terms(self) -> Terms {
  Terms {
    first_quarter: nth_quarter(0),
    last_quarter: nth_quarter(3),
    makeup_quarters: @makeup_quarters,
    shift_percent: @shift_percent,
    commitments: [Region.us, :eu].map(region => Commitment {
      region: region.name,
      minimum_gb: @offers[Int(region)].minimum,
      price_per_gb: @offers[Int(region)].price,
      overage_price_per_gb: @offers[Int(region)].overage_price,
    }),
  }
}

fn Deal.draft(self) -> Draft {
  Draft {
    first: "{nth_quarter(0)}",
    last: "{nth_quarter(3)}",
    makeup_quarters: @makeup_quarters,
    shift_percent: @shift_percent,
    promises: @terms().commitments.map(each => Promise {
      region: each.region,
      minimum_gb: each.minimum_gb,
      price_per_gb: each.price_per_gb,
      overage_price_per_gb: each.overage_price_per_gb,
    }),
  }
}

fn Deal.statement(self, saved: [DayEntry], quarter: Quarter) -> statement.Statement {
  var totals: statement.Totals = Map()
  for entry in saved {
    totals.get_or_insert((nth_quarter(entry.month / 3), entry.region.name), 0) += entry.gigabytes
  }

  statement.for_quarter(@terms(), History { totals, approved_as_listed: [] }, quarter)
}

fn Deal.owed(self, saved: [DayEntry], quarter: Quarter) -> List<Charge> {
  settled = @statement(saved, quarter)
  [0, 1].flat_map(at => ChargeKind.all.map(kind => settled.charge(at, kind)))
}

// Enters a round of usage before each quarter is billed.
fn Deal.settle_with(self, rounds: [DayEntries; 4]) {
  Office { accountant: ann, engineer: eve } = office_with(@draft())

  var saved = Map<(Region, time.Date), DayEntry>()
  for n, entries in rounds {
    for entry in entries {
      is_open = entry.month / 3 >= n
      reply = enter_usage(eve, entry.region.name, "{entry.day()}", "{entry.gigabytes}")
      expect reply.status() == if is_open { 204 } else { 409 }
      if is_open { saved[(entry.region, entry.day())] = entry }
    }

    quarter = nth_quarter(n)
    confirm_as_it_is(eve, "{quarter}")
    owed = @owed(saved.values(), quarter)
    var padded = copy owed
    padded[n].amount += 0.01
    wrong = enter_bill(ann, "{quarter}", padded.map(line => json.encode(line))).int_at("id")
    expect conflict_in(approve(ann, wrong)) == "charges_differ"
    expect reject(ann, wrong).status() == 200
    expect enter_and_approve(ann, "{quarter}", owed.map(line => json.encode(line))).status() == 200
  }
}

test "a right bill is always approved, and not one that's a cent over" (
  deal: Deal,
  rounds: [DayEntries; 4],
) {
  set_time_limit(2m)
  with_server(() => deal.settle_with(rounds))
}

// ## A supplier's slips

// How a supplier gets one charge wrong. `past` is 0.001 GB beyond the tolerance.
type Slip = left_out | rounded | edge(is_up: Bool) | past(is_up: Bool) | cent_over

// A charge as we have it and as it's billed, and whether README.md's rules let it through.
data Slipped { owed: Charge, billed: Charge, is_left_out: Bool, is_allowed: Bool }

fn Deal.slipped(
  self,
  owed: Charge,
  slip: Slip,
  tolerance: Tolerance,
  bars_overage: Bool,
) -> Slipped {
  ours = owed.gigabytes.units
  wanted = match slip {
    :left_out => 0
    :rounded => (ours + 500) / 1000 * 1000
    :edge(is_up) => if is_up { ours + tolerance.units } else { ours - tolerance.units }
    :past(is_up) => if is_up { ours + tolerance.units + 1 } else { ours - tolerance.units - 1 }
    :cent_over => ours
  }

  theirs = max(wanted, 0)
  offer = @offers[Int(Region.from_name(owed.region) else panic("that's a region"))]
  price = if owed.kind == :overage { offer.overage_price } else { offer.price }
  cents = (theirs * price.units + 5_000_000) / 10_000_000 + if slip == :cent_over { 1 } else { 0 }
  Slipped {
    owed,
    billed: Charge { ..owed, gigabytes: Volume.units(theirs), amount: units.Money.units(cents) },
    is_left_out: slip == :left_out,
    is_allowed: (theirs - ours).abs() <= tolerance.units
      and slip != :cent_over
      and not (owed.kind == :overage and theirs > 0 and bars_overage),
  }
}

fn Slipped.lines(self) -> List<Text> {
  if @is_left_out { [] } else { [json.encode(@billed)] }
}

fn Slipped.mended(self) -> Slipped {
  Slipped { owed: @owed, billed: @owed, is_left_out: false, is_allowed: true }
}

// If a region has more than 0 GB of both kinds, only an exact charge is allowed for it.
fn on_one_bill(charges: [Slipped]) -> List<Slipped> {
  charges.map(each => {
    kinds =
      charges.count(other => other.owed.region == each.owed.region and other.billed.gigabytes > 0)
    Slipped { ..each, is_allowed: each.is_allowed and (kinds < 2 or each.billed == each.owed) }
  })
}

fn expect_listed(shown: Reply, list: Str, charges: [Slipped]) {
  expect lines_of(shown, list, ["region", "kind"]).sorted()
    == charges.map(each => "{each.owed.region} {each.owed.kind.name}").sorted()
}

// Bills each quarter with all of its slips. Each time that's refused, it mends those that aren't
// allowed.
fn Deal.settle_with_slips(self, entries: [DayEntry], tolerance: Tolerance, slips: [[Slip; 4]; 4]) {
  Office { accountant, engineer } = office_with(@draft())
  saved = Map.of(entries, entry => ((entry.region, entry.day()), entry)).values()
  for entry in saved {
    expect enter_usage(engineer, entry.region.name, "{entry.day()}", "{entry.gigabytes}").status()
      == 204
  }

  quarters = List.filled_by(4, n => "{nth_quarter(n)}")
  for quarter in quarters { confirm_as_it_is(engineer, quarter) }
  before = quarters.map(quarter => engineer.get("/contracts/1/quarters/{quarter}").body)

  for n, quarter in quarters {
    settled = @statement(saved, nth_quarter(n))
    (owed, balances) =
      (@owed(saved, nth_quarter(n)), settled.carried_forward() + settled.expiring())
    var charges = List.filled_by(4, at => {
      has_prepaid = balances.any(each => each.region == owed[at].region or each.shiftable > 0)
      fell_short = owed.any(each => {
        each.region == owed[at].region and each.kind == :shortfall and each.gigabytes > 0
      })

      @slipped(owed[at], slips[n][at], tolerance, has_prepaid or fell_short)
    })

    loop {
      charges = on_one_bill(charges)
      lines = charges.flat_map(each => each.lines())
      id = enter_bill(accountant, quarter, lines, tolerance: "{tolerance}").int_at("id")
      shown = engineer.get("/bills/{id}")
      expect_listed(shown, "differences", charges.filter(each => not each.is_allowed))
      expect_listed(
        shown,
        "tolerated",
        charges.filter(each => each.is_allowed and each.billed != each.owed),
      )
      if charges.all(each => each.is_allowed) {
        expect approve(accountant, id).status() == 200
        break
      }

      expect conflict_in(approve(accountant, id)) == "charges_differ"
      expect reject(accountant, id).status() == 200
      charges = charges.map(each => if each.is_allowed { each } else { each.mended() })
    }
  }

  expect quarters.map(quarter => engineer.get("/contracts/1/quarters/{quarter}").body) == before
}

test "a bill is approved just when its tolerance allows each charge, and no statement changes" (
  deal: Deal,
  entries: DayEntries,
  tolerance: Tolerance,
  slips: [[Slip; 4]; 4],
) {
  set_time_limit(2m)
  with_server(() => deal.settle_with_slips(entries, tolerance, slips))
}
