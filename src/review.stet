// Compares a bill with its quarter's statement, and decides whether it may be approved.
import json { Json }
import time { Date }
import ./statement { Charge, ChargeKind, Statement }
import ./units { Amount, Code, Gigabytes, Tolerance }

pub type Reason =
  | no_commitment  // The contract doesn't have that region.
  | billed_twice
  | prepaid_applies  // Too much overage is billed, where a prepaid balance covers traffic.
  | wrong_gigabytes
  | wrong_amount
  | not_billed

pub data Difference is Json {
  region: Code,
  kind: ChargeKind,
  reason: Reason,
  billed_gb: Gigabytes = 0,
  billed_amount: Amount = 0,
  expected_gb: Gigabytes = 0,
  expected_amount: Amount = 0,
}

// Whether the supplier may charge this for the commitment at `at`.
spec fn is_owed(settled: Statement, at: Int, line: Charge) -> Bool {
  commitment = settled.commitments[at]
  match line.kind {
    :shortfall => line.gigabytes.units == shortfall_units(settled, at)
      and units.is_cost(line.amount, line.gigabytes, commitment.price_per_gb)
    :overage => line.gigabytes == settled.matching.overage[at]
      and units.is_cost(line.amount, line.gigabytes, commitment.overage_price_per_gb)
  }
}

spec fn shortfall_units(settled: Statement, at: Int) -> Int {
  max(settled.commitments[at].minimum_gb.units - settled.matching.traffic[at].used.units, 0)
}

spec fn times_billed(billed: [Charge], region: Str, kind: ChargeKind) -> Int {
  billed.count(line => line.region == region and line.kind == kind)
}

spec fn is_right(settled: Statement, billed: [Charge], line: Charge) -> Bool {
  settled.commitments.find_where(each => each.region == line.region) is some(at)
    and is_owed(settled, at, line)
    and times_billed(billed, line.region, line.kind) <= 1
}

spec fn is_fully_billed(settled: Statement, billed: [Charge], at: Int) -> Bool {
  region = settled.commitments[at].region
  (shortfall_units(settled, at) == 0 or times_billed(billed, region, :shortfall) > 0)
    and (settled.matching.overage[at] == 0 or times_billed(billed, region, :overage) > 0)
}

// Whether a bill has each charge that's owed, once, and no other.
pub spec fn is_exact(settled: Statement, billed: [Charge]) -> Bool {
  (every line in billed { is_right(settled, billed, line) })
    and every at in 0..settled.commitments.size { is_fully_billed(settled, billed, at) }
}

spec fn is_about(found: Difference, line: Charge) -> Bool {
  found.region == line.region and found.kind == line.kind and found.billed_gb == line.gigabytes
}

spec fn is_reported(found: [Difference], line: Charge) -> Bool {
  any each in found { is_about(each, line) }
}

// Every way in which a bill isn't exact, however small.
fn differences(settled: Statement, billed: [Charge]) -> List<Difference> {
  claim result.is_empty() == is_exact(settled, billed)
  claim not result.any(each => is_tolerated(settled, each, 0))
  claim every tolerance: Tolerance {
    are_tolerated(settled, result, tolerance) == is_within(settled, billed, tolerance)
  }

  // Each line that's wrong has a difference, and no other difference has any gigabytes billed.
  claim every line in billed { is_right(settled, billed, line) or is_reported(result, line) }
  claim every each in result {
    each.billed_gb == 0 or any line in billed { is_about(each, line) }
  }

  var found = List<Difference>()
  for at, line in billed {
    invariant found.is_empty() == every done in billed[..at] { is_right(settled, billed, done) }
    invariant every tolerance: Tolerance {
      are_tolerated(settled, found, tolerance)
        == every done in billed[..at] { is_near(settled, billed, tolerance, done) }
    }

    if line_difference(settled, billed, line) is some(difference) { found.push(difference) }
  }

  spec are_lines_right = found.is_empty()
  spec of_lines = found
  for at in 0..settled.commitments.size {
    invariant found.is_empty()
      == (are_lines_right and every done in 0..at { is_fully_billed(settled, billed, done) })
    invariant every tolerance: Tolerance {
      are_tolerated(settled, found, tolerance)
        == (are_tolerated(settled, of_lines, tolerance)
          and every done in 0..at { is_nearly_billed(settled, billed, tolerance, done) })
    }

    if omission(settled.charge(at, :shortfall), billed) is some(difference) {
      found.push(difference)
    }

    if omission(settled.charge(at, :overage), billed) is some(difference) { found.push(difference) }
  }

  found
}

fn line_difference(settled: Statement, billed: [Charge], line: Charge) -> Difference? {
  claim (result is none) == is_right(settled, billed, line)
  claim if result is some(found) { is_about(found, line) }
  claim every tolerance: Tolerance {
    is_near(settled, billed, tolerance, line)
      == if result is some(found) { is_tolerated(settled, found, tolerance) } else { true }
  }

  unknown = Difference {
    region: line.region,
    kind: line.kind,
    reason: :no_commitment,
    billed_gb: line.gigabytes,
    billed_amount: line.amount,
  }

  at = settled.commitments.find_where(each => each.region == line.region) else return unknown
  owed = settled.charge(at, line.kind)
  is_partly_prepaid = settled.matching.overage[at] < settled.matching.traffic[at].excess()
  reason: Reason = if lines_like(line, billed) > 1 {
    :billed_twice
  } else if line.kind == :overage and line.gigabytes > owed.gigabytes and is_partly_prepaid {
    :prepaid_applies
  } else if line.gigabytes != owed.gigabytes {
    :wrong_gigabytes
  } else if line.amount != owed.amount {
    :wrong_amount
  } else {
    return none
  }

  Difference { ..unknown, reason, expected_gb: owed.gigabytes, expected_amount: owed.amount }
}

fn omission(owed: Charge, billed: [Charge]) -> Difference? {
  if owed.gigabytes == 0 or lines_like(owed, billed) > 0 { return none }
  Difference {
    region: owed.region,
    kind: owed.kind,
    reason: :not_billed,
    expected_gb: owed.gigabytes,
    expected_amount: owed.amount,
  }
}

fn lines_like(charge: Charge, billed: [Charge]) -> Int {
  billed.count(line => line.region == charge.region and line.kind == charge.kind)
}

// ## Allowing for rounding

// A charge that isn't exact, but that its bill's tolerance lets through.
pub data Tolerated is Json {
  region: Code,
  kind: ChargeKind,
  billed_gb: Gigabytes,
  billed_amount: Amount,
  expected_gb: Gigabytes,
  expected_amount: Amount,
}

// An exact charge is in neither list.
pub data Comparison { differences: List<Difference>, tolerated: List<Tolerated> }

spec fn owed_units(settled: Statement, at: Int, kind: ChargeKind) -> Int {
  match kind {
    :shortfall => shortfall_units(settled, at)
    :overage => settled.matching.overage[at].units
  }
}

spec fn is_priced(settled: Statement, at: Int, line: Charge) -> Bool {
  commitment = settled.commitments[at]
  match line.kind {
    :shortfall => units.is_cost(line.amount, line.gigabytes, commitment.price_per_gb)
    :overage => units.is_cost(line.amount, line.gigabytes, commitment.overage_price_per_gb)
  }
}

// Whether this is overage, and a balance that could cover its region remains.
spec fn passes_over_prepaid(settled: Statement, line: Charge) -> Bool {
  line.kind == :overage and line.gigabytes > 0 and any balance in settled.matching.closing {
    balance.is_eligible(line.region, settled.matching.quarter)
  }
}

spec fn is_near(settled: Statement, billed: [Charge], tolerance: Tolerance, line: Charge) -> Bool {
  settled.commitments.find_where(each => each.region == line.region) is some(at)
    and -tolerance.units
      <= line.gigabytes.units - owed_units(settled, at, line.kind)
      <= tolerance.units
    and is_priced(settled, at, line)
    and times_billed(billed, line.region, line.kind) <= 1
    and not passes_over_prepaid(settled, line)
}

spec fn is_nearly_billed(
  settled: Statement,
  billed: [Charge],
  tolerance: Tolerance,
  at: Int,
) -> Bool {
  region = settled.commitments[at].region
  (owed_units(settled, at, :shortfall) <= tolerance.units
      or times_billed(billed, region, :shortfall) > 0)
    and (owed_units(settled, at, :overage) <= tolerance.units
      or times_billed(billed, region, :overage) > 0)
}

// Whether each charge is billed once at most, at its price, and within the tolerance of what's
// owed.
spec fn is_within(settled: Statement, billed: [Charge], tolerance: Tolerance) -> Bool {
  (every line in billed { is_near(settled, billed, tolerance, line) })
    and every at in 0..settled.commitments.size { is_nearly_billed(settled, billed, tolerance, at) }
}

spec fn are_tolerated(settled: Statement, found: [Difference], tolerance: Tolerance) -> Bool {
  every each in found { is_tolerated(settled, each, tolerance) }
}

// Whether each region that's charged overage neither fell short nor is charged a shortfall.
spec fn is_one_sided(settled: Statement, billed: [Charge]) -> Bool {
  every line in billed {
    if line.kind == :overage and line.gigabytes > 0 {
      settled.commitments.find_where(each => each.region == line.region) is some(at)
        and shortfall_units(settled, at) == 0
        and every other in billed {
          if other.region == line.region and other.kind == :shortfall { other.gigabytes == 0 }
        }
    }
  }
}

pub spec fn is_allowed(settled: Statement, billed: [Charge], tolerance: Tolerance) -> Bool {
  is_within(settled, billed, tolerance) and is_one_sided(settled, billed)
}

// An approved bill only has to be within its tolerance. That was once enough for an approval, and
// what such a bill shows mustn't change.
pub fn compare(
  settled: Statement,
  billed: [Charge],
  tolerance: Tolerance,
  is_approved: Bool = false,
) -> Comparison {
  claim result.differences.is_empty()
    == if is_approved {
      is_within(settled, billed, tolerance)
    } else {
      is_allowed(settled, billed, tolerance)
    }

  // Only an exact bill has nothing in either list.
  claim (result.differences.is_empty() and result.tolerated.is_empty()) == is_exact(settled, billed)

  // With no tolerance, every difference stands.
  claim if tolerance == 0 {
    result.differences == differences(settled, billed) and result.tolerated.is_empty()
  }

  found = differences(settled, billed)
  var compared = Comparison { differences: [], tolerated: [] }
  for at, each in found {
    invariant compared.differences.is_empty()
      == (are_tolerated(settled, found[..at], tolerance)
        and (is_approved or are_one_sided(settled, billed, found[..at])))

    if is_tolerated(settled, each, tolerance)
        and (is_approved or not is_two_sided(settled, billed, each)) {
      compared.tolerated.push(without_reason(each))
    } else {
      compared.differences.push(each)
    }
  }

  compared
}

spec fn are_one_sided(settled: Statement, billed: [Charge], found: [Difference]) -> Bool {
  every each in found { not is_two_sided(settled, billed, each) }
}

// Whether tolerating this would put its region both under its minimum and over it.
fn is_two_sided(settled: Statement, billed: [Charge], found: Difference) -> Bool {
  (is_charged(billed, found.region, :shortfall) and is_charged(billed, found.region, :overage))
    or (found.kind == :overage and found.billed_gb > 0 and fell_short(settled, found.region))
}

fn is_charged(billed: [Charge], region: Str, kind: ChargeKind) -> Bool {
  billed.any(line => line.region == region and line.kind == kind and line.gigabytes > 0)
}

fn fell_short(settled: Statement, region: Str) -> Bool {
  settled.commitments.find_where(each => each.region == region) is some(at)
    and settled.matching.traffic[at].shortfall() > 0
}

fn is_tolerated(settled: Statement, found: Difference, tolerance: Tolerance) -> Bool {
  if found.reason == :billed_twice { return false }
  at = settled.commitments.find_where(each => each.region == found.region) else return false

  // Overage is never approved while a balance could cover it, however little is billed.
  if found.kind == :overage and found.billed_gb > 0 and has_prepaid(settled, found.region) {
    return false
  }

  (found.billed_gb - found.expected_gb).abs() <= tolerance
    and found.billed_amount == units.cost(found.billed_gb, settled.price(at, found.kind))
}

fn has_prepaid(settled: Statement, region: Str) -> Bool {
  settled.matching.closing.any(balance => {
    usable = if balance.region == region { balance.left } else { balance.shiftable }
    usable > 0 and balance.expires >= settled.matching.quarter
  })
}

fn without_reason(found: Difference) -> Tolerated {
  Tolerated {
    region: found.region,
    kind: found.kind,
    billed_gb: found.billed_gb,
    billed_amount: found.billed_amount,
    expected_gb: found.expected_gb,
    expected_amount: found.expected_amount,
  }
}

// ## Approval

pub type Refusal = quarter_not_ended | earlier_quarter_open | usage_not_confirmed | charges_differ

// Returns none if the bill may be approved. Quarters are approved in order, because until the one
// before is approved, its usage may change the balances that this one begins with.
pub fn refusal(
  settled: Statement,
  billed: [Charge],
  tolerance: Tolerance,
  is_earlier_open: Bool,
  is_confirmed: Bool,
  today: Date,
) -> Refusal? {
  claim (result is none)
    == (settled.matching.quarter.has_ended(today)
      and not is_earlier_open
      and is_confirmed
      and is_allowed(settled, billed, tolerance))

  // With no tolerance, only an exact bill is approved.
  claim if result is none and tolerance == 0 { is_exact(settled, billed) }

  // No charge costs us more than what we owe, plus the price of the tolerance and a cent.
  claim every line in billed {
    if result is none {
      settled.commitments.find_where(each => each.region == line.region) is some(at)
        and (line.amount.units - 1) * 10_000_000
          < (owed_units(settled, at, line.kind) + tolerance.units)
            * settled.price(at, line.kind).units
    }
  }

  // We never pay a region for being both under its minimum and over it.
  claim every short in billed {
    every over in billed {
      if result is none and short.kind == :shortfall and over.kind == :overage {
        short.region != over.region
          or (short.gigabytes == 0 and short.amount == 0)
          or (over.gigabytes == 0 and over.amount == 0)
      }
    }
  }

  // Nor do we pay overage for a region that didn't reach its minimum.
  claim every line in billed {
    if result is none and line.kind == :overage and (line.gigabytes > 0 or line.amount > 0) {
      settled.commitments.find_where(each => each.region == line.region) is some(at)
        and settled.matching.traffic[at].used >= settled.commitments[at].minimum_gb
    }
  }

  // Nothing is approved as overage while a balance that could cover that region remains.
  claim every line in billed {
    if result is none and line.kind == :overage and (line.gigabytes > 0 or line.amount > 0) {
      every balance in settled.matching.closing {
        not balance.is_eligible(line.region, settled.matching.quarter)
      }
    }
  }

  if not settled.matching.quarter.has_ended(today) { return :quarter_not_ended }
  if is_earlier_open { return :earlier_quarter_open }
  if not is_confirmed { return :usage_not_confirmed }
  if not compare(settled, billed, tolerance).differences.is_empty() { return :charges_differ }
  none
}
