// Compares a bill with its quarter's statement, and decides whether it may be approved.
// right_bill.stet says what a right bill is, and this file checks one.
part right_bill

import json { Json }
import time { Date }
import ./quarter { Quarter }
import ./statement { Charge, ChargeKind, Statement }
import ./units { Amount, Code, Gigabytes, Tolerance }

pub type Reason =
  | no_commitment  // The contract doesn't have that region.
  | billed_twice
  | prepaid_applies  // Too much overage is billed, where a prepaid balance covers traffic.
  | wrong_gigabytes
  | wrong_amount
  | not_billed

pub data Difference is Json {
  region: Code,
  kind: ChargeKind,
  reason: Reason,
  billed_gb: Gigabytes = 0,
  billed_amount: Amount = 0,
  expected_gb: Gigabytes = 0,
  expected_amount: Amount = 0,
}

// A charge that isn't exact, but that its bill's tolerance lets through.
pub data Tolerated is Json {
  region: Code,
  kind: ChargeKind,
  billed_gb: Gigabytes,
  billed_amount: Amount,
  expected_gb: Gigabytes,
  expected_amount: Amount,
}

// An exact charge is in neither list.
pub data Comparison { differences: List<Difference>, tolerated: List<Tolerated> }

pub fn compare(
  settled: Statement,
  billed: [Charge],
  tolerance: Tolerance,
  rules: Rules,
) -> Comparison {
  claim result.differences.is_empty() == is_allowed(settled, billed, tolerance, rules)

  // Only an exact bill has nothing in either list.
  claim (result.differences.is_empty() and result.tolerated.is_empty()) == is_exact(settled, billed)

  // With no tolerance, every difference stands.
  claim if tolerance == 0 {
    result.differences == differences(settled, billed) and result.tolerated.is_empty()
  }

  // A bill that passes under the current rules does no harm, and with no tolerance it's exact.
  spec passes = rules == :current and result.differences.is_empty()
  claim if passes and tolerance == 0 { is_exact(settled, billed) }
  claim if passes { never_overpays(settled, billed, tolerance) }
  claim if passes { never_pays_both_kinds(billed) }
  claim if passes { never_pays_overage_below_minimum(settled, billed) }
  claim if passes { never_pays_for_prepaid(settled, billed) }

  found = differences(settled, billed)
  var compared = Comparison { differences: [], tolerated: [] }
  for at, each in found {
    invariant compared.differences.is_empty()
      == are_tolerated(settled, billed, found[..at], tolerance, rules)

    if is_tolerated(settled, billed, each, tolerance, rules) {
      compared.tolerated.push(without_reason(each))
    } else {
      compared.differences.push(each)
    }
  }

  compared
}

fn without_reason(found: Difference) -> Tolerated {
  Tolerated {
    region: found.region,
    kind: found.kind,
    billed_gb: found.billed_gb,
    billed_amount: found.billed_amount,
    expected_gb: found.expected_gb,
    expected_amount: found.expected_amount,
  }
}

// ## Finding the differences

// Every way in which a bill isn't exact, however small.
fn differences(settled: Statement, billed: [Charge]) -> List<Difference> {
  claim result.is_empty() == is_exact(settled, billed)
  claim not result.any(each => is_tolerated(settled, billed, each, 0, :earlier))
  claim every tolerance: Tolerance {
    are_tolerated(settled, billed, result, tolerance, :earlier)
      == is_allowed(settled, billed, tolerance, :earlier)
  }

  // Each line that's wrong has a difference, and no other difference has any gigabytes billed.
  claim every line in billed { is_right(settled, billed, line) or is_reported(result, line) }
  claim every each in result {
    each.billed_gb == 0 or any line in billed { is_about(each, line) }
  }

  var found = List<Difference>()
  for at, line in billed {
    invariant found.is_empty() == every done in billed[..at] { is_right(settled, billed, done) }
    invariant every tolerance: Tolerance {
      are_tolerated(settled, billed, found, tolerance, :earlier)
        == every done in billed[..at] { passes_earlier_rules(settled, billed, tolerance, done) }
    }

    if line_difference(settled, billed, line) is some(difference) { found.push(difference) }
  }

  spec are_lines_right = found.is_empty()
  spec of_lines = found
  for at in 0..settled.commitments.size {
    invariant found.is_empty()
      == (are_lines_right and every done in 0..at { is_fully_billed(settled, billed, done) })
    invariant every tolerance: Tolerance {
      are_tolerated(settled, billed, found, tolerance, :earlier)
        == (are_tolerated(settled, billed, of_lines, tolerance, :earlier)
          and every done in 0..at { is_nearly_billed(settled, billed, tolerance, done) })
    }

    if omission(settled.charge(at, :shortfall), billed) is some(difference) {
      found.push(difference)
    }

    if omission(settled.charge(at, :overage), billed) is some(difference) { found.push(difference) }
  }

  found
}

fn line_difference(settled: Statement, billed: [Charge], line: Charge) -> Difference? {
  claim (result is none) == is_right(settled, billed, line)
  claim if result is some(found) { is_about(found, line) }
  claim every tolerance: Tolerance {
    passes_earlier_rules(settled, billed, tolerance, line)
      == if result is some(found) {
        is_tolerated(settled, billed, found, tolerance, :earlier)
      } else {
        true
      }
  }

  unknown = Difference {
    region: line.region,
    kind: line.kind,
    reason: :no_commitment,
    billed_gb: line.gigabytes,
    billed_amount: line.amount,
  }

  at = settled.commitments.find_where(each => each.region == line.region) else return unknown
  owed = settled.charge(at, line.kind)
  is_partly_prepaid = settled.matching.overage[at] < settled.matching.traffic[at].excess()
  reason: Reason = if lines_like(line, billed) > 1 {
    :billed_twice
  } else if line.kind == :overage and line.gigabytes > owed.gigabytes and is_partly_prepaid {
    :prepaid_applies
  } else if line.gigabytes != owed.gigabytes {
    :wrong_gigabytes
  } else if line.amount != owed.amount {
    :wrong_amount
  } else {
    return none
  }

  Difference { ..unknown, reason, expected_gb: owed.gigabytes, expected_amount: owed.amount }
}

fn omission(owed: Charge, billed: [Charge]) -> Difference? {
  if owed.gigabytes == 0 or lines_like(owed, billed) > 0 { return none }
  Difference {
    region: owed.region,
    kind: owed.kind,
    reason: :not_billed,
    expected_gb: owed.gigabytes,
    expected_amount: owed.amount,
  }
}

fn lines_like(charge: Charge, billed: [Charge]) -> Int {
  billed.count(line => line.region == charge.region and line.kind == charge.kind)
}

// ## Allowing for rounding

// Whether the bill's tolerance lets this difference through.
fn is_tolerated(
  settled: Statement,
  billed: [Charge],
  found: Difference,
  tolerance: Tolerance,
  rules: Rules,
) -> Bool {
  at = settled.commitments.find_where(each => each.region == found.region) else return false
  found.reason != :billed_twice
    and (found.billed_gb - found.expected_gb).abs() <= tolerance
    and found.billed_amount == units.cost(found.billed_gb, settled.price(at, found.kind))
    and not is_barred(settled, billed, found, at, rules)
}

// Whether this difference stands however small it is. `at` is the position of its commitment.
fn is_barred(
  settled: Statement,
  billed: [Charge],
  found: Difference,
  at: Size,
  rules: Rules,
) -> Bool {
  require at < settled.commitments.size

  is_overage = found.kind == :overage and found.billed_gb > 0
  if is_overage and has_prepaid(settled, found.region) { return true }
  match rules {
    :earlier => false
    :current => (is_overage and settled.matching.traffic[at].shortfall() > 0)
      or (is_charged(billed, found.region, :shortfall)
        and is_charged(billed, found.region, :overage))
  }
}

fn has_prepaid(settled: Statement, region: Str) -> Bool {
  settled.matching.closing.any(balance => {
    usable = if balance.region == region { balance.left } else { balance.shiftable }
    usable > 0 and balance.expires >= settled.matching.quarter
  })
}

fn is_charged(billed: [Charge], region: Str, kind: ChargeKind) -> Bool {
  billed.any(line => line.region == region and line.kind == kind and line.gigabytes > 0)
}

// ## Approval

pub type Refusal = quarter_not_ended | earlier_quarter_open | usage_not_confirmed | charges_differ

// Returns none if the bill may be approved. Quarters are approved in order, because until the one
// before is approved, its usage may change the balances that this one begins with.
pub fn refusal(
  quarter: Quarter,
  compared: Comparison,
  is_earlier_open: Bool,
  is_confirmed: Bool,
  today: Date,
) -> Refusal? {
  claim (result is none)
    == (quarter.has_ended(today)
      and not is_earlier_open
      and is_confirmed
      and compared.differences.is_empty())

  if not quarter.has_ended(today) { return :quarter_not_ended }
  if is_earlier_open { return :earlier_quarter_open }
  if not is_confirmed { return :usage_not_confirmed }
  if not compared.differences.is_empty() { return :charges_differ }
  none
}

// ## Steps of the proof

spec fn is_about(found: Difference, line: Charge) -> Bool {
  found.region == line.region and found.kind == line.kind and found.billed_gb == line.gigabytes
}

spec fn is_reported(found: [Difference], line: Charge) -> Bool {
  any each in found { is_about(each, line) }
}

spec fn are_tolerated(
  settled: Statement,
  billed: [Charge],
  found: [Difference],
  tolerance: Tolerance,
  rules: Rules,
) -> Bool {
  every each in found { is_tolerated(settled, billed, each, tolerance, rules) }
}

// The earlier rules judge each line by itself, so the proof begins with those.
spec fn passes_earlier_rules(
  settled: Statement,
  billed: [Charge],
  tolerance: Tolerance,
  line: Charge,
) -> Bool {
  is_near(settled, billed, tolerance, line)
    and not is_forbidden_overage(settled, billed, line, :earlier)
}
