// What a right bill is. review.stet checks a bill in its own way, and its claims say that it agrees
// with these definitions. They never run, and the check doesn't share their code.
part of review

// The rules that a bill is judged by. The earlier ones barred overage only where a prepaid balance
// remained. They're kept for bills that are already approved, since what those show mustn't change.
pub type Rules = current | earlier

// ## The rule

// Whether a bill's charges may be approved. Each has to be near what's owed, none may be forbidden
// overage, and no more than the tolerance may be left out.
pub spec fn is_allowed(
  settled: Statement,
  billed: [Charge],
  tolerance: Tolerance,
  rules: Rules,
) -> Bool {
  (every line in billed {
    is_near(settled, billed, tolerance, line)
      and not is_forbidden_overage(settled, billed, line, rules)
  })
    and every at in 0..settled.commitments.size { is_nearly_billed(settled, billed, tolerance, at) }
}

// Whether a charge is for one of the quarter's regions, is within the tolerance of what's owed, is
// at its price, and is billed only once.
spec fn is_near(settled: Statement, billed: [Charge], tolerance: Tolerance, line: Charge) -> Bool {
  settled.commitments.find_where(each => each.region == line.region) is some(at)
    and -tolerance.units
      <= line.gigabytes.units - owed_units(settled, at, line.kind)
      <= tolerance.units
    and is_priced(settled, at, line)
    and times_billed(billed, line.region, line.kind) <= 1
}

// Whatever the tolerance, a region may not be charged overage while a balance that could cover it
// remains. Under the current rules, it also may not if it fell short, or is charged a shortfall.
spec fn is_forbidden_overage(
  settled: Statement,
  billed: [Charge],
  line: Charge,
  rules: Rules,
) -> Bool {
  is_covered = any balance in settled.matching.closing {
    balance.is_eligible(line.region, settled.matching.quarter)
  }

  is_short = settled.commitments.find_where(each => each.region == line.region) is some(at)
    and shortfall_units(settled, at) > 0
  is_billed_short = any other in billed {
    other.region == line.region and other.kind == :shortfall and other.gigabytes > 0
  }

  line.kind == :overage
    and line.gigabytes > 0
    and (is_covered or (rules == :current and (is_short or is_billed_short)))
}

// Whether the commitment at `at` is billed for each kind of charge that's more than the tolerance.
spec fn is_nearly_billed(
  settled: Statement,
  billed: [Charge],
  tolerance: Tolerance,
  at: Int,
) -> Bool {
  region = settled.commitments[at].region
  (owed_units(settled, at, :shortfall) <= tolerance.units
      or times_billed(billed, region, :shortfall) > 0)
    and (owed_units(settled, at, :overage) <= tolerance.units
      or times_billed(billed, region, :overage) > 0)
}

// ## An exact bill

// Whether a bill has each charge that's owed, once, and no other.
pub spec fn is_exact(settled: Statement, billed: [Charge]) -> Bool {
  (every line in billed { is_right(settled, billed, line) })
    and every at in 0..settled.commitments.size { is_fully_billed(settled, billed, at) }
}

spec fn is_right(settled: Statement, billed: [Charge], line: Charge) -> Bool {
  settled.commitments.find_where(each => each.region == line.region) is some(at)
    and line.gigabytes.units == owed_units(settled, at, line.kind)
    and is_priced(settled, at, line)
    and times_billed(billed, line.region, line.kind) <= 1
}

spec fn is_fully_billed(settled: Statement, billed: [Charge], at: Int) -> Bool {
  region = settled.commitments[at].region
  (shortfall_units(settled, at) == 0 or times_billed(billed, region, :shortfall) > 0)
    and (settled.matching.overage[at] == 0 or times_billed(billed, region, :overage) > 0)
}

// ## What's owed
// `at` is a commitment's position, and volumes are in thousandths of a gigabyte.

spec fn owed_units(settled: Statement, at: Int, kind: ChargeKind) -> Int {
  match kind {
    :shortfall => shortfall_units(settled, at)
    :overage => settled.matching.overage[at].units
  }
}

spec fn shortfall_units(settled: Statement, at: Int) -> Int {
  max(settled.commitments[at].minimum_gb.units - settled.matching.traffic[at].used.units, 0)
}

// Whether a charge's amount is its own gigabytes at the commitment's price.
spec fn is_priced(settled: Statement, at: Int, line: Charge) -> Bool {
  commitment = settled.commitments[at]
  match line.kind {
    :shortfall => units.is_cost(line.amount, line.gigabytes, commitment.price_per_gb)
    :overage => units.is_cost(line.amount, line.gigabytes, commitment.overage_price_per_gb)
  }
}

spec fn times_billed(billed: [Charge], region: Str, kind: ChargeKind) -> Int {
  billed.count(line => line.region == region and line.kind == kind)
}

// ## The harm that must never happen
// These don't look at the rule. `compare` claims each of them for a bill that passes.

// No charge costs us more than what we owe, plus the price of the tolerance and a cent.
spec fn never_overpays(settled: Statement, billed: [Charge], tolerance: Tolerance) -> Bool {
  every line in billed {
    settled.commitments.find_where(each => each.region == line.region) is some(at)
      and (line.amount.units - 1) * 10_000_000
        < (owed_units(settled, at, line.kind) + tolerance.units)
          * settled.price(at, line.kind).units
  }
}

// We never pay a region for being both under its minimum and over it.
spec fn never_pays_both_kinds(billed: [Charge]) -> Bool {
  every short in billed {
    every over in billed {
      if short.kind == :shortfall and over.kind == :overage {
        short.region != over.region
          or (short.gigabytes == 0 and short.amount == 0)
          or (over.gigabytes == 0 and over.amount == 0)
      }
    }
  }
}

// We never pay overage for a region that didn't reach its minimum.
spec fn never_pays_overage_below_minimum(settled: Statement, billed: [Charge]) -> Bool {
  every line in billed {
    if line.kind == :overage and (line.gigabytes > 0 or line.amount > 0) {
      settled.commitments.find_where(each => each.region == line.region) is some(at)
        and settled.matching.traffic[at].used >= settled.commitments[at].minimum_gb
    }
  }
}

// Nothing is approved as overage while a balance that could cover that region remains.
spec fn never_pays_for_prepaid(settled: Statement, billed: [Charge]) -> Bool {
  every line in billed {
    if line.kind == :overage and (line.gigabytes > 0 or line.amount > 0) {
      every balance in settled.matching.closing {
        not balance.is_eligible(line.region, settled.matching.quarter)
      }
    }
  }
}
