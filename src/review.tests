import ./statement { History }
import ./terms { Commitment, Terms }

const first = Quarter { index: 2026 * 4 }
const last_day = Date { year: 2026, month: 3, day: 31 }
const day_after = Date { year: 2026, month: 4, day: 1 }

// Against minimums of 100, eu is 40 short and us is 15 above. 10 of those 15 are shifted from eu.
fn settled() -> Statement {
  regions: List<Code> = ["eu", "us"]
  commitments = regions.map(region => {
    Commitment { region, minimum_gb: 100, price_per_gb: 2, overage_price_per_gb: 3 }
  })

  terms = Terms {
    first_quarter: first,
    last_quarter: first,
    makeup_quarters: 0,
    shift_percent: 25,
    commitments,
  }

  var totals: statement.Totals = Map()
  totals[(first, "eu")] = 60
  totals[(first, "us")] = 115
  statement.for_quarter(terms, History { totals, approved_as_listed: [] }, first)
}

fn shortfall(region: Code, gigabytes: Gigabytes, amount: Amount) -> Charge {
  Charge { region, kind: :shortfall, gigabytes, amount }
}

fn overage(region: Code, gigabytes: Gigabytes, amount: Amount) -> Charge {
  Charge { region, kind: :overage, gigabytes, amount }
}

fn right_bill() -> List<Charge> { [shortfall("eu", 40, 80), overage("us", 5, 15)] }

fn reasons(billed: [Charge]) -> List<Reason> {
  compare(settled(), billed, tolerance: 0, :current).differences.map(each => each.reason)
}

test "a right bill has no differences, in any order, and with or without lines of zero" {
  expect reasons(right_bill()).is_empty() and reasons(right_bill().reversed()).is_empty()
  expect reasons(right_bill() + [overage("eu", 0, 0)]).is_empty()
}

test "each kind of mistake is named" {
  short = shortfall("eu", 40, 80)
  expect reasons([short, overage("us", 15, 45)]) == [:prepaid_applies]
  expect reasons([short, overage("us", 4, 12)]) == [:wrong_gigabytes]
  expect reasons([short, overage("us", 5, 15.01)]) == [:wrong_amount]
  expect reasons([]) == [:not_billed, :not_billed]
  expect reasons(right_bill() + [short]) == [:billed_twice, :billed_twice]
  expect reasons(right_bill() + [overage("asia", 1, 3)]) == [:no_commitment]
  expect reasons(right_bill() + [overage("eu", 1, 3)]) == [:wrong_gigabytes]
  expect reasons(right_bill() + [overage("eu", 0, 3)]) == [:wrong_amount]
}

test "only a right bill for the next quarter, once that has ended and is confirmed, may be approved" {
  right = compare(settled(), right_bill(), tolerance: 0, :current)
  wrong = compare(settled(), [], tolerance: 0, :current)
  expect refusal(first, right, is_earlier_open: false, is_confirmed: true, day_after) is none
  expect refusal(first, wrong, is_earlier_open: false, is_confirmed: true, day_after)
    == :charges_differ

  either = each(right, wrong)
  expect refusal(first, either, is_earlier_open: false, is_confirmed: false, day_after)
    == :usage_not_confirmed

  (is_earlier_open, is_confirmed) = (each(false, true), each(false, true))
  expect refusal(first, either, is_earlier_open: true, is_confirmed, day_after)
    == :earlier_quarter_open
  expect refusal(first, either, is_earlier_open, is_confirmed, last_day) == :quarter_not_ended
}

test "each charge has the whole tolerance to itself, and is listed apart from the others" {
  both = compare(settled(), [shortfall("eu", 39, 78), overage("us", 6, 18)], tolerance: 1, :current)
  expect both.differences.is_empty() and both.tolerated.map(each => each.billed_gb) == [39, 6]

  mixed =
    compare(settled(), [shortfall("eu", 39, 78), overage("us", 7, 21)], tolerance: 1, :current)
  expect mixed.differences.map(each => each.reason) == [:prepaid_applies]
  expect mixed.tolerated.map(each => each.billed_gb) == [39]
}
