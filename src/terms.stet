// What a contract promises, and what it lets the network do with a shortfall.
import json { Json }
import sql { Row }
import ./matching { Balance, DrawOrder, Traffic }
import ./quarter { Quarter }
import ./units { Code, Gigabytes, Price, Volume }

// A region's minimum for each quarter. A shortfall is charged at `price_per_gb`.
pub data Commitment is Json, Row {
  region: Code,
  minimum_gb: Gigabytes,
  price_per_gb: Price,
  overage_price_per_gb: Price,
}

pub const max_quarters = 40
pub const max_regions = 50
pub const max_amendments = 100

pub type MakeupQuarters = Int where 0 <= it <= max_quarters
pub type Percent = Int where 0 <= it <= 100

// New terms from `from_quarter` on, each until a later quarter's amendment gives it too. Whatever
// it leaves out stays.
pub data Amendment {
  from_quarter: Quarter,
  commitments: List<Commitment>? = none,
  makeup_quarters: MakeupQuarters? = none,
  shift_percent: Percent? = none,
  last_quarter: Quarter? = none,
}

pub Amendment is Json { null_is_none = false }

// A contract as it was first entered, and its amendments in the order of entry. A shortfall can be
// used for `makeup_quarters` after its own, and `shift_percent` of it can be used by other regions.
// The quarters in `approved_as_listed` keep the order of draws that they were approved under.
pub data Terms {
  first_quarter: Quarter,
  last_quarter: Quarter,
  makeup_quarters: MakeupQuarters,
  shift_percent: Percent,
  commitments: List<Commitment>,
  amendments: List<Amendment> = [],
  approved_as_listed: List<Quarter> = [],
} where begin_in_time(last_quarter, amendments) and end_in_order(amendments)

fn end_after(last_quarter: Quarter, amendments: [Amendment]) -> Quarter {
  amendments.last_where(each => each.last_quarter is not none)?.last_quarter else last_quarter
}

// Whether each amendment begins no later than the end that the earlier ones left.
fn begin_in_time(last_quarter: Quarter, amendments: [Amendment]) -> Bool {
  every at, each in amendments {
    each.from_quarter.index <= end_after(last_quarter, amendments[..at]).index
  }
}

// Whether each amendment that moves the end begins no sooner than those entered before it. So the
// last of them to be entered says when the contract really ends.
fn end_in_order(amendments: [Amendment]) -> Bool {
  every at, each in amendments { not moves_end_too_soon(each, amendments[..at]) }
}

pub fn moves_end_too_soon(amendment: Amendment, earlier: [Amendment]) -> Bool {
  amendment.last_quarter is not none
    and earlier.any(other => other.from_quarter.index > amendment.from_quarter.index)
}

pub fn Terms.amended(self, amendment: Amendment) -> Terms {
  require @covers(amendment.from_quarter), not moves_end_too_soon(amendment, @amendments)
  claim result == Terms { ..self, amendments: result.amendments }
  claim result.end() == (amendment.last_quarter else @end())

  // Its terms apply from its quarter on, and whatever it leaves out stays.
  claim every quarter: Quarter {
    given = if quarter.index >= amendment.from_quarter.index {
      amendment
    } else {
      Amendment { from_quarter: quarter }
    }

    result.commitments_in(quarter) == (given.commitments else @commitments_in(quarter))
      and result.makeup_in(quarter) == (given.makeup_quarters else @makeup_in(quarter))
      and result.shift_in(quarter) == (given.shift_percent else @shift_in(quarter))
      and result.end_in(quarter) == (given.last_quarter else @end_in(quarter))
  }

  Terms { ..self, amendments: @amendments + [amendment] }
}

// Whether one that was entered after the amendment at `at` begins in the same quarter or a later
// one. It may rest on this one, as on an extension.
pub fn Terms.is_built_on(self, at: Size) -> Bool {
  require at < @amendments.size

  from = @amendments[at].from_quarter
  @amendments[at + 1..].any(other => other.from_quarter.index >= from.index)
}

pub fn Terms.without(self, at: Size) -> Terms {
  require at < @amendments.size, not @is_built_on(at)

  Terms { ..self, amendments: @amendments[..at] + @amendments[at + 1..] }
}

// The terms without the amendments that begin after this quarter.
pub fn Terms.as_of(self, quarter: Quarter) -> Terms {
  Terms { ..self, amendments: @amendments.filter(each => each.from_quarter <= quarter) }
}

// ## Each quarter's own terms

// Of the amendments that give some term, the one that begins latest, up to this quarter. In a tie,
// it's the one that was entered last.
fn Terms.latest(self, quarter: Quarter, gives: fn(Amendment) -> Bool) -> read Amendment? {
  var found: Size? = none, since = 0
  for at, each in @amendments {
    if since <= each.from_quarter.index <= quarter.index and gives(each) {
      found = at
      since = each.from_quarter.index
    }
  }

  @amendments[try found]
}

pub fn Terms.commitments_in(self, quarter: Quarter) -> List<Commitment> {
  @latest(quarter, each => each.commitments is not none)?.commitments else @commitments
}

pub fn Terms.makeup_in(self, quarter: Quarter) -> MakeupQuarters {
  @latest(quarter, each => each.makeup_quarters is not none)?.makeup_quarters else @makeup_quarters
}

pub fn Terms.shift_in(self, quarter: Quarter) -> Percent {
  @latest(quarter, each => each.shift_percent is not none)?.shift_percent else @shift_percent
}

// When the contract was to end, as of this quarter.
pub fn Terms.end_in(self, quarter: Quarter) -> Quarter {
  @latest(quarter, each => each.last_quarter is not none)?.last_quarter else @last_quarter
}

// When it really ends, under all of its amendments.
pub fn Terms.end(self) -> Quarter { end_after(@last_quarter, @amendments) }

// Until it's amended, a contract goes by the terms that were first entered.
pub proof fn starts_as_entered(terms: Terms, quarter: Quarter) {
  require terms.amendments.is_empty()
  claim terms.commitments_in(quarter) == terms.commitments
  claim terms.makeup_in(quarter) == terms.makeup_quarters
    and terms.shift_in(quarter) == terms.shift_percent
  claim terms.end_in(quarter) == terms.last_quarter and terms.end() == terms.last_quarter
}

// Whether the amendment at `at` has the latest `from_quarter` up to this quarter, of those that
// give some term, and was entered last of any that tie with it.
spec fn Terms.prevails(self, at: Int, quarter: Quarter, gives: fn(Amendment) -> Bool) -> Bool {
  0 <= at < @amendments.size
    and @amendments[at].from_quarter.index <= quarter.index
    and gives(@amendments[at])
    and every other, each in @amendments {
      if each.from_quarter.index <= quarter.index and gives(each) {
        (each.from_quarter.index, other) <= (@amendments[at].from_quarter.index, at)
      }
    }
}

// Each term comes from the amendment that prevails, wherever that is in the order of entry.
pub proof fn latest_quarter_prevails(terms: Terms, at: Int, quarter: Quarter) {
  claim if terms.prevails(at, quarter, each => each.commitments is not none) {
    terms.amendments[at].commitments == terms.commitments_in(quarter)
  }

  claim if terms.prevails(at, quarter, each => each.makeup_quarters is not none) {
    terms.amendments[at].makeup_quarters == terms.makeup_in(quarter)
  }

  claim if terms.prevails(at, quarter, each => each.shift_percent is not none) {
    terms.amendments[at].shift_percent == terms.shift_in(quarter)
  }

  claim if terms.prevails(at, quarter, each => each.last_quarter is not none) {
    terms.amendments[at].last_quarter == terms.end_in(quarter)
  }
}

// A quarter is the last by its own terms only if it really is. So an extension never reaches back
// to a balance that has already expired.
pub proof fn ends_once(terms: Terms, quarter: Quarter) {
  claim if quarter.index < terms.end().index { quarter.index < terms.end_in(quarter).index }
  claim if quarter.index == terms.end().index { quarter.index <= terms.end_in(quarter).index }
  decreases terms.amendments.size

  if terms.amendments.size > 0 {
    ends_once(Terms { ..terms, amendments: terms.amendments[..terms.amendments.size - 1] }, quarter)
  }
}

pub fn Terms.covers(self, quarter: Quarter) -> Bool {
  @first_quarter.index <= quarter.index <= @end().index
}

// The regions that it has in any of its quarters.
pub fn Terms.regions(self) -> List<Code> {
  var regions = Set<Code>()
  for index in @first_quarter.index..=@end().index {
    for commitment in @commitments_in(Quarter { index }) { regions.add(commitment.region) }
  }

  regions.keys()
}

pub fn Terms.draw_order(self, quarter: Quarter) -> DrawOrder {
  if @approved_as_listed.has(quarter) { :as_listed } else { :by_price }
}

// ## Balances

// When a shortfall in the quarter `from` expires, if the contract ends in `end`.
fn Terms.expiry(self, from: Quarter, end: Quarter) -> Quarter {
  Quarter { index: min(from.index + @makeup_in(from), end.index) }
}

// The balance with the expiry that it has if the contract ends in `end`.
pub fn Terms.redated(self, take balance: Balance, end: Quarter) -> Balance {
  claim result == Balance { ..old balance, expires: result.expires }
  claim result.expires.index == min(result.from.index + @makeup_in(result.from), end.index)

  expires = @expiry(balance.from, end)
  Balance { ..balance, expires }
}

// The balance that the network gets by paying for this traffic's shortfall.
pub fn Terms.balance_from(self, quarter: Quarter, traffic: Traffic) -> Balance {
  claim result.region == traffic.region and result.from == quarter
  claim result.left.units == max(traffic.minimum.units - traffic.used.units, 0)
  claim result.expires.index == min(quarter.index + @makeup_in(quarter), @end_in(quarter).index)

  // The shiftable part is the agreed share, rounded down.
  claim 0 <= result.left.units * @shift_in(quarter) - result.shiftable.units * 100 < 100

  left = traffic.shortfall()
  Balance {
    region: traffic.region,
    from: quarter,
    expires: @expiry(quarter, @end_in(quarter)),
    left,
    shiftable: Volume.units(left.units * @shift_in(quarter) / 100),
  }
}
