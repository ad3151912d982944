// What a contract promises, and what it lets the network do with a shortfall.
import json { Json }
import sql { Row }
import ./matching { Balance, Traffic }
import ./quarter { Quarter }
import ./units { Code, Gigabytes, Price, Volume }

// A region's minimum for each quarter. A shortfall is charged at `price_per_gb`.
pub data Commitment is Json, Row {
  region: Code,
  minimum_gb: Gigabytes,
  price_per_gb: Price,
  overage_price_per_gb: Price,
}

pub const max_quarters = 40
pub const max_regions = 50
pub const max_amendments = 100

pub type MakeupQuarters = Int where 0 <= it <= max_quarters
pub type Percent = Int where 0 <= it <= 100

// New terms from `from_quarter` on, each until a later quarter's amendment gives it too. Whatever
// it leaves out stays.
pub data Amendment {
  from_quarter: Quarter,
  commitments: List<Commitment>? = none,
  makeup_quarters: MakeupQuarters? = none,
  shift_percent: Percent? = none,
  last_quarter: Quarter? = none,
}

pub Amendment is Json { null_is_none = false }

type Term = commitments | makeup_quarters | shift_percent | last_quarter

fn Amendment.gives(self, term: Term) -> Bool {
  match term {
    :commitments => @commitments is not none
    :makeup_quarters => @makeup_quarters is not none
    :shift_percent => @shift_percent is not none
    :last_quarter => @last_quarter is not none
  }
}

// A contract as it was first entered, and its amendments in the order of entry. A shortfall can be
// used for `makeup_quarters` after its own, and `shift_percent` of it can be used by other regions.
pub data Terms {
  first_quarter: Quarter,
  last_quarter: Quarter,
  makeup_quarters: MakeupQuarters,
  shift_percent: Percent,
  commitments: List<Commitment>,
  amendments: List<Amendment> = [],
} where begin_in_time(last_quarter, amendments) and end_in_order(amendments)

fn end_after(last_quarter: Quarter, amendments: [Amendment]) -> Quarter {
  amendments.last_where(each => each.last_quarter is not none)?.last_quarter else last_quarter
}

// Whether each amendment begins no later than the end that the earlier ones left.
fn begin_in_time(last_quarter: Quarter, amendments: [Amendment]) -> Bool {
  every at, each in amendments {
    each.from_quarter.index <= end_after(last_quarter, amendments[..at]).index
  }
}

// Whether each amendment that moves the end begins no sooner than those entered before it. So the
// last of them to be entered says when the contract really ends.
fn end_in_order(amendments: [Amendment]) -> Bool {
  every at, each in amendments { not moves_end_too_soon(each, amendments[..at]) }
}

pub fn moves_end_too_soon(amendment: Amendment, earlier: [Amendment]) -> Bool {
  amendment.last_quarter is not none
    and earlier.any(other => other.from_quarter.index > amendment.from_quarter.index)
}

// A new amendment, if it has begun by this quarter and none since has given this term.
spec fn Terms.in_force(self, new: Amendment, quarter: Quarter, term: Term) -> Amendment? {
  is_replaced = any other in @amendments {
    new.from_quarter.index < other.from_quarter.index <= quarter.index and other.gives(term)
  }

  if new.from_quarter.index <= quarter.index and not is_replaced { new } else { none }
}

pub fn Terms.amended(self, amendment: Amendment) -> Terms {
  require @covers(amendment.from_quarter), not moves_end_too_soon(amendment, @amendments)
  claim result == Terms { ..self, amendments: @amendments + [amendment] }
  claim result.end() == (amendment.last_quarter else @end())

  // Each of its terms applies from its quarter on, until another from a later quarter gives that
  // term too. Whatever it leaves out stays.
  claim every quarter: Quarter {
    result.commitments_in(quarter)
        == (@in_force(amendment, quarter, :commitments)?.commitments else @commitments_in(quarter))
      and result.makeup_in(quarter)
        == (@in_force(amendment, quarter, :makeup_quarters)?.makeup_quarters
          else @makeup_in(quarter))
      and result.shift_in(quarter)
        == (@in_force(amendment, quarter, :shift_percent)?.shift_percent else @shift_in(quarter))
      and result.end_in(quarter)
        == (@in_force(amendment, quarter, :last_quarter)?.last_quarter else @end_in(quarter))
  }

  Terms { ..self, amendments: @amendments + [amendment] }
}

// Whether one that was entered after the amendment at `at` begins in the same quarter or a later
// one. It may rest on this one, as on an extension.
pub fn Terms.is_built_on(self, at: Size) -> Bool {
  require at < @amendments.size

  from = @amendments[at].from_quarter
  @amendments[at + 1..].any(other => other.from_quarter.index >= from.index)
}

pub fn Terms.without(self, at: Size) -> Terms {
  require at < @amendments.size, not @is_built_on(at)
  claim result == Terms { ..self, amendments: @amendments.without(at) }

  Terms { ..self, amendments: @amendments[..at] + @amendments[at + 1..] }
}

// The terms without the amendments that begin after this quarter.
pub fn Terms.as_of(self, quarter: Quarter) -> Terms {
  Terms { ..self, amendments: @amendments.filter(each => each.from_quarter <= quarter) }
}

// ## Each quarter's own terms

// Of the amendments that give some term, the one that begins latest, up to this quarter. In a tie,
// it's the one that was entered last.
fn Terms.latest(self, quarter: Quarter, term: Term) -> read Amendment? {
  claim (result is none) == every each in @amendments { not each.applies(quarter, term) }
  claim if result is some(found) {
    any at, each in @amendments { each == found and prevails(@amendments, at, quarter, term) }
  }

  var found: Size? = none, since = 0
  for at, each in @amendments {
    invariant if found is some(best) {
      prevails(@amendments[..at], best, quarter, term)
        and since == @amendments[best].from_quarter.index
    } else {
      since == 0 and every done in @amendments[..at] { not done.applies(quarter, term) }
    }

    if since <= each.from_quarter.index <= quarter.index and each.gives(term) {
      found = at
      since = each.from_quarter.index
    }
  }

  @amendments[try found]
}

pub fn Terms.commitments_in(self, quarter: Quarter) -> List<Commitment> {
  @latest(quarter, :commitments)?.commitments else @commitments
}

pub fn Terms.makeup_in(self, quarter: Quarter) -> MakeupQuarters {
  @latest(quarter, :makeup_quarters)?.makeup_quarters else @makeup_quarters
}

pub fn Terms.shift_in(self, quarter: Quarter) -> Percent {
  @latest(quarter, :shift_percent)?.shift_percent else @shift_percent
}

// When the contract was to end, as of this quarter.
pub fn Terms.end_in(self, quarter: Quarter) -> Quarter {
  @latest(quarter, :last_quarter)?.last_quarter else @last_quarter
}

// When it really ends, under all of its amendments.
pub fn Terms.end(self) -> Quarter { end_after(@last_quarter, @amendments) }

// Until it's amended, a contract goes by the terms that were first entered.
pub proof fn starts_as_entered(terms: Terms, quarter: Quarter) {
  require terms.amendments.is_empty()
  claim terms.commitments_in(quarter) == terms.commitments
  claim terms.makeup_in(quarter) == terms.makeup_quarters
    and terms.shift_in(quarter) == terms.shift_percent
  claim terms.end_in(quarter) == terms.last_quarter and terms.end() == terms.last_quarter
}

spec fn Amendment.applies(self, quarter: Quarter, term: Term) -> Bool {
  @from_quarter.index <= quarter.index and @gives(term)
}

// Whether the amendment at `at` has the latest `from_quarter` up to this quarter, of those that
// give the term, and was entered last of any that tie with it.
spec fn prevails(amendments: [Amendment], at: Int, quarter: Quarter, term: Term) -> Bool {
  0 <= at < amendments.size
    and amendments[at].applies(quarter, term)
    and every other, each in amendments {
      if each.applies(quarter, term) {
        (each.from_quarter.index, other) <= (amendments[at].from_quarter.index, at)
      }
    }
}

// Each term comes from the amendment that prevails, wherever that is in the order of entry.
pub proof fn latest_quarter_prevails(terms: Terms, at: Int, quarter: Quarter) {
  claim if prevails(terms.amendments, at, quarter, :commitments) {
    terms.amendments[at].commitments == terms.commitments_in(quarter)
  }

  claim if prevails(terms.amendments, at, quarter, :makeup_quarters) {
    terms.amendments[at].makeup_quarters == terms.makeup_in(quarter)
  }

  claim if prevails(terms.amendments, at, quarter, :shift_percent) {
    terms.amendments[at].shift_percent == terms.shift_in(quarter)
  }

  claim if prevails(terms.amendments, at, quarter, :last_quarter) {
    terms.amendments[at].last_quarter == terms.end_in(quarter)
  }
}

// The amendments from this very quarter, in the order of entry.
pub spec fn Terms.entered_for(self, quarter: Quarter) -> [Amendment] {
  @amendments.filter(each => each.from_quarter == quarter)
}

// Whether the two were first entered alike, and have the same amendments from each quarter up to
// this one. They may differ in later ones, and in how different quarters' were interleaved.
pub spec fn Terms.agrees_through(self, other: Terms, last: Quarter) -> Bool {
  other == Terms { ..self, amendments: other.amendments } and every quarter: Quarter {
    if quarter.index <= last.index { @entered_for(quarter) == other.entered_for(quarter) }
  }
}

// A quarter's terms never depend on the order in which different quarters' amendments were entered,
// or on those that begin after it.
pub proof fn order_of_entry_is_ignored(terms: Terms, other: Terms, quarter: Quarter) {
  require terms.agrees_through(other, quarter)
  claim terms.commitments_in(quarter) == other.commitments_in(quarter)
  claim terms.makeup_in(quarter) == other.makeup_in(quarter)
  claim terms.shift_in(quarter) == other.shift_in(quarter)
  claim terms.end_in(quarter) == other.end_in(quarter)

  prove every term: Term { terms.latest(quarter, term) == other.latest(quarter, term) } by {
    same_prevails(terms, other, quarter, term)
  }
}

proof fn same_prevails(terms: Terms, other: Terms, quarter: Quarter, term: Term) {
  require terms.agrees_through(other, quarter)
  claim terms.latest(quarter, term) == other.latest(quarter, term)

  if terms.latest(quarter, term) is some(mine) {
    prove terms.entered_for(mine.from_quarter).has(mine)
    prove other.amendments.has(mine)
  }

  if other.latest(quarter, term) is some(theirs) { prove terms.amendments.has(theirs) }
}

// A quarter is the last by its own terms only if it really is. So an extension never reaches back
// to a balance that has already expired.
pub proof fn ends_once(terms: Terms, quarter: Quarter) {
  claim if quarter.index < terms.end().index { quarter.index < terms.end_in(quarter).index }
  claim if quarter.index == terms.end().index { quarter.index <= terms.end_in(quarter).index }
  decreases terms.amendments.size

  if terms.amendments.size > 0 {
    ends_once(Terms { ..terms, amendments: terms.amendments[..terms.amendments.size - 1] }, quarter)
  }
}

pub fn Terms.covers(self, quarter: Quarter) -> Bool {
  @first_quarter.index <= quarter.index <= @end().index
}

// The regions that it has in any of its quarters.
pub fn Terms.regions(self) -> List<Code> {
  var regions = Set<Code>()
  for index in @first_quarter.index..=@end().index {
    for commitment in @commitments_in(Quarter { index }) { regions.add(commitment.region) }
  }

  regions.keys()
}

// ## Balances

// When a shortfall in the quarter `from` expires, if the contract ends in `end`.
fn Terms.expiry(self, from: Quarter, end: Quarter) -> Quarter {
  Quarter { index: min(from.index + @makeup_in(from), end.index) }
}

// The balance with the expiry that it has if the contract ends in `end`.
pub fn Terms.redated(self, take balance: Balance, end: Quarter) -> Balance {
  claim result == Balance { ..old balance, expires: result.expires }
  claim result.expires.index == min(result.from.index + @makeup_in(result.from), end.index)

  expires = @expiry(balance.from, end)
  Balance { ..balance, expires }
}

// The balance that the network gets by paying for this traffic's shortfall.
pub fn Terms.balance_from(self, quarter: Quarter, traffic: Traffic) -> Balance {
  claim result.region == traffic.region and result.from == quarter
  claim result.left.units == max(traffic.minimum.units - traffic.used.units, 0)
  claim result.expires.index == min(quarter.index + @makeup_in(quarter), @end_in(quarter).index)

  // The shiftable part is the agreed share, rounded down.
  claim 0 <= result.left.units * @shift_in(quarter) - result.shiftable.units * 100 < 100

  left = traffic.shortfall()
  Balance {
    region: traffic.region,
    from: quarter,
    expires: @expiry(quarter, @end_in(quarter)),
    left,
    shiftable: Volume.units(left.units * @shift_in(quarter) / 100),
  }
}
