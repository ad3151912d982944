// What's proved about a contract's whole life. It follows one shortfall through every quarter's
// draws, so it doesn't depend on how balances are recorded or carried. None of this runs.
part of statement

// A region's shortfall in the quarter `from`. It's zero if the region met its minimum.
spec data Shortfall { terms: Terms, history: History, commitment: Commitment, from: Quarter }

// Whether it's one of the contract's, and its quarter lists its region once.
spec fn Shortfall.is_real(self) -> Bool {
  @terms.covers(@from)
    and @terms.commitments_in(@from).has(@commitment)
    and @terms.commitments_in(@from).count(each => each.region == @commitment.region) == 1
}

// Volumes here are in thousandths of a gigabyte.
spec fn Shortfall.paid(self) -> Int {
  used: Gigabytes = @history.totals.get((@from, @commitment.region)) else 0
  max(@commitment.minimum_gb.units - used.units, 0)
}

spec fn Shortfall.share(self) -> Int { @paid() * @terms.shift_in(@from) / 100 }

// Its last quarter, if the contract ends in `end`.
spec fn Shortfall.last_index(self, end: Quarter) -> Int {
  min(@from.index + @terms.makeup_in(@from), end.index)
}

// This goes by the contract's real end, under all of its amendments.
spec fn Shortfall.is_open_in(self, index: Int) -> Bool {
  @from.index <= index <= @last_index(@terms.end())
}

spec fn Shortfall.is_source_of(self, balance: Balance) -> Bool {
  balance.region == @commitment.region and balance.from == @from
}

spec fn Shortfall.used_in(self, matched: Matching) -> Int {
  matched.draws.sum(draw => {
    is_mine = matched.opening.get(draw.balance) is some(source) and @is_source_of(source)
    if is_mine { draw.gigabytes.units } else { 0 }
  })
}

spec fn Shortfall.shifted_in(self, matched: Matching) -> Int {
  matched.draws.sum(draw => {
    is_mine = matched.opening.get(draw.balance) is some(source) and @is_source_of(source)
    if is_mine and draw.is_shift { draw.gigabytes.units } else { 0 }
  })
}

spec fn Shortfall.left_in(self, balances: [Balance]) -> Int {
  balances.sum(balance => if @is_source_of(balance) { balance.left.units } else { 0 })
}

// How much traffic it has covered, in all the quarters up to and including this one.
spec fn Shortfall.used_through(self, index: Int) -> Int {
  if index < @terms.first_quarter.index { return 0 }
  matched = matching_in(@terms, @history, index) else return 0
  @used_through(index - 1) + @used_in(matched)
}

// How much of that was other regions'.
spec fn Shortfall.shifted_through(self, index: Int) -> Int {
  if index < @terms.first_quarter.index { return 0 }
  matched = matching_in(@terms, @history, index) else return 0
  @shifted_through(index - 1) + @shifted_in(matched)
}

// ## The rules
// `for_quarter` claims that every statement has its quarter's `matching_in`.

pub proof fn no_shortfall_is_overdrawn(short: Shortfall, index: Int, matched: Matching) {
  require short.is_real(), matching_in(short.terms, short.history, index) == matched

  // A prepaid gigabyte is used only once, and other regions get no more than the agreed share.
  claim short.used_through(index) <= short.paid()
  claim short.shifted_through(index) * 100 <= short.paid() * short.terms.shift_in(short.from)

  // None of it is used before its own quarter, or after the time to make it up.
  claim if not short.is_open_in(index) { short.used_in(matched) == 0 }

  // Nor is any of it in a balance then, so no amendment brings it back.
  claim if not short.is_open_in(index) { short.is_absent(matched.closing) }

  is_accounted_for(short, index, matched)
}

pub proof fn no_shortfall_is_lost(short: Shortfall, index: Int, matched: Matching) {
  require short.is_real(), matching_in(short.terms, short.history, index) == matched
  require short.is_open_in(index)

  // Until it expires, every gigabyte of it has either covered traffic or is still in a balance.
  claim short.used_through(index) + short.left_in(matched.closing) == short.paid()
  claim every balance in matched.closing {
    if short.is_source_of(balance) {
      balance.expires.index == short.last_index(short.terms.end_in(matched.quarter))
    }
  }

  // A region only has overage once it's all used, or, for another region, all of its share is.
  claim every at, traffic in matched.traffic {
    if matched.overage[at] > 0 {
      short.used_through(index) == short.paid()
        or (traffic.region != short.commitment.region
          and short.shifted_through(index) == short.share())
    }
  }

  is_accounted_for(short, index, matched)
  ends_once(short.terms, matched.quarter)
  if matched.closing.find_where(balance => short.is_source_of(balance)) is some(at) {
    prove short.is_absent(matched.closing.without(at))
    prove short.left_in(matched.closing.without(at)) == 0
    prove short.left_in(matched.closing) == matched.closing[at].left.units
  }
}

spec fn is_from_a_commitment(terms: Terms, balance: Balance) -> Bool {
  terms.covers(balance.from)
    and terms.commitments_in(balance.from).any(each => each.region == balance.region)
}

// Every balance comes from one of the contract's shortfalls, so the rules above cover every draw.
pub proof fn no_balance_is_made_up(terms: Terms, history: History, index: Int, matched: Matching) {
  require matching_in(terms, history, index) == matched
  claim every balance in matched.opening { is_from_a_commitment(terms, balance) }

  decreases index

  new = new_in(terms, history, matched.quarter)
  prove every balance in new { is_from_a_commitment(terms, balance) }
  if matching_in(terms, history, index - 1) is some(before) {
    no_balance_is_made_up(terms, history, index - 1, before)
    prove every balance in before.closing { is_from_a_commitment(terms, balance) }
  }

  if carried_into(terms, history, index) is some(carried) {
    prove every balance in carried.map(
      balance => terms.redated(balance, terms.end_in(matched.quarter))
    ) {
      is_from_a_commitment(terms, balance)
    }
  }
}

// A quarter depends only on each quarter's own regions, from the first quarter through that one.
// That's the usage that the database closes to changes once the quarter is approved.
pub proof fn other_usage_is_ignored(terms: Terms, history: History, changed: History, index: Int) {
  require changed.approved_as_listed == history.approved_as_listed
  require every quarter: Quarter {
    every commitment in terms.commitments_in(quarter) {
      if terms.first_quarter.index <= quarter.index <= index {
        history.totals.get((quarter, commitment.region))
          == changed.totals.get((quarter, commitment.region))
      }
    }
  }

  claim matching_in(terms, history, index) == matching_in(terms, changed, index)
  decreases max(index, 0)

  if terms.first_quarter.index <= index <= terms.end().index {
    other_usage_is_ignored(terms, history, changed, index - 1)
  }
}

// Adding an amendment changes nothing in a quarter before its own.
pub proof fn adding_keeps_earlier_quarters(
  before: Terms,
  amendment: Amendment,
  after: Terms,
  history: History,
  quarter: Quarter,
) {
  require before.covers(amendment.from_quarter)
  require not moves_end_too_soon(amendment, before.amendments)
  require after == before.amended(amendment)
  require after.covers(amendment.from_quarter), quarter.index < amendment.from_quarter.index
  claim after.commitments_in(quarter) == before.commitments_in(quarter)
  claim matching_in(after, history, quarter.index) == matching_in(before, history, quarter.index)

  same_amendments_give_same_quarters(before, after, history, quarter)
}

// Nor does deleting one.
pub proof fn deleting_keeps_earlier_quarters(
  before: Terms,
  at: Size,
  after: Terms,
  history: History,
  quarter: Quarter,
) {
  require at < before.amendments.size, not before.is_built_on(at), after == before.without(at)
  require quarter.index < before.amendments[at].from_quarter.index
  require quarter.index <= before.end().index, quarter.index <= after.end().index
  claim after.commitments_in(quarter) == before.commitments_in(quarter)
  claim matching_in(after, history, quarter.index) == matching_in(before, history, quarter.index)

  same_amendments_give_same_quarters(before, after, history, quarter)
}

// A quarter's draws and balances depend only on the amendments up to it, and not on the order in
// which different quarters' were entered.
pub proof fn same_amendments_give_same_quarters(
  before: Terms,
  after: Terms,
  history: History,
  quarter: Quarter,
) {
  require before.agrees_through(after, quarter)
  require quarter.index <= before.end().index, quarter.index <= after.end().index
  claim after.commitments_in(quarter) == before.commitments_in(quarter)
  claim matching_in(after, history, quarter.index) == matching_in(before, history, quarter.index)
  decreases quarter.index

  if quarter.index > before.first_quarter.index {
    same_amendments_give_same_quarters(before, after, history, Quarter { index: quarter.index - 1 })
  }

  order_of_entry_is_ignored(before, after, quarter)
  prove every earlier: Quarter {
    if earlier.index <= quarter.index { after.makeup_in(earlier) == before.makeup_in(earlier) }
  } by {
    order_of_entry_is_ignored(before, after, earlier)
  }

  prove traffic_in(after, history, quarter) == traffic_in(before, history, quarter)
  if carried_into(before, history, quarter.index) is some(carried) {
    are_older(before, history, quarter.index, carried)

    prove opening_in(after, history, quarter, carried)
      == opening_in(before, history, quarter, carried)
  }
}

// ## Steps of the proof

// Whether these balances hold just what's left of it, once this much has been used and shifted,
// in a quarter when the contract was to end in `end`.
spec fn Shortfall.is_held(
  self,
  balances: [Balance],
  used: Int,
  shifted: Int,
  end: Quarter,
) -> Bool {
  0 <= used <= @paid()
    and 0 <= shifted <= @share()
    and balances.count(balance => @is_source_of(balance)) <= 1
    and (used == @paid() or balances.count(balance => @is_source_of(balance)) == 1)
    and every balance in balances {
      if @is_source_of(balance) {
        balance.left.units == @paid() - used
          and balance.shiftable.units == min(@share() - shifted, @paid() - used)
          and balance.expires.index == @last_index(end)
      }
    }
}

spec fn Shortfall.is_absent(self, balances: [Balance]) -> Bool {
  every balance in balances { not @is_source_of(balance) }
}

proof fn are_older(terms: Terms, history: History, index: Int, carried: [Balance]) {
  require carried_into(terms, history, index) == carried
  claim every balance in carried { balance.from.index < index }
  decreases index

  if matching_in(terms, history, index - 1) is some(before)
      and carried_into(terms, history, index - 1) is some(earlier) {
    are_older(terms, history, index - 1, earlier)
    prove every balance in before.opening { balance.from.index < index }
  }
}

proof fn starts_whole(short: Shortfall, quarter: Quarter) {
  require short.is_real()
  claim if quarter == short.from {
    short.is_held(new_in(short.terms, short.history, quarter), 0, 0, short.terms.end_in(quarter))
  }

  claim if quarter != short.from { short.is_absent(new_in(short.terms, short.history, quarter)) }

  if quarter != short.from { return }

  region = short.commitment.region
  traffic = traffic_in(short.terms, short.history, quarter)
  below = traffic.filter(each => each.used < each.minimum)

  prove every each in traffic {
    if each.region == region { each.shortfall().units == short.paid() }
  }

  prove traffic.count(each => each.region == region) == 1
  prove below.count(each => each.region == region) <= 1
  prove new_in(short.terms, short.history, quarter).count(balance => short.is_source_of(balance))
    <= below.count(each => each.region == region)
}

proof fn is_carried(
  short: Shortfall,
  closing: [Balance],
  quarter: Quarter,
  used: Int,
  shifted: Int,
  old_end: Quarter,
) {
  spec carried =
    closing.filter(balance => balance.left > 0 and balance.expires.index >= quarter.index)

  require short.is_held(closing, used, shifted, old_end), quarter.index <= short.last_index(old_end)
  require short.is_absent(new_in(short.terms, short.history, quarter))

  claim short.is_held(
    opening_in(short.terms, short.history, quarter, carried),
    used,
    shifted,
    short.terms.end_in(quarter),
  )

  end = short.terms.end_in(quarter)
  earlier = carried.map(balance => short.terms.redated(balance, end))
  prove short.is_held(carried, used, shifted, old_end)
  prove earlier.count(balance => short.is_source_of(balance))
    == carried.count(balance => short.is_source_of(balance))
  prove short.is_held(earlier, used, shifted, end)
}

proof fn is_added(short: Shortfall, carried: [Balance], end: Quarter) {
  require short.is_absent(carried),
    short.is_held(new_in(short.terms, short.history, short.from), 0, 0, end)
  claim short.is_held(opening_in(short.terms, short.history, short.from, carried), 0, 0, end)
}

proof fn stays_absent(short: Shortfall, matched: Matching) {
  require short.is_absent(matched.opening)
  claim short.is_absent(matched.closing)
  claim short.used_in(matched) == 0 and short.shifted_in(matched) == 0
}

proof fn stays_held(short: Shortfall, matched: Matching, used: Int, shifted: Int, end: Quarter) {
  require short.is_held(matched.opening, used, shifted, end)
  claim short.is_held(
    matched.closing,
    used + short.used_in(matched),
    shifted + short.shifted_in(matched),
    end,
  )

  if matched.opening.find_where(balance => short.is_source_of(balance)) is some(at) {
    prove every other, balance in matched.opening { short.is_source_of(balance) == (other == at) }
    prove every other, balance in matched.closing { short.is_source_of(balance) == (other == at) }
    prove short.used_in(matched) == matching.drawn(matched.draws, at)
    prove short.shifted_in(matched) == matching.shifted(matched.draws, at)
  } else {
    stays_absent(short, matched)
  }
}

proof fn is_accounted_for(short: Shortfall, index: Int, matched: Matching) {
  require short.is_real(), matching_in(short.terms, short.history, index) == matched
  claim short.used_through(index) <= short.paid() and short.shifted_through(index) <= short.share()
  claim if index < short.from.index {
    short.used_through(index) == 0 and short.shifted_through(index) == 0
  }

  claim if short.is_open_in(index) {
    short.is_held(
      matched.closing,
      short.used_through(index),
      short.shifted_through(index),
      short.terms.end_in(matched.quarter),
    )
  } else {
    short.is_absent(matched.closing) and short.used_in(matched) == 0
  }

  decreases index

  end = short.terms.end_in(matched.quarter)
  ends_once(short.terms, matched.quarter)
  (used, shifted) = (short.used_through(index - 1), short.shifted_through(index - 1))
  starts_whole(short, matched.quarter)
  if matching_in(short.terms, short.history, index - 1) is some(before) {
    is_accounted_for(short, index - 1, before)
    ends_once(short.terms, before.quarter)
    if short.from.index < index and short.is_open_in(index) {
      is_carried(
        short,
        before.closing,
        matched.quarter,
        used,
        shifted,
        short.terms.end_in(before.quarter),
      )
    }
  }

  if index == short.from.index
      and carried_into(short.terms, short.history, index) is some(carried) {
    is_added(short, carried, end)
  }

  if short.is_open_in(index) {
    stays_held(short, matched, used, shifted, end)
  } else {
    stays_absent(short, matched)
  }
}
