// Accountants amend, extend or end a contract, from some quarter on, and take a mistake back.
import error
import format
import json { Json }
import sql { Row }
import server/db { Tx }
import server/http { Created }
import server/row
import server/row_ids { Id }
import server/verbs { Verbs }
import ./access { Accountant, Amendments, Contracts }
import ./bills
import ./contracts
import ./quarter { Quarter }
import ./terms { Amendment, Terms }
import ./units { Label }

pub fn add_routes(edit router: http.Router<Text>) {
  router.change("POST /contracts/:id/amendments", add_amendment)
  router.change("DELETE /contracts/:id/amendments/:amendment_id", delete_amendment)
}

data NewAmendment is Json { reference: Label, amendment: format.Flat<Amendment> }
data Added is Json, Row { id: Id<Amendments> }

fn add_amendment(
  accountant: Accountant,
  edit tx: Tx,
  id: Id<Contracts>,
  body: http.Later<NewAmendment>,
) -> Created<Added> {
  before = contracts.find(edit tx, id).terms()
  new = body.read()
  amendment = new.amendment.value
  after = checked_terms(before, amendment)
  has_later = terms.moves_end_too_soon(amendment, before.amendments)
  check_start(edit tx, id, amendment.from_quarter, has_later)
  check_end(edit tx, id, after.end())

  commitments = amendment.commitments.map(listed => json.AsText(listed))
  Created(row.required(tx.execute_one<Added>("""
    insert into {access.amendments_for_accountant(accountant)} (contract_id, reference, from_quarter,
      commitments, makeup_quarters, shift_percent, last_quarter, entered_by)
    values ({id}, {new.reference}, {amendment.from_quarter}, {commitments},
      {amendment.makeup_quarters}, {amendment.shift_percent}, {amendment.last_quarter}, {accountant.id})
    returning id
    """)))
}

// Returns the terms with this amendment, or fails with 400.
fn checked_terms(before: Terms, amendment: Amendment) -> Terms {
  from = amendment.from_quarter
  error.check(amendment != Amendment { from_quarter: from }, "an amendment needs at least one term")
  error.check(before.covers(from), "the contract has no such quarter")
  if amendment.commitments is some(listed) { contracts.check_commitments(listed) }
  if amendment.last_quarter is some(last) {
    error.check(from <= last, "last_quarter is before from_quarter")
    contracts.check_length(before.first_quarter, last)
  }

  error.check(
    before.amendments.size < terms.max_amendments,
    "a contract has at most 100 amendments",
  )

  // One that moves the end can't stand beside later amendments, so its regions are counted without
  // theirs. If there are any, it goes on to be refused for that.
  after = if amendment.last_quarter is none {
    before.amended(amendment)
  } else {
    before.as_of(from).amended(amendment)
  }

  error.check(
    after.regions().size <= terms.max_regions,
    "a contract has at most 50 regions in its life",
  )
  after
}

fn delete_amendment(
  accountant: Accountant,
  edit tx: Tx,
  id: Id<Contracts>,
  amendment_id: Id<Amendments>,
) {
  contract = contracts.find(edit tx, id)
  at = error.found(contract.amendments.find_where(saved => saved.id == amendment_id))
  before = contract.terms()
  check_start(edit tx, id, before.amendments[at].from_quarter, before.is_built_on(at))
  after = before.without(at)
  check_end(edit tx, id, after.end())
  tx.must_change(
    "delete from {access.amendments_for_accountant(accountant)} where id = {amendment_id}"
  )

  if after.regions().size > terms.max_regions {
    // An overlap is refused first, so have the database check its rules now, and not at the commit.
    _ = tx.execute_and_count("set constraints all immediate")
    fail error.conflict("a contract has at most 50 regions in its life")
  }
}

// Refuses to change the terms from the quarter `from` on. After this and `check_end`, the database
// refuses an overlap, with 409, and withdraws the confirmations that no longer stand.
fn check_start(edit tx: Tx, id: Id<Contracts>, from: Quarter, has_later: Bool) {
  if bills.approved_quarters(edit tx, id).any(quarter => quarter >= from) {
    fail error.conflict("that quarter's bill has been approved", code: "quarter_approved")
  }

  if has_later {
    fail error.conflict("the contract has a later amendment", code: "later_amendment")
  }
}

// Refuses to have the contract end in `end`.
fn check_end(edit tx: Tx, id: Id<Contracts>, end: Quarter) {
  if bills.is_pending_after(edit tx, id, end) {
    fail error.conflict(
      "a quarter that would leave the contract has a pending bill",
      code: "bill_pending",
    )
  }
}
