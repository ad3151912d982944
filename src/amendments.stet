// Accountants amend, extend or end a contract, from some quarter on, and take a mistake back.
// Each handler tries its refusals in the order that README.md gives. The database then refuses an
// overlap, with 409, and withdraws the confirmations that no longer stand.
import error { Sentence }
import format
import json { Json }
import sql { Row }
import server/db { Tx }
import server/http { Created }
import server/row
import server/row_ids { Id }
import server/verbs { Verbs }
import ./access { Accountant, Amendments, Contracts }
import ./bills
import ./contracts
import ./quarter { Quarter }
import ./terms { Amendment, Terms }
import ./units { Label }

pub fn add_routes(edit router: http.Router<Text>) {
  router.change("POST /contracts/:id/amendments", add_amendment)
  router.change("DELETE /contracts/:id/amendments/:amendment_id", delete_amendment)
}

data NewAmendment is Json { reference: Label, amendment: format.Flat<Amendment> }
data Added is Json, Row { id: Id<Amendments> }

fn add_amendment(
  accountant: Accountant,
  edit tx: Tx,
  id: Id<Contracts>,
  body: http.Later<NewAmendment>,
) -> Created<Added> {
  before = contracts.find(edit tx, id).terms
  new = body.read()
  amendment = new.amendment.value
  check_fields(before, amendment)
  if too_many_regions(counted_with(before, amendment)) is some(reason) {
    fail error.bad_request(reason)
  }

  check_not_approved(edit tx, id, amendment.from_quarter)
  if terms.moves_end_too_soon(amendment, before.amendments) { fail later_amendment() }
  check_no_bill_is_cut_off(edit tx, id, end: amendment.last_quarter else before.end())

  commitments = amendment.commitments.map(listed => json.AsText(listed))
  Created(row.required(tx.execute_one<Added>("""
    insert into {access.amendments_for_accountant(accountant)} (contract_id, reference, from_quarter,
      commitments, makeup_quarters, shift_percent, last_quarter, entered_by)
    values ({id}, {new.reference}, {amendment.from_quarter}, {commitments},
      {amendment.makeup_quarters}, {amendment.shift_percent}, {amendment.last_quarter}, {accountant.id})
    returning id
    """)))
}

// Fails with 400 if the amendment can't be right for this contract.
fn check_fields(before: Terms, amendment: Amendment) {
  from = amendment.from_quarter
  error.check(amendment != Amendment { from_quarter: from }, "an amendment needs at least one term")
  error.check(before.covers(from), "the contract has no such quarter")
  if amendment.commitments is some(listed) { contracts.check_commitments(listed) }
  if amendment.last_quarter is some(last) {
    error.check(from <= last, "last_quarter is before from_quarter")
    contracts.check_length(before.first_quarter, last)
  }

  error.check(
    before.amendments.size < terms.max_amendments,
    "a contract has at most {terms.max_amendments} amendments",
  )
}

// The terms whose regions count toward the limit, if this amendment is added. One that moves the
// end can't stand beside amendments from later quarters, so those are left out. If there are any,
// it goes on to get `later_amendment`.
fn counted_with(before: Terms, amendment: Amendment) -> Terms {
  if amendment.last_quarter is none { return before.amended(amendment) }
  before.as_of(amendment.from_quarter).amended(amendment)
}

fn delete_amendment(
  accountant: Accountant,
  edit tx: Tx,
  id: Id<Contracts>,
  amendment_id: Id<Amendments>,
) {
  contract = contracts.find(edit tx, id)
  at = error.found(contract.labels.find_where(label => label.id == amendment_id))
  before = contract.terms
  check_not_approved(edit tx, id, before.amendments[at].from_quarter)
  if before.is_built_on(at) { fail later_amendment() }

  after = before.without(at)
  check_no_bill_is_cut_off(edit tx, id, end: after.end())
  tx.must_change(
    "delete from {access.amendments_for_accountant(accountant)} where id = {amendment_id}"
  )

  if too_many_regions(after) is some(reason) {
    // An overlap is refused first, so have the database check its rules now, and not at the commit.
    _ = tx.execute_and_count("set constraints all immediate")
    fail error.conflict(reason)
  }
}

// ## The refusals that adding and deleting share

// Returns what to tell the caller, if these terms are over the limit.
fn too_many_regions(amended: Terms) -> Sentence? {
  if amended.regions().size <= terms.max_regions { return none }
  "a contract has at most {terms.max_regions} regions in its life"
}

// Refuses to change the terms from the quarter `from` on, if that reaches an approved quarter.
fn check_not_approved(edit tx: Tx, id: Id<Contracts>, from: Quarter) {
  if bills.approved_quarters(edit tx, id).any(quarter => quarter >= from) {
    fail error.conflict("that quarter's bill has been approved", code: "quarter_approved")
  }
}

fn later_amendment() -> error.Error {
  error.conflict("the contract has a later amendment", code: "later_amendment")
}

// Refuses to have the contract end in `end`, if a quarter after that has a pending bill.
fn check_no_bill_is_cut_off(edit tx: Tx, id: Id<Contracts>, end: Quarter) {
  if bills.is_pending_after(edit tx, id, end) {
    fail error.conflict(
      "a quarter that would leave the contract has a pending bill",
      code: "bill_pending",
    )
  }
}
