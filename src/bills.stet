// Accountants enter a supplier's bill for one quarter of a contract, and approve or reject it.
import error
import format
import json { Json }
import sql { Row }
import time
import server/db { Page, Tx }
import server/http { Created, SignedIn }
import server/owned
import server/row
import server/row_ids { Id }
import server/verbs { Verbs }
import ./access { Accountant, Bills, Contracts }
import ./contracts { Contract }
import ./quarter { Quarter }
import ./review { Comparison, Difference, Refusal, Rules, Tolerated }
import ./statement { Charge }
import ./units { Code, Label, Tolerance }
import ./usage { Unmatched }

pub fn add_routes(edit router: http.Router<Text>) {
  router.change("POST /bills", add_bill)
  router.read("GET /bills", list_bills)
  router.query("GET /bills/:id", show_bill)
  router.change("POST /bills/:id/approve", approve)
  router.change("POST /bills/:id/reject", reject)
}

type Status = pending | approved | rejected
Status is Json
Status is Row

// A bill without its charges.
data Summary is Row {
  id: Id<Bills>,
  contract_id: Id<Contracts>,
  quarter: Quarter,
  reference: Label,
  status: Status,
  entered_by: Int,
  decided_by: Int?,
  decided_at: Moment?,
  tolerance_gb: Tolerance = 0,
}

// The tolerance is only shown beside the charges.
Summary is Json { skip tolerance_gb }
Summary is row_ids.Searchable

// ## Entering and listing bills

data NewBill is Json {
  contract_id: Id<Contracts>,
  quarter: Quarter,
  reference: Label,
  tolerance_gb: Tolerance = 0,
  charges: List<Charge>,
}

const max_charges = 200

data ChargeRow is Row { bill_id: Id<Bills>, position: Int, charge: Charge }
data Added is Json, Row { id: Id<Bills> }

// A bill is saved as the supplier wrote it, however wrong its charges are.
fn add_bill(accountant: Accountant, edit tx: Tx, new: NewBill) -> Created<Added> {
  error.check(new.charges.size <= max_charges, "a bill has at most {max_charges} charges")
  contract = contracts.find(edit tx, new.contract_id)
  error.check(contract.terms.covers(new.quarter), "the contract has no such quarter")

  added = tx.execute_one<Added>("""
    insert into {access.bills_for_accountant(accountant)}
      (contract_id, quarter, reference, tolerance_gb, entered_by)
    values ({new.contract_id}, {new.quarter}, {new.reference}, {new.tolerance_gb}, {accountant.id})
    on conflict do nothing returning id
    """)
    else fail error.conflict("that quarter has a bill already", code: "already_billed")

  rows = List.filled_by(new.charges.size, position => {
    ChargeRow { bill_id: added.id, position, charge: new.charges[position] }
  })

  _ = tx.insert_all(access.charges_for_accountant(accountant), rows)
  Created(added)
}

data Filter is http.Query { contract_id: Int? = none, status: Status? = none }

fn list_bills(_: SignedIn<Text>, filter: Filter, paging: owned.Wanted<100>) -> Page<Summary> {
  var rows = access.bills()
  if filter.contract_id is some(id) { rows = rows.where("contract_id = {id}") }
  if filter.status is some(status) { rows = rows.where("status = {status}") }
  db.page<Summary>(rows, "id", paging.page())
}

// ## Showing a bill

// `blocked_by` says why a pending bill can't be approved now. `unmatched` blocks nothing.
data ShownBill is Json {
  summary: format.Flat<Summary>,
  tolerance_gb: Tolerance,
  charges: List<Charge>,
  differences: List<Difference>,
  tolerated: List<Tolerated>,
  blocked_by: Refusal?,
  unmatched: List<Unmatched>,
}

// A bill's charges, and what was found by comparing them with what's owed.
data Findings { charges: List<Charge>, compared: Comparison, blocked_by: Refusal? = none }

fn show_bill(_: SignedIn<Text>, edit tx: Tx, id: Id<Bills>) -> ShownBill {
  bill = error.found(tx.find<Summary>(access.bills(), id))
  is_pending = bill.status == :pending
  found = if is_pending { check_bill(edit tx, bill) } else { compare_decided(edit tx, bill) }
  ShownBill {
    summary: format.Flat(bill),
    tolerance_gb: bill.tolerance_gb,
    charges: found.charges,
    differences: found.compared.differences,
    tolerated: found.compared.tolerated,
    blocked_by: found.blocked_by,
    unmatched: if is_pending { unmatched_in_quarter_of(edit tx, bill) } else { [] },
  }
}

// An approved bill has to show what it did when it was approved. A rejected one goes by the current
// rules, like a pending one.
fn compare_decided(edit tx: Tx, bill: Summary) -> Findings {
  charges = charges_of(edit tx, bill.id)
  contract = contracts.find(edit tx, bill.contract_id)
  if bill.status == :rejected and not contract.terms.covers(bill.quarter) {
    // An amendment has since ended the contract sooner, so there's nothing to compare it with.
    return Findings { charges, compared: Comparison { differences: [], tolerated: [] } }
  }

  rules: Rules = if bill.status == :approved { :earlier } else { :current }
  settled = contract.statement(edit tx, bill.quarter)
  compared = review.compare(settled, charges, bill.tolerance_gb, rules)
  Findings { charges, compared }
}

fn unmatched_in_quarter_of(edit tx: Tx, bill: Summary) -> List<Unmatched> {
  supplier = contracts.supplier_of(edit tx, bill.contract_id)
  usage.unmatched(edit tx, supplier, bill.quarter)
}

fn charges_of(edit tx: Tx, id: Id<Bills>) -> List<Charge> {
  tx.all<Charge>("select * from {access.charges()} where bill_id = {id} order by position")
}

// ## Checking a pending bill

// Compares a pending bill with what's owed, and finds whether it may be approved now.
fn check_bill(edit tx: Tx, bill: Summary) -> Findings {
  claim if succeeds and is_passed(bill, result) {
    any Clock.now() returned now { bill.quarter.has_ended(time.date(now)) }
  }

  claim if succeeds and is_passed(bill, result) {
    any database_now(_) returned now { bill.quarter.has_ended(time.date(now)) }
  }

  claim if succeeds and is_passed(bill, result) {
    any contracts.find(_, id) returned contract {
      id == bill.contract_id
        and was_found_allowed(bill, contract)
        and was_found_next(bill, contract)
    }
  }

  claim if succeeds and is_passed(bill, result) {
    contracts.is_confirmed(_, bill.contract_id, bill.quarter) returned true
  }

  charges = charges_of(edit tx, bill.id)
  contract = contracts.find(edit tx, bill.contract_id)
  settled = contract.statement(edit tx, bill.quarter)
  compared = review.compare(settled, charges, bill.tolerance_gb, :current)

  earlier_quarters = bill.quarter.index - contract.terms.first_quarter.index
  earlier_approvals =
    approved_quarters(edit tx, bill.contract_id).count(each => each < bill.quarter)
  is_earlier_open = earlier_approvals < earlier_quarters
  is_confirmed = contracts.is_confirmed(edit tx, bill.contract_id, bill.quarter)
  today = min(time.date(Clock.now()), time.date(database_now(edit tx)))
  blocked_by = review.refusal(bill.quarter, compared, is_earlier_open, is_confirmed, today)
  Findings { charges, compared, blocked_by }
}

// When the transaction began, which is also the time that the database's own rules go by.
fn database_now(edit tx: Tx) -> Moment { row.required(tx.one<Moment>("select now()")) }

// Whether this bill has been read, was pending, and passed its check.
pub spec fn has_passed_check(id: Id<Bills>) -> Bool {
  any check_bill(_, bill) returned checked {
    bill.id == id
      and is_passed(bill, checked)
      and any find_pending(_, _) returned found { found == bill }
  }
}

spec fn is_passed(bill: Summary, checked: Findings) -> Bool {
  bill.status == :pending and checked.blocked_by is none
}

// Whether the charges that were read for this bill are allowed, by its tolerance and its quarter's
// statement.
spec fn was_found_allowed(bill: Summary, contract: Contract) -> Bool {
  any Contract.statement(asked, _, quarter) returned settled {
    asked == contract and quarter == bill.quarter and any charges_of(_, id) returned charges {
      id == bill.id and review.is_allowed(settled, charges, bill.tolerance_gb, :current)
    }
  }
}

// Whether an approval was read for each of the contract's quarters before this bill's.
spec fn was_found_next(bill: Summary, contract: Contract) -> Bool {
  any approved_quarters(_, contract_id) returned approved {
    contract_id == bill.contract_id
      and approved.count(each => each.index < bill.quarter.index)
        >= bill.quarter.index - contract.terms.first_quarter.index
  }
}

// ## Deciding

// The check and the decision are one serializable transaction, so no usage can change between them.
// Once it has committed, the database refuses that quarter's usage.
fn approve(accountant: Accountant, edit tx: Tx, id: Id<Bills>) -> Summary {
  bill = find_pending(edit tx, id)
  if check_bill(edit tx, bill).blocked_by is some(refusal) { fail refused(refusal) }
  decide(accountant, edit tx, access.bill_to_approve(accountant, bill.id), :approved)
}

fn refused(refusal: Refusal) -> error.Error {
  match refusal {
    :quarter_not_ended => quarter_not_ended()
    :earlier_quarter_open =>
      error.conflict("an earlier quarter has no approved bill", code: "earlier_quarter_open")
    :usage_not_confirmed =>
      error.conflict("no engineer has confirmed the quarter's usage", code: "usage_not_confirmed")
    :charges_differ => error.conflict("the charges aren't what is owed", code: "charges_differ")
  }
}

// A confirmation gets this too.
pub fn quarter_not_ended() -> error.Error {
  error.conflict("the quarter hasn't ended", code: "quarter_not_ended")
}

// A rejected bill is kept, and makes room for a corrected one.
fn reject(accountant: Accountant, edit tx: Tx, id: Id<Bills>) -> Summary {
  bill = find_pending(edit tx, id)
  decide(
    accountant,
    edit tx,
    access.bills_for_accountant(accountant).where("id = {bill.id}"),
    :rejected,
  )
}

fn find_pending(edit tx: Tx, id: Id<Bills>) -> Summary {
  bill = error.found(tx.find<Summary>(access.bills(), id))
  if bill.status != :pending {
    fail error.conflict("that bill has been decided", code: "already_decided")
  }

  bill
}

// `draw_order` and `saw_amendments` tell the database that this release checked the bill by today's
// order of draws, and under the contract's amendments. It refuses an approval from an older release
// that doesn't say so. A quarter that was approved with no `draw_order` keeps the earlier order.
// Nothing reads either column of a rejected bill.
fn decide(
  accountant: Accountant,
  edit tx: Tx,
  bill: sql.Writable<Bills, sql.Everyone>,
  status: Status,
) -> Summary {
  row.required(tx.execute_one<Summary>("""
    update {bill} set status = {status}, decided_by = {accountant.id}, decided_at = now(),
      draw_order = 'by_price', saw_amendments = true
    returning *
    """))
}

// ## What other modules ask about a contract's bills

pub fn approved_quarters(edit tx: Tx, contract_id: Id<Contracts>) -> List<Quarter> {
  tx.all<Quarter>(
    "select quarter from {access.bills()} where contract_id = {contract_id} and status = 'approved'"
  )
}

data Paid is Row { quarter: Quarter, region: Code }

// The quarters and regions that an approved bill charges for more than 0 GB of shortfall.
pub fn paid_shortfalls(edit tx: Tx, contract_id: Id<Contracts>) -> Set<(Quarter, Code)> {
  rows = tx.all<Paid>("""
    select bill.quarter, charge.region
    from {access.bills()} join {access.charges()} on charge.bill_id = bill.id
    where bill.contract_id = {contract_id} and bill.status = 'approved'
      and charge.kind = 'shortfall' and charge.gigabytes > 0
    """)

  Set.of(rows.map(paid => (paid.quarter, paid.region)))
}

pub fn is_pending_after(edit tx: Tx, contract_id: Id<Contracts>, quarter: Quarter) -> Bool {
  row.required(tx.one<Bool>("""
    select exists (
      select 1 from {access.bills()}
      where contract_id = {contract_id} and quarter > {quarter} and status = 'pending')
    """))
}
