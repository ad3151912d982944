// Accountants enter contracts, each with a commitment for one or more regions.
import error
import format
import json { Json }
import sql { Row }
import server/db { Page, Tx }
import server/http { Created, SignedIn }
import server/owned
import server/row
import server/row_ids { Id }
import server/verbs { Verbs }
import ./access { Accountant, Amendments, Contracts }
import ./quarter { Quarter }
import ./statement { History, Statement }
import ./terms { Amendment, Commitment, MakeupQuarters, Percent, Terms }
import ./units { Code, Gigabytes, Label }

pub fn add_routes(edit router: http.Router<Text>) {
  router.change("POST /contracts", add_contract)
  router.read("GET /contracts", list_contracts)
  router.query("GET /contracts/:id", show_contract)
  router.change("DELETE /contracts/:id", delete_contract)
}

// ## Reading a contract

// Ask `terms` what applies in a quarter, and when the contract ends. `labels` has an item for each
// of its amendments, in the same order.
pub data Contract {
  id: Id<Contracts>,
  supplier: Code,
  reference: Label,
  terms: Terms,
  labels: List<AmendmentLabel>,
} where labels.size == terms.amendments.size

pub data AmendmentLabel { id: Id<Amendments>, reference: Label }

// A contract as it was first entered, without its commitments.
data ContractRow is Row {
  id: Id<Contracts>,
  supplier: Code,
  reference: Label,
  first_quarter: Quarter,
  last_quarter: Quarter,
  makeup_quarters: MakeupQuarters,
  shift_percent: Percent,
}

data AmendmentRow is Row {
  id: Id<Amendments>,
  reference: Label,
  from_quarter: Quarter,
  commitments: json.AsText<List<Commitment>>?,
  makeup_quarters: MakeupQuarters?,
  shift_percent: Percent?,
  last_quarter: Quarter?,
}

fn AmendmentRow.amendment(self) -> Amendment {
  Amendment {
    from_quarter: @from_quarter,
    commitments: @commitments?.value,
    makeup_quarters: @makeup_quarters,
    shift_percent: @shift_percent,
    last_quarter: @last_quarter,
  }
}

pub fn find(edit tx: Tx, id: Id<Contracts>) -> Contract {
  entered = error.found(tx.find<ContractRow>(access.contracts(), id))
  commitments = tx.all<Commitment>(
    "select * from {access.commitments()} where contract_id = {id} order by position"
  )
  amendments =
    tx.all<AmendmentRow>("select * from {access.amendments()} where contract_id = {id} order by id")

  Contract {
    id,
    supplier: entered.supplier,
    reference: entered.reference,
    terms: Terms {
      first_quarter: entered.first_quarter,
      last_quarter: entered.last_quarter,
      makeup_quarters: entered.makeup_quarters,
      shift_percent: entered.shift_percent,
      commitments,
      amendments: amendments.map(saved => saved.amendment()),
    },
    labels: amendments.map(saved => AmendmentLabel { id: saved.id, reference: saved.reference }),
  }
}

pub fn find_covering(edit tx: Tx, id: Id<Contracts>, quarter: Quarter) -> Contract {
  contract = find(edit tx, id)
  if not contract.terms.covers(quarter) { fail error.not_found("the contract has no such quarter") }
  contract
}

pub fn supplier_of(edit tx: Tx, id: Id<Contracts>) -> Code {
  error.found(tx.find<ContractRow>(access.contracts(), id)).supplier
}

pub fn running_in(edit tx: Tx, quarter: Quarter, supplier: Code?) -> List<Id<Contracts>> {
  var rows = summaries().where("{quarter} between first_quarter and last_quarter")
  if supplier is some(code) { rows = rows.where("supplier = {code}") }
  tx.all<Id<Contracts>>("select id from {rows} order by id")
}

// ## A contract's quarters

data QuarterTotal is Row { quarter: Quarter, region: Code, gigabytes: Gigabytes }

pub fn Contract.statement(self, edit tx: Tx, quarter: Quarter) -> Statement {
  require @terms.covers(quarter)

  // What's proved of `for_quarter` holds here, for this contract's terms.
  claim if succeeds {
    any statement.for_quarter(given, history, asked) returned settled {
      asked == quarter
        and settled == result
        and given == @terms
        and any quarters_approved_as_listed(_, id) returned listed {
          id == @id and history.approved_as_listed == listed
        }
    }
  }

  regions = @terms.regions()
  rows = tx.all<QuarterTotal>("""
    select quarter, region, sum(gigabytes) as gigabytes from {access.usage()}
    where supplier = {@supplier} and region = any({regions})
      and quarter between {@terms.first_quarter} and {quarter}
    group by quarter, region
    """)

  totals = Map.of(rows, total => ((total.quarter, total.region), total.gigabytes))
  approved_as_listed = quarters_approved_as_listed(edit tx, @id)
  statement.for_quarter(@terms, History { totals, approved_as_listed }, quarter)
}

fn quarters_approved_as_listed(edit tx: Tx, id: Id<Contracts>) -> List<Quarter> {
  tx.all<Quarter>("""
    select quarter from {access.bills()}
    where contract_id = {id} and status = 'approved' and draw_order is null
    """)
}

data DayCount is Row { region: Code, days: Int }

// How many of the quarter's days have an entry, for each of its commitments in turn.
pub fn Contract.days_entered(self, edit tx: Tx, quarter: Quarter) -> List<Int> {
  regions = @terms.commitments_in(quarter).map(commitment => commitment.region)
  rows = tx.all<DayCount>("""
    select region, count(*) as days from {access.usage()}
    where supplier = {@supplier} and region = any({regions})
      and day between {quarter.first_day()} and {quarter.last_day()}
    group by region
    """)

  regions.map(region => rows.first_where(count => count.region == region)?.days else 0)
}

// A quarter that was approved before there were confirmations counts as confirmed.
pub fn is_confirmed(edit tx: Tx, id: Id<Contracts>, quarter: Quarter) -> Bool {
  row.required(tx.one<Bool>("""
    select exists (
      select 1 from {access.confirmations()} where contract_id = {id} and quarter = {quarter}
    ) or exists (
      select 1 from {access.bills()}
      where contract_id = {id} and quarter = {quarter} and status = 'approved')
    """))
}

// ## Adding and deleting

data NewContract is Json {
  supplier: Code,
  reference: Label,
  first_quarter: Quarter,
  last_quarter: Quarter,
  makeup_quarters: MakeupQuarters = 0,
  shift_percent: Percent = 0,
  commitments: List<Commitment>,
}

pub fn check_length(first: Quarter, last: Quarter) {
  quarters = last.index - first.index + 1
  error.check(quarters >= 1, "last_quarter is before first_quarter")
  error.check(
    quarters <= terms.max_quarters,
    "a contract runs for at most {terms.max_quarters} quarters",
  )
}

pub fn check_commitments(commitments: [Commitment]) {
  error.check(
    1 <= commitments.size <= terms.max_regions,
    "a contract has 1 to {terms.max_regions} commitments",
  )

  regions = Set.of(commitments.map(commitment => commitment.region))
  error.check(regions.size == commitments.size, "a region is listed twice")
}

data CommitmentRow is Row { contract_id: Id<Contracts>, position: Int, commitment: Commitment }

data Added is Json, Row { id: Id<Contracts> }

// The database refuses a commitment that overlaps another contract's, with 409.
fn add_contract(accountant: Accountant, edit tx: Tx, new: NewContract) -> Created<Added> {
  check_length(new.first_quarter, new.last_quarter)
  check_commitments(new.commitments)
  added = row.required(tx.execute_one<Added>("""
    insert into {access.contracts_for_accountant(accountant)}
      (supplier, reference, first_quarter, last_quarter, makeup_quarters, shift_percent, entered_by)
    values ({new.supplier}, {new.reference}, {new.first_quarter}, {new.last_quarter},
      {new.makeup_quarters}, {new.shift_percent}, {accountant.id})
    returning id
    """))

  rows = List.filled_by(new.commitments.size, position => {
    CommitmentRow { contract_id: added.id, position, commitment: new.commitments[position] }
  })

  _ = tx.insert_all(access.commitments_for_accountant(accountant), rows)
  Created(added)
}

// This deletes its amendments and bills too, so the database refuses it once a bill is approved.
fn delete_contract(accountant: Accountant, edit tx: Tx, id: Id<Contracts>) {
  tx.must_change("delete from {access.contracts_for_accountant(accountant)} where id = {id}")
}

// ## Showing contracts

// How a contract is listed. Its `last_quarter` is the present end, under all amendments, and the
// rest is as first entered.
data Summary is Json, Row {
  id: Id<Contracts>,
  supplier: Code,
  reference: Label,
  first_quarter: Quarter,
  last_quarter: Quarter,
  makeup_quarters: MakeupQuarters,
  shift_percent: Percent,
}

fn summaries() -> sql.Rows<Summary> {
  """
    select id, supplier, reference, first_quarter, makeup_quarters, shift_percent, coalesce((
      select amendment.last_quarter from {access.amendments()}
      where amendment.contract_id = contract.id and amendment.last_quarter is not null
      order by amendment.id desc limit 1), contract.last_quarter) as last_quarter
    from {access.contracts()}
    """
}

fn list_contracts(_: SignedIn<Text>, paging: owned.Wanted<100>) -> Page<Summary> {
  db.page<Summary>(summaries(), "id", paging.page())
}

data ShownAmendment { id: Id<Amendments>, reference: Label, amendment: format.Flat<Amendment> }

// `commitments` are as first entered.
data ShownContract is Json {
  summary: format.Flat<Summary>,
  commitments: List<Commitment>,
  amendments: List<ShownAmendment>,
}

fn show_contract(_: SignedIn<Text>, edit tx: Tx, id: Id<Contracts>) -> ShownContract {
  contract = find(edit tx, id)
  ShownContract {
    summary: format.Flat(Summary {
      id,
      supplier: contract.supplier,
      reference: contract.reference,
      first_quarter: contract.terms.first_quarter,
      last_quarter: contract.terms.end(),
      makeup_quarters: contract.terms.makeup_quarters,
      shift_percent: contract.terms.shift_percent,
    }),
    commitments: contract.terms.commitments,
    amendments: List.filled_by(contract.labels.size, at => ShownAmendment {
      id: contract.labels[at].id,
      reference: contract.labels[at].reference,
      amendment: format.Flat(contract.terms.amendments[at]),
    }),
  }
}
