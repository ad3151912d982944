// Accountants enter contracts, each with a commitment for one or more regions.
import error
import format
import json { Json }
import sql { Row }
import server/db { Page, Tx }
import server/http { Created, SignedIn }
import server/owned
import server/row
import server/row_ids { Id }
import server/verbs { Verbs }
import ./access { Accountant, Amendments, Contracts }
import ./quarter { Quarter }
import ./statement { History, Statement }
import ./terms { Amendment, Commitment, MakeupQuarters, Percent, Terms }
import ./units { Code, Gigabytes, Label }

pub fn add_routes(edit router: http.Router<Text>) {
  router.change("POST /contracts", add_contract)
  router.read("GET /contracts", list_contracts)
  router.query("GET /contracts/:id", show_contract)
  router.change("DELETE /contracts/:id", delete_contract)
}

// A contract without its commitments and amendments.
pub data Summary is Json, Row {
  id: Id<Contracts>,
  supplier: Code,
  reference: Label,
  first_quarter: Quarter,
  last_quarter: Quarter,
  makeup_quarters: MakeupQuarters,
  shift_percent: Percent,
}

pub data SavedAmendment is Json {
  id: Id<Amendments>,
  reference: Label,
  amendment: format.Flat<Amendment>,
}

// `summary` and `commitments` are as first entered. Ask `terms` what applies in a quarter.
pub data Contract is Json {
  summary: format.Flat<Summary>,
  commitments: List<Commitment>,
  amendments: List<SavedAmendment>,
}

pub fn find(edit tx: Tx, id: Id<Contracts>) -> Contract {
  summary = error.found(tx.find<Summary>(access.contracts(), id))
  commitments = tx.all<Commitment>(
    "select * from {access.commitments()} where contract_id = {id} order by position"
  )

  Contract { summary: format.Flat(summary), commitments, amendments: amendments_of(edit tx, id) }
}

data AmendmentRow is Row {
  id: Id<Amendments>,
  reference: Label,
  from_quarter: Quarter,
  commitments: json.AsText<List<Commitment>>?,
  makeup_quarters: MakeupQuarters?,
  shift_percent: Percent?,
  last_quarter: Quarter?,
}

fn amendments_of(edit tx: Tx, id: Id<Contracts>) -> List<SavedAmendment> {
  rows =
    tx.all<AmendmentRow>("select * from {access.amendments()} where contract_id = {id} order by id")
  rows.map(saved => SavedAmendment {
    id: saved.id,
    reference: saved.reference,
    amendment: format.Flat(Amendment {
      from_quarter: saved.from_quarter,
      commitments: saved.commitments?.value,
      makeup_quarters: saved.makeup_quarters,
      shift_percent: saved.shift_percent,
      last_quarter: saved.last_quarter,
    }),
  })
}

// Every contract, with its present end as its `last_quarter`.
fn summaries() -> sql.Rows<Summary> {
  """
    select id, supplier, reference, first_quarter, makeup_quarters, shift_percent, coalesce((
      select amendment.last_quarter from {access.amendments()}
      where amendment.contract_id = contract.id and amendment.last_quarter is not null
      order by amendment.id desc limit 1), contract.last_quarter) as last_quarter
    from {access.contracts()}
    """
}

pub fn find_covering(edit tx: Tx, id: Id<Contracts>, quarter: Quarter) -> Contract {
  contract = find(edit tx, id)
  if not contract.covers(quarter) { fail error.not_found("the contract has no such quarter") }
  contract
}

pub fn running_in(edit tx: Tx, quarter: Quarter, supplier: Code?) -> List<Id<Contracts>> {
  var rows = summaries().where("{quarter} between first_quarter and last_quarter")
  if supplier is some(code) { rows = rows.where("supplier = {code}") }
  tx.all<Id<Contracts>>("select id from {rows} order by id")
}

pub fn Contract.covers(self, quarter: Quarter) -> Bool { @terms().covers(quarter) }

pub fn Contract.terms(self) -> Terms {
  summary = @summary.value
  Terms {
    first_quarter: summary.first_quarter,
    last_quarter: summary.last_quarter,
    makeup_quarters: summary.makeup_quarters,
    shift_percent: summary.shift_percent,
    commitments: @commitments,
    amendments: @amendments.map(saved => saved.amendment.value),
  }
}

fn quarters_approved_as_listed(edit tx: Tx, id: Id<Contracts>) -> List<Quarter> {
  tx.all<Quarter>("""
    select quarter from {access.bills()}
    where contract_id = {id} and status = 'approved' and draw_order is null
    """)
}

data QuarterTotal is Row { quarter: Quarter, region: Code, gigabytes: Gigabytes }

pub fn Contract.statement(self, edit tx: Tx, quarter: Quarter) -> Statement {
  require @covers(quarter)

  // What's proved of `for_quarter` holds here, for this contract's terms.
  claim if succeeds {
    any statement.for_quarter(given, history, asked) returned settled {
      asked == quarter
        and settled == result
        and given == @terms()
        and any quarters_approved_as_listed(_, id) returned listed {
          id == @summary.value.id and history.approved_as_listed == listed
        }
    }
  }

  regions = @terms().regions()
  rows = tx.all<QuarterTotal>("""
    select quarter, region, sum(gigabytes) as gigabytes from {access.usage()}
    where supplier = {@summary.value.supplier} and region = any({regions})
      and quarter between {@summary.value.first_quarter} and {quarter}
    group by quarter, region
    """)

  totals = Map.of(rows, total => ((total.quarter, total.region), total.gigabytes))
  approved_as_listed = quarters_approved_as_listed(edit tx, @summary.value.id)
  statement.for_quarter(@terms(), History { totals, approved_as_listed }, quarter)
}

data DayCount is Row { region: Code, days: Int }

// How many of the quarter's days have an entry, for each of its commitments in turn.
pub fn Contract.days_entered(self, edit tx: Tx, quarter: Quarter) -> List<Int> {
  regions = @terms().commitments_in(quarter).map(commitment => commitment.region)
  rows = tx.all<DayCount>("""
    select region, count(*) as days from {access.usage()}
    where supplier = {@summary.value.supplier} and region = any({regions})
      and day between {quarter.first_day()} and {quarter.last_day()}
    group by region
    """)

  regions.map(region => rows.first_where(count => count.region == region)?.days else 0)
}

// A quarter that was approved before there were confirmations counts as confirmed.
pub fn is_confirmed(edit tx: Tx, id: Id<Contracts>, quarter: Quarter) -> Bool {
  row.required(tx.one<Bool>("""
    select exists (
      select 1 from {access.confirmations()} where contract_id = {id} and quarter = {quarter}
    ) or exists (
      select 1 from {access.bills()}
      where contract_id = {id} and quarter = {quarter} and status = 'approved')
    """))
}

data NewContract is Json {
  supplier: Code,
  reference: Label,
  first_quarter: Quarter,
  last_quarter: Quarter,
  makeup_quarters: MakeupQuarters = 0,
  shift_percent: Percent = 0,
  commitments: List<Commitment>,
}

pub fn check_length(first: Quarter, last: Quarter) {
  quarters = last.index - first.index + 1
  error.check(quarters >= 1, "last_quarter is before first_quarter")
  error.check(
    quarters <= terms.max_quarters,
    "a contract runs for at most {terms.max_quarters} quarters",
  )
}

pub fn check_commitments(commitments: [Commitment]) {
  error.check(
    1 <= commitments.size <= terms.max_regions,
    "a contract has 1 to {terms.max_regions} commitments",
  )

  regions = Set.of(commitments.map(commitment => commitment.region))
  error.check(regions.size == commitments.size, "a region is listed twice")
}

data CommitmentRow is Row { contract_id: Id<Contracts>, position: Int, commitment: Commitment }
data Added is Json, Row { id: Id<Contracts> }

// The database refuses a commitment that overlaps another contract's, with 409.
fn add_contract(accountant: Accountant, edit tx: Tx, new: NewContract) -> Created<Added> {
  check_length(new.first_quarter, new.last_quarter)
  check_commitments(new.commitments)
  added = row.required(tx.execute_one<Added>("""
    insert into {access.contracts_for_accountant(accountant)}
      (supplier, reference, first_quarter, last_quarter, makeup_quarters, shift_percent, entered_by)
    values ({new.supplier}, {new.reference}, {new.first_quarter}, {new.last_quarter},
      {new.makeup_quarters}, {new.shift_percent}, {accountant.id})
    returning id
    """))

  rows = List.filled_by(new.commitments.size, position => {
    CommitmentRow { contract_id: added.id, position, commitment: new.commitments[position] }
  })

  _ = tx.insert_all(access.commitments_for_accountant(accountant), rows)
  Created(added)
}

fn list_contracts(_: SignedIn<Text>, paging: owned.Wanted<100>) -> Page<Summary> {
  db.page<Summary>(summaries(), "id", paging.page())
}

fn show_contract(_: SignedIn<Text>, edit tx: Tx, id: Id<Contracts>) -> Contract {
  var shown = find(edit tx, id)
  shown.summary.value.last_quarter = shown.terms().end()
  shown
}

// This deletes its amendments and bills too, so the database refuses it once a bill is approved.
fn delete_contract(accountant: Accountant, edit tx: Tx, id: Id<Contracts>) {
  tx.must_change("delete from {access.contracts_for_accountant(accountant)} where id = {id}")
}
