// Engineers confirm that a quarter's usage is complete. The database withdraws a confirmation when
// that usage changes.
import error
import format
import json { Json }
import time
import server/db { Tx }
import server/http
import server/row_ids { Id }
import server/verbs { Verbs }
import ./access { Contracts, Engineer }
import ./bills
import ./contracts
import ./quarter { Quarter }
import ./reports { StatementView }
import ./usage { Unmatched }

pub fn add_routes(edit router: http.Router<Text>) {
  router.change("POST /contracts/:id/quarters/:quarter/confirm", confirm)
}

data Confirmed is Json { statement: format.Flat<StatementView>, unmatched: List<Unmatched> }

// `unmatched` has no text but the regions of usage, which no route deletes.
Confirmed is row_ids.Searchable { skip unmatched }

// The reply is read in the same transaction, so it shows the very usage that was confirmed. An
// approved quarter counts as confirmed already, so nothing is saved for it.
fn confirm(engineer: Engineer, edit tx: Tx, id: Id<Contracts>, quarter: Quarter) -> Confirmed {
  contract = contracts.find_covering(edit tx, id, quarter)
  if bills.approved_quarters(edit tx, id).has(quarter) {
    statement = reports.statement_view(edit tx, contract, quarter)
    return Confirmed { statement: format.Flat(statement), unmatched: [] }
  }

  if not quarter.has_ended(time.date(Clock.now())) { fail bills.quarter_not_ended() }
  if contract.days_entered(edit tx, quarter).has(0) {
    fail error.conflict("a region has no usage entered for that quarter", code: "no_usage")
  }

  tx.execute("""
    insert into {access.confirmations_for_engineer(engineer)} (contract_id, quarter, confirmed_by)
    values ({id}, {quarter}, {engineer.id}) on conflict do nothing
    """)
  Confirmed {
    statement: format.Flat(reports.statement_view(edit tx, contract, quarter)),
    unmatched: usage.unmatched(edit tx, contract.supplier, quarter),
  }
}
