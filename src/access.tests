import fake_net
import server/db { Schema }
import server/test_db
import ./database

with fake_net.Network = test_db.network(),
  Net = fake_net.FakeNet {},
  test_db.TestDb = test_db.new(database.Migrations.steps)

// Adds a contract that owes nothing, and its bill, which the database's own rules would let
// through.
fn add_bill() -> Id<Bills> {
  added = db.transaction(tx => tx.execute_one<Id<Bills>>("""
    with added as (
      insert into contract values (default, 'acme', 'A-1', '2026-Q1', '2026-Q1', 0, 0, 1) returning id),
    confirmed as (insert into confirmation select id, '2026-Q1', 1 from added)
    insert into bill (contract_id, quarter, reference, entered_by)
    select id, '2026-Q1', 'INV-7', 1 from added returning id
    """))
  added else panic("a row was added")
}

fn approve_all(rows: sql.Writable<Bills, sql.Everyone>) {
  db.transaction(tx => tx.execute("update {rows} set status = 'approved', draw_order = 'by_price'"))
}

test "a route can approve only the bill that it names to bill_to_approve" {
  test_db.connect(connection => with db.Pool = db.new_pool(), db.Db = connection {
    (first, _) = (add_bill(), add_bill())
    accountant = Accountant { id: 1 }
    expect approve_all(bills_for_accountant(accountant)) fails error.Error { status: 403, .. }

    approve_all(bill_to_approve(accountant, first))
    expect db.all<Text>("select status from bill order by id") == ["approved", "pending"]
  })
}
