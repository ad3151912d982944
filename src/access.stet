// Who is calling, and which tables they may change. Everyone who is signed in works for the one
// network and may read its records, but a statement can only write a table that it got from here.

import error
import json { Json }
import keys
import sql { Row }
import server/auth
import server/http { SignedIn, Staff }
import server/row_ids { Id }
import server/tables
import server/verbs

// ## Callers

// The library knows a role by its number, and treats the last as staff. No role includes another.
pub type Role = engineer | accountant | admin
pub Role is Json
pub Role is Row

// The first migration adds this account, which is the admin.
const admin_id: Str = "1"

data TokenOwner is Row { id: Int, role: Role }

// The first admin's token is a setting. Every other is stored, as its hash.
pub fn sign_in(request: http.SignInRequest, admin_token: keys.Key) -> auth.SignIn<Text> {
  proof = auth.verify_key("ADMIN_TOKEN", request.bearer(), admin_token) catch e {
    return auth.key_unavailable(e)
  }

  if proof is not none {
    return auth.by_proof_lookup(proof, _ => :found(copy admin_id, Int(Role.admin)))
  }

  auth.by_hash(request.bearer(), hash => {
    owner = Accounts.whole().find_by_token<TokenOwner>("token_hash", hash) else return :unknown
    :found("{owner.id}", Int(owner.role))
  })
}

pub check Engineer { pub id: Int }

pub Engineer is verbs.Caller<Text> {
  checks = ["engineer"]
  fn admit(take by: SignedIn<Text>, _given: (), edit _tx: verbs.NoDatabase) -> Engineer {
    Engineer { id: account_with_role(by, :engineer) }
  }
}

pub check Accountant { pub id: Int }

pub Accountant is verbs.Caller<Text> {
  checks = ["accountant"]
  fn admit(take by: SignedIn<Text>, _given: (), edit _tx: verbs.NoDatabase) -> Accountant {
    Accountant { id: account_with_role(by, :accountant) }
  }
}

fn account_with_role(caller: SignedIn<Text>, role: Role) -> Int {
  if caller.role != Int(role) { fail error.forbidden("your role may not do that") }
  caller.id.to_int() else panic("sign_in gives every caller their account's number")
}

// ## Tables

pub type Accounts {}

Accounts is tables.OfMember {
  name = "account"
  member_column = "id"
}

pub fn accounts_for_admin(admin: Staff<Text>) -> sql.Writable<Accounts, sql.Everyone> {
  Accounts.whole().for_staff(admin)
}

pub type Usage {}
Usage is tables.Shared { name = "usage" }

pub fn usage() -> sql.Rows<Usage> { Usage.rows().read_only() }

pub fn usage_for_engineer(_: Engineer) -> sql.Writable<Usage, sql.Everyone> { Usage.rows() }

pub type Contracts {}
Contracts is tables.Shared { name = "contract" }

pub Contracts is row_ids.Table {
  Key = Int
  fn column() -> row_ids.Column { Contracts.whole().ids_in("id") }
}

pub fn contracts() -> sql.Rows<Contracts> { Contracts.rows().read_only() }

pub fn contracts_for_accountant(_: Accountant) -> sql.Writable<Contracts, sql.Everyone> {
  Contracts.rows()
}

pub type Commitments {}
Commitments is tables.Shared { name = "commitment" }

pub fn commitments() -> sql.Rows<Commitments> { Commitments.rows().read_only() }

pub fn commitments_for_accountant(_: Accountant) -> sql.Writable<Commitments, sql.Everyone> {
  Commitments.rows()
}

pub type Amendments {}
Amendments is tables.Shared { name = "amendment" }

pub Amendments is row_ids.Table {
  Key = Int
  fn column() -> row_ids.Column { Amendments.whole().ids_in("id") }
}

pub fn amendments() -> sql.Rows<Amendments> { Amendments.rows().read_only() }

pub fn amendments_for_accountant(_: Accountant) -> sql.Writable<Amendments, sql.Everyone> {
  Amendments.rows()
}

// The database works these out from the commitments and the amendments.
pub type Spans {}
Spans is tables.Shared { name = "commitment_span" }

pub fn spans() -> sql.Rows<Spans> { Spans.rows().read_only() }

pub type Confirmations {}
Confirmations is tables.Shared { name = "confirmation" }

pub fn confirmations() -> sql.Rows<Confirmations> { Confirmations.rows().read_only() }

pub fn confirmations_for_engineer(_: Engineer) -> sql.Writable<Confirmations, sql.Everyone> {
  Confirmations.rows()
}

pub type Bills {}
Bills is tables.Shared { name = "bill" }

pub Bills is row_ids.Table {
  Key = Int
  fn column() -> row_ids.Column { Bills.whole().ids_in("id") }
}

pub fn bills() -> sql.Rows<Bills> { Bills.rows().read_only() }

pub fn bills_for_accountant(_: Accountant) -> sql.Writable<Bills, sql.Everyone> {
  Bills.rows().restrict_to("status <> 'approved'")
}

// This is the only way to approve a bill. A claim in main.stet says when it may be called.
pub fn bill_to_approve(_: Accountant, id: Id<Bills>) -> sql.Writable<Bills, sql.Everyone> {
  Bills.rows().where("id = {id}")
}

pub type Charges {}
Charges is tables.Shared { name = "charge" }

pub fn charges() -> sql.Rows<Charges> { Charges.rows().read_only() }

pub fn charges_for_accountant(_: Accountant) -> sql.Writable<Charges, sql.Everyone> {
  Charges.rows()
}
