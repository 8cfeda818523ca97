// Who is calling, and which tables they may write. Everyone who's signed in may read the station's
// data, but a statement can only write a table by showing the role that enters it.

import error
import json { Json }
import keys
import sql { Row }
import server/auth
import server/http { SignedIn, Staff }
import server/row_ids
import server/tables
import server/verbs

// ## Callers

// The library knows a role by its number, and takes the highest for its Staff.
pub type Role = operator | scheduler | admin
pub Role is Json
pub Role is Row

// The first migration adds this account.
const admin_id: Str = "1"

data TokenOwner is Row { id: Int, role: Role }

// The admin's token is a setting. Every other is stored, as its hash.
pub fn sign_in(request: http.SignInRequest, admin_token: keys.Key) -> auth.SignIn<Text> {
  proof = auth.verify_key("ADMIN_TOKEN", request.bearer(), admin_token) catch e {
    return auth.key_unavailable(e)
  }

  if proof is not none {
    return auth.by_proof_lookup(proof, _ => :found(copy admin_id, Int(Role.admin)))
  }

  auth.by_hash(request.bearer(), hash => {
    owner = Accounts.whole().find_by_token<TokenOwner>("token_hash", hash) else return :unknown
    :found("{owner.id}", Int(owner.role))
  })
}

pub check Operator {}

pub Operator is verbs.Caller<Text> {
  checks = ["operator"]
  fn admit(take by: SignedIn<Text>, _given: (), edit _tx: verbs.NoDatabase) -> Operator {
    if by.role != Int(Role.operator) { fail error.forbidden("Only an operator may do that.") }
    Operator {}
  }
}

pub check Scheduler {}

pub Scheduler is verbs.Caller<Text> {
  checks = ["scheduler"]
  fn admit(take by: SignedIn<Text>, _given: (), edit _tx: verbs.NoDatabase) -> Scheduler {
    if by.role != Int(Role.scheduler) { fail error.forbidden("Only a scheduler may do that.") }
    Scheduler {}
  }
}

// ## Tables

pub type Accounts {}
Accounts is tables.Shared { name = "account" }

pub fn accounts_for_staff(_: Staff<Text>) -> sql.Writable<Accounts, sql.Everyone> {
  Accounts.rows()
}

pub type HeatContents {}
HeatContents is tables.Shared { name = "heat_content" }

pub fn heat_contents() -> sql.Rows<HeatContents> { HeatContents.rows().read_only() }

pub fn heat_contents_for(_: Scheduler) -> sql.Writable<HeatContents, sql.Everyone> {
  HeatContents.rows()
}

pub type Contracts {}
Contracts is tables.Shared { name = "contract" }

pub fn contracts() -> sql.Rows<Contracts> { Contracts.rows().read_only() }

pub fn contracts_for(_: Scheduler) -> sql.Writable<Contracts, sql.Everyone> { Contracts.rows() }

pub type TermsEntries {}
TermsEntries is tables.Shared { name = "terms" }

pub fn terms() -> sql.Rows<TermsEntries> { TermsEntries.rows().read_only() }

pub fn terms_for(_: Scheduler) -> sql.Writable<TermsEntries, sql.Everyone> { TermsEntries.rows() }

pub type Plans {}
Plans is tables.Shared { name = "plan" }

pub fn plans() -> sql.Rows<Plans> { Plans.rows().read_only() }

pub fn plans_for(_: Operator) -> sql.Writable<Plans, sql.Everyone> { Plans.rows() }

pub type Readings {}
Readings is tables.Shared { name = "reading" }

pub fn readings() -> sql.Rows<Readings> { Readings.rows().read_only() }

pub fn readings_for(_: Operator) -> sql.Writable<Readings, sql.Everyone> { Readings.rows() }

pub type Orders {}
Orders is tables.Shared { name = "gas_order" }

pub Orders is row_ids.Table {
  Key = Int
  fn column() -> row_ids.Column { Orders.whole().ids_in("id") }
}

pub fn orders() -> sql.Rows<Orders> { Orders.rows().read_only() }

pub fn orders_for(_: Scheduler) -> sql.Writable<Orders, sql.Everyone> { Orders.rows() }

pub type Settlements {}
Settlements is tables.Shared { name = "settlement" }

pub fn settlements() -> sql.Rows<Settlements> { Settlements.rows().read_only() }

pub fn settlements_for(_: Scheduler) -> sql.Writable<Settlements, sql.Everyone> {
  Settlements.rows()
}

pub type StorageAdjustments {}
StorageAdjustments is tables.Shared { name = "storage_adjustment" }

pub fn storage_adjustments() -> sql.Rows<StorageAdjustments> {
  StorageAdjustments.rows().read_only()
}

pub fn storage_adjustments_for(_: Scheduler) -> sql.Writable<StorageAdjustments, sql.Everyone> {
  StorageAdjustments.rows()
}

pub type Storage {}
Storage is tables.Shared { name = "storage" }

pub fn storage() -> sql.Rows<Storage> { Storage.rows().read_only() }

pub fn storage_for(_: Scheduler) -> sql.Writable<Storage, sql.Everyone> { Storage.rows() }
