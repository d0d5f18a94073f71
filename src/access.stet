// Who is calling, and which rows they may reach. A statement takes each table from one of these
// functions, and the library adds the owner's condition, so a handler can't forget it.

import error
import json { Json }
import keys
import sql { Row }
import server/auth
import server/db { Tx }
import server/http { SignedIn, Staff }
import server/owned
import server/row_ids
import server/tables
import server/verbs
import ./counts

// ## Callers
// A manager may do all of the archive's work. An admin, who is the library's `Staff`, may also add
// accounts.

// In order of rank, since the library knows a role by its number.
pub type Role = manager | admin
pub Role is Json
pub Role is Row

// The first migration adds this account, which is an admin.
const admin_id: Str = "1"

// An account, and the stored token that it signed in with. ADMIN_TOKEN isn't one of those.
pub type User { account_id: Text, token_hash: [u8; 32]? }

data TokenOwner is Row { id: Int, role: Role }

// The admin's token is a setting. Every other is stored, as its hash.
pub fn sign_in(request: http.SignInRequest, admin_token: keys.Key) -> auth.SignIn<User> {
  proof = auth.verify_key("ADMIN_TOKEN", request.bearer(), admin_token) catch e {
    return auth.key_unavailable(e)
  }

  if proof is not none {
    return auth.by_proof_lookup_with_id(
      proof,
      _ => :found(User { account_id: admin_id, token_hash: none }, Int(Role.admin)),
      user => copy user.account_id,
    )
  }

  auth.by_hash_with_id(request.bearer(), find_user, user => copy user.account_id)
}

fn find_user(hash: [u8; 32]) -> auth.LookupResult<User> {
  owner = Accounts.whole().find_by_token<TokenOwner>("token_hash", hash) else return :unknown
  :found(User { account_id: "{owner.id}", token_hash: hash }, Int(owner.role))
}

// A token may be replaced while its request waits. So each kind of caller who may write is checked
// again in their own transaction, once they have any lock that they need.
fn confirm_token(caller: SignedIn<User>, edit tx: Tx) {
  hash = caller.id.token_hash else return
  account = Accounts.readable(caller.owner())
  if tx.one<Int>("select id from {account} where token_hash = {hash}") is none {
    fail error.new(401, "That token has been replaced.")
  }
}

// ## Accounts

pub type Accounts {}

Accounts is tables.OfMember {
  name = "account"
  member_column = "id"
}

// Admins take turns by locking this, so none can renew a token as another is replacing it.
type Administration {}
Administration is auth.TenantKind { name = "administration" }

// A caller who may change accounts.
pub check Admin { staff: Staff<User> }

pub Admin is verbs.Caller<User> {
  checks = []
  fn admit(take by: Staff<User>, _given: (), edit tx: Tx) -> Admin {
    tx.lock(owned.any_tenant<Administration>("1"))
    confirm_token(http.caller_of_staff(by), edit tx)
    Admin { staff: by }
  }
}

pub fn Admin.accounts(self) -> sql.Writable<Accounts, sql.Everyone> {
  Accounts.whole().for_staff(@staff)
}

pub type SavedFilters {}

SavedFilters is tables.OfMember {
  name = "saved_filter"
  member_column = "account_id"
}

pub SavedFilters is row_ids.Table {
  Key = Int
  fn column() -> row_ids.Column { SavedFilters.whole().ids_in("id") }
}

pub fn own_filters(caller: SignedIn<User>) -> sql.Rows<SavedFilters> {
  SavedFilters.readable(caller.owner())
}

// A caller who may change their own filters.
pub check Manager { owner: auth.Owner }

pub Manager is verbs.Caller<User> {
  checks = []
  fn admit(take by: SignedIn<User>, _given: (), edit tx: Tx) -> Manager {
    confirm_token(by, edit tx)
    Manager { owner: by.owner() }
  }
}

pub fn Manager.filters(self) -> sql.Writable<SavedFilters> { SavedFilters.writable(@owner) }

// ## The archive
// All managers share these tables.

pub type AllSeries {}
AllSeries is tables.Shared { name = "series" }

pub AllSeries is row_ids.Table {
  Key = Int
  fn column() -> row_ids.Column { AllSeries.whole().ids_in("id") }
}

pub fn series() -> sql.Writable<AllSeries, sql.Everyone> { AllSeries.rows() }

pub type Schedules {}
Schedules is tables.Shared { name = "schedule" }

pub fn schedules() -> sql.Rows<Schedules> { Schedules.rows().read_only() }

pub type Files {}
Files is tables.Shared { name = "file" }

pub Files is row_ids.Table {
  Key = Int
  fn column() -> row_ids.Column { Files.whole().ids_in("id") }
}

pub fn files() -> sql.Rows<Files> { Files.rows().read_only() }

pub type Holds {}
Holds is tables.Shared { name = "hold" }

pub Holds is row_ids.Table {
  Key = Int
  fn column() -> row_ids.Column { Holds.whole().ids_in("id") }
}

pub fn holds() -> sql.Rows<Holds> { Holds.rows().read_only() }

pub type LiftedHolds {}
LiftedHolds is tables.Shared { name = "lifted_hold" }

pub fn lifted_holds() -> sql.Rows<LiftedHolds> { LiftedHolds.rows().read_only() }

pub type Register {}
Register is tables.Shared { name = "outcome" }

pub fn register() -> sql.Rows<Register> { Register.rows().read_only() }

// ## Changing what's counted
// Schedules, files and holds can only be written through a Change, and only an Editor can make one.

// The archive is the only tenant. It owns no table, and is just something to lock.
type Archive {}
Archive is auth.TenantKind { name = "archive" }

// A caller whose transaction has the archive to itself, on every copy of the server. What its
// handler reads is still true when it commits. Readers don't wait for it.
pub check Editor { pub readonly account_id: Int }

// An Editor isn't a `verbs.Caller`, so a route that takes one has to be added by `turns.change`.
pub fn admit_editor(caller: SignedIn<User>, edit tx: Tx) -> Editor {
  account_id = caller.id.account_id.to_int() else panic("an account's id is a number")
  editor = take_turn(edit tx, account_id)
  confirm_token(caller, edit tx)
  editor
}

pub fn take_turn(edit tx: Tx, account_id: Int) -> Editor {
  claim if succeeds {
    any owned.any_tenant<Archive>(id) returned archive {
      id == "1" and Tx.lock<Archive>(_, archive) returned _
    }
  }

  tx.lock(owned.any_tenant<Archive>("1"))
  Editor { account_id }
}

pub fn Editor.register(self) -> sql.Writable<Register, sql.Everyone> { Register.rows() }
pub fn Editor.lifted_holds(self) -> sql.Writable<LiftedHolds, sql.Everyone> { LiftedHolds.rows() }

// It has forgotten the stored counts of these series, and reaches only their rows. So no write can
// leave a count out of date.
pub check Change { pub readonly series_ids: List<Int> }

pub fn Editor.change(self, edit tx: Tx, series_ids: [Int]) -> Change {
  claim every id: Int { result.series_ids.has(id) == series_ids.has(id) }
  claim every id in result.series_ids { counts.forget(series_id: id) returned _ }

  ids = Set.of(series_ids).keys()
  for id in ids { counts.forget(edit tx, id) }
  Change { series_ids: ids }
}

pub fn Change.schedules(self) -> sql.Writable<Schedules, sql.Everyone> {
  Schedules.rows().restrict_to("series_id = any({@series_ids})")
}

pub fn Change.files(self) -> sql.Writable<Files, sql.Everyone> {
  Files.rows().restrict_to("series_id = any({@series_ids})")
}

pub fn Change.holds(self) -> sql.Writable<Holds, sql.Everyone> {
  Holds.rows().restrict_to("""
    coalesce(hold.series_id, (select file.series_id from {files()} where file.id = hold.file_id))
      = any({@series_ids})
    """)
}
