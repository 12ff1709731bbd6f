// Who is calling, and which rows they may reach. A statement takes each table from one of these
// functions, so a handler can't forget whose rows it's dealing with. Letting in a caller who writes
// also holds their token, and applies the rule in query.stet.

import error
import json { Json }
import keys
import sql { Row }
import server/auth
import server/db { Tx }
import server/http { MaybeStaff, SignedIn, Staff }
import server/row
import server/row_ids { Id }
import server/tables
import server/verbs
import ./measures { Interval }
import ./query

// ## Callers
// A handler's first parameter says who may call it.

// In order of rank, since the library knows a role by its number. The admin is a curator who also
// manages the accounts.
pub type Role = researcher | curator | admin
pub Role is Json
pub Role is Row

// Whose token a request came with. The admin's is a setting, so it has no stored hash.
pub type Login { account_id: Int, token_hash: [u8; 32]? }

// A researcher who is making a request. Curators aren't let in, so nobody can decide their own.
pub check Researcher { pub id: Int, owner: auth.Owner }

pub Researcher is verbs.Caller<Login> {
  checks = ["researcher", "token held"]
  fn admit(take by: SignedIn<Login>, sent: query.OfWrite, edit tx: Tx) -> Researcher {
    if by.role != Int(Role.researcher) { fail error.forbidden("only researchers request samples") }
    admit_write(edit tx, by.id, sent)
    Researcher { id: by.id.account_id, owner: by.owner() }
  }
}

// main gives the library `curator` as the least role of its staff. This one can only read.
pub type Curator = Staff<Login>

// A curator who is making a change.
pub check ActingCurator { pub curator: Curator }

pub ActingCurator is verbs.Caller<Login> {
  checks = ["token held"]
  fn admit(take by: Curator, sent: query.OfWrite, edit tx: Tx) -> ActingCurator {
    admit_write(edit tx, by.id, sent)
    ActingCurator { curator: by }
  }
}

pub fn account_id(acting: ActingCurator) -> Int { acting.curator.id.account_id }

// Each caller that may write is let in by this. It holds their token, and then refuses a stray
// query.
//
// A write may wait a long time after it's signed in. So this checks its token again, and keeps that
// from being replaced until the write has ended. That takes two locks. The advisory one, on the
// account's id, has a fair queue. The row's notices a replacement that's newer than the
// transaction.
fn admit_write(edit tx: Tx, login: Login, sent: query.OfWrite) {
  refusal = sent.refusal()
  if login.token_hash is none and refusal is none { return }  // There's nothing to hold or refuse.

  is_read_only = tx.one<Bool>("""
    select current_setting('transaction_read_only')::boolean
    from pg_advisory_xact_lock_shared({login.account_id})
    """)

  // Before it refuses a body as too large, the library admits its sender in a read-only
  // transaction. That can't lock a row, and needn't, since it can't save anything. Nor may it
  // refuse the query, since the 413 has to come first.
  if is_read_only == true { return }

  if login.token_hash is some(hash) {
    held = tx.one<Int>("select id from {Accounts.rows()} where token_hash = {hash} for share")
    if held is none { fail error.new(401, "the token has been replaced") }
  }

  if refusal is some(e) { fail e }
}

// Waits for the writes that hold an account's token, and keeps later ones waiting until the commit.
pub fn wait_for_token(_: Admin, edit tx: Tx, id: Int) {
  _ = tx.one<Text>("select pg_advisory_xact_lock({id})::text")
}

pub check Admin {}

pub Admin is verbs.Caller<Login> {
  checks = ["admin"]
  role = Int(Role.admin)
  fn admit(take _by: SignedIn<Login>, sent: query.OfWrite, edit tx: Tx) -> Admin {
    admit_write(edit tx, admin_login, sent)
    Admin {}
  }
}

// The first migration adds this account.
const admin_login = Login { account_id: 1, token_hash: none }

data TokenOwner is Row { id: Int, role: Role }

// The admin's token is a setting. Every other is stored, as its hash.
pub fn sign_in(request: http.SignInRequest, admin_token: keys.Key) -> auth.SignIn<Login> {
  proof = auth.verify_key("ADMIN_TOKEN", request.bearer(), admin_token) catch e {
    return auth.key_unavailable(e)
  }

  if proof is not none {
    return auth.by_proof_lookup_with_id(proof, _ => :found(admin_login, Int(Role.admin)), caller_id)
  }

  auth.by_hash_with_id(request.bearer(), hash => {
    owner = Accounts.whole().find_by_token<TokenOwner>("token_hash", hash) else return :unknown
    :found(Login { account_id: owner.id, token_hash: hash }, Int(owner.role))
  }, caller_id)
}

fn caller_id(login: Login) -> Text { "{login.account_id}" }

// ## Tables
// Rows can only be written by the admin, or by a caller whose token is held.

pub type Accounts {}

Accounts is tables.Shared {
  name = "account"
  fixed = ["role"]
}

pub Accounts is row_ids.Table {
  Key = Int
  fn column() -> row_ids.Column { Accounts.whole().ids_in("id") }
}

// The admin's own account is left out, since only a setting signs it in.
pub fn managed_accounts(_: Admin) -> sql.Writable<Accounts, sql.Everyone> {
  Accounts.rows().where("role <> {Role.admin}")
}

pub fn accounts(_: Curator) -> sql.Rows<Accounts> { Accounts.rows().read_only() }

pub type Cores {}
pub data Core is Json, Row { id: Id<Cores>, name: Text, interval: Interval }

Cores is tables.Unowned {
  name = "core"
  Public = Core
  fixed = ["top_mm", "bottom_mm"]
}

pub Cores is row_ids.Table {
  Key = Int
  fn column() -> row_ids.Column { Cores.whole().ids_in("id") }
}

pub fn cores() -> sql.Rows<Core> { Cores.readable() }

pub fn cores_to_record(acting: ActingCurator) -> sql.Writable<Cores, sql.Everyone> {
  Cores.whole().for_staff(acting.curator)
}

pub type Requests {}

Requests is tables.OfMember {
  name = "sample_request"
  member_column = "researcher_id"
  fixed = ["researcher_id", "core_id", "top_mm", "bottom_mm", "fraction", "series_id"]
}

pub Requests is row_ids.Table {
  Key = Int
  fn column() -> row_ids.Column { Requests.whole().ids_in("id") }
}

pub fn own_requests(researcher: Researcher) -> sql.Writable<Requests> {
  Requests.writable(researcher.owner)
}

pub fn all_requests(curator: Curator) -> sql.Rows<Requests> {
  Requests.whole().for_staff(curator).read_only()
}

// Curators see everyone's requests, and a researcher only their own.
pub fn visible_requests(user: MaybeStaff<Login>) -> sql.Rows<Requests> {
  if user.staff is some(curator) { return all_requests(curator) }
  Requests.readable(user.caller.owner())
}

// package.stet lets only decisions.stet call this.
pub fn requests_to_decide(acting: ActingCurator) -> sql.Writable<Requests, sql.Everyone> {
  Requests.whole().for_staff(acting.curator)
}

pub type SeriesTable {}

SeriesTable is tables.OfMember {
  name = "series"
  member_column = "researcher_id"
  fixed = ["researcher_id", "core_id"]
}

pub SeriesTable is row_ids.Table {
  Key = Int
  fn column() -> row_ids.Column { SeriesTable.whole().ids_in("id") }
}

pub fn own_series(researcher: Researcher) -> sql.Writable<SeriesTable> {
  SeriesTable.writable(researcher.owner)
}

pub fn all_series(curator: Curator) -> sql.Rows<SeriesTable> {
  SeriesTable.whole().for_staff(curator).read_only()
}

pub fn visible_series(user: MaybeStaff<Login>) -> sql.Rows<SeriesTable> {
  if user.staff is some(curator) { return all_series(curator) }
  SeriesTable.readable(user.caller.owner())
}

pub type Cuts {}

Cuts is tables.OfMember {
  name = "cut"
  member_column = "researcher_id"
}

pub fn cuts(curator: Curator) -> sql.Rows<Cuts> { Cuts.whole().for_staff(curator).read_only() }

// package.stet lets only cuts.stet call this.
pub fn cuts_to_record(acting: ActingCurator) -> sql.Writable<Cuts, sql.Everyone> {
  Cuts.whole().for_staff(acting.curator)
}

// ## The database's own functions
// Nothing checks which rows these reach, so only list one that uses no table.

pub const functions = tables.views_and_functions(["take_request_ids"])

// Takes consecutive ids for `count` new requests, and returns the first.
pub fn take_request_ids(_: Researcher, edit tx: Tx, count: Int) -> Int {
  tables.any_views_and_functions()
  row.required(tx.execute_one<Int>("select take_request_ids({count})"))
}
