// Who is calling, and which rows they may reach. A statement takes each table from one of these
// functions, so a handler can't forget whose rows it's dealing with.

import error
import json { Json }
import keys
import sql { Row }
import server/auth
import server/http { MaybeStaff, SignedIn, Staff }
import server/row_ids { Id }
import server/tables
import server/verbs
import ./measures { Interval }

// ## Callers
// A handler's first parameter says who may call it.

// In order of rank, since the library knows a role by its number. The admin is a curator who also
// manages the accounts.
pub type Role = researcher | curator | admin
pub Role is Json
pub Role is Row

// Curators aren't let in, so nobody can decide a request of their own.
pub check Researcher { owner: auth.Owner }

pub Researcher is verbs.Caller<Text> {
  checks = ["researcher"]
  fn admit(take by: SignedIn<Text>, _given: (), edit _tx: verbs.NoDatabase) -> Researcher {
    if by.role != Int(Role.researcher) { fail error.forbidden("only researchers request samples") }
    Researcher { owner: by.owner() }
  }
}

// main gives the library `curator` as the least role of its staff.
pub type Curator = Staff<Text>

pub fn account_id(curator: Curator) -> Int {
  curator.id.to_int() else panic("sign_in names each caller by their account's id")
}

pub check Admin {}

pub Admin is verbs.Caller<Text> {
  checks = ["admin"]
  role = Int(Role.admin)
  fn admit(take _by: SignedIn<Text>, _given: (), edit _tx: verbs.NoDatabase) -> Admin { Admin {} }
}

// The first migration adds this account.
const admin_id: Str = "1"

data TokenOwner is Row { id: Int, role: Role }

// The admin's token is a setting. Every other is stored, as its hash.
pub fn sign_in(request: http.SignInRequest, admin_token: keys.Key) -> auth.SignIn<Text> {
  proof = auth.verify_key("ADMIN_TOKEN", request.bearer(), admin_token) catch e {
    return auth.key_unavailable(e)
  }

  if proof is not none {
    return auth.by_proof_lookup(proof, _ => :found(copy admin_id, Int(Role.admin)))
  }

  auth.by_hash(request.bearer(), hash => {
    owner = Accounts.whole().find_by_token<TokenOwner>("token_hash", hash) else return :unknown
    :found("{owner.id}", Int(owner.role))
  })
}

// ## Tables

pub type Accounts {}

Accounts is tables.Shared {
  name = "account"
  fixed = ["role"]
}

pub Accounts is row_ids.Table {
  Key = Int
  fn column() -> row_ids.Column { Accounts.whole().ids_in("id") }
}

// The admin's own account is left out, since only a setting signs it in.
pub fn managed_accounts(_: Admin) -> sql.Writable<Accounts, sql.Everyone> {
  Accounts.rows().where("role <> {Role.admin}")
}

pub fn accounts(_: Curator) -> sql.Rows<Accounts> { Accounts.rows().read_only() }

pub type Cores {}
pub data Core is Json, Row { id: Id<Cores>, name: Text, interval: Interval }

Cores is tables.Unowned {
  name = "core"
  Public = Core
  fixed = ["top_mm", "bottom_mm"]
}

pub Cores is row_ids.Table {
  Key = Int
  fn column() -> row_ids.Column { Cores.whole().ids_in("id") }
}

pub fn cores() -> sql.Rows<Core> { Cores.readable() }

pub fn cores_to_record(curator: Curator) -> sql.Writable<Cores, sql.Everyone> {
  Cores.whole().for_staff(curator)
}

pub type Requests {}

Requests is tables.OfMember {
  name = "sample_request"
  member_column = "researcher_id"
  fixed = ["researcher_id", "core_id", "top_mm", "bottom_mm", "fraction"]
}

pub Requests is row_ids.Table {
  Key = Int
  fn column() -> row_ids.Column { Requests.whole().ids_in("id") }
}

pub fn own_requests(researcher: Researcher) -> sql.Writable<Requests> {
  Requests.writable(researcher.owner)
}

// Curators see everyone's requests, and a researcher only their own.
pub fn visible_requests(user: MaybeStaff<Text>) -> sql.Rows<Requests> {
  if user.staff is some(curator) { return Requests.whole().for_staff(curator).read_only() }
  Requests.readable(user.caller.owner())
}

pub fn requests_to_decide(curator: Curator) -> sql.Writable<Requests, sql.Everyone> {
  Requests.whole().for_staff(curator)
}

pub type Cuts {}

Cuts is tables.OfMember {
  name = "cut"
  member_column = "researcher_id"
}

pub fn cuts(curator: Curator) -> sql.Rows<Cuts> { Cuts.whole().for_staff(curator).read_only() }

// package.stet lets only cuts.stet call this.
pub fn cuts_to_record(curator: Curator) -> sql.Writable<Cuts, sql.Everyone> {
  Cuts.whole().for_staff(curator)
}
