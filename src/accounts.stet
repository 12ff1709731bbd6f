// The admin registers researchers and curators, and hands out their tokens.
import json { Json }
import sql { Row }
import server/auth
import server/db { Page, Tx }
import server/http { Created }
import server/row
import server/row_ids { Id }
import server/verbs { Verbs }
import ./access { Accounts, Admin, Curator, Login, Role }
import ./fields { Name, Paging }
import ./query { KnownQuery }

pub fn add_routes(edit router: http.Router<Login>) {
  router.change("POST /accounts", add_account)
  router.read("GET /accounts", list_accounts)

  // A token is never stored, so a retry can't be sent the same one. It gets a new one.
  router.change("POST /accounts/:id/token", replace_token, key: :ignored)
}

type GrantedRole = Role where it != :admin, "must be researcher or curator"

data NewAccount is Json { name: Name, role: GrantedRole }
data Account is Json, Row { id: Id<Accounts>, name: Text, role: Role }

fn add_account(admin: Admin, edit tx: Tx, new: NewAccount) -> Created<Account> {
  Created(row.required(tx.execute_one<Account>("""
    insert into {access.managed_accounts(admin)} (name, role) values ({new.name}, {new.role})
    returning id, name, role
    """)))
}

fn list_accounts(curator: Curator, _: KnownQuery, paging: Paging) -> Page<Account> {
  db.page<Account>(access.accounts(curator), "id", paging.page())
}

// The account's last token stops working. By the reply, each write under it is saved or never will
// be.
fn replace_token(admin: Admin, edit tx: Tx, id: Int) -> http.Response {
  access.wait_for_token(admin, edit tx, id)
  token = auth.new_token()
  tx.must_change(
    "update {access.managed_accounts(admin)} set token_hash = {token.hash} where id = {id}"
  )
  http.json_with_token(201, "token", token)
}
