// An admin adds accounts and hands out their tokens. Caseworkers can look them up.
import error
import json { Json }
import sql { Row }
import server/auth
import server/db { Page, Tx }
import server/http { Created }
import server/owned
import server/row
import server/verbs { Verbs }
import ./access { Admin, Office, Role }
import ./care { Name, ProviderKind }
import ./routes { Added, ListRoute }

pub fn add_routes(edit router: http.Router<Text>) {
  router.change("POST /accounts", add_account)
  router.read("GET /accounts", list_accounts)

  // A token is never stored, so a retry can't be sent the same one. It gets a new one.
  router.change("POST /accounts/:id/token", replace_token, key: :ignored)
  router.change("DELETE /accounts/:id/token", revoke_token)
}

pub const lists: List<ListRoute> = [ListRoute { path: "/accounts" }]

data NewAccount is Json, Row { name: Name, role: Role, provider_kind: ProviderKind? = none }

fn add_account(admin: Admin, edit tx: Tx, new: NewAccount) -> Created<Added> {
  error.check(
    (new.role == :provider) == (new.provider_kind is not none),
    "a provider needs a provider_kind, and nobody else has one",
  )

  Created(row.required(tx.execute_one<Added>("""
    insert into {access.accounts_to_manage(admin)} (name, role, provider_kind)
    values ({new.name}, {new.role}, {new.provider_kind}) returning id
    """)))
}

data Account is Json, Row { id: Int, name: Text, role: Role, provider_kind: ProviderKind? }

fn list_accounts(office: Office, paging: owned.Wanted<200>) -> Page<Account> {
  db.page<Account>(office.accounts(), "id", paging.page())
}

// The account's last token stops working.
fn replace_token(admin: Admin, edit tx: Tx, id: Int) -> http.Response {
  token = auth.new_token()
  accounts = access.accounts_to_manage(admin)
  tx.must_change("update {accounts} set token_hash = {token.hash} where id = {id}")
  http.json_with_token(201, "token", token)
}

fn revoke_token(admin: Admin, edit tx: Tx, id: Int) {
  accounts = access.accounts_to_manage(admin)
  tx.must_change("update {accounts} set token_hash = null where id = {id}")
}

// Returns false too if an id is listed twice.
pub fn all_have_role(office: Office, edit tx: Tx, ids: [Int], role: Role) -> Bool {
  found = tx.all<Int>("select id from {office.accounts()} where id = any({ids}) and role = {role}")
  found.size == ids.size
}
