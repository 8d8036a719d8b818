// Who is calling, and which rows they may reach. A statement takes each table from one of these
// functions, so a handler can't forget whose rows it's allowed.

import json { Json }
import keys
import sql { Everyone, Row, Rows, Writable }
import server/auth
import server/http
import server/tables
import server/verbs

// ## Callers

// In order of rank, since the library knows a role by its number.
pub type Role = parent | provider | caseworker | admin
pub Role is Json
pub Role is Row

// An admin may do all that a caseworker may.
pub type Caseworker = http.Staff<Text>

pub type Admin = verbs.HasRole<Text, 3>
expect Int(Role.admin) == 3

// The first migration adds this account.
const first_admin_id: Str = "1"

data TokenOwner is Row { id: Int, role: Role }

// The first admin's token is a setting. Every other is stored, as its hash.
pub fn sign_in(request: http.SignInRequest, admin_token: keys.Key) -> auth.SignIn<Text> {
  proof = auth.verify_key("ADMIN_TOKEN", request.bearer(), admin_token) catch e {
    return auth.key_unavailable(e)
  }

  if proof is not none {
    return auth.by_proof_lookup(proof, _ => :found(copy first_admin_id, Int(Role.admin)))
  }

  auth.by_hash(request.bearer(), hash => {
    owner = Accounts.whole().find_by_token<TokenOwner>("token_hash", hash) else return :unknown
    :found("{owner.id}", Int(owner.role))
  })
}

// ## Accounts

pub type Accounts {}

Accounts is tables.Shared {
  name = "account"
  fixed = ["role", "provider_kind"]
}

pub fn accounts_to_manage(_: Admin) -> Writable<Accounts, Everyone> { Accounts.rows() }
pub fn accounts(_: Caseworker) -> Rows<Accounts> { Accounts.rows().read_only() }

// ## The office's rules

pub type OfficeRules {}
OfficeRules is tables.Shared { name = "office_rules" }

pub fn rules_to_manage(_: Admin) -> Writable<OfficeRules, Everyone> { OfficeRules.rows() }
pub fn rules() -> Rows<OfficeRules> { OfficeRules.rows().read_only() }
