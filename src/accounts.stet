// An admin adds accounts.
import error
import json { Json }
import sql { Row }
import server/db { Tx }
import server/http { Created }
import server/row
import server/verbs { Verbs }
import ./access { Admin, Role }
import ./care { Name, ProviderKind }

pub fn add_routes(edit router: http.Router<Text>) { router.change("POST /accounts", add_account) }

data NewAccount is Json, Row { name: Name, role: Role, provider_kind: ProviderKind? = none }
data Added is Json, Row { id: Int }

fn add_account(admin: Admin, edit tx: Tx, new: NewAccount) -> Created<Added> {
  error.check(
    (new.role == :provider) == (new.provider_kind is not none),
    "a provider needs a provider_kind, and nobody else has one",
  )

  Created(row.required(tx.execute_one<Added>("""
    insert into {access.accounts_to_manage(admin)} (name, role, provider_kind)
    values ({new.name}, {new.role}, {new.provider_kind}) returning id
    """)))
}
