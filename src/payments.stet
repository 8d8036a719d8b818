// Caseworkers pay a family's month.
import json { Json }
import server/db { Tx }
import server/http
import server/verbs { Verbs }
import ./access { Office }
import ./care { Month }
import ./ledger

pub fn add_routes(edit router: http.Router<Text>) {
  router.change("POST /families/:id/months/:month/payments", pay_family)
}

data Paid is Json { payment_ids: List<Int> }

fn pay_family(office: Office, edit tx: Tx, id: Int, month: Month) -> Paid {
  Paid { payment_ids: ledger.pay(office, edit tx, id, month) }
}
