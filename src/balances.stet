// What a provider owes the office after reversals, and the checks that they send to repay it.
import error
import json { Json }
import server/db { Tx }
import server/http { Created }
import server/row
import server/verbs { Verbs }
import ./access { StaffMember, Viewer }
import ./care { Usd }
import ./debt { Balance }
import ./routes { Added }

pub fn add_routes(edit router: http.Router<Text>) {
  router.query("GET /providers/:id/balance", show_balance)
  router.change("POST /providers/:id/repayments", add_repayment)
}

data BalanceView is Json { overpaid: Usd, recovered: Usd, repaid: Usd, owed: Usd }

fn show_balance(viewer: Viewer, edit tx: Tx, id: Int) -> BalanceView {
  balance = error.found(tx.find<Balance>(viewer.balances(), id))
  BalanceView {
    overpaid: balance.overpaid,
    recovered: balance.recovered,
    repaid: balance.repaid,
    owed: balance.owed(),
  }
}

type Repaid = Usd where it > 0, "must be above 0"

data NewRepayment is Json { amount: Repaid }

fn add_repayment(staff: StaffMember, edit tx: Tx, id: Int, new: NewRepayment) -> Created<Added> {
  if new.amount > error.found(tx.find<Balance>(staff.office.balances(), id)).owed() {
    fail error.conflict("that's more than the provider owes", code: "more_than_owed")
  }

  Created(row.required(tx.execute_one<Added>("""
    insert into {staff.office.repayments()} (provider_id, amount, made_by)
    values ({id}, {new.amount}, {staff.id}) returning id
    """)))
}
