// Caseworkers pay a family's month, and everyone can see the payments that concern them.
import error
import json { Json }
import sql { Row }
import time { Date, YearMonth }
import server/db { Page, Tx }
import server/http
import server/owned
import server/verbs { Verbs }
import ./access { Office, Viewer }
import ./allotment { Held }
import ./care { Month, Usd }
import ./ledger
import ./routes { ListRoute, MoneyFilter }
import ./rules { DayKind }
import ./settlement

pub fn add_routes(edit router: http.Router<Text>) {
  // The fullest month that a child can have takes about 150 ms to settle, and a family has several.
  router.with(http.Options { cpu: 10s }, group => {
    group.change("POST /families/:id/months/:month/payments", pay_family)
    group.query("GET /families/:id/months/:month", preview)
  })

  router.read("GET /months/:month/payments", list_payments)
  router.query("GET /payments/:id", show_payment)
}

pub const lists: List<ListRoute> = [routes.list_with<MoneyFilter>("/months/:month/payments")]

data Paid is Json { payment_ids: List<Int> }

fn pay_family(office: Office, edit tx: Tx, id: Int, month: Month, body: http.Body) -> Paid {
  routes.check_no_fields(body)
  Paid { payment_ids: ledger.pay(office, edit tx, id, month) }
}

data Owed is Json {
  provider_id: Int,
  gross: Usd,
  contribution: Usd,
  net: Usd,
  recovered: Usd,
  payable: Usd,
}

data Preview is Json { contribution: Usd, deducted: Usd, owed: List<Owed>, held: List<Held> }

// Shows what paying the month now would do, even if it hasn't ended.
fn preview(office: Office, edit tx: Tx, id: Int, month: Month) -> Preview {
  family = ledger.load(office, edit tx, id, month)
  settled = settlement.settle(family)
  var owed = List<Owed>()
  for payment in settled.payments {
    net = payment.gross - payment.contribution
    recovered = ledger.recovery_from(office, edit tx, payment)
    owed.push(Owed {
      provider_id: payment.provider_id,
      gross: payment.gross,
      contribution: payment.contribution,
      net,
      recovered,
      payable: net - recovered,
    })
  }

  Preview { contribution: family.contribution, deducted: family.deducted, owed, held: settled.held }
}

// The provider collects `contribution` from the family. The office keeps `recovered` of the `net`,
// and pays `payable`. Parents are shown neither.
data Payment is Json, Row {
  id: Int,
  family_id: Int,
  provider_id: Int,
  month: YearMonth,
  gross: Usd,
  contribution: Usd,
  net: Usd,
  recovered: Usd?,
  payable: Usd?,
  paid_at: Moment,
}

fn shown_to(viewer: Viewer, payments: sql.Rows<access.Payments>) -> sql.Rows<Payment> {
  sees_debts = viewer.sees_debts()
  """
    select id, family_id, provider_id, to_char(month, 'YYYY-MM') as month, gross, contribution,
      gross - contribution as net, paid_at,
      case when {sees_debts} then recovered end as recovered,
      case when {sees_debts} then gross - contribution - recovered end as payable
    from {payments}
    """
}

fn list_payments(
  viewer: Viewer,
  month: Month,
  filter: MoneyFilter,
  paging: owned.Wanted<500>,
) -> Page<Payment> {
  rows = filter.apply(viewer.payments().where("month = {month.first_day()}"))
  db.page<Payment>(shown_to(viewer, rows), "id", paging.page())
}

data Day is Json, Row { child_id: Int, date: Date, minutes: Int, kind: DayKind, amount: Usd }
data Remittance is Json { payment: Payment, days: List<Day> }

fn show_payment(viewer: Viewer, edit tx: Tx, id: Int) -> Remittance {
  payment = error.found(tx.find<Payment>(shown_to(viewer, viewer.payments()), id))
  days = tx.all<Day>(
    "select * from {viewer.paid_days()} where payment_id = {id} order by date, child_id"
  )
  Remittance { payment, days }
}
