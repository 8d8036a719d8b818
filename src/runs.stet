// A run pays a month for the whole office, in the background. Each family has a transaction of its
// own, so one that fails holds up nobody else, and a restart goes on where it left off.
import error
import json { Json }
import sql { Row }
import time { Date }
import server/db { Tx }
import server/http { Accepted }
import server/jobs_sql
import server/row
import server/verbs { Verbs }
import ./access { Office }
import ./care { Month }
import ./ledger
import ./office_rules
import ./routes { Added }

pub fn add_routes(edit router: http.Router<Text>) {
  router.change("POST /months/:month/runs", start)
  router.query("GET /runs/:id", show_progress)
  router.background(pay_due_families)
}

fn start(office: Office, edit tx: Tx, month: Month, body: http.Body) -> Accepted<Added> {
  routes.check_no_fields(body)
  ledger.check_has_ended(month)
  _ = office_rules.require_for(edit tx, month)
  run = row.required(
    tx.execute_one<Added>(
      "insert into {office.runs()} (month) values ({month.first_day()}) returning id"
    )
  )

  family_ids = tx.all<Int>("""
    select distinct child.family_id from {office.children()}
    join {office.lines()} on line.child_id = child.id
    where line.date between {month.first_day()} and {month.last_day()}
    order by child.family_id
    """)

  now = Clock.now()
  _ = tx.insert_all(
    office.run_families(),
    family_ids.map(family_id => NewTurn { run_id: run.id, family_id, due_at: now }),
  )
  Accepted(run)
}

data NewTurn is Row { run_id: Int, family_id: Int, due_at: Moment }
data Turn is Row { family_id: Int, month: Date }

fn pay_due_families() {
  jobs_sql.times(access.run_families_for_job(), "due_at", key: "id").when_due(pay_family)
}

fn pay_family(_: Text, edit tx: Tx, id: Str) {
  office = access.office_for_job()
  turn = row.required(tx.one<Turn>("""
    select family_id, month from {office.run_families()}
    join {office.runs()} on run.id = run_family.run_id where run_family.id = {id}::int8
    """))

  _ = ledger.pay(office, edit tx, turn.family_id, turn.month.year_month())
  tx.must_change("update {office.run_families()} set due_at = null where id = {id}::int8")
}

data Progress is Json, Row { families: Int, waiting: Int }

fn show_progress(office: Office, edit tx: Tx, id: Int) -> Progress {
  _ = error.found(tx.one<Int>("select id from {office.runs()} where id = {id}"))
  row.required(tx.one<Progress>("""
    select count(*) as families, count(due_at) as waiting from {office.run_families()} where run_id = {id}
    """))
}
