// Caseworkers enter the care that's approved for a child.
import error
import json { Json }
import sql { Row }
import time { Date }
import server/db { Page, Tx }
import server/http { Created }
import server/owned
import server/row
import server/verbs { Verbs }
import ./access { Office, Viewer }
import ./accounts
import ./care { Day }
import ./routes { Added, ListRoute }

pub fn add_routes(edit router: http.Router<Text>) {
  router.change("POST /children/:id/awards", add_award)
  router.read("GET /children/:id/awards", list_awards)
  router.change("PUT /awards/:id", amend_award)
  router.change("DELETE /awards/:id", remove_award)
}

pub const lists: List<ListRoute> = [ListRoute { path: "/children/:id/awards" }]

type Hours = Decimal(2)

type WeeklyHours = Hours
  where 0 <= it <= 168 and it.units % 5 == 0, "must be 0 to 168, in steps of 0.05"

type YearlyAbsences = Int where 0 <= it <= 366
type ProviderIds = List<Int> where 1 <= it.size <= 10

// The hours and the absences are for all of the providers together.
data Terms is Json {
  first_day: Day,
  last_day: Day,
  weekly_hours: WeeklyHours,
  paid_absences: YearlyAbsences,
  provider_ids: ProviderIds,
} where first_day <= last_day, "can't end before it begins"

fn add_award(office: Office, edit tx: Tx, id: Int, terms: Terms) -> Created<Added> {
  _ = error.found(tx.one<Int>("select id from {office.children()} where id = {id}"))
  check_terms(office, edit tx, id, terms, replaces: none)
  added = row.required(tx.execute_one<Added>("""
    insert into {office.awards()} (child_id, first_day, last_day, weekly_hours, paid_absences)
    values ({id}, {terms.first_day}, {terms.last_day}, {terms.weekly_hours}, {terms.paid_absences})
    returning id
    """))

  approve(office, edit tx, added.id, terms.provider_ids)
  Created(added)
}

// The database refuses with 409 any terms that wouldn't cover what's been paid. The dates, hours
// and absences are checked by award_covers_what_is_paid_v2, and the providers by span's key to
// approval.
fn amend_award(office: Office, edit tx: Tx, id: Int, terms: Terms) {
  child_id = error.found(tx.one<Int>("select child_id from {office.awards()} where id = {id}"))
  check_terms(office, edit tx, child_id, terms, replaces: id)
  tx.must_change("""
    update {office.awards()} set first_day = {terms.first_day}, last_day = {terms.last_day},
      weekly_hours = {terms.weekly_hours}, paid_absences = {terms.paid_absences}
    where id = {id}
    """)

  approve(office, edit tx, id, terms.provider_ids)
}

// The database refuses one that has paid care with 409, by span's key to approval.
fn remove_award(office: Office, edit tx: Tx, id: Int) {
  tx.must_change("delete from {office.awards()} where id = {id}")
}

fn check_terms(office: Office, edit tx: Tx, child_id: Int, terms: Terms, replaces: Int?) {
  error.check(
    accounts.all_have_role(office, edit tx, terms.provider_ids, :provider),
    "provider_ids has to list providers' accounts, each once",
  )

  overlapping = tx.all<Int>("""
    select id from {office.awards()}
    where child_id = {child_id} and first_day <= {terms.last_day} and {terms.first_day} <= last_day
    """)

  if overlapping.first_where(id => some(id) != replaces) is some(id) {
    fail error.conflict("award {id} already covers some of those days", code: "awards_overlap")
  }
}

data Approval is Row { award_id: Int, provider_id: Int }

fn approve(office: Office, edit tx: Tx, award_id: Int, provider_ids: [Int]) {
  tx.execute("""
    delete from {office.approvals()} where award_id = {award_id} and provider_id <> all({provider_ids})
    """)

  approvals = provider_ids.map(provider_id => Approval { award_id, provider_id })
  _ = tx.insert_all(
    office.approvals(),
    approvals,
    on_conflict: "(award_id, provider_id) do nothing",
  )
}

data Award is Json, Row {
  id: Int,
  first_day: Date,
  last_day: Date,
  weekly_hours: Hours,
  paid_absences: Int,
  provider_ids: List<Int>,
}

// A provider sees the awards that they're approved under, but not who else is.
fn list_awards(viewer: Viewer, id: Int, paging: owned.Wanted<200>) -> Page<Award> {
  awards: sql.Rows<Award> = """
    select id, first_day, last_day, weekly_hours, paid_absences, array(
      select provider_id from {viewer.approvals()} where award_id = award.id order by provider_id
    ) as provider_ids
    from {viewer.awards()} where child_id = {id}
    """

  db.page<Award>(awards, "first_day, id", paging.page())
}
