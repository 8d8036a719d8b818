// Caseworkers enter families, their parents and their children.
import error
import json { Json }
import sql { Row }
import server/db { Page, Tx }
import server/http { Created }
import server/owned
import server/row
import server/verbs { Verbs }
import ./access { Office, Viewer }
import ./accounts
import ./care { Amount, Month, Name }
import ./routes { Added, ListRoute }

pub fn add_routes(edit router: http.Router<Text>) {
  router.change("POST /families", add_family)
  router.read("GET /families", list_families)
  router.change("PUT /families/:id/parents", replace_parents)
  router.change("PUT /families/:id/contributions/:month", change_contribution)
  router.change("POST /families/:id/children", add_child)
  router.read("GET /children", list_children)
}

pub const lists: List<ListRoute> = [
  ListRoute { path: "/families" },
  ListRoute { path: "/children" },
]

type ParentIds = List<Int> where 1 <= it.size <= 10

// `contribution` is what the family pays each month, for all of its children together.
data NewFamily is Json { name: Name, parent_ids: ParentIds, contribution: Amount }

fn add_family(office: Office, edit tx: Tx, new: NewFamily) -> Created<Added> {
  added = row.required(tx.execute_one<Added>("""
    insert into {office.families()} (name, contribution) values ({new.name}, {new.contribution})
    returning id
    """))

  add_parents(office, edit tx, added.id, new.parent_ids)
  Created(added)
}

data Parents is Json { parent_ids: ParentIds }

// A parent who is left out loses all access to the family. What they confirmed stays confirmed.
fn replace_parents(office: Office, edit tx: Tx, id: Int, new: Parents) {
  check_exists(office, edit tx, id)
  tx.execute("delete from {office.guardians()} where family_id = {id}")
  add_parents(office, edit tx, id, new.parent_ids)
}

data Guardian is Row { family_id: Int, parent_id: Int }

fn add_parents(office: Office, edit tx: Tx, family_id: Int, parent_ids: [Int]) {
  error.check(
    accounts.all_have_role(office, edit tx, parent_ids, :parent),
    "parent_ids has to list parents' accounts, each once",
  )

  _ = tx.insert_all(
    office.guardians(),
    parent_ids.map(parent_id => Guardian { family_id, parent_id }),
  )
}

fn check_exists(office: Office, edit tx: Tx, id: Int) {
  _ = error.found(tx.one<Int>("select id from {office.families()} where id = {id}"))
}

data NewContribution is Json { amount: Amount }

// It applies from this month until the next change. A month whose care has all been reversed bears
// nothing any more, and has no spans.
fn change_contribution(office: Office, edit tx: Tx, id: Int, month: Month, new: NewContribution) {
  check_exists(office, edit tx, id)
  would_change_paid_month = row.required(tx.one<Bool>("""
    select exists (
      select 1 from {office.spans()} join {office.children()} on child.id = span.child_id
      where child.family_id = {id} and span.date >= {month.first_day()} and span.date < (
        select coalesce(min(from_month), 'infinity') from {office.contribution_changes()}
        where contribution_change.family_id = {id} and from_month > {month.first_day()}))
    """))

  if would_change_paid_month {
    fail error.conflict("it would apply to a month that has paid care", code: "already_paid")
  }

  tx.execute("""
    insert into {office.contribution_changes()} (family_id, from_month, amount)
    values ({id}, {month.first_day()}, {new.amount})
    on conflict (family_id, from_month) do update set amount = excluded.amount
    """)
}

// Fails with 404 if there's no such family.
pub fn contribution_for(office: Office, edit tx: Tx, id: Int, month: Month) -> Amount {
  error.found(tx.one<Amount>("""
    select coalesce((
      select amount from {office.contribution_changes()}
      where family_id = {id} and from_month <= {month.first_day()} order by from_month desc limit 1
    ), contribution)
    from {office.families()} where id = {id}
    """))
}

data Family is Json, Row { id: Int, name: Text, parent_ids: List<Int> }

fn list_families(office: Office, paging: owned.Wanted<200>) -> Page<Family> {
  families: sql.Rows<Family> = """
    select id, name, array(
      select parent_id from {office.guardians()} where family_id = family.id order by parent_id
    ) as parent_ids
    from {office.families()}
    """

  db.page<Family>(families, "id", paging.page())
}

data NewChild is Json { name: Name }

fn add_child(office: Office, edit tx: Tx, id: Int, new: NewChild) -> Created<Added> {
  check_exists(office, edit tx, id)
  Created(
    row.required(
      tx.execute_one<Added>(
        "insert into {office.children()} (family_id, name) values ({id}, {new.name}) returning id"
      )
    )
  )
}

data Child is Json, Row { id: Int, family_id: Int, name: Text }

fn list_children(viewer: Viewer, paging: owned.Wanted<200>) -> Page<Child> {
  db.page<Child>(viewer.children(), "id", paging.page())
}
