// An admin sets the office's rules, from a month on.
import error
import json { AsText, Json }
import server/db { Tx }
import server/http { SignedIn }
import server/row
import server/verbs { Verbs }
import ./access { Admin }
import ./care { Month }
import ./rules { Rules }

pub fn add_routes(edit router: http.Router<Text>) {
  router.change("PUT /rules/:month", set_rules)
  router.query("GET /rules/:month", show_rules)
}

// They apply from this month until the next that has rules of its own.
fn set_rules(admin: Admin, edit tx: Tx, month: Month, new: Rules) {
  would_change_paid_month = row.required(tx.one<Bool>("""
    select exists (
      select 1 from {access.payments_for_admin(admin)}
      where month >= {month.first_day()} and month < (
        select coalesce(min(from_month), 'infinity') from {access.rules()}
        where from_month > {month.first_day()}))
    """))

  if would_change_paid_month {
    fail error.conflict("they would apply to a month that's been paid", code: "already_paid")
  }

  tx.execute("""
    insert into {access.rules_to_manage(admin)} (from_month, rules)
    values ({month.first_day()}, {AsText(new)})
    on conflict (from_month) do update set rules = excluded.rules
    """)
}

fn show_rules(_: SignedIn<Text>, edit tx: Tx, month: Month) -> Rules {
  error.found(find_for(edit tx, month))
}

// For work that can't be done without the month's rules.
pub fn require_for(edit tx: Tx, month: Month) -> Rules {
  find_for(edit tx, month)
    else fail error.conflict("the office has no rules for that month", code: "no_rules")
}

fn find_for(edit tx: Tx, month: Month) -> Rules? {
  found = try tx.one<AsText<Rules>>("""
    select rules from {access.rules()} where from_month <= {month.first_day()}
    order by from_month desc limit 1
    """)

  found.value
}
