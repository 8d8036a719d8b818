// A subsidy office's service for childcare attendance claims. Any number of copies can share the
// database. NOTES.md lists the rules that must always hold.
//
// allotment.stet, settlement.stet, contribution.stet and rules.stet work out what's paid, and use
// no database. ledger.stet loads their input and saves their answer, and adjustments.stet does the
// same for reversal.stet. debt.stet says what a payment recovers. access.stet says who may reach
// which rows, routes.stet has what the routes share, and line_rules.stet has their rules about
// lines. database.stet has the tables, and the modules in add_routes have the routes.

import cores
import keys
import settings
import system
import tzdata
import server/config
import server/db { Db }
import server/http
import ./access { Role }
import ./accounts
import ./adjustments
import ./awards
import ./balances
import ./calendar { OfficeZone }
import ./corrections
import ./database
import ./families
import ./lines
import ./office_rules
import ./payments
import ./routes
import ./runs
import ./sheets

fn add_routes(edit router: http.Router<Text>) {
  accounts.add_routes(edit router)
  office_rules.add_routes(edit router)
  families.add_routes(edit router)
  awards.add_routes(edit router)
  sheets.add_routes(edit router)
  lines.add_routes(edit router)
  corrections.add_routes(edit router)
  payments.add_routes(edit router)
  adjustments.add_routes(edit router)
  balances.add_routes(edit router)
  runs.add_routes(edit router)
  router.health("/healthz", () => true)
}

// Only these routes take a query.
const lists: List<routes.ListRoute> =
  accounts.lists + families.lists + awards.lists + lines.lists + payments.lists + adjustments.lists

// HOSTS lists the names that the server answers to, and DATABASE_URL names the database.
fn main() {
  system.private_file_modes()  // so that this machine's other users can't read what it saves
  host = settings.host("HOST") else "127.0.0.1"
  port = settings.port("PORT") else 8080
  admin_token = Keys.get("ADMIN_TOKEN") else fail config.invalid("ADMIN_TOKEN", "it isn't set")
  if not keys.has_min_size(admin_token, 16) {
    fail config.invalid("ADMIN_TOKEN", "it's under 16 bytes, so it could be guessed")
  }

  zone = tzdata.load(Env.get("TIME_ZONE") else "UTC")
    else fail config.invalid("TIME_ZONE", "it isn't a name such as America/Chicago")

  http_config = http.Config { max_body: 65_536, staff_role: Int(Role.caseworker) }

  // Check the settings first, since a migration can't be undone.
  http_config.validate(host)

  // Transactions behave as if they ran one at a time, across all copies of the server. So what a
  // handler has checked is still true when it commits.
  var opened = db.open_from_settings(db.all_serializable())
  opened.migrate<database.Migrations>()

  // Up to four cores serve requests. They share what's created above, and the database's
  // connections. Each has its own copy of anything that's created inside this call.
  cores.each(config.core_count(port), _ => {
    with Db = opened, settings.Given = settings.give(OfficeZone { zone }) {
      http.serve(
        host,
        port,
        http_config,
        request => access.sign_in(request, admin_token),
        http.json_errors,
        add_routes,
        order: routes.KnownNamesOnly { lists },
      )
    }
  })
}
