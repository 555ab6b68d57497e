// A relief office's claims on its donors' grants, as an HTTP service on Postgres. Any number of
// copies can share the database. database.stet has the tables, and access.stet says who may do
// what. NOTES.md lists what must always hold, and README.md says what checks each of those rules.

import cores
import keys
import settings
import system
import server/config
import server/db { Db, Tx }
import server/http
import ./access { Bearer }
import ./accounts
import ./database
import ./reports
import ./amendments
import ./proposals
import ./refunds
import ./decisions
import ./claims
import ./credits
import ./expenses
import ./grants
import ./donors
import ./vouchers

// Only a disallowance opens the office's books during a donor's request.
claim never uses access.books_for_offer except [decisions.disallow]

// No other route credits a line, so none can disallow a cost without offering it again.
claim never uses decisions.credit except [decisions.disallow, decisions.withdraw]
claim never uses credits.add except [decisions.credit]

fn add_routes(edit router: http.Router<Bearer>) {
  claim never uses access.books_for_upgrade

  accounts.add_routes(edit router)
  donors.add_routes(edit router)
  grants.add_routes(edit router)
  expenses.add_routes(edit router)
  claims.add_routes(edit router)
  credits.add_routes(edit router)
  decisions.add_routes(edit router)
  proposals.add_routes(edit router)
  refunds.add_routes(edit router)
  amendments.add_routes(edit router)
  reports.add_routes(edit router)
  router.health("/healthz", () => true)
}

// HOSTS lists the names that the server answers to, and DATABASE_URL names the database.
fn main() {
  system.private_file_modes()  // so that this machine's other users can't read what it saves
  host = settings.host("HOST") else "127.0.0.1"
  port = settings.port("PORT") else 8080
  admin_token = Keys.get("ADMIN_TOKEN") else fail config.invalid("ADMIN_TOKEN", "it isn't set")
  if not keys.has_min_size(admin_token, 16) {
    fail config.invalid("ADMIN_TOKEN", "it's under 16 bytes, so it could be guessed")
  }

  http_config = http.Config { max_body: 65_536 }

  // Check the settings first, since a migration can't be undone.
  http_config.validate(host)

  // Writes take turns as their callers are admitted, so what a handler has checked is still true
  // when it commits. If they were serializable instead, a long one would lose to every short one.
  var opened = db.open_from_settings(db.all_read_committed())
  opened.migrate<database.Migrations>()
  with Db = opened { vouchers.remake_old_keys() }

  // Up to four cores serve requests. They share what's created above, and the database's
  // connections. Each has its own copy of anything that's created inside this call.
  cores.each(config.core_count(port), _ => {
    with Db = opened {
      http.serve(
        host,
        port,
        http_config,
        request => access.sign_in(request, admin_token),
        http.json_errors,
        add_routes,
      )
    }
  })
}
