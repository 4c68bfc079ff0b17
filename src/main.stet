// Gravel Haul Tickets: an HTTP service on Postgres that pairs pit tickets with roadside receipts
// and pays truckers for the loads. NOTES.md lists the rules that must always hold.

import cores
import keys
import settings
import system
import server/config
import server/db { Db, Tx }
import server/http
import ./access { Bearer, Role }
import ./accounts
import ./adjustments
import ./advances
import ./amendments
import ./api
import ./corrections
import ./database
import ./fleet
import ./hand_pairs
import ./loads
import ./papers
import ./payments
import ./pits
import ./rates
import ./reports
import ./sheets
import ./stretches

fn add_routes(edit router: http.Router<Bearer>) {
  accounts.add_routes(edit router)
  pits.add_routes(edit router)
  stretches.add_routes(edit router)
  fleet.add_routes(edit router)
  rates.add_routes(edit router)
  papers.add_routes(edit router)
  adjustments.add_routes(edit router)
  advances.add_routes(edit router)
  amendments.add_routes(edit router)
  router.health("/healthz", () => true)

  // These pair every unpaid paper, or reprice or show paid loads. There may be a whole season's.
  router.with(http.Options { cpu: 20s, memory: 1 << 30, time_limit: 2m }, group => {
    loads.add_routes(edit group)
    hand_pairs.add_routes(edit group)
    payments.add_routes(edit group)
    sheets.add_routes(edit group)
    corrections.add_routes(edit group)
    reports.add_routes(edit group)
  })
}

// HOSTS lists the names that the server answers to, and DATABASE_URL names the database.
fn main() {
  system.private_file_modes()  // so that this machine's other users can't read what it saves
  host = settings.host("HOST") else "127.0.0.1"
  port = settings.port("PORT") else 8080
  admin_token = Keys.get("ADMIN_TOKEN") else fail config.invalid("ADMIN_TOKEN", "it isn't set")
  if not keys.has_min_size(admin_token, 16) {
    fail config.invalid("ADMIN_TOKEN", "it's under 16 bytes, so it could be guessed")
  }

  http_config = http.Config { max_body: 65_536, staff_role: Int(Role.engineer) }

  // Check the settings first, since a migration can't be undone.
  http_config.validate(host)

  // Transactions behave as if they ran one at a time, across all copies of the server. So what a
  // handler has checked is still true when it commits.
  var opened = db.open_from_settings(db.all_serializable())
  opened.migrate<database.Migrations>()

  // Up to four cores serve requests. They share what's created above, and the database's
  // connections. Each has its own copy of anything that's created inside this call.
  cores.each(config.core_count(port), _ => {
    with Db = opened {
      http.serve(
        host,
        port,
        http_config,
        request => access.sign_in(request, admin_token),
        api.errors,
        add_routes,
      )
    }
  })
}
