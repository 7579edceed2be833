// A sequencing lab's service, which fills each sample's order across several runs. Any number of
// copies can share the database. NOTES.md lists the rules that must always hold.

import cores
import keys
import settings
import system
import tasks
import server/config
import server/db { Db }
import server/http
import ./access { Role }
import ./accounts
import ./database
import ./read_types
import ./orders
import ./sample_routes
import ./holds
import ./intake_checks
import ./tag_corrections
import ./runs
import ./results
import ./comparisons

fn add_routes(edit router: http.Router<Text>) {
  accounts.add_routes(edit router)
  read_types.add_routes(edit router)
  orders.add_routes(edit router)
  sample_routes.add_routes(edit router)
  holds.add_routes(edit router)
  intake_checks.add_routes(edit router)
  tag_corrections.add_routes(edit router)
  runs.add_routes(edit router)
  results.add_routes(edit router)
  comparisons.add_routes(edit router)
  router.health("/healthz", is_database_up)
}

// The wait is long enough for the pool to replace connections that an outage left dead, which takes
// 2 s.
fn is_database_up() -> Bool {
  tasks.limit_waits(3s, () => db.one<Int>("select 1") == 1) catch _ { false }
}

// HOSTS lists the names that the server answers to, and DATABASE_URL names the database.
fn main() {
  system.private_file_modes()  // so that this machine's other users can't read what it saves
  host = settings.host("HOST") else "127.0.0.1"
  port = settings.port("PORT") else 8080
  admin_token = Keys.get("ADMIN_TOKEN") else fail config.invalid("ADMIN_TOKEN", "it isn't set")
  if not keys.has_min_size(admin_token, 16) {
    fail config.invalid("ADMIN_TOKEN", "it's under 16 bytes, so it could be guessed")
  }

  // An order of 1,000 samples with the longest names and tags fits in a body.
  http_config = http.Config { max_body: 1 << 20, staff_role: Int(Role.technician) }

  // Check the settings first, since a migration can't be undone.
  http_config.validate(host)

  // Transactions behave as if they ran one at a time, across all copies of the server. So what a
  // handler has checked is still true when it commits.
  var opened = db.open_from_settings(db.all_serializable())
  opened.migrate<database.Migrations>()

  // Up to four cores serve requests. They share what's created above, and the database's
  // connections. Each has its own copy of anything that's created inside this call.
  cores.each(config.core_count(port), _ => {
    with Db = opened {
      http.serve(
        host,
        port,
        http_config,
        request => access.sign_in(request, admin_token),
        http.json_errors,
        add_routes,
      )
    }
  })
}
