// A surveyor's register of benchmarks and building elevation reports, on Postgres. Any number of
// copies can share the database. NOTES.md lists the rules that must always hold.

import cores
import keys
import settings
import system
import server/config
import server/db { Db }
import server/http
import ./access { Who }
import ./accounts
import ./buildings
import ./corrections
import ./crossings
import ./database
import ./datums
import ./markers
import ./readings
import ./relevelings
import ./reports

// No other route gets around the claims of these three.
claim never uses access.draft_to_sign except [reports.sign]
claim never uses access.edit_readings except [readings.add_reading]
claim never uses access.edit_moved_floors except [relevelings.apply]

fn add_routes(edit router: http.Router<Who>) {
  accounts.add_routes(edit router)
  datums.add_routes(edit router)
  markers.add_routes(edit router)
  buildings.add_routes(edit router)
  readings.add_routes(edit router)
  reports.add_routes(edit router)
  corrections.add_routes(edit router)
  crossings.add_routes(edit router)
  relevelings.add_routes(edit router)
  router.health("/healthz", () => true)
}

// HOSTS lists the names that the server answers to, and DATABASE_URL names the database.
pub fn main() {
  system.private_file_modes()  // so that this machine's other users can't read what it saves
  host = settings.host("HOST") else "127.0.0.1"
  port = settings.port("PORT") else 8080
  admin_token = Keys.get("ADMIN_TOKEN") else fail config.invalid("ADMIN_TOKEN", "it isn't set")
  if not keys.has_min_size(admin_token, 16) {
    fail config.invalid("ADMIN_TOKEN", "it's under 16 bytes, so it could be guessed")
  }

  http_config = http.Config { max_body: 65_536, staff_role: access.admin_rank }

  // Check the settings first, since a migration can't be undone.
  http_config.validate(host)

  // A change waits for its turn (access/turns.stet), and at this level it then sees all that came
  // before.
  var opened = db.open_from_settings(db.all_read_committed())
  opened.migrate<database.Migrations>()

  // Up to four cores serve requests. They share what's created above, and the database's
  // connections. Each has its own copy of anything that's created inside this call.
  cores.each(config.core_count(port), _ => {
    with Db = opened {
      http.serve(
        host,
        port,
        http_config,
        request => access.sign_in(request, admin_token),
        http.json_errors,
        add_routes,
      )
    }
  })
}
