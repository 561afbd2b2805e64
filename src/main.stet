// Assembles a festival's stock from handhelds that upload late. NOTES.md has the rules that must
// always hold, and README.md says which are proved.

import cores
import keys
import settings
import system
import server/config
import server/db { Db }
import server/http
import ./access { Role }
import ./database
import ./routes/places
import ./routes/review
import ./routes/ruling
import ./routes/stock
import ./routes/uploads
import ./routes/devices

fn add_routes(edit router: http.Router<Text>) {
  // Every route is the manager's alone, apart from these three.
  claim before http.Router.adds(_, route, _) {
    route.entry is :staff or route.text is "POST /records" | "GET /progress" | "GET /healthz"
  }

  // Every write names what it saves, so it's safe to repeat without a key.
  router.ignore_idempotency_keys()
  places.add_routes(edit router)
  devices.add_routes(edit router)
  uploads.add_routes(edit router)
  stock.add_routes(edit router)
  review.add_routes(edit router)
  ruling.add_routes(edit router)
  router.health("/healthz", () => true)
}

// HOSTS lists the names that the server answers to, and DATABASE_URL names the database.
fn main() {
  system.private_file_modes()
  host = settings.host("HOST") else "127.0.0.1"
  port = settings.port("PORT") else 8080
  manager_token =
    Keys.get("MANAGER_TOKEN") else fail config.invalid("MANAGER_TOKEN", "it isn't set")
  if not keys.has_min_size(manager_token, 16) {
    fail config.invalid("MANAGER_TOKEN", "it's under 16 bytes, so it could be guessed")
  }

  http_config = http.Config { max_body: 65_536, staff_role: Int(Role.manager) }

  // Check the settings first, since a migration can't be undone.
  http_config.validate(host)

  // Every handheld uploads at once when the signal returns, and at this level they don't conflict.
  // So a write that depends on what it has read has to take a lock first.
  var opened = db.open_from_settings(db.all_read_committed())
  opened.migrate<database.Migrations>()

  cores.each(config.core_count(port), _ => {
    with Db = opened {
      http.serve(
        host,
        port,
        http_config,
        request => access.sign_in(request, manager_token),
        http.json_errors,
        add_routes,
      )
    }
  })
}
