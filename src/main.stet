// A benefits service on Postgres. Any number of copies can share the database. NOTES.md lists the
// rules that must always hold.
//
// rules/ decides who may change what, who is covered and what they owe, with no input or output.
// The modules that `add_routes` calls have the routes. They don't import each other, but share:
// - database.stet, which has the tables, and access.stet, which says who may reach which rows
// - families.stet, people.stet and offer.stet, which load rows and check them
// - api.stet, which has types for requests and replies, and calendar.stet, which has today's date
//
// scenes/ tests the whole server.

import cores
import keys
import settings
import system
import tzdata
import server/config
import server/db { Db }
import server/http
import ./access { Role }
import ./accounts
import ./changes
import ./corrections
import ./coverage
import ./database
import ./employees
import ./events
import ./payroll
import ./plans
import ./statements
import ./verification
import ./windows

fn add_routes(edit router: http.Router<Text>) {
  accounts.add_routes(edit router)
  plans.add_routes(edit router)
  windows.add_routes(edit router)
  employees.add_routes(edit router)
  events.add_routes(edit router)
  verification.add_routes(edit router)
  changes.add_routes(edit router)
  corrections.add_routes(edit router)
  coverage.add_routes(edit router)
  payroll.add_routes(edit router)
  statements.add_routes(edit router)
  router.health("/healthz", () => true)
}

// HOSTS lists the names that the server answers to, and DATABASE_URL names the database.
fn main() {
  system.private_file_modes()  // so that this machine's other users can't read what it saves
  host = settings.host("HOST") else "127.0.0.1"
  port = settings.port("PORT") else 8080
  admin_token = Keys.get("ADMIN_TOKEN") else fail config.invalid("ADMIN_TOKEN", "it isn't set")
  if not keys.has_min_size(admin_token, 16) {
    fail config.invalid("ADMIN_TOKEN", "it's under 16 bytes, so it could be guessed")
  }

  time_zone = tzdata.load(settings.text("TIME_ZONE") else "UTC")
    else fail config.invalid("TIME_ZONE", "it isn't a name such as America/Chicago")

  http_config = http.Config { max_body: 65_536, staff_role: Int(Role.admin) }

  // Check the settings first, since a migration can't be undone.
  http_config.validate(host)

  // Transactions behave as if they ran one at a time, across all copies of the server. So what a
  // handler has checked is still true when it commits. Only a payroll run has a lock instead.
  var opened = db.open_from_settings(db.all_serializable())
  opened.migrate<database.Migrations>()

  // Up to four cores serve requests. They share what's created above, and the database's
  // connections. Each has its own copy of anything that's created inside this call.
  cores.each(config.core_count(port), _ => {
    with Db = opened, settings.Given = settings.give(time_zone) {
      http.serve(
        host,
        port,
        http_config,
        request => access.sign_in(request, admin_token),
        http.json_errors,
        add_routes,
      )
    }
  })
}
