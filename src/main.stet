// The drill core sampling desk: researchers request samples, and curators approve the cuts. Any
// number of copies can share the database. database.stet describes the tables, and access.stet says
// who may do what. NOTES.md lists the rules that must always hold, and scenes/ tests the routes.

import cores as cpu_cores
import keys
import settings
import system
import server/config
import server/db { Db, Tx }
import server/http
import ./access { Login, Role }
import ./accounts
import ./cores
import ./cuts
import ./database
import ./decisions
import ./refusals
import ./reports
import ./requests
import ./series

// A cut is only recorded by an approval, which claims that it has checked the limit.
claim never uses cuts.record except [decisions.approve_all]

fn add_routes(edit router: http.Router<Login>) {
  accounts.add_routes(edit router)
  cores.add_routes(edit router)
  requests.add_routes(edit router)
  series.add_routes(edit router)
  decisions.add_routes(edit router)
  reports.add_routes(edit router)
  router.health("/healthz", () => true)
}

// HOSTS lists the names that the server answers to, and DATABASE_URL names the database.
fn main() {
  system.private_file_modes()  // so that this machine's other users can't read what it saves
  host = settings.host("HOST") else "127.0.0.1"
  port = settings.port("PORT") else 8080
  admin_token = Keys.get("ADMIN_TOKEN") else fail config.invalid("ADMIN_TOKEN", "it isn't set")
  if not keys.has_min_size(admin_token, 16) {
    fail config.invalid("ADMIN_TOKEN", "it's under 16 bytes, so it could be guessed")
  }

  http_config = http.Config { max_body: 65_536, staff_role: Int(Role.curator) }

  // Check the settings first, since a migration can't be undone.
  http_config.validate(host)

  // Transactions behave as if they ran one at a time, across all copies of the server. So what a
  // handler has checked is still true when it commits.
  var opened = db.open_from_settings(db.all_serializable(), plain: db.plain_of<database.Migrations>)
  opened.migrate<database.Migrations>()

  // Up to four CPU cores serve requests. They share what's created above, and the database's
  // connections. Each has its own copy of anything that's created inside this call.
  cpu_cores.each(config.core_count(port), _ => {
    with Db = opened {
      http.serve(
        host,
        port,
        http_config,
        request => access.sign_in(request, admin_token),
        refusals.reply,
        add_routes,
      )
    }
  })
}
