// A service for feature switches that depend on other switches. NOTES.md lists the rules that must
// always hold, and README.md says how each is checked.

import cores
import keys
import settings
import system
import server/config
import server/db { Db }
import server/http
import ./access { Role, Tokens }
import ./audiences
import ./catalog
import ./database
import ./features
import ./previews
import ./refusals
import ./retirements
import ./switches
import ./users

const max_analysis_time = 15s

fn add_routes(edit router: http.Router<Text>) {
  // The app's token can't call a route that writes.
  claim before http.Router.adds(_, route, _) { route.entry is :staff or not route.writes }

  // It can only ask what a user gets, and a stranger can only ask whether the service is up.
  claim before http.Router.adds(_, route, _) {
    match route.text {
      "GET /users/:id/features" | "GET /users/:id/features/:name" => route.entry is :credential
      "GET /healthz" => true
      else => route.entry is :staff
    }
  }

  // A preview changes nothing.
  claim before http.Router.adds(_, route, _) {
    if route.text == "POST /switches/:name/preview" { not route.writes }
  }

  // Each write says what the end state should be, so repeating one does no harm.
  router.ignore_idempotency_keys()
  catalog.add_routes(edit router)
  users.add_routes(edit router)
  switches.add_routes(edit router)
  features.add_routes(edit router)

  // These work out every switch for every segment, which takes a second or two at the limits.
  router.with(http.Options { cpu: max_analysis_time }, heavy => {
    audiences.add_routes(edit heavy)
    previews.add_routes(edit heavy)
    retirements.add_routes(edit heavy)
  })

  router.health("/healthz", () => true)
}

fn required_token(name: Literal) -> keys.Key {
  token = Keys.get(name) else fail config.invalid(name, "it isn't set")
  if not keys.has_min_size(token, 16) {
    fail config.invalid(name, "it's under 16 bytes, so it could be guessed")
  }

  token
}

// HOSTS lists the names that the server answers to, and DATABASE_URL names the database.
pub fn main() {
  system.private_file_modes()  // so that this machine's other users can't read what it saves
  host = settings.host("HOST") else "127.0.0.1"
  port = settings.port("PORT") else 8080
  tokens = Tokens { app: required_token("APP_TOKEN"), admin: required_token("ADMIN_TOKEN") }
  http_config = http.Config { max_body: 65_536, staff_role: Int(Role.developer) }

  // Check the settings first, since a migration can't be undone.
  http_config.validate(host)

  // Transactions behave as if they ran one at a time, across all copies of the server. So two edits
  // that are each harmless can't close a circle between them.
  var opened = db.open_from_settings(db.all_serializable())
  opened.idle_transaction_timeout = max_analysis_time
  opened.migrate<database.Migrations>()

  cores.each(config.core_count(port), _ => {
    with Db = opened {
      http.serve(
        host,
        port,
        http_config,
        request => access.sign_in(request, tokens),
        refusals.render,
        add_routes,
      )
    }
  })
}
