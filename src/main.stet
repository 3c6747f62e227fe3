// A service that tracks what outside apps may do for each employee of a company. NOTES.md lists
// what must always hold, and README.md says what's proved and what's only tested.

import cores
import settings
import system
import server/auth
import server/config
import server/http
import server/members
import server/saved_state
import ./accounts
import ./apps
import ./ceilings
import ./companies
import ./connections
import ./decisions
import ./migrations
import ./permissions
import ./platform
import ./privacy
import ./publishers
import ./requests
import ./state { database, platform_role, State }
import ./writes

// Only the two requests by which an employee agrees can grant more, or end a withdrawal.
claim never uses State.save_agreement except [connections.connect, connections.agree]

fn add_routes(edit router: http.Router<Text>) {
  accounts.add_routes(edit router)
  permissions.add_routes(edit router)
  publishers.add_routes(edit router)
  apps.add_routes(edit router)
  companies.add_routes(edit router)
  ceilings.add_routes(edit router)
  decisions.add_routes(edit router)
  connections.add_routes(edit router)
  requests.add_routes(edit router)
  migrations.add_routes(edit router)
  router.health("/healthz", () => true)
}

fn sign_in(request: http.SignInRequest) -> auth.SignIn<Text> {
  members.identify_caller(request, database.members())
}

fn main() {
  system.private_file_modes()  // so that this machine's other users can't read what it saves
  host = settings.host("HOST") else "127.0.0.1"
  port = settings.port("PORT") else 8080
  http_config = http.Config {
    max_body: 1 << 20,
    staff_role: platform_role,
    // The log shows these parts of each write's path, so it says what was changed. None is secret.
    logged_params: ["id", "company", "member", "name", "publisher", "app", "department"],
  }

  // Check the settings first, since opening the data may upgrade it, and that can't be undone.
  http_config.validate(host)
  with saved_state.Store = database.open() {
    state.pack_old_copies()
    platform.set_up_account()
    cores.each(config.core_count(port), _ => {
      http.serve(
        host,
        port,
        http_config,
        sign_in,
        http.coded_errors,
        add_routes,
        store: database.upkeep(),
        order: writes.RefuseQueries {},
      )
    })
  }
}
