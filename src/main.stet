// A membership service for a rotating audience panel. NOTES.md lists the rules that must always
// hold, and README.md says what checks each of them.

import cores
import settings
import system
import server/auth
import server/config
import server/http
import server/jobs
import server/members
import server/saved_state
import ./access { Role }
import ./accounts
import ./household_routes
import ./invitations
import ./manager_routes
import ./policy_routes
import ./report_routes
import ./rotation_routes
import ./state { database }

fn add_routes(edit router: http.Router<Text>) {
  accounts.add_routes(edit router)
  household_routes.add_routes(edit router)
  manager_routes.add_routes(edit router)
  policy_routes.add_routes(edit router)
  report_routes.add_routes(edit router)
  rotation_routes.add_routes(edit router)
  router.health("/healthz", () => true)
  router.background(() => jobs.every(database, "invite", 1h, invitations.hourly_round))
}

fn sign_in(request: http.SignInRequest) -> auth.SignIn<Text> {
  members.identify_caller(request, database.members())
}

// HOSTS lists the names that the server answers to, and DATA is the folder for its data.
fn main() {
  system.private_file_modes()  // so that this machine's other users can't read what it saves
  host = settings.host("HOST") else "127.0.0.1"
  port = settings.port("PORT") else 8080
  http_config = http.Config {
    max_body: 65_536,
    logged_params: ["id"],
    staff_role: Role.manager.rank,
  }

  // Check the settings first, since opening the data may upgrade it, and that can't be undone.
  http_config.validate(host)
  options = saved_state.Options { members: members.Options { max_members: accounts.max_accounts } }
  with saved_state.Store = database.open(options) {
    members.add_admin_from_env("ADMIN_NAME", "ADMIN_PASSWORD", database, role: Role.admin.rank)
    cores.each(config.core_count(port), _ => {
      http.serve(
        host,
        port,
        http_config,
        sign_in,
        http.coded_errors,
        add_routes,
        store: database.upkeep(),
      )
    })
  }
}
