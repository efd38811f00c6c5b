// A service for mail forwarding orders. NOTES.md lists what must always hold.

import cores
import settings
import system
import server/auth
import server/config
import server/http
import server/members
import server/saved_state
import ./accounts
import ./order_routes
import ./roles { Role }
import ./sorting_routes
import ./state { database }

fn add_routes(edit router: http.Router<Text>) {
  accounts.add_routes(edit router)
  order_routes.add_routes(edit router)
  sorting_routes.add_routes(edit router)
  router.health("/healthz", () => true)
}

fn sign_in(request: http.SignInRequest) -> auth.SignIn<Text> {
  members.identify_caller(request, database.members())
}

// HOSTS lists the names that the server answers to, and DATA is the folder for its data.
fn main() {
  system.private_file_modes()  // so that this machine's other users can't read what it saves
  host = settings.host("HOST") else "127.0.0.1"
  port = settings.port("PORT") else 8080

  http_config = http.Config {
    max_body: 131_072,  // An ending for 50 names fits, even if every character is escaped.
    staff_role: Role.postmaster.level,
    logged_params: ["id"],  // The log shows each write's :id, so it mustn't be a secret.
  }

  // Check the settings first, since opening the data may upgrade it, and that can't be undone.
  http_config.validate(host)

  store_options = saved_state.Options {
    members: members.Options { max_hourly_sign_ups_per_ip: 60 },
    max_change_bytes: system.no_limit,  // `update_keys` may have to change every order at once.
  }

  with saved_state.Store = database.open(store_options) {
    state.add_postmaster()

    // A weak password stops the start before the upgrade, and a refused upgrade before the password
    // is saved. Either way, the last release can still start.
    new_password = state.new_postmaster_password()
    state.update_keys()
    if new_password is some(password) { password.save() }

    // Up to four cores serve requests. They share what's provided above, and each has its own
    // copy of anything that's created inside this call.
    cores.each(config.core_count(port), _ => {
      http.serve(
        host,
        port,
        http_config,
        sign_in,
        http.coded_errors,
        add_routes,
        store: database.upkeep(),
      )
    })
  }
}
