// Stores a manual's translated screenshots, and serves the best current one for each language.
// NOTES.md lists what must always hold, and README.md says how each of those rules is checked.

import cores
import settings
import system
import server/attachments
import server/auth
import server/config
import server/http
import server/members
import server/saved_state
import server/saved_state_disk
import ./access
import ./accounts
import ./languages
import ./teams
import ./releases
import ./tables
import ./bars
import ./pictures
import ./uploads
import ./quota
import ./downloads
import ./builders
import ./retakes
import ./state { database }

// No route sends an attachment without the label that `downloads.send` gives it.
claim never uses attachments.show except [downloads.send]
claim never uses attachments.send

// No route deletes an account but the one that asks for its password.
claim never uses members.remove_account except [accounts.leave]

const store_options = saved_state.Options { files: quota.per_team }

fn add_routes(edit router: http.Router<Text>) {
  accounts.add_routes(edit router)
  languages.add_routes(edit router)
  teams.add_routes(edit router)
  releases.add_routes(edit router)
  tables.add_routes(edit router)
  bars.add_routes(edit router)
  pictures.add_routes(edit router)
  uploads.add_routes(edit router)
  builders.add_routes(edit router)
  retakes.add_routes(edit router)
  router.health("/healthz", () => true)
}

fn sign_in(request: http.SignInRequest) -> auth.SignIn<Text> {
  members.identify_caller(request, database.members())
}

fn main() {
  system.private_file_modes()  // so that this machine's other users can't read what it saves
  host = settings.host("HOST") else "127.0.0.1"
  port = settings.port("PORT") else 8080
  http_config = http.Config { max_body: 65_536, staff_role: access.coordinator_role }

  // Check the settings first, since opening the data may upgrade it, and that can't be undone.
  http_config.validate(host)
  with saved_state.Store = saved_state_disk.open(database, store_options) {
    role = access.next_administrator_role(database.members())
    members.add_admin_from_env("ADMIN_NAME", "ADMIN_PASSWORD", database, role)
    cores.each(config.core_count(port), _ => {
      http.serve(
        host,
        port,
        http_config,
        sign_in,
        http.coded_errors,
        add_routes,
        store: database.upkeep(),
      )
    })
  }
}
