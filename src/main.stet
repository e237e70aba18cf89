// Curators define skeleton templates, volunteers record bone fragments, and the server works out
// the minimum number of animals in any part of a dig. NOTES.md lists the rules that must hold.

import cores
import settings
import system
import server/auth
import server/config
import server/http
import server/members
import server/saved_state
import ./access { Role }
import ./accounts
import ./counts
import ./digs
import ./fragments
import ./history
import ./report_checks
import ./reports
import ./selections
import ./state { database }
import ./templates

fn add_routes(edit router: http.Router<Text>) {
  accounts.add_routes(edit router)
  templates.add_routes(edit router)
  digs.add_routes(edit router)
  fragments.add_routes(edit router)
  history.add_routes(edit router)
  selections.add_routes(edit router)
  counts.add_routes(edit router)
  reports.add_routes(edit router)
  report_checks.add_routes(edit router)
  router.health("/healthz", () => true)
}

fn sign_in(request: http.SignInRequest) -> auth.SignIn<Text> {
  members.identify_caller(request, database.members())
}

fn main() {
  system.private_file_modes()  // so that this machine's other users can't read what it saves
  host = settings.host("HOST") else "127.0.0.1"
  port = settings.port("PORT") else 8080
  http_config = http.Config {
    max_body: 65_536,
    staff_role: Role.curator.rank,
    logged_params: ["species", "dig", "label", "name", "id"],  // so the log shows who changed what
  }

  // Check the settings first, since opening the data may upgrade it, and that can't be undone.
  http_config.validate(host)
  with saved_state.Store = database.open() {
    with settings.Given = settings.give(accounts.set_up_admin()) {
      cores.each(config.core_count(port), _ => {
        http.serve(
          host,
          port,
          http_config,
          sign_in,
          http.coded_errors,
          add_routes,
          store: database.upkeep(),
        )
      })
    }
  }
}
