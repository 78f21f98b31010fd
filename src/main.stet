// A task board that rates junior developers by topic, and offers them work slightly above their
// level. NOTES.md lists the rules that must always hold, and README.md says how each is checked.

import cores
import settings
import system
import server/auth
import server/config
import server/http
import server/members
import server/saved_state
import ./accounts
import ./asking
import ./audit
import ./board
import ./fairness
import ./handover
import ./mentors
import ./new_mentor
import ./offers
import ./people
import ./privacy
import ./progress
import ./risks
import ./state { admin_role, database }
import ./verdicts

fn add_routes(edit router: http.Router<Text>) {
  accounts.add_routes(edit router)
  people.add_routes(edit router)
  mentors.add_routes(edit router)
  board.add_routes(edit router)
  offers.add_routes(edit router)
  asking.add_routes(edit router)
  verdicts.add_routes(edit router)
  new_mentor.add_routes(edit router)
  handover.add_routes(edit router)
  risks.add_routes(edit router)
  progress.add_routes(edit router)
  audit.add_routes(edit router)
  router.health("/healthz", () => true)
}

fn sign_in(request: http.SignInRequest) -> auth.SignIn<Text> {
  members.identify_caller(request, database.members())
}

fn main() {
  system.private_file_modes()  // so that this machine's other users can't read what it saves
  host = settings.host("HOST") else "127.0.0.1"
  port = settings.port("PORT") else 8080
  http_config = http.Config { max_body: 65_536, logged_params: ["id"], staff_role: admin_role }

  // Check the settings first, since opening the data may upgrade it, and that can't be undone.
  http_config.validate(host)
  with saved_state.Store = database.open() {
    people.add_admin()
    cores.each(config.core_count(port), _ => {
      http.serve(
        host,
        port,
        http_config,
        sign_in,
        http.coded_errors,
        add_routes,
        store: database.upkeep(),
      )
    })
  }
}
