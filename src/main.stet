// A service for anonymous floor plan competitions. NOTES.md lists what must never happen, and
// README.md says what stops each of those things.

import cores
import semaphore
import settings
import system
import server/auth
import server/config
import server/http
import server/members
import server/saved_state
import ./accounts
import ./competition_routes
import ./entry_routes
import ./jury_routes
import ./memory
import ./rosters
import ./state { database }

// Only announcements and requests about accounts keep an idempotency key, since each takes memory.
claim never uses saved_state.Database.write except [
  competition_routes.announce,
  accounts.add_routes,
  state.write_each_time,
]

fn add_routes(edit router: http.Router<Text>) {
  // A new read can't be left out of the proofs in state/secrecy.stet by mistake.
  claim before http.Router.adds(_, route, _) { route.writes or state.is_known_read(route.text) }

  accounts.add_routes(edit router)
  competition_routes.add_routes(edit router)
  entry_routes.add_routes(edit router)
  jury_routes.add_routes(edit router)
  router.background(() => state.close_when_due())
  router.background(() => state.measure_closed())
  router.health("/healthz", () => true)
}

fn sign_in(request: http.SignInRequest) -> auth.SignIn<Text> {
  members.identify_caller(request, database.members())
}

fn main() {
  system.private_file_modes()  // so that this machine's other users can't read the sealed entries
  host = settings.host("HOST") else "127.0.0.1"
  port = settings.port("PORT") else 8080
  http_config = http.Config { max_body: 65_536 }

  // Check the settings first, since opening the data may upgrade it, and that can't be undone. Only
  // the rosters have to wait, for the accounts that they name.
  http_config.validate(host)
  with saved_state.Store = database.open() {
    listed = rosters.from_environment(database.members())
    with settings.Given = settings.give(listed),
        memory.Growth = semaphore.Semaphore.new(memory.max_at_once) {
      cores.each(config.core_count(port), _ => {
        http.serve(
          host,
          port,
          http_config,
          sign_in,
          http.coded_errors,
          add_routes,
          store: database.upkeep(),
        )
      })
    }
  }
}
