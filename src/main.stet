// Permit Dependency Clerk, a service that takes building plans through a city's reviews.
// NOTES.md lists the rules that must always hold, and README.md says what checks each of them.

import codec
import cores
import settings
import system
import server/auth
import server/config
import server/http
import server/saved_state
import ./application_routes
import ./department_routes
import ./fee_routes
import ./queue_routes
import ./review_routes
import ./state { ClockTrust, clerk_role, database }
import ./user_routes

fn add_routes(edit router: http.Router<Text>) {
  department_routes.add_routes(edit router)
  user_routes.add_routes(edit router)
  queue_routes.add_routes(edit router)
  router.health("/healthz", () => true)

  // A change to the largest application takes about 1.3 s, if every review has the most requests
  // and answers. Its reply is 57 MB, or 200 MB if all of their text has to be escaped.
  router.with(http.Options { cpu: 5s, memory: 1 << 30 }, group => {
    application_routes.add_routes(edit group)
    review_routes.add_routes(edit group)
    fee_routes.add_routes(edit group)
  })
}

fn sign_in(clerks: config.Tokens, request: http.SignInRequest) -> auth.SignIn<Text> {
  if auth.verify_token(request.bearer(), clerks) is some(proof) {
    // The prefix keeps a clerk's name from ever being a stored user's id.
    return auth.by_proof_lookup(proof, clerk => :found("clerk:{clerk.id}", clerk_role))
  }

  auth.by_hash(request.bearer(), hash => {
    (id, _) = database.state().users.find(it => it.token_hash, codec.hex(hash)) else return :unknown
    :found(id, 0)
  })
}

fn main() {
  system.private_file_modes()  // so that this machine's other users can't read what it saves
  host = settings.host("HOST") else "127.0.0.1"
  port = settings.port("PORT") else 8080
  clerks = config.tokens_from_env("CLERK_TOKENS")
  clock_trust = ClockTrust { is_trusted: settings.int("TRUST_CLOCK", 0, 1) == 1 }
  http_config = http.Config { max_body: 65_536, staff_role: clerk_role }

  // Check the settings first, since opening the data may upgrade it, and that can't be undone.
  http_config.validate(host)
  with settings.Given = settings.give(clock_trust), saved_state.Store = database.open() {
    cores.each(config.core_count(port), _ => {
      http.serve(
        host,
        port,
        http_config,
        request => sign_in(clerks, request),
        http.coded_errors,
        add_routes,
        store: database.upkeep(),
      )
    })
  }
}
