// Checks the built server, on real sockets and files.
//
// This runs in an empty folder, with the program's path in PROGRAM, a free port in PORT, and its
// address in URL.
import exec
import settings
import web

const clerk_token: Literal = "the-clerks-token-for-this-script"

// Starts the server, and waits until it says that it's ready.
fn start() -> exec.Child {
  program = settings.program("PROGRAM") else panic("PROGRAM isn't set")
  options = exec.Start {
    output: :pipe,
    error: :inherit,
    settings: [exec.EnvVar { name: "CLERK_TOKENS", value: "carla:{clerk_token}" }],
    overrides: exec.any_environment(),
  }

  :started(server) = exec.start(program, options) else panic("the server didn't start")
  if Exec.stream(server, :output)?.next() is none { panic("the server didn't start") }
  server
}

fn main() {
  url = settings.url("URL") else panic("URL isn't set")
  clerk = web.Client { site: web.site(url), auth: web.bearer_from_secret(clerk_token, url) }
  var server = start()
  _ = clerk.request("/departments/fire", web.Request {
    method: "PUT",
    body: :json(`{"review_days":5}`),
  })

  // The department is really on the disk.
  _ = exec.stop(server, :kill, 0s)
  server = start()
  if not clerk.get("/departments").body.contains("fire") { panic("the department is lost") }

  if exec.stop(server, :term, 10s) is not :exited(0) { panic("the server didn't stop cleanly") }
}
