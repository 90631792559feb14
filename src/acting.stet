// The one way in which routes show or change an application.
import bytes
import error
import server/http { Request, Response, SignedIn, Staff }
import server/rate
import ./action { Action }
import ./state { clerk_role, database }
import ./views { ApplicationView }

// The application as it is now, if the caller may see it.
pub fn show(caller: SignedIn<Text>, request: Request, id: Str) -> ApplicationView {
  now = Clock.now()
  database.read(request, state => {
    views.in_full(state, id, state.application(state.viewer(caller), id), now)
  })
}

// A step saves its whole application again, so a stream of small ones could fill the disk. This is
// the bytes of applications that one caller's steps may cover.
const rewrites = rate.Rate { name: "rewrites", n: 1_000_000, per: 1s, burst: 250_000_000 }

// Fails with 429 if the caller has to wait before another step on this application.
fn limit_rewrites(caller: SignedIn<Text>, request: Request, id: Str) {
  if caller.role == clerk_role { return }
  size = database.read(request, state => {
    bytes.memory_size(state.application(state.viewer(caller), id)) else panic("it has no secret")
  })

  rate.enforce(rewrites, caller.id, size)
}

// Takes the action as the caller, and replies with the application as it then is.
pub fn act(caller: SignedIn<Text>, request: Request, id: Str, action: Action) -> Response {
  limit_rewrites(caller, request, id)
  database.write(request, caller, (state, tx) => {
    // The reply isn't kept for a repeat. It can be far larger than the request, and the caller may
    // have lost the right to see it by then.
    tx.mark_response_secret()
    application = state.act(edit tx, id, action)
    tx.log_after_commit("{tx.user_id} took a step on application {id}")
    http.json_of(200, views.in_full(state, id, application, tx.now))
  }) catch error.Error { code: "already_done", .. } {
    http.json_of(200, show(caller, request, id))
  }
}

pub fn act_as_clerk(clerk: Staff<Text>, request: Request, id: Str, action: Action) -> Response {
  act(http.caller_of_staff(clerk), request, id, action)
}
