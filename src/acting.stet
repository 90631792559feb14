// The one way in which routes change an application.
import server/http { Request, Response, SignedIn, Staff }
import ./action { Action }
import ./state { database }
import ./views

// Takes the action as the caller, and replies with the application as it then is.
pub fn act(caller: SignedIn<Text>, request: Request, id: Str, action: Action) -> Response {
  database.write(request, caller, (state, tx) => {
    application = state.act(edit tx, id, action)
    http.json_of(200, views.in_full(state, id, application, tx.now))
  })
}

pub fn act_as_clerk(clerk: Staff<Text>, request: Request, id: Str, action: Action) -> Response {
  act(http.caller_of_staff(clerk), request, id, action)
}
