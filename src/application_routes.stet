// Submitting an application, revising or withdrawing its sheets, reading it, and issuing its
// permit.
import json { Json }
import server/http { Request, Response, SignedIn, Staff }
import server/verbs { Verbs }
import ./acting { act, act_as_clerk, show }
import ./action { Action, Submission, Withdrawal }
import ./paging { Paging }
import ./sheet { Drawings, SheetNumber }
import ./state { database }
import ./views { ListedView, Summary }
import ./words { Label, Remark }

pub fn add_routes(edit router: http.Router<Text>) {
  router.read("GET /applications", list)
  router.read("GET /applications/:id", show)
  router.read("GET /applications/:id/history", show_history)
  router.read("GET /applications/:id/corrections", list_corrections)
  router.write("DELETE /applications/:id/sheets/:number", withdraw_sheet)
  router.write("POST /applications/:id/permit", issue_permit)

  // This leaves room for the most sheets, each at its longest.
  router.with(http.Options { max_body: 4 << 20 }, group => {
    group.write("POST /applications", submit)
    group.write("POST /applications/:id/sheets", revise)
  })
}

data ApplicationList is Json { applications: List<Summary>, next: Text? }

fn list(caller: SignedIn<Text>, request: Request, paging: Paging) -> ApplicationList {
  database.read(request, state => {
    page = state.visible_applications(
      state.viewer(caller),
      paging,
      (id, application) => views.summary(id, application),
    )
    ApplicationList { applications: page.items, next: page.next }
  })
}

data EventView { by: Text, at: Moment, action: Action }
data History is Json { events: List<EventView>, next: Text? }

fn show_history(caller: SignedIn<Text>, request: Request, id: Str, paging: Paging) -> History {
  database.read(request, state => {
    page = state.events(state.viewer(caller), id, paging)
    events = page.items.map(event => EventView {
      by: event.signature.by,
      at: event.signature.at,
      action: event.action,
    })

    History { events, next: page.next }
  })
}

data CorrectionsList is Json { requests: List<ListedView>, next: Text? }

fn list_corrections(
  caller: SignedIn<Text>,
  request: Request,
  id: Str,
  paging: Paging,
) -> CorrectionsList {
  database.read(request, state => {
    page = state.corrections(state.viewer(caller), id, paging)
    CorrectionsList { requests: page.items.map(views.listed_view), next: page.next }
  })
}

data ApplicationBody is Json { address: Label, description: Remark, sheets: Drawings }

fn submit(caller: SignedIn<Text>, request: Request, new: ApplicationBody) -> Response {
  database.write(request, caller, (state, tx) => {
    (id, application) = state.submit(edit tx, new.address, new.description, new.sheets)
    http.json_of(201, views.in_full(state, id, application, tx.now))
  })
}

data SheetsBody is Json { sheets: Drawings }

fn revise(caller: SignedIn<Text>, request: Request, id: Str, new: SheetsBody) -> Response {
  act(caller, request, id, :submit_sheets(Submission { sheets: new.sheets }))
}

fn withdraw_sheet(
  caller: SignedIn<Text>,
  request: Request,
  id: Str,
  number: SheetNumber,
) -> Response {
  act(caller, request, id, :withdraw_sheet(Withdrawal { sheet: number }))
}

fn issue_permit(clerk: Staff<Text>, request: Request, id: Str) -> Response {
  act_as_clerk(clerk, request, id, :issue_permit)
}
