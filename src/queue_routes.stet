// The lists of work that's waiting. A clerk sees the sheets that need assigning, and every
// department's running reviews. A reviewer sees their own department's.
import json { Json }
import server/http { Request, SignedIn, Staff }
import server/verbs { Verbs }
import ./application { Application }
import ./department { DepartmentName }
import ./paging { Paging }
import ./sheet { SheetNumber }
import ./state { State, Viewer, database }
import ./views { ReviewTime }

pub fn add_routes(edit router: http.Router<Text>) {
  router.read("GET /reviews/open", list_open)
  router.read("GET /reviews/overdue", list_overdue)
  router.read("GET /reviews/unassigned", list_unassigned)
}

data Unassigned { id: Text, address: Text, unassigned_sheets: List<SheetNumber> }
data UnassignedList is Json { applications: List<Unassigned>, next: Text? }

fn list_unassigned(clerk: Staff<Text>, request: Request, paging: Paging) -> UnassignedList {
  caller = http.caller_of_staff(clerk)
  database.read(request, state => {
    page = state.unassigned_applications(state.viewer(caller), paging, (id, application) => {
      Unassigned {
        id,
        address: application.address,
        unassigned_sheets: application.unassigned_sheets(),
      }
    })

    UnassignedList { applications: page.items, next: page.next }
  })
}

data Entry { id: Text, address: Text, reviews: Map<DepartmentName, ReviewTime> }
data Queue is Json { applications: List<Entry>, next: Text? }

fn list_open(caller: SignedIn<Text>, request: Request, paging: Paging) -> Queue {
  list(caller, request, paging, only_overdue: false)
}

fn list_overdue(caller: SignedIn<Text>, request: Request, paging: Paging) -> Queue {
  list(caller, request, paging, only_overdue: true)
}

fn list(caller: SignedIn<Text>, request: Request, paging: Paging, only_overdue: Bool) -> Queue {
  now = Clock.now()
  database.read(request, state => {
    viewer = state.viewer(caller)
    page = state.open_applications(viewer, paging, (id, application) => {
      entry(state, viewer, id, application, now, only_overdue)
    })

    Queue { applications: page.items, next: page.next }
  })
}

// The application's place in the viewer's queue, if it has one.
fn entry(
  state: State,
  viewer: Viewer,
  id: Str,
  application: Application,
  now: Moment,
  only_overdue: Bool,
) -> Entry? {
  // It has every running review that the viewer follows, or every overdue one, and no other.
  claim every department: DepartmentName {
    (result is some(listed) and listed.reviews.has(department))
      == (application.reviews.get(department) is some(review)
        and viewer.follows(department)
        and if only_overdue {
          views.is_late(state, department, review, now)
        } else {
          review.stage is :in_review
        })
  }

  claim if result is some(listed) { listed.id == id and not listed.reviews.is_empty() }

  var reviews = Map<DepartmentName, ReviewTime>()
  for department, review in application.reviews {
    if review.stage is not :in_review or not viewer.follows(department) { continue }
    time = views.review_time(state, department, review, now)
    if time.overdue or not only_overdue { reviews[department] = time }
  }

  if reviews.is_empty() { none } else { Entry { id, address: application.address, reviews } }
}
