// The reviews whose clocks are running. A clerk sees every department's, and a reviewer their own.
import json { Json }
import server/http { Request, SignedIn }
import server/verbs { Verbs }
import ./application { Application }
import ./department { DepartmentName }
import ./paging { Paging }
import ./state { State, Viewer, database }
import ./views { ReviewTime }

pub fn add_routes(edit router: http.Router<Text>) {
  router.read("GET /reviews/open", list_open)
  router.read("GET /reviews/overdue", list_overdue)
}

data Entry { id: Text, address: Text, reviews: Map<DepartmentName, ReviewTime> }
data Queue is Json { applications: List<Entry>, next: Text? }

fn list_open(caller: SignedIn<Text>, request: Request, paging: Paging) -> Queue {
  list(caller, request, paging, only_overdue: false)
}

fn list_overdue(caller: SignedIn<Text>, request: Request, paging: Paging) -> Queue {
  list(caller, request, paging, only_overdue: true)
}

fn list(caller: SignedIn<Text>, request: Request, paging: Paging, only_overdue: Bool) -> Queue {
  now = Clock.now()
  database.read(request, state => {
    viewer = state.viewer(caller)
    page = state.open_applications(viewer, paging, (id, application) => {
      entry(state, viewer, id, application, now, only_overdue)
    })

    Queue { applications: page.items, next: page.next }
  })
}

// The application's place in the viewer's queue, if it has one.
fn entry(
  state: State,
  viewer: Viewer,
  id: Str,
  application: Application,
  now: Moment,
  only_overdue: Bool,
) -> Entry? {
  // It has every running review that the viewer follows, or every overdue one, and no other.
  claim every department: DepartmentName {
    (result is some(listed) and listed.reviews.has(department))
      == (application.reviews.get(department) is some(review)
        and viewer.follows(department)
        and if only_overdue {
          views.is_late(state, department, review, now)
        } else {
          review.stage is :in_review
        })
  }

  claim if result is some(listed) { listed.id == id and not listed.reviews.is_empty() }

  var reviews = Map<DepartmentName, ReviewTime>()
  for department, review in application.reviews {
    if review.stage is not :in_review or not viewer.follows(department) { continue }
    time = views.review_time(state, department, review, now)
    if time.overdue or not only_overdue { reviews[department] = time }
  }

  if reviews.is_empty() { none } else { Entry { id, address: application.address, reviews } }
}
