// The list of an application's requests for corrections. The open ones are in the application and
// those that have ended are in a table, so the store can't cut its pages.
import server/store
import ./application { Application }
import ./corrections { CorrectionsRequest, End, EndedRequests }
import ./paging { Paging }

// A department's name and a request's number, which is the list's order.
pub type Place = (Text, Int)

pub data Listed { place: Place, request: Frozen<CorrectionsRequest>, end: End? }

fn cursor(id: Str, place: Place) -> Text { "{id}.{place.0}.{place.1}" }

// The last place on the page before. As in the store's lists, anything but one of this list's own
// cursors gets the first page.
fn page_follows(id: Str, paging: Paging) -> Place? {
  (department, number) = (try paging.from.strip_prefix("{id}.")).cut('.')
  ("{department}", try (try number).to_int())
}

// The application's open requests that come after a place.
fn open_after(application: Application, after: Place?) -> List<Listed> {
  var open = List<Listed>()
  for department, review in application.reviews {
    for number, request in review.requests {
      place: Place = (department, number)
      if after is some(last) and place <= last { continue }
      open.push(Listed { place, request, end: none })
    }
  }

  open
}

// The first few of the application's ended requests that come after a place.
fn ended_after(id: Str, ended: EndedRequests, after: Place?, count: Size) -> List<Listed> {
  rows = ended.all().under(id).after(after.map(last => ("{id}", last.0, last.1)))
  rows.limit(count).to_list().map(((key, row)) => {
    Listed { place: (key.1, key.2), request: row.request, end: row.end }
  })
}

// One page of the list. `id` is the application's.
pub fn page(
  id: Str,
  application: Application,
  ended: EndedRequests,
  paging: Paging,
) -> store.Page<Listed> {
  after = page_follows(id, paging)

  // One more than fits shows whether there's another page.
  var requests = ended_after(id, ended, after, paging.limit + 1) + open_after(application, after)
  requests.sort_by(listed => listed.place)
  if requests.size <= paging.limit { return store.Page { items: requests } }

  requests.truncate(paging.limit)
  store.Page { next: cursor(id, requests[paging.limit - 1].place), items: requests }
}
