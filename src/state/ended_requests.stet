// Moving the requests for corrections that a step has ended into their table.
part of state

// Keeps the requests for corrections that were open in `was`, and aren't `now`.
fn keep_ended(edit ended: EndedRequests, id: Str, was: Application, now: Application, end: End) {
  claim only_adds(old ended, ended)
  claim every department, review in was.reviews {
    has_ended(ended, id, department, review, now, end)
  }

  for department, review in was.reviews {
    invariant every name, done in was.reviews {
      _rest.has(name) or has_ended(ended, id, name, done, now, end)
    }

    keep_ended_of(edit ended, id, department, review, now, end)
  }
}

fn keep_ended_of(
  edit ended: EndedRequests,
  id: Str,
  department: DepartmentName,
  was: Review,
  now: Application,
  end: End,
) {
  claim only_adds(old ended, ended)
  claim has_ended(ended, id, department, was, now, end)

  for number, request in was.requests {
    invariant every done, asked in was.requests {
      _rest.has(done)
        or now.request(department, done) is not none
        or identical(ended.row((id, department, done)), some(Ended { request: asked, end }))
    }

    if now.request(department, number) is none {
      ended.insert((id, department, number), Ended { request, end })
    }
  }
}

spec fn only_adds(was: EndedRequests, now: EndedRequests) -> Bool {
  every key: (Text, Text, Int) {
    was.row(key) is none or identical(now.row(key), was.row(key))
  }
}

spec fn has_ended(
  ended: EndedRequests,
  id: Str,
  department: DepartmentName,
  was: Review,
  now: Application,
  end: End,
) -> Bool {
  every number, request in was.requests {
    now.request(department, number) is not none
      or identical(ended.row((id, department, number)), some(Ended { request, end }))
  }
}
