// Reading an application, its history and the lists. Each takes a Viewer, and gives just what they
// may see.
part of state

// An application that the viewer may not see gets 404, as if it didn't exist.
pub fn State.application(self, viewer: Viewer, id: Str) -> Application {
  claim succeeds == (@visible_row(viewer, id) is not none)
  claim if succeeds { identical(@applications.row(id), some(result)) }

  application = error.found(@applications.get(id))
  if not viewer.may_see(application) { fail error.not_found() }
  application
}

// One page of the applications that the viewer may see, oldest first.
pub fn State.visible_applications<Item: Owned>(
  self,
  viewer: Viewer,
  paging: Paging,
  to_item: fn(Text, Application) -> Item,
) -> store.Page<Item> {
  claim every item in result.items {
    any id: Text {
      @visible_row(viewer, id) is some(row) and identical(to_item(id, row), item)
    }
  }

  match viewer.standing {
    :clerk => @page_of_visible(viewer, @applications.all(), paging, to_item)
    :applicant => {
      own = @applications.all_with_key(it => it.applicant, viewer.id)
      @page_of_visible(viewer, own, paging, to_item)
    }
    :reviewer(department) => {
      assigned = @applications.all_with_key(it => it.department, department)
      @page_of_visible(viewer, assigned, paging, to_item)
    }
  }
}

// A page and its `next` are cut from a walk that has every visible application and no other, so a
// hidden one isn't even skipped.
fn State.page_of_visible<O: store.Order<Text, Application, store.InMemory>, Item: Owned>(
  self,
  viewer: Viewer,
  take rows: store.Iter<Text, Application, store.InMemory, O>,
  paging: Paging,
  to_item: fn(Text, Application) -> Item,
) -> store.Page<Item> {
  require not rows.has_started
  proved require rows.plan.is_exact and not rows.plan.is_limited
  proved require every id: Text { identical(rows.plan.rows.get(id), @visible_row(viewer, id)) }

  rows.page(paging.from, paging.limit, (id, row) => to_item(id, row))
}

// One page of the applications that are waiting on a department that the viewer follows, oldest
// first. It leaves out those for which `to_item` returns none.
pub fn State.open_applications<Item: Owned>(
  self,
  viewer: Viewer,
  paging: Paging,
  to_item: fn(Text, Application) -> Item?,
) -> store.Page<Item> {
  @open_rows(viewer).page(paging.from, paging.limit, to_item)
}

fn State.open_rows(
  self,
  viewer: Viewer,
) -> store.Iter<Text, Application, store.InMemory, store.ByIndex<Text>> {
  claim fails == (viewer.standing is :applicant)
  claim if succeeds {
    not result.has_started and result.plan.is_exact and not result.plan.is_limited
  }

  // The walk has every application with a running review that the viewer follows, and no other.
  claim if succeeds {
    every id: Text {
      if @visible_row(viewer, id) is some(row) and any department, review in row.reviews {
        review.stage is :in_review and viewer.follows(department)
      } {
        identical(result.plan.rows.get(id), some(row))
      } else {
        not result.plan.rows.has(id)
      }
    }
  }

  key: Text = match viewer.standing {
    :clerk => any_department
    :reviewer(department) => department
    :applicant => fail Refusal.not_allowed.to_error()
  }

  @applications.all_with_key(it => it.waiting_on, key)
}

// One page of the applications that have a sheet for a clerk to assign, oldest first.
pub fn State.unassigned_applications<Item: Owned>(
  self,
  viewer: Viewer,
  paging: Paging,
  to_item: fn(Text, Application) -> Item,
) -> store.Page<Item> {
  // A full page of the longest lists of sheets is only a few MB, so it isn't cut short.
  @unassigned_rows(viewer)
    .page(paging.from, paging.limit, (id, row) => to_item(id, row), max_bytes: system.no_limit)
}

fn State.unassigned_rows(
  self,
  viewer: Viewer,
) -> store.Iter<Text, Application, store.InMemory, store.ByIndex<Text>> {
  claim succeeds == (viewer.standing is :clerk)
  claim if succeeds {
    not result.has_started and result.plan.is_exact and not result.plan.is_limited
  }

  // The walk has every application with a sheet that no department has, and no other.
  claim if succeeds {
    every id: Text {
      if @applications.row(id) is some(row) and row.has_unassigned_sheet() {
        identical(result.plan.rows.get(id), some(row))
      } else {
        not result.plan.rows.has(id)
      }
    }
  }

  if viewer.standing is not :clerk { fail Refusal.not_allowed.to_error() }
  @applications.all_with_key(it => it.needs_assigning, true)
}

// One page of what has happened to an application, oldest first.
pub fn State.events(self, viewer: Viewer, id: Str, paging: Paging) -> store.Page<Event> {
  claim succeeds == (@visible_row(viewer, id) is not none)
  claim if succeeds {
    every event in result.items {
      any key: (Text, Text) { key.0 == id and identical(@history.row(key), some(event)) }
    }
  }

  _ = @application(viewer, id)
  @history.all().under(id).page(paging.from, paging.limit, (_, event) => event)
}

// One page of an application's requests for corrections, open or ended.
pub fn State.corrections(self, viewer: Viewer, id: Str, paging: Paging) -> store.Page<Listed> {
  claim succeeds == (@visible_row(viewer, id) is not none)

  corrections_list.page(id, @application(viewer, id), @ended_requests, paging)
}
