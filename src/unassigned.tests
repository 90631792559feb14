// The clerks' list of applications that have a sheet which no department has.
import json
import server/scenarios { Reply, anonymous, kill, start }
import ./scenes {
  applicant, apply_for_permit, approve_as, assign_sheets, clerk, reviewer, send_sheets, with_server,
  withdraw_as,
}

with scenarios

fn unassigned(query: Str = "") -> Reply { clerk().get("/reviews/unassigned{query}") }

// The whole reply for a list that has just this application, with these sheets.
fn only(path: Str, sheets: List<Text>) -> Text {
  entry = json.object()
    .put("id", path.trim_prefix("/applications/"))
    .put("address", "12 Elm Street")
    .put("unassigned_sheets", sheets)
  "\{\"applications\":[{entry.finish()}]}"
}

const empty = `{"applications":[]}`

test "an application is listed just while it has an unassigned sheet, however that came about" {
  with_server(() => {
    (ann, fred) = (applicant("ann"), reviewer("fire"))
    path = apply_for_permit(ann, ["A-1", "A-2"])
    expect unassigned().body == only(path, ["A-1", "A-2"])
    _ = assign_sheets(path, "fire", ["A-1"])
    expect unassigned().body == only(path, ["A-2"])
    _ = assign_sheets(path, "fire", ["A-1", "A-2"])
    expect unassigned().body == empty

    expect approve_as(fred, path, "fire", `{"A-1":1,"A-2":1}`).status() == 200
    _ = send_sheets(ann, path, ["A-3"], 1)
    expect unassigned().body == only(path, ["A-3"])
    kill()
    start([])
    expect unassigned().body == only(path, ["A-3"])

    _ = withdraw_as(ann, path, "A-3")
    expect unassigned().body == empty
    _ = send_sheets(ann, path, ["A-3"], 1)
    _ = assign_sheets(path, "fire", ["A-1"])
    expect unassigned().body == only(path, ["A-2", "A-3"])
  })
}

test "the unassigned list is paged oldest first, and is for clerks alone" {
  with_server(() => {
    (ann, bob, fred) = (applicant("ann"), applicant("bob"), reviewer("fire"))
    paths = [ann, bob, ann].map(owner => apply_for_permit(owner, ["A-1"]))
    _ = assign_sheets(paths[1], "fire", ["A-1"])

    first = unassigned("?limit=1")
    expect first.int_at("applications.size") == 1
    expect paths[0].ends_with(first.text_at("applications.0.id"))
    expect unassigned("?limit=1&from={first.text_at("next")}").body == only(paths[2], ["A-1"])

    expect [ann, fred, anonymous()].map(caller => caller.get("/reviews/unassigned").status())
      == [403, 403, 401]
  })
}

test "a page has as many applications as its limit, even if each has the most sheets" {
  set_time_limit(120s)
  with_server(() => {
    ann = applicant("ann")
    numbers = List.filled_by(1_000, at => at.zero_pad(20))
    for _ in 0..30 { _ = apply_for_permit(ann, numbers.map(it => it[..])) }

    page = unassigned("?limit=30")
    expect page.int_at("applications.size") == 30 and not page.contains("next")
  })
}
