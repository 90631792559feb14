// The limits on one caller's applications, or requests for corrections, in a day.
import tasks
import time
import server/scenarios { Reply, TestClient, kill, move_clock, start }
import ./plans { plan_for_fire }
import ./scenes {
  applicant, application_body, apply_for_permit, approve_as, assign_sheets, clerk, drawings,
  expect_over_quota, request_corrections_as, register_applicant, reviewer, send_sheets, submit,
  with_server, with_token,
}

with scenarios

// A scene begins on 2027-03-01, at 09:00. Its clock moves by whole milliseconds.
fn set_clock(timestamp: Str) {
  wanted = time.parse(timestamp) else panic("it's a time")
  move_clock(Duration.from_ms(wanted.ms() - Clock.now().ms()))
}

fn expect_limited(reply: Reply) {
  expect reply.status() == 429
  expect reply.body == `{"error":"daily_limit","message":"You have reached the limit for one day."}`
}

test "an applicant submits 1,000 applications in a UTC day, and their other steps go on" {
  set_time_limit(120s)
  with_server(() => {
    account = register_applicant("ann")
    ann = with_token("ann", account.text_at("token"))
    path = apply_for_permit(ann, ["A-1"])
    for _ in 2..1_000 { expect submit(ann).status() == 201 }

    keyed = ann.with_header("idempotency-key", "last")
    (last, repeat) = (submit(keyed), submit(keyed))
    expect last.status() == 201 and repeat.status() == 201 and repeat.body == last.body

    set_clock("2027-03-01T23:00:00Z")
    refused = submit(ann)
    expect_limited(refused)
    expect refused.header("retry-after") == "3600"

    kill()
    start([])
    expect_limited(submit(ann))
    token = clerk().post("/users/{account.text_at("id")}/token", "").text_at("token")
    renewed = with_token("ann", token)
    expect_limited(submit(renewed))
    expect send_sheets(renewed, path, ["A-1"], 2).status() == 200
    expect submit(applicant("bob")).status() == 201

    set_clock("2027-03-01T23:59:59Z")
    expect submit(renewed).header("retry-after") == "1"
    set_clock("2027-03-02T00:00:00Z")
    expect submit(renewed).status() == 201
  })
}

test "a clock that's behind is refused before the daily limit, which goes by that clock" {
  set_time_limit(120s)
  with_server(() => {
    ann = plan_for_fire().ann
    for _ in 2..1_000 { expect submit(ann).status() == 201 }
    set_clock("2027-03-01T12:00:00Z")
    expect submit(ann).status() == 201

    move_clock(-2h)
    refused = submit(ann)
    expect refused.status() == 503 and refused.text_at("error") == "clock_behind"
    move_clock(2h)
    expect_limited(submit(ann))
  })
}

// Makes fire's request with this number, which withdraws the one before it.
fn ask(asker: TestClient, path: Str, number: Int) -> Reply {
  request_corrections_as(
    asker,
    path,
    "fire",
    `{"A-1":1}`,
    if number == 1 { [] } else { [number - 1] },
  )
}

// Returns the path of a new application, whose only sheet is fire's.
fn application_for_fire() -> Text {
  path = apply_for_permit(applicant("ann"), ["A-1"])
  expect assign_sheets(path, "fire", ["A-1"]).status() == 200
  path
}

const open_request = "reviews.fire.corrections.requests.0.number"

test "a reviewer makes 1,000 requests in a UTC day across applications, and can still approve" {
  set_time_limit(120s)
  with_server(() => {
    (fred, fay) = (reviewer("fire"), reviewer("fire"))
    (first, second) = (application_for_fire(), application_for_fire())
    for number in 1..=600 { expect ask(fred, first, number).status() == 200 }
    expect request_corrections_as(fred, first, "fire", `{"A-1":2}`).text_at("error")
      == "out_of_date"
    for number in 1..=400 { expect ask(fred, second, number).status() == 200 }

    expect_limited(ask(fred, second, 401))
    expect fred.get(second).int_at(open_request) == 400
    expect ask(fay, first, 601).int_at(open_request) == 601
    expect approve_as(fred, second, "fire", `{"A-1":1}`, withdraws: [400]).status() == 200
  })
}

test "of three requests at once, just the 1,000th is saved, and a repeat doesn't count" {
  set_time_limit(120s)
  with_server(() => {
    fred = reviewer("fire")
    paths = List.filled_by(3, _ => application_for_fire())
    for number in 1..999 { expect ask(fred, paths[0], number).status() == 200 }
    keyed = fred.with_header("idempotency-key", "once")
    for _ in 0..2 { expect ask(keyed, paths[0], 999).int_at(open_request) == 999 }

    replies = tasks.map_index(3, at => request_corrections_as(fred, paths[at], "fire", `{"A-1":1}`))
    expect replies.map(reply => reply.status()).sorted() == [200, 429, 429]

    // The limit is only for a request that would be saved.
    expect ask(keyed, paths[0], 999).status() == 200
    expect request_corrections_as(fred, paths[0], "fire", `{"A-1":2}`).text_at("error")
      == "out_of_date"

    kill()
    start([])
    expect_limited(ask(fred, paths[0], 1_000))
    set_clock("2027-03-02T00:00:00Z")
    expect ask(fred, paths[0], 1_000).status() == 200
  })
}

test "an applicant whose quota is used up too isn't told to come back tomorrow" {
  set_time_limit(120s)
  with_server(() => {
    ann = applicant("ann")
    numbers = List.filled_by(100, at => "A{at}")
    body = application_body(drawings(numbers.map(it => it[..]), 1))
    for _ in 0..1_000 { expect ann.post("/applications", body).status() == 201 }

    expect_over_quota(submit(ann))
  })
}
