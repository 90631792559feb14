// The whole reply for each refusal that isn't simply a 409 with its name as the code. The quota and
// the daily limit are slow to reach, so their own tests check theirs.
import server/scenarios { Reply, checkpoint, move_clock }
import ./plans { Plan, plan_with_freds_request }
import ./scenes { clerk, pay_fee, send_sheets, set_review_days, submit, with_server, withdraw_as }

with scenarios

fn sent(reply: Reply) -> Text { "{reply.status()} {reply.body}" }

test "a refusal is sent with its status, code, message and field" {
  with_server(() => {
    Plan { path, ann, fred, .. } = plan_with_freds_request()
    expect sent(pay_fee(path, 1, 500, "Reçu 1"))
      == `400 {"error":"bad_request","message":"reference: must have only printable ASCII `
        + `characters","field":"reference"}`
    expect sent(send_sheets(ann, path, [".."], 1))
      == `400 {"error":"bad_request","message":"sheets: a new sheet can't be numbered . or ..",`
        + `"field":"sheets"}`
    expect sent(clerk().post("/users", `{"name":"Fay","role":"reviewer"}`))
      == `400 {"error":"bad_request","message":"A reviewer needs a department, and an applicant `
        + `has none."}`
    expect sent(submit(fred))
      == `403 {"error":"not_allowed","message":"Your role may not do that."}`
    expect sent(withdraw_as(ann, path, "A-1"))
      == `409 {"error":"corrections_open","message":"That sheet is outstanding. You can answer the `
        + `request for corrections."}`

    for number in 3..=50 { set_review_days("d{number}", 5) }
    expect sent(clerk().put("/departments/parks", `{"review_days":5}`))
      == `409 {"error":"conflict","message":"There are too many departments."}`
  })
}

test "only the log says how far behind the clock is" {
  with_server(() => {
    ann = plan_with_freds_request().ann
    move_clock(-2h - 500ms)
    since = checkpoint()
    expect sent(submit(ann))
      == `503 {"error":"clock_behind","message":"The server's clock seems wrong, so nothing was `
        + `saved."}`
    expect since.log_lines().any(line => line.contains("the clock is 7200 seconds behind"))
  })
}
