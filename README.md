# Permit Dependency Clerk

Before a city issues a building permit, departments such as fire and zoning each review the drawings that concern them. This HTTP service runs that process. It sends each drawing to its departments, reopens only the approvals that a revision affects, tracks how long each review takes, and withholds the permit until the fees are settled.

## Who does what

**An applicant** submits an application, which has numbered drawings called *sheets*. Each sheet has a title, a link to its file and that file's SHA-256. The service never fetches the file, so a reviewer should check it against the hash. The applicant may later revise a sheet, add one or withdraw one.

**A clerk** sets up the departments, registers everyone else and gives them tokens. The clerk assigns each sheet to departments, charges fees, and records their payments or waivers. Once every sheet is assigned, every department has approved and every fee is paid or waived, the clerk can issue the permit. After that the application never changes.

**A reviewer** decides for one department. They either approve its sheets or make a *request for corrections*, which names the sheets that are *outstanding*. The applicant can revise those, or send a written *answer*. A reviewer then rules on the answer: accepting it ends the request, and rejecting it leaves the request waiting again.

Each department is allowed a number of days, and its clock stops while it waits for the applicant. A day is any 24 hours, even on a weekend. Any change to an application after it's submitted is called a *step*, and is kept in its history. NOTES.md has the finer rules.

## Taking a plan to its permit

Build the server, and start it with a clerk named Carla:

    stet build
    STET_MEMORY=4G CLERK_TOKENS=carla:replace-with-a-long-random-token tmp/main

Then paste this into another shell, which needs curl and Python. Each step prints the application as it then is, and the last shows its `permit`.

    call() { curl -s -w '\n' -X "$2" "127.0.0.1:8080$3" -H "Authorization: Bearer $1" -H 'Content-Type: application/json' -d "$4"; }
    field() { python3 -c "import json, sys; print(json.load(sys.stdin)['$1'])"; }
    sheets() { printf '{"A-101": {"title": "Floor plan", "url": "https://plans.example/a.pdf", "sha256": "%064d"}}' "$1"; }

    # Carla sets up the fire department, and registers Ann and Fred.
    carla=replace-with-a-long-random-token
    call $carla PUT /departments/fire '{"review_days": 10}'
    ann=$(call $carla POST /users '{"name": "Ann", "role": "applicant"}' | field token)
    fred=$(call $carla POST /users '{"name": "Fred", "role": "reviewer", "department": "fire"}' | field token)

    # Ann submits a plan with one sheet, and Carla gives that to fire.
    plan=/applications/$(call $ann POST /applications '{"address": "12 Elm St", "description": "A porch", "sheets": '"$(sheets 1)}" | field id)
    call $carla PUT $plan/reviews/fire '{"sheets": ["A-101"]}'

    # Fred asks for corrections to revision 1. Ann sends a new file, and Fred approves revision 2.
    call $fred POST $plan/reviews/fire/corrections '{"revisions": {"A-101": 1}, "comment": "Widen the exit."}'
    call $ann POST $plan/sheets '{"sheets": '"$(sheets 2)}"
    call $fred POST $plan/reviews/fire/approval '{"revisions": {"A-101": 2}}'

    # Carla charges $250, records its payment, and issues the permit.
    call $carla POST $plan/fees '{"description": "Plan check", "cents": 25000}'
    call $carla POST $plan/fees/1/payments '{"cents": 25000, "reference": "R-1"}'
    call $carla POST $plan/permit

## Routes

| Route | Who | What it takes or shows |
|-|-|-|
| `PUT /departments/:name` | clerk | `review_days` |
| `GET /departments` | anyone signed in | |
| `POST /users` | clerk | `name`, `role` and a reviewer's `department`. It shows their token, once |
| `GET /users` | clerk | |
| `POST`, `DELETE /users/:id/token` | clerk | It replaces or revokes a token |
| `POST /applications` | applicant | `address`, `description`, `sheets` |
| `GET /applications`, `/applications/:id` | its applicant, its reviewers, clerk | Sheets, reviews, fees, and the `permit` or why it's withheld |
| `GET …/history` | the same | Every step |
| `GET …/corrections` | the same | Every request for corrections, open or ended, with its answers |
| `POST …/sheets` | its applicant | `sheets` that are new or revised |
| `DELETE …/sheets/:number` | its applicant | It withdraws a sheet |
| `PUT …/reviews/:department` | clerk | All of its `sheets`, and a `reason` if an outstanding one is left out |
| `POST …/reviews/:department/approval` | its reviewer | The `revisions` of all its sheets. `withdraws` has the numbers of any open requests |
| `POST …/reviews/:department/corrections` | its reviewer | The `revisions` to correct, a `comment`, and any `withdraws` |
| `POST …/reviews/:department/corrections/:number/answer` | its applicant | A `comment`, and any `sheets` that it cites |
| `POST …/reviews/:department/corrections/:number/acceptance` | its reviewer | The `answer`'s number, and the `revisions` of just the sheets that it cites |
| `POST …/reviews/:department/corrections/:number/rejection` | its reviewer | The `answer`'s number, and a `reason` |
| `POST …/fees` | clerk | `description`, whole `cents` |
| `POST …/fees/:fee/payments` | clerk | `cents`, and a `reference` in printable ASCII |
| `POST …/fees/:fee/waiver` | clerk | `reason` |
| `POST …/permit` | clerk | |
| `GET /reviews/open`, `/reviews/overdue` | clerk, reviewer | Running reviews, with their time used and due dates |
| `GET /reviews/unassigned` | clerk | Applications with a sheet that no department has, oldest first |
| `GET /healthz` | anyone | |

In that table, `…` stands for `/applications/:id`. A long list takes `?limit=` and `?from=`, which is the `next` of the page before. A write that repeats an `Idempotency-Key` header within a day isn't done twice.

A refusal is `{"error": code, "message": …}`. Bad input gets 400, a bad token 401, and an application that the caller may not see 404. src/refusal.stet gives the status and code of this program's own refusals, most of which are 409s for a step that isn't possible now.

## Running it

`CLERK_TOKENS` lists the clerks, as `name:token` pairs with commas between them. `HOST`, `PORT` and `DATA` default to 127.0.0.1, 8080 and the folder data/. Every change is on disk before its reply.

### Memory
Give the server at least 4 GB, by `STET_MEMORY`, and raise that whenever its data nears half of it. All of the data is kept in memory, and none is ever removed. Once three quarters of the limit is in use, everyone's submissions and steps get 507. A step on the very largest application needs 2 GB.

Each applicant has a *quota* of 100,000 sheets. In one UTC day, an applicant may submit 1,000 applications, and a reviewer may make 1,000 requests for corrections. One more gets 429 `daily_limit`, with `Retry-After` until midnight UTC. **This only slows a flood,** so watch the memory, and revoke the token of anyone who floods. With the longest texts, one caller was measured to add this much:

| Caller | Memory |
|-|-|
| An applicant, with 1,000 applications of one sheet | 14 MB a day |
| An applicant, with their whole quota | 320 MB, once. It's 490 MB for a day if they send `Idempotency-Key`s |
| A reviewer, with 1,000 requests that each name one sheet | 14 MB a day |
| A reviewer, with 1,000 requests that each name 1,000 sheets | 200 MB a day |

### A wrong clock
A review's time comes from the machine's clock, and no route corrects it. So while the clock is more than an hour before the most recently saved submission or step, a new one gets 503 `clock_behind`, even after a restart. The log says how far behind it is. Changes to departments, users and tokens go on, and so do reads, which show times by the clock as it is.

- **If the clock is wrong,** put it right, and the refusals stop.
- **If the clock is right,** the last step was saved while it was ahead. Start the server with `TRUST_CLOCK=1`, which turns the refusal off. Once one submission or step has been saved, start it again without that. Times that were saved wrongly stay as they are.

Some wrong clocks aren't caught, and can still spoil a review's time. The server misses one that's ahead, and one that's no more than an hour before the last save, which after a quiet week can be a week behind. It also misses one that goes back an hour at a time between saves, and any clock before the first submission or under `TRUST_CLOCK=1`.

## What's proved, and what's only tested

`stet prove` checks the proofs, which cover every input, and `stet test --scripts` runs the tests. The numbers here are those of the rules in NOTES.md.

**These are proved of every step,** in src/application/ and src/state/:
- An approval comes only from its department's sign-off, and stands only while it names the current revision of each of its sheets. A changed drawing always gets a new revision. A reviewer can only accept the latest answer, at the current revisions of the sheets that it cites. (1)
- Revising or withdrawing a sheet reopens the approval of each department that has it, and leaves the other reviews alone. (2)
- A department's clock starts from nothing, stands still while any of its requests is waiting, and counts all of the time that it's in review. (3)
- A permit is issued only when every sheet is assigned, every department with sheets has approved, and every fee is paid or waived. No fee is overpaid. (4)
- A sheet stays outstanding until it's revised or taken away with a reason, or its department withdraws the request or accepts its answer. An answer alone ends no request and changes no approval. (10)
- A withdrawn sheet leaves the application and its departments, and leaves none of them without a sheet. (13)
- Each decision, answer, rejection, fee, payment and waiver is recorded as it was given.
- A step passes its checks exactly when it comes from the right person and the rules allow it. It can still be turned away by a limit, a wrong clock, or a full disk or memory. That it's otherwise saved is only tested. (6)

**These are proved of every route,** even one that's added later. src/state/rules.stet also checks them on every save.
- Each role changes only its own part of an application, and nobody changes one that has its permit. (5, 6)
- No fee, payment, waiver, request, answer or rejection is dropped or edited, and no change alters the time that a review has used. (3, 8, 12)
- Every change to an application adds to its history, which is never rewritten.
- Nobody gets a 1,001st application or request saved in a UTC day. Unless the clock is trusted, nothing is dated over an hour before the last save. The checks for those refuse nothing else. (14, 16)

**These are proved of what's shown:**
- Only its applicant, the clerks and the reviewers whose department has a sheet in it can read an application, or find it in the list of applications. A hidden application makes no difference to a read of another, or to a step's checks, apart from the limits and `clock_behind`. (7)
- A review counts as overdue exactly when its due time has passed, at any time from 1970 on. (9)
- The open, overdue and unassigned lists draw on just the applications that belong in them. (9, 15)

**These are checked on every save, but aren't proved.** Only a clerk changes departments, users and tokens, there are at most 50 departments, and an applicant stays within their quota except to send corrections.

**These are only tested:**
- Signing in, reading a request and building its reply are only tested, including the figures for time used and due dates.
- So is cutting a list into pages. It isn't proved that the pages together miss nothing, or that a `next` gives nothing away.
- So are what the history and the list of corrections say, and how a request is recorded as having ended. (12)
- So is that the quota lets corrections through. (11)
- So are the order of refusals, repeats under a key, the limit on a caller's pace, what's logged, and opening older data.

The proofs take the store and the machine's clock on trust. They don't rule out a panic, which fails one request and saves nothing. Timing isn't hidden either: someone who has a hidden application's id could tell that it exists from a slower 404. An id also shows when it was made, and how many others were made in that millisecond.

The tests in src/ run the server through crashes, races and disk failures, and src/model.tests compares it with a plain model. The scripts in test/ give the built server a very large application, a flood and older data. slow/most_requests.sh gives every review the most requests, and takes too long for the gate.
