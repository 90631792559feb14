# Permit Dependency Clerk

An HTTP service that routes building plans among reviewing departments, reopens only the approvals that a revision affects, tracks review time, and withholds a permit until its fees are settled. NOTES.md has the choices made where SPEC.md is silent.

- **A sheet** has a number such as `A-101`, which for a new sheet can't be `.` or `..`, and a drawing: a title, an https link and the file's SHA-256. The service doesn't store or fetch the file, so a reviewer should check it against the hash. Each changed drawing is the sheet's next revision. The applicant may withdraw a sheet, which reopens the approvals that covered it. If it's sent again, its revisions count on from where they were, and a clerk has to assign it again.
- **A request for corrections** has a number. A review's `corrections.requests` lists the open ones, oldest first. `corrections.outstanding` has all the sheets that they wait for, and `comment` and `requested` are the newest one's.
- **An answer** is the applicant's written reply to a request, which is `waiting` until then and `answered` afterward. One of the department's reviewers accepts it, which ends the request, or rejects it, and the request is waiting again. Each request shows its `status` and its `answers`, oldest first.
- **A day** is any 24 hours, including on weekends. A department's clock runs only while its review is `in_review`.
- **Money** is in whole cents.

## Running it

    stet build
    STET_MEMORY=4G CLERK_TOKENS=carla:replace-with-a-long-random-token tmp/main

`CLERK_TOKENS` lists the clerks, as `name:token` pairs with commas between them. `HOST`, `PORT` and `DATA` default to 127.0.0.1, 8080 and the folder data/. Every change is on disk before its reply.

This takes one plan to its permit:

    call() { curl -s -X "$2" "127.0.0.1:8080$3" -H "Authorization: Bearer $1" -H 'Content-Type: application/json' -d "$4"; }
    field() { python3 -c "import json, sys; print(json.load(sys.stdin)['$1'])"; }
    sheets() { printf '{"A-101": {"title": "Floor plan", "url": "https://plans.example/a.pdf", "sha256": "%064d"}}' "$1"; }

    clerk=replace-with-a-long-random-token
    call $clerk PUT /departments/fire '{"review_days": 10}'
    ann=$(call $clerk POST /users '{"name": "Ann", "role": "applicant"}' | field token)
    fred=$(call $clerk POST /users '{"name": "Fred", "role": "reviewer", "department": "fire"}' | field token)

    plan=/applications/$(call $ann POST /applications '{"address": "12 Elm St", "description": "A porch", "sheets": '"$(sheets 1)}" | field id)
    call $clerk PUT $plan/reviews/fire '{"sheets": ["A-101"]}'
    call $fred POST $plan/reviews/fire/corrections '{"revisions": {"A-101": 1}, "comment": "Widen the exit."}'
    call $ann POST $plan/sheets '{"sheets": '"$(sheets 2)}"
    call $fred POST $plan/reviews/fire/approval '{"revisions": {"A-101": 2}}'
    call $clerk POST $plan/fees '{"description": "Plan check", "cents": 25000}'
    call $clerk POST $plan/fees/1/payments '{"cents": 25000, "reference": "R-1"}'
    call $clerk POST $plan/permit

### Memory and floods
Give the server at least 4 GB, by `STET_MEMORY`, and raise that whenever its data nears half of it. All of the data is kept in memory, and none is ever removed. Once three quarters of the limit is in use, everyone's submissions and steps get 507. A step on the very largest application needs 2 GB.

In one UTC day, an applicant may submit 1,000 applications, and a reviewer may make 1,000 requests for corrections. One more gets 429 `daily_limit`, with `Retry-After` until midnight UTC. **This only slows a flood.** A caller can go on the next day, and several callers add up, so watch the memory, and revoke the token of anyone who floods. With the longest texts, one caller was measured to add:

| Caller | Memory |
|-|-|
| An applicant, with 1,000 applications of one sheet | 14 MB a day |
| An applicant, with their whole quota of 100,000 sheets | 320 MB, once. It's 490 MB for a day if they send `Idempotency-Key`s |
| A reviewer, with 1,000 requests that each name one sheet | 14 MB a day |
| A reviewer, with 1,000 requests that each name 1,000 sheets | 200 MB a day |

### A wrong clock
A review's time comes from the machine's clock, and no route corrects it. So while the clock is more than an hour before the most recently saved submission or step, on any application, a new one gets 503 `clock_behind`, even after a restart. The log says how far behind it is. Reads, and changes to departments, users and tokens, go on.

- **If the clock is wrong,** put it right, and the refusals stop.
- **If the clock is right,** the last step was saved while it was ahead. Start the server with `TRUST_CLOCK=1`, which turns the refusal off. What's saved then is the most recent, so once one submission or step has been saved, start it again without that. Times that were saved wrongly stay as they are.

These wrong clocks aren't caught, and can still spoil a review's time:
- One that's ahead, by any amount. That only shows once it's put right.
- One that's behind, but no more than an hour before the last save. After a quiet week, it can be a week behind.
- One that goes back an hour or less at a time, with a save in between.
- Any clock before the first submission, or under `TRUST_CLOCK=1`.

A read shows the time used, and what's overdue, by the clock as it is, even if that's wrong.

## Routes

| Route | Who | Body, or what it shows |
|-|-|-|
| `PUT /departments/:name` | clerk | `review_days` |
| `GET /departments` | anyone signed in | |
| `POST /users` | clerk | `name`, `role`, and a reviewer's `department`. The reply shows their token, once |
| `GET /users` | clerk | |
| `POST`, `DELETE /users/:id/token` | clerk | Replaces or revokes a token |
| `POST /applications` | applicant | `address`, `description`, `sheets` |
| `GET /applications`, `/applications/:id` | its applicant, its departments' reviewers, clerk | Sheets, reviews, fees, and the `permit` or why it's withheld |
| `GET /applications/:id/history` | the same | Every step, with earlier drawings and comments |
| `GET /applications/:id/corrections` | the same | Every request for corrections, open or ended, by department and number, with its `answers` and `status` |
| `POST /applications/:id/sheets` | its applicant | `sheets` that are new or revised |
| `DELETE /applications/:id/sheets/:number` | its applicant | Withdraws a sheet, unless it's outstanding, or the only one of the application or of a department |
| `PUT /applications/:id/reviews/:department` | clerk | All of the department's `sheets`. With none, its approval isn't required. It takes a `reason` to remove one that's outstanding |
| `POST …/reviews/:department/approval` | its reviewer | The `revisions` they saw of all its sheets, as the review shows them. `withdraws` has the numbers of its open requests, if there are any |
| `POST …/reviews/:department/corrections` | its reviewer | The `revisions` that need correcting, and a `comment`. `withdraws` may end some of its open requests |
| `POST …/corrections/:number/answer` | its applicant | A `comment`, and any `sheets` that it cites |
| `POST …/corrections/:number/acceptance` | its reviewer | The number of the `answer` they read, and the `revisions` of just the sheets that it cites, if any |
| `POST …/corrections/:number/rejection` | its reviewer | The number of the `answer` they read, and a `reason` |
| `GET /reviews/open`, `/reviews/overdue` | clerk, or a reviewer for their department | Running reviews by application, with time used and due dates |
| `GET /reviews/unassigned` | clerk | Applications that have a sheet which no department has, oldest first, with their `unassigned_sheets` |
| `POST /applications/:id/fees` | clerk | `description`, `cents` |
| `POST …/fees/:fee/payments` | clerk | `cents`, and a `reference` in printable ASCII, which may have spaces |
| `POST …/fees/:fee/waiver` | clerk | `reason` |
| `POST /applications/:id/permit` | clerk | |
| `GET /healthz` | anyone | |

A step on an application replies with the application as it then is. A refusal is `{"error": code, "message": …}`, with 400 for bad input, 401 for a bad token, 403 for the wrong role, 404 for an application that the caller can't see, 409 for a step that isn't possible now (src/refusal.stet has the codes), 429, with `Retry-After`, for too many steps on large applications or for the daily limit, and 503 for a clock that's behind. Long lists take `?limit=` and `?from=`, which is the `next` of the page before. A write that repeats an `Idempotency-Key` header within a day isn't done twice, and a repeated step gets the application as it is now, or 404 if the caller can no longer see it.

## What's proved, and what isn't

The numbers are those of the rules in NOTES.md. A *step* is any change to an application after it's submitted, such as an assignment, a decision or a payment.

The proofs are about what's stored and decided, and they all stop at the same places:
- Signing in, reading a request, and building and sending its reply are only tested. A clerk, who hands out the tokens, could also keep one and use it.
- A drawing is its title, link and hash, and a change to any of them is a revision. Nothing checks the file behind the link.
- The store's tables and indexes, the order of its ids, and the machine's clock, are taken on trust.
- A panic isn't ruled out. It fails one request and saves nothing.

### Proved for every step on an application
These claims are in src/application.stet and the modules that it uses, and in src/state/.
- An approval comes from its department's sign-off, and stands only while it names the current revision of every sheet that the department has. A changed drawing always gets a new revision, even if its sheet was withdrawn and sent again. (1)
- A revision reopens the approval of each department that has a changed sheet. No step touches a department's review unless it names that department, or revises or withdraws one of its sheets. (2)
- A withdrawn sheet leaves the application and every department that had it, and no other sheet does. It only comes back by being sent, and then only an assignment gives it to a department. (13)
- A withdrawal reopens the approval of each department that has the sheet at the time. It leaves every other review, and every request for corrections, as it was. It never leaves the application, or a department that had sheets, with none. (2, 10, 13)
- A department's clock starts from nothing, counts all of the time that its review is `in_review`, and stands still otherwise. A review is `awaiting_applicant` exactly while one of its requests for corrections is waiting, and is `in_review` while it has open ones and all are answered. (3)
- A request for corrections keeps its comment, and who made it and when. Each sheet that it named stays outstanding until that sheet is revised or taken away with a reason, or until the department withdraws the request by number or accepts its answer. No review uses a request's number twice. (10)
- An answer ends no request and changes no approval. An answer or a rejection is recorded as given, on the request that it names and no other. (10, 12)
- A reviewer can only accept or reject the latest answer, and has to name it. To accept it, they also have to name the current revision of each sheet that it cites, and those have to be their department's. That ends just the one request, and approves nothing. (1, 10)
- A permit is issued only when it's asked for, every sheet is assigned, every department with sheets has approved, and every fee is paid or waived. No step is accepted afterward. (4, 5)
- A charge adds its fee, unpaid. A payment or a waiver is recorded as given, on the fee that it names and no other. No fee is overpaid. (4, 8)
- A step passes its checks exactly when it comes from the right person and the rules allow it, as `Application.allows` spells them out. That it's then saved is only tested. It can still be turned away by a full disk or memory, an applicant's quota, the daily limit, a clock that's behind or the limit on a caller's pace. (6)
- No payment is accepted with a reference that isn't printable ASCII. No new sheet is accepted with the number `.` or `..`, even in a new application. That every other number can be withdrawn by its path is only tested.

These are only tested: the order in which requests for corrections are listed, which refusal comes first, the upgrade of older data, repeats under an `Idempotency-Key`, the limit on a caller's pace, and what's logged.

### Proved for every route, and checked on every save too
These are in `State.rules`, so they cover a route that's added later.
- Only a department's own reviewers decide for it. Nobody else ends its approval, except by revising, withdrawing or adding one of its sheets, or by taking them all away. No review is dropped. (2, 6)
- Nobody outside a department rejects an answer to its request for corrections, or ends that request before its sheets are revised or taken away. (6, 10)
- No request for corrections is lost or reworded, and nor are its answers or their rejections. One that has ended is kept, and never changes. That it records the right way of ending, and who ended it, is only tested. (12)
- Only the applicant changes the sheets or adds an answer. Only a clerk assigns sheets, records money or issues a permit. Without a clerk, a department only loses a sheet that has left the application, and never its last one or one that's outstanding. (6, 10, 13)
- No change alters the time that a review has used so far. (3)
- No fee, payment or waiver is dropped or edited. (8)
- An application is never removed, keeps its applicant, address and description, and doesn't change once it has its permit. (5)
- Every change to an application adds to its history, which is never rewritten. What the entry says is only tested.
- No applicant gets more than 1,000 applications saved with the same UTC date, and no reviewer gets more than 1,000 requests for corrections into the history with one. The check for that refuses just the 1,001st, and no other kind of step. Its `Retry-After` is only tested. (14)
- Unless the clock is trusted, no entry in the history is dated more than an hour before the last one that was saved, on any application. The check for that refuses nothing else. Reading `TRUST_CLOCK` is only tested. (16)

### Proved about what's shown
- Only an application's applicant, the clerks, and the reviewers whose department has a sheet in it can read it, its history or its list of corrections. Its history has no other application's events. What's in its list of corrections is only tested, including that it has no other application's requests. (7)
- When someone reads an application or takes a step on one, the checks come out the same whatever the applications that are hidden from them hold, and even whether those exist. That leaves out the quota, the daily limit and `clock_behind`, which come after those checks. The last of them tells a caller that something was saved at a later time than the clock's, but not what or by whom. (7)
- The list of applications draws on all that the caller may see, and shows no others. (7)
- A review counts as overdue exactly when its clock runs and it has used more days than its department is now allowed. That's exactly when its `due_at` has passed, at any time from 1970 on. Beyond that, the figures in `due_at` and `seconds_used` are only tested. (9)
- The open and overdue lists draw on every application that has a running review, in any department for a clerk, and in their own for a reviewer. An application's entry has all such reviews, or all the overdue ones, and no others. (9)
- The unassigned list draws on exactly the applications that have a sheet which no department has, and only for a clerk. An application's unassigned sheets are exactly those. Putting them in its entry is only tested. (15)

Cutting a list into pages is only tested. So it isn't proved that the pages together miss nothing, such as an overdue review, or that a `next` gives nothing away.

Timing isn't hidden: someone who already has a hidden application's id could tell that it exists from a slower 404. An id also shows when it was made, and how many others were made in that millisecond.

### Only checked on every save
- Only a clerk changes departments, users and tokens.
- There are at most 50 departments.
- An applicant stays within their quota of sheets, except to send corrections. It's proved that sheets count as corrections exactly when all of them are changed and outstanding. That the quota lets those through is only tested, and so is that a withdrawal uses no quota and gives none back. (11)

### The tests
- src/model.tests compares the server with a plain model, on three applications of two applicants. It changes review days, revises several sheets at once, withdraws sheets and sends them again, and crashes, and after each step it reads everyone's lists page by page.
- src/hidden.tests runs the server with a hidden application and without it. Another applicant, or a reviewer with no sheet in it, has to be sent the same bytes by every route.
- src/corrections.tests takes requests for corrections through the routes, including two at once and past the quota. src/answers.tests does that for answers and for rulings that race, and src/corrections_list.tests for the list and its pages.
- src/withdrawal.tests takes withdrawals through the routes, including two at once and one that races a permit.
- src/daily_limit.tests takes an applicant and a reviewer to their limits, including with requests that race for the last place. src/wrong_clock.tests draws changes of the clock, and restarts with and without `TRUST_CLOCK`. src/unassigned.tests reads that list and its pages.
- src/state.tests breaks each rule on a save on purpose, and tries the quota on drawn batches of sheets. src/main.tests tries each route as each kind of caller.
- src/acting.tests repeats every kind of step, and checks what the repeat shows and what was stored for it. test/rewrites.py floods the built server with small steps on large applications.
- Others cover signing in, races, the log and disk failures. test/largest.py takes an application with the most sheets, departments and fees through the built server, though only two of its fees have the most payments, one review the most requests, and two requests the most answers. slow/most_requests.sh gives every review the most requests, and isn't in the gate. test/upgrade.py starts the server on data from before requests had numbers, from before they had answers, and with sheet numbers and a reference that would now be refused.
