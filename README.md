# Permit Dependency Clerk

An HTTP service that routes building plans among reviewing departments, reopens only the approvals that a revision affects, tracks review time, and withholds a permit until its fees are settled. NOTES.md has the choices made where SPEC.md is silent.

- **A sheet** has a number such as `A-101`, and a drawing: a title, an https link and the file's SHA-256. The service doesn't store or fetch the file, so a reviewer should check it against the hash. Each changed drawing is the sheet's next revision.
- **A day** is any 24 hours, including on weekends. A department's clock runs only while its review is `in_review`.
- **Money** is in whole cents.

## Running it

    stet build
    CLERK_TOKENS=carla:replace-with-a-long-random-token tmp/main

`CLERK_TOKENS` lists the clerks, as `name:token` pairs with commas between them. `HOST`, `PORT` and `DATA` default to 127.0.0.1, 8080 and the folder data/. Every change is on disk before its reply.

This takes one plan to its permit:

    call() { curl -s -X "$2" "127.0.0.1:8080$3" -H "Authorization: Bearer $1" -H 'Content-Type: application/json' -d "$4"; }
    field() { python3 -c "import json, sys; print(json.load(sys.stdin)['$1'])"; }
    sheets() { printf '{"A-101": {"title": "Floor plan", "url": "https://plans.example/a.pdf", "sha256": "%064d"}}' "$1"; }

    clerk=replace-with-a-long-random-token
    call $clerk PUT /departments/fire '{"review_days": 10}'
    ann=$(call $clerk POST /users '{"name": "Ann", "role": "applicant"}' | field token)
    fred=$(call $clerk POST /users '{"name": "Fred", "role": "reviewer", "department": "fire"}' | field token)

    plan=/applications/$(call $ann POST /applications '{"address": "12 Elm St", "description": "A porch", "sheets": '"$(sheets 1)}" | field id)
    call $clerk PUT $plan/reviews/fire '{"sheets": ["A-101"]}'
    call $fred POST $plan/reviews/fire/corrections '{"revisions": {"A-101": 1}, "comment": "Widen the exit."}'
    call $ann POST $plan/sheets '{"sheets": '"$(sheets 2)}"
    call $fred POST $plan/reviews/fire/approval '{"revisions": {"A-101": 2}}'
    call $clerk POST $plan/fees '{"description": "Plan check", "cents": 25000}'
    call $clerk POST $plan/fees/1/payments '{"cents": 25000, "reference": "R-1"}'
    call $clerk POST $plan/permit

## Routes

| Route | Who | Body, or what it shows |
|-|-|-|
| `PUT /departments/:name` | clerk | `review_days` |
| `GET /departments` | anyone signed in | |
| `POST /users` | clerk | `name`, `role`, and a reviewer's `department`. The reply shows their token, once |
| `GET /users` | clerk | |
| `POST`, `DELETE /users/:id/token` | clerk | Replaces or revokes a token |
| `POST /applications` | applicant | `address`, `description`, `sheets` |
| `GET /applications`, `/applications/:id` | its applicant, its departments' reviewers, clerk | Sheets, reviews, fees, and the `permit` or why it's withheld |
| `GET /applications/:id/history` | the same | Every step, with earlier drawings and comments |
| `POST /applications/:id/sheets` | its applicant | `sheets` that are new or revised |
| `PUT /applications/:id/reviews/:department` | clerk | All of the department's `sheets`. With none, its approval isn't required |
| `POST …/reviews/:department/approval` | its reviewer | The `revisions` they saw of all its sheets, as the review shows them |
| `POST …/reviews/:department/corrections` | its reviewer | The `revisions` that need correcting, and a `comment` |
| `GET /reviews/open`, `/reviews/overdue` | clerk, or a reviewer for their department | Running reviews by application, with time used and due dates |
| `POST /applications/:id/fees` | clerk | `description`, `cents` |
| `POST …/fees/:fee/payments` | clerk | `cents`, `reference` |
| `POST …/fees/:fee/waiver` | clerk | `reason` |
| `POST /applications/:id/permit` | clerk | |
| `GET /healthz` | anyone | |

A step on an application replies with the application as it then is. A refusal is `{"error": code, "message": …}`, with 400 for bad input, 401 for a bad token, 403 for the wrong role, 404 for an application that the caller can't see, and 409 for a step that isn't possible now (src/refusal.stet has the codes). Long lists take `?limit=` and `?from=`, which is the `next` of the page before. A write that repeats an `Idempotency-Key` header isn't done twice.

## What's proved, and what isn't

Proved, for every application and every step on it:
- A standing approval comes from that department's sign-off, and names the current revision of every sheet that it's assigned. A drawing only changes along with its revision.
- A revision that's accepted reopens the approvals that covered its changed sheets, and leaves the reviews that have none of them untouched.
- A request for corrections stops a department's clock, and a revision restarts it exactly when the last sheet asked about is revised. No step resets the time used, or adds to it.
- A permit is issued only when every sheet is assigned, every department with sheets has approved, and every fee is paid or waived. No step is accepted afterward.
- No fee is overpaid.

Checked on every save, and tested: each role changes only its own part of an application, every change is in the history, and the history is never rewritten.

Only tested: signing in, who can see what, the overdue list, what replies show, that fair steps are accepted, and that data survives crashes and races. The tests compare the server with a plain model, and try each route as each kind of caller.
