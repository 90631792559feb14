# Notes

## Rules that must always hold
1. Nobody's sign-off carries over to a drawing that they haven't seen. Nor does a reviewer accept an answer, or a drawing that it cites, that they haven't seen.
2. Revising or withdrawing a sheet reopens exactly the approvals that covered it. Other departments' approvals stand.
3. A department's clock stands still while any of its requests for corrections is waiting, and runs while all of its open ones are answered. It resumes from the time already used.
4. No permit is issued until every required approval is current, and every fee is paid or formally waived.
5. What a permit was issued for never changes afterward.
6. Only a department's own reviewers decide for it or rule on the answers to its requests, only the applicant changes the sheets or answers a request, and only a clerk assigns sheets, records money or issues a permit. A sheet that's withdrawn leaves its departments without a clerk.
7. No applicant sees another's application, and a reviewer sees only those in which their department has a sheet. No list or refusal gives a hidden one away. `clock_behind` is within this rule, since it names no application, person or time.
8. A fee, a payment or a waiver is never dropped or edited.
9. A review is overdue exactly when its due time has passed, and the clerk's overdue list has every such review.
10. A request for corrections ends only when its sheets have all been revised or taken away with a reason, or when its own department withdraws it by number or accepts its answer. An answer alone never ends a request or changes any approval.
11. The quota never stops an applicant from sending just the corrected sheets that were asked for.
12. No request, answer or ruling is ever dropped from the list of corrections, or reworded.
13. A withdrawn sheet is in no department's review and in no permit, unless it's sent again. No withdrawal leaves an application, or a department that had sheets, with none.
14. Nobody gets more than their 1,000 applications or requests for corrections saved in a UTC day, and that limit stops nothing else.
15. An application is in the unassigned list exactly while it has a sheet that no department has.
16. Without `TRUST_CLOCK=1`, no submission or step is saved with a time more than an hour before that of the one saved just before it.

## Other rules

### Sheets
- A change to a sheet's title, link or hash is a revision, even back to an earlier drawing. So a new title or link, with the same hash, counts as making a correction. A sheet that's sent unchanged is left alone, and sending only such sheets is refused.
- A link is only checked for `https://`, its length and printable ASCII without spaces, so a page that shows one has to check and escape it.
- A new sheet can't be numbered `.` or `..`. Such a sheet in older data can't be withdrawn, so a department has to review it.
- A sheet can't be withdrawn while it's outstanding in an open request, even an answered one. The applicant can say in an answer that they want to drop it, and withdraw it once that's accepted.
- A withdrawn sheet makes room among the application's 1,000. If it's sent again, it's unassigned and takes its next revision, even with the drawing that it had.
- Every sheet needs a review before the permit, even a cover sheet. A change after the permit takes a new application.

### Reviews and their time
- A department's clock starts when it's first assigned sheets. Taking them all away stops it without resetting it, and the department's approval is then not required. A reopened approval resumes it.
- Assigning another sheet to a department reopens its approval. Taking one away doesn't, and the approval then no longer covers that sheet, so it stands if the sheet is later withdrawn.
- Until the permit is issued, any of a department's reviewers may change its mind: a request for corrections replaces its approval, and either kind of decision may withdraw any of its open requests, even a colleague's. An approval has to withdraw them all.
- A review is overdue once it has used more than its allowed days, and only while its clock runs. Its `due_at` moves later after each pause, even if it's already overdue.
- A change of a department's allowed days applies at once to the reviews that are under way, and is in no history.
- Setting the machine's clock back, where that isn't refused, shortens the rounds that are running, but not those that have ended. A review whose time ran out in an earlier round stays overdue, and its due time stays in the past.
- A reviewer sees the whole of an application, including its fees, but only their own department's reviews in the open and overdue lists.

### Requests for corrections
- Requests add together. Each takes the next number in its department's review of that application, from 1, and no number is used twice there.
- A review's `corrections.requests` lists the open ones, oldest first, each `waiting` or `answered`. `corrections.outstanding` has all of their outstanding sheets, and `comment` and `requested` are the newest one's. The list of corrections is by department, and then by number.
- A request's sheets are outstanding until they're revised or taken from the department, even once it's answered. A new sheet corrects none of them, and revising only some leaves an answered request answered.
- An answer may cite any of the application's sheets, each once. Any of the department's reviewers may rule on the latest answer, once. It can only be accepted while the department has every sheet that it cites, and accepting it approves nothing.
- An ended request is `accepted`, `revised`, `withdrawn` or `removed`, after the step that ended it, whatever became of its other sheets before. An answer that awaited a ruling then never gets one.
- In data from before requests had numbers, an open request is number 1, and those that had ended use up none. In data from before there were answers, an open request is waiting, its `sheets` are those that were outstanding at the upgrade, and those that had ended aren't in the list of corrections.

### Fees
- A fee may be paid in parts, each with a reference that's new to that fee, ignoring case and any spaces at its ends. A reference in older data may have any characters, and one that only looks like a new one isn't its duplicate.
- A permit needs no fee to have been charged, and one receipt may pay several fees.
- A waiver forgives the rest of one fee. A fee that's wrong has to be waived, and a payment that bounced takes a new fee.

### Limits
- The limits are 50 departments; 1,000 sheets and 100 fees for each application; 1,000 revisions for each sheet, even if it's withdrawn and sent again; 20 open requests in each review, answered or not; 3 answers to each request, each citing up to 20 sheets; and 100 partial payments for each fee.
- Any assignment may have a reason, of up to 4,000 bytes like a waiver's.
- An applicant's quota counts every sheet that they send, even again, and never renews. Sheets that are sent together aren't refused for it if every one is both changed and outstanding on that application, though they still count. Answers and withdrawals use none, and give none back.
- The daily limit counts what's saved, by the UTC day of its saved time, including what was saved before there was a limit.
- Each step by an applicant or a reviewer, even a refused one, uses up its application's size from that caller's allowance, which is 250 MB and refills at 1 MB a second. That's enough to send 1,000 ordinary sheets one at a time. Past it they get 429, with a `Retry-After` of some seconds. Clerks have no such limit.

### Refusals and repeats
- Refusals come in this order: 403 and 404; `unknown_department`; the 400 for a new sheet's dots or for a reference that isn't printable ASCII; `already_issued`; the step's own, as below; the quota; `clock_behind`; and `daily_limit`.

  | Step | Its own refusals, in order |
  |-|-|
  | Assignment | `unknown_sheet`, `corrections_open` |
  | Approval | `not_assigned`, `out_of_date`, `already_approved`, `unknown_request`, `corrections_open` |
  | Request for corrections | `not_assigned`, `out_of_date`, `unknown_request`, `too_many_corrections` |
  | Answer | `unknown_request`, even for a department that doesn't exist, `already_answered`, `unknown_sheet`, `too_many_answers` |
  | Acceptance | `unknown_request`, `unknown_answer`, `not_assigned`, `out_of_date` |
  | Rejection | `unknown_request`, `unknown_answer` |
  | Withdrawal | `unknown_sheet`, `last_sheet`, `corrections_open` |
- Empty `revisions`, or a number that's twice in `withdraws`, get 400. A path with something that can't be a sheet's number, such as `a-1`, gets 404.
- A step that's repeated under its key gets the application as it is now, or 404 if the caller can no longer see it. A repeated submission gets its first reply, not brought up to date, or 409 `already_done` with no id if that reply was very large. Neither is refused for the clock or the daily limit.

### Running it
- `TRUST_CLOCK` may be 1, 0 or empty, and any other value stops the server from starting.
- Clerks are trusted with tokens. One can replace a reviewer's and act in their name, and only the log shows the replacement.
- The id in a request's path is logged only once its change is saved, so a token that's sent in place of an id isn't logged.
