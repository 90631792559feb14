# Notes

## Open questions
- Is `clock_behind` within rule 7? It goes by the last step on any application, so it tells a caller that something was saved, perhaps on a hidden one, and they could time when the refusals stop. It names no application, person or time, so it's taken to give none away.

## Rules that must always hold
1. Nobody's sign-off carries over to a drawing that they haven't seen.
2. A revised sheet reopens exactly the approvals that covered it. Other departments' approvals stand.
3. A department's clock stands still while any of its requests for corrections is waiting, and runs while all of its open ones are answered. It resumes from the time already used.
4. No permit is issued until every required approval is current, and every fee is paid or formally waived.
5. What a permit was issued for never changes afterward.
6. Only a department's own reviewers decide for it, only the applicant changes the sheets or answers a request, and only a clerk assigns sheets, records money or issues a permit. A sheet that's withdrawn leaves its departments without a clerk.
7. No applicant sees another's application, and a reviewer sees only those in which their department has a sheet. No list or refusal gives a hidden one away.
8. A fee, a payment or a waiver is never dropped or edited.
9. A review is overdue exactly when its due time has passed, and the clerk's overdue list has every such review.
10. A request for corrections ends only when its sheets have all been revised or taken away with a reason, or when its own department withdraws it by number or accepts its answer.
11. The quota never stops an applicant from sending just the corrected sheets that were asked for.
12. An answer alone never ends a request or changes any approval. Only the request's own department accepts it, and never for an answer or a cited drawing that the reviewer hasn't seen.
13. No request, answer or ruling is ever dropped from the list of corrections, or reworded.
14. A withdrawn sheet is in no department's review and in no permit, unless it's sent again.
15. Withdrawing a sheet reopens exactly the approvals that covered it.
16. No withdrawal leaves an application, or a department that had sheets, with none.
17. Nobody gets more than their 1,000 applications or requests for corrections saved in a UTC day, and that limit stops nothing else.
18. An application is in the unassigned list exactly while it has a sheet that no department has.
19. Without `TRUST_CLOCK=1`, no submission or step is saved with a time more than an hour before that of the one saved just before it.

## Other rules
- A change to a sheet's title, link or hash is a revision, even back to an earlier drawing. A sheet that's sent unchanged is left alone, and a request that changes nothing is refused.
- The 400 for a new sheet's number of `.` or `..`, or for a reference that isn't printable ASCII, comes after 403 and 404, and before any 409. Such a sheet in older data can't be withdrawn, so a department has to review it.
- A withdrawal's refusals are `already_issued`, `unknown_sheet`, `last_sheet`, and then `corrections_open` if the sheet is outstanding in any open request, even an answered one. To drop such a sheet, the applicant can say so in an answer, and withdraw it once that's accepted. A path with something that can't be a sheet's number, such as `a-1`, gets 404.
- A withdrawal uses no quota and gives none back, but makes room among the application's 1,000 sheets. It changes no request or answer, so an answer that cites the sheet can't be accepted unless the department gets that sheet again.
- A withdrawn sheet that's sent again is unassigned, and takes its next revision, even with the drawing that it had. So a decision on an earlier drawing never fits it (rule 1), and one that has had its 1,000 revisions gets `too_many_revisions`.
- An application can't be withdrawn, though a clerk can take its sheets from every department.
- Every sheet needs a review before the permit, even a cover sheet. Plans are final once permitted, so a later change takes a new application.
- A department's clock starts when it's first assigned sheets. Taking them all away stops it, and doesn't reset it. A reopened approval resumes its clock from the time already used.
- Allowed days are set for each department, and a change applies at once to the reviews that are under way.
- Assigning another sheet to a department reopens its approval. Taking one away doesn't, and the approval then no longer covers that sheet.
- An assignment that takes an outstanding sheet from a department needs a reason, or gets `corrections_open` after its other refusals. Any assignment may have one, with the limits of a waiver's.
- Requests for corrections add together. Each takes the next number in its department's review of that application, from 1, and no number is used twice there. In data from before they had numbers, an open request is number 1, and those that had ended use up none.
- A request is open until it's withdrawn, its answer is accepted, or each sheet that it named has since been revised or taken from the department. A new sheet doesn't end one, and a sheet that has had its 1,000 revisions can't, but the applicant can answer in writing instead.
- An open request is `waiting` until the applicant answers it, and again once that answer is rejected. The department is `awaiting_applicant` just while one is waiting. An `answered` request still blocks an approval, counts toward the 20, and can be withdrawn or ended by revision. Its sheets stay outstanding, and revising only some of them leaves it answered.
- An answer may cite any of the application's sheets, each once, and uses no quota. After `already_issued`, its refusals are `unknown_request`, even for a department that doesn't exist, and then `already_answered`, `unknown_sheet` and `too_many_answers`.
- Any of the department's reviewers rules on an answer, by its number. After `already_issued` come `unknown_request`, and `unknown_answer` unless that answer now awaits a ruling. An acceptance then gets `not_assigned` if a cited sheet isn't the department's, and `out_of_date` unless its `revisions` are exactly the cited sheets' current ones. Empty `revisions` get 400, as in a decision. An acceptance approves nothing.
- An ended request is `accepted`, `revised`, `withdrawn` or `removed`, after the step that ended it, whatever became of its other sheets before. An answer that awaited a ruling then never gets one.
- In data from before there were answers, an open request is waiting, and its `sheets` are those that were outstanding at the upgrade. Requests that had ended aren't in the list of corrections.
- Until the permit is issued, any of a department's reviewers may change its mind: a request replaces its approval, and either kind of decision may withdraw any of its open requests, even a colleague's.
- After a decision's other refusals come `unknown_request`, for withdrawing a number that isn't open, and then `corrections_open`, for an approval that would leave a request open, or `too_many_corrections`, for a request that would leave more than 20. A number that's given twice gets 400.
- A review is overdue once it has used more than its allowed days, and only while its clock runs.
- Time is the machine's clock. Setting that back, where it isn't refused, shortens the rounds that are running, but not those that have ended. A review whose time ran out in an earlier round stays overdue, and its due time stays in the past.
- 503 `clock_behind` comes after every other refusal but `daily_limit`, and a repeat under a key isn't refused for it. `TRUST_CLOCK` may be 1, 0 or empty, and any other value stops the server from starting.
- A reviewer sees the whole of an application, including its fees, while their department has a sheet in it.
- A fee may be paid in parts, each with a reference that's new to that fee, ignoring case and any spaces at its ends. A reference in older data may have any characters, and one that only looks like a new one isn't its duplicate. A waiver forgives the rest of one fee.
- A permit needs no fee to have been charged, and one receipt may pay several fees.
- A fee that's wrong has to be waived, and a payment that bounced takes a new fee.
- The limits are 50 departments; 1,000 sheets and 100 fees for each application; 1,000 revisions for each sheet; 20 open requests for corrections in each review; 3 answers to each request, each citing up to 20 sheets; 100 partial payments for each fee; and 100,000 sheets sent by each applicant, counting those sent again.
- Those 100,000 sheets are the applicant's quota, which never renews. Sheets that are sent together aren't refused for it if every one is both changed and outstanding in an open request on that application. They still count toward it.
- The daily limit counts what's saved, by the UTC day of its saved time, including what was saved before there was a limit. Its 429 `daily_limit` comes after every other refusal, including the quota's.
- Each step by an applicant or a reviewer, even a refused one, uses up its application's size from that caller's allowance, which is 250 MB and refills at 1 MB a second. That's enough to send 1,000 ordinary sheets one at a time. Past it they get 429, and wait some seconds. Clerks have no such limit.
- Clerks are trusted with tokens. One can replace a reviewer's and act in their name, and only the log shows the replacement.
- The id in a request's path is logged only once its change is saved, so a token that's sent in place of an id isn't logged.
