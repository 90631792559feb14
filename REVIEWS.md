# Reviews

## 2027-01-07, at e1f8827

**No bug found.** All of this was tried on the built server.

- 24,000 random steps on 60 applications, against a model written from NOTES.md, comparing refusals, replies and paged lists. The first 3,000 ran on the program from before withdrawals, so its data was upgraded midway.
- Strangers and wrong roles. Repeats under a key, also after a restart and after the withdrawn sheet was sent again. Withdrawals that race a permit, an assignment or each other, and payments that race.
- Odd sheet numbers, paths, cursors, amounts and receipts, and JSON with repeated or misspelled names. Tokens in paths, which weren't logged.
- The limits on sheets, revisions and departments, the end of the quota, test/largest.py, and 32,000 open applications, whose overdue list took 0.04 s.
- A clock through an approval, a withdrawal and restarts. Killing the server during writes lost nothing that it had acknowledged. It refused to start on a journal that was cut short, damaged, missing or in use, and worked through a link.

Not tried: a review that's really overdue, which takes a day; a full disk; setting the machine's clock back; slow/most_requests.sh; and the most answers on every request.

### For the owner to decide
Each of these was seen, and breaks no stated rule. The one that could hurt most is first.

1. **One caller can fill the memory, and stop other people's work.** With `STET_MEMORY=1G`, a reviewer sent 4,000-byte requests for corrections on a one-sheet application, each withdrawing the one before, and waited out each 429. After 80,154 of them, in 3 minutes, another applicant's revision and another department's approval got 507. A restart left 757 MB in use, and no route removes any of it. Reviewers have no quota, so more memory only delays this. An applicant did the same within their quota, with 91,390 one-sheet applications with the longest texts, in 46 s. Should requests and applications have limits of their own?
2. **A new title is enough to get an outstanding sheet withdrawn.** Fire asks for corrections to A-2, and withdrawing it gets 409 `corrections_open`. The applicant sends A-2 with a new title and the same hash, and can then withdraw it. The request is listed as `revised`, though the file never changed. Fire still has to approve what's left. This bears on the first open question in NOTES.md.
3. **An approval can outlast a sheet that it was signed with.** Fire approves A-1 and A-2, a clerk takes A-2 from fire, and the applicant withdraws A-2. Fire stays approved, and the permit is issued. Without the clerk's step, fire would have had to look again, "since the department approved the plans with that sheet in them". Should that hold here too?
4. **A receipt can be counted twice.** A payment of 100 cents with the reference `R-1` settled each of two fees, and the permit was issued. Nothing records what the receipt was for in all. On one fee, `R-1` was taken again with a zero-width space after it, and again with a non-breaking hyphen, as pasted text may have.
5. **A clerk can approve in a reviewer's name,** by replacing their token. The application shows the approval as the reviewer's own.
6. **A sheet numbered `.` or `..` can't be withdrawn.** It's accepted, its `DELETE` gets 400 `odd_path`, and the permit gets `sheets_unassigned` until a department takes it. This is the second open question in NOTES.md.
7. **A repeated submission may not give its id.** Repeating `POST /applications` under its key, with 1,000 sheets at their longest, got 409 `already_done`, so the caller has to find it in the list. With 1,000 ordinary sheets it got the first reply. That reply is never brought up to date, so it still shows a sheet that has since been withdrawn.
8. **A hidden application's 404 is slower,** at about 0.7 ms for one of 1,000 sheets, against 0.4 ms for an id that doesn't exist. It only tells someone who already has the id.

## 2027-01-07, at b3fc56d

**No bug found.** This review went where the one above didn't. It ran the built server, with a wrapper that moved its clock or failed its writes where that was needed.

- Reviews that are really overdue: either side of a due time, and 2,900 random steps over 436 days, with restarts and changes of allowed days. Each review's status, `seconds_used` and `due_at`, and everyone's open and overdue pages, matched a separate tally. With 20,000 applications in 8 departments, the overdue pages missed none.
- The clock set back, as far as 1969, with restarts. The history and the list of applications kept their order.
- A disk that refuses every write. Steps got 507 and saved nothing, reads went on, and a retry under the same key was done once when there was room again. Stopping or killing the server while it rewrote its journal lost nothing that it had acknowledged.
- slow/most_requests.sh, which passed in 14 minutes.
- The most answers on every request, with the most payments, 98,000 withdrawn sheets, and text that JSON has to escape. A scratch build filled that in, and the real one took the steps. Each took under 2 s, including the revision that ended all 1,000 requests.
- Keys just inside and outside their day, reused for another request or by another clerk, and sent 12 times at once. Rulings that race each other, a revision and a withdrawal.
- 699 requests in one review across restarts, pages of corrections for departments named `a`, `a-` and `a-b`, and very long paths and cursors.
- Both archives of old data in test/, taken on to their permits, and the example in README.md.

Not tried: a disk that fills gradually, so the reserve that lets a clerk revoke a token wasn't used; a real power failure; and restoring a backup.

### For the owner to decide
These are besides the eight above. Each was seen, and breaks no stated rule. The one that could hurt most is first.

1. **A new sheet can wait for ever, and no list says so.** Fire approves, and the applicant then sends a new sheet. After 60 days the application was in neither `/reviews/open` nor `/reviews/overdue`, and its entry in `GET /applications` hadn't changed, showing just fire's approval. A clerk only learns of `sheets_unassigned` by reading that application. A withdrawn sheet that's sent again is unassigned too. Should clerks have a list of what waits for them?
2. **A forgotten fee can't be charged.** A permit was issued with no fee, as NOTES.md allows, and the charge then got 409 `already_issued`. No step is accepted after the permit, so a payment that bounces later can't take the new fee that NOTES.md calls for either. Should a permit need at least one fee, paid or waived?
3. **A wrong clock spoils a review's time for good.** The clock was set back a year, and put right a moment later. A review that was assigned in that moment had then used 365 days, and was overdue. One that had used 9 days, and asked for corrections in that moment, was left with 0. No route corrects either. NOTES.md only mentions rounds getting shorter. Should a step be refused when the clock is well before the last one saved?
4. **An overdue review's `due_at` moves later after each pause.** Fire was due on January 17, asked for corrections on the 19th, and got them on February 18. It was rightly still overdue by 2 days, but `due_at` then said February 16, when its clock wasn't running. Nothing shows the deadline that it really missed.
5. **Raising the allowed days clears an overdue review, and leaves little trace.** Zoning had used 12 of 10 days, a clerk allowed 30, and it left the overdue list. The application's history has nothing about it, and the log names the clerk, but not the department or either number.
6. **A sheet's link can mislead a reviewer.** `https://plans.city.example@evil.example/a.pdf`, which leads to evil.example, was accepted. So were `https:///` and `https://"><script>alert(1)</script>`. Any page that shows these links has to check and escape them itself.
7. **The very largest application needs more than 1 GB.** With the most of everything, as above, its reply is 213 MB. With `STET_MEMORY=1G`, a clerk's step on it got 500 `unsure`, and wasn't saved. With 2G it worked. README.md doesn't say how much memory to give the server.
