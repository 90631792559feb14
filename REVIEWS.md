# Reviews

## 2027-01-07, at e1f8827

**No bug found.** All of this was tried on the built server.

- 24,000 random steps on 60 applications, against a model written from NOTES.md, comparing refusals, replies and paged lists. The first 3,000 ran on the program from before withdrawals, so its data was upgraded midway.
- Strangers and wrong roles. Repeats under a key, also after a restart and after the withdrawn sheet was sent again. Withdrawals that race a permit, an assignment or each other, and payments that race.
- Odd sheet numbers, paths, cursors, amounts and receipts, and JSON with repeated or misspelled names. Tokens in paths, which weren't logged.
- The limits on sheets, revisions and departments, the end of the quota, test/largest.py, and 32,000 open applications, whose overdue list took 0.04 s.
- A clock through an approval, a withdrawal and restarts. Killing the server during writes lost nothing that it had acknowledged. It refused to start on a journal that was cut short, damaged, missing or in use, and worked through a link.

Not tried: a review that's really overdue, which takes a day; a full disk; setting the machine's clock back; slow/most_requests.sh; and the most answers on every request.

### For the owner to decide
Each of these was seen, and breaks no stated rule. The one that could hurt most is first.

1. **One caller can fill the memory, and stop other people's work.** With `STET_MEMORY=1G`, a reviewer sent 4,000-byte requests for corrections on a one-sheet application, each withdrawing the one before, and waited out each 429. After 80,154 of them, in 3 minutes, another applicant's revision and another department's approval got 507. A restart left 757 MB in use, and no route removes any of it. Reviewers have no quota, so more memory only delays this. An applicant did the same within their quota, with 91,390 one-sheet applications with the longest texts, in 46 s. Should requests and applications have limits of their own?
2. **A new title is enough to get an outstanding sheet withdrawn.** Fire asks for corrections to A-2, and withdrawing it gets 409 `corrections_open`. The applicant sends A-2 with a new title and the same hash, and can then withdraw it. The request is listed as `revised`, though the file never changed. Fire still has to approve what's left. This bears on the first open question in NOTES.md.
3. **An approval can outlast a sheet that it was signed with.** Fire approves A-1 and A-2, a clerk takes A-2 from fire, and the applicant withdraws A-2. Fire stays approved, and the permit is issued. Without the clerk's step, fire would have had to look again, "since the department approved the plans with that sheet in them". Should that hold here too?
4. **A receipt can be counted twice.** A payment of 100 cents with the reference `R-1` settled each of two fees, and the permit was issued. Nothing records what the receipt was for in all. On one fee, `R-1` was taken again with a zero-width space after it, and again with a non-breaking hyphen, as pasted text may have.
5. **A clerk can approve in a reviewer's name,** by replacing their token. The application shows the approval as the reviewer's own.
6. **A sheet numbered `.` or `..` can't be withdrawn.** It's accepted, its `DELETE` gets 400 `odd_path`, and the permit gets `sheets_unassigned` until a department takes it. This is the second open question in NOTES.md.
7. **A repeated submission may not give its id.** Repeating `POST /applications` under its key, with 1,000 sheets at their longest, got 409 `already_done`, so the caller has to find it in the list. With 1,000 ordinary sheets it got the first reply. That reply is never brought up to date, so it still shows a sheet that has since been withdrawn.
8. **A hidden application's 404 is slower,** at about 0.7 ms for one of 1,000 sheets, against 0.4 ms for an id that doesn't exist. It only tells someone who already has the id.
