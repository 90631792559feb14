# Notes

## Open questions about the spec
- **Does a reopened approval get a fresh clock?** The spec only says that a clock resumes after waiting on the applicant. Here it resumes after an approval too, so a department that approved on day 9 of 10 has one day for a later revision.
- **Are allowed days per department, or per application?** Here they're per department, and a change applies at once to the reviews that are under way.
- **May a clerk take sheets from a department that has objected to them?** Here they may, since a wrong assignment has to be undone somehow. Another department then has to approve those sheets. So zoning's approval alone can permit a sheet that fire objected to, and only the history still shows the objection.
- **Does every sheet need a review?** Here it does, or a sheet that's added late would be permitted unseen. So even a cover sheet has to be assigned.
- **Can plans change after the permit?** Here they can't. That takes a new application.
- **May one reviewer overrule a colleague without knowing?** Here the last decision stands. A second request for corrections replaces the first, even one about other sheets, and an approval drops it. The alternative is to add requests together, and to have an approval name the request that it ends.
- **Does a new sheet answer a request for corrections?** Here it doesn't. If fire asks for an exit plan and gets it as a new sheet, its clock stays stopped until the sheet that it named is revised too. No list tells the clerk that a sheet needs assigning.
- **May a permit be issued before any fee is charged, and may one receipt pay several fees?** Here both may happen, so nothing catches a fee that was forgotten, or a receipt that's entered on two fees.
- **Should a clerk be able to act as a reviewer?** Here a clerk can replace a reviewer's token and approve in their name. The history shows the reviewer, and only the log shows the replacement. Stopping that takes a separate role for handing out tokens.
- **Is the quota of 100,000 sheets right?** It never renews, so an applicant who reaches it can't answer a request for corrections on any application. Yet it lets one applicant use 300 MB of memory or more, which would fill a small server. A reviewer's requests for corrections have no quota.
- **Is it all right to slow a caller down?** Here an applicant or a reviewer who takes hundreds of steps on large applications gets 429 (see the last section). The alternative is to store an application in pieces, which takes a migration.

## Rules that must always hold
1. Nobody's sign-off carries over to a drawing that they haven't seen.
2. A revised sheet reopens exactly the approvals that covered it. Other departments' approvals stand.
3. A department isn't charged for the time that it waits on the applicant, as it does while any of its requests for corrections is open, and its clock resumes from the time already used.
4. No permit is issued until every required approval is current, and every fee is paid or formally waived.
5. What a permit was issued for never changes afterward.
6. Only a department's own reviewers decide for it, only the applicant changes the sheets, and only a clerk assigns sheets, records money or issues a permit.
7. No applicant sees another's application, and a reviewer sees only those in which their department has a sheet. No list or refusal gives a hidden one away.
8. A fee, a payment or a waiver is never dropped or edited.
9. A review is overdue exactly when its due time has passed, and the clerk's overdue list has every such review.
10. A request for corrections ends only when its sheets have all been revised or taken away with a reason, or when its own department withdraws it by number.
11. The quota never stops an applicant from sending just the corrected sheets that were asked for.

## Other rules
- A change to a sheet's title, link or hash is a revision, even back to an earlier drawing. A sheet that's sent unchanged is left alone, and a request that changes nothing is refused.
- A sheet can't be withdrawn, only revised. Nor can an application, though a clerk can take its sheets from every department.
- A department's clock starts when it's first assigned sheets. Taking them all away stops it, and doesn't reset it.
- Assigning another sheet to a department reopens its approval. Taking one away doesn't, and the approval then no longer covers that sheet.
- An assignment that takes an outstanding sheet from a department needs a reason, or gets `corrections_open` after its other refusals. Any assignment may have one, with the limits of a waiver's.
- Requests for corrections add together. Each takes the next number in its department's review of that application, from 1, and no number is used twice there. In data from before they had numbers, an open request is number 1, and those that had ended use up none.
- A request is open until it's withdrawn, or each sheet that it named has since been revised or taken from the department. The department waits while any is open.
- Until the permit is issued, any of a department's reviewers may change its mind: a request replaces its approval, and either kind of decision may withdraw any of its open requests, even a colleague's.
- After a decision's other refusals come `unknown_request`, for withdrawing a number that isn't open, and then `corrections_open`, for an approval that would leave a request open, or `too_many_corrections`, for a request that would leave more than 20. A number that's given twice gets 400.
- A review is overdue once it has used more than its allowed days, and only while its clock runs.
- Time is the machine's clock. Setting that back shortens the rounds that are running, but not those that have ended. A review whose time ran out in an earlier round stays overdue, and its due time stays in the past.
- A reviewer sees the whole of an application, including its fees, while their department has a sheet in it.
- A fee may be paid in parts, each with a reference that's new to that fee, ignoring case and any spaces at its ends. A waiver forgives the rest of one fee.
- A fee that's wrong has to be waived, and a payment that bounced takes a new fee.
- The limits are 50 departments; 1,000 sheets and 100 fees for each application; 1,000 revisions for each sheet; 20 open requests for corrections in each review; 100 partial payments for each fee; and 100,000 sheets sent by each applicant, counting those sent again.
- Those 100,000 sheets are the applicant's quota, which never renews. Sheets that are sent together aren't refused for it if every one is both changed and outstanding in an open request on that application. They still count toward it.
- Each step by an applicant or a reviewer, even a refused one, uses up its application's size from that caller's allowance, which is 250 MB and refills at 1 MB a second. That's enough to send 1,000 ordinary sheets one at a time. Past it they get 429, and wait some seconds. Clerks have no such limit.
- The id in a request's path is logged only once its change is saved, so a token that's sent in place of an id isn't logged.
