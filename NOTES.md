# Notes

## Open questions about the spec
- **Does a reopened approval get a fresh clock?** The spec only says that a clock resumes after waiting on the applicant. Here it resumes after an approval too, so a department that approved on day 9 of 10 has one day for a later revision.
- **Are allowed days per department, or per application?** Here they're per department, and a change applies at once to the reviews that are under way.
- **May a clerk take sheets from a department that has objected to them?** Here they may, since a wrong assignment has to be undone somehow. Another department then has to approve those sheets.
- **Does every sheet need a review?** Here it does, or a sheet that's added late would be permitted unseen. So even a cover sheet has to be assigned.
- **Can plans change after the permit?** Here they can't. That takes a new application.

## Rules that must always hold
1. Nobody's sign-off carries over to a drawing that they haven't seen.
2. A revised sheet reopens exactly the approvals that covered it. Other departments' approvals stand.
3. A department isn't charged for the time that it waits on the applicant, and its clock resumes from the time already used.
4. No permit is issued until every required approval is current, and every fee is paid or formally waived.
5. What a permit was issued for never changes afterward.
6. Only a department's own reviewers decide for it, only the applicant changes the sheets, and only a clerk assigns sheets, records money or issues a permit.
7. No applicant sees another's application.
