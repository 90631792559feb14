// The rules that are checked after every change, whichever route made it. If one is broken, nothing
// is saved.
//
// Most end with `kept_… = tx.keeps_rule(…)` and `proved require kept_…`. The first line checks the
// rule on each save. The second never runs, and makes `stet prove` show that no route can break the
// rule. One that ends with `tx.guard_rule` is checked on each save, and isn't proved.
part of state

pub State is saved_state.Stored {
  // A token may be revoked while a request that used it is still running.
  fn check_caller(self, caller: saved_state.AppUser, _now: Moment) {
    hash = caller.key_hash else return
    if @users.get(caller.id)?.token_hash != hash { fail Refusal.token_revoked.to_error() }
  }

  fn rules(before: State, after: State, edit tx: Tx) {
    // A new table won't compile until it's listed here, so that it isn't left without rules.
    State { applications, history, departments: _, users: _, ended_requests: _ } = after

    set_up_rules(before, after, edit tx)
    role_rules(before, after, edit tx)
    record_rules(before, after, edit tx)
    limit_rules(before, after, edit tx)

    // The history's rules stay here, since a function only hands the `proved require` lines of its
    // helpers on to the routes if it has one of its own.
    is_recorded = applications.all_changes(before.applications, (id, _, _) => {
      history.count_under(id) > before.history.count_under(id)
    })

    kept_is_recorded =
      tx.keeps_rule("every change to an application is in its history", is_recorded)
    proved require kept_is_recorded

    only_grows = history.all_old_rows(before.history, _ => false)
    kept_only_grows = tx.keeps_rule("the history is never rewritten", only_grows)
    proved require kept_only_grows
  }
}

// The departments and users, which a clerk sets up.
fn set_up_rules(before: State, after: State, edit tx: Tx) {
  State { departments, users, .. } = after
  is_clerk = tx.role == clerk_role

  set_by_clerk = is_clerk or departments.all_changes(before.departments, (_, _, _) => false)
  tx.guard_rule("only a clerk sets up departments", set_by_clerk)

  registered_by_clerk = is_clerk or users.all_changes(before.users, (_, _, _) => false)
  tx.guard_rule("only a clerk registers users and hands out tokens", registered_by_clerk)

  tx.guard_rule(
    "the number of departments is limited",
    departments.size() <= max_departments,
    message: Refusal.too_many_departments.message(),
  )
}

// Whose an application is, and who may change which part of it.
fn role_rules(before: State, after: State, edit tx: Tx) {
  applications = after.applications
  role = before.users.get(tx.user_id)?.role
  department: DepartmentName? = if role is some(:reviewer(name)) { name } else { none }
  author = Author { id: tx.user_id, is_clerk: tx.role == clerk_role, department }

  stays_with_applicant = applications.all_changes(before.applications, (_, was, now) => {
    now?.applicant == (was?.applicant else tx.user_id)
  })

  kept_stays_with_applicant =
    tx.keeps_rule("an application stays with whoever submitted it", stays_with_applicant)
  proved require kept_stays_with_applicant

  own_parts = applications.all_changes(before.applications, (_, was, now) => match (was, now) {
    (some(earlier), some(later)) => save_checks.may_change(author, earlier, later)
    (none, some(new)) => role == :applicant and new.reviews.is_empty() and new.fees.is_empty()
    (_, none) => false
  })

  kept_own_parts = tx.keeps_rule("each role changes only its own part of an application", own_parts)
  proved require kept_own_parts

  own_answers = applications.all_changes(before.applications, (_, was, now) => {
    earlier = was else return true
    now is some(later) and save_checks.answers_for_no_other(author, earlier, later)
  })

  kept_own_answers =
    tx.keeps_rule("only the applicant answers, and only the department rejects", own_answers)
  proved require kept_own_answers
}

// What nobody may drop or alter, whoever they are.
fn record_rules(before: State, after: State, edit tx: Tx) {
  State { applications, ended_requests, .. } = after

  permit_is_final = applications.all_old_rows(before.applications, was => was.permit is none)
  kept_permit_is_final =
    tx.keeps_rule("an application doesn't change once it has its permit", permit_is_final)
  proved require kept_permit_is_final

  fees_are_kept = applications.all_changes(before.applications, (_, was, now) => {
    earlier = was else return true
    now is some(later) and save_checks.keeps_fees(earlier, later)
  })

  kept_fees = tx.keeps_rule("no fee, payment or waiver is dropped or edited", fees_are_kept)
  proved require kept_fees

  clocks_are_kept = applications.all_changes(before.applications, (_, was, now) => {
    earlier = was else return true
    now is some(later) and save_checks.keeps_time_used(earlier, later, tx.now)
  })

  kept_clocks = tx.keeps_rule("no change alters the time that a review has used", clocks_are_kept)
  proved require kept_clocks

  requests_are_kept = applications.all_changes(before.applications, (id, was, now) => {
    earlier = was else return true
    now is some(later) and save_checks.keeps_requests(earlier, later, id, ended_requests)
  })

  kept_requests =
    tx.keeps_rule("no request, answer or ruling is dropped or reworded", requests_are_kept)
  proved require kept_requests

  ends_are_final = ended_requests.all_old_rows(before.ended_requests, _ => false)
  kept_ends = tx.keeps_rule("a request that has ended never changes", ends_are_final)
  proved require kept_ends
}

// The clock, the daily limits and the quota, which limits.stet refuses first. The hour and the two
// 1,000s are written out from NOTES.md, and aren't its constants.
fn limit_rules(before: State, after: State, edit tx: Tx) {
  State { applications, history, .. } = after

  in_order = settings.Given<ClockTrust>.get().is_trusted
    or history.all_changes(before.history, (_, _, now) => {
      (some(event), some(last)) = (now, before.last_saved_at()) else return true
      last - event.signature.at <= 1h
    })

  kept_in_order =
    tx.keeps_rule("nothing is dated over an hour before what was last saved", in_order)
  proved require kept_in_order

  few_applications = applications.all_changes(before.applications, (_, was, now) => {
    (none, some(new)) = (was, now) else return true
    day: CallersDay = (new.applicant, time.date(new.submitted_at))
    applications.count_by(it => it.submitted, day) <= 1_000
  })

  kept_few_applications =
    tx.keeps_rule("nobody submits over 1,000 applications in a day", few_applications)
  proved require kept_few_applications

  few_requests = history.all_changes(before.history, (_, _, now) => {
    some(Event { signature, action: :request_corrections(_) }) = now else return true
    history.count_by(it => it.requested, (signature.by, time.date(signature.at))) <= 1_000
  })

  kept_few_requests =
    tx.keeps_rule("nobody makes over 1,000 requests for corrections in a day", few_requests)
  proved require kept_few_requests

  // Corrections count toward the limit, but aren't refused for it.
  sheets_are_limited = history.sum_by(it => it.sheets_sent, tx.user_id) <= max_sheets_sent_each
    or history.all_changes(before.history, ((id, _), _, event) => {
      some(:submit_sheets(sent)) = event?.action else return true
      before.applications.get(id) is some(was) and was.are_corrections(sent.sheets)
    })

  tx.guard_rule("the sheets that one applicant sends are limited", sheets_are_limited)
}
