// The rules for requests, and for how their status follows their tables.
part of state

fn keep_request_rules(before: State, after: State, edit tx: Tx) {
  in_own_name =
    after.inquiries.all_new_values(before.inquiries, it => it.requester, id => id == tx.user_id)
  kept_requesters = tx.keeps_rule("a request is made in its requester's own name", in_own_name)
  proved require kept_requesters

  only_status = after.inquiries.all_changes(before.inquiries, (_, was, now) => {
    was is none
      or (was is some(earlier)
        and now is some(later)
        and later == Inquiry { ..earlier, status: later.status })
  })

  kept_inquiries =
    tx.keeps_rule("a request is never removed, and only its status changes", only_status)
  proved require kept_inquiries

  by_analyst = after.inquiries.all_changes(before.inquiries, (_, _, now) => {
    now?.status is not some(:declined)
      or (before.role(tx.user_id) is :analyst and now?.requester != some(tx.user_id))
  })

  kept_declines = tx.keeps_rule("a request is declined by an analyst who didn't ask it", by_analyst)
  proved require kept_declines

  // Anyone may join, so this limits what one account can store.
  within_quota = after.inquiries.all_changes(before.inquiries, (_, was, _) => {
    was is not none or after.inquiries.count_by(it => it.open_by, tx.user_id) <= 100
  })

  tx.guard_rule(
    "a requester can't ask again with 100 requests open",
    within_quota,
    message: "You have too many open requests.",
  )
}

fn keep_status_rules(before: State, after: State, edit tx: Tx) {
  stays_final =
    after.inquiries.all_old_rows(before.inquiries, it => it.status is :open | :in_review)
  tx.guard_rule("a released or declined request stays so", stays_final)

  requests_agree =
    after.inquiries.all_changes(before.inquiries, (id, _, _) => status_agrees(after, id))
  statuses_agree = requests_agree and after.tables.all_changes(before.tables, (_, _, now) => {
    now is some(submission) and status_agrees(after, submission.request)
  })

  tx.guard_rule("a request's status is that of its one table that isn't rejected", statuses_agree)

  // Those two rest on rows that the change didn't touch, so they're proved from a fact that every
  // change keeps true.
  if not tx.skips_proof {
    proved require if before.is_consistent() { stays_final }
    proved require if before.is_consistent() { statuses_agree }
  }
}

fn status_agrees(state: State, request: Str) -> Bool {
  claim if state.is_consistent() and state.inquiries.row(request) is not none { result }

  inquiry = state.inquiries.get(request) else return false
  standing = state.tables
    .all_with_key(it => it.request, request)
    .to_list()
    .filter(((_, it)) => it.rejection is none)
  prove every (id, it) in standing {
    state.stands_for(id, request) and state.tables.row(id) == some(it)
  }

  prove every id: Text {
    if state.stands_for(id, request) { not standing.is_empty() }
  }

  (first, submission) = standing.first() else return inquiry.status is :open | :declined
  inquiry.status == request_status(submission) and standing.all(((id, _)) => id == first)
}

fn request_status(submission: Submission) -> InquiryStatus {
  if submission.officer_signature is none { :in_review } else { :released }
}
