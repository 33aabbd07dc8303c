// The rules for who submits a table, and for what may change in it afterward.
part of state

fn keep_table_rules(before: State, after: State, edit tx: Tx) {
  answers = after.tables.all_changes(before.tables, (_, was, now) => {
    was is not none or (now is some(submission) and is_answer(before, tx.user_id, submission))
  })

  kept_answers = tx.keeps_rule("a table is an analyst's answer to an open request", answers)
  proved require kept_answers

  only_reviewed = after.tables.all_changes(before.tables, (_, was, now) => {
    was is none or (was is some(earlier) and now is some(later) and is_review_step(earlier, later))
  })

  kept_tables =
    tx.keeps_rule("a table can only be reviewed, and only while it's pending", only_reviewed)
  proved require kept_tables

  // This would take another pass over the releases, so it's proved and never checked.
  if not tx.skips_proof {
    proved require every id: Text { after.is_protected_as_of(before, id) }
  }
}

fn is_answer(state: State, member: Str, submission: Submission) -> Bool {
  submission.analyst == member
    and submission.requester != member
    and state.role(member) is :analyst
    and state.inquiries.get(submission.request) is some(inquiry)
    and inquiry.status is :open
    and inquiry.requester == submission.requester
}

fn is_review_step(earlier: Submission, later: Submission) -> Bool {
  Submission { steward_signature, officer_signature, rejection, .. } = later
  earlier.officer_signature is none
    and earlier.rejection is none
    and later == Submission { ..earlier, steward_signature, officer_signature, rejection }
    and (earlier.steward_signature is none or earlier.steward_signature == steward_signature)
}

// If table `id` is new and protected, its exposures are those that the releases gave it just then.
spec fn State.is_protected_as_of(self, before: State, id: Text) -> Bool {
  if before.tables.row(id) is none and @tables.row(id)?.built.exposures is some(exposures) {
    @groups.row(id) is some(own) and before.are_exposures(none, own.value, exposures)
  }
}
