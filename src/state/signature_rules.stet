// The rules for who signs or rejects a table, and for which tables an officer may release.
part of state

fn keep_signature_rules(before: State, after: State, edit tx: Tx) {
  by_steward = after.tables.all_changes(before.tables, (_, was, now) => {
    was?.steward_signature == now?.steward_signature
      or (now is some(submission) and is_signed_by_steward(before, tx.user_id, submission))
  })

  kept_steward =
    tx.keeps_rule("a steward signs for their own data, and not their own work", by_steward)
  proved require kept_steward

  by_officer = after.tables.all_changes(before.tables, (_, _, now) => {
    now?.officer_signature is none
      or (now is some(submission) and is_signed_by_officer(before, tx.user_id, submission))
  })

  kept_officer = tx.keeps_rule("a release takes an officer who has no other part in it", by_officer)
  proved require kept_officer

  by_reviewer = after.tables.all_changes(before.tables, (_, _, now) => {
    now?.rejection is none
      or (now is some(submission) and is_rejected_by_reviewer(before, tx.user_id, submission))
  })

  kept_rejections = tx.keeps_rule("a table is rejected by one of its reviewers", by_reviewer)
  proved require kept_rejections
}

fn is_signed_by_steward(state: State, member: Str, submission: Submission) -> Bool {
  signature = submission.steward_signature else return false
  dataset = state.datasets.get(submission.dataset) else return false
  signature.by == member
    and state.role(member) is :steward
    and dataset.steward == member
    and member != submission.requester
    and member != submission.analyst
}

fn is_signed_by_officer(state: State, member: Str, submission: Submission) -> Bool {
  first = submission.steward_signature else return false
  signature = submission.officer_signature else return false
  signature.by == member
    and state.role(member) is :privacy_officer
    and member != submission.requester
    and member != submission.analyst
    and member != first.by
}

fn is_rejected_by_reviewer(state: State, member: Str, submission: Submission) -> Bool {
  submission.rejection is some(rejection) and rejection.by == member and match state.role(member) {
    :analyst | :privacy_officer => true
    :steward =>
      state.datasets.get(submission.dataset) is some(dataset) and dataset.steward == member
    :requester => false
  }
}

fn keep_release_rules(before: State, after: State, edit tx: Tx) {
  // This looks in `after`, so that it also covers two tables that are released in one change.
  accepted = after.tables.all_changes(before.tables, (id, _, now) => {
    now?.officer_signature is none
      or (now is some(submission) and accepts_near_releases(after, id, submission))
  })

  kept_near = tx.keeps_rule("the officer accepts every near release, with a reason", accepted)
  proved require kept_near

  up_to_date = after.tables.all_changes(before.tables, (id, _, now) => {
    now?.officer_signature is none
      or (now is some(submission) and not after.is_outdated(id, submission))
  })

  kept_protection = tx.keeps_rule("a protected table isn't released once it's outdated", up_to_date)
  proved require kept_protection

  // This would take another pass over the releases, so it's proved and never checked.
  if not tx.skips_proof {
    proved require every id: Text { after.releases_nothing_telling(before, id) }
  }
}

fn accepts_near_releases(state: State, id: Str, submission: Submission) -> Bool {
  claim result
    == (submission.officer_signature is some(officer) and every other: Text {
      if state.is_near_release(other, id, submission.built.population) {
        officer.accepted.any(it => it.table == other) and officer.reason is not none
      }
    })

  signature = submission.officer_signature else return false
  accepted = Set.of(signature.accepted.map(it => it.table))
  state.near_releases(id, submission.built.population)
    .all(it => accepted.has(it.table) and signature.reason is not none)
}

// If table `id` is protected and has just been released, no count that it shows is telling.
spec fn State.releases_nothing_telling(self, before: State, id: Text) -> Bool {
  if not before.is_release(none, id)
      and @is_release(none, id)
      and @tables.row(id)?.built.exposures is not none {
    @groups.row(id) is some(own) and every group in own.value {
      not group.shows() or @exposure_of(id, group.population()) is not :telling
    }
  }
}
