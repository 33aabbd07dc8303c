// The stored data, and the rules that every change to it follows.
part state/releases, state/consistency

import error
import server/saved_state { Tx }
import server/store
import ./exposure { Exposure }
import ./groups {
  Cell, Group, GroupIndex, giveaways_among, clash, has_leftover_in, publishes, would_clash,
}
import ./population { Population, difference, small_difference }
import ./prose { Prose }
import ./records { Label, Records }
import ./submission { NearRelease, Submission }
import ./tabulation { are_groups_of, is_table_of }

// A member's job. Everyone starts as a requester, and the others work in the research office.
pub type Role = requester | analyst | steward | privacy_officer

// The rank that server/members gives an admin, which is apart from their Role.
pub const admin_rank = 1

pub data Dataset { name: Label, steward: Text, attributes: List<Label> }

pub type InquiryStatus = open | in_review | released | declined

// What a department or a reporter has asked the research office for.
pub data Inquiry {
  requester: Text,
  question: Prose,
  asked_at: Moment,
  status: InquiryStatus = :open,
}

pub fn Inquiry.check_open(self) {
  if @status is not :open {
    fail error.conflict("the request isn't open", code: "not_open")
  }
}

pub data InquiryIndexes {
  requester: store.Index<Text>,
  status: store.Index<Text>,
  open_by: store.Index<Text>,  // the requester, of open ones only
}

pub InquiryIndexes is store.Indexes<Text, Inquiry> {
  fn add_keys(edit self, _id: Text, inquiry: Inquiry) {
    @requester.add(inquiry.requester)
    @status.add(inquiry.status.name)
    if inquiry.status is :open { @open_by.add(inquiry.requester) }
  }
}

pub data SubmissionIndexes { request: store.Index<Text>, status: store.Index<Text> }

pub SubmissionIndexes is store.Indexes<Text, Submission> {
  fn add_keys(edit self, _id: Text, submission: Submission) {
    @request.add(submission.request)
    @status.add(submission.status().name)
  }
}

pub type State {
  pub roles: store.Table<Text, Role> = store.Table(),
  pub datasets: store.Table<Text, Dataset> = store.Table(),
  records: store.Table<Text, Frozen<Records>> = store.Table(),  // by their dataset's id
  pub inquiries: store.Table<Text, Inquiry, store.InMemory, InquiryIndexes> = store.Table(),
  pub tables: store.Table<Text, Submission, store.InMemory, SubmissionIndexes> = store.Table(),
  pub groups: store.Table<Text, Frozen<List<Group>>> = store.Table(),  // by their table's id
}

pub State is store.Tables

pub const database = saved_state.Database<State>.new()

pub fn State.role(self, member: Str) -> Role { @roles.get(member) else :requester }

// This is the only way to the records, and package.stet says who may call it.
pub fn State.records_of(self, dataset: Str) -> Frozen<Records>? { @records.get(dataset) }

pub fn State.add_dataset(edit self, id: Str, take dataset: Dataset, take records: Frozen<Records>) {
  @datasets.insert(id, dataset)
  @records.insert(id, records)
}

pub spec fn State.differs_only_in_records(self, other: State) -> Bool {
  identical(other, State { ..self, records: other.records })
}

pub spec fn State.differs_only_in_groups(self, other: State) -> Bool {
  identical(other, State { ..self, groups: other.groups })
}

pub fn State.is_steward_of(self, member: Str, dataset_id: Str) -> Bool {
  @role(member) is :steward
    and @datasets.get(dataset_id) is some(dataset)
    and dataset.steward == member
}

fn State.groups_of(self, id: Str) -> Frozen<List<Group>> {
  @groups.get(id) else panic("every table has its groups")
}

pub fn State.set_status(edit self, request: Str, status: InquiryStatus) {
  if not @inquiries.update(request, inquiry => { inquiry.status = status }) {
    panic("a request is never removed")
  }
}

pub State is saved_state.Stored {
  keeps_members = true

  // This runs after every change, whichever route made it. If a rule is broken, nothing is saved.
  // Each `proved require` says that no route can break its rule.
  fn rules(before: State, after: State, edit tx: Tx) {
    // A new table won't compile until it's listed here.
    State { roles, datasets, records, inquiries, tables, groups: _ } = after

    set_by_admin = roles.all_changes(before.roles, (_, _, _) => tx.role >= admin_rank)
    kept_roles = tx.keeps_rule("only an admin changes a role", set_by_admin)
    proved require kept_roles

    to_steward =
      datasets.all_new_values(before.datasets, it => it.steward, id => before.role(id) is :steward)
    moved_by_admin = datasets.all_old_rows(before.datasets, _ => tx.role >= admin_rank)
    kept_stewards = tx.keeps_rule(
      "a dataset goes to a steward, and only an admin moves it",
      to_steward and moved_by_admin,
    )
    proved require kept_stewards

    own_upload = datasets.all_changes(before.datasets, (_, was, now) => {
      was is not none or (now is some(dataset) and dataset.steward == tx.user_id)
    })

    kept_uploads = tx.keeps_rule("a dataset is uploaded by its own steward", own_upload)
    proved require kept_uploads

    // A release is sent with its dataset's name.
    only_moved = datasets.all_changes(before.datasets, (_, was, now) => {
      was is none
        or (was is some(earlier)
          and now is some(later)
          and later == Dataset { ..earlier, steward: later.steward })
    })

    kept_datasets =
      tx.keeps_rule("a dataset is never removed, and only its steward changes", only_moved)
    proved require kept_datasets

    kept_records =
      tx.keeps_rule("records never change", records.all_old_rows(before.records, _ => false))
    proved require kept_records

    in_own_name =
      inquiries.all_new_values(before.inquiries, it => it.requester, id => id == tx.user_id)
    kept_requesters = tx.keeps_rule("a request is made in its requester's own name", in_own_name)
    proved require kept_requesters

    only_status = inquiries.all_changes(before.inquiries, (_, was, now) => {
      was is none
        or (was is some(earlier)
          and now is some(later)
          and later == Inquiry { ..earlier, status: later.status })
    })

    kept_inquiries =
      tx.keeps_rule("a request is never removed, and only its status changes", only_status)
    proved require kept_inquiries

    by_analyst = inquiries.all_changes(before.inquiries, (_, _, now) => {
      now?.status is not some(:declined)
        or (before.role(tx.user_id) is :analyst and now?.requester != some(tx.user_id))
    })

    kept_declines =
      tx.keeps_rule("a request is declined by an analyst who didn't ask it", by_analyst)
    proved require kept_declines

    // Anyone may join, so this limits what one account can store.
    within_quota = inquiries.all_changes(before.inquiries, (_, was, _) => {
      was is not none or inquiries.count_by(it => it.open_by, tx.user_id) <= 100
    })

    tx.guard_rule(
      "a requester can't ask again with 100 requests open",
      within_quota,
      message: "You have too many open requests.",
    )

    answers = tables.all_changes(before.tables, (_, was, now) => {
      was is not none or (now is some(submission) and is_answer(before, tx.user_id, submission))
    })

    kept_answers = tx.keeps_rule("a table is an analyst's answer to an open request", answers)
    proved require kept_answers

    only_reviewed = tables.all_changes(before.tables, (_, was, now) => {
      was is none
        or (was is some(earlier) and now is some(later) and is_review_step(earlier, later))
    })

    kept_tables =
      tx.keeps_rule("a table can only be reviewed, and only while it's pending", only_reviewed)
    proved require kept_tables

    by_steward = tables.all_changes(before.tables, (_, was, now) => {
      was?.steward_signature == now?.steward_signature
        or (now is some(submission) and is_signed_by_steward(before, tx.user_id, submission))
    })

    kept_steward =
      tx.keeps_rule("a steward signs for their own data, and not their own work", by_steward)
    proved require kept_steward

    by_officer = tables.all_changes(before.tables, (_, _, now) => {
      now?.officer_signature is none
        or (now is some(submission) and is_signed_by_officer(before, tx.user_id, submission))
    })

    kept_officer =
      tx.keeps_rule("a release takes an officer who has no other part in it", by_officer)
    proved require kept_officer

    by_reviewer = tables.all_changes(before.tables, (_, _, now) => {
      now?.rejection is none
        or (now is some(submission) and is_rejected_by_reviewer(before, tx.user_id, submission))
    })

    kept_rejections = tx.keeps_rule("a table is rejected by one of its reviewers", by_reviewer)
    proved require kept_rejections

    // This looks in `after`, so that it also covers two tables that are released in one change.
    accepted = tables.all_changes(before.tables, (id, _, now) => {
      now?.officer_signature is none
        or (now is some(submission) and accepts_near_releases(after, id, submission))
    })

    kept_near = tx.keeps_rule("the officer accepts every near release, with a reason", accepted)
    proved require kept_near

    up_to_date = tables.all_changes(before.tables, (id, _, now) => {
      now?.officer_signature is none
        or (now is some(submission) and not after.is_outdated(id, submission))
    })

    kept_protection =
      tx.keeps_rule("a protected table isn't released once it's outdated", up_to_date)
    proved require kept_protection

    stays_final = inquiries.all_old_rows(before.inquiries, it => it.status is :open | :in_review)
    tx.guard_rule("a released or declined request stays so", stays_final)

    statuses_agree = inquiries.all_changes(before.inquiries, (id, _, _) => status_agrees(after, id))
      and tables.all_changes(before.tables, (_, _, now) => {
        now is some(submission) and status_agrees(after, submission.request)
      })

    tx.guard_rule("a request's status is that of its one table that isn't rejected", statuses_agree)

    // Those two rest on rows that the change didn't touch, so they're proved from a fact that every
    // change keeps true.
    if not tx.skips_proof {
      proved require if before.is_consistent() { after.is_consistent() }
      proved require if before.is_consistent() { stays_final }
      proved require if before.is_consistent() { statuses_agree }

      // These would take another pass over the releases, so they're proved and never checked.
      proved require every id: Text { after.is_protected_as_of(before, id) }
      proved require every id: Text { after.releases_nothing_telling(before, id) }
    }
  }
}

// If table `id` is new and protected, its exposures are those that the releases gave it just then.
spec fn State.is_protected_as_of(self, before: State, id: Text) -> Bool {
  if before.tables.row(id) is none and @tables.row(id)?.built.exposures is some(exposures) {
    @groups.row(id) is some(own) and before.are_exposures(none, own.value, exposures)
  }
}

// If table `id` is protected and has just been released, no count that it shows is telling.
spec fn State.releases_nothing_telling(self, before: State, id: Text) -> Bool {
  if not before.is_release(none, id)
      and @is_release(none, id)
      and @tables.row(id)?.built.exposures is not none {
    @groups.row(id) is some(own) and every group in own.value {
      not group.shows() or @exposure_of(id, group.population()) is not :telling
    }
  }
}

fn is_answer(state: State, member: Str, submission: Submission) -> Bool {
  submission.analyst == member
    and submission.requester != member
    and state.role(member) is :analyst
    and state.inquiries.get(submission.request) is some(inquiry)
    and inquiry.status is :open
    and inquiry.requester == submission.requester
}

fn is_review_step(earlier: Submission, later: Submission) -> Bool {
  Submission { steward_signature, officer_signature, rejection, .. } = later
  earlier.officer_signature is none
    and earlier.rejection is none
    and later == Submission { ..earlier, steward_signature, officer_signature, rejection }
    and (earlier.steward_signature is none or earlier.steward_signature == steward_signature)
}

fn is_signed_by_steward(state: State, member: Str, submission: Submission) -> Bool {
  signature = submission.steward_signature else return false
  dataset = state.datasets.get(submission.dataset) else return false
  signature.by == member
    and state.role(member) is :steward
    and dataset.steward == member
    and member != submission.requester
    and member != submission.analyst
}

fn is_signed_by_officer(state: State, member: Str, submission: Submission) -> Bool {
  first = submission.steward_signature else return false
  signature = submission.officer_signature else return false
  signature.by == member
    and state.role(member) is :privacy_officer
    and member != submission.requester
    and member != submission.analyst
    and member != first.by
}

fn is_rejected_by_reviewer(state: State, member: Str, submission: Submission) -> Bool {
  submission.rejection is some(rejection) and rejection.by == member and match state.role(member) {
    :analyst | :privacy_officer => true
    :steward =>
      state.datasets.get(submission.dataset) is some(dataset) and dataset.steward == member
    :requester => false
  }
}

fn status_agrees(state: State, request: Str) -> Bool {
  claim if state.is_consistent() and state.inquiries.row(request) is not none { result }

  inquiry = state.inquiries.get(request) else return false
  standing = state.tables
    .all_with_key(it => it.request, request)
    .to_list()
    .filter(((_, it)) => it.rejection is none)
  prove every (id, it) in standing {
    state.stands_for(id, request) and state.tables.row(id) == some(it)
  }

  prove every id: Text {
    if state.stands_for(id, request) { not standing.is_empty() }
  }

  (first, submission) = standing.first() else return inquiry.status is :open | :declined
  inquiry.status == request_status(submission) and standing.all(((id, _)) => id == first)
}

fn request_status(submission: Submission) -> InquiryStatus {
  if submission.officer_signature is none { :in_review } else { :released }
}

fn accepts_near_releases(state: State, id: Str, submission: Submission) -> Bool {
  claim result
    == (submission.officer_signature is some(officer) and every other: Text {
      if state.is_near_release(other, id, submission.built.population) {
        officer.accepted.any(it => it.table == other) and officer.reason is not none
      }
    })

  signature = submission.officer_signature else return false
  accepted = Set.of(signature.accepted.map(it => it.table))
  state.near_releases(id, submission.built.population)
    .all(it => accepted.has(it.table) and signature.reason is not none)
}
