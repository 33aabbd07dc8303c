// The stored data, and the rules that every change to it follows.
import error
import server/saved_state { Tx }
import server/store
import ./population { Population, difference, small_difference }
import ./prose { Prose }
import ./records { Label, Records }
import ./submission { NearRelease, Submission }

// A member's job. Everyone starts as a requester, and the others work in the research office.
pub type Role = requester | analyst | steward | privacy_officer

// The rank that server/members gives an admin, which is apart from their Role.
pub const admin_rank = 1

pub data Dataset { name: Label, steward: Text, attributes: List<Label> }

pub type InquiryStatus = open | in_review | released | declined

// What a department or a reporter has asked the research office for.
pub data Inquiry {
  requester: Text,
  question: Prose,
  asked_at: Moment,
  status: InquiryStatus = :open,
}

pub fn Inquiry.check_open(self) {
  if @status is not :open {
    fail error.conflict("the request isn't open", code: "not_open")
  }
}

pub data InquiryIndexes {
  requester: store.Index<Text>,
  status: store.Index<Text>,
  open_by: store.Index<Text>,  // the requester, of open ones only
}

pub InquiryIndexes is store.Indexes<Text, Inquiry> {
  fn add_keys(edit self, _id: Text, inquiry: Inquiry) {
    @requester.add(inquiry.requester)
    @status.add(inquiry.status.name)
    if inquiry.status is :open { @open_by.add(inquiry.requester) }
  }
}

pub data SubmissionIndexes { request: store.Index<Text>, status: store.Index<Text> }

pub SubmissionIndexes is store.Indexes<Text, Submission> {
  fn add_keys(edit self, _id: Text, submission: Submission) {
    @request.add(submission.request)
    @status.add(submission.status().name)
  }
}

pub type State {
  pub roles: store.Table<Text, Role> = store.Table(),
  pub datasets: store.Table<Text, Dataset> = store.Table(),
  pub records: store.Table<Text, Frozen<Records>> = store.Table(),  // by their dataset's id
  pub inquiries: store.Table<Text, Inquiry, store.InMemory, InquiryIndexes> = store.Table(),
  pub tables: store.Table<Text, Submission, store.InMemory, SubmissionIndexes> = store.Table(),
}

pub State is store.Tables

pub const database = saved_state.Database<State>.new()

pub fn State.role(self, member: Str) -> Role { @roles.get(member) else :requester }

pub fn State.is_steward_of(self, member: Str, dataset_id: Str) -> Bool {
  @role(member) is :steward
    and @datasets.get(dataset_id) is some(dataset)
    and dataset.steward == member
}

// Returns the releases, other than table `id`, that are too near its population. They may be of
// any dataset and for any requester, since releases get passed around.
pub fn State.near_releases(self, id: Str, students: Population) -> List<NearRelease> {
  claim every other: Text {
    result.any(it => it.table == other) == (other != id and @is_near_release(other, students))
  }

  var near = List<NearRelease>()
  for row in @tables.all() {
    submission = row.value()
    if row.key() == id or submission.officer_signature is none { continue }
    if small_difference(students, submission.built.population) is some(differs_by) {
      near.push(NearRelease { table: row.key(), differs_by })
    }
  }

  near
}

spec fn State.is_near_release(self, id: Text, students: Population) -> Bool {
  @tables.row(id) is some(it)
    and it.officer_signature is not none
    and difference(students, it.built.population) < 5
}

pub fn State.set_status(edit self, request: Str, status: InquiryStatus) {
  if not @inquiries.update(request, inquiry => { inquiry.status = status }) {
    panic("a request is never removed")
  }
}

pub State is saved_state.Stored {
  keeps_members = true

  // This runs after every change, whichever route made it. If a rule is broken, nothing is saved.
  fn rules(before: State, after: State, edit tx: Tx) {
    // A new table won't compile until it's listed here.
    State { roles, datasets, records, inquiries, tables } = after

    set_by_admin = roles.all_changes(before.roles, (_, _, _) => tx.role >= admin_rank)
    tx.guard_rule("only an admin changes a role", set_by_admin)

    steward_is_fair = datasets.all_new_values(
      before.datasets,
      it => it.steward,
      steward => { before.role(steward) is :steward },
    ) and datasets.all_old_rows(before.datasets, _ => tx.role >= admin_rank)
    tx.guard_rule("a dataset goes to a steward, and only an admin moves it", steward_is_fair)

    tx.guard_rule("records never change", records.all_old_rows(before.records, _ => false))

    in_own_name =
      inquiries.all_new_values(before.inquiries, it => it.requester, id => id == tx.user_id)
    tx.guard_rule("a request is made in its requester's own name", in_own_name)

    // Anyone may join, so this keeps one stranger from filling the store.
    within_quota = inquiries.all_changes(before.inquiries, (_, was, _) => {
      was is not none or inquiries.count_by(it => it.open_by, tx.user_id) <= 100
    })

    tx.guard_rule(
      "a requester can't ask again with 100 requests open",
      within_quota,
      message: "You have too many open requests.",
    )

    submitted_by_analyst = tables.all_changes(before.tables, (_, was, now) => {
      if was is none and now is some(submission) {
        submission.analyst == tx.user_id
          and before.role(tx.user_id) is :analyst
          and before.inquiries.get(submission.request) is some(inquiry)
          and inquiry.status is :open
          and inquiry.requester == submission.requester
      } else {
        true
      }
    })

    tx.guard_rule("a table is an analyst's answer to an open request", submitted_by_analyst)

    stays_as_submitted = tables.all_changes(before.tables, (_, was, now) => {
      was is none
        or (was is some(earlier) and now is some(later) and is_review_step(earlier, later))
    })

    tx.guard_rule("a table can only be reviewed, and only while it's pending", stays_as_submitted)

    signed_by_steward = tables.all_changes(before.tables, (_, was, now) => {
      if now is some(submission)
          and submission.steward_signature is some(signature)
          and was?.steward_signature != some(signature) {
        signature.by == tx.user_id
          and before.is_steward_of(signature.by, submission.dataset)
          and signature.by != submission.requester
          and signature.by != submission.analyst
      } else {
        true
      }
    })

    tx.guard_rule("a steward signs for their own data, and not their own work", signed_by_steward)

    signed_by_officer = tables.all_changes(before.tables, (_, _, now) => {
      if now is some(submission) and submission.officer_signature is some(signature) {
        signature.by == tx.user_id
          and before.role(signature.by) is :privacy_officer
          and signature.by != submission.requester
          and signature.by != submission.analyst
          and submission.steward_signature is some(first)
          and first.by != signature.by
      } else {
        true
      }
    })

    tx.guard_rule("a release takes an officer who has no other part in it", signed_by_officer)

    near_ones_accepted = tables.all_changes(before.tables, (id, _, now) => {
      if now is some(submission) and submission.officer_signature is some(signature) {
        near = after.near_releases(id, submission.built.population)
        signature.accepted == near and (near.is_empty() or signature.reason is not none)
      } else {
        true
      }
    })

    tx.guard_rule("the officer accepts every near release, with a reason", near_ones_accepted)
  }
}

fn is_review_step(earlier: Submission, later: Submission) -> Bool {
  Submission { steward_signature, officer_signature, rejection, .. } = later
  earlier.is_pending()
    and later == Submission { ..earlier, steward_signature, officer_signature, rejection }
    and (earlier.steward_signature is none or earlier.steward_signature == steward_signature)
}
