// The stored data. `State.rules` runs the rules that every change to it follows, and each subject's
// are in a part of their own.
part state/dataset_rules, state/request_rules, state/table_rules, state/signature_rules
part state/releases, state/consistency

import error
import server/saved_state { Tx }
import server/store
import ./exposure { Exposure }
import ./groups {
  Cell, Group, GroupIndex, giveaways_among, clash, has_leftover_in, publishes, would_clash,
}
import ./population { Population, difference, small_difference }
import ./prose { Prose }
import ./records { Label, Records }
import ./submission { NearRelease, Submission }
import ./tabulation { are_groups_of, is_table_of }

// A member's job. Everyone starts as a requester, and the others work in the research office.
pub type Role = requester | analyst | steward | privacy_officer

// The rank that server/members gives an admin, which is apart from their Role.
pub const admin_rank = 1

pub data Dataset { name: Label, steward: Text, attributes: List<Label> }

pub type InquiryStatus = open | in_review | released | declined

// What a department or a reporter has asked the research office for.
pub data Inquiry {
  requester: Text,
  question: Prose,
  asked_at: Moment,
  status: InquiryStatus = :open,
}

pub fn Inquiry.check_open(self) {
  if @status is not :open {
    fail error.conflict("the request isn't open", code: "not_open")
  }
}

pub data InquiryIndexes {
  requester: store.Index<Text>,
  status: store.Index<Text>,
  open_by: store.Index<Text>,  // the requester, of open ones only
}

pub InquiryIndexes is store.Indexes<Text, Inquiry> {
  fn add_keys(edit self, _id: Text, inquiry: Inquiry) {
    @requester.add(inquiry.requester)
    @status.add(inquiry.status.name)
    if inquiry.status is :open { @open_by.add(inquiry.requester) }
  }
}

pub data SubmissionIndexes { request: store.Index<Text>, status: store.Index<Text> }

pub SubmissionIndexes is store.Indexes<Text, Submission> {
  fn add_keys(edit self, _id: Text, submission: Submission) {
    @request.add(submission.request)
    @status.add(submission.status().name)
  }
}

pub type State {
  pub roles: store.Table<Text, Role> = store.Table(),
  pub datasets: store.Table<Text, Dataset> = store.Table(),
  records: store.Table<Text, Frozen<Records>> = store.Table(),  // by their dataset's id
  pub inquiries: store.Table<Text, Inquiry, store.InMemory, InquiryIndexes> = store.Table(),
  pub tables: store.Table<Text, Submission, store.InMemory, SubmissionIndexes> = store.Table(),
  pub groups: store.Table<Text, Frozen<List<Group>>> = store.Table(),  // by their table's id
}

pub State is store.Tables

pub const database = saved_state.Database<State>.new()

pub fn State.role(self, member: Str) -> Role { @roles.get(member) else :requester }

// This is the only way to the records, and package.stet says who may call it.
pub fn State.records_of(self, dataset: Str) -> Frozen<Records>? { @records.get(dataset) }

pub fn State.add_dataset(edit self, id: Str, take dataset: Dataset, take records: Frozen<Records>) {
  @datasets.insert(id, dataset)
  @records.insert(id, records)
}

pub spec fn State.differs_only_in_records(self, other: State) -> Bool {
  identical(other, State { ..self, records: other.records })
}

pub spec fn State.differs_only_in_groups(self, other: State) -> Bool {
  identical(other, State { ..self, groups: other.groups })
}

pub fn State.is_steward_of(self, member: Str, dataset_id: Str) -> Bool {
  @role(member) is :steward
    and @datasets.get(dataset_id) is some(dataset)
    and dataset.steward == member
}

fn State.stored_groups(self, id: Str) -> Frozen<List<Group>> {
  @groups.get(id) else panic("every table has its groups")
}

pub fn State.set_status(edit self, request: Str, status: InquiryStatus) {
  if not @inquiries.update(request, inquiry => { inquiry.status = status }) {
    panic("a request is never removed")
  }
}

pub State is saved_state.Stored {
  keeps_members = true

  // This runs after every change, whichever route made it. If a rule is broken, nothing is saved.
  // Each `proved require`, here and in the parts, says that no route can break its rule.
  fn rules(before: State, after: State, edit tx: Tx) {
    // A new table won't compile until it's listed here.
    State { roles, datasets: _, records: _, inquiries: _, tables: _, groups: _ } = after

    set_by_admin = roles.all_changes(before.roles, (_, _, _) => tx.role >= admin_rank)
    kept_roles = tx.keeps_rule("only an admin changes a role", set_by_admin)
    proved require kept_roles

    keep_dataset_rules(before, after, edit tx)
    keep_request_rules(before, after, edit tx)
    keep_table_rules(before, after, edit tx)
    keep_signature_rules(before, after, edit tx)
    keep_release_rules(before, after, edit tx)
    keep_status_rules(before, after, edit tx)

    if not tx.skips_proof {
      proved require if before.is_consistent() { after.is_consistent() }
    }
  }
}
