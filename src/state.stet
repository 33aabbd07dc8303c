// The stored data, and the rules that every change to it follows.
import server/saved_state { Tx }
import server/store

pub type Prose = Text where it.size <= 4_000 and not it.is_blank(), "must be 1 to 4,000 bytes"

// A member's job. Everyone starts as a requester, and the others work in the research office.
pub type Role = requester | analyst | steward | privacy_officer

// The rank that server/members gives an admin, which is apart from their Role.
pub const admin_rank = 1

// What a department or a reporter has asked the research office for.
pub data Inquiry { requester: Text, question: Prose, asked_at: Moment }

pub type State {
  pub roles: store.Table<Text, Role> = store.Table(),
  pub inquiries: store.Table<Text, Inquiry> = store.Table(),
}

pub State is store.Tables

pub const database = saved_state.Database<State>.new()

pub fn State.role(self, member: Str) -> Role { @roles.get(member) else :requester }

pub State is saved_state.Stored {
  keeps_members = true

  // This runs after every change, whichever route made it. If a rule is broken, nothing is saved.
  fn rules(before: State, after: State, edit tx: Tx) {
    // A new table won't compile until it's listed here.
    State { roles, inquiries } = after

    set_by_admin = roles.all_changes(before.roles, (_, _, _) => tx.role >= admin_rank)
    tx.guard_rule("only an admin changes a role", set_by_admin)

    in_own_name =
      inquiries.all_new_values(before.inquiries, it => it.requester, id => id == tx.user_id)
    tx.guard_rule("a request is made in its requester's own name", in_own_name)
  }
}
