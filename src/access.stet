// Who may do what. Handlers ask this module, and don't test the caller themselves.
import error
import ./state { Inquiry, Role, State }
import ./submission { Submission }

pub type Action = ask | see_office_work | answer | keep_data | sign_as_steward | sign_as_officer

table allows(role: Role, action: Action) -> Bool {
  :requester       | :ask                           => true
  :requester       | _                              => false
  _                | :see_office_work               => true
  :analyst         | :answer                        => true
  :steward         | :keep_data or :sign_as_steward => true
  :privacy_officer | :sign_as_officer               => true
  _                | _                              => false
}

// Who is asking. It can't be saved, so each read or change looks up the member's current role.
pub check Viewer { pub readonly id: Text, role: Role }

pub fn viewer_for(state: State, member: Str) -> Viewer {
  Viewer { id: member, role: state.role(member) }
}

pub fn Viewer.may(self, action: Action) -> Bool { allows(@role, action) }

pub fn Viewer.permit(self, action: Action) {
  if not @may(action) {
    fail error.forbidden("your role can't do that", code: "wrong_role")
  }
}

// To a requester, someone else's request gets 404, as if it didn't exist.
pub fn inquiry(state: State, viewer: Viewer, id: Str) -> Inquiry {
  found = error.found(state.inquiries.get(id))
  if found.requester != viewer.id and not viewer.may(:see_office_work) { fail error.not_found() }
  found
}

// Someone who asked before they joined the office can't act on their own request.
pub fn inquiry_to_answer(state: State, viewer: Viewer, id: Str) -> Inquiry {
  viewer.permit(:answer)
  found = inquiry(state, viewer, id)
  if found.requester == viewer.id { fail own_work() }
  found
}

fn own_work() -> error.Error {
  error.forbidden("you already have another part in this request", code: "own_work")
}

// A steward sees only the tables of their own datasets, and a requester sees none.
pub fn may_review(state: State, viewer: Viewer, submission: Submission) -> Bool {
  match viewer.role {
    :analyst | :privacy_officer => true
    :steward => state.is_steward_of(viewer.id, submission.dataset)
    :requester => false
  }
}

pub fn submission(state: State, viewer: Viewer, id: Str) -> Submission {
  viewer.permit(:see_office_work)
  found = error.found(state.tables.get(id))
  if not may_review(state, viewer, found) { fail error.not_found() }
  found
}

// Roles can change, so a role alone doesn't show that a signer is a fresh pair of eyes.
pub fn submission_to_sign(state: State, viewer: Viewer, id: Str, action: Action) -> Submission {
  viewer.permit(action)
  found = submission(state, viewer, id)
  if found.requester == viewer.id or found.analyst == viewer.id { fail own_work() }
  if action is :sign_as_officer and found.steward_signature is some(it) and it.by == viewer.id {
    fail own_work()
  }

  found
}

// This is a requester's only way to a table.
pub fn release(state: State, viewer: Viewer, request: Str) -> Submission {
  claim if succeeds {
    result.steward_signature is not none and result.officer_signature is not none
  }

  claim if succeeds { result.requester == viewer.id and result.request == request }
  claim if succeeds {
    any id: Text { state.tables.row(id) == some(result) }
  }

  if inquiry(state, viewer, request).requester != viewer.id {
    fail error.forbidden("only its requester collects a table", code: "not_requester")
  }

  for row in state.tables.all_with_key(it => it.request, request) {
    submission = row.value()
    if submission.requester == viewer.id and submission.status() is :released { return submission }
  }

  fail error.conflict("no table has been released for this request", code: "not_released")
}
