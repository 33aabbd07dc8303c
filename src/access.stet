// Who may do what. Handlers ask this module, and don't test the caller themselves.
import error
import ./state { Role, State }

pub type Action = ask

table may(role: Role, action: Action) -> Bool {
  :requester | :ask => true
  _          | _    => false
}

// Who is asking. It can't be saved, so each read or change looks up the member's current role.
pub check Viewer { pub readonly id: Text, role: Role }

pub fn viewer_for(state: State, member: Str) -> Viewer {
  Viewer { id: member, role: state.role(member) }
}

pub fn Viewer.permit(self, action: Action) {
  if not may(@role, action) {
    fail error.forbidden("your role can't do that", code: "wrong_role")
  }
}
