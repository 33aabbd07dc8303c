// The routes by which an admin gives members their jobs in the research office.
import error
import json { Json }
import server/http { Request, Response, SignedIn, Staff }
import server/members { Member }
import server/verbs { Verbs }
import ./paging { Listing, PageSize }
import ./state { database, Role, State }

pub fn add_routes(edit router: http.Router<Text>) {
  router.read("GET /me", show_me)
  router.read("GET /members", list)
  router.write("PUT /members/:id/role", set_role)
}

data MemberView is Json { id: Text, name: Text, role: Role }

fn view(state: State, member: Member) -> MemberView {
  MemberView { id: member.id, name: member.name, role: state.role(member.id) }
}

fn show_me(caller: SignedIn<Text>) -> MemberView {
  view(database.state(), error.found(database.members().get(caller.id)))
}

data Wanted is http.Query { from: Text = "", limit: PageSize = 50 }

fn list(_: Staff<Text>, wanted: Wanted) -> Listing<MemberView> {
  (page, state) = (database.members().list(wanted.from, wanted.limit), database.state())
  Listing { items: page.items.map(member => view(state, member)), next: page.next }
}

data NewRole is Json { role: Role }

fn set_role(admin: Staff<Text>, request: Request, id: Str, new: NewRole) -> Response {
  database.write(request, admin, (state, tx) => {
    member = error.found(tx.members.get(id))
    state.roles.put(id, new.role)
    tx.withhold_stored_responses(id)  // A repeated write mustn't show what their old role saw.
    http.json_of(200, view(state, member))
  })
}
