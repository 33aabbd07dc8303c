// Accounts and roles.
import server/scenarios { kill, start }
import /src/main { with_server }
import ./helpers/calls { id_of, log_in, set_role, sign_up }

test "only an admin gives roles, and they apply at once" with scenarios {
  with_server(() => {
    ann = sign_up("ann")
    expect ann.get("/me").text_at("role") == "requester"
    expect ann.put("/members/{id_of(ann)}/role", `{"role":"steward"}`).status() == 403
    expect ann.get("/members").status() == 403

    set_role(ann, "analyst")
    expect ann.get("/me").text_at("role") == "analyst"
    expect ann.post("/requests", `{"question":"How many?"}`).status() == 403

    admin = log_in("root")
    expect admin.put("/members/nobody/role", `{"role":"steward"}`).status() == 404
    first = admin.get("/members?limit=1")
    second = admin.get("/members?limit=1&from={first.text_at("next")}")
    expect [first, second].map(page => page.text_at("items.0.name")).sorted() == ["ann", "root"]
  })
}

test "logging out ends just one session, even after a restart" with scenarios {
  with_server(() => {
    _ = sign_up("ann")
    (ended, other) = (log_in("ann"), log_in("ann"))
    expect ended.post("/logout", "").status() == 204
    expect ended.get("/me").status() == 401 and other.get("/me").status() == 200
    kill()
    start([])
    expect ended.get("/me").status() == 401 and other.get("/me").status() == 200
  })
}
