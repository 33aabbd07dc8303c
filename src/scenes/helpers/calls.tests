// One helper for each call that a member can make.
import json
import server/scenarios { Reply, TestClient, anonymous, as_user }

fn enter(path: Str, name: Str) -> TestClient {
  as_user(name).with_login(anonymous().post(path, "name={name}&password={name}+password", :form))
}

pub fn sign_up(name: Str) -> TestClient { enter("/join", name) }

pub fn log_in(name: Str) -> TestClient { enter("/login", name) }

pub fn id_of(member: TestClient) -> Text { member.get("/me").text_at("id") }

pub fn set_role(member: TestClient, role: Str) {
  body = json.object().put("role", role).finish()
  expect log_in("root").put("/members/{id_of(member)}/role", body).status() == 200
}

pub fn hire(name: Str, role: Str) -> TestClient {
  member = sign_up(name)
  set_role(member, role)
  member
}

pub fn upload(member: TestClient, dataset: Str) -> Reply { member.post("/datasets", dataset) }

pub fn hand_over(by: TestClient, dataset: Str, to: TestClient) -> Reply {
  by.put("/datasets/{dataset}/steward", json.object().put("steward", id_of(to)).finish())
}

// Returns the new request's id.
pub fn ask(requester: TestClient) -> Text {
  question = json.object().put("question", "Majors by year, for {requester.name}").finish()
  requester.post("/requests", question).text_at("id")
}

pub fn decline(member: TestClient, request: Str) -> Reply {
  member.post("/requests/{request}/decline", "")
}

pub fn submit(member: TestClient, request: Str, dataset: Str, take body: json.Writer) -> Reply {
  member.post("/requests/{request}/tables", body.put("dataset", dataset).finish())
}

pub fn sign_as_steward(member: TestClient, table: Str) -> Reply {
  member.post("/tables/{table}/steward-signature", "")
}

pub fn sign_as_officer(member: TestClient, table: Str, judgment: Str = `{}`) -> Reply {
  member.post("/tables/{table}/officer-signature", judgment)
}

// An officer's judgment that accepts these releases, with a reason.
pub fn accepting(releases: [Text]) -> Text {
  json.object().put("accepted", copy releases).put("reason", "Nobody is singled out").finish()
}

pub fn reject(member: TestClient, table: Str) -> Reply {
  member.post("/tables/{table}/rejection", `{"reason":"It singles out two seniors"}`)
}

pub fn collect(member: TestClient, request: Str, percent: Str? = none) -> Reply {
  query = if percent is some(basis) { "?percent={basis}" } else { "" }
  member.get("/requests/{request}/table" + query)
}
