// What the scripts share: the server, its members, and each step from an upload to a release. A
// script runs in an empty folder, with the built program in PROGRAM and its address in URL.
import exec
import json { Json }
import settings
import web

data Login is Json { name: Text, password: Text = "a long password" }
data Session is Json { id: Text, token: Text }
pub data Saved is Json { id: Text }
pub data Student is Json { number: Int, values: List<Text> }
data Dataset is Json { name: Text, attributes: List<Text>, students: List<Student> }
pub data Near is Json { table: Text }
pub data Review is Json { id: Text, near_releases: List<Near> }

// Starts the server, and waits until it says that it's ready.
pub fn start() -> exec.Child {
  program = settings.program("PROGRAM") else panic("PROGRAM isn't set")
  options = exec.Start {
    output: :pipe,
    error: :inherit,
    settings: [
      exec.EnvVar { name: "ADMIN_NAME", value: "root" },
      exec.EnvVar { name: "ADMIN_PASSWORD", value: "a long password" },
    ],
    overrides: exec.any_environment(),
  }

  :started(server) = exec.start(program, options) else panic("the server didn't start")
  if Exec.stream(server, :output)?.next() is none { panic("the server didn't start") }
  server
}

// Returns the member's id, and a client that's signed in as them.
fn enter(path: Url, name: Str) -> (Text, web.Client) {
  url = settings.url("URL") else panic("URL isn't set")
  var client = web.Client { site: web.site(url) }
  session = client.post_json<Session>(path, json.encode(Login { name }))
  client.auth = web.bearer_from_secret(copy session.token, url)
  (session.id, client)
}

// Returns the new member's id.
pub fn join(name: Str) -> Text { enter("/join", name).0 }

pub fn set_role(admin: web.Client, member: Str, role: Str) {
  body = json.object().put("role", role).finish()
  _ = admin.request("/members/{member}/role", web.Request { method: "PUT", body: :json(body) })
}

fn hire(admin: web.Client, role: Str) -> web.Client {
  (id, client) = enter("/join", role)
  set_role(admin, id, role)
  client
}

// The admin, and a member in each role.
pub data Office {
  admin: web.Client,
  requester: web.Client,
  analyst: web.Client,
  steward: web.Client,
  officer: web.Client,
}

pub fn Office.new() -> Office {
  (_, admin) = enter("/login", "root")
  Office {
    requester: hire(admin, "requester"),
    analyst: hire(admin, "analyst"),
    steward: hire(admin, "steward"),
    officer: hire(admin, "privacy_officer"),
    admin,
  }
}

// Returns the dataset's id.
pub fn Office.upload(self, attributes: [Text], take students: List<Student>) -> Text {
  dataset = Dataset { name: "Census", attributes: copy attributes, students }
  @steward.post_json<Saved>("/datasets", json.encode(dataset)).id
}

// Returns the request's id.
pub fn Office.ask(self, question: Str = "?") -> Text {
  @requester.post_json<Saved>("/requests", json.object().put("question", question).finish()).id
}

// The body of a submission.
pub data NewTable is Json {
  dataset: Text,
  rows: Text,
  columns: Text? = none,
  protect: Bool = false,
}

// Returns as much of the table's review as a T has.
pub fn Office.submit<T: Json + Owned>(self, request: Str, table: NewTable) -> T {
  @analyst.post_json<T>("/requests/{request}/tables", json.encode(table))
}

pub fn Office.sign_as_steward(self, table: Str) -> Review {
  @steward.post_json<Review>("/tables/{table}/steward-signature", json.object().finish())
}

// Releases the table, unless a release that isn't among `accepted` is near it.
pub fn Office.sign_as_officer(self, table: Str, accepted: [Near] = []) {
  var judgment = json.object()
  if not accepted.is_empty() {
    judgment = judgment.put("accepted", accepted.map(it => it.table)).put("reason", "It's a test")
  }

  _ = @officer.post_json<Saved>("/tables/{table}/officer-signature", judgment.finish())
}
