// Takes the largest table, from nearly the largest dataset, through the built server, and collects
// it after a kill. It runs in an empty folder, with the program in PROGRAM and its address in URL.
import exec
import json { Json }
import settings
import unix
import web

data Login is Json { name: Text, password: Text = "a long password" }
data Session is Json { id: Text, token: Text }
data Saved is Json { id: Text }
data Student is Json { number: Int, values: List<Text> }
data Dataset is Json { name: Text, attributes: List<Text>, students: List<Student> }
data Row is Json { label: Text, counts: List<Int?> }
data Sheet is Json { rows: List<Row> }
data Released is Json { sheet: Sheet }

const side = 100

// The cells on the diagonal are small.
fn true_count(row: Int, column: Int) -> Int {
  if row == column { 1 + row % 4 } else { 30 + (7 * row + column) % 23 }
}

fn dataset() -> Dataset {
  var students = List<Student>()
  for row in 0..side {
    for column in 0..side {
      for _ in 0..true_count(row, column) {
        students.push(Student {
          number: students.size,
          values: [row.zero_pad(2), column.zero_pad(2)],
        })
      }
    }
  }

  Dataset { name: "Census", attributes: ["major", "county"], students }
}

fn check_sheet(sheet: Sheet) {
  if sheet.rows.size != side { panic("a row is missing") }
  for at, row in sheet.rows {
    if row.counts[at] is not none { panic("a small count is shown") }
    if row.counts.count(it => it is none) < 2 { panic("a row has a lone hidden cell") }
    if sheet.rows.count(it => it.counts[at] is none) < 2 {
      panic("a column has a lone hidden cell")
    }

    for column, count in row.counts {
      if count is some(shown) and shown != true_count(at, column) { panic("a count is wrong") }
    }
  }

  if sheet.rows.sum(row => row.counts.count(it => it is none)) > 4 * side {
    panic("too much is hidden")
  }
}

// Starts the server, and waits until it says that it's ready.
fn start() -> exec.Child {
  program = settings.program("PROGRAM") else panic("PROGRAM isn't set")
  options = exec.Start {
    output: :pipe,
    error: :inherit,
    settings: [
      exec.EnvVar { name: "ADMIN_NAME", value: "root" },
      exec.EnvVar { name: "ADMIN_PASSWORD", value: "a long password" },
    ],
    overrides: exec.any_environment(),
  }

  :started(server) = exec.start(program, options) else panic("the server didn't start")
  if Exec.stream(server, :output)?.next() is none { panic("the server didn't start") }
  server
}

// Returns the member's id, and a client that's signed in as them.
fn enter(path: Url, name: Str) -> (Text, web.Client) {
  url = settings.url("URL") else panic("URL isn't set")
  var client = web.Client { site: web.site(url) }
  session = client.post_json<Session>(path, json.encode(Login { name }))
  client.auth = web.bearer_from_secret(copy session.token, url)
  (session.id, client)
}

fn hire(admin: web.Client, role: Str) -> web.Client {
  (id, client) = enter("/join", role)
  body = json.object().put("role", role).finish()
  _ = admin.request("/members/{id}/role", web.Request { method: "PUT", body: :json(body) })
  client
}

fn main() {
  var server = start()
  (_, admin) = enter("/login", "root")
  (requester, analyst) = (hire(admin, "requester"), hire(admin, "analyst"))
  (steward, officer) = (hire(admin, "steward"), hire(admin, "privacy_officer"))

  dataset_id = steward.post_json<Saved>("/datasets", json.encode(dataset())).id
  question = json.object().put("question", "a".repeat(4_000)).finish()
  request = requester.post_json<Saved>("/requests", question).id
  definition =
    json.object().put("dataset", dataset_id).put("rows", "major").put("columns", "county")
  table = analyst.post_json<Saved>("/requests/{request}/tables", definition.finish()).id
  _ = steward.post_json<Saved>("/tables/{table}/steward-signature", json.object().finish())
  _ = officer.post_json<Saved>("/tables/{table}/officer-signature", json.object().finish())

  // The release is really on the disk.
  _ = exec.stop(server, :kill, 0s)
  server = start()
  check_sheet(requester.get_json<Released>("/requests/{request}/table").sheet)

  // On Windows, :term is a kill.
  stopped = exec.stop(server, :term, 10s)
  if stopped is not :exited(0) and Process.system() is not :windows {
    panic("the server didn't stop cleanly")
  }
}
