// What the scripts share. Each runs in an empty folder, with the built program in PROGRAM and its
// address in URL.
import exec
import json { Json }
import settings
import web

data Login is Json { name: Text, password: Text = "a long password" }
data Session is Json { id: Text, token: Text }
pub data Saved is Json { id: Text }
pub data Student is Json { number: Int, values: List<Text> }
pub data Dataset is Json { name: Text, attributes: List<Text>, students: List<Student> }

// Starts the server, and waits until it says that it's ready.
pub fn start() -> exec.Child {
  program = settings.program("PROGRAM") else panic("PROGRAM isn't set")
  options = exec.Start {
    output: :pipe,
    error: :inherit,
    settings: [
      exec.EnvVar { name: "ADMIN_NAME", value: "root" },
      exec.EnvVar { name: "ADMIN_PASSWORD", value: "a long password" },
    ],
    overrides: exec.any_environment(),
  }

  :started(server) = exec.start(program, options) else panic("the server didn't start")
  if Exec.stream(server, :output)?.next() is none { panic("the server didn't start") }
  server
}

// Returns the member's id, and a client that's signed in as them.
pub fn enter(path: Url, name: Str) -> (Text, web.Client) {
  url = settings.url("URL") else panic("URL isn't set")
  var client = web.Client { site: web.site(url) }
  session = client.post_json<Session>(path, json.encode(Login { name }))
  client.auth = web.bearer_from_secret(copy session.token, url)
  (session.id, client)
}

pub fn hire(admin: web.Client, role: Str) -> web.Client {
  (id, client) = enter("/join", role)
  body = json.object().put("role", role).finish()
  _ = admin.request("/members/{id}/role", web.Request { method: "PUT", body: :json(body) })
  client
}
