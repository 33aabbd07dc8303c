// These tests run the real server on a simulated network, disk and clock.
import json
import server/access_test { Customer }
import server/request_search
import server/scenarios { TestClient, anonymous, as_user, kill, start }

fn with_server(scene: fn()) { scenarios.run(main, scene) }

fn enter(path: Str, name: Str) -> TestClient {
  as_user(name).with_login(anonymous().post(path, "name={name}&password={name}+password", :form))
}

fn sign_up(name: Str) -> TestClient { enter("/join", name) }

fn log_in(name: Str) -> TestClient { enter("/login", name) }

// Returns the new request's id.
fn ask(requester: TestClient) -> Text {
  question = json.object().put("question", "Majors by year, for {requester.name}").finish()
  requester.post("/requests", question).text_at("id")
}

test "a request is saved once for each idempotency key, even across a crash" with scenarios {
  with_server(() => {
    ann = sign_up("ann").with_header("idempotency-key", "k")
    id = ask(ann)
    kill()
    start([])
    expect ask(ann) == id
  })
}

test "a request needs an account and a question" with scenarios {
  with_server(() => {
    expect anonymous().post("/requests", `{"question":"How many?"}`).status() == 401
    expect sign_up("ann").post("/requests", `{"question":" "}`).status() == 400
  })
}

// A customer is one requester. The next tests find each route by themselves.
fn set_up_customer(name: Str) -> Customer {
  (requester, spare) = (sign_up(name), log_in(name))
  Customer { people: [requester], leavers: [(spare, spare.new_request("POST", "/logout", ""))] }
}

test "each route keeps requesters apart" with scenarios {
  set_time_limit(5m)
  access_test.run(with_server, set_up_customer)
}

// This fails if a generated request breaks a rule in state.stet, causes a panic or gets a 500.
test "no sequence of requests breaks a rule" (seed: request_search.Seed) with scenarios {
  request_search.run(with_server, seed, set_up_customer)
}
