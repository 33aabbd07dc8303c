// Releases 1,000 tables of a few hundred cells, from censuses of 30,000. Submitting, reviewing and
// signing the next have to take under a second each. README.md says how to run this.
import exec
import json { Json }
import random
import web
import /test/office { Dataset, Saved, Student, enter, hire, start }

data Near is Json { table: Text }
data Review is Json { id: Text, near_releases: List<Near> }
data Office { requester: web.Client, analyst: web.Client, steward: web.Client, officer: web.Client }

const attributes: List<Text> = ["0", "1", "2", "3", "4", "5", "6"]

// Each term has the same students, less about 120 of its own choosing.
fn Office.upload(self, term: Int) -> Text {
  var values = random.new(0), leavers = random.new(u64(term + 1))
  students = List
    .filled_by(30_120, number => Student {
      number,
      values: List.filled_by(attributes.size, at => "{values.below(15 + at)}"),
    })
    .filter(_ => leavers.below(250) > 0)

  @steward.post_json<Saved>("/datasets", json.encode(Dataset {
    name: "Census",
    attributes,
    students,
  })).id
}

// Returns how long each step took.
fn Office.release(self, dataset: Str, rows: Str, columns: Str, protect: Bool) -> List<Duration> {
  request = @requester.post_json<Saved>("/requests", json.object().put("question", "?").finish()).id
  body = json.object()
    .put("dataset", dataset)
    .put("rows", rows)
    .put("columns", columns)
    .put("protect", protect)
  var times: List<MonotonicTime> = [Clock.monotonic()]
  id = @analyst.post_json<Saved>("/requests/{request}/tables", body.finish()).id
  times.push(Clock.monotonic())
  near = @officer.get_json<Review>("/tables/{id}").near_releases.map(it => it.table)
  times.push(Clock.monotonic())
  _ = @steward.post_json<Saved>("/tables/{id}/steward-signature", json.object().finish())
  times.push(Clock.monotonic())
  judgment = json.object().put("accepted", near).put("reason", "It's a test").finish()
  _ = @officer.post_json<Saved>("/tables/{id}/officer-signature", judgment)
  times.push(Clock.monotonic())
  List.filled_by(4, at => times[at + 1] - times[at])
}

fn main() {
  server = start()
  (_, admin) = enter("/login", "root")
  staff = Office {
    requester: hire(admin, "requester"),
    analyst: hire(admin, "analyst"),
    steward: hire(admin, "steward"),
    officer: hire(admin, "privacy_officer"),
  }

  // That's 48 terms of 21 tables.
  for term in 0..48 {
    dataset = staff.upload(term)
    for at, rows in attributes {
      for columns in attributes[..at] { _ = staff.release(dataset, rows, columns, protect: false) }
    }
  }

  for at, protect in [false, true] {
    times = staff.release(staff.upload(48 + at), "5", "6", protect)
    Console.print("protect {protect}: submit, review, steward and officer took {times}")
    if times.any(it => it >= 1s) { panic("a step took a second or more") }
  }

  _ = exec.stop(server, :term, 10s)
}
