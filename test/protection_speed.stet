// Protects tables of 10,000 cells in the built server. Each has to be saved within 3 s, and keep no
// other write waiting over 2 s, even if a release goes out meanwhile.
import exec
import json { Json }
import random
import tasks
import web
import ./office { Dataset, Saved, Student, enter, hire, start }

data Near is Json { table: Text }
data Inquiry is Json { status: Text }
data Review is Json { id: Text, near_releases: List<Near> }

data Office {
  admin: web.Client,
  requester: web.Client,
  analyst: web.Client,
  steward: web.Client,
  officer: web.Client,
  bystander: Text,
}

// `released` has the attributes whose totals are out already, and `meanwhile` one whose totals go
// out during the submission.
data Case { name: Text, counts: List<List<Int>>, released: List<Text>, meanwhile: Text? = none }

// Each case has students of its own, so the other cases' releases tell nothing of them.
fn Office.upload(self, counts: [List<Int>], first_number: Int) -> Text {
  var students = List<Student>()
  for row, line in counts {
    for column, count in line {
      for _ in 0..count {
        values: List<Text> = [row.zero_pad(4), column.zero_pad(4)]
        students.push(Student { number: first_number + students.size, values })
      }
    }
  }

  dataset = Dataset { name: "Census", attributes: ["row", "column"], students }
  @steward.post_json<Saved>("/datasets", json.encode(dataset)).id
}

fn Office.ask(self) -> Text {
  @requester.post_json<Saved>("/requests", json.object().put("question", "?").finish()).id
}

fn Office.submit(self, request: Str, take body: json.Writer) -> Review {
  @analyst.post_json<Review>("/requests/{request}/tables", body.finish())
}

// Takes a table by one attribute as far as the officer's desk.
fn Office.totals(self, dataset: Str, attribute: Str) -> Review {
  id = @submit(@ask(), json.object().put("dataset", dataset).put("rows", attribute)).id
  @steward.post_json<Review>("/tables/{id}/steward-signature", json.object().finish())
}

fn Office.release(self, review: Review) {
  accepted = review.near_releases.map(it => it.table)
  judgment = json.object().put("accepted", accepted).put("reason", "It's a test").finish()
  _ = @officer.post_json<Saved>("/tables/{review.id}/officer-signature", judgment)
}

// Returns how long the submission took.
fn Office.protect(self, request: Str, dataset: Str) -> Duration {
  body = json.object().put("dataset", dataset).put("rows", "row").put("columns", "column")
  began = Clock.monotonic()
  _ = @submit(request, body.put("protect", true))
  Clock.monotonic() - began
}

// Makes other writes until the request has its table, and returns the longest that one took.
fn Office.write_meanwhile(self, request: Str, take waiting: Review?) -> Duration {
  body = json.object().put("role", "requester").finish()
  var longest = 0s, release = waiting
  while @requester.get_json<Inquiry>("/requests/{request}").status == "open" {
    _ = tasks.sleep(10ms)
    began = Clock.monotonic()
    if release.take() is some(review) { @release(review) }
    _ = @admin.request("/members/{@bystander}/role", web.Request {
      method: "PUT",
      body: :json(body),
    })

    longest = max(longest, Clock.monotonic() - began)
  }

  longest
}

fn Office.run(self, case: Case, first_number: Int) {
  (request, dataset) = (@ask(), @upload(case.counts, first_number))
  for attribute in case.released { @release(@totals(dataset, attribute)) }
  waiting = if case.meanwhile is some(attribute) { some(@totals(dataset, attribute)) } else { none }
  times = tasks.map_index(2, task => {
    if task == 0 { @protect(request, dataset) } else { @write_meanwhile(request, waiting) }
  })

  Console.print("{case.name}: saved in {times[0]}, and another write waited {times[1]}")
  if times[0] > 3s { panic("protecting a table took over 3 s") }
  if times[1] > 2s { panic("another write waited over 2 s") }
}

fn narrow_cases() -> List<Case> {
  long = List.filled_by<List<Int>>(5_000, i => [1 + i % 4, 10 + i % 31])
  wide = List.filled(2, List.filled(5_000, 2))
  [
    Case { name: "long", counts: long, released: [] },
    Case { name: "long, with a release", counts: long, released: [], meanwhile: "column" },
    Case { name: "wide, after its columns", counts: wide, released: ["column"] },
    Case { name: "wide, after its rows", counts: wide, released: ["row"] },
    Case { name: "wide, with a release", counts: wide, released: ["column"], meanwhile: "row" },
  ]
}

// The fewest and the most students in a line's cells. Covers are hard to find among small counts.
const ranges = [(1, 1), (2, 2), (0, 1), (1, 2), (1, 4), (0, 7), (5, 5), (5, 30)]

// Each line across the table's short side has a range of its own, and any totals may be out.
fn drawn_case(short: Int, edit rng: random.Rng) -> Case {
  pool = List.filled_by(1 + rng.below(3), _ => ranges[rng.below(ranges.size)])
  is_wide = rng.below(2) == 0
  (height, width) = if is_wide { (short, 10_000 / short) } else { (10_000 / short, short) }
  counts = List.filled_by(height, row => List.filled_by(width, column => {
    (least, most) = pool[(if is_wide { row } else { column }) % pool.size]
    least + rng.below(most - least + 1)
  }))

  released = ["row", "column"].map<Text>(it => it).filter(_ => rng.below(3) > 0)
  meanwhile: Text? = if released.has("row") { none } else { "row" }
  Case { name: "{height} by {width} of {pool}, after {released}", counts, released, meanwhile }
}

fn main() {
  server = start()
  (_, admin) = enter("/login", "root")
  staff = Office {
    admin,
    requester: hire(admin, "requester"),
    analyst: hire(admin, "analyst"),
    steward: hire(admin, "steward"),
    officer: hire(admin, "privacy_officer"),
    bystander: enter("/join", "bystander").0,
  }

  var cases = narrow_cases(), rng = random.new(1)
  for short in [1, 2, 3, 5, 10, 30, 100] {
    for _ in 0..5 { cases.push(drawn_case(short, edit rng)) }
  }

  for at, case in cases { staff.run(case, first_number: at * 1_000_000) }
  _ = exec.stop(server, :term, 10s)
}
