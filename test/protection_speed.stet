// Protects tables of 10,000 cells in the built server. Each has to be saved within 3 s, and keep no
// other write waiting over 2 s, even if a release goes out meanwhile.
import exec
import json { Json }
import random
import tasks
import ./office { NewTable, Office, Review, Student, join, set_role, start }

data Inquiry is Json { status: Text }

// `released` has the attributes whose totals are out already, and `meanwhile` one whose totals go
// out during the submission.
data Case { name: Text, counts: List<List<Int>>, released: List<Text>, meanwhile: Text? = none }

// Each case has students of its own, so the other cases' releases tell nothing of them.
fn students_for(counts: [List<Int>], first_number: Int) -> List<Student> {
  var students = List<Student>()
  for row, line in counts {
    for column, count in line {
      for _ in 0..count {
        values: List<Text> = [row.zero_pad(4), column.zero_pad(4)]
        students.push(Student { number: first_number + students.size, values })
      }
    }
  }

  students
}

// Takes a table by one attribute as far as the officer's desk.
fn signed_totals(staff: Office, dataset: Str, attribute: Str) -> Review {
  staff.sign_as_steward(staff.submit<Review>(staff.ask(), NewTable { dataset, rows: attribute }).id)
}

fn release(staff: Office, review: Review) { staff.sign_as_officer(review.id, review.near_releases) }

fn time_protection(staff: Office, request: Str, dataset: Str) -> Duration {
  began = Clock.monotonic()
  _ = staff.submit<Review>(request, NewTable {
    dataset,
    rows: "row",
    columns: "column",
    protect: true,
  })

  Clock.monotonic() - began
}

// Makes other writes until the request has its table, and returns the longest that one took.
fn time_other_writes(
  staff: Office,
  bystander: Str,
  request: Str,
  take waiting: Review?,
) -> Duration {
  var longest = 0s, unreleased = waiting
  while staff.requester.get_json<Inquiry>("/requests/{request}").status == "open" {
    _ = tasks.sleep(10ms)
    began = Clock.monotonic()
    if unreleased.take() is some(review) { release(staff, review) }
    set_role(staff.admin, bystander, "requester")
    longest = max(longest, Clock.monotonic() - began)
  }

  longest
}

fn run(staff: Office, bystander: Str, case: Case, first_number: Int) {
  request = staff.ask()
  dataset = staff.upload(["row", "column"], students_for(case.counts, first_number))
  for attribute in case.released { release(staff, signed_totals(staff, dataset, attribute)) }
  waiting = case.meanwhile.map(attribute => signed_totals(staff, dataset, attribute))
  times = tasks.map_index(2, task => {
    if task == 0 { return time_protection(staff, request, dataset) }
    time_other_writes(staff, bystander, request, waiting)
  })

  Console.print("{case.name}: saved in {times[0]}, and another write waited {times[1]}")
  if times[0] > 3s { panic("protecting a table took over 3 s") }
  if times[1] > 2s { panic("another write waited over 2 s") }
}

fn narrow_cases() -> List<Case> {
  long = List.filled_by<List<Int>>(5_000, i => [1 + i % 4, 10 + i % 31])
  wide = List.filled(2, List.filled(5_000, 2))
  [
    Case { name: "long", counts: long, released: [] },
    Case { name: "long, with a release", counts: long, released: [], meanwhile: "column" },
    Case { name: "wide, after its columns", counts: wide, released: ["column"] },
    Case { name: "wide, after its rows", counts: wide, released: ["row"] },
    Case { name: "wide, with a release", counts: wide, released: ["column"], meanwhile: "row" },
  ]
}

// The fewest and the most students in a line's cells. Covers are hard to find among small counts.
const ranges = [(1, 1), (2, 2), (0, 1), (1, 2), (1, 4), (0, 7), (5, 5), (5, 30)]

// Each line across the table's short side has a range of its own, and any totals may be out.
fn drawn_case(short: Int, edit rng: random.Rng) -> Case {
  pool = List.filled_by(1 + rng.below(3), _ => ranges[rng.below(ranges.size)])
  is_wide = rng.below(2) == 0
  (height, width) = if is_wide { (short, 10_000 / short) } else { (10_000 / short, short) }
  counts = List.filled_by(height, row => List.filled_by(width, column => {
    (least, most) = pool[(if is_wide { row } else { column }) % pool.size]
    least + rng.below(most - least + 1)
  }))

  released = ["row", "column"].map<Text>(it => it).filter(_ => rng.below(3) > 0)
  meanwhile: Text? = if released.has("row") { none } else { "row" }
  Case { name: "{height} by {width} of {pool}, after {released}", counts, released, meanwhile }
}

fn main() {
  server = start()
  (staff, bystander) = (Office(), join("bystander"))
  var cases = narrow_cases(), rng = random.new(1)
  for short in [1, 2, 3, 5, 10, 30, 100] {
    for _ in 0..5 { cases.push(drawn_case(short, edit rng)) }
  }

  for at, case in cases { run(staff, bystander, case, first_number: at * 1_000_000) }
  _ = exec.stop(server, :term, 10s)
}
