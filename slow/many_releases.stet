// Releases 1,000 tables of a few hundred cells, from censuses of 30,000. Submitting, reviewing and
// signing the next have to take under a second each. README.md says how to run this.
import exec
import random
import /test/office { NewTable, Office, Review, Saved, Student, start }

const attributes: List<Text> = ["0", "1", "2", "3", "4", "5", "6"]

// Each term has the same students, less about 120 of its own choosing.
fn census(term: Int) -> List<Student> {
  var values = random.new(0), leavers = random.new(u64(term + 1))
  List
    .filled_by(30_120, number => Student {
      number,
      values: List.filled_by(attributes.size, at => "{values.below(15 + at)}"),
    })
    .filter(_ => leavers.below(250) > 0)
}

// Returns how long each step took.
fn release(staff: Office, table: NewTable) -> List<Duration> {
  request = staff.ask()
  var times: List<MonotonicTime> = [Clock.monotonic()]
  id = staff.submit<Saved>(request, table).id
  times.push(Clock.monotonic())
  review = staff.officer.get_json<Review>("/tables/{id}")
  times.push(Clock.monotonic())
  _ = staff.sign_as_steward(id)
  times.push(Clock.monotonic())
  staff.sign_as_officer(id, review.near_releases)
  times.push(Clock.monotonic())
  List.filled_by(4, at => times[at + 1] - times[at])
}

fn main() {
  server = start()
  staff = Office()

  // That's 48 terms of 21 tables.
  for term in 0..48 {
    dataset = staff.upload(attributes, census(term))
    for at, rows in attributes {
      for columns in attributes[..at] { _ = release(staff, NewTable { dataset, rows, columns }) }
    }
  }

  for at, protect in [false, true] {
    dataset = staff.upload(attributes, census(48 + at))
    times = release(staff, NewTable { dataset, rows: "5", columns: "6", protect })
    Console.print("protect {protect}: submit, review, steward and officer took {times}")
    if times.any(it => it >= 1s) { panic("a step took a second or more") }
  }

  _ = exec.stop(server, :term, 10s)
}
