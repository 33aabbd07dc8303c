// Takes the largest table, from nearly the largest dataset, through the built server, and collects
// it after a kill, with and without percentages. Then it protects the same table, with some of its
// students gone.
import exec
import json { Json }
import unix
import ./office { NewTable, Office, Saved, Student, start }

data Row is Json { label: Text, counts: List<Int?> }
data Sheet is Json { rows: List<Row> }
data Released is Json { sheet: Sheet }
data ProtectedTable is Json { id: Text, giveaways: List<json.RawJson>, sheet: Sheet }
data PercentRow is Json { counts: List<F64?> }
data PercentSheet is Json { rows: List<PercentRow> }
data WithPercentages is Json { sheet: Sheet, percentages: PercentSheet }

const side = 100

// The cells on the diagonal are small.
fn true_count(row: Int, column: Int) -> Int {
  if row == column { 1 + row % 4 } else { 30 + (7 * row + column) % 23 }
}

// A third of the cells lose a student by the spring.
fn has_leaver(row: Int, column: Int) -> Bool { row != column and (row + column) % 3 == 0 }

fn census(is_spring: Bool) -> List<Student> {
  var students = List<Student>()
  for row in 0..side {
    for column in 0..side {
      for at in 0..true_count(row, column) - Int(is_spring and has_leaver(row, column)) {
        students.push(Student {
          number: at * side * side + row * side + column,
          values: [row.zero_pad(2), column.zero_pad(2)],
        })
      }
    }
  }

  students
}

// Uploads that term's census, and returns the table of it that's to be submitted.
fn table_for(staff: Office, is_spring: Bool) -> NewTable {
  dataset = staff.upload(["major", "county"], census(is_spring))
  NewTable { dataset, rows: "major", columns: "county", protect: is_spring }
}

fn check_sheet(sheet: Sheet) {
  if sheet.rows.size != side { panic("a row is missing") }
  for at, row in sheet.rows {
    if row.counts[at] is not none { panic("a small count is shown") }
    if row.counts.count(it => it is none) < 2 { panic("a row has a lone hidden cell") }
    if sheet.rows.count(it => it.counts[at] is none) < 2 {
      panic("a column has a lone hidden cell")
    }

    for column, count in row.counts {
      if count is some(shown) and shown != true_count(at, column) { panic("a count is wrong") }
    }
  }

  if sheet.rows.sum(row => row.counts.count(it => it is none)) > 4 * side {
    panic("too much is hidden")
  }
}

// This table shows all of its totals, so each shown count has a percentage.
fn check_percentages(reply: WithPercentages, sheet: Sheet, total_at: fn(Int, Int) -> Int) {
  if reply.sheet != sheet { panic("asking for percentages changed the sheet") }
  for at, row in sheet.rows {
    for column, count in row.counts {
      expected = count.map(it => (F64(1_000 * it) / F64(total_at(at, column))).round() / 10)
      if reply.percentages.rows[at].counts[column] != expected { panic("a percentage is wrong") }
    }
  }
}

fn check_protected(review: ProtectedTable, fall: Sheet) {
  if not review.giveaways.is_empty() { panic("the protected table gives something away") }
  for at, row in review.sheet.rows {
    for column, count in row.counts {
      shown = count else continue

      // It's telling if it's one less than a shown count, or the same as a hidden one.
      was_shown = fall.rows[at].counts[column] is not none
      if has_leaver(at, column) == was_shown { panic("a telling count is shown") }
      if shown != true_count(at, column) - Int(has_leaver(at, column)) { panic("a count is wrong") }
    }
  }
}

fn main() {
  var server = start()
  (staff, question) = (Office(), "a".repeat(4_000))
  request = staff.ask(question)
  table = staff.submit<Saved>(request, table_for(staff, is_spring: false)).id
  _ = staff.sign_as_steward(table)
  staff.sign_as_officer(table)

  // The release is really on the disk.
  _ = exec.stop(server, :kill, 0s)
  server = start()
  fall = staff.requester.get_json<Released>("/requests/{request}/table").sheet
  check_sheet(fall)

  by_row = staff.requester.get_json<WithPercentages>("/requests/{request}/table?percent=row")
  check_percentages(by_row, fall, (row, _) => List.filled_by(side, c => true_count(row, c)).sum())
  by_column = staff.requester.get_json<WithPercentages>("/requests/{request}/table?percent=column")
  check_percentages(
    by_column,
    fall,
    (_, column) => List.filled_by(side, r => true_count(r, column)).sum(),
  )

  review = staff.submit<ProtectedTable>(staff.ask(question), table_for(staff, is_spring: true))
  check_protected(review, fall)
  _ = staff.sign_as_steward(review.id)
  staff.sign_as_officer(review.id)

  // On Windows, :term is a kill.
  stopped = exec.stop(server, :term, 10s)
  if stopped is not :exited(0) and Process.system() is not :windows {
    panic("the server didn't stop cleanly")
  }
}
