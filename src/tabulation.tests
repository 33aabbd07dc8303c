// Each group is a major, a year and how many students have both. They're numbered from 0.
fn records_of(groups: [(Label, Label, Int)]) -> Records {
  var students = List<Student>()
  for (major, year, count) in groups {
    for _ in 0..count {
      students.push(Student { number: students.size, values: [major, year] })
    }
  }

  Records(["major", "year"], students)
}

fn census() -> Records {
  records_of([("Law", "1", 6), ("Law", "2", 7), ("Art", "1", 8), ("Art", "2", 9), ("Math", "2", 4)])
}

fn built_from(records: Records, definition: Definition) -> Built {
  Tabulated(Frozen.of(records), definition).built.value
}

fn refusal(records: Records, definition: Definition) -> Text {
  _ = built_from(records, definition) catch e { return "{e.status} {e.client_code()}" }
  "none"
}

test "a table counts the students who pass every filter" {
  majors = Filter { attribute: "major", values: ["Law", "Art"] }
  both = built_from(census(), Definition { rows: "year", columns: "major", filters: [majors] })
  expect both.sheet.rows == ["1", "2"] and both.sheet.columns == ["Art", "Law"]
  expect json.encode(both.sheet.cells) == "[[8,6,14],[9,7,16],[17,13,30]]"
  expect both.population == Population(List.filled_by(30, n => n))

  filters: Filters = [majors, Filter { attribute: "year", values: ["2"] }]
  second_year = built_from(census(), Definition { rows: "major", filters })
  expect second_year.sheet.columns == ["All"]
  expect json.encode(second_year.sheet.cells) == "[[9,9],[7,7],[16,16]]"
}

test "a definition has to fit its dataset" {
  expect refusal(census(), Definition { rows: "age" }) == "400 unknown_attribute"
  expect refusal(census(), Definition { rows: "year", columns: "age" }) == "400 unknown_attribute"
  expect refusal(census(), Definition { rows: "year", columns: "year" }) == "400 same_attribute"
  misspelled = Filter { attribute: "major", values: ["Law", "art"] }
  expect refusal(census(), Definition { rows: "year", filters: [misspelled] })
    == "400 unknown_value"
}

test "a table of fewer than 5 students is refused" {
  expect refusal(records_of([("Law", "1", 4)]), Definition { rows: "year" })
    == "422 too_few_students"
  expect refusal(records_of([("Law", "1", 5)]), Definition { rows: "year" }) == "none"
  nobody = Filter { attribute: "major", values: [] }
  expect refusal(census(), Definition { rows: "year", filters: [nobody] }) == "422 too_few_students"
}

test "a table of more than 10,000 cells is refused" {
  records = records_of(List.filled_by<(Label, Label, Int)>(101, n => ("{n}", "{n}", 1)))
  expect refusal(records, Definition { rows: "major", columns: "year" }) == "422 too_many_cells"
}

// The rest compares `Tabulated` with counting by hand, on records that come in any order.
type Value = Int where 0 <= it < 12
type ClassSize = Int where 1 <= it <= 9
data Class { major: Value, year: Value, size: ClassSize }

test "each counted student is in one cell, and nobody else is" (
  classes: List<Class>,
  dropped: Value,
) {
  // The first class makes the table large enough, and keeps the filter from being empty.
  records = records_of(
    [("Law", "1", 5)] + classes.map<(Label, Label, Int)>(it => ("{it.major}", "{it.year}", it.size))
  )

  students = records.students.filter(it => it.values[0] != "{dropped}")
  filter = Filter { attribute: "major", values: students.map(it => it.values[0]) }
  built = built_from(records, Definition { rows: "major", columns: "year", filters: [filter] })
  (rows, columns) = (built.sheet.rows, built.sheet.columns)
  expect rows == Set.of(students.map<Text>(it => it.values[0])).keys().sorted()
  expect columns == Set.of(students.map<Text>(it => it.values[1])).keys().sorted()
  expect built.population == Population(students.map(it => it.number))
  for r, line in built.sheet.cells {
    in_row = students.filter(it => r == rows.size or it.values[0] == rows[r])
    for c, cell in line {
      count = in_row.count(it => c == columns.size or it.values[1] == columns[c])
      expect cell is none or cell == count
    }
  }
}
