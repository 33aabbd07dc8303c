import ./cross_tab { Placement, tally }

test "a percentage is rounded to one place, and a half goes up" {
  expect percentage_of(1, 3) == some(33.3) and percentage_of(2, 3) == some(66.7)
  expect percentage_of(5, 80) == some(6.3) and percentage_of(75, 80) == some(93.8)
  expect percentage_of(23, 80) == some(28.8)  // As floats, 23 / 80 * 100 is just under 28.75.
  expect percentage_of(5, 10_000) == some(0.1) and percentage_of(5, 10_001) == some(0)
  expect percentage_of(9_995, 10_000) == some(100) and percentage_of(9_994, 9_999) == some(99.9)
}

test "a hidden count has no percentage" { expect percentage_of(none, each(none, some(14))) is none }

test "of a hidden total, only a zero has a percentage" {
  expect percentage_of(30, none) is none
  expect percentage_of(0, none) == some(0)
}

test "each count is taken of its own line's total, and each total of the grand total" {
  var students = List<Placement>()
  for (row, column, count) in [("a", "1", 5), ("a", "2", 10), ("a", "3", 25), ("b", "2", 10)] {
    students.grow_by(count, Placement { row, column })
  }

  sheet = suppression.suppress(tally(students) else panic("the table is small"))
  expect percentages_of(sheet, :row) == [[12.5, 25, 62.5, 100], [0, 100, 0, 100], [10, 40, 50, 100]]
  expect percentages_of(sheet, :column)
    == [[100, 50, 100, 80], [0, 50, 0, 20], [100, 100, 100, 100]]
}
