fn placed(pairs: [(Str, Str)]) -> List<Placement> {
  pairs.map(((row, column)) => Placement { row, column })
}

test "students are counted under sorted labels, with totals at the end" {
  tab = tally(placed([("Law", "2"), ("Art", "1"), ("Law", "2"), ("Law", "1")])) else panic("fits")
  expect tab.rows == ["Art", "Law"] and tab.columns == ["1", "2"]
  expect tab.counts == [[1, 0, 1], [1, 2, 3], [2, 2, 4]]
}

test "a table of nobody has only its total" { expect tally([])?.counts == some([[0]]) }

test "a table may have 10,000 cells and no more" {
  diagonal = List.filled_by(100, i => Placement { row: "{i}", column: "{i}" })
  expect tally(diagonal) is not none
  expect tally(diagonal + placed([("extra", "0")])) is none
}
