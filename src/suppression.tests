import ./cross_tab { Placement, tally }

// Makes the table that has these counts inside its totals. An empty row or column drops out.
fn tab_of(counts: [List<Int>]) -> CrossTab {
  var students = List<Placement>()
  for r, line in counts {
    for c, count in line {
      students.grow_by(count, Placement { row: r.zero_pad(3), column: c.zero_pad(3) })
    }
  }

  tally(students) else panic("the table is too large")
}

// The released table, with an x for each hidden cell and a slash between rows.
fn shown(counts: [List<Int>]) -> Text {
  lines = suppress(tab_of(counts)).cells
  lines.map(line => line.map(cell => cell.map(n => "{n}") else "x").join(" ")).join(" / ")
}

test "a table with no small cell is shown whole, zeros included" {
  expect shown([[5, 0], [7, 20]]) == "5 0 5 / 7 20 27 / 12 20 32"
}

test "a small cell takes the cheapest rectangle with it" {
  expect shown([[4, 10, 50], [11, 12, 60], [70, 80, 90]])
    == "x x 50 64 / x x 60 83 / 70 80 90 240 / 85 102 200 387"
}

test "small cells cover each other where they can" {
  expect shown([[3, 9, 4], [9, 9, 9], [4, 9, 3]]) == "x 9 x 16 / 9 9 9 27 / x 9 x 16 / 16 27 16 59"
}

test "two ones don't cover each other, since their sum of 2 would give both away" {
  expect shown([[1, 1, 20], [30, 30, 40]]) == "x x x 22 / x x x 100 / 31 31 60 122"
}

test "a zero is no cover" {
  expect shown([[2, 0, 30], [9, 9, 40]]) == "x 0 x 32 / x 9 x 58 / 11 9 70 90"
}

test "a small row is hidden whole, with its zeros and its total" {
  expect shown([[0, 2], [10, 20], [30, 40]]) == "x x x / x x x / 30 40 70 / 40 62 102"
}

test "a small column is hidden whole too" {
  expect shown([[0, 10, 30], [2, 20, 40]]) == "x x 30 40 / x x 40 62 / x x 70 102"
}

test "with no other cover, a cell takes the totals with it" {
  expect shown([[1, 0], [0, 9]]) == "x x x / x x 9 / x x x"
  expect shown([[3]]) == "x x / x x"
}

test "a table of one column hides a second row" {
  expect shown([[3], [8], [50]]) == "x x / x x / 50 50 / 61 61"
}

// The rest plays a reader who tries to work out the hidden cells. It makes other tables by adding,
// removing or moving a few students, and keeps those that agree with all that was released.
fn with_totals(inside: [List<Int>]) -> List<List<Int>> {
  var whole = inside.map(line => line + [line.sum()])
  whole.push(List.filled_by(whole[0].size, c => whole.sum(line => line[c])))
  whole
}

// The reader is also told which hidden cells aren't empty.
fn agrees(other: [List<Int>], truth: [List<Int>], sheet: Sheet) -> Bool {
  every r, line in other {
    every c, count in line {
      match sheet.cells[r][c] {
        some(released) => count == released
        none => count >= min(truth[r][c], 1)
      }
    }
  }
}

fn possible_tables(tab: CrossTab, sheet: Sheet) -> List<List<List<Int>>> {
  (height, width) = (tab.rows.size, tab.columns.size)
  inside = tab.counts[..height].map(line => copy line[..width])
  var found = List<List<List<Int>>>()
  for first in 0..height * width {
    for second in first..height * width {
      (r1, c1, r2, c2) = (first / width, first % width, second / width, second % width)
      for amount in -5..=5 {
        // Students are added to one cell, moved between two, or swapped around four.
        for reach in [1, 2, 4] {
          var other = copy inside
          for (r, c, sign) in [(r1, c1, 1), (r2, c2, -1), (r1, c2, 0), (r2, c1, 0)][..reach] {
            other[r][c] += amount * (if reach < 4 { sign } else if sign == 0 { -1 } else { 1 })
          }

          whole = with_totals(other)
          if agrees(whole, tab.counts, sheet) { found.push(whole) }
        }
      }
    }
  }

  found
}

type Count = Int where 0 <= it <= 12
type Side = Int where 1 <= it <= 4

test "no hidden cell can be worked out, or even shown to be small" (
  drawn: [Count; 16],
  height: Side,
  width: Side,
) {
  tab = tab_of(List.filled_by(height, r => List.filled_by<Int>(width, c => drawn[4 * r + c])))
  if tab.rows.is_empty() { return }
  sheet = suppress(tab)
  possible = possible_tables(tab, sheet)
  expect possible.has(tab.counts)
  for r, line in tab.counts {
    for c, count in line {
      if sheet.cells[r][c] is none {
        expect possible.any(other => other[r][c] != count)
        expect possible.any(other => other[r][c] >= 5)
      }
    }
  }
}
