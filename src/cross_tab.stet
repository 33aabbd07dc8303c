// Counts students by row and column. These are the true counts, which are never stored or sent.

// Hiding a table's cells takes time that grows with the square of their number.
pub const max_cells = 10_000

// The labels of the row and the column that one student belongs in.
pub data Placement { row: Text, column: Text }

// `counts` has an extra row and an extra column at its end, for the totals.
pub type CrossTab {
  pub readonly rows: List<Text>,
  pub readonly columns: List<Text>,
  pub readonly counts: List<List<Int>>,
}
  claim adds_up(@counts, @rows.size, @columns.size)
  claim @counts[@rows.size][@columns.size] <= 1 << 56
  // No row or column is empty.
  claim every r in 0..@rows.size { @counts[r][@columns.size] > 0 }
  claim every c in 0..@columns.size { @counts[@rows.size][c] > 0 }

pub spec fn is_grid<T: Exact>(grid: [[T]], height: Int, width: Int) -> Bool {
  grid.size == height and every row in 0..height { grid[row].size == width }
}

// No count is negative, and the cells of each row and each column add up to its total.
pub spec fn adds_up(counts: [[Int]], height: Int, width: Int) -> Bool {
  height >= 0
    and width >= 0
    and is_grid(counts, height + 1, width + 1)
    and (every r in 0..=height {
      every c in 0..=width { counts[r][c] >= 0 }
    })
    and (every r in 0..=height { counts[r][..width].sum() == counts[r][width] })
    and (every c in 0..=width { column_sum(counts[..height], c) == counts[height][c] })
}

pub spec fn column_sum(lines: [[Int]], column: Int) -> Int {
  lines.sum(line => line.get(column) else 0)
}

pub proof fn totals_are_largest(counts: [[Int]], height: Int, width: Int, row: Int, column: Int) {
  require adds_up(counts, height, width), 0 <= row <= height, 0 <= column <= width
  claim counts[row][column] <= counts[row][width] <= counts[height][width]
  claim counts[row][column] <= counts[height][column] <= counts[height][width]
}

// Each label comes once, and they're sorted, so their order says nothing about the records'.
pub spec fn is_ascending(labels: [Text]) -> Bool {
  every j in 0..labels.size {
    every i in 0..j { labels[i] < labels[j] }
  }
}

// Whether a student with this label is counted in the row or column `at`. The last is the totals'.
pub spec fn belongs(labels: [Text], at: Int, label: Str) -> Bool {
  at == labels.size or (0 <= at < labels.size and labels[at] == label)
}

pub spec fn true_count(
  students: [Placement],
  rows: [Text],
  columns: [Text],
  row: Int,
  column: Int,
) -> Int {
  students.count(it => belongs(rows, row, it.row) and belongs(columns, column, it.column))
}

// One side of a table: its distinct labels, and where each is.
type Axis { labels: List<Text> = [], positions: Map<Text, Size> = Map() }
  claim every at, label in @labels { @positions.get(label) == some(at) }
  claim every label, at in @positions { at < @labels.size and @labels[at] == label }

fn Axis.add(edit self, label: Str) {
  if @positions.has(label) { return }
  @positions[label] = @labels.size
  @labels.push(label)
}

// The labels are sorted, since the order of the records could tell whom a label belongs to.
fn axis_of(labels: [Text]) -> Axis {
  claim is_ascending(result.labels)
  claim every label in labels { result.labels.has(label) }
  claim every label in result.labels { labels.has(label) }

  var axis = Axis {}
  distinct = Set.of(labels).keys().sorted()
  for done, label in distinct {
    invariant axis.labels == distinct[..done]

    axis.add(label)
  }

  axis
}

fn Axis.position(self, label: Str) -> Size {
  claim result < @labels.size
  claim every at in 0..@labels.size { (@labels[at] == label) == (at == result) }

  @positions.get(label) else panic("the axis was made from these students' labels")
}

// Returns none if the table would have more than `max_cells` cells, not counting its totals.
pub fn tally(students: [Placement]) -> CrossTab? {
  claim if result is some(tab) {
    every r in 0..=tab.rows.size {
      every c in 0..=tab.columns.size {
        tab.counts[r][c] == true_count(students, tab.rows, tab.columns, r, c)
      }
    }
  }

  // Each student has one row and one column, so nobody is counted in the totals alone.
  claim if result is some(tab) {
    is_ascending(tab.rows) and is_ascending(tab.columns) and every student in students {
      tab.rows.has(student.row) and tab.columns.has(student.column)
    }
  }

  rows = axis_of(students.map(it => it.row))
  columns = axis_of(students.map(it => it.column))
  (height, width) = (rows.labels.size, columns.labels.size)
  if height * width > max_cells { return none }

  var counts = List.filled(height + 1, List.filled(width + 1, 0))
  for done, student in students {
    invariant adds_up(counts, height, width)
    invariant every r in 0..=height {
      every c in 0..=width {
        counts[r][c] == true_count(students[..done], rows.labels, columns.labels, r, c)
      }
    }

    (row, column) = (rows.position(student.row), columns.position(student.column))
    counts[row][column] += 1
    counts[row][width] += 1
    counts[height][column] += 1
    counts[height][width] += 1
  }

  CrossTab { rows: rows.labels, columns: columns.labels, counts }
}
