// Proves that a hidden cell can't be worked out, by moving students around its cover.
part of suppression

// Which way the place `at` goes in a line, when `first` rises and `second` makes up for it.
spec fn direction(at: Int, first: Size, second: Size, totals_at: Size) -> Int {
  if at == first {
    1
  } else if at != second {
    0
  } else if rise_together(first, second, totals_at) {
    1
  } else {
    -1
  }
}

// The counts after the cell at `row` and `column` has grown to `smallest_group`.
spec fn moved(tab: CrossTab, row: Size, column: Size, corner: Corner) -> Guess {
  opaque

  require is_cover(tab, row, column, corner.row, corner.column)
  claim is_grid(result.counts, tab.rows.size + 1, tab.columns.size + 1)
  claim every r in 0..=tab.rows.size {
    every c in 0..=tab.columns.size {
      result.counts[r][c] == tab.counts[r][c] + change(tab, row, column, corner, r, c)
    }
  }

  Guess {
    counts: range_list(0, tab.rows.size + 1).map(r => {
      range_list(0, tab.columns.size + 1)
        .map(c => count_at(tab, r, c) + change(tab, row, column, corner, r, c))
    }),
  }
}

spec fn count_at(tab: CrossTab, r: Int, c: Int) -> Int {
  if 0 <= r <= tab.rows.size and 0 <= c <= tab.columns.size { tab.counts[r][c] } else { 0 }
}

spec fn change(tab: CrossTab, row: Size, column: Size, corner: Corner, r: Int, c: Int) -> Int {
  down = direction(r, row, corner.row, tab.rows.size)
  across = direction(c, column, corner.column, tab.columns.size)
  shortfall = smallest_group - count_at(tab, row, column)
  if down == 0 or across == 0 { 0 } else if down == across { shortfall } else { -shortfall }
}

// Two lists that differ in at most two places have sums that differ by as much as those do.
proof fn sum_differs_twice(a: [Int], b: [Int], first: Size, second: Size, size: Size) {
  require size <= a.size, size <= b.size, first != second
  require every i in 0..size { i == first or i == second or a[i] == b[i] }
  claim a[..size].sum() - b[..size].sum()
    == (if first < size { a[first] - b[first] } else { 0 })
      + (if second < size { a[second] - b[second] } else { 0 })

  if size > 0 { sum_differs_twice(a, b, first, second, size - 1) }
}

proof fn column_differs_twice(
  a: [[Int]],
  b: [[Int]],
  first: Size,
  second: Size,
  size: Size,
  c: Size,
) {
  require size <= a.size, size <= b.size, first != second
  require every i in 0..size {
    c < a[i].size and c < b[i].size and (i == first or i == second or a[i][c] == b[i][c])
  }

  claim column_sum(a[..size], c) - column_sum(b[..size], c)
    == (if first < size { a[first][c] - b[first][c] } else { 0 })
      + (if second < size { a[second][c] - b[second][c] } else { 0 })

  if size > 0 { column_differs_twice(a, b, first, second, size - 1, c) }
}

proof fn moved_adds_up(tab: CrossTab, row: Size, column: Size, corner: Corner) {
  require is_cover(tab, row, column, corner.row, corner.column)
  require tab.counts[row][column] < smallest_group
  claim adds_up(moved(tab, row, column, corner).counts, tab.rows.size, tab.columns.size)

  (height, width) = (tab.rows.size, tab.columns.size)
  counts = moved(tab, row, column, corner).counts
  prove every r in 0..=height { counts[r][..width].sum() == counts[r][width] } by {
    sum_differs_twice(counts[r], tab.counts[r], column, corner.column, width)
  }

  prove every c in 0..=width { column_sum(counts[..height], c) == counts[height][c] } by {
    column_differs_twice(counts, tab.counts, row, corner.row, height, c)
  }
}

// A sensitive cell, and the opposite corner of the rectangle that's hidden with it.
spec data Cover { row: Size, column: Size, corner: Corner }
spec data Plan { covers: List<Cover> }

spec fn Cover.has_corner(self, r: Int, c: Int) -> Bool {
  (r == @row or r == @corner.row) and (c == @column or c == @corner.column)
}

// The plan's covers are sound, and the hidden cells are just their corners.
spec fn is_carried_out(tab: CrossTab, plan: Plan, hidden: [[Bool]]) -> Bool {
  is_grid(hidden, tab.rows.size + 1, tab.columns.size + 1)
    and (every it in plan.covers {
      is_cover(tab, it.row, it.column, it.corner.row, it.corner.column)
        and tab.counts[it.row][it.column] < smallest_group
    })
    and every r in 0..=tab.rows.size {
      every c in 0..=tab.columns.size {
        hidden[r][c] == any it in plan.covers { it.has_corner(r, c) }
      }
    }
}

// Each sensitive cell that comes before the one at `row` and `column` has a cover of its own.
spec fn protects_up_to(tab: CrossTab, plan: Plan, row: Int, column: Int) -> Bool {
  every r in 0..=tab.rows.size {
    every c in 0..=tab.columns.size {
      if (r < row or (r == row and c < column)) and is_sensitive(tab, r, c) {
        any it in plan.covers { it.row == r and it.column == c }
      }
    }
  }
}

spec fn is_planned(tab: CrossTab, hidden: [[Bool]]) -> Bool {
  opaque
  any plan: Plan {
    is_carried_out(tab, plan, hidden) and protects_up_to(tab, plan, tab.rows.size + 1, 0)
  }
}

spec fn is_masked(tab: CrossTab, hidden: [[Bool]], cells: [[Int?]]) -> Bool {
  is_grid(hidden, tab.rows.size + 1, tab.columns.size + 1)
    and is_grid(cells, tab.rows.size + 1, tab.columns.size + 1)
    and every r in 0..=tab.rows.size {
      every c in 0..=tab.columns.size {
        cells[r][c] == if hidden[r][c] { none } else { some(tab.counts[r][c]) }
      }
    }
}

proof fn moved_is_possible(
  tab: CrossTab,
  plan: Plan,
  hidden: [[Bool]],
  cells: [[Int?]],
  cover: Cover,
) {
  require is_carried_out(tab, plan, hidden), is_masked(tab, hidden, cells), plan.covers.has(cover)
  claim is_possible(
    moved(tab, cover.row, cover.column, cover.corner),
    cells,
    tab.counts,
    tab.rows.size,
    tab.columns.size,
  )

  moved_adds_up(tab, cover.row, cover.column, cover.corner)
}

proof fn cell_is_concealed(
  tab: CrossTab,
  plan: Plan,
  hidden: [[Bool]],
  cells: [[Int?]],
  r: Size,
  c: Size,
) {
  require is_carried_out(tab, plan, hidden), is_masked(tab, hidden, cells)
  require protects_up_to(tab, plan, tab.rows.size + 1, 0)
  require r <= tab.rows.size, c <= tab.columns.size, hidden[r][c]
  claim is_concealed(cells, tab.counts, tab.rows.size, tab.columns.size, r, c)

  // Moving students around any cover changes each of its corners.
  if plan.covers.first_where(it => it.has_corner(r, c)) is some(cover) {
    moved_is_possible(tab, plan, hidden, cells, cover)
    prove moved(tab, cover.row, cover.column, cover.corner).counts[r][c] != tab.counts[r][c]
  }

  // A sensitive cell's own cover takes it to 5. Any other holds that many already.
  if plan.covers.first_where(it => it.row == r and it.column == c) is some(own) {
    moved_is_possible(tab, plan, hidden, cells, own)
    prove moved(tab, own.row, own.column, own.corner).counts[r][c] >= 5
  } else {
    prove not is_sensitive(tab, r, c)
    prove tab.counts[r][c] >= 5
    prove is_possible(
      Guess { counts: tab.counts },
      cells,
      tab.counts,
      tab.rows.size,
      tab.columns.size,
    )
  }
}

proof fn planned_cells_are_concealed(tab: CrossTab, hidden: [[Bool]], cells: [[Int?]]) {
  require is_planned(tab, hidden), is_masked(tab, hidden, cells)
  claim conceals(cells, tab.counts, tab.rows.size, tab.columns.size)

  (height, width) = (tab.rows.size, tab.columns.size)
  prove every plan: Plan {
    if is_carried_out(tab, plan, hidden) and protects_up_to(tab, plan, height + 1, 0) {
      conceals(cells, tab.counts, height, width)
    }
  } by {
    prove every r in 0..=height {
      every c in 0..=width {
        if hidden[r][c] { is_concealed(cells, tab.counts, height, width, r, c) }
      }
    } by {
      cell_is_concealed(tab, plan, hidden, cells, r, c)
    }
  }
}
