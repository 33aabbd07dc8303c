// Hides a table's small cells, and then the cells that would give them away.
//
// Each cell that needs hiding gets a cover: three more cells that make a rectangle with it, and are
// hidden too. Students could be moved around such a rectangle without changing anything that's
// shown, so no adding or subtracting of rows and columns can tell what its corners hold. The totals
// count as one more row and column. This is known as the hypercube method.
part suppression_proof, protection, protection_proof

import server/store
import ./cross_tab { CrossTab, adds_up, column_sum, is_grid, totals_are_largest }
import ./cycles { Cycle, Price, Reach, Shortlist, Step, Wanted, free, is_cut_off, is_cycle }
import ./disclosure { Guess, Reader, Working, conceals, is_concealed, is_possible }
import ./exposure { Exposure, exposure_at, exposure_in }

// The fewest students that may be shown as a group.
pub const smallest_group = 5

// A table as it's released. A hidden cell is none, and the last row and column are the totals.
pub type Sheet {
  pub readonly rows: List<Text>,
  pub readonly columns: List<Text>,
  pub readonly cells: List<List<Int?>>,
}
  claim @cells.size == @rows.size + 1
  claim every r in 0..=@rows.size { @cells[r].size == @columns.size + 1 }
  // No count of 1 to 4 is shown.
  // allow(slow-guard): only the store reads a Sheet, and it has at most `max_cells` cells.
  claim every r in 0..=@rows.size {
    every c in 0..=@columns.size { @cells[r][c] is not some(1..=4) }
  }
  // No row or column has a lone hidden cell.
  // allow(slow-guard): only the store reads a Sheet, and it has at most `max_cells` cells.
  claim every r in 0..=@rows.size {
    every c in 0..=@columns.size {
      if @cells[r][c] is none {
        (any other in 0..=@columns.size { other != c and @cells[r][other] is none })
          and (any other in 0..=@rows.size { other != r and @cells[other][c] is none })
      }
    }
  }

pub Sheet is store.Row

fn is_small(count: Int) -> Bool { 0 < count < smallest_group }

// The zeros in a small row or column are hidden too, or they'd tell which cell its students are in.
fn is_sensitive(tab: CrossTab, row: Size, column: Size) -> Bool {
  is_small(tab.counts[row][column])
    or is_small(tab.counts[row][tab.columns.size])
    or is_small(tab.counts[tab.rows.size][column])
}

// Whether a cell could go up or down by `amount`. An empty cell is no cover, since a reader may
// know that it has to be empty. Nor may one be emptied, since it would then have been shown as 0.
fn can_move(count: Int, rises: Bool, amount: Int) -> Bool {
  if rises { count > 0 } else { count > amount }
}

// When a cell rises, another in its line has to fall, unless one of the two is the line's total.
fn rise_together(at: Size, other: Size, totals_at: Size) -> Bool {
  at == totals_at or other == totals_at
}

// A cover's price is the sum of three corners' prices. So a fourfold weight is enough for one kind
// of loss to outweigh all that a cover can have of the next.
const outweighs = 4

// No table has more students than this, as CrossTab claims.
const most_students = 1 << 56

// What's lost by hiding one more cell. Keeping totals matters most, then hiding few cells, and then
// hiding few students. That's how a Price is ordered too, but one number is quicker to add and
// compare for every rectangle. A sensitive cell is free, since it will be hidden anyway.
fn packed_price(tab: CrossTab, hidden: [List<Bool>], row: Size, column: Size) -> Int {
  proved require row <= tab.rows.size and column <= tab.columns.size
  proved require is_grid(hidden, tab.rows.size + 1, tab.columns.size + 1)
  claim never panics

  // So three prices add up without overflow.
  claim 0 <= result <= (1 + outweighs * outweighs) * most_students

  if hidden[row][column] or is_sensitive(tab, row, column) { return 0 }
  per_cell = outweighs * tab.counts[tab.rows.size][tab.columns.size]
  is_total = row == tab.rows.size or column == tab.columns.size
  tab.counts[row][column] + per_cell * (if is_total { outweighs } else { 1 })
}

// The corner of a cover that's opposite the cell it protects.
data Corner { row: Size, column: Size }

// Whether this cell could grow to `smallest_group`, by moving students around the rectangle whose
// opposite corner is at `r` and `c`.
spec fn is_cover(tab: CrossTab, row: Size, column: Size, r: Size, c: Size) -> Bool {
  (height, width) = (tab.rows.size, tab.columns.size)
  if row > height or r > height or column > width or c > width { return false }
  shortfall = smallest_group - tab.counts[row][column]
  (below_rises, beside_rises) = (rise_together(row, r, height), rise_together(column, c, width))
  r != row
    and c != column
    and can_move(tab.counts[r][column], below_rises, shortfall)
    and can_move(tab.counts[row][c], beside_rises, shortfall)
    and can_move(tab.counts[r][c], below_rises == beside_rises, shortfall)
}

// A cell can always rise along with its row's, its column's and the grand total. A total can rise
// along with one of the cells that it counts.
spec fn sure_cover(tab: CrossTab, row: Size, column: Size) -> Corner {
  require row <= tab.rows.size and column <= tab.columns.size
  require tab.counts[tab.rows.size][tab.columns.size] > 0
  claim is_cover(tab, row, column, result.row, result.column)

  (height, width) = (tab.rows.size, tab.columns.size)
  r = if row < height {
    height
  } else {
    tab.counts[..height].find_where(line => line[column] > 0) else 0
  }

  inner_row = min(row, r)
  c = if column < width {
    width
  } else {
    tab.counts[inner_row][..width].find_where(count => count > 0) else 0
  }

  Corner { row: r, column: c }
}

// Returns the cheapest cover that would let this cell be as large as `smallest_group`. Of several
// that cost the same, it takes the first, row by row.
fn cheapest_cover(tab: CrossTab, hidden: [List<Bool>], row: Size, column: Size) -> Corner {
  proved require row <= tab.rows.size and column <= tab.columns.size
  proved require is_grid(hidden, tab.rows.size + 1, tab.columns.size + 1)
  proved require tab.counts[tab.rows.size][tab.columns.size] > 0
  claim never panics
  claim is_cover(tab, row, column, result.row, result.column)

  (height, width) = (tab.rows.size, tab.columns.size)
  shortfall = smallest_group - tab.counts[row][column]
  var best: Corner? = none, best_price = Int.max_value()
  spec sure = sure_cover(tab, row, column)
  for r in 0..height + 1 {
    invariant if best is some(it) {
      is_cover(tab, row, column, it.row, it.column)
    } else {
      best_price == Int.max_value() and r <= sure.row
    }

    below_rises = rise_together(row, r, height)
    if r == row or not can_move(tab.counts[r][column], below_rises, shortfall) { continue }
    below_price = packed_price(tab, hidden, r, column)
    for c in 0..width + 1 {
      invariant if best is some(it) {
        is_cover(tab, row, column, it.row, it.column)
      } else {
        best_price == Int.max_value() and (r != sure.row or c <= sure.column)
      }

      if below_price >= best_price { break }
      beside_rises = rise_together(column, c, width)
      if c == column or not can_move(tab.counts[row][c], beside_rises, shortfall) { continue }
      if not can_move(tab.counts[r][c], below_rises == beside_rises, shortfall) { continue }
      total = below_price + packed_price(tab, hidden, row, c) + packed_price(tab, hidden, r, c)
      if total < best_price {
        best = Corner { row: r, column: c }
        best_price = total
      }
    }
  }

  best else never
}

// Every hidden cell is a corner of a rectangle whose other corners are hidden too.
spec fn is_covered(hidden: [[Bool]], height: Int, width: Int) -> Bool {
  is_grid(hidden, height + 1, width + 1) and every r in 0..=height {
    every c in 0..=width {
      if hidden[r][c] {
        any r2 in 0..=height {
          any c2 in 0..=width {
            r2 != r and c2 != c and hidden[r][c2] and hidden[r2][c] and hidden[r2][c2]
          }
        }
      }
    }
  }
}

spec fn is_clear(hidden: [[Bool]], height: Int, width: Int) -> Bool {
  is_grid(hidden, height + 1, width + 1) and every r in 0..=height {
    every c in 0..=width { not hidden[r][c] }
  }
}

spec fn has_small_count(tab: CrossTab) -> Bool {
  any r in 0..=tab.rows.size {
    any c in 0..=tab.columns.size { 1 <= tab.counts[r][c] <= 4 }
  }
}

fn cells_to_hide(tab: CrossTab) -> List<List<Bool>> {
  claim never panics
  claim is_covered(result, tab.rows.size, tab.columns.size)
  claim has_small_count(tab) or is_clear(result, tab.rows.size, tab.columns.size)
  claim is_planned(tab, result)
  claim every r in 0..=tab.rows.size {
    every c in 0..=tab.columns.size {
      if is_sensitive(tab, r, c) { result[r][c] }
    }
  }

  (height, width) = (tab.rows.size, tab.columns.size)
  var hidden = List.filled(height + 1, List.filled(width + 1, false))
  spec var plan = Plan { covers: [] }
  for row in 0..height + 1 {
    invariant has_small_count(tab) or is_clear(hidden, height, width)
    invariant is_carried_out(tab, plan, hidden) and protects_up_to(tab, plan, row, 0)

    for column in 0..width + 1 {
      invariant is_covered(hidden, height, width)
      invariant has_small_count(tab) or is_clear(hidden, height, width)
      invariant is_carried_out(tab, plan, hidden) and protects_up_to(tab, plan, row, column)

      if not is_sensitive(tab, row, column) { continue }
      proof totals_are_largest(tab.counts, height, width, row, column)
      corner = cheapest_cover(tab, hidden, row, column)
      hidden[row][column] = true
      hidden[row][corner.column] = true
      hidden[corner.row][column] = true
      hidden[corner.row][corner.column] = true
      spec plan = Plan { covers: plan.covers + [Cover { row, column, corner }] }
    }
  }

  hidden
}

pub fn suppress(tab: CrossTab) -> Sheet {
  // No table is too hard.
  claim never panics
  claim terminates

  // No hidden cell can be worked out, or even shown to be small.
  claim conceals(result.cells, tab.counts, tab.rows.size, tab.columns.size)

  // A row or a column of 1 to 4 students is hidden whole, zeros included.
  claim every r in 0..=tab.rows.size {
    every c in 0..=tab.columns.size {
      if 1 <= tab.counts[r][tab.columns.size] <= 4 or 1 <= tab.counts[tab.rows.size][c] <= 4 {
        result.cells[r][c] is none
      }
    }
  }

  // Adding and subtracting several rows and columns doesn't isolate a hidden cell either.
  claim every r in 0..=tab.rows.size {
    every c in 0..=tab.columns.size {
      if result.cells[r][c] is none {
        any r2 in 0..=tab.rows.size {
          any c2 in 0..=tab.columns.size {
            r2 != r
              and c2 != c
              and result.cells[r][c2] is none
              and result.cells[r2][c] is none
              and result.cells[r2][c2] is none
          }
        }
      }
    }
  }

  // Nothing is hidden without a reason.
  claim every r in 0..=tab.rows.size {
    every c in 0..=tab.columns.size {
      if result.cells[r][c] is none { has_small_count(tab) }
    }
  }

  // What's shown is exact.
  claim result.rows == tab.rows and result.columns == tab.columns
  claim every r in 0..=tab.rows.size {
    every c in 0..=tab.columns.size {
      if result.cells[r][c] is some(shown) { shown == tab.counts[r][c] }
    }
  }

  hidden = cells_to_hide(tab)
  cells = List.filled_by(tab.rows.size + 1, r => {
    List.filled_by(tab.columns.size + 1, c => {
      if hidden[r][c] { none } else { some(tab.counts[r][c]) }
    })
  })

  proof planned_cells_are_concealed(tab, hidden, cells)
  Sheet { rows: tab.rows, columns: tab.columns, cells }
}
