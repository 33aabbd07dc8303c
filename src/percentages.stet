// Takes a released table's counts as percentages of their totals. They're worked out from the sheet
// alone, which doesn't hold its hidden counts.
import ./suppression { Sheet }

pub type Percentage = Decimal(1)

// Which of its two totals a count is taken as a percentage of.
pub type Basis = row | column

// A count and its percentage would tell a hidden total, so there's then none. Only a 0 tells
// nothing, since it's 0% of any total, and no row or column is empty.
fn percentage_of(count: Int?, total: Int?) -> Percentage? {
  part = try count
  if part == 0 { return 0 }
  Percentage.from_ratio(100 * part, try total, :half_up) else panic("a total includes its counts")
}

// Returns a percentage or none in the place of each of the sheet's cells and totals.
pub fn percentages_of(sheet: Sheet, basis: Basis) -> List<List<Percentage?>> {
  (height, width) = (sheet.rows.size, sheet.columns.size)
  List.filled_by(height + 1, r => List.filled_by(width + 1, c => {
    total = match basis {
      :row => sheet.cells[r][width]
      :column => sheet.cells[height][c]
    }

    percentage_of(sheet.cells[r][c], total)
  }))
}
