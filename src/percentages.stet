// Takes a released table's counts as percentages of their totals. They're worked out from the sheet
// alone, which doesn't hold its hidden counts.
import ./cross_tab { is_grid }
import ./records { Records }
import ./suppression { Sheet }
import ./tabulation { Built, Definition, is_table_of, true_counts }

pub type Percentage = Decimal(1)

// Which of its two totals a count is taken as a percentage of.
pub type Basis = row | column

// Whether `percentage` is 100 * count / total to the nearest tenth, with a half going up.
spec fn is_right(percentage: Percentage, count: Int, total: Int) -> Bool {
  tenths = percentage.units
  (2 * tenths - 1) * total <= 2_000 * count < (2 * tenths + 1) * total
}

// Whether this is what's given for a count and its total, as a sheet has them.
spec fn is_percentage_of(percentage: Percentage?, count: Int?, total: Int?) -> Bool {
  match (count, total) {
    (some(0), _) => percentage == some(0)
    (some(part), some(whole)) =>
      percentage is some(given) and (if part > 0 and whole > 0 { is_right(given, part, whole) })
    else => percentage is none
  }
}

pub spec fn are_percentages_of(percentages: [[Percentage?]], sheet: Sheet, basis: Basis) -> Bool {
  (height, width) = (sheet.rows.size, sheet.columns.size)
  is_grid(percentages, height + 1, width + 1) and every r in 0..=height {
    every c in 0..=width {
      total = if basis is :row { sheet.cells[r][width] } else { sheet.cells[height][c] }
      is_percentage_of(percentages[r][c], sheet.cells[r][c], total)
    }
  }
}

// A count and its percentage would tell a hidden total, so there's then none. Only a 0 tells
// nothing, since it's 0% of any total, and no row or column is empty.
fn percentage_of(count: Int?, total: Int?) -> Percentage? {
  claim is_percentage_of(result, count, total)

  part = try count
  if part == 0 { return 0 }
  Percentage.from_ratio(100 * part, try total, :half_up) else panic("a total includes its counts")
}

// Returns a percentage or none in the place of each of the sheet's cells and totals.
pub fn percentages_of(sheet: Sheet, basis: Basis) -> List<List<Percentage?>> {
  claim are_percentages_of(result, sheet, basis)

  (height, width) = (sheet.rows.size, sheet.columns.size)
  List.filled_by(height + 1, r => List.filled_by(width + 1, c => {
    total = match basis {
      :row => sheet.cells[r][width]
      :column => sheet.cells[height][c]
    }

    percentage_of(sheet.cells[r][c], total)
  }))
}

// Whether a table with these counts, and no empty row or column, agrees with all that's shown.
spec fn could_lie_behind(counts: [[Int]], sheet: Sheet) -> Bool {
  (height, width) = (sheet.rows.size, sheet.columns.size)
  is_grid(counts, height + 1, width + 1) and every r in 0..=height {
    every c in 0..=width {
      counts[r][c] >= 0
        and counts[r][width] > 0
        and counts[height][c] > 0
        and (if sheet.cells[r][c] is some(shown) { shown == counts[r][c] })
    }
  }
}

// Whether each percentage that's given is right for a table with these counts.
spec fn are_right_for(
  percentages: [[Percentage?]],
  counts: [[Int]],
  sheet: Sheet,
  basis: Basis,
) -> Bool {
  (height, width) = (sheet.rows.size, sheet.columns.size)
  is_grid(percentages, height + 1, width + 1)
    and is_grid(counts, height + 1, width + 1)
    and every r in 0..=height {
      every c in 0..=width {
        total = if basis is :row { counts[r][width] } else { counts[height][c] }
        if percentages[r][c] is some(given) { is_right(given, counts[r][c], total) }
      }
    }
}

// Whatever a reader guesses the hidden counts to be, no percentage shows that guess to be wrong.
pub proof fn no_guess_is_ruled_out(
  percentages: [[Percentage?]],
  sheet: Sheet,
  basis: Basis,
  guess: [[Int]],
) {
  require are_percentages_of(percentages, sheet, basis), could_lie_behind(guess, sheet)
  claim are_right_for(percentages, guess, sheet, basis)
}

// Each percentage is right for the records that the table was counted from.
pub proof fn percentages_match_records(
  percentages: [[Percentage?]],
  built: Built,
  basis: Basis,
  records: Records,
  definition: Definition,
) {
  require are_percentages_of(percentages, built.sheet, basis),
    is_table_of(built, records, definition)

  spec truth = true_counts(records, definition, built.sheet.rows, built.sheet.columns)
  claim are_right_for(percentages, truth, built.sheet, basis)

  no_guess_is_ruled_out(percentages, built.sheet, basis, truth)
}
