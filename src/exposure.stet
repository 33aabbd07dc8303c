// What the releases have told a reader about one of a table's counts.

// A count is public if it has students, and some release shows a count of exactly those. It's
// telling if it isn't public and, when shown, gives something away beside a count of some release.
pub type Exposure = unexposed | telling | public

// A table's exposures come row by row, like its groups. `width` leaves out the column of totals.
pub spec fn exposure_in(exposures: [Exposure], width: Int, row: Int, column: Int) -> Exposure {
  opaque
  exposures.get(row * (width + 1) + column) else :unexposed
}

pub fn exposure_at(exposures: [Exposure], width: Size, row: Size, column: Size) -> Exposure {
  claim result == exposure_in(exposures, width, row, column)

  exposures[row * (width + 1) + column]
}
