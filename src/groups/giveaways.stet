// Lists the giveaways that a table's review shows, given its counts' exposures.
part of groups

// Showing a telling count leaks something. Hiding a public one conceals nothing, and tells a reader
// one of the table's hidden counts.
table is_giveaway(exposure: Exposure, is_shown: Bool) -> Bool {
  :telling | true  => true
  :public  | false => true
  _        | _     => false
}

// The giveaways among a table's first `size` counts, once each and in order.
pub spec fn giveaways_among(groups: [Group], exposures: [Exposure], size: Int) -> [Cell] {
  if size <= 0 or size > groups.size or size > exposures.size { return [] }
  (last, exposure) = (groups[size - 1], exposures[size - 1])
  is_listed = if last.is_shown { exposure is :telling } else { exposure is :public }
  giveaways_among(groups, exposures, size - 1) + if is_listed { [last.cell] } else { [] }
}

// Returns the shown counts that are telling and the hidden ones that are public, row by row.
pub fn giveaways(groups: [Group], exposures: [Exposure]) -> List<Cell> {
  require exposures.size == groups.size
  claim result == giveaways_among(groups, exposures, groups.size)

  var cells = List<Cell>()
  for at, group in groups {
    if is_giveaway(exposures[at], group.is_shown) { cells.push(group.cell) }
  }

  cells
}

// Whether a protected table has a giveaway that it didn't have on submission, when its only ones
// were public counts that had to be hidden.
pub fn has_new_giveaway(groups: [Group], on_submission: [Exposure], now: [Exposure]) -> Bool {
  require on_submission.size == groups.size, now.size == groups.size

  any at, group in groups {
    is_giveaway(now[at], group.is_shown) and (group.is_shown or on_submission[at] is not :public)
  }
}
