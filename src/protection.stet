// Hides a table's counts against a reader who also has the earlier releases.
//
// A public count is no cover against that reader, and it may take a longer cycle than a rectangle
// to go around those. So the covers here are cycles of any length.
part of suppression

// A count is `concealed` once it's known that the table alone doesn't give it away.
type Mark = shown | hidden | concealed

// Whether a step's count goes up, as students are moved around its cycle. The two counts of a line
// go opposite ways, unless one of them is its total.
fn rises(tab: CrossTab, step: Step) -> Bool {
  step.leaves_row == ((step.row == tab.rows.size) == (step.column == tab.columns.size))
}

fn is_public(tab: CrossTab, exposures: [Exposure], row: Size, column: Size) -> Bool {
  exposure_at(exposures, tab.columns.size, row, column) is :public
}

fn is_known(tab: CrossTab, exposures: [Exposure], row: Size, column: Size) -> Bool {
  tab.counts[row][column] == 0 or is_public(tab, exposures, row, column)
}

fn is_telling(tab: CrossTab, exposures: [Exposure], row: Size, column: Size) -> Bool {
  exposure_at(exposures, tab.columns.size, row, column) is :telling
}

fn hiding_price(tab: CrossTab, marks: [List<Mark>], step: Step) -> Price {
  if marks[step.row][step.column] is not :shown { return free }
  students = tab.counts[step.row][step.column]
  is_total = step.row == tab.rows.size or step.column == tab.columns.size
  if is_total { Price { totals: 1, students } } else { Price { cells: 1, students } }
}

// Asks for a cycle on which this count rises, or falls if it may.
fn wanted_through(tab: CrossTab, row: Size, column: Size, may_fall: Bool) -> Wanted {
  proved require row <= tab.rows.size and column <= tab.columns.size

  (height, width) = (tab.rows.size, tab.columns.size)
  up = Step { row, column, leaves_row: (row == height) == (column == width) }
  Wanted { first: up, may_reverse: may_fall, rows: height + 1, columns: width + 1 }
}

// What a step costs in a cover for the table alone. Hiding a public count is the last resort here,
// and a count that can't fall by the whole `shortfall` is a tight spot.
fn cover_price(
  tab: CrossTab,
  exposures: [Exposure],
  marks: [List<Mark>],
  guess: [List<Int>],
  shortfall: Int,
  step: Step,
) -> Price? {
  (count, is_rising) = (guess[step.row][step.column], rises(tab, step))
  if not can_move(count, is_rising, 1) { return none }
  is_shown = marks[step.row][step.column] is :shown
  Price {
    ..hiding_price(tab, marks, step),
    last_resorts: Int(is_shown and is_public(tab, exposures, step.row, step.column)),
    tight_spots: Int(not can_move(count, is_rising, shortfall)),
  }
}

// Moves up to `wanted` students around a cycle, without emptying a count.
fn move_around(tab: CrossTab, edit guess: List<List<Int>>, steps: [Step], wanted: Int) {
  spec height = tab.rows.size
  spec width = tab.columns.size
  proved require is_cycle(steps, height + 1, width + 1) and adds_up(guess, height, width)
  proved require wanted > 0 and every it in steps { rises(tab, it) or guess[it.row][it.column] > 1 }
  claim adds_up(guess, height, width)
  claim every r in 0..=height {
    every c in 0..=width {
      if passes(steps, r, c) { guess[r][c] > 0 } else { guess[r][c] == (old guess)[r][c] }
    }
  }

  var amount = wanted
  for done, step in steps {
    invariant amount > 0
      and every it in steps[..done] { rises(tab, it) or guess[it.row][it.column] > amount }

    if not rises(tab, step) { amount = min(amount, guess[step.row][step.column] - 1) }
  }

  for done, step in steps {
    invariant is_off_by(
      tab,
      guess,
      amount,
      steps[0].to(),
      if done == 0 { steps[0].to() } else { steps[done - 1].from() },
    )
    invariant every r in 0..=height {
      every c in 0..=width {
        if passes(steps[..done], r, c) { guess[r][c] > 0 } else { guess[r][c] == (old guess)[r][c] }
      }
    }

    spec before = guess
    guess[step.row][step.column] += if rises(tab, step) { amount } else { -amount }
    proof step_moves_the_gap(tab, before, guess, amount, steps[0].to(), step)
  }
}

// Hides the counts of a cycle that `guess` shows to be concealed. A reader may know that a cell has
// to be empty, so a cycle for one is no cover for counts that were hidden for their own sake.
fn mark_moved(tab: CrossTab, edit marks: List<List<Mark>>, guess: [List<Int>], steps: [Step]) {
  spec height = tab.rows.size
  spec width = tab.columns.size
  proved require is_cycle(steps, height + 1, width + 1) and is_grid(marks, height + 1, width + 1)
  proved require is_grid(guess, height + 1, width + 1)
  claim is_marked(tab, old marks, marks, guess, steps)

  target = steps[steps.size - 1]
  is_for_empty = tab.counts[target.row][target.column] == 0
  for step in steps {
    (count, guessed) = (tab.counts[step.row][step.column], guess[step.row][step.column])
    if is_for_empty and count > 0 and marks[step.row][step.column] is :hidden { continue }
    if guessed != count and max(count, guessed) >= smallest_group {
      marks[step.row][step.column] = :concealed
    }
  }
}

// Hides enough that, for all that the table alone says, this count may hold another number than it
// does, and 5 or more. `guess` starts as the true counts, becomes a table in which it does, and is
// then put back, since a copy for each count would be slow.
fn conceal(
  tab: CrossTab,
  exposures: [Exposure],
  edit marks: List<List<Mark>>,
  edit guess: List<List<Int>>,
  edit shortlist: Shortlist,
  row: Size,
  column: Size,
) {
  proved require row <= tab.rows.size and column <= tab.columns.size
  proved require are_sound(tab, marks) and marks[row][column] is :hidden
  proved require is_true_except(tab, guess, [])
  claim are_sound(tab, marks) and only_conceals(tab, old marks, marks)
  claim marks[row][column] is :concealed and is_true_except(tab, guess, [])

  proof truth_fits(tab, marks, guess)
  var moved = List<Step>()
  while marks[row][column] is not :concealed {
    invariant fits(tab, marks, guess) and is_true_except(tab, guess, moved)

    shortfall = max(smallest_group - guess[row][column], 1)
    wanted = wanted_through(tab, row, column, may_fall: guess[row][column] >= smallest_group)
    cycle = shortlist.find(wanted, step => {
      cover_price(tab, exposures, marks, guess, shortfall, step)
    }) else panic("a count can always rise along with its totals")

    spec (marked, guessed) = (marks, guess)
    move_around(tab, edit guess, cycle.steps, shortfall)
    mark_moved(tab, edit marks, guess, cycle.steps)
    proof move_keeps_marks_sound(tab, marked, marks, guessed, guess, cycle.steps)
    moved.extend(cycle.steps)
  }

  for done, step in moved {
    invariant is_true_except(tab, guess, moved[done..])

    guess[step.row][step.column] = tab.counts[step.row][step.column]
  }
}

fn conceal_all(tab: CrossTab, exposures: [Exposure], edit marks: List<List<Mark>>) {
  proved require are_sound(tab, marks)
  claim are_sound(tab, marks) and only_conceals(tab, old marks, marks)
  claim is_concealed_up_to(tab, marks, tab.rows.size + 1, 0)
  claim if shows_all(tab, old marks) { shows_all(tab, marks) }

  var guess = copy tab.counts, shortlist = Shortlist(tab.rows.size + 1, tab.columns.size + 1)
  for row in 0..tab.rows.size + 1 {
    for column in 0..tab.columns.size + 1 {
      invariant is_true_except(tab, guess, []) and is_concealed_up_to(tab, marks, row, column)
      invariant if shows_all(tab, old marks) { shows_all(tab, marks) }

      if marks[row][column] is :hidden {
        conceal(tab, exposures, edit marks, edit guess, edit shortlist, row, column)
      }
    }
  }
}

// What a step costs in a cover against a reader who knows the public and the empty counts. That
// reader may also notice that a 1 can't fall, so such a step is the last resort.
fn shield_price(tab: CrossTab, exposures: [Exposure], marks: [List<Mark>], step: Step) -> Price? {
  if is_known(tab, exposures, step.row, step.column) { return none }
  is_stuck = not can_move(tab.counts[step.row][step.column], rises(tab, step), 1)
  Price { ..hiding_price(tab, marks, step), last_resorts: Int(is_stuck) }
}

// Hides a cycle through this count, of ones that the reader doesn't know. If it has none, the
// reader could work it out even with everything hidden. Returns the steps whose counts need no
// other.
fn shield(
  tab: CrossTab,
  exposures: [Exposure],
  edit marks: List<List<Mark>>,
  edit shortlist: Shortlist,
  row: Size,
  column: Size,
) -> List<Step> {
  proved require row <= tab.rows.size and column <= tab.columns.size
  proved require has_shape(tab, marks)
  proved require exposures.size == (tab.rows.size + 1) * (tab.columns.size + 1)
  claim only_hides(tab, old marks, marks) and is_shielded(tab, exposures, marks, row, column)
  claim every it in result { is_shielded(tab, exposures, marks, it.row, it.column) }

  if is_known(tab, exposures, row, column) { return [] }
  wanted = wanted_through(tab, row, column, may_fall: tab.counts[row][column] > 1)
  cycle = shortlist.find(wanted, step => shield_price(tab, exposures, marks, step)) else {
    proof cut_off_count_follows(tab, exposures, marks, wanted.first)
    return []
  }

  for step in cycle.steps {
    invariant only_hides(tab, old marks, marks)

    if marks[step.row][step.column] is :shown { marks[step.row][step.column] = :hidden }
  }

  proof is_a_shield(tab, exposures, marks, Shield { steps: cycle.steps })

  // The others on a cycle of last resort may have better ones of their own.
  if cycle.price.last_resorts == 0 { cycle.steps } else { [] }
}

fn shield_all(tab: CrossTab, exposures: [Exposure], edit marks: List<List<Mark>>) {
  proved require has_shape(tab, marks)
  proved require exposures.size == (tab.rows.size + 1) * (tab.columns.size + 1)
  claim only_hides(tab, old marks, marks)
  claim is_shielded_up_to(tab, exposures, marks, tab.rows.size + 1, 0)
  claim has_secret(tab, exposures) or marks == old marks

  (height, width) = (tab.rows.size, tab.columns.size)
  var done = Set<(Size, Size)>(), shortlist = Shortlist(height + 1, width + 1)
  for row in 0..height + 1 {
    invariant only_hides(tab, old marks, marks)
      and (has_secret(tab, exposures) or marks == old marks)
    invariant is_shielded_up_to(tab, exposures, marks, row, 0)
    invariant every it in done { is_shielded(tab, exposures, marks, it.0, it.1) }

    for column in 0..width + 1 {
      invariant only_hides(tab, old marks, marks)
        and (has_secret(tab, exposures) or marks == old marks)
      invariant is_shielded_up_to(tab, exposures, marks, row, column)
      invariant every it in done { is_shielded(tab, exposures, marks, it.0, it.1) }

      is_secret = is_small(tab.counts[row][column]) or is_telling(tab, exposures, row, column)
      if not is_secret or done.has((row, column)) { continue }
      spec before = marks
      steps = shield(tab, exposures, edit marks, edit shortlist, row, column)
      proof shields_last(tab, exposures, before, marks)
      for step in steps { done.add((step.row, step.column)) }
    }
  }
}

// `exposures` says what the releases tell of each of the table's counts.
pub fn protect(tab: CrossTab, exposures: [Exposure]) -> Sheet {
  require exposures.size == (tab.rows.size + 1) * (tab.columns.size + 1)
  claim result.rows == tab.rows and result.columns == tab.columns

  // The small and the telling counts are safe from a reader who has the releases.
  claim reader_of(tab, exposures).is_stopped_by(result.cells)

  // From the table alone, no hidden count can be worked out, or even shown to be small.
  claim conceals(result.cells, tab.counts, tab.rows.size, tab.columns.size)

  // What's shown is exact, a small line is hidden whole, and nothing is hidden without a reason.
  claim every r in 0..=tab.rows.size {
    every c in 0..=tab.columns.size {
      match result.cells[r][c] {
        some(shown) => shown == tab.counts[r][c] and not is_sensitive(tab, r, c)
        none => has_secret(tab, exposures)
      }
    }
  }

  (height, width) = (tab.rows.size, tab.columns.size)
  var marks = List.filled_by(height + 1, r => {
    List.filled_by<Mark>(width + 1, c => {
      if is_sensitive(tab, r, c) or is_telling(tab, exposures, r, c) { :hidden } else { :shown }
    })
  })

  // Most covers for the table alone serve against the releases too, so they're chosen first. What's
  // hidden after that needs its own.
  conceal_all(tab, exposures, edit marks)
  spec covered = marks
  shield_all(tab, exposures, edit marks)
  proof marks_stay_sound(tab, covered, marks)
  spec shielded = marks
  conceal_all(tab, exposures, edit marks)
  proof shields_last(tab, exposures, shielded, marks)

  cells = List.filled_by(height + 1, r => {
    List.filled_by(width + 1, c => if marks[r][c] is :shown {
      some(tab.counts[r][c])
    } else {
      none
    })
  })

  proof marked_cells_are_concealed(tab, marks, cells)
  proof marked_cells_stop_the_reader(tab, exposures, marks, cells)
  Sheet { rows: tab.rows, columns: tab.columns, cells }
}
