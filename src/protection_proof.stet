// Proves that a protected table's cycles stop both a reader of the table alone, and one who has the
// releases.
part of suppression

spec fn passes(steps: [Step], r: Int, c: Int) -> Bool {
  any it in steps { it.is_at(r, c) }
}

spec fn has_shape(tab: CrossTab, marks: [[Mark]]) -> Bool {
  is_grid(marks, tab.rows.size + 1, tab.columns.size + 1)
}

spec fn shows_all(tab: CrossTab, marks: [[Mark]]) -> Bool {
  has_shape(tab, marks) and every r in 0..=tab.rows.size {
    every c in 0..=tab.columns.size { marks[r][c] is :shown }
  }
}

spec fn hides_as_much(tab: CrossTab, earlier: [[Mark]], later: [[Mark]]) -> Bool {
  has_shape(tab, earlier) and has_shape(tab, later) and every r in 0..=tab.rows.size {
    every c in 0..=tab.columns.size { earlier[r][c] is :shown or later[r][c] is not :shown }
  }
}

spec fn only_conceals(tab: CrossTab, earlier: [[Mark]], later: [[Mark]]) -> Bool {
  has_shape(tab, earlier) and has_shape(tab, later) and every r in 0..=tab.rows.size {
    every c in 0..=tab.columns.size { later[r][c] == earlier[r][c] or later[r][c] is :concealed }
  }
}

spec fn only_hides(tab: CrossTab, earlier: [[Mark]], later: [[Mark]]) -> Bool {
  has_shape(tab, earlier) and has_shape(tab, later) and every r in 0..=tab.rows.size {
    every c in 0..=tab.columns.size { later[r][c] == earlier[r][c] or later[r][c] is :hidden }
  }
}

spec fn is_sheet_of(tab: CrossTab, marks: [[Mark]], cells: [[Int?]]) -> Bool {
  has_shape(tab, marks)
    and is_grid(cells, tab.rows.size + 1, tab.columns.size + 1)
    and every r in 0..=tab.rows.size {
      every c in 0..=tab.columns.size {
        cells[r][c] == if marks[r][c] is :shown { some(tab.counts[r][c]) } else { none }
      }
    }
}

// The table alone. Moving students around a cycle makes a guess that a reader can't rule out.

// Partway around a cycle, every line adds up but the two at the ends of the steps taken so far.
spec fn gap(line: Int, amount: Int, head: Int, tail: Int) -> Int {
  (if line == tail { amount } else { 0 }) - (if line == head { amount } else { 0 })
}

spec fn is_off_by(tab: CrossTab, guess: [[Int]], amount: Int, head: Int, tail: Int) -> Bool {
  (height, width) = (tab.rows.size, tab.columns.size)
  is_grid(guess, height + 1, width + 1)
    and (every r in 0..=height {
      off = gap(2 * r, amount, head, tail)
      guess[r][..width].sum() - guess[r][width] == if r == height { -off } else { off }
    })
    and every c in 0..=width {
      off = gap(2 * c + 1, amount, head, tail)
      column_sum(guess[..height], c) - guess[height][c] == if c == width { off } else { -off }
    }
}

proof fn step_moves_the_gap(
  tab: CrossTab,
  before: [[Int]],
  after: [[Int]],
  amount: Int,
  head: Int,
  step: Step,
) {
  spec height = tab.rows.size
  spec width = tab.columns.size

  require step.is_within(height + 1, width + 1), is_off_by(tab, before, amount, head, step.to())
  require is_grid(after, height + 1, width + 1),
    every r in 0..=height {
      every c in 0..=width {
        after[r][c]
          == before[r][c]
            + if not step.is_at(r, c) { 0 } else if rises(tab, step) { amount } else { -amount }
      }
    }

  claim is_off_by(tab, after, amount, head, step.from())

  prove every r in 0..=height {
    after[r][..width].sum() - before[r][..width].sum()
      == if step.column < width { after[r][step.column] - before[r][step.column] } else { 0 }
  }

  prove every c in 0..=width {
    column_sum(after[..height], c) - column_sum(before[..height], c)
      == if step.row < height { after[step.row][c] - before[step.row][c] } else { 0 }
  }
}

spec fn is_true_except(tab: CrossTab, guess: [[Int]], steps: [Step]) -> Bool {
  is_grid(guess, tab.rows.size + 1, tab.columns.size + 1) and every r in 0..=tab.rows.size {
    every c in 0..=tab.columns.size { guess[r][c] == tab.counts[r][c] or passes(steps, r, c) }
  }
}

// The guess adds up, agrees with what's shown, and empties no count.
spec fn fits(tab: CrossTab, marks: [[Mark]], guess: [[Int]]) -> Bool {
  has_shape(tab, marks)
    and adds_up(guess, tab.rows.size, tab.columns.size)
    and every r in 0..=tab.rows.size {
      every c in 0..=tab.columns.size {
        guess[r][c] == tab.counts[r][c] or (marks[r][c] is not :shown and guess[r][c] > 0)
      }
    }
}

proof fn truth_fits(tab: CrossTab, marks: [[Mark]], guess: [[Int]]) {
  require has_shape(tab, marks), is_true_except(tab, guess, [])
  claim fits(tab, marks, guess)
}

spec fn misleads(count: Int, guessed: Int) -> Bool { guessed != count and max(count, guessed) >= 5 }

spec fn has_guess(tab: CrossTab, marks: [[Mark]], r: Int, c: Int) -> Bool {
  opaque
  0 <= r <= tab.rows.size and 0 <= c <= tab.columns.size and any guess: Guess {
    fits(tab, marks, guess.counts) and misleads(tab.counts[r][c], guess.counts[r][c])
  }
}

proof fn is_a_guess(tab: CrossTab, marks: [[Mark]], guess: Guess, r: Int, c: Int) {
  require 0 <= r <= tab.rows.size, 0 <= c <= tab.columns.size, fits(tab, marks, guess.counts)
  claim if misleads(tab.counts[r][c], guess.counts[r][c]) { has_guess(tab, marks, r, c) }
}

proof fn guesses_last(tab: CrossTab, earlier: [[Mark]], later: [[Mark]], r: Int, c: Int) {
  require hides_as_much(tab, earlier, later), has_guess(tab, earlier, r, c)
  claim has_guess(tab, later, r, c)

  prove every guess: Guess {
    if fits(tab, earlier, guess.counts) and misleads(tab.counts[r][c], guess.counts[r][c]) {
      has_guess(tab, later, r, c)
    }
  } by {
    is_a_guess(tab, later, guess, r, c)
  }
}

// No small count is shown, and each one that's marked as concealed is so.
spec fn are_sound(tab: CrossTab, marks: [[Mark]]) -> Bool {
  has_shape(tab, marks) and every r in 0..=tab.rows.size {
    every c in 0..=tab.columns.size {
      (if marks[r][c] is :shown { not 1 <= tab.counts[r][c] <= 4 })
        and (if marks[r][c] is :concealed { has_guess(tab, marks, r, c) })
    }
  }
}

proof fn marks_stay_sound(tab: CrossTab, earlier: [[Mark]], later: [[Mark]]) {
  require are_sound(tab, earlier), only_hides(tab, earlier, later)
  claim are_sound(tab, later)

  prove every r in 0..=tab.rows.size {
    every c in 0..=tab.columns.size {
      if later[r][c] is :concealed { has_guess(tab, later, r, c) }
    }
  } by {
    guesses_last(tab, earlier, later, r, c)
  }
}

// Only counts that the guess misleads about are newly marked, and none of those is left shown.
spec fn is_marked(
  tab: CrossTab,
  earlier: [[Mark]],
  later: [[Mark]],
  guess: [[Int]],
  steps: [Step],
) -> Bool {
  only_conceals(tab, earlier, later)
    and is_grid(guess, tab.rows.size + 1, tab.columns.size + 1)
    and every r in 0..=tab.rows.size {
      every c in 0..=tab.columns.size {
        if misleads(tab.counts[r][c], guess[r][c]) {
          later[r][c] is not :shown or not passes(steps, r, c)
        } else {
          later[r][c] == earlier[r][c]
        }
      }
    }
}

proof fn move_keeps_marks_sound(
  tab: CrossTab,
  earlier: [[Mark]],
  later: [[Mark]],
  before: [[Int]],
  after: [[Int]],
  steps: [Step],
) {
  require are_sound(tab, earlier),
    fits(tab, earlier, before),
    is_marked(tab, earlier, later, after, steps)
  require adds_up(after, tab.rows.size, tab.columns.size),
    every r in 0..=tab.rows.size {
      every c in 0..=tab.columns.size {
        if passes(steps, r, c) {
          after[r][c] > 0 and (before[r][c] > 0 or earlier[r][c] is not :shown)
        } else {
          after[r][c] == before[r][c]
        }
      }
    }

  claim fits(tab, later, after), are_sound(tab, later)

  prove fits(tab, later, after)
  prove every r in 0..=tab.rows.size {
    every c in 0..=tab.columns.size {
      if later[r][c] is :concealed { has_guess(tab, later, r, c) }
    }
  } by {
    if earlier[r][c] is :concealed { guesses_last(tab, earlier, later, r, c) }
  }
}

spec fn is_concealed_up_to(tab: CrossTab, marks: [[Mark]], row: Int, column: Int) -> Bool {
  has_shape(tab, marks) and every r in 0..=tab.rows.size {
    every c in 0..=tab.columns.size {
      if r < row or (r == row and c < column) { marks[r][c] is not :hidden }
    }
  }
}

spec fn has_company(tab: CrossTab, cells: [[Int?]], r: Int, c: Int) -> Bool {
  is_grid(cells, tab.rows.size + 1, tab.columns.size + 1)
    and 0 <= r <= tab.rows.size
    and 0 <= c <= tab.columns.size
    and (any other in 0..=tab.columns.size { other != c and cells[r][other] is none })
    and (any other in 0..=tab.rows.size { other != r and cells[other][c] is none })
}

// A count can't differ alone in its row or its column, since both add up.
proof fn guess_conceals(
  tab: CrossTab,
  marks: [[Mark]],
  cells: [[Int?]],
  guess: Guess,
  r: Size,
  c: Size,
) {
  spec height = tab.rows.size
  spec width = tab.columns.size

  require r <= height, c <= width, is_sheet_of(tab, marks, cells), fits(tab, marks, guess.counts)
  require misleads(tab.counts[r][c], guess.counts[r][c])

  claim is_concealed(cells, tab.counts, height, width, r, c), has_company(tab, cells, r, c)

  prove is_possible(guess, cells, tab.counts, height, width)
  prove is_possible(Guess { counts: tab.counts }, cells, tab.counts, height, width)
  if every other in 0..=width { other == c or cells[r][other] is not none } {
    sum_differs_twice(guess.counts[r], tab.counts[r], c, width + 1, width)
  }

  if every other in 0..=height { other == r or cells[other][c] is not none } {
    column_differs_twice(guess.counts, tab.counts, r, height + 1, height, c)
  }
}

proof fn marked_cells_are_concealed(tab: CrossTab, marks: [[Mark]], cells: [[Int?]]) {
  spec height = tab.rows.size
  spec width = tab.columns.size

  require are_sound(tab, marks),
    is_concealed_up_to(tab, marks, height + 1, 0),
    is_sheet_of(tab, marks, cells)

  claim conceals(cells, tab.counts, height, width)
  claim every r in 0..=height {
    every c in 0..=width { cells[r][c] is not none or has_company(tab, cells, r, c) }
  }

  prove every r in 0..=height {
    every c in 0..=width {
      if cells[r][c] is none {
        is_concealed(cells, tab.counts, height, width, r, c) and has_company(tab, cells, r, c)
      }
    }
  } by {
    prove every guess: Guess {
      if fits(tab, marks, guess.counts) and misleads(tab.counts[r][c], guess.counts[r][c]) {
        is_concealed(cells, tab.counts, height, width, r, c) and has_company(tab, cells, r, c)
      }
    } by {
      guess_conceals(tab, marks, cells, guess, r, c)
    }
  }
}

// The reader who has the releases. A working that cancels all of a cycle's other counts
// cancels the last one too.

spec fn reader_of(tab: CrossTab, exposures: [Exposure]) -> Reader {
  Reader { truth: tab.counts, exposures, height: tab.rows.size, width: tab.columns.size }
}

spec fn has_secret(tab: CrossTab, exposures: [Exposure]) -> Bool {
  any r in 0..=tab.rows.size {
    any c in 0..=tab.columns.size { reader_of(tab, exposures).must_not_learn(r, c) }
  }
}

spec data Shield { steps: List<Step> }

// A cycle of hidden counts that the reader doesn't know.
spec fn is_shield(tab: CrossTab, exposures: [Exposure], marks: [[Mark]], steps: [Step]) -> Bool {
  has_shape(tab, marks)
    and is_cycle(steps, tab.rows.size + 1, tab.columns.size + 1)
    and every it in steps {
      marks[it.row][it.column] is not :shown
        and not reader_of(tab, exposures).knows_already(it.row, it.column)
    }
}

spec fn is_shielded(tab: CrossTab, exposures: [Exposure], marks: [[Mark]], r: Int, c: Int) -> Bool {
  opaque
  reader_of(tab, exposures).can_work_out([], r, c) or any it: Shield {
    is_shield(tab, exposures, marks, it.steps) and passes(it.steps, r, c)
  }
}

spec fn is_shielded_up_to(
  tab: CrossTab,
  exposures: [Exposure],
  marks: [[Mark]],
  row: Int,
  column: Int,
) -> Bool {
  every r in 0..=tab.rows.size {
    every c in 0..=tab.columns.size {
      if (r < row or (r == row and c < column)) and reader_of(tab, exposures).must_not_learn(r, c) {
        is_shielded(tab, exposures, marks, r, c)
      }
    }
  }
}

proof fn is_a_shield(tab: CrossTab, exposures: [Exposure], marks: [[Mark]], shield: Shield) {
  require is_shield(tab, exposures, marks, shield.steps)
  claim every it in shield.steps { is_shielded(tab, exposures, marks, it.row, it.column) }
}

proof fn shields_last(tab: CrossTab, exposures: [Exposure], earlier: [[Mark]], later: [[Mark]]) {
  require hides_as_much(tab, earlier, later)
  claim every r: Size {
    every c: Size {
      if is_shielded(tab, exposures, earlier, r, c) { is_shielded(tab, exposures, later, r, c) }
    }
  }

  prove every it: Shield {
    if is_shield(tab, exposures, earlier, it.steps) { is_shield(tab, exposures, later, it.steps) }
  }
}

// A working's number for a line, signed so that a count cancels just when its two lines' are equal.
spec fn level(tab: CrossTab, working: Working, line: Int) -> Int {
  at = line / 2
  if line % 2 == 0 {
    (working.rows.get(at) else 0) * (if at == tab.rows.size { -1 } else { 1 })
  } else {
    (working.columns.get(at) else 0) * (if at == tab.columns.size { 1 } else { -1 })
  }
}

spec fn is_level(tab: CrossTab, working: Working, step: Step) -> Bool {
  opaque

  claim result == (working.leaves(tab.rows.size, tab.columns.size, step.row, step.column) == 0)

  level(tab, working, step.from()) == level(tab, working, step.to())
}

// Along the first `size` steps, the level changes only at step `odd`.
proof fn level_along(tab: CrossTab, working: Working, steps: [Step], odd: Int, size: Int) {
  require 0 < size <= steps.size, 0 <= odd < steps.size
  require every i in 1..steps.size { steps[i - 1].from() == steps[i].to() }
  require every i in 0..steps.size { is_level(tab, working, steps[i]) == (i != odd) }
  claim (level(tab, working, steps[0].to()) == level(tab, working, steps[size - 1].from()))
    == (size <= odd)

  if size > 1 { level_along(tab, working, steps, odd, size - 1) }
}

proof fn shield_stops_working(
  tab: CrossTab,
  exposures: [Exposure],
  marks: [[Mark]],
  cells: [[Int?]],
  steps: [Step],
  at: Int,
  working: Working,
) {
  require is_sheet_of(tab, marks, cells),
    is_shield(tab, exposures, marks, steps),
    0 <= at < steps.size
  claim not reader_of(tab, exposures).isolates(working, cells, steps[at].row, steps[at].column)

  reader = reader_of(tab, exposures)
  if reader.isolates(working, cells, steps[at].row, steps[at].column) {
    prove every i in 0..steps.size { not reader.knows(cells, steps[i].row, steps[i].column) }
    level_along(tab, working, steps, at, steps.size)
  }
}

proof fn marked_cells_stop_the_reader(
  tab: CrossTab,
  exposures: [Exposure],
  marks: [[Mark]],
  cells: [[Int?]],
) {
  spec reader = reader_of(tab, exposures)

  require is_sheet_of(tab, marks, cells),
    is_shielded_up_to(tab, exposures, marks, tab.rows.size + 1, 0)
  require every r in 0..=tab.rows.size {
    every c in 0..=tab.columns.size {
      if reader.must_not_learn(r, c) { marks[r][c] is not :shown }
    }
  }

  claim reader.is_stopped_by(cells)

  prove every shield: Shield {
    if is_shield(tab, exposures, marks, shield.steps) {
      every it in shield.steps { not reader.can_work_out(cells, it.row, it.column) }
    }
  } by {
    prove every at in 0..shield.steps.size {
      every working: Working {
        not reader.isolates(working, cells, shield.steps[at].row, shield.steps[at].column)
      }
    } by {
      shield_stops_working(tab, exposures, marks, cells, shield.steps, at, working)
    }
  }

  prove every r in 0..=tab.rows.size {
    every c in 0..=tab.columns.size {
      if is_shielded(tab, exposures, marks, r, c) {
        not reader.can_work_out(cells, r, c) or reader.can_work_out([], r, c)
      }
    }
  }
}

// This is the only unknown count whose row and column are on different sides.
spec fn is_cut(tab: CrossTab, exposures: [Exposure], reach: Reach, row: Int, column: Int) -> Bool {
  reach.has(2 * row) != reach.has(2 * column + 1) and every r in 0..=tab.rows.size {
    every c in 0..=tab.columns.size {
      (r == row and c == column)
        or reader_of(tab, exposures).knows_already(r, c)
        or reach.has(2 * r) == reach.has(2 * c + 1)
    }
  }
}

// Adding up the lines on one side of a cut leaves only the counts that cross it.
proof fn cut_gives_away(
  tab: CrossTab,
  exposures: [Exposure],
  reach: Reach,
  row: Size,
  column: Size,
) {
  spec height = tab.rows.size
  spec width = tab.columns.size
  spec reader = reader_of(tab, exposures)

  require row <= height, column <= width, is_cut(tab, exposures, reach, row, column)

  claim reader.can_work_out([], row, column)

  working = Working {
    rows: range_list(0, height + 1)
      .map(r => if not reach.has(2 * r) { 0 } else if r == height { -1 } else { 1 }),
    columns: range_list(0, width + 1)
      .map(c => if not reach.has(2 * c + 1) { 0 } else if c == width { 1 } else { -1 }),
  }

  // The working leaves just the counts whose row and column are on different sides of the cut.
  prove every r in 0..=height {
    every c in 0..=width {
      (working.leaves(height, width, r, c) == 0) == (reach.has(2 * r) == reach.has(2 * c + 1))
    }
  }

  prove reader.isolates(working, [], row, column)
}

// A count that has no shield could be worked out even with everything hidden.
proof fn cut_off_count_follows(
  tab: CrossTab,
  exposures: [Exposure],
  marks: [List<Mark>],
  first: Step,
) {
  spec (rows, columns) = (tab.rows.size + 1, tab.columns.size + 1)

  require first.is_within(rows, columns), has_shape(tab, marks)
  require exposures.size == rows * columns <= Size.max_items()
  require is_cut_off(first, rows, columns, it => shield_price(tab, exposures, marks, it))

  claim reader_of(tab, exposures).can_work_out([], first.row, first.column)

  prove every reach: Reach {
    if reach.is_closed(first, rows, columns, it => shield_price(tab, exposures, marks, it)) {
      reader_of(tab, exposures).can_work_out([], first.row, first.column)
    }
  } by {
    // An unknown count can be stepped on either way, so it can't lie across the cut.
    prove every r in 0..rows {
      every c in 0..columns {
        outward = Step { row: r, column: c, leaves_row: reach.has(2 * r) }
        first.is_at(r, c)
          or shield_price(tab, exposures, marks, outward) is none
          or reach.has(2 * r) == reach.has(2 * c + 1)
      }
    }

    cut_gives_away(tab, exposures, reach, first.row, first.column)
  }
}
