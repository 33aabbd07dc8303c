// Hides a table's counts against a reader who also has the earlier releases.
//
// A public count is no cover against that reader, and it may take a longer cycle than a rectangle
// to go around those. So the covers here are cycles of any length.
part of suppression

// A count is `concealed` once it's known that the table alone doesn't give it away.
type Mark = shown | hidden | concealed

// Whether a step's count goes up, as students are moved around its cycle. The two counts of a line
// go opposite ways, unless one of them is its total.
fn rises(tab: CrossTab, step: Step) -> Bool {
  step.leaves_row == ((step.row == tab.rows.size) == (step.column == tab.columns.size))
}

fn is_public(tab: CrossTab, exposures: [Exposure], step: Step) -> Bool {
  exposure_at(exposures, tab.columns.size, step.row, step.column) is :public
}

fn is_telling(tab: CrossTab, exposures: [Exposure], row: Size, column: Size) -> Bool {
  exposure_at(exposures, tab.columns.size, row, column) is :telling
}

fn hiding_price(tab: CrossTab, marks: [List<Mark>], step: Step) -> Price {
  if marks[step.row][step.column] is not :shown { return free }
  students = tab.counts[step.row][step.column]
  is_total = step.row == tab.rows.size or step.column == tab.columns.size
  if is_total { Price { totals: 1, students } } else { Price { cells: 1, students } }
}

// Returns the cheapest cycle on which this count rises, or falls if it may.
fn cycle_through(
  tab: CrossTab,
  row: Size,
  column: Size,
  may_fall: Bool,
  price_of: fn(Step) -> Price?,
) -> Cycle? {
  (height, width) = (tab.rows.size, tab.columns.size)
  up = Step { row, column, leaves_row: (row == height) == (column == width) }
  rising = try cheapest_cycle(up, height + 1, width + 1, price_of)
  if not may_fall or rising.price == free { return rising }
  down = Step { ..up, leaves_row: not up.leaves_row }
  falling = cheapest_cycle(down, height + 1, width + 1, price_of) else return rising
  if falling.price < rising.price { falling } else { rising }
}

// What a step costs in a cover for the table alone. Hiding a public count is the last resort. A
// count that can't fall by the whole `shortfall` is a tight spot, since it calls for a second
// cycle.
fn cover_price(
  tab: CrossTab,
  exposures: [Exposure],
  marks: [List<Mark>],
  guess: [List<Int>],
  shortfall: Int,
  step: Step,
) -> Price? {
  (count, is_rising) = (guess[step.row][step.column], rises(tab, step))
  if not can_move(count, is_rising, 1) { return none }
  is_shown = marks[step.row][step.column] is :shown
  Price {
    ..hiding_price(tab, marks, step),
    last_resorts: Int(is_shown and is_public(tab, exposures, step)),
    tight_spots: Int(not can_move(count, is_rising, shortfall)),
  }
}

// Moves up to `wanted` students around a cycle, without emptying a count.
fn move_around(tab: CrossTab, edit guess: List<List<Int>>, steps: [Step], wanted: Int) {
  var amount = wanted
  for step in steps {
    if not rises(tab, step) { amount = min(amount, guess[step.row][step.column] - 1) }
  }

  for step in steps {
    guess[step.row][step.column] += if rises(tab, step) { amount } else { -amount }
    if guess[step.row][step.column] <= 0 { panic("a cycle comes to each count once") }
  }
}

// Hides enough that, for all that the table alone says, this count may hold another number than it
// does, and 5 or more. `guess` starts as the true counts, becomes a table in which it does, and is
// then put back, since a copy for each count would be slow.
fn conceal(
  tab: CrossTab,
  exposures: [Exposure],
  edit marks: List<List<Mark>>,
  edit guess: List<List<Int>>,
  row: Size,
  column: Size,
) {
  var moved = List<Step>()
  while marks[row][column] is not :concealed {
    shortfall = max(smallest_group - guess[row][column], 1)
    may_fall = tab.counts[row][column] >= smallest_group
    cycle = cycle_through(tab, row, column, may_fall, step => {
      cover_price(tab, exposures, marks, guess, shortfall, step)
    }) else panic("a count can always rise along with its totals")

    move_around(tab, edit guess, cycle.steps, shortfall)
    moved.extend(cycle.steps)
    for step in cycle.steps {
      (count, guessed) = (tab.counts[step.row][step.column], guess[step.row][step.column])

      // A reader may know that a cell has to be empty, so its cycle is no cover for those that
      // were hidden for their own sake.
      is_for_empty = tab.counts[row][column] == 0
      if is_for_empty and count > 0 and marks[step.row][step.column] is :hidden { continue }
      if guessed != count and max(count, guessed) >= smallest_group {
        marks[step.row][step.column] = :concealed
      }
    }
  }

  for step in moved {
    guess[step.row][step.column] = tab.counts[step.row][step.column]
  }
}

fn conceal_all(tab: CrossTab, exposures: [Exposure], edit marks: List<List<Mark>>) {
  var guess = copy tab.counts
  for row in 0..tab.rows.size + 1 {
    for column in 0..tab.columns.size + 1 {
      if marks[row][column] is :hidden {
        conceal(tab, exposures, edit marks, edit guess, row, column)
      }
    }
  }
}

// What a step costs in a cover against a reader who knows the public and the empty counts. That
// reader may also notice that a 1 can't fall, so such a step is the last resort.
fn shield_price(tab: CrossTab, exposures: [Exposure], marks: [List<Mark>], step: Step) -> Price? {
  count = tab.counts[step.row][step.column]
  if count == 0 or is_public(tab, exposures, step) { return none }
  is_stuck = not can_move(count, rises(tab, step), 1)
  Price { ..hiding_price(tab, marks, step), last_resorts: Int(is_stuck) }
}

// Hides a cycle of counts that the reader doesn't know through each small or telling one. If a
// count has no such cycle, the reader could work it out even with everything hidden.
fn shield_all(tab: CrossTab, exposures: [Exposure], edit marks: List<List<Mark>>) {
  (height, width) = (tab.rows.size, tab.columns.size)
  var is_shielded = List.filled(height + 1, List.filled(width + 1, false))
  for row in 0..height + 1 {
    for column in 0..width + 1 {
      count = tab.counts[row][column]
      is_secret = is_small(count) or is_telling(tab, exposures, row, column)
      if not is_secret or is_shielded[row][column] { continue }
      cycle = cycle_through(tab, row, column, may_fall: count > 1, step => {
        shield_price(tab, exposures, marks, step)
      }) else continue

      for step in cycle.steps {
        if marks[step.row][step.column] is :shown { marks[step.row][step.column] = :hidden }

        // The others on a cycle of last resort may have better ones of their own.
        if cycle.price.last_resorts == 0 { is_shielded[step.row][step.column] = true }
      }
    }
  }
}

// `exposures` says what the releases tell of each of the table's counts.
pub fn protect(tab: CrossTab, exposures: [Exposure]) -> Sheet {
  require exposures.size == (tab.rows.size + 1) * (tab.columns.size + 1)

  (height, width) = (tab.rows.size, tab.columns.size)
  var marks = List.filled_by(height + 1, r => {
    List.filled_by<Mark>(width + 1, c => {
      if is_sensitive(tab, r, c) or is_telling(tab, exposures, r, c) { :hidden } else { :shown }
    })
  })

  // Most covers for the table alone serve against the releases too, so they're chosen first. What's
  // hidden after that needs its own.
  conceal_all(tab, exposures, edit marks)
  shield_all(tab, exposures, edit marks)
  conceal_all(tab, exposures, edit marks)

  cells = List.filled_by(height + 1, r => {
    List.filled_by(width + 1, c => if marks[r][c] is :shown {
      some(tab.counts[r][c])
    } else {
      none
    })
  })

  Sheet { rows: tab.rows, columns: tab.columns, cells }
}
