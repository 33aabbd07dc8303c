// What a reader can learn from a table whose hidden cells are none. These terms are for claims, and
// say nothing of how the cells were chosen.
import ./cross_tab { adds_up, is_grid }
import ./exposure { Exposure, exposure_in }

// A reader's guess at all of a table's counts, with its totals.
pub spec data Guess { counts: List<List<Int>> }

// Whether a reader is unable to rule this guess out. It adds up and has every count that's shown.
// The reader also knows not to guess 0 for a cell that has students in it.
pub spec fn is_possible(
  guess: Guess,
  cells: [[Int?]],
  truth: [[Int]],
  height: Int,
  width: Int,
) -> Bool {
  adds_up(guess.counts, height, width)
    and is_grid(cells, height + 1, width + 1)
    and is_grid(truth, height + 1, width + 1)
    and every r in 0..=height {
      every c in 0..=width {
        match cells[r][c] {
          some(shown) => guess.counts[r][c] == shown
          none => guess.counts[r][c] > 0 or truth[r][c] == 0
        }
      }
    }
}

// For all that a reader knows, this cell may hold another count than it does, and may hold 5 or
// more.
pub spec fn is_concealed(
  cells: [[Int?]],
  truth: [[Int]],
  height: Int,
  width: Int,
  r: Int,
  c: Int,
) -> Bool {
  opaque
  0 <= r <= height
    and 0 <= c <= width
    and (any guess: Guess {
      is_possible(guess, cells, truth, height, width) and guess.counts[r][c] != truth[r][c]
    })
    and (any guess: Guess {
      is_possible(guess, cells, truth, height, width) and guess.counts[r][c] >= 5
    })
}

// No hidden cell can be worked out, or even shown to be small.
pub spec fn conceals(cells: [[Int?]], truth: [[Int]], height: Int, width: Int) -> Bool {
  opaque
  is_grid(cells, height + 1, width + 1) and every r in 0..=height {
    every c in 0..=width {
      if cells[r][c] is none { is_concealed(cells, truth, height, width, r, c) }
    }
  }
}

// The rest is about a reader who also has the earlier releases, and knows which cells are empty.
pub spec data Reader { truth: List<List<Int>>, exposures: List<Exposure>, height: Int, width: Int }

pub spec fn Reader.count(self, r: Int, c: Int) -> Int { (@truth.get(r) else []).get(c) else 0 }

pub spec fn Reader.knows_already(self, r: Int, c: Int) -> Bool {
  @count(r, c) == 0 or exposure_in(@exposures, @width, r, c) is :public
}

// With no `cells`, everything is hidden.
pub spec fn Reader.knows(self, cells: [[Int?]], r: Int, c: Int) -> Bool {
  @knows_already(r, c)
    or (0 <= r < cells.size and 0 <= c < cells[r].size and cells[r][c] is not none)
}

pub spec fn Reader.must_not_learn(self, r: Int, c: Int) -> Bool {
  1 <= @count(r, c) <= 4 or exposure_in(@exposures, @width, r, c) is :telling
}

// Each row's and column's cells, less its total, come to 0. This is how many times a reader adds
// each of those sums, where a negative number subtracts it.
pub spec data Working { rows: List<Int>, columns: List<Int> }

// How many times the count in row `r` and column `c` is left in the result.
pub spec fn Working.leaves(self, height: Int, width: Int, r: Int, c: Int) -> Int {
  (by_row, by_column) = (@rows.get(r) else 0, @columns.get(c) else 0)
  (if c == width { -by_row } else { by_row }) + (if r == height { -by_column } else { by_column })
}

// Whether the working leaves this count, and no other that the reader doesn't know.
pub spec fn Reader.isolates(
  self,
  working: Working,
  cells: [[Int?]],
  row: Int,
  column: Int,
) -> Bool {
  working.leaves(@height, @width, row, column) != 0 and every r in 0..=@height {
    every c in 0..=@width {
      (r == row and c == column)
        or @knows(cells, r, c)
        or working.leaves(@height, @width, r, c) == 0
    }
  }
}

pub spec fn Reader.can_work_out(self, cells: [[Int?]], r: Int, c: Int) -> Bool {
  opaque
  @knows(cells, r, c) or any working: Working { @isolates(working, cells, r, c) }
}

// Each small or telling count is hidden, and the reader can't work it out, unless they could even
// with everything hidden.
pub spec fn Reader.is_stopped_by(self, cells: [[Int?]]) -> Bool {
  opaque
  is_grid(cells, @height + 1, @width + 1) and every r in 0..=@height {
    every c in 0..=@width {
      if @must_not_learn(r, c) {
        cells[r][c] is none and (not @can_work_out(cells, r, c) or @can_work_out([], r, c))
      }
    }
  }
}
