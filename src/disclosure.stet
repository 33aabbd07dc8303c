// What a reader can learn from a table whose hidden cells are none. These terms are for claims, and
// say nothing of how the cells were chosen.
import ./cross_tab { adds_up, is_grid }

// A reader's guess at all of a table's counts, with its totals.
pub spec data Guess { counts: List<List<Int>> }

// Whether a reader is unable to rule this guess out. It adds up and has every count that's shown.
// The reader also knows not to guess 0 for a cell that has students in it.
pub spec fn is_possible(
  guess: Guess,
  cells: [[Int?]],
  truth: [[Int]],
  height: Int,
  width: Int,
) -> Bool {
  adds_up(guess.counts, height, width)
    and is_grid(cells, height + 1, width + 1)
    and is_grid(truth, height + 1, width + 1)
    and every r in 0..=height {
      every c in 0..=width {
        match cells[r][c] {
          some(shown) => guess.counts[r][c] == shown
          none => guess.counts[r][c] > 0 or truth[r][c] == 0
        }
      }
    }
}

// For all that a reader knows, this cell may hold another count than it does, and may hold 5 or
// more.
pub spec fn is_concealed(
  cells: [[Int?]],
  truth: [[Int]],
  height: Int,
  width: Int,
  r: Int,
  c: Int,
) -> Bool {
  opaque
  0 <= r <= height
    and 0 <= c <= width
    and (any guess: Guess {
      is_possible(guess, cells, truth, height, width) and guess.counts[r][c] != truth[r][c]
    })
    and (any guess: Guess {
      is_possible(guess, cells, truth, height, width) and guess.counts[r][c] >= 5
    })
}

// No hidden cell can be worked out, or even shown to be small.
pub spec fn conceals(cells: [[Int?]], truth: [[Int]], height: Int, width: Int) -> Bool {
  opaque
  is_grid(cells, height + 1, width + 1) and every r in 0..=height {
    every c in 0..=width {
      if cells[r][c] is none { is_concealed(cells, truth, height, width, r, c) }
    }
  }
}
