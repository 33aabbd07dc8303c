import random

const corner = Step { row: 0, column: 0, leaves_row: true }

// Each count costs this many students. A zero can't be stepped on, and a six is free.
fn price_in(counts: [List<Int>], step: Step) -> Price? {
  students = counts[step.row][step.column]
  if students == 0 { none } else { Price { students: students % 6 } }
}

// The cheapest cycle through the top left count.
fn cycle_in(counts: [List<Int>], first: Step = corner) -> Cycle? {
  cheapest_cycle(first, counts.size, counts[0].size, step => price_in(counts, step))
}

fn places(counts: [List<Int>]) -> Text? {
  cycle_in(counts).map(cycle => cycle.steps.map(it => "{it.row}{it.column}").join(" "))
}

test "the cheapest cycle may be a rectangle, or longer" {
  expect places([[1, 5, 2], [2, 5, 2], [5, 5, 5]]) == "02 12 10 00"
  expect places([[1, 0, 1], [1, 1, 5], [0, 1, 1]]) == "02 22 21 11 10 00"
  expect places([[1, 1, 6], [1, 1, 1], [6, 1, 6]]) == "02 22 20 00"
}

test "a count isn't its own way back" { expect places([[1, 1], [1, 0]]) is none }

test "one dearer kind of loss outweighs any number of the next" {
  expect Price { last_resorts: 1 } > Price { tight_spots: 999 }
    and Price { tight_spots: 1 } > Price { totals: 999 }
    and Price { totals: 1 } > Price { cells: 999 }
    and Price { cells: 1 } > Price { students: 999 }
}

type Count = Int where 0 <= it <= 6

test "the price is the least of any set of counts that makes a cycle" (
  drawn: [Count; 12],
  leaves_row: Bool,
) {
  counts = List.filled_by(3, r => List.filled_by<Int>(4, c => drawn[4 * r + c]))
  var least: Int? = none
  for set in 0..1 << 11 {
    others = List.filled_by(11, at => at + 1).filter(at => (set >> (at - 1)) & 1 == 1)
    chosen = others + [0]
    is_closed = every line in 0..4 {
      chosen.count(at => at / 4 == line) % 2 == 0 and chosen.count(at => at % 4 == line) % 2 == 0
    }

    price = others.sum(at => drawn[at] % 6)
    if is_closed and others.all(at => drawn[at] > 0) { least = min(least else price, price) }
  }

  found = cycle_in(counts, Step { ..corner, leaves_row })
  expect found?.price.students == least
  if found is some(cycle) {
    expect cycle.steps.sum(it => counts[it.row][it.column] % 6)
      == cycle.price.students + counts[0][0] % 6
  }
}

test "with no precedent, a shortlist finds as cheap a cycle as a search of the whole grid" (
  seed: u64,
  first: (Count, Bool),
  may_reverse: Bool,
) {
  var rng = random.new(seed)
  (rows, columns) = each((90, 7), (7, 90), (20, 20))
  counts = List.filled_by(rows, _ => List.filled_by(columns, _ => max(rng.below(12) - 5, 0)))
  step = Step { row: first.0, column: 6 - first.0, leaves_row: first.1 }
  wanted = Wanted { first: step, may_reverse, rows, columns }
  var shortlist = Shortlist(rows, columns)
  expect shortlist.find(wanted, it => price_in(counts, it))?.price
    == wanted.cheapest(it => price_in(counts, it))?.price
}
