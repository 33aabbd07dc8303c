// Finds the cheapest cycle through one of a table's counts.
//
// A cycle is a closed path that turns from a row into a column, or back, at each of its counts. The
// shortest is a rectangle. Students can be moved around one without changing any other count.
part shortlist

// What a step or a cycle costs. Each field matters more than all those after it.
pub data Price is Ordered {
  // Steps that can be taken, but that weaken the cover. They're worth any amount of hiding to
  // avoid.
  last_resorts: Int = 0,
  // Steps at a count that can't give up all the students that are wanted, so that a second cycle
  // will be needed too.
  tight_spots: Int = 0,
  // The totals and the cells that would have to be hidden, and the students in them.
  totals: Int = 0,
  cells: Int = 0,
  students: Int = 0,
}

pub const free = Price {}

fn Price.plus(self, other: Price) -> Price {
  Price {
    last_resorts: @last_resorts + other.last_resorts,
    tight_spots: @tight_spots + other.tight_spots,
    totals: @totals + other.totals,
    cells: @cells + other.cells,
    students: @students + other.students,
  }
}

// A turn at one count, from its row into its column or the other way.
pub data Step { row: Size, column: Size, leaves_row: Bool }

// Rows and columns are both lines. Rows have the even numbers, and columns the odd ones.
pub fn Step.from(self) -> Int {
  if @leaves_row { 2 * @row } else { 2 * @column + 1 }
}

pub fn Step.to(self) -> Int {
  if @leaves_row { 2 * @column + 1 } else { 2 * @row }
}

fn Step.reversed(self) -> Step { Step { ..self, leaves_row: not @leaves_row } }

pub fn Step.is_at(self, row: Int, column: Int) -> Bool { @row == row and @column == column }

pub spec fn Step.is_within(self, rows: Int, columns: Int) -> Bool {
  @row < rows and @column < columns
}

fn step_from(line: Size, across: Size) -> Step {
  if line % 2 == 0 {
    Step { row: line / 2, column: across, leaves_row: true }
  } else {
    Step { row: across, column: line / 2, leaves_row: false }
  }
}

// The cheapest way to a line that has been found so far, and its last step.
data Way { price: Price, last: Step }

// `steps` goes backward around the cycle, and ends with the one that it was sought for.
pub data Cycle { steps: List<Step>, price: Price }

// Each step starts where the one after it ends, and no count comes twice.
pub spec fn is_path(steps: [Step], rows: Int, columns: Int) -> Bool {
  steps.size > 0
    and (every it in steps { it.is_within(rows, columns) })
    and (every i in 1..steps.size { steps[i - 1].from() == steps[i].to() })
    and every j in 0..steps.size {
      every i in 0..j { not steps[i].is_at(steps[j].row, steps[j].column) }
    }
}

pub spec fn is_cycle(steps: [Step], rows: Int, columns: Int) -> Bool {
  is_path(steps, rows, columns) and steps[steps.size - 1].from() == steps[0].to()
}

// The lines that a search has reached.
pub spec data Reach { lines: List<Bool> }

pub spec fn Reach.has(self, line: Int) -> Bool { @lines.get(line) == some(true) }

// Whether only `first` leads out of these lines.
pub spec fn Reach.is_closed(
  self,
  first: Step,
  rows: Int,
  columns: Int,
  price_of: fn(Step) -> Price?,
) -> Bool {
  @has(first.to()) and not @has(first.from()) and every step: Step {
    if step.is_within(rows, columns)
        and not step.is_at(first.row, first.column)
        and price_of(step) is not none
        and @has(step.from()) {
      @has(step.to())
    }
  }
}

// Whether the lines fall into two sets, and only `first` leads from one to the other.
pub spec fn is_cut_off(first: Step, rows: Int, columns: Int, price_of: fn(Step) -> Price?) -> Bool {
  any reach: Reach { reach.is_closed(first, rows, columns, price_of) }
}

// Returns a rectangle through `first` that costs nothing. There often is one where much is hidden,
// and it's far quicker to find than by a search.
fn free_rectangle(first: Step, rows: Size, columns: Size, price_of: fn(Step) -> Price?) -> Cycle? {
  proved require first.is_within(rows, columns)
  claim if result is some(cycle) {
    is_cycle(cycle.steps, rows, columns)
      and cycle.steps[cycle.steps.size - 1] == first
      and every it in cycle.steps { it == first or price_of(it) is not none }
  }

  Step { row, column, leaves_row } = first
  for r in 0..rows {
    below = Step { row: r, column, leaves_row: not leaves_row }
    if r == row or price_of(below) != free { continue }
    for c in 0..columns {
      beside = Step { row, column: c, leaves_row: not leaves_row }
      opposite = Step { row: r, column: c, leaves_row }
      if c == column or price_of(beside) != free or price_of(opposite) != free { continue }
      (last, second) = if leaves_row { (beside, below) } else { (below, beside) }
      return Cycle { steps: [last, opposite, second, first], price: free }
    }
  }

  none
}

// Whether no other step can be taken in the row of `first`, or none in its column.
fn is_dead_end(first: Step, rows: Size, columns: Size, price_of: fn(Step) -> Price?) -> Bool {
  proved require first.is_within(rows, columns)
  claim if result { is_cut_off(first, rows, columns, price_of) }

  // Then either nothing leads on from its end, or nothing leads back to its start.
  spec lines = range_list(0, 2 * max(rows, columns))
  spec only_end = Reach { lines: lines.map(it => it == first.to()) }
  spec all_but_start = Reach { lines: lines.map(it => it != first.from()) }
  prove every line in 0..lines.size {
    only_end.has(line) == (line == first.to()) and all_but_start.has(line) == (line != first.from())
  }

  turned = first.reversed()
  if every column in 0..columns {
    column == first.column or price_of(Step { ..turned, column }) is none
  } {
    prove if first.leaves_row {
      all_but_start.is_closed(first, rows, columns, price_of)
    } else {
      only_end.is_closed(first, rows, columns, price_of)
    }

    return true
  }

  if every row in 0..rows { row == first.row or price_of(Step { ..turned, row }) is none } {
    prove if first.leaves_row {
      only_end.is_closed(first, rows, columns, price_of)
    } else {
      all_but_start.is_closed(first, rows, columns, price_of)
    }

    return true
  }

  false
}

// Returns the cheapest cycle that takes the step `first`, in a grid of this size. That step is
// free. `price_of` is none for a step that can't be taken. Two quick tests come first, and if
// neither settles it, the way that `ways_after` finds is followed back.
fn cheapest_cycle(first: Step, rows: Size, columns: Size, price_of: fn(Step) -> Price?) -> Cycle? {
  proved require first.is_within(rows, columns)
  claim if result is some(cycle) {
    is_cycle(cycle.steps, rows, columns)
      and cycle.steps[cycle.steps.size - 1] == first
      and every it in cycle.steps { it == first or price_of(it) is not none }
  }

  claim if result is none { is_cut_off(first, rows, columns, price_of) }

  if is_dead_end(first, rows, columns, price_of) { return none }
  if free_rectangle(first, rows, columns, price_of) is some(cycle) { return cycle }
  ways = ways_after(first, rows, columns, price_of)
  spec reach = Reach { lines: ways.map(it => it is not none) }
  prove every line in 0..ways.size { reach.has(line) == (ways[line] is not none) }
  closing = try ways[first.from()]
  var steps: List<Step> = [closing.last], step = closing.last
  while step != first {
    invariant is_path(steps, rows, columns) and steps[steps.size - 1] == step

    // So the path is a cycle once it has been followed back to `first`.
    invariant steps[0].to() == first.from()

    step = ways[step.from()]?.last else panic("a step starts from a line that was reached")
    if steps.any(it => it.is_at(step.row, step.column)) { panic("a cheapest way has no loop") }
    steps.push(step)
  }

  Cycle { steps, price: closing.price }
}

// Whether each line's way ends with a step into it that can be taken.
spec fn are_ways(
  ways: [Way?],
  first: Step,
  rows: Int,
  columns: Int,
  price_of: fn(Step) -> Price?,
) -> Bool {
  ways.size == 2 * max(rows, columns) and ways[first.to()] is not none and every line, way in ways {
    if way is some(it) {
      it.last.to() == line
        and it.last.is_within(rows, columns)
        and (it.last == first or price_of(it.last) is not none)
    }
  }
}

// Whether there's a way to the end of this step, unless it can't be taken.
spec fn is_tried(ways: [Way?], first: Step, step: Step, price_of: fn(Step) -> Price?) -> Bool {
  step.is_at(first.row, first.column)
    or price_of(step) is none
    or ways.get(step.to()) is some(some(_))
}

// Finds the cheapest way to each line from the end of `first`, until it has the one back to its
// start. This is Dijkstra's algorithm.
fn ways_after(first: Step, rows: Size, columns: Size, price_of: fn(Step) -> Price?) -> List<Way?> {
  proved require first.is_within(rows, columns)
  claim are_ways(result, first, rows, columns, price_of)
  claim result[first.from()] is not none or every step: Step {
    if step.is_within(rows, columns) and result[step.from()] is not none {
      is_tried(result, first, step, price_of)
    }
  }

  var ways = List.filled<Way?>(2 * max(rows, columns), none)
  var is_done = List.filled(ways.size, false), waiting = Heap<(Price, Size)>()
  ways[first.to()] = Way { price: free, last: first }
  waiting.push((free, first.to()), (a, b) => a < b)
  while not waiting.is_empty() {
    invariant are_ways(ways, first, rows, columns, price_of) and is_done.size == ways.size
    invariant every it in waiting.items() { it.1 < ways.size and ways[it.1] is not none }
    invariant every at, way in ways {
      way is none or is_done[at] or any it in waiting.items() { it.1 == at }
    }

    invariant every it: Step {
      if it.is_within(rows, columns) and is_done[it.from()] { is_tried(ways, first, it, price_of) }
    }

    (so_far, line) = waiting.pop((a, b) => a < b) else panic("it isn't empty")
    if ways[first.from()] is some(best) and best.price <= so_far { break }
    if is_done[line] { continue }
    for across in 0..(if line % 2 == 0 { columns } else { rows }) {
      invariant are_ways(ways, first, rows, columns, price_of)
      invariant every at, way in ways {
        way is none or is_done[at] or at == line or any it in waiting.items() { it.1 == at }
      }

      invariant every it: Step {
        if it.is_within(rows, columns)
            and (is_done[it.from()] or (it.from() == line and it.to() / 2 < across)) {
          is_tried(ways, first, it, price_of)
        }
      }

      step = step_from(line, across)
      if step.is_at(first.row, first.column) { continue }
      price = so_far.plus(price_of(step) else continue)
      if ways[step.to()] is some(best) and best.price <= price { continue }
      ways[step.to()] = Way { price, last: step }
      waiting.push((price, step.to()), (a, b) => a < b)
    }

    is_done[line] = true
  }

  ways
}
