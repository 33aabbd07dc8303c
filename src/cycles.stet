// Finds the cheapest cycle through one of a table's counts.
//
// A cycle is a closed path that turns from a row into a column, or back, at each of its counts. The
// shortest is a rectangle. Students can be moved around one without changing any other count.

// What a step or a cycle costs. Each field matters more than all those after it.
pub data Price is Ordered {
  last_resorts: Int = 0,
  tight_spots: Int = 0,
  totals: Int = 0,
  cells: Int = 0,
  students: Int = 0,
}

pub const free = Price {}

fn Price.plus(self, other: Price) -> Price {
  Price {
    last_resorts: @last_resorts + other.last_resorts,
    tight_spots: @tight_spots + other.tight_spots,
    totals: @totals + other.totals,
    cells: @cells + other.cells,
    students: @students + other.students,
  }
}

// A turn at one count, from its row into its column or the other way.
pub data Step { row: Size, column: Size, leaves_row: Bool }

// Rows and columns are both lines. Rows have the even numbers, and columns the odd ones.
fn Step.from(self) -> Int {
  if @leaves_row { 2 * @row } else { 2 * @column + 1 }
}

fn Step.to(self) -> Int {
  if @leaves_row { 2 * @column + 1 } else { 2 * @row }
}

fn step_from(line: Size, across: Size) -> Step {
  if line % 2 == 0 {
    Step { row: line / 2, column: across, leaves_row: true }
  } else {
    Step { row: across, column: line / 2, leaves_row: false }
  }
}

// The cheapest way to a line that has been found so far, and its last step.
data Way { price: Price, last: Step }

// `steps` goes backward around the cycle, and ends with the one that it was sought for.
pub data Cycle { steps: List<Step>, price: Price }

// Returns a rectangle through `first` that costs nothing. There often is one where much is hidden,
// and it's far quicker to find than by a search.
fn free_rectangle(first: Step, rows: Size, columns: Size, price_of: fn(Step) -> Price?) -> Cycle? {
  Step { row, column, leaves_row } = first
  for r in 0..rows {
    below = Step { row: r, column, leaves_row: not leaves_row }
    if r == row or price_of(below) != free { continue }
    for c in 0..columns {
      beside = Step { row, column: c, leaves_row: not leaves_row }
      opposite = Step { row: r, column: c, leaves_row }
      if c == column or price_of(beside) != free or price_of(opposite) != free { continue }
      (last, second) = if leaves_row { (beside, below) } else { (below, beside) }
      return Cycle { steps: [last, opposite, second, first], price: free }
    }
  }

  none
}

// Returns the cheapest cycle that takes the step `first`, in a grid of this size. That step is
// free. `price_of` is none for a step that can't be taken. This is Dijkstra's algorithm, over the
// lines.
pub fn cheapest_cycle(
  first: Step,
  rows: Size,
  columns: Size,
  price_of: fn(Step) -> Price?,
) -> Cycle? {
  if free_rectangle(first, rows, columns, price_of) is some(cycle) { return cycle }

  var ways = List.filled<Way?>(2 * max(rows, columns), none)
  var waiting = Heap<(Price, Size)>()
  ways[first.to()] = Way { price: free, last: first }
  waiting.push((free, first.to()), (a, b) => a < b)
  while waiting.pop((a, b) => a < b) is some((so_far, line)) {
    if ways[first.from()] is some(best) and best.price <= so_far { break }
    if ways[line] is some(best) and best.price < so_far { continue }
    for across in 0..(if line % 2 == 0 { columns } else { rows }) {
      step = step_from(line, across)
      if step.row == first.row and step.column == first.column { continue }
      price = so_far.plus(price_of(step) else continue)
      if ways[step.to()] is some(best) and best.price <= price { continue }
      ways[step.to()] = Way { price, last: step }
      waiting.push((price, step.to()), (a, b) => a < b)
    }
  }

  closing = try ways[first.from()]
  var steps: List<Step> = [closing.last], step = closing.last
  while step != first {
    step = ways[step.from()]?.last else panic("a step starts from a line that was reached")
    steps.push(step)
  }

  Cycle { steps, price: closing.price }
}
