// Looks for a cycle among a few of a large table's lines first. To search all of them for each
// count would take time that grows with the square of the table's size.
//
// A count's short line is its row, or its column if that has fewer counts. Every cycle through the
// count takes one more step there, which is its turn. So a cycle that loses no more than the best
// turn can't be beaten, and is taken. So is one that loses no more than its precedent, which is
// what a search of the whole table found for a count with a like short line.
part of cycles

// How many lines are tried at first, from the start of each side and from its useful ones.
const narrowest = 4

// Each try that fails is followed by one that's this many times as broad. So the tries that fail
// take little time beside the last.
const widening = 4

// A cycle is wanted that takes the step `first`, or its reverse if that's allowed.
pub data Wanted { first: Step, may_reverse: Bool, rows: Size, columns: Size }
  where first.row < rows and first.column < columns

pub spec fn Wanted.is_met_by(self, cycle: Cycle, price_of: fn(Step) -> Price?) -> Bool {
  is_cycle(cycle.steps, @rows, @columns)
    and cycle.steps[cycle.steps.size - 1].is_at(@first.row, @first.column)
    and every it in cycle.steps {
      price_of(it) is not none
        or (it.is_at(@first.row, @first.column) and (@may_reverse or it == @first))
    }
}

fn Wanted.cheapest(self, price_of: fn(Step) -> Price?) -> Cycle? {
  claim if result is some(cycle) {
    @is_met_by(cycle, price_of)
  } else {
    is_cut_off(@first, @rows, @columns, price_of)
  }

  forward = cheapest_cycle(@first, @rows, @columns, price_of)
  if not @may_reverse or forward?.price == free { return forward }
  backward = cheapest_cycle(@first.reversed(), @rows, @columns, price_of) else return forward
  if forward is some(it) and it.price <= backward.price { it } else { backward }
}

// Whether these are some of a side's lines, and none comes twice.
spec fn are_lines(chosen: [Size], lines: Int) -> Bool {
  (every it in chosen { it < lines }) and every j in 0..chosen.size {
    every i in 0..j { chosen[i] != chosen[j] }
  }
}

// Returns the cheapest cycle that keeps to these rows and columns.
fn Wanted.cheapest_among(
  self,
  rows: [Size],
  columns: [Size],
  price_of: fn(Step) -> Price?,
) -> Cycle? {
  proved require are_lines(rows, @rows) and are_lines(columns, @columns)
  claim if result is some(cycle) { @is_met_by(cycle, price_of) }

  first = Step { ..@first, row: try rows.find(@first.row), column: try columns.find(@first.column) }
  smaller = Wanted { ..self, first, rows: rows.size, columns: columns.size }
  cycle = try smaller.cheapest(it => {
    price_of(Step { ..it, row: try rows.get(it.row), column: try columns.get(it.column) })
  })

  Cycle {
    ..cycle,
    steps: cycle.steps.map(it => Step { ..it, row: rows[it.row], column: columns[it.column] }),
  }
}

fn Wanted.firsts(self) -> List<Step> {
  if @may_reverse { [@first, @first.reversed()] } else { [@first] }
}

fn Wanted.is_row_short(self) -> Bool { @columns <= @rows }

fn Wanted.place_of(self, step: Step) -> Size {
  if @is_row_short() { step.column } else { step.row }
}

// The part of a Price by which a cycle from a shortlist is judged. A cycle's other steps may add
// last resorts or tight spots that its turn can't foretell, and few cycles would pass if those
// counted. So it only matters whether there's a last resort at all, and what gets hidden.
data Loss is Ordered { has_last_resort: Bool, totals: Int, cells: Int, students: Int }

fn Price.loss(self) -> Loss {
  Loss { has_last_resort: @last_resorts > 0, totals: @totals, cells: @cells, students: @students }
}

// Another step in the short line, which a cycle could take.
data Turn { step: Step, price: Price }

// Returns the turns, with the one that loses least first.
fn Wanted.turns(self, price_of: fn(Step) -> Price?) -> List<Turn> {
  var turns = List<Turn>()
  for first in @firsts() {
    back = first.reversed()
    for at in 0..min(@rows, @columns) {
      if at == @place_of(first) { continue }
      step = if @is_row_short() { Step { ..back, column: at } } else { Step { ..back, row: at } }
      turns.push(Turn { step, price: price_of(step) else continue })
    }
  }

  turns.sort_by(it => it.price.loss())
  turns
}

// Two short lines are alike if they have the same turns in the same order, and their prices differ
// only in students. A turn here is its place, whether it leaves the row, and its price.
data Likeness { place: Size, leaves_row: Bool, may_reverse: Bool, turns: List<(Size, Bool, Price)> }

fn Wanted.likeness(self, turns: [Turn]) -> Likeness {
  Likeness {
    place: @place_of(@first),
    leaves_row: @first.leaves_row,
    may_reverse: @may_reverse,
    turns: turns.map(
      it => (@place_of(it.step), it.step.leaves_row, Price { ..it.price, students: 0 })
    ),
  }
}

// Which of its turns a cycle took, and what the whole cycle lost.
data Precedent { turn: Size, loss: Loss }

// Whether the count's row or its column alone shows that every cycle needs a last resort.
fn Wanted.needs_last_resort(self, price_of: fn(Step) -> Price?) -> Bool {
  @firsts().all(first => {
    is_dead_end(first, @rows, @columns, step => {
      price = try price_of(step)
      if price.last_resorts == 0 { price } else { none }
    })
  })
}

// A table's rows or its columns. `useful` has those of the cycles that were hard to find, with the
// latest last.
type Side { size: Size, useful: List<Size> = [] }
  claim every it in @useful { it < @size }

// Returns the count's own line, the side's first `breadth` and its latest `breadth` useful ones.
// Every count tries those same lines, so what's hidden there for one is often free for the next.
fn Side.lines_to_try(self, own: Size, breadth: Size) -> List<Size> {
  proved require own < @size
  claim are_lines(result, @size)

  var chosen = List.filled_by<Size>(min(breadth, @size), at => at)
  chosen.extend(@useful.last_items(breadth))
  chosen.push(own)
  chosen.sort()
  chosen.dedup()
  chosen
}

fn Side.mark_useful(edit self, line: Size) {
  require line < @size

  @useful.push(line)
}

// What the earlier searches of one table have found.
pub type Shortlist { rows: Side, columns: Side, precedents: Map<Likeness, Precedent> = Map() }

pub fn Shortlist.new(rows: Size, columns: Size) -> Shortlist {
  Shortlist { rows: Side { size: rows }, columns: Side { size: columns } }
}

fn Shortlist.mark_useful(edit self, cycle: Cycle) {
  for step in cycle.steps.filter(it => it.leaves_row) {
    @rows.mark_useful(step.row)
    @columns.mark_useful(step.column)
  }
}

// Returns the most that a cycle may lose, to be taken without a search of the whole table. That's
// none if there's no turn, and so no cycle.
fn Shortlist.acceptable_loss(
  self,
  wanted: Wanted,
  turns: [Turn],
  price_of: fn(Step) -> Price?,
) -> Loss? {
  if @precedents.get(wanted.likeness(turns)) is some(precedent) {
    return Loss { ..precedent.loss, students: turns[precedent.turn].price.students }
  }

  best = try turns.first()
  Loss { ..best.price.loss(), has_last_resort: wanted.needs_last_resort(price_of) }
}

// Remembers a cycle that took a search of the whole table.
fn Shortlist.learn(edit self, wanted: Wanted, turns: [Turn], cycle: Cycle) {
  @mark_useful(cycle)
  turn = turns.find_where(it => cycle.steps.has(it.step)) else panic("a cycle takes a turn")

  // A cycle that hides counts in other lines is no guide, since those will be free the next time.
  if cycle.price.students == turns[turn].price.students {
    @precedents.put(wanted.likeness(turns), Precedent { turn, loss: cycle.price.loss() })
  }
}

// A try takes up to twice its breadth from each side. Once that's half of the longer side, a search
// of the whole table costs little more, and finds the cheapest cycle. So a table of up to 15 by 15,
// with its totals, always gets that search.
fn Wanted.is_worth_trying(self, breadth: Size) -> Bool { 4 * breadth < max(@rows, @columns) }

// Returns a cheap cycle, if there's any at all. It takes a last resort only if it has to, or if a
// count with a like short line had to.
pub fn Shortlist.find(edit self, wanted: Wanted, price_of: fn(Step) -> Price?) -> Cycle? {
  require wanted.rows == @rows.size, wanted.columns == @columns.size
  claim if result is some(cycle) {
    wanted.is_met_by(cycle, price_of)
  } else {
    is_cut_off(wanted.first, wanted.rows, wanted.columns, price_of)
  }

  turns = wanted.turns(price_of)
  acceptable = @acceptable_loss(wanted, turns, price_of)
  var breadth = narrowest
  while acceptable is some(most) and wanted.is_worth_trying(breadth) {
    rows = @rows.lines_to_try(wanted.first.row, breadth)
    columns = @columns.lines_to_try(wanted.first.column, breadth)
    if wanted.cheapest_among(rows, columns, price_of) is some(it) and it.price.loss() <= most {
      // The narrowest try already has this cycle's lines. Marking them would only push out of it
      // the useful ones that were hard to find.
      if breadth > narrowest { @mark_useful(it) }
      return it
    }

    breadth *= widening
  }

  cycle = try wanted.cheapest(price_of)
  @learn(wanted, turns, cycle)
  cycle
}
