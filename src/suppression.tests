import graph
import random
import ./cross_tab { Placement, tally }

// Makes the table that has these counts inside its totals. An empty row or column drops out.
fn tab_of(counts: [List<Int>]) -> CrossTab {
  var students = List<Placement>()
  for r, line in counts {
    for c, count in line {
      students.grow_by(count, Placement { row: r.zero_pad(3), column: c.zero_pad(3) })
    }
  }

  tally(students) else panic("the table is too large")
}

// The released table, with an x for each hidden cell and a slash between rows.
fn Sheet.picture(self) -> Text {
  @cells.map(line => line.map(cell => cell.map(n => "{n}") else "x").join(" ")).join(" / ")
}

// With no release to be protected against, these examples come out the same either way.
fn shown(counts: [List<Int>]) -> Text {
  tab = tab_of(counts)
  exposures = List.filled((tab.rows.size + 1) * (tab.columns.size + 1), Exposure.unexposed)
  expect protect(tab, exposures).picture() == suppress(tab).picture()
  suppress(tab).picture()
}

test "a table with no small cell is shown whole, zeros included" {
  expect shown([[5, 0], [7, 20]]) == "5 0 5 / 7 20 27 / 12 20 32"
}

test "a small cell takes the cheapest rectangle with it" {
  expect shown([[4, 10, 50], [11, 12, 60], [70, 80, 90]])
    == "x x 50 64 / x x 60 83 / 70 80 90 240 / 85 102 200 387"
}

test "small cells cover each other where they can" {
  expect shown([[3, 9, 4], [9, 9, 9], [4, 9, 3]]) == "x 9 x 16 / 9 9 9 27 / x 9 x 16 / 16 27 16 59"
}

test "two ones don't cover each other, since their sum of 2 would give both away" {
  expect shown([[1, 1, 20], [30, 30, 40]]) == "x x x 22 / x x x 100 / 31 31 60 122"
}

test "a zero is no cover" {
  expect shown([[2, 0, 30], [9, 9, 40]]) == "x 0 x 32 / x 9 x 58 / 11 9 70 90"
}

test "a small row is hidden whole, with its zeros and its total" {
  expect shown([[0, 2], [10, 20], [30, 40]]) == "x x x / x x x / 30 40 70 / 40 62 102"
}

test "a small column is hidden whole too" {
  expect shown([[0, 10, 30], [2, 20, 40]]) == "x x 30 40 / x x 40 62 / x x 70 102"
}

test "with no other cover, a cell takes the totals with it" {
  expect shown([[1, 0], [0, 9]]) == "x x x / x x 9 / x x x"
  expect shown([[3]]) == "x x / x x"
}

test "a table of one column hides a second row" {
  expect shown([[3], [8], [50]]) == "x x / x x / 50 50 / 61 61"
}

// The rest plays a reader who tries to work out the hidden cells. It makes other tables by adding,
// removing or moving a few students, and keeps those that agree with all that was released.
fn with_totals(inside: [List<Int>]) -> List<List<Int>> {
  var whole = inside.map(line => line + [line.sum()])
  whole.push(List.filled_by(whole[0].size, c => whole.sum(line => line[c])))
  whole
}

// The reader is also told which hidden cells aren't empty.
fn agrees(other: [List<Int>], truth: [List<Int>], sheet: Sheet) -> Bool {
  every r, line in other {
    every c, count in line {
      match sheet.cells[r][c] {
        some(released) => count == released
        none => count >= min(truth[r][c], 1)
      }
    }
  }
}

fn possible_tables(tab: CrossTab, sheet: Sheet) -> List<List<List<Int>>> {
  (height, width) = (tab.rows.size, tab.columns.size)
  inside = tab.counts[..height].map(line => copy line[..width])
  var found = List<List<List<Int>>>()
  for first in 0..height * width {
    for second in first..height * width {
      (r1, c1, r2, c2) = (first / width, first % width, second / width, second % width)
      for amount in -5..=5 {
        // Students are added to one cell, moved between two, or swapped around four.
        for reach in [1, 2, 4] {
          var other = copy inside
          for (r, c, sign) in [(r1, c1, 1), (r2, c2, -1), (r1, c2, 0), (r2, c1, 0)][..reach] {
            other[r][c] += amount * (if reach < 4 { sign } else if sign == 0 { -1 } else { 1 })
          }

          whole = with_totals(other)
          if agrees(whole, tab.counts, sheet) { found.push(whole) }
        }
      }
    }
  }

  found
}

type Count = Int where 0 <= it <= 12
type Side = Int where 1 <= it <= 4

test "no hidden cell can be worked out, or even shown to be small" (
  drawn: [Count; 16],
  height: Side,
  width: Side,
) {
  tab = tab_of(List.filled_by(height, r => List.filled_by<Int>(width, c => drawn[4 * r + c])))
  if tab.rows.is_empty() { return }
  sheet = suppress(tab)
  possible = possible_tables(tab, sheet)
  expect possible.has(tab.counts)
  for r, line in tab.counts {
    for c, count in line {
      if sheet.cells[r][c] is none {
        expect possible.any(other => other[r][c] != count)
        expect possible.any(other => other[r][c] >= 5)
      }
    }
  }
}

// `exposed` is a picture of the table, in which p is public, t is telling and a dot is neither.
fn protected(counts: [List<Int>], exposed: Str) -> Text {
  exposures = exposed.bytes.filter_map<Exposure>(letter => match letter {
    'p' => :public
    't' => :telling
    '.' => :unexposed
    else => none
  })

  protect(tab_of(counts), exposures).picture()
}

test "with no small or telling count, a protected table hides nothing" {
  expect protected([[5, 0], [7, 20]], "p.p / p.. / p..") == "5 0 5 / 7 20 27 / 12 20 32"
}

test "a public count is passed over for a larger one, or for a total" {
  expect protected([[18], [30], [50]], "tt / pp / .. / ..") == "x x / 30 30 / x x / 98 98"
  expect protected([[18], [30], [50]], "tt / pp / pp / ..") == "x x / 30 30 / 50 50 / x x"
}

test "a cover goes around public counts, though no rectangle does" {
  expect protected([[9, 9, 9], [9, 9, 9], [9, 9, 9]], "t.pp / p..p / .p.p / pppp")
    == "x x 9 27 / 9 x x 27 / x 9 x 27 / 27 27 27 81"
}

test "a count that the releases give away regardless is hidden, with one public row" {
  expect protected([[18], [30], [50]], "tt / pp / pp / pp") == "x x / x x / 50 50 / 98 98"
}

test "several small counts together spare a public one" {
  expect protected([[2], [3], [3], [50]], ".. / .. / .. / pp / pp")
    == "x x / x x / x x / 50 50 / 58 58"
}

test "a public count is hidden if the table alone would show a count to be small" {
  expect protected([[2], [2], [50]], ".. / .. / pp / pp") == "x x / x x / x x / 54 54"
}

test "a count that can only fall is covered that way" {
  expect protected([[9, 9], [1, 9]], "t.p / ..p / pp.").starts_with("x x 18 / x x 10")
}

// The rest plays readers of protected tables. A count's place is its number, row by row, and
// `unknown` has the places of those that a reader lacks.
fn CrossTab.count(self, at: Int) -> Int {
  @counts[at / (@columns.size + 1)][at % (@columns.size + 1)]
}

fn rank_of(take equations: List<List<Int>>) -> Int {
  var rank = 0
  while equations.pop() is some(pivot) {
    at = pivot.find_where(it => it != 0) else continue
    rank += 1
    equations =
      equations.map(it => List.filled_by(it.size, i => it[i] * pivot[at] - pivot[i] * it[at]))
  }

  rank
}

// A count follows from the rows and columns if being told it adds nothing to their equations.
fn follows(tab: CrossTab, unknown: [Int], target: Int) -> Bool {
  (height, width) = (tab.rows.size, tab.columns.size)
  equations = List.filled_by(height + 1, r => unknown.map(at => {
    if at / (width + 1) != r { 0 } else if at % (width + 1) == width { -1 } else { 1 }
  }))
    + List.filled_by(width + 1, c => unknown.map(at => {
      if at % (width + 1) != c { 0 } else if at / (width + 1) == height { -1 } else { 1 }
    }))

  rank_of(equations + [unknown.map(at => Int(at == target))]) == rank_of(equations)
}

// How far a count could go up or down, if no other may be emptied. Students flow from a row through
// its cells to the columns, and back through the totals.
fn room(tab: CrossTab, unknown: [Int], target: Int, is_up: Bool) -> Int {
  (height, width) = (tab.rows.size, tab.columns.size)
  ends = List.filled_by((height + 1) * (width + 1), at => {
    (r, c) = (at / (width + 1), at % (width + 1))
    if (r == height) == (c == width) { (r, height + 1 + c) } else { (height + 1 + c, r) }
  })

  var edges = List<(Int, Int)>(), capacities = List<u32>()
  for at in unknown.filter(it => it != target) {
    edges.extend([ends[at], (ends[at].1, ends[at].0)])
    capacities.extend([999, u32(max(tab.count(at) - 1, 0))])
  }

  network = graph.Network.from_edges(height + width + 2, edges) else panic("it has those nodes")
  (from, to) = ends[target]
  if is_up { return network.max_flow(to, from, capacities).total }
  min(network.max_flow(from, to, capacities).total, max(tab.count(target) - 1, 0))
}

fn may_differ(tab: CrossTab, unknown: [Int], target: Int) -> Bool {
  room(tab, unknown, target, is_up: true) > 0 or room(tab, unknown, target, is_up: false) > 0
}

fn is_safe_alone(tab: CrossTab, hidden: [Int], target: Int) -> Bool {
  may_differ(tab, hidden, target) and tab.count(target) + room(tab, hidden, target, true) >= 5
}

fn check_protection(tab: CrossTab, exposures: [Exposure]) {
  (sheet, width) = (protect(tab, exposures), tab.columns.size + 1)
  places = List.filled_by(exposures.size, at => at)
  hidden = places.filter(at => sheet.cells[at / width][at % width] is none)
  secrets = places.filter(at => 1 <= tab.count(at) <= 4 or exposures[at] is :telling)
  needed = places.filter(at => secrets.has(at) or is_sensitive(tab, at / width, at % width))
  expect needed.all(at => hidden.has(at)) and hidden.is_empty() == secrets.is_empty()
  expect hidden.all(at => is_safe_alone(tab, hidden, at) and (tab.count(at) > 0 or needed.has(at)))

  // An empty cell is no cover for those.
  expect needed.all(at => is_safe_alone(tab, hidden.filter(it => tab.count(it) > 0), at))

  everything = places.filter(at => tab.count(at) > 0 and exposures[at] is not :public)
  unknown = everything.filter(at => hidden.has(at))
  for at in secrets {
    expect follows(tab, unknown, at) == follows(tab, everything, at)
    expect may_differ(tab, unknown, at) == may_differ(tab, everything, at)
  }

  expect hidden.any(at => exposures[at] is :public)
    == needed.any(at => not is_safe_alone(tab, everything, at))
}

// Ones and zeros are what make a cover hard to find, so they're drawn often.
const likely_counts = [0, 0, 1, 1, 1, 2, 3, 4, 5, 5, 6, 9, 20]

fn check_drawn_table(height: Int, width: Int, edit rng: random.Rng) {
  least = rng.below(9)
  tab = tab_of(List.filled_by(height, _ => List.filled_by(width, _ => {
    if rng.below(8) < least { 5 + rng.below(9) } else { likely_counts[rng.below(13)] }
  })))

  if tab.rows.is_empty() { return }
  (public_in_8, telling_in_8) = (rng.below(8), rng.below(5))
  check_protection(
    tab,
    List.filled_by<Exposure>((tab.rows.size + 1) * (tab.columns.size + 1), at => {
      if tab.count(at) >= 5 and rng.below(8) < public_in_8 { return :public }
      if tab.count(at) > 0 and rng.below(8) < telling_in_8 { :telling } else { :unexposed }
    }),
  )
}

test "a protected table stops each reader, and hides a public count only if it has to" (seed: u64) {
  var rng = random.new(seed)
  for _ in 0..40 {
    check_drawn_table(1 + rng.below(4), 1 + rng.below(4), edit rng)
  }
}

test "so does a long or a wide one" (seed: u64) {
  set_time_limit(120s)
  var rng = random.new(seed)
  (long, short) = (17 + rng.below(6), 1 + rng.below(2))
  if rng.below(2) == 0 {
    check_drawn_table(long, short, edit rng)
  } else {
    check_drawn_table(short, long, edit rng)
  }
}

// A line of ones can't cover itself, so these also take the same long search again and again.
test "so does one whose lines are nearly all alike" (seed: u64) {
  set_time_limit(120s)
  var rng = random.new(seed)
  lines = List.filled_by(3, _ => List.filled_by(2, _ => likely_counts[2 + rng.below(11)]))
  exposed = List.filled_by(3, _ => List.filled_by(3, _ => rng.below(3)))
  kinds = List.filled_by(20, _ => if rng.below(8) > 0 { 0 } else { 1 + rng.below(2) })
  tab = tab_of(kinds.map(it => lines[it]))
  check_protection(tab, List.filled_by<Exposure>(21 * 3, at => {
    choice = exposed[kinds.get(at / 3) else 2][at % 3]
    if choice == 0 {
      :telling
    } else if choice == 1 and tab.count(at) >= 5 {
      :public
    } else {
      :unexposed
    }
  }))
}

// The rows that hide anything, in a table of 500 rows that's like `usual` apart from these.
fn hidden_rows(usual: [Int], others: [(Int, List<Int>)]) -> List<Text> {
  var counts = List.filled(500, copy usual)
  for (row, line) in others { counts[row] = line }
  sheet = protect(tab_of(counts), List.filled(501 * (usual.size + 1), Exposure.unexposed))
  List.filled_by(501, r => r).filter(r => sheet.cells[r].has(none)).map(r => {
    "{r}: {sheet.cells[r].map(cell => cell.map(n => "{n}") else "x").join(" ")}"
  })
}

test "in a long table, a small cell takes the cheapest cover, however far away" {
  expect hidden_rows([30, 30, 30], [(7, [1, 21, 20]), (300, [1, 22, 20]), (431, [9, 9, 30])])
    == ["7: x x 20 42", "300: x x 20 43", "431: x x 30 48"]
}
