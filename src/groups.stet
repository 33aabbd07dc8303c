// The students behind each of a table's counts, and whether two tables' counts give each other
// away.
part leftovers

import json { Json }
import server/store
import ./cross_tab { Placement, belongs }
import ./exposure { Exposure, is_giveaway }
import ./population {
  Population, difference, first_of_remainder, is_split, small_difference, smallest_difference,
  splits_into,
}
import ./suppression { Sheet }

// Where a count is in its table. A total has no label on the side that it adds up.
pub data Cell { row: Text?, column: Text? }
pub Cell is Json { writes_null = true }

// The students of one cell or total. They're private, since they'd tell a hidden count.
pub type Group { pub readonly cell: Cell, is_shown: Bool, students: Population }
pub Group is store.Row

pub spec fn Group.has(self, number: Int) -> Bool { @students.has(number) }

pub spec fn Group.population(self) -> Population { @students }

pub spec fn Group.shows(self) -> Bool { @is_shown }

// Whether this is the group of the count in row `r` and column `c`, as far as the sheet can tell.
pub spec fn Group.is_at(self, sheet: Sheet, r: Int, c: Int) -> Bool {
  0 <= r <= sheet.rows.size
    and 0 <= c <= sheet.columns.size
    and @cell.row == sheet.rows.get(r)
    and @cell.column == sheet.columns.get(c)
    and @is_shown == (sheet.cells[r][c] is not none)
}

spec fn Cell.holds(self, student: Placement) -> Bool {
  (@row is none or @row == student.row) and (@column is none or @column == student.column)
}

// Returns the numbers of the students in each cell and total that has any.
fn members_by_cell(students: [Placement], numbers: [Int]) -> Map<Cell, List<Int>> {
  require students.size == numbers.size
  claim every cell: Cell {
    every number: Int {
      (result.get(cell) is some(members) and members.has(number))
        == any at in 0..students.size { numbers[at] == number and cell.holds(students[at]) }
    }
  }

  var members = Map<Cell, List<Int>>()
  for at, student in students {
    (row, column) = (student.row, student.column)
    members.get_or_insert(Cell { row, column }, []).push(numbers[at])
    members.get_or_insert(Cell { row, column: none }, []).push(numbers[at])
    members.get_or_insert(Cell { row: none, column }, []).push(numbers[at])
    members.get_or_insert(Cell { row: none, column: none }, []).push(numbers[at])
  }

  members
}

// Returns a group for each of the sheet's counts, row by row. `numbers` has each student's number.
pub fn groups_in(sheet: Sheet, students: [Placement], numbers: [Int]) -> List<Group> {
  require students.size == numbers.size
  claim result.size == (sheet.rows.size + 1) * (sheet.columns.size + 1)
  claim every at, group in result {
    (r, c) = (at / (sheet.columns.size + 1), at % (sheet.columns.size + 1))
    group.is_at(sheet, r, c) and every number: Int {
      group.has(number) == any i in 0..students.size {
        numbers[i] == number
          and belongs(sheet.rows, r, students[i].row)
          and belongs(sheet.columns, c, students[i].column)
      }
    }
  }

  members = members_by_cell(students, numbers)
  width = sheet.columns.size + 1
  List.filled_by((sheet.rows.size + 1) * width, at => {
    (r, c) = (at / width, at % width)
    cell = Cell { row: sheet.rows.get(r), column: sheet.columns.get(c) }
    students_in_cell = Population(members.get(cell) else [])
    Group { cell, is_shown: sheet.cells[r][c] is not none, students: students_in_cell }
  })
}

// Returns the same groups, for a sheet that hides other counts of their table.
pub fn shown_as(groups: [Group], sheet: Sheet) -> List<Group> {
  claim result.size == groups.size and every at, group in result {
    (r, c) = (at / (sheet.columns.size + 1), at % (sheet.columns.size + 1))
    r <= sheet.rows.size
      and group == Group { ..groups[at], is_shown: sheet.cells[r][c] is not none }
  }

  width = sheet.columns.size + 1
  List.filled_by(groups.size, at => {
    Group { ..groups[at], is_shown: sheet.cells[at / width][at % width] is not none }
  })
}

// Two counts clash if a reader who has both learns a small one by subtracting, or is shown a hidden
// one.
pub spec fn clash(a: Group, b: Group) -> Bool {
  opaque
  (any number: Int { a.has(number) and b.has(number) })
    and if a.is_shown and b.is_shown {
      a.students.size() != b.students.size() and difference(a.students, b.students) < 5
    } else {
      (a.is_shown or b.is_shown) and difference(a.students, b.students) == 0
    }
}

// Returns how many students two groups with one in common differ by, if they clash.
fn clash_difference(a: Group, b: Group) -> Int? {
  proved require any number: Int { a.has(number) and b.has(number) }
  claim (result is not none) == clash(a, b)
  claim if result is some(count) { count == difference(a.students, b.students) }

  prove if difference(a.students, b.students) == 0 { a.students.size() == b.students.size() } by {
    population.no_difference_means_equal(a.students, b.students)
  }

  // Sizes come first, since it takes a pass over two groups to find that they're the same.
  is_same_size = a.students.size() == b.students.size()
  if a.is_shown and b.is_shown {
    if is_same_size { none } else { small_difference(a.students, b.students) }
  } else if (a.is_shown or b.is_shown) and is_same_size {
    if small_difference(a.students, b.students) == 0 { 0 } else { none }
  } else {
    none
  }
}

// One of a table's counts that makes a release near, and by how many students it differs from the
// release's count. The two clash, or have a leftover.
pub data NearCount { cell: Cell, differs_by: Int }

// One table's groups, ready to be compared with those of many others. Two groups that are nearly
// the same share one of their lowest few numbers, so no other pair needs to be looked at.
pub type GroupIndex {
  pub readonly groups: Frozen<List<Group>>,
  by_number: Map<Int, List<Size>>,
  leftovers: LeftoverIndex,
}
  claim @leftovers.groups == @groups
  claim every at, group in @groups {
    every number in group.students.lowest() {
      @by_number.get(number) is some(positions) and positions.has(at)
    }
  }
  claim every number, positions in @by_number {
    every at in positions { at < @groups.size and @groups[at].has(number) }
  }

pub fn GroupIndex.new(take groups: Frozen<List<Group>>) -> GroupIndex {
  var by_number = Map<Int, List<Size>>()
  for at, group in groups.value {
    for number in group.students.lowest() { by_number.get_or_insert(number, []).push(at) }
  }

  GroupIndex { leftovers: LeftoverIndex(groups), groups, by_number }
}

// Returns one of this table's counts that makes `release` near, if any does.
pub fn GroupIndex.near_count_in(self, release: Frozen<List<Group>>) -> NearCount? {
  claim (result is not none)
    == ((any own in @groups.value {
      any other in release.value { clash(own, other) }
    }) or have_leftover_between(@groups.value, release.value))

  claim if result is some(found) {
    names_leftover(found, @groups.value, release.value) or any own in @groups.value {
      own.cell == found.cell and any other in release.value {
        clash(own, other) and found.differs_by == difference(own.students, other.students)
      }
    }
  }

  for other in release.value {
    if @clash_with(other) is some(found) { return found }
  }

  @leftovers.near_count_in(release)
}

fn GroupIndex.clash_with(self, other: Group) -> NearCount? {
  claim if result is none {
    every own in @groups.value { not clash(own, other) }
  }

  claim if result is some(found) {
    any own in @groups.value {
      own.cell == found.cell
        and clash(own, other)
        and found.differs_by == difference(own.students, other.students)
    }
  }

  for at in @candidates(other) {
    if clash_difference(@groups[at], other) is some(differs_by) {
      return NearCount { cell: @groups[at].cell, differs_by }
    }
  }

  none
}

spec fn are_near(a: Population, b: Population) -> Bool {
  (any number: Int { a.has(number) and b.has(number) }) and difference(a, b) < 5
}

// Returns the positions of this table's groups that may be nearly the same as `other`.
fn GroupIndex.candidates(self, other: Group) -> List<Size> {
  claim every at in result {
    at < @groups.size and any number: Int { @groups[at].has(number) and other.has(number) }
  }

  claim every at, own in @groups.value {
    if are_near(own.students, other.students) { result.has(at) }
  }

  lowest = other.students.lowest()
  prove every own in @groups.value {
    if are_near(own.students, other.students) {
      any number in lowest { own.students.lowest().has(number) }
    }
  } by {
    population.near_ones_share_a_lowest(own.students, other.students)
  }

  var found = List<Size>()
  for done, number in lowest {
    invariant every earlier in lowest[..done] {
      if @by_number.get(earlier) is some(positions) {
        every at in positions { found.has(at) }
      }
    }

    positions = @by_number.get(number) else continue
    spec earlier = found
    for i, at in positions {
      invariant (every it in earlier { found.has(it) })
        and every it in positions[..i] { found.has(it) }

      found.push_unique(at)
    }
  }

  found
}

// Whether there are some of these students, and `other` is a shown count of exactly them.
pub spec fn publishes(other: Group, students: Population) -> Bool {
  opaque
  other.is_shown
    and (any number: Int { students.has(number) })
    and every number: Int { students.has(number) == other.has(number) }
}

// Whether a shown count of these students would clash with `other`.
pub spec fn would_clash(students: Population, other: Group) -> Bool {
  opaque
  clash(Group { ..other, is_shown: true, students }, other)
}

proof fn far_ones_expose_nothing(students: Population, other: Group) {
  require not are_near(students, other.students)
  claim not publishes(other, students) and not would_clash(students, other)
}

// Returns the exposure of `own`, once `other` has been released too. They have a student in common.
fn exposure_beside(own: Group, so_far: Exposure, other: Group) -> Exposure {
  proved require any number: Int { own.has(number) and other.has(number) }
  claim (result is :public) == (so_far is :public or publishes(other, own.students))
  claim (result is not :unexposed)
    == (so_far is not :unexposed
      or publishes(other, own.students)
      or would_clash(own.students, other))

  prove if difference(own.students, other.students) == 0 { own.students == other.students } by {
    population.no_difference_means_equal(own.students, other.students)
  }

  // Comparing takes a pass over both groups, so it's left out where it could change nothing.
  if so_far is :public { return :public }
  if other.is_shown and own.students == other.students { return :public }
  if so_far is :telling { return :telling }
  is_telling = if other.is_shown {
    own.students.size() != other.students.size()
      and small_difference(own.students, other.students) is not none
  } else {
    own.students == other.students
  }

  if is_telling { :telling } else { :unexposed }
}

// Whether `later` is what the exposure of these students becomes, once `release` is out too.
pub spec fn is_updated(
  earlier: Exposure,
  later: Exposure,
  students: Population,
  release: [Group],
) -> Bool {
  is_public = any other in release { publishes(other, students) }
  tells =
    (any other in release { would_clash(students, other) }) or has_leftover_in(students, release)
  (later is :public) == (earlier is :public or is_public)
    and (later is not :unexposed) == (earlier is not :unexposed or is_public or tells)
}

// Adds what one more release tells to `exposures`, which has an item for each of these groups.
pub fn GroupIndex.expose(self, edit exposures: [Exposure], release: Frozen<List<Group>>) {
  require exposures.size == @groups.size
  claim every at, own in @groups.value {
    is_updated((old exposures)[at], exposures[at], own.population(), release.value)
  }

  for other in release.value { @expose_to_one(edit exposures, other) }
  for pair in @leftovers.pairs_with_leftover_in(release) {
    if exposures[pair.own] is :unexposed { exposures[pair.own] = :telling }
  }
}

fn GroupIndex.expose_to_one(self, edit exposures: [Exposure], other: Group) {
  require exposures.size == @groups.size
  claim every at, own in @groups.value {
    is_updated((old exposures)[at], exposures[at], own.students, [other])
  }

  prove every own in @groups.value {
    if not are_near(own.students, other.students) {
      not publishes(other, own.students) and not would_clash(own.students, other)
    }
  } by {
    far_ones_expose_nothing(own.students, other)
  }

  candidates = @candidates(other)
  for done, at in candidates {
    invariant every i, own in @groups.value {
      if candidates[..done].has(i) {
        is_updated((old exposures)[i], exposures[i], own.students, [other])
      } else {
        exposures[i] == (old exposures)[i]
      }
    }

    exposures[at] = exposure_beside(@groups[at], exposures[at], other)
  }
}

// The giveaways among a table's first `size` counts, once each and in order.
pub spec fn giveaways_among(groups: [Group], exposures: [Exposure], size: Int) -> [Cell] {
  if size <= 0 or size > groups.size or size > exposures.size { return [] }
  (last, exposure) = (groups[size - 1], exposures[size - 1])
  is_listed = if last.is_shown { exposure is :telling } else { exposure is :public }
  giveaways_among(groups, exposures, size - 1) + if is_listed { [last.cell] } else { [] }
}

// Returns the shown counts that are telling and the hidden ones that are public, row by row.
pub fn giveaways(groups: [Group], exposures: [Exposure]) -> List<Cell> {
  require exposures.size == groups.size
  claim result == giveaways_among(groups, exposures, groups.size)

  var cells = List<Cell>()
  for at, group in groups {
    if is_giveaway(exposures[at], group.is_shown) { cells.push(group.cell) }
  }

  cells
}

// Whether a protected table has a giveaway that it didn't have on submission, when its only ones
// were public counts that had to be hidden.
pub fn has_new_giveaway(groups: [Group], on_submission: [Exposure], now: [Exposure]) -> Bool {
  require on_submission.size == groups.size, now.size == groups.size

  any at, group in groups {
    is_giveaway(now[at], group.is_shown) and (group.is_shown or on_submission[at] is not :public)
  }
}
