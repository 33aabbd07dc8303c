import random

// A group of the students from `first` to `last`.
fn group(first: Int, last: Int, is_shown: Bool) -> Group {
  students = Population(List.filled_by(last - first + 1, i => first + i))
  Group { cell: Cell { row: "Art", column: none }, is_shown, students }
}

fn shown(first: Int, last: Int) -> Group { group(first, last, is_shown: true) }

fn hidden(first: Int, last: Int) -> Group { group(first, last, is_shown: false) }

fn table_of(take groups: List<Group>) -> Frozen<List<Group>> { Frozen.of(groups) }

// What two tables of one count each differ by, which is the same whichever came first.
fn near_by(a: Group, b: Group) -> Int? {
  found = GroupIndex(table_of([a])).near_count_in(table_of([b]))
  expect found == GroupIndex(table_of([b])).near_count_in(table_of([a]))
  found?.differs_by
}

test "two shown counts give away a difference of 1 to 4, at either end" {
  expect near_by(shown(1, 50), shown(1, 49)) == 1
  expect near_by(shown(1, 50), shown(5, 50)) == 4
  expect near_by(shown(1, 50), shown(2, 52)) == 3
  expect near_by(shown(1, 50), shown(6, 50)) is none
  expect near_by(shown(1, 50), shown(1, 45)) is none
}

test "two equal counts leave nothing when they're subtracted" {
  expect near_by(shown(1, 50), shown(1, 50)) is none
  expect near_by(shown(1, 50), shown(2, 51)) is none
}

test "a hidden count is given away by a shown one of the same students" {
  expect near_by(hidden(1, 12), shown(1, 12)) == 0
  expect near_by(hidden(1, 12), shown(2, 13)) is none
  expect near_by(hidden(1, 2), shown(1, 5)) is none
  expect near_by(hidden(1, 12), hidden(1, 12)) is none
}

test "an empty cell gives nothing away" { expect near_by(hidden(1, 0), shown(1, 0)) is none }

fn exposure(own: Group, take released: List<Group>) -> Exposure {
  var exposures = [Exposure.unexposed]
  GroupIndex(table_of([own])).expose(edit exposures, table_of(released))
  exposures[0]
}

test "a count is telling if it would give something away when shown, even if it's hidden" {
  own = group(1, 50, is_shown: each(true, false))
  expect exposure(own, [shown(5, 50)]) is :telling
  expect exposure(own, [hidden(1, 50)]) is :telling
  expect exposure(own, [shown(6, 50), shown(2, 51), hidden(1, 49)]) is :unexposed
}

test "a count that a release shows is public and not telling, whichever came first" {
  other = each(shown(1, 49), hidden(1, 50))
  expect exposure(shown(1, 50), [shown(1, 50), other]) is :public
  expect exposure(hidden(1, 50), [other, shown(1, 50)]) is :public
}

test "an empty cell is neither public nor telling" {
  expect exposure(hidden(1, 0), [shown(1, 0), hidden(1, 0), shown(1, 5)]) is :unexposed
}

// The last test plays a reader who takes each count from each other one. A count is made of whole
// classes, which are the bits of `classes`, so two counts are never nearly the same.
data Count { classes: Int, is_shown: Bool }

const class_count = 4
const class_size = 5

fn table_of_classes(counts: [Count], numbers: [Int]) -> Frozen<List<Group>> {
  Frozen.of(List.filled_by(counts.size, at => {
    var members = List<Int>()
    for i, number in numbers {
      if (counts[at].classes >> (i / class_size)) & 1 == 1 { members.push(number) }
    }

    cell = Cell { row: "{at}", column: none }
    Group { cell, is_shown: counts[at].is_shown, students: Population(members) }
  }))
}

// Returns what's left of the larger count, if it has all of the other and neither is empty.
fn Count.left_beside(self, other: Count) -> Int? {
  both = @classes & other.classes
  if both == 0 or (both != @classes and both != other.classes) { return none }
  @classes ^ other.classes
}

fn Count.hides(self, classes: Int?) -> Bool {
  not @is_shown and @classes != 0 and classes == @classes
}

// Whether this count, when shown, gives a hidden one beside `other`. That's `other` itself, or one
// of `table`.
fn Count.gives_hidden(self, other: Count, table: [Count]) -> Bool {
  other.hides(@classes) or (other.is_shown and table.any(it => it.hides(@left_beside(other))))
}

fn check_subtractions(own: [Count], release: [Count], numbers: [Int]) {
  (index, released) =
    (GroupIndex(table_of_classes(own, numbers)), table_of_classes(release, numbers))
  var exposures = List.filled(own.size, Exposure.unexposed), allowed = List<NearCount>()
  index.expose(edit exposures, released)
  for at, count in own {
    is_public = count.classes != 0 and release.has(Count { ..count, is_shown: true })
    expect (exposures[at] is :public) == is_public
    expect (exposures[at] is :telling)
      == (not is_public and release.any(it => count.gives_hidden(it, release)))

    for other in release {
      is_pair = if count.is_shown {
        count.gives_hidden(other, release + own)
      } else {
        other.is_shown and count.hides(other.classes)
      }

      differs_by = class_size * u64(count.classes ^ other.classes).count_ones()
      if is_pair {
        allowed.push(NearCount { cell: index.groups[at].cell, differs_by })
      }
    }
  }

  found = index.near_count_in(released)
  expect if found is some(it) { allowed.has(it) } else { allowed.is_empty() }
}

test "every hidden count that one subtraction gives is found, however students are numbered" (
  seed: u64,
) {
  var rng = random.new(seed), numbers = List.filled_by(class_count * class_size, n => n - 7)
  for round in 0..40 {
    // The first rounds keep each class's numbers together.
    if round >= 10 { rng.shuffle(edit numbers) }
    tables = List.filled_by(2, _ => List.filled_by(1 + rng.below(5), _ => {
      Count { classes: rng.below(1 << class_count), is_shown: rng.below(3) > 0 }
    }))

    check_subtractions(tables[0], tables[1], numbers)
  }
}
