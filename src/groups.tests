// A group of the students from `first` to `last`.
fn group(first: Int, last: Int, is_shown: Bool) -> Group {
  students = Population(List.filled_by(last - first + 1, i => first + i))
  Group { cell: Cell { row: "Art", column: none }, is_shown, students }
}

fn shown(first: Int, last: Int) -> Group { group(first, last, is_shown: true) }

fn hidden(first: Int, last: Int) -> Group { group(first, last, is_shown: false) }

// What two tables of one count each differ by, which is the same whichever came first.
fn giveaway(a: Group, b: Group) -> Int? {
  found = GroupIndex(Frozen.of<List<Group>>([a])).giveaway_with([b])
  expect found == GroupIndex(Frozen.of<List<Group>>([b])).giveaway_with([a])
  found?.differs_by
}

test "two shown counts give away a difference of 1 to 4, at either end" {
  expect giveaway(shown(1, 50), shown(1, 49)) == 1
  expect giveaway(shown(1, 50), shown(5, 50)) == 4
  expect giveaway(shown(1, 50), shown(2, 52)) == 3
  expect giveaway(shown(1, 50), shown(6, 50)) is none
  expect giveaway(shown(1, 50), shown(1, 45)) is none
}

test "two equal counts leave nothing when they're subtracted" {
  expect giveaway(shown(1, 50), shown(1, 50)) is none
  expect giveaway(shown(1, 50), shown(2, 51)) is none
}

test "a hidden count is given away by a shown one of the same students" {
  expect giveaway(hidden(1, 12), shown(1, 12)) == 0
  expect giveaway(hidden(1, 12), shown(2, 13)) is none
  expect giveaway(hidden(1, 2), shown(1, 5)) is none
  expect giveaway(hidden(1, 12), hidden(1, 12)) is none
}

test "an empty cell gives nothing away" { expect giveaway(hidden(1, 0), shown(1, 0)) is none }

fn exposure(own: Group, released: [Group]) -> Exposure {
  var exposures = [Exposure.unexposed]
  GroupIndex(Frozen.of<List<Group>>([own])).expose(edit exposures, released)
  exposures[0]
}

test "a count is telling if it would give something away when shown, even if it's hidden" {
  own = group(1, 50, is_shown: each(true, false))
  expect exposure(own, [shown(5, 50)]) is :telling
  expect exposure(own, [hidden(1, 50)]) is :telling
  expect exposure(own, [shown(6, 50), shown(2, 51), hidden(1, 49)]) is :unexposed
}

test "a count that a release shows is public and not telling, whichever came first" {
  other = each(shown(1, 49), hidden(1, 50))
  expect exposure(shown(1, 50), [shown(1, 50), other]) is :public
  expect exposure(hidden(1, 50), [other, shown(1, 50)]) is :public
}

test "an empty cell is neither public nor telling" {
  expect exposure(hidden(1, 0), [shown(1, 0), hidden(1, 0), shown(1, 5)]) is :unexposed
}
