// Finds leftovers. A hidden count is the leftover of two shown ones if one of those has all the
// other's students, and it has just the rest. One subtraction then gives it away.
part of groups

// Whether `hidden` is the leftover of `shown` and a count of these students.
pub spec fn is_leftover(students: Population, shown: Group, hidden: Group) -> Bool {
  shown.is_shown
    and not hidden.is_shown
    and (splits_into(students, shown.students, hidden.students)
      or splits_into(shown.students, students, hidden.students))
}

// Whether a count of these students, and one that `table` shows, have a leftover in `table`.
pub spec fn has_leftover_in(students: Population, table: [Group]) -> Bool {
  opaque
  any shown in table {
    any hidden in table { is_leftover(students, shown, hidden) }
  }
}

// Works `is_leftover` out, in one pass over the students.
fn scan_for_leftover(students: Population, shown: Group, hidden: Group) -> Bool {
  claim result == is_leftover(students, shown, hidden)

  shown.is_shown
    and not hidden.is_shown
    and (is_split(students, shown.students, hidden.students)
      or is_split(shown.students, students, hidden.students))
}

// The positions of a table's groups, each under the number of a student.
type ByStudent = Map<Int, List<Size>>

fn listed_under(listing: ByStudent, student: Int?) -> [Size] {
  listing.get(student else return []) else []
}

spec fn is_listed(listing: ByStudent, student: Int?, at: Size) -> Bool {
  student is none or listed_under(listing, student).has(at)
}

// One table's groups, ready to be subtracted from those of others. If a group splits into two, it
// starts with the same student as one of them, and the other starts where those first differ. So
// no other three need to be looked at.
//
// Each group is listed under its first student. A shown one is also listed under the start of its
// remainder, which is what's left once a hidden one with the same first student is taken from it.
type LeftoverIndex { groups: Frozen<List<Group>>, by_start: ByStudent, hides_any: Bool }
  claim @hides_any == any it in @groups.value { not it.is_shown }
  claim every _, positions in @by_start {
    every at in positions { at < @groups.size }
  }
  claim every at, group in @groups.value { is_listed(@by_start, group.students.first(), at) }
  claim every at, shown in @groups.value {
    every hidden in @groups.value { is_listed(@by_start, remainder_start(shown, hidden), at) }
  }

fn remainder_start(shown: Group, hidden: Group) -> Int? {
  if not shown.is_shown or hidden.is_shown { return none }
  start = try hidden.students.first()
  if shown.students.first() == start {
    first_of_remainder(shown.students, hidden.students)
  } else {
    none
  }
}

fn LeftoverIndex.new(take groups: Frozen<List<Group>>) -> LeftoverIndex {
  claim result.groups == old groups

  var by_start = Map<Int, List<Size>>()
  by_start.reserve(groups.size)
  for at, group in groups.value {
    invariant every i in 0..at { is_listed(by_start, groups[i].students.first(), i) }

    by_start.get_or_insert(group.students.first() else continue, []).push(at)
  }

  remainders = remainders_among(groups.value, by_start)
  for done, (start, at) in remainders {
    invariant every i, group in groups.value { is_listed(by_start, group.students.first(), i) }
    invariant every it in remainders[..done] { is_listed(by_start, it.0, it.1) }

    by_start.get_or_insert(start, []).push_unique(at)
  }

  LeftoverIndex { hides_any: groups.any(it => not it.is_shown), groups, by_start }
}

// Returns the first student of each remainder, with the position of the shown group that it's of.
fn remainders_among(groups: [Group], by_first: ByStudent) -> List<(Int, Size)> {
  proved require every _, positions in by_first {
    every at in positions { at < groups.size }
  }

  proved require every at, group in groups { is_listed(by_first, group.students.first(), at) }
  claim every it in result { it.1 < groups.size }
  claim every at, shown in groups {
    every hidden in groups {
      if remainder_start(shown, hidden) is some(start) { result.has((start, at)) }
    }
  }

  var remainders = List<(Int, Size)>()
  for done, hidden in groups {
    invariant every at, shown in groups {
      every it in groups[..done] {
        if remainder_start(shown, it) is some(start) { remainders.has((start, at)) }
      }
    }

    if hidden.is_shown { continue }
    positions = listed_under(by_first, hidden.students.first())
    spec earlier = remainders
    for i, at in positions {
      invariant every it in earlier { remainders.has(it) }
      invariant every it in positions[..i] {
        if remainder_start(groups[it], hidden) is some(start) { remainders.has((start, it)) }
      }

      if remainder_start(groups[at], hidden) is some(start) { remainders.push((start, at)) }
    }
  }

  remainders
}

// Whether a search from these students comes to the group at `first`, and then the one at `second`.
spec fn LeftoverIndex.leads_to(self, students: Population, first: Size, second: Size) -> Bool {
  first < @groups.size
    and listed_under(@by_start, students.first()).has(first)
    and listed_under(@by_start, first_of_remainder(students, @groups[first].students)).has(second)
}

proof fn three_are_listed(table: LeftoverIndex, students: Population, y: Size, h: Size) {
  require y < table.groups.size, h < table.groups.size
  require is_leftover(students, table.groups[y], table.groups[h])
  claim table.leads_to(students, y, h) or table.leads_to(students, h, y)

  (shown, hidden) = (table.groups[y].students, table.groups[h].students)
  if splits_into(students, shown, hidden) {
    population.split_keeps_first(students, shown, hidden)
  } else {
    population.split_keeps_first(shown, students, hidden)
  }
}

proof fn start_is_listed(table: LeftoverIndex, students: Population) {
  require has_leftover_in(students, table.groups.value)
  claim students.first() is some(start) and table.by_start.has(start)

  prove every y, shown in table.groups.value {
    every h, hidden in table.groups.value {
      if is_leftover(students, shown, hidden) {
        students.first() is some(start) and table.by_start.has(start)
      }
    }
  } by {
    three_are_listed(table, students, y, h)
  }
}

// If a count of these students has a leftover in this table, returns the position of the shown
// count that it takes.
fn LeftoverIndex.partner_of(self, students: Population) -> Size? {
  claim (result is not none) == has_leftover_in(students, @groups.value)
  claim if result is some(at) {
    at < @groups.size and any hidden in @groups.value { is_leftover(students, @groups[at], hidden) }
  }

  prove every y, shown in @groups.value {
    every h, hidden in @groups.value {
      if is_leftover(students, shown, hidden) {
        @leads_to(students, y, h) or @leads_to(students, h, y)
      }
    }
  } by {
    three_are_listed(self, students, y, h)
  }

  firsts = listed_under(@by_start, students.first())
  for done, first in firsts {
    invariant every a in firsts[..done] {
      every b in 0..@groups.size {
        if @leads_to(students, a, b) {
          not is_leftover(students, @groups[a], @groups[b])
            and not is_leftover(students, @groups[b], @groups[a])
        }
      }
    }

    for second in listed_under(@by_start, first_of_remainder(students, @groups[first].students)) {
      if scan_for_leftover(students, @groups[first], @groups[second]) { return first }
      if scan_for_leftover(students, @groups[second], @groups[first]) { return second }
    }
  }

  none
}

// The positions of a count in one table and of a shown count in another.
data Pair { own: Size, other: Size }

// Returns each of this table's counts that, when shown, has a leftover in `release`.
fn LeftoverIndex.pairs_with_leftover_in(self, release: Frozen<List<Group>>) -> List<Pair> {
  claim every it in result {
    it.own < @groups.size
      and it.other < release.size
      and has_leftover_in(@groups[it.own].students, release.value)
      and any hidden in release.value {
        is_leftover(@groups[it.own].students, release[it.other], hidden)
      }
  }

  claim every at, own in @groups.value {
    if has_leftover_in(own.students, release.value) { result.any(it => it.own == at) }
  }

  if release.all(it => it.is_shown) { return [] }
  theirs = LeftoverIndex(release)
  var pairs = List<Pair>()
  prove every own in @groups.value {
    if has_leftover_in(own.students, release.value) {
      own.students.first() is some(start) and theirs.by_start.has(start)
    }
  } by {
    start_is_listed(theirs, own.students)
  }

  // This goes by the release's counts, so that a large table is no slower beside many small ones.
  for start, _ in theirs.by_start {
    invariant every at, own in @groups.value {
      if has_leftover_in(own.students, release.value)
          and own.students.first() is some(it)
          and not _rest.has(it) {
        pairs.any(pair => pair.own == at)
      }
    }

    positions = listed_under(@by_start, start)
    spec earlier = pairs
    for done, own in positions {
      invariant every it in earlier { pairs.has(it) }
      invariant every at in positions[..done] {
        if has_leftover_in(@groups[at].students, release.value) {
          pairs.any(pair => pair.own == at)
        }
      }

      if theirs.partner_of(@groups[own].students) is some(other) { pairs.push(Pair { own, other }) }
    }
  }

  pairs
}
