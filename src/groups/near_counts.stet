// Finds a count that makes a release near a table. A review names the first that's found, so the
// order here shows in replies: clashes, then the release's leftovers, and then the table's own.
part of groups

// One of a table's counts that makes a release near, and by how many students it differs from the
// release's count. The two clash, or have a leftover.
pub data NearCount { cell: Cell, differs_by: Int }

// Returns one of this table's counts that makes `release` near, if any does.
pub fn GroupIndex.near_count_in(self, release: Frozen<List<Group>>) -> NearCount? {
  claim (result is not none)
    == ((any own in @groups.value {
      any other in release.value { clash(own, other) }
    }) or have_leftover_between(@groups.value, release.value))

  claim if result is some(found) {
    names_leftover(found, @groups.value, release.value) or any own in @groups.value {
      own.cell == found.cell and any other in release.value {
        clash(own, other) and found.differs_by == difference(own.students, other.students)
      }
    }
  }

  for other in release.value {
    if @clash_with(other) is some(found) { return found }
  }

  @leftovers.near_count_in(release)
}

fn GroupIndex.clash_with(self, other: Group) -> NearCount? {
  claim if result is none {
    every own in @groups.value { not clash(own, other) }
  }

  claim if result is some(found) {
    any own in @groups.value {
      own.cell == found.cell
        and clash(own, other)
        and found.differs_by == difference(own.students, other.students)
    }
  }

  for at in @candidates(other) {
    own = @groups[at]
    if clash_difference(own, own.is_shown, other) is some(differs_by) {
      return NearCount { cell: own.cell, differs_by }
    }
  }

  none
}

// Whether the two tables each show a count, and the two counts have a leftover in either.
pub spec fn have_leftover_between(own: [Group], release: [Group]) -> Bool {
  (any it in own { it.is_shown and has_leftover_in(it.students, release) })
    or any it in release { it.is_shown and has_leftover_in(it.students, own) }
}

// Whether `found` has one such count of the first table, and its difference from the other.
spec fn names_leftover(found: NearCount, own: [Group], release: [Group]) -> Bool {
  any a in own {
    any b in release {
      a.is_shown
        and b.is_shown
        and found.cell == a.cell
        and found.differs_by == (a.students.size() - b.students.size()).abs()
        and ((any hidden in release { is_leftover(a.students, b, hidden) })
          or any hidden in own { is_leftover(b.students, a, hidden) })
    }
  }
}

fn near_count_of(own: Group, other: Group) -> NearCount {
  NearCount { cell: own.cell, differs_by: (own.students.size() - other.students.size()).abs() }
}

fn LeftoverIndex.near_count_in(self, release: Frozen<List<Group>>) -> NearCount? {
  claim (result is not none) == have_leftover_between(@groups.value, release.value)
  claim if result is some(found) { names_leftover(found, @groups.value, release.value) }

  for pair in @pairs_with_leftover_in(release) {
    own = @groups[pair.own]
    if own.is_shown { return near_count_of(own, release[pair.other]) }
  }

  if not @hides_any { return none }
  for other in release.value {
    if other.is_shown and @partner_of(other.students) is some(at) {
      return near_count_of(@groups[at], other)
    }
  }

  none
}
