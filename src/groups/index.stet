// Finds which of a table's counts are worth comparing with a release's.
part of groups

// One table's groups, ready to be compared with those of many others. Two groups that are nearly
// the same share one of their lowest few numbers, so no other pair needs to be looked at.
pub type GroupIndex {
  pub readonly groups: Frozen<List<Group>>,
  by_number: Map<Int, List<Size>>,
  leftovers: LeftoverIndex,
}
  claim @leftovers.groups == @groups
  claim every at, group in @groups {
    every number in group.students.lowest() {
      @by_number.get(number) is some(positions) and positions.has(at)
    }
  }
  claim every number, positions in @by_number {
    every at in positions { at < @groups.size and @groups[at].has(number) }
  }

pub fn GroupIndex.new(take groups: Frozen<List<Group>>) -> GroupIndex {
  var by_number = Map<Int, List<Size>>()
  for at, group in groups.value {
    for number in group.students.lowest() { by_number.get_or_insert(number, []).push(at) }
  }

  GroupIndex { leftovers: LeftoverIndex(groups), groups, by_number }
}

spec fn are_near(a: Population, b: Population) -> Bool {
  (any number: Int { a.has(number) and b.has(number) }) and difference(a, b) < 5
}

// Returns the positions of this table's groups that may be nearly the same as `other`.
fn GroupIndex.candidates(self, other: Group) -> List<Size> {
  claim every at in result {
    at < @groups.size and any number: Int { @groups[at].has(number) and other.has(number) }
  }

  claim every at, own in @groups.value {
    if are_near(own.students, other.students) { result.has(at) }
  }

  lowest = other.students.lowest()
  prove every own in @groups.value {
    if are_near(own.students, other.students) {
      any number in lowest { own.students.lowest().has(number) }
    }
  } by {
    population.near_ones_share_a_lowest(own.students, other.students)
  }

  var found = List<Size>()
  for done, number in lowest {
    invariant every earlier in lowest[..done] {
      if @by_number.get(earlier) is some(positions) {
        every at in positions { found.has(at) }
      }
    }

    positions = @by_number.get(number) else continue
    spec earlier = found
    for i, at in positions {
      invariant (every it in earlier { found.has(it) })
        and every it in positions[..i] { found.has(it) }

      found.push_unique(at)
    }
  }

  found
}
