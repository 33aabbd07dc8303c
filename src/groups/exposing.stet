// Works out which of a table's counts a release makes public, and which it makes telling.
part of groups

// Whether there are some of these students, and `other` is a shown count of exactly them.
pub spec fn publishes(other: Group, students: Population) -> Bool {
  opaque
  other.is_shown
    and (any number: Int { students.has(number) })
    and every number: Int { students.has(number) == other.has(number) }
}

// Whether a shown count of these students would clash with `other`.
pub spec fn would_clash(students: Population, other: Group) -> Bool {
  opaque
  clash(Group { ..other, is_shown: true, students }, other)
}

proof fn far_ones_expose_nothing(students: Population, other: Group) {
  require not are_near(students, other.students)
  claim not publishes(other, students) and not would_clash(students, other)
}

// Returns the exposure of `own`, once `other` has been released too. They have a student in common.
fn exposure_beside(own: Group, so_far: Exposure, other: Group) -> Exposure {
  proved require any number: Int { own.has(number) and other.has(number) }
  claim (result is :public) == (so_far is :public or publishes(other, own.students))
  claim (result is not :unexposed)
    == (so_far is not :unexposed
      or publishes(other, own.students)
      or would_clash(own.students, other))

  prove if difference(own.students, other.students) == 0 { own.students == other.students } by {
    population.no_difference_means_equal(own.students, other.students)
  }

  // Comparing takes a pass over both groups, so it's left out where it could change nothing.
  if so_far is :public { return :public }
  if other.is_shown and own.students == other.students { return :public }
  if so_far is :telling { return :telling }
  if clash_difference(own, is_shown: true, other) is none { :unexposed } else { :telling }
}

// Whether `later` is what the exposure of these students becomes, once `release` is out too.
pub spec fn is_updated(
  earlier: Exposure,
  later: Exposure,
  students: Population,
  release: [Group],
) -> Bool {
  is_public = any other in release { publishes(other, students) }
  tells =
    (any other in release { would_clash(students, other) }) or has_leftover_in(students, release)
  (later is :public) == (earlier is :public or is_public)
    and (later is not :unexposed) == (earlier is not :unexposed or is_public or tells)
}

// Adds what one more release tells to `exposures`, which has an item for each of these groups.
pub fn GroupIndex.expose(self, edit exposures: [Exposure], release: Frozen<List<Group>>) {
  require exposures.size == @groups.size
  claim every at, own in @groups.value {
    is_updated((old exposures)[at], exposures[at], own.population(), release.value)
  }

  for other in release.value { @expose_to_one(edit exposures, other) }
  for pair in @leftovers.pairs_with_leftover_in(release) {
    if exposures[pair.own] is :unexposed { exposures[pair.own] = :telling }
  }
}

fn GroupIndex.expose_to_one(self, edit exposures: [Exposure], other: Group) {
  require exposures.size == @groups.size
  claim every at, own in @groups.value {
    is_updated((old exposures)[at], exposures[at], own.students, [other])
  }

  prove every own in @groups.value {
    if not are_near(own.students, other.students) {
      not publishes(other, own.students) and not would_clash(own.students, other)
    }
  } by {
    far_ones_expose_nothing(own.students, other)
  }

  candidates = @candidates(other)
  for done, at in candidates {
    invariant every i, own in @groups.value {
      if candidates[..done].has(i) {
        is_updated((old exposures)[i], exposures[i], own.students, [other])
      } else {
        exposures[i] == (old exposures)[i]
      }
    }

    exposures[at] = exposure_beside(@groups[at], exposures[at], other)
  }
}
