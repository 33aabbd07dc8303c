// Compares a table with every release: which are near it, and what they tell of its counts.
part of state

// Whether `other` is a release, and isn't table `id`.
spec fn State.is_release(self, id: Text?, other: Text) -> Bool {
  id != some(other) and @tables.row(other) is some(it) and it.officer_signature is not none
}

// Whether `other` is a release that's near table `id`, whose population is `students`.
spec fn State.is_near_release(self, other: Text, id: Text, students: Population) -> Bool {
  other != id
    and @tables.row(other) is some(it)
    and it.officer_signature is not none
    and (difference(students, it.built.population) < 5 or @have_near_counts(id, other))
}

spec fn State.have_near_counts(self, id: Text, other: Text) -> Bool {
  @groups.row(id) is some(own)
    and @groups.row(other) is some(others)
    and ((any a in own.value {
      any b in others.value { clash(a, b) }
    }) or groups.have_leftover_between(own.value, others.value))
}

// Returns the releases, other than table `id`, that are too near its population, or that give
// something away together with it. They may be of any dataset and for any requester, since releases
// get passed around.
pub fn State.near_releases(self, id: Str, students: Population) -> List<NearRelease> {
  claim every other: Text {
    result.any(it => it.table == other) == @is_near_release(other, id, students)
  }

  claim every it in result {
    @tables.row(it.table) is some(release)
      and (it.cell is none) == (difference(students, release.built.population) < 5)
      and (if it.cell is none {
        it.differs_by == difference(students, release.built.population)
      })
  }

  own = GroupIndex(@stored_groups(id))
  var near = List<NearRelease>()
  for row in @tables.all() {
    invariant every it in near { @is_near_release(it.table, id, students) }

    (table, submission) = (row.key(), row.value())
    if table == id or submission.officer_signature is none { continue }
    if small_difference(students, submission.built.population) is some(differs_by) {
      near.push(NearRelease { table, differs_by })
    } else if own.near_count_in(@stored_groups(table)) is some(found) {
      near.push(NearRelease { table, differs_by: found.differs_by, cell: found.cell })
    }
  }

  near
}

spec fn State.release_publishes(self, other: Text, students: Population) -> Bool {
  @groups.row(other) is some(counts) and any it in counts.value { publishes(it, students) }
}

spec fn State.release_tells(self, other: Text, students: Population) -> Bool {
  @groups.row(other) is some(counts)
    and ((any it in counts.value { would_clash(students, it) })
      or has_leftover_in(students, counts.value))
}

spec fn State.exposure_of(self, id: Text?, students: Population) -> Exposure {
  opaque
  if any other: Text {
    @is_release(id, other) and @release_publishes(other, students)
  } {
    :public
  } else if any other: Text { @is_release(id, other) and @release_tells(other, students) } {
    :telling
  } else {
    :unexposed
  }
}

pub spec fn State.are_exposures(self, id: Text?, own: [Group], exposures: [Exposure]) -> Bool {
  exposures.size == own.size
    and every at, group in own { exposures[at] == @exposure_of(id, group.population()) }
}

// Returns what the releases, other than table `id`, tell of each of these groups. A draft has no
// id.
pub fn State.exposures(self, id: Text?, take own: Frozen<List<Group>>) -> List<Exposure> {
  claim @are_exposures(id, (old own).value, result)

  var exposures = List.filled(own.size, Exposure.unexposed)
  index = GroupIndex(own)
  for row in @tables.all() {
    invariant every at, group in index.groups.value {
      (exposures[at] is :public) == any other: Text {
        @is_release(id, other)
          and not _rest.rows_left().has(other)
          and @release_publishes(other, group.population())
      }
    }

    invariant every at, group in index.groups.value {
      (exposures[at] is not :unexposed) == any other: Text {
        @is_release(id, other)
          and not _rest.rows_left().has(other)
          and (@release_publishes(other, group.population())
            or @release_tells(other, group.population()))
      }
    }

    (table, submission) = (row.key(), row.value())
    if id == table or submission.officer_signature is none { continue }
    index.expose(edit exposures, @stored_groups(table))
  }

  exposures
}

pub fn State.giveaways(self, id: Str) -> List<Cell> {
  claim @groups.row(id) is some(own) and any exposures: List<Exposure> {
    @are_exposures(id, own.value, exposures)
      and result == giveaways_among(own.value, exposures, own.size)
  }

  own = @stored_groups(id)
  exposures = @exposures(id, copy own)
  groups.giveaways(own.value, exposures)
}

// Whether table `id` is protected, and a later release has given it a new giveaway.
pub fn State.is_outdated(self, id: Str, submission: Submission) -> Bool {
  // It shows a count that's now telling, or hides one that has become public.
  claim result
    == (submission.built.exposures is some(earlier)
      and @groups.row(id) is some(counts)
      and any at, group in counts.value {
        exposure = @exposure_of(id, group.population())
        if group.shows() {
          exposure is :telling
        } else {
          exposure is :public and earlier.get(at) != some(:public)
        }
      })

  on_submission = submission.built.exposures else return false
  own = @stored_groups(id)
  now = @exposures(id, copy own)
  groups.has_new_giveaway(own.value, on_submission, now)
}
