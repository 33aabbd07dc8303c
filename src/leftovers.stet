// Finds the hidden counts that are left over when one table's count is taken from another's.
part of groups

// Whether one of these students and the count `shown` has all of the other, and the count `hidden`
// is just the rest.
pub spec fn leaves(students: Population, shown: Group, hidden: Group) -> Bool {
  shown.is_shown
    and not hidden.is_shown
    and (splits_into(students, shown.students, hidden.students)
      or splits_into(shown.students, students, hidden.students))
}

// Whether a count of these students, and one that `table` shows, would give one that it hides.
pub spec fn leaves_hidden(students: Population, table: [Group]) -> Bool {
  opaque
  any shown in table {
    any hidden in table { leaves(students, shown, hidden) }
  }
}
