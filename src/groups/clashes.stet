// Compares one count with another.
part of groups

// Two counts clash if a reader who has both learns a small one by subtracting, or is shown a hidden
// one.
pub spec fn clash(a: Group, b: Group) -> Bool {
  opaque
  (any number: Int { a.has(number) and b.has(number) })
    and if a.is_shown and b.is_shown {
      a.students.size() != b.students.size() and difference(a.students, b.students) < 5
    } else {
      (a.is_shown or b.is_shown) and difference(a.students, b.students) == 0
    }
}

// Returns how many students two groups with one in common differ by, if they clash.
fn clash_difference(a: Group, b: Group) -> Int? {
  proved require any number: Int { a.has(number) and b.has(number) }
  claim (result is not none) == clash(a, b)
  claim if result is some(count) { count == difference(a.students, b.students) }

  prove if difference(a.students, b.students) == 0 { a.students.size() == b.students.size() } by {
    population.no_difference_means_equal(a.students, b.students)
  }

  // Sizes come first, since it takes a pass over two groups to find that they're the same.
  is_same_size = a.students.size() == b.students.size()
  if a.is_shown and b.is_shown {
    if is_same_size { none } else { small_difference(a.students, b.students) }
  } else if (a.is_shown or b.is_shown) and is_same_size {
    if small_difference(a.students, b.students) == 0 { 0 } else { none }
  } else {
    none
  }
}
