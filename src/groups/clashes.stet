// Compares one count with another.
part of groups

// Two counts clash if a reader who has both learns a small one by subtracting, or is shown a hidden
// one.
pub spec fn clash(a: Group, b: Group) -> Bool {
  opaque
  (any number: Int { a.has(number) and b.has(number) })
    and if a.is_shown and b.is_shown {
      a.students.size() != b.students.size() and difference(a.students, b.students) < 5
    } else {
      (a.is_shown or b.is_shown) and difference(a.students, b.students) == 0
    }
}

// Returns how many students `own` and `other` differ by, if they clash. They have one in common.
// `is_shown` stands in for `own`'s, so that a hidden count can be tried as a shown one.
fn clash_difference(own: Group, is_shown: Bool, other: Group) -> Int? {
  proved require any number: Int { own.has(number) and other.has(number) }
  claim (result is not none) == clash(Group { ..own, is_shown }, other)
  claim if result is some(count) { count == difference(own.students, other.students) }

  (a, b) = (own.students, other.students)
  prove if difference(a, b) == 0 { a == b } by { population.no_difference_means_equal(a, b) }

  if is_shown and other.is_shown {
    // Sizes come first, since it takes a pass over two groups to find that they're the same.
    if a.size() == b.size() { none } else { small_difference(a, b) }
  } else if (is_shown or other.is_shown) and a == b {
    0
  } else {
    none
  }
}
