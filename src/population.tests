fn students(first: Int, last: Int) -> Population {
  Population(List.filled_by(last - first + 1, i => last - i))
}

test "populations are too near up to a difference of 4, whichever is larger" {
  expect small_difference(students(1, 50), students(1, 50)) == 0
  expect small_difference(students(1, 50), students(1, 46)) == 4
  expect small_difference(students(5, 50), students(1, 50)) == 4
  expect small_difference(students(1, 50), students(1, 45)) is none
}

test "students who leave and students who join both count" {
  expect small_difference(students(1, 50), students(3, 52)) == 4
  expect small_difference(students(1, 50), students(4, 52)) is none
}

test "populations of one size needn't be near" {
  expect small_difference(students(1, 50), students(51, 100)) is none
}

type Few = Int where 0 <= it < 9

test "the difference is that of two sets, in any order and with repeats" (
  a: List<Few>,
  b: List<Few>,
) {
  count = List.filled_by(9, n => n).count(n => a.any(it => it == n) != b.any(it => it == n))
  found = small_difference(Population(a.map(n => Int(n))), Population(b.map(n => Int(n))))
  expect found == if count < 5 { some(count) } else { none }
}
