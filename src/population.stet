// The students that a table counts, and whether two tables' students are nearly the same.
import server/store

// Two populations are too near if fewer students than this are in just one of them.
pub const smallest_difference = 5

// Student numbers, which mean the same in every dataset.
pub type Population { numbers: List<Int> }
  claim every at in 1..@numbers.size { @numbers[at - 1] < @numbers[at] }

pub Population is store.Row
pub Population is Equal

pub fn Population.new(numbers: [Int]) -> Population {
  claim every number: Int { result.has(number) == numbers.has(number) }

  var sorted = numbers.sorted()
  sorted.dedup()
  Population { numbers: sorted }
}

pub spec fn Population.has(self, number: Int) -> Bool { @numbers.has(number) }

pub fn Population.size(self) -> Size { @numbers.size }

// Two populations that are too near, and have a student in common, have one among these.
pub fn Population.lowest(self) -> [Int] { @numbers.first_items(smallest_difference) }

pub fn Population.first(self) -> Int? { @numbers.first() }

// How many students are in one population and not the other.
pub spec fn difference(a: Population, b: Population) -> Int {
  a.numbers.count(it => not b.numbers.has(it)) + b.numbers.count(it => not a.numbers.has(it))
}

// Whether `whole` is the students of `part` and `rest`, who are two separate, nonempty groups.
pub spec fn splits_into(whole: Population, part: Population, rest: Population) -> Bool {
  opaque
  part.size() > 0 and rest.size() > 0 and every number: Int {
    whole.has(number) == (part.has(number) or rest.has(number))
      and not (part.has(number) and rest.has(number))
  }
}

pub fn is_split(whole: Population, part: Population, rest: Population) -> Bool {
  claim result == splits_into(whole, part, rest)

  (left, right) = (part.numbers, rest.numbers)
  proof sizes_add_up(whole, part, rest)
  if left.is_empty() or right.is_empty() or whole.size() != left.size + right.size { return false }

  var i = 0, j = 0
  for at, number in whole.numbers {
    invariant at == i + j and 0 <= i <= left.size and 0 <= j <= right.size
    invariant every it in whole.numbers[..at] { left[..i].has(it) != right[..j].has(it) }
    invariant every it in left[..i] { whole.numbers[..at].has(it) }
    invariant every it in right[..j] { whole.numbers[..at].has(it) }

    if i < left.size and left[i] == number {
      i += 1
    } else if j < right.size and right[j] == number {
      j += 1
    } else {
      return false
    }
  }

  true
}

// Returns the first student who's left when the smaller population is taken from the larger. That
// means nothing unless the larger has all of it.
pub fn first_of_remainder(a: Population, b: Population) -> Int? {
  claim every rest: Population {
    if splits_into(a, b, rest) or splits_into(b, a, rest) { result == rest.first() }
  } by {
    sizes_add_up(a, b, rest)
    sizes_add_up(b, a, rest)
  }

  if a.size() > b.size() { return first_missing(a, b) }
  if b.size() > a.size() { first_missing(b, a) } else { none }
}

fn first_missing(whole: Population, part: Population) -> Int {
  proved require whole.size() > part.size()
  claim every rest: Population {
    if splits_into(whole, part, rest) { rest.first() == result }
  }

  var at = 0
  while at < part.size() and whole.numbers[at] == part.numbers[at] { at += 1 }

  prove every rest: Population {
    if splits_into(whole, part, rest) { rest.first() == whole.numbers[at] }
  } by {
    rest_starts_at_gap(whole, part, rest, at)
  }

  whole.numbers[at]
}

// Returns how many students the two differ by, if that's too few, and otherwise none.
pub fn small_difference(a: Population, b: Population) -> Int? {
  claim (result is not none) == (difference(a, b) < 5)
  claim if result is some(count) { count == difference(a, b) }

  (left, right) = (a.numbers, b.numbers)
  proof extra_ones_are_missing(left, right)
  proof extra_ones_are_missing(right, left)
  if (left.size - right.size).abs() >= smallest_difference { return none }

  var i = left.size, j = right.size, count = 0

  // This starts from the highest numbers, since groups that get here already share a low one.
  while count < smallest_difference and (i > 0 or j > 0) {
    invariant count
      == left[i..].count(it => not right.has(it)) + right[j..].count(it => not left.has(it))
    invariant if i < left.size and j > 0 { right[j - 1] < left[i] }
    invariant if j < right.size and i > 0 { left[i - 1] < right[j] }

    if j == 0 or (i > 0 and left[i - 1] > right[j - 1]) {
      i -= 1
      count += 1
    } else if i == 0 or right[j - 1] > left[i - 1] {
      j -= 1
      count += 1
    } else {
      i -= 1
      j -= 1
    }
  }

  if count < smallest_difference { count } else { none }
}

pub proof fn no_difference_means_equal(a: Population, b: Population) {
  require difference(a, b) == 0
  claim a == b and a.size() == b.size()

  same_members_sorted(a.numbers, b.numbers, (x, y) => x < y)
}

// Every student before the first one in common adds to the difference, so there are at most 4.
pub proof fn near_ones_share_a_lowest(a: Population, b: Population) {
  require difference(a, b) < 5, any number: Int { a.has(number) and b.has(number) }
  claim any number in b.lowest() { a.lowest().has(number) }

  (left, right) = (a.numbers, b.numbers)
  if left.find_where(it => right.has(it)) is some(i) and right.find(left[i]) is some(j) {
    prove every k in 0..j { not left.has(right[k]) }
    missing_prefix(left, right, i)
    missing_prefix(right, left, j)
  }
}

proof fn missing_prefix(numbers: [Int], others: [Int], size: Size) {
  require size <= numbers.size, every k in 0..size { not others.has(numbers[k]) }
  claim numbers.count(it => not others.has(it)) >= size
}

proof fn extra_ones_are_missing(numbers: [Int], others: [Int]) {
  require every at in 1..numbers.size { numbers[at - 1] < numbers[at] }
  claim numbers.count(it => not others.has(it)) >= numbers.size - others.size

  shared = numbers.filter(it => others.has(it))
  prove numbers.strictly_sorted((x, y) => x < y)
  pigeonhole(shared, it => it, others)
}

proof fn sizes_add_up(whole: Population, part: Population, rest: Population) {
  claim if splits_into(whole, part, rest) {
    whole.size() == part.size() + rest.size() and part.size() > 0 and rest.size() > 0
  }

  if splits_into(whole, part, rest) {
    (inside, outside) =
      (whole.numbers.filter(it => part.has(it)), whole.numbers.filter(it => not part.has(it)))
    prove whole.numbers.strictly_sorted((x, y) => x < y)
    same_members_sorted(inside, part.numbers, (x, y) => x < y)
    same_members_sorted(outside, rest.numbers, (x, y) => x < y)
  }
}

proof fn rest_starts_at_gap(whole: Population, part: Population, rest: Population, at: Size) {
  require splits_into(whole, part, rest), at <= part.size() < whole.size()
  require every i in 0..at { whole.numbers[i] == part.numbers[i] }
  require at == part.size() or whole.numbers[at] != part.numbers[at]
  claim rest.first() == whole.numbers[at]

  prove not part.has(whole.numbers[at])
}

pub proof fn split_keeps_first(whole: Population, part: Population, rest: Population) {
  require splits_into(whole, part, rest)
  claim splits_into(whole, rest, part) and part.first() is not none and rest.first() is not none
  claim whole.first() == part.first() or whole.first() == rest.first()

  prove whole.has(part.numbers[0]) and whole.has(rest.numbers[0])
}
