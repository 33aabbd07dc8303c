// The students that a table counts, and whether two tables' students are nearly the same.
import server/store

// Two populations are too near if fewer students than this are in just one of them.
pub const smallest_difference = 5

// Student numbers, which mean the same in every dataset.
pub type Population { numbers: List<Int> }
  claim every at in 1..@numbers.size { @numbers[at - 1] < @numbers[at] }

pub Population is store.Row
pub Population is Equal

pub fn Population.new(numbers: [Int]) -> Population {
  claim every number: Int { result.has(number) == numbers.has(number) }

  var sorted = numbers.sorted()
  sorted.dedup()
  Population { numbers: sorted }
}

pub spec fn Population.has(self, number: Int) -> Bool { @numbers.has(number) }

pub fn Population.size(self) -> Size { @numbers.size }

// Two populations that are too near, and have a student in common, have one among these.
pub fn Population.lowest(self) -> [Int] { @numbers.first_items(smallest_difference) }

// How many students are in one population and not the other.
pub spec fn difference(a: Population, b: Population) -> Int {
  a.numbers.count(it => not b.numbers.has(it)) + b.numbers.count(it => not a.numbers.has(it))
}

// Whether `whole` is the students of `part` and `rest`, who are two separate, nonempty groups.
pub spec fn splits_into(whole: Population, part: Population, rest: Population) -> Bool {
  opaque
  part.size() > 0 and rest.size() > 0 and every number: Int {
    whole.has(number) == (part.has(number) or rest.has(number))
      and not (part.has(number) and rest.has(number))
  }
}

// Returns how many students the two differ by, if that's too few, and otherwise none.
pub fn small_difference(a: Population, b: Population) -> Int? {
  claim (result is not none) == (difference(a, b) < 5)
  claim if result is some(count) { count == difference(a, b) }

  (left, right) = (a.numbers, b.numbers)
  proof extra_ones_are_missing(left, right)
  proof extra_ones_are_missing(right, left)
  if (left.size - right.size).abs() >= smallest_difference { return none }

  var i = left.size, j = right.size, count = 0

  // This starts from the highest numbers, since groups that get here already share a low one.
  while count < smallest_difference and (i > 0 or j > 0) {
    invariant count
      == left[i..].count(it => not right.has(it)) + right[j..].count(it => not left.has(it))
    invariant if i < left.size and j > 0 { right[j - 1] < left[i] }
    invariant if j < right.size and i > 0 { left[i - 1] < right[j] }

    if j == 0 or (i > 0 and left[i - 1] > right[j - 1]) {
      i -= 1
      count += 1
    } else if i == 0 or right[j - 1] > left[i - 1] {
      j -= 1
      count += 1
    } else {
      i -= 1
      j -= 1
    }
  }

  if count < smallest_difference { count } else { none }
}

pub proof fn no_difference_means_equal(a: Population, b: Population) {
  require difference(a, b) == 0
  claim a == b and a.size() == b.size()

  same_members_sorted(a.numbers, b.numbers, (x, y) => x < y)
}

// Every student before the first one in common adds to the difference, so there are at most 4.
pub proof fn near_ones_share_a_lowest(a: Population, b: Population) {
  require difference(a, b) < 5, any number: Int { a.has(number) and b.has(number) }
  claim any number in b.lowest() { a.lowest().has(number) }

  (left, right) = (a.numbers, b.numbers)
  if left.find_where(it => right.has(it)) is some(i) and right.find(left[i]) is some(j) {
    prove every k in 0..j { not left.has(right[k]) }
    missing_prefix(left, right, i)
    missing_prefix(right, left, j)
  }
}

proof fn missing_prefix(numbers: [Int], others: [Int], size: Size) {
  require size <= numbers.size, every k in 0..size { not others.has(numbers[k]) }
  claim numbers.count(it => not others.has(it)) >= size
}

proof fn extra_ones_are_missing(numbers: [Int], others: [Int]) {
  require every at in 1..numbers.size { numbers[at - 1] < numbers[at] }
  claim numbers.count(it => not others.has(it)) >= numbers.size - others.size

  shared = numbers.filter(it => others.has(it))
  prove numbers.strictly_sorted((x, y) => x < y)
  pigeonhole(shared, it => it, others)
}
