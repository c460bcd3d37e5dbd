import ./tests/comparators { in_a_ring }

fn is_broken_by_equality(law: Law, values: [Int], equal: pure fn(Int, Int) -> Bool) -> Bool {
  law.is_broken_by(values, equal, Ordering.of, u64.wrap)
}

fn is_broken_by_order(law: Law, values: [Int], compare: pure fn(Int, Int) -> Ordering) -> Bool {
  law.is_broken_by(values, (a, b) => a == b, compare, u64.wrap)
}

fn differ_by_at_most_one(a: Int, b: Int) -> Bool { (a - b).abs() <= 1 }

test "the integers break no law" (law: Law, values: List<i8>) {
  expect not law.is_broken_by(values, (a, b) => a == b, Ordering.of, n => u64.wrap(n))
}

test "each law of equality can be broken" {
  expect is_broken_by_equality(:equal_reflexive, [1], (a, b) => a < b)
  expect is_broken_by_equality(:equal_symmetric, [1, 2], (a, b) => a <= b)
  expect is_broken_by_equality(:equal_transitive, [1, 2, 3], differ_by_at_most_one)
  expect is_broken_by_equality(:equal_hashes, [1, 2], differ_by_at_most_one)
  expect is_broken_by_equality(:equal_ties, [1, 2], differ_by_at_most_one)
}

test "each law of ordering can be broken" {
  expect is_broken_by_order(:compare_reflexive, [1], (a, b) => Ordering.of_before(a <= b, b <= a))
  expect is_broken_by_order(:compare_symmetric, [1, 2], (a, b) => Ordering.of_before(a < b, false))
  expect is_broken_by_order(:less_transitive, [0, 1, 2], in_a_ring)
  expect is_broken_by_order(:ties_alike, [1, 2, 3], (a, b) => Ordering.of_sign((a - b) / 2))
  expect is_broken_by_order(:no_cycles, [0, 1, 2], in_a_ring)
}

test "a cycle needs every step, including the one back to its start" {
  expect not is_broken_by_order(:no_cycles, [], in_a_ring)
  expect not is_broken_by_order(:no_cycles, [0, 1], in_a_ring)
  expect not is_broken_by_order(:no_cycles, [0, 1, 1, 2], in_a_ring)
}

test "a shared hash breaks no law" {
  expect not each(Law.all).is_broken_by([1, 2], (a, b) => a == b, Ordering.of, _ => 7)
}
