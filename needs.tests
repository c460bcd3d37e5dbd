import ./tests/comparators { by_size }

fn is_broken(law: SiftingLaw, values: [Int], compare: pure fn(Int, Int) -> Ordering) -> Bool {
  law.is_broken_by(values, (a, b) => a == b, compare, _ => 0)
}

test "a stronger kind of order needs more laws" {
  expect laws_for(:partial) == Law.all[..9].map(law => SiftingLaw.checked(law))
  expect laws_for(:broken) == laws_for(:partial)
  expect laws_for(:weak) == laws_for(:partial) + [:all_ordered]
  expect laws_for(:total) == laws_for(:weak) + [:ties_equal]
}

test "the check still has its ten laws" { expect Law.all.size == 10 }

test "the integers break no law" (law: SiftingLaw, values: List<i8>) {
  expect not law.is_broken_by(values, (a, b) => a == b, Ordering.of, n => u64.wrap(n))
}

test "two unordered values break a law, in the direction that they're unordered" {
  expect is_broken(:all_ordered, [1, 2], (a, b) => if a < b { :unordered } else { :greater })
  expect not is_broken(:all_ordered, [2, 1], (a, b) => if a < b { :unordered } else { :greater })
  expect not is_broken(:all_ordered, [1], (_, _) => :unordered)
}

test "two tied values break a law unless they're equal" {
  expect is_broken(:ties_equal, [1, -1], by_size)
  expect not is_broken(:ties_equal, [1, 1], by_size)
  expect not is_broken(:ties_equal, [1, -1, 2], by_size)
}

test "one of the check's laws is broken just as it is there" {
  expect is_broken(:checked(:compare_reflexive), [1], (_, _) => :less)
  expect not is_broken(:checked(:equal_reflexive), [1], (_, _) => :less)
}
