// Sifts samples as a user of the package would.
import laws { OrderKind, Ordering }
import ./comparators { compare_names, compare_weights, unless_adjacent }
import ./helpers { reasons_in, sift_numbers }

test "two odd names are set aside from sixty numbers" {
  names: List<Text> = List.filled_by(60, i => "{7 * i}") + ["1a", "3b"]
  sifting = laws.sift(names, (a, b) => a == b, compare_names, _ => 0, :total)
  expect sifting.kept_values() == names[..60] and sifting.order == :total
  expect reasons_in(sifting)
    == [(61, :checked(:less_transitive), [1, 2, 61]), (60, :checked(:less_transitive), [1, 2, 60])]

  last = sifting.set_aside[1]
  expect sifting.value(last) == "1a" and sifting.values(last.reason) == ["7", "14", "1a"]
  expect last.reason.calls
    == [:compare(1, 2, :less), :compare(2, 60, :less), :compare(1, 60, :greater)]
}

test "a NaN and one of the zeros are set aside" {
  floats: List<F64> = [3.0, 1.0, 0.0 / 0.0, 2.0, -0.0, 0.0]
  sifting =
    laws.sift(floats, (a, b) => a == b, (a, b) => Ordering.of_before(a < b, b < a), F64.bits, :weak)
  expect sifting.kept == [0, 1, 3, 4] and sifting.order == :total
  expect reasons_in(sifting)
    == [(2, :checked(:equal_reflexive), [2]), (5, :checked(:equal_hashes), [4, 5])]
}

test "the kind that's needed decides which weight is set aside" {
  weak = sift_numbers([50, 100, 104, 108], compare_weights, :weak)
  expect weak.kept_values() == [50, 100, 104] and weak.order == :weak
  expect reasons_in(weak) == [(3, :checked(:ties_alike), [1, 2, 3])]

  total = sift_numbers([50, 100, 104, 108], compare_weights, :total)
  expect total.kept_values() == [50, 100, 108] and total.order == :total
  expect reasons_in(total) == [(2, :checked(:ties_alike), [1, 2, 3])]
}

test "a sample is put back once those that it conflicts with are aside" {
  sifting = sift_numbers([1, 5, 2, 4, 3], unless_adjacent, :weak)
  expect sifting.kept_values() == [1, 5, 3] and sifting.order == :total
  expect reasons_in(sifting) == [(3, :all_ordered, [1, 3]), (2, :all_ordered, [0, 2])]
  for sample in sifting.set_aside {
    values = sifting.values(sample.reason)
    expect sample.reason.law.is_broken_by(values, (a, b) => a == b, unless_adjacent, _ => 0)
  }
}

test "of two that could be put back but not together, it's the more recent" {
  // 21, 20, 31 and 10 are set aside in turn. 20 is put back, and so becomes the reason for 21.
  sifting = sift_numbers(
    [0, 41, 10, 31, 20, 21],
    (a, b) => if a != b and (a - b).abs() < 15 { :unordered } else { Ordering.of(a, b) },
    :weak,
  )

  expect sifting.kept_values() == [0, 41, 20]
  expect reasons_in(sifting)
    == [(5, :all_ordered, [4, 5]), (3, :all_ordered, [1, 3]), (2, :all_ordered, [0, 2])]
}

test "unordered values are kept if a partial order will do" {
  sifting = sift_numbers([1, 5, 2, 4, 3], unless_adjacent, each(:partial, :broken))
  expect sifting.kept == [0, 1, 2, 3, 4] and sifting.set_aside == [] and sifting.order == :partial
}

test "if no samples are left, their order is total" {
  weakest = each(OrderKind.all)
  empty = sift_numbers([], Ordering.of, weakest)
  expect empty.kept == [] and empty.set_aside == [] and empty.order == :total

  lone = sift_numbers([1], (_, _) => :less, weakest)
  expect lone.kept == [] and lone.order == :total
  expect reasons_in(lone) == [(0, :checked(:compare_reflexive), [0])]
}

test "a value that's listed twice is kept twice" {
  expect sift_numbers([2, 1, 2], Ordering.of, :total).kept_values() == [2, 1, 2]
}
