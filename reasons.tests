import ./needs
import ./ordering { Ordering }
import ./tests/comparators { in_a_ring }

// The samples are the numbers from 0 to 5, and the order has to be total.
fn reason_for(sample: Size, among: [Size], compare: pure fn(Int, Int) -> Ordering) -> Reason? {
  answers = Answers.tabulate([0, 1, 2, 3, 4, 5], (a, b) => a == b, compare, _ => 0)
  kept = among.filter(other => other != sample)
  first_reason(answers, needs.laws_for(:total), sample, kept)
}

test "a sample has no reason if the only conflicts are without it, or with samples that are gone" {
  expect reason_for(0, [0, 1], in_a_ring) is none
  expect reason_for(0, [0, 1, 4], in_a_ring) is none
}

test "the first law comes before the earliest counterexample" {
  // 3 also ties with 0.
  expect reason_for(3, [0, 1, 2, 3], in_a_ring) == Reason {
    law: :checked(:less_transitive),
    positions: [1, 2, 3],
    calls: [:compare(1, 2, :less), :compare(2, 3, :less), :compare(1, 3, :greater)],
  }
}

test "the sample can have any place in the earliest counterexample" {
  expect reason_for(each(0, 1, 2), [0, 1, 2, 4, 5], in_a_ring)?.positions == [0, 1, 2]
  expect reason_for(5, [0, 1, 2, 4, 5], in_a_ring)?.positions == [0, 1, 5]
  expect reason_for(each(1, 4), [0, 1, 4], in_a_ring)?.positions == [1, 4]
}

test "a sample can be its own reason" {
  expect reason_for(2, [0, 2], (_, _) => :less)
    == Reason { law: :checked(:compare_reflexive), positions: [2], calls: [:compare(2, 2, :less)] }
}

test "unordered values are shown by their comparison" {
  expect reason_for(4, [1, 2, 4], (a, b) => if a == b { :tied } else { :unordered })
    == Reason { law: :all_ordered, positions: [1, 4], calls: [:compare(1, 4, :unordered)] }
}

test "unequal values that tie are shown by their comparison and then their equality" {
  expect reason_for(0, [0, 1, 3], in_a_ring) == Reason {
    law: :ties_equal,
    positions: [0, 3],
    calls: [:compare(0, 3, :tied), :equal(0, 3, false)],
  }
}
