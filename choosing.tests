import ./kinds { OrderKind }
import ./needs
import ./ordering { Ordering }
import ./tests/comparators { unless_adjacent }

fn table_of(samples: [Int], compare: pure fn(Int, Int) -> Ordering) -> Answers {
  Answers.tabulate(samples, (a, b) => a == b, compare, _ => 0)
}

fn removed(answers: Answers, weakest: OrderKind, trusting: [Size] = []) -> List<Size> {
  trusted = List.filled_by(answers.size, sample => trusting.has(sample))
  set_aside_in_turn(answers, conflicts.laws_at_stake(answers, needs.laws_for(weakest)), trusted).1
}

test "the sample in the most conflicts that are left goes next, and the last of several" {
  answers = table_of([1, 5, 2, 4, 3], unless_adjacent)
  expect set_aside_in_turn(answers, needs.laws_for(:weak), [false; 5]) == ([0, 1], [4, 3, 2])
  expect removed(answers, :partial) == []
}

test "trusted samples are passed over until no other is in a conflict" {
  answers = table_of([1, 5, 2, 4, 3], unless_adjacent)
  expect removed(answers, :weak, trusting: [4]) == [3, 2]
  expect removed(answers, :weak, trusting: [2, 3, 4]) == [1, 0, 4]
}

test "conflicts under all the laws add up" {
  weights = table_of([50, 100, 104, 108], (a, b) => Ordering.of_sign((a - b) / 5))
  expect removed(weights, :weak) == [3]
  expect removed(weights, :total) == [2]
}

test "a sample can be in a conflict by itself" {
  answers = table_of([1, 2, 3], (a, b) => if a == 2 and b == 2 { :less } else { Ordering.of(a, b) })
  expect removed(answers, each(OrderKind.all)) == [1]
}

test "a pair is one conflict, whether it breaks a law one way round or both" {
  // Nothing but `all_ordered` is tried, so a one-sided answer breaks no other law.
  answers = table_of([0, 1, 2, 3], (a, b) => {
    if a + b == 1 or (a, b) == (2, 3) { :unordered } else { Ordering.of(a, b) }
  })

  expect set_aside_in_turn(answers, [:all_ordered], [false; 4]).1 == [3, 1]
}
