// In each pair, the first sample is less than the second.
fn cycle_among(size: Size, rises: [(Int, Int)]) -> List<Size>? {
  rising = Set.of(rises)
  shortest_cycle(
    Answers.tabulate(
      List.filled_by(size, i => i),
      (a, b) => a == b,
      (a, b) => if rising.has((a, b)) { :less } else { :unordered },
      _ => 0,
    )
  )
}

fn ring(from: Int, size: Size) -> List<(Int, Int)> {
  List.filled_by(size, i => (from + i, from + (i + 1) % size))
}

test "two ways to reach a sample aren't a cycle" {
  expect cycle_among(4, [(0, 1), (0, 2), (1, 3), (2, 3)]) is none
  expect cycle_among(0, []) is none
}

test "a cycle may need every sample" {
  size = each(1, 2, 3, 60)
  expect cycle_among(size, ring(0, size)) == List<Size>.filled_by(size, i => i)
}

test "a later cycle wins only if it's shorter" {
  expect cycle_among(9, ring(0, 5) + ring(5, 4)) == [5, 6, 7, 8]
  expect cycle_among(8, ring(0, 4) + ring(4, 4)) == [0, 1, 2, 3]
}

test "a shortcut is taken" { expect cycle_among(7, ring(0, 7) + [(1, 5)]) == [0, 1, 5, 6] }

test "the way into a cycle isn't part of it" {
  expect cycle_among(5, [(0, 1), (1, 2)] + ring(2, 3)) == [2, 3, 4]
}
