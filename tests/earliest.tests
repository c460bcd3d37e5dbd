// Which cycle is shown, when several are equally short.
import laws { Ordering, Report }
import ./comparators { compare_names }

fn expect_cycle<T: Copy + Equal>(report: Report<T>, positions: List<Size>, values: List<T>) {
  cycle = report.finding(:no_cycles) else panic("the cycle was missed")
  expect cycle.positions == positions and report.values(cycle) == values
}

test "a comparator that overflows is shown the same three values for both laws" {
  report = laws.check(
    [60, 120, 40, -10, -80],
    (a, b) => a == b,
    (a, b) => Ordering.of_sign(i8.wrap(a - b)),
    u64.wrap,
  )

  expect_cycle(report, [0, 1, 3], [60, 120, -10])
  expect report.finding(:less_transitive)?.positions == [0, 1, 3]
}

test "the second position counts before the last" {
  names: List<Text> = ["8", "21", "1a", "3c", "11"]
  report = laws.check(names, (a, b) => a == b, compare_names, _ => 0)
  expect_cycle(report, [0, 1, 3], ["8", "21", "3c"])
}

const rises = [
  (0, 1),
  (1, 6),
  (6, 5),
  (5, 0),
  (0, 2),
  (2, 3),
  (3, 4),
  (4, 0),
  (7, 8),
  (8, 9),
  (9, 7),
]

fn in_three_rings(a: Int, b: Int) -> Ordering {
  if a == b { return :tied }
  if rises.has((a, b)) { :less } else if rises.has((b, a)) { :greater } else { :unordered }
}

fn check_rings(size: Size) -> Report<Int> {
  laws.check(List.filled_by(size, i => i), (a, b) => a == b, in_three_rings, u64.wrap)
}

test "an earlier second position outweighs all the later ones" {
  expect_cycle(check_rings(7), [0, 1, 6, 5], [0, 1, 6, 5])
}

test "a shorter cycle wins, however late it is" {
  expect_cycle(check_rings(10), [7, 8, 9], [7, 8, 9])
}
