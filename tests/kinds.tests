import laws { Ordering }
import ./comparators { by_size }
import ./helpers { check_comparator }

fn by_divisibility(a: Int, b: Int) -> Ordering {
  if a.abs() == b.abs() { return :tied }
  if b % a == 0 { :less } else if a % b == 0 { :greater } else { :unordered }
}

test "the integers are in a total order, however few there are" (samples: List<Int>) {
  report = check_comparator(samples, Ordering.of)
  expect report.order == :total and report.limiting_pair is none
}

test "an order by a key that values share is weak" {
  report = check_comparator([5, -3, 4, 3], by_size)
  expect report.order == :weak and report.limiting_pair == (1, 3) and report.findings == []
}

test "divisibility is partial, even where it has ties" {
  report = check_comparator([1, -1, 2, 3, 6], by_divisibility)
  expect report.order == :partial and report.limiting_pair == (2, 3) and report.findings == []
}

test "only the samples are judged" {
  expect check_comparator([1, 2, 4], by_divisibility).order == :total
}

test "a sort's test can't stand for a partial order, since it turns unordered values into ties" {
  report = check_comparator([2, 3, 4], (a, b) => {
    Ordering.of_before(by_divisibility(a, b) == :less, by_divisibility(b, a) == :less)
  })

  expect report.order == :broken and report.limiting_pair is none
}

test "an order that separates equal values is broken" {
  expect laws.check([3, -3], (a, b) => a.abs() == b.abs(), Ordering.of, _ => 0).order == :broken
}

test "a bad hash is reported, and doesn't spoil the order" {
  report = laws.check([0.0, -0.0, 1.0], (a, b) => a == b, Ordering.of, x => x.bits())
  expect report.order == :total and report.finding(:equal_hashes) is not none
}

test "a NaN breaks the order" {
  expect laws.check([1.0, 0.0 / 0.0], (a, b) => a == b, Ordering.of, _ => 0).order == :broken
}

test "samples may be borrowed" {
  line: Text = "pear fig Fig"
  report =
    laws.check(line.words().list(), (a, b) => a == b, (a, b) => Ordering.of(a.size, b.size), _ => 0)
  expect report.order == :weak and report.limiting_pair == (1, 2)
}
