// Mistakes that people make in real comparators, checked as a user of the package would.
import laws { Law, Ordering, Report }
import ./comparators { compare_weights, weigh_the_same }
import ./helpers { check_comparator }

fn broken_laws<T>(report: Report<T>) -> List<Law> { report.findings.map(finding => finding.law) }

fn counterexample<T: Copy>(report: Report<T>, law: Law) -> List<T>? {
  report.values(try report.finding(law))
}

test "the integers keep every law" {
  expect check_comparator([3, -1, 3, Int.min_value(), Int.max_value()], Ordering.of).findings == []
}

test "unequal values may share a hash" {
  expect laws.check([1, 2, 3], (a, b) => a == b, Ordering.of, _ => 7).findings == []
}

test "equality ignores case, but the hash and the comparison don't" {
  words: List<Text> = ["ant", "Bee", "bee"]
  report = laws.check(words, (a, b) => a.equals_no_case_ascii(b), Ordering.of, a => u64(a[0]))
  expect broken_laws(report) == [:equal_hashes, :equal_ties]
  expect counterexample(report, :equal_hashes) == ["Bee", "bee"]
}

test "equality tests only for a prefix" {
  words: List<Text> = ["car", "cart"]
  report = laws.check(words, (a, b) => a.starts_with(b), (_, _) => :tied, _ => 0)
  expect broken_laws(report) == [:equal_symmetric]
  expect counterexample(report, :equal_symmetric) == ["cart", "car"]
}

test "values within a tolerance count as the same" {
  report = laws.check([50, 100, 104, 108], weigh_the_same, compare_weights, _ => 0)

  expect broken_laws(report) == [:equal_transitive, :ties_alike]
  expect counterexample(report, :equal_transitive) == [100, 104, 108]
  expect counterexample(report, :ties_alike) == [100, 104, 108]
}

test "a comparator never answers that values tie" {
  report = check_comparator([1, 2], (a, b) => if a < b { :less } else { :greater })
  expect broken_laws(report) == [:compare_reflexive]
  expect counterexample(report, :compare_reflexive) == [1]
}

test "a comparator never answers less" {
  report = check_comparator([1, 2], (a, b) => if a > b { :greater } else { :tied })
  expect broken_laws(report) == [:compare_symmetric]
  expect counterexample(report, :compare_symmetric) == [1, 2]
}

test "a sort's test uses <= in place of <" {
  report = check_comparator([1, 2], (a, b) => Ordering.of_before(a <= b, b <= a))
  expect broken_laws(report) == [:compare_reflexive, :no_cycles]
  expect counterexample(report, :no_cycles) == [1]
}

test "a value goes first if either of its fields is smaller" {
  report = check_comparator([11, 13, 22], (a, b) => {
    Ordering.of_before(a / 10 < b / 10 or a % 10 < b % 10, b / 10 < a / 10 or b % 10 < a % 10)
  })

  expect broken_laws(report) == [:compare_symmetric, :no_cycles]
  expect counterexample(report, :no_cycles) == [13, 22]
}

test "a comparator subtracts, and overflows" {
  report = check_comparator([-100, 0, 100], (a, b) => Ordering.of_sign(i8.wrap(a - b)))
  expect broken_laws(report) == [:less_transitive, :no_cycles]
  expect counterexample(report, :less_transitive) == [-100, 0, 100]
  expect counterexample(report, :no_cycles) == [-100, 0, 100]
}

test "floats have a NaN and two zeros" {
  report = laws.check([0.0, -0.0, 0.0 / 0.0], (a, b) => a == b, Ordering.of, x => x.bits())
  expect broken_laws(report) == [:equal_reflexive, :equal_hashes, :compare_reflexive]
  expect report.findings.map(finding => finding.positions) == [[2], [0, 1], [2]]
}
