import laws { Ordering, Report, Suspect }
import ./comparators { in_a_ring }

fn ranking<T>(report: Report<T>) -> List<(Int, Int)> {
  report.suspects.map(Suspect { position, violations } => (position, violations))
}

test "nobody is blamed if the laws are kept" {
  expect laws.check([1, 2, 2], (a, b) => a == b, Ordering.of, _ => 0).suspects == []
}

test "a NaN that ties with everything is blamed most" {
  report = laws.check(
    [1.0, 2.0, 0.0 / 0.0, 3.0, 4.0],
    (a, b) => a == b,
    (a, b) => Ordering.of_before(a < b, b < a),
    x => x.bits(),
  )

  // It isn't equal to itself, and it ties with both of any two of the other four.
  expect report.findings.map(finding => finding.violation_count) == [1, 6]
  expect ranking(report) == [(2, 7), (0, 3), (1, 3), (3, 3), (4, 3)]
}

test "a pair counts once for each law, and bystanders aren't listed" {
  report = laws.check([9, 3, -3], (a, b) => a.abs() == b.abs(), Ordering.of, u64.wrap)
  expect report.findings.map(finding => finding.violation_count) == [1, 1]
  expect ranking(report) == [(1, 2), (2, 2)]
}

test "rock, paper and scissors are one violation" {
  report = laws.check([0, 1, 2], (a, b) => a == b, in_a_ring, u64.wrap)

  expect report.findings.map(finding => (finding.law, finding.violation_count))
    == [(:less_transitive, 1), (:no_cycles, none)]
  expect ranking(report) == [(0, 1), (1, 1), (2, 1)]
}
