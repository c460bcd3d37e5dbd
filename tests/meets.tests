import laws { OrderKind, Ordering }
import ./comparators { by_size }

fn kinds_met(compare: pure fn(Int, Int) -> Ordering, hash: pure fn(Int) -> u64) -> List<OrderKind> {
  report = laws.check([1, 2, -2], (a, b) => a.abs() == b.abs(), compare, hash)
  OrderKind.all.filter(kind => report.meets(kind))
}

test "an order meets its own kind and the weaker ones" {
  expect kinds_met(by_size, _ => 0) == [:total, :weak, :partial, :broken]
  expect kinds_met((_, _) => :tied, _ => 0) == [:weak, :partial, :broken]
  expect kinds_met((a, b) => if a.abs() == b.abs() { :tied } else { :unordered }, _ => 0)
    == [:partial, :broken]
}

test "a broken law meets nothing, even if the order is total" {
  expect kinds_met(by_size, u64.wrap) == []
  expect kinds_met(Ordering.of, _ => 0) == []
}

test "the objection to an order that's too weak is the report" {
  report = laws.check([2, -2], (a, b) => a == b, by_size, u64.wrap)
  expect report.objections(:weak) == ""
  expect report.objections(:total)
    == "Checked 2 samples and found 0 broken laws. The order is weak, since #0 2 and #1 -2 tie without being equal."
}
