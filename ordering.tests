test "only the sign of a number matters" {
  expect Ordering.of_sign(each(Int.min_value(), -1)) == :less
  expect Ordering.of_sign(0) == :tied
  expect Ordering.of_sign(each(1, Int.max_value())) == :greater
}

test "values that each go before the other aren't passed off as a tie" {
  expect Ordering.of_before(true, false) == :less
  expect Ordering.of_before(false, true) == :greater
  expect Ordering.of_before(false, false) == :tied
  expect Ordering.of_before(true, true) == :less
}

test "a type's own operators can be used" {
  expect Ordering.of("ant", "bee") == :less
  expect Ordering.of(2, 1) == :greater
  expect Ordering.of(0.0, -0.0) == :tied
  expect Ordering.of(1.0, 0.0 / 0.0) == :unordered
}

expect Ordering.all.map(order => order.reversed()) == [:greater, :tied, :less, :unordered]
