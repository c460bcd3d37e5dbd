import laws { Ordering }

fn text_for(take samples: List<Int>, compare: pure fn(Int, Int) -> Ordering) -> Text {
  "{laws.check(samples, (a, b) => a == b, compare, u64.wrap)}"
}

test "a clean report is one line, which says why an order isn't total" {
  expect text_for([], Ordering.of)
    == "Checked 0 samples and found 0 broken laws. The order is total."
  expect text_for([3, -3], (a, b) => Ordering.of(a.abs(), b.abs()))
    == "Checked 2 samples and found 0 broken laws. The order is weak, since 3 and -3 tie without being equal."
  expect text_for([3, 4], (a, b) => if a == b { :tied } else { :unordered })
    == "Checked 2 samples and found 0 broken laws. The order is partial, since 3 and 4 are unordered."
}

test "a cycle is shown step by step" {
  expect text_for([-100, 0, 100], (a, b) => Ordering.of_sign(i8.wrap(a - b))) == """
    Checked 3 samples and found 2 broken laws. The order is broken.

    If a < b and b < c, then a < c (less_transitive, 1 violation).
      At #0, #1, #2:
        compare(-100, 0) is less
        compare(0, 100) is less
        compare(-100, 100) is greater

    A chain of rising values must not return to its start (no_cycles, a shortest one has 3 steps).
      At #0, #1, #2:
        compare(-100, 0) is less
        compare(0, 100) is less
        compare(100, -100) is less

    In the most violations:
      #0 -100 is in 1
      #1 0 is in 1
      #2 100 is in 1
    """
}

// It has no text of its own.
type Ticket { number: Int }

test "the caller can show the values, and only the first few suspects are listed" {
  tickets = List.filled_by(7, i => Ticket { number: 10 + i })
  report = laws.check(tickets, (_, _) => true, (_, _) => :tied, ticket => u64(ticket.number / 16))
  expect report.describe(ticket => "T{ticket.number}") == """
    Checked 7 samples and found 1 broken law. The order is total.

    Equal values must have the same hash (equal_hashes, 6 violations).
      At #0, #6:
        equal(T10, T16) is true
        hash(T10) is 0
        hash(T16) is 1

    In the most violations:
      #6 T16 is in 6
      #0 T10 is in 1
      #1 T11 is in 1
      #2 T12 is in 1
      #3 T13 is in 1
      and 2 more
    """
}
