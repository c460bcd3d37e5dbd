import laws { OrderKind, Ordering }
import ./comparators { Ticket, compare_names, compare_weights, unless_adjacent }
import ./helpers { sift_numbers }

test "the text lists the samples that are aside, and gives the first one's reason" {
  names: List<Text> = List.filled_by(60, i => "{7 * i}") + ["1a", "3b"]
  expect "{laws.sift(names, (a, b) => a == b, compare_names, _ => 0, :total)}" == """
    Set aside 2 of 62 samples. The order of the rest is total.

    If a < b and b < c, then a < c (less_transitive, 2 set aside).
      #61 3b
      #60 1a
      At #1, #2, #61:
        compare(7, 14) is less
        compare(14, 3b) is less
        compare(7, 3b) is greater
    """
}

test "README.md's weights are sifted as it shows" {
  sifting = laws.sift(
    [50, 100, 104, 108],
    (a, b) => a == b,
    compare_weights,
    grams => u64.wrap(grams),
    :weak,
  )
  expect "{sifting}" == """
    Set aside 1 of 4 samples. The order of the rest is weak.

    Tied values must compare alike with any other (ties_alike, 1 set aside).
      #3 108
      At #1, #2, #3:
        compare(100, 104) is tied
        compare(104, 108) is tied
        compare(100, 108) is less
    """
}

test "each law has a paragraph, and the two zeros are told apart" {
  floats: List<F64> = [3.0, 1.0, 0.0 / 0.0, 2.0, -0.0, 0.0]
  sifting =
    laws.sift(floats, (a, b) => a == b, (a, b) => Ordering.of_before(a < b, b < a), F64.bits, :weak)
  expect "{sifting}" == """
    Set aside 2 of 6 samples. The order of the rest is total.

    A value must equal itself (equal_reflexive, 1 set aside).
      #2 NaN
      At #2:
        equal(NaN, NaN) is false

    Equal values must have the same hash (equal_hashes, 1 set aside).
      #5 0
      At #4, #5:
        equal(#4 0, #5 0) is true
        hash(#4 0) is 9223372036854775808
        hash(#5 0) is 0
    """
}

test "unordered values are only mentioned if they were set aside" {
  expect "{sift_numbers([1, 5, 2, 4, 3], unless_adjacent, :weak)}" == """
    Set aside 2 of 5 samples. The order of the rest is total.

    No two values may be unordered (all_ordered, 2 set aside).
      #3 4
      #2 2
      At #1, #3:
        compare(5, 4) is unordered
    """
  expect "{sift_numbers([1, 5, 2, 4, 3], unless_adjacent, each(:partial, :broken))}"
    == "Set aside 0 of 5 samples. The order of the rest is partial."
}

test "values are quoted in the list and in the calls" {
  texts: List<Text> = ["", " ", "a", "a\n"]
  sifting =
    laws.sift(texts, (a, b) => a == b, (a, b) => Ordering.of(a.trim(), b.trim()), _ => 0, :total)
  expect "{sifting}" == """
    Set aside 2 of 4 samples. The order of the rest is total.

    Tied values must be equal (ties_equal, 2 set aside).
      #3 "a\\n"
      #1 " "
      At #2, #3:
        compare(a, "a\\n") is tied
        equal(a, "a\\n") is false
    """
}

test "the first line counts no samples, and one" {
  weakest = each(OrderKind.all)
  expect "{sift_numbers([], Ordering.of, weakest)}"
    == "Set aside 0 of 0 samples. The order of the rest is total."
  expect "{sift_numbers([1], (_, _) => :less, weakest)}".lines()[0]
    == "Set aside 1 of 1 sample. The order of the rest is total."
}

fn text_for_tickets(count: Size) -> Text {
  tickets = List.filled_by(count, i => Ticket { number: 10 + i })
  sifting = laws.sift(tickets, (_, _) => false, (_, _) => :unordered, _ => 0, :weak)
  sifting.describe(ticket => "T{ticket.number}")
}

test "the caller can show the values, and only the first five are listed" {
  expect text_for_tickets(5).lines()[7..9] == ["  #0 T10", "  At #4:"]
  expect text_for_tickets(6).lines()[3..10]
    == ["  #5 T15", "  #4 T14", "  #3 T13", "  #2 T12", "  #1 T11", "  and 1 more", "  At #5:"]
}

test "large numbers are written as in the report" {
  lines = text_for_tickets(1006).lines()
  expect lines[0] == "Set aside 1,006 of 1,006 samples. The order of the rest is total."
  expect lines[2..4]
    == ["A value must equal itself (equal_reflexive, 1,006 set aside).", "  #1005 T1015"]
  expect lines[8..10] == ["  and 1,001 more", "  At #1005:"]
}

test "a reason's calls get positions if they would read alike" {
  texts: List<Text> = ["a", "a, a"]
  sifting = laws.sift(texts, (a, b) => b.starts_with(a), (_, _) => :tied, _ => 0, :weak)
  expect "{sifting}".lines()[3..] == [
    "  #1 a, a",
    "  At #0, #1:",
    "    equal(#0 a, #1 a, a) is true",
    "    equal(#1 a, a, #0 a) is false",
  ]
}
