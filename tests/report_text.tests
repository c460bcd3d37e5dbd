import laws { Law, Ordering }
import ./comparators { Ticket, by_size, compare_weights }
import ./helpers { check_comparator }

fn text_for(take samples: List<Int>, compare: pure fn(Int, Int) -> Ordering) -> Text {
  "{check_comparator(samples, compare)}"
}

test "a clean report is one line, which says why an order isn't total" {
  expect text_for([], Ordering.of)
    == "Checked 0 samples and found 0 broken laws. The order is total."
  expect text_for([3, -3], by_size)
    == "Checked 2 samples and found 0 broken laws. The order is weak, since #0 3 and #1 -3 tie without being equal."
  expect text_for([3, 4], (a, b) => if a == b { :tied } else { :unordered })
    == "Checked 2 samples and found 0 broken laws. The order is partial, since #0 3 and #1 4 are unordered."
}

// Each sample ties with itself, and this is the answer for any other two.
fn first_line_for(take samples: List<Text>, answer: Ordering) -> Text {
  "{laws.check(samples, (a, b) => a == b, (a, b) => if a == b { :tied } else { answer }, _ => 0)}"
}

test "the first line has each sample's position, so that it's clear where one ends" {
  opening = "Checked 2 samples and found 0 broken laws. The order is"
  expect first_line_for(["a and b", "c"], :tied)
    == "{opening} weak, since #0 a and b and #1 c tie without being equal."
  expect first_line_for(["a", "b and c"], :tied)
    == "{opening} weak, since #0 a and #1 b and c tie without being equal."
  expect first_line_for(["", "x"], :unordered)
    == "{opening} partial, since #0 \"\" and #1 x are unordered."
}

test "the first line's positions are those in the whole list" {
  expect text_for([50, 100, 104], compare_weights)
    == "Checked 3 samples and found 0 broken laws. The order is weak, since #1 100 and #2 104 tie without being equal."
}

test "the first line names a sample once if it doesn't equal itself" {
  report = laws.check([1, 2, 3], (_, _) => false, Ordering.of, _ => 0)
  expect report.limiting_pair == (0, 0)
  expect "{report}".lines()[0]
    == "Checked 3 samples and found 1 broken law. The order is weak, since #0 1 ties with itself but doesn't equal itself."
}

test "a cycle is shown step by step" {
  expect text_for([-100, 0, 100], (a, b) => Ordering.of_sign(i8.wrap(a - b))) == """
    Checked 3 samples and found 2 broken laws. The order is broken.

    If a < b and b < c, then a < c (less_transitive, 1 violation).
      At #0, #1, #2:
        compare(-100, 0) is less
        compare(0, 100) is less
        compare(-100, 100) is greater

    A chain of rising values must not return to its start (no_cycles, a shortest one has 3 steps).
      At #0, #1, #2:
        compare(-100, 0) is less
        compare(0, 100) is less
        compare(100, -100) is less

    In the most violations:
      #0 -100 is in 1
      #1 0 is in 1
      #2 100 is in 1
    """
}

test "the caller can show the values, and only the first few suspects are listed" {
  tickets = List.filled_by(7, i => Ticket { number: 10 + i })
  report = laws.check(tickets, (_, _) => true, (_, _) => :tied, ticket => u64(ticket.number / 16))
  expect report.describe(ticket => "T{ticket.number}") == """
    Checked 7 samples and found 1 broken law. The order is total.

    Equal values must have the same hash (equal_hashes, 6 violations).
      At #0, #6:
        equal(T10, T16) is true
        hash(T10) is 0
        hash(T16) is 1

    In the most violations:
      #6 T16 is in 6
      #0 T10 is in 1
      #1 T11 is in 1
      #2 T12 is in 1
      #3 T13 is in 1
      and 2 more
    """
}

test "the count of further suspects has commas, as the others do" {
  report = laws.check(List.filled_by(1010, i => i), (_, _) => false, (_, _) => :unordered, _ => 0)
  expect "{report}".contains("(equal_reflexive, 1,010 violations).\n")
  expect "{report}".ends_with("\n  and 1,005 more")
}

// Returns the law's paragraph from a report in which every law is broken. The answers are
// arbitrary, and each sample is shown as its position.
fn paragraph_on(law: Law) -> Text {
  equalities = Set.of([(0, 0), (1, 0), (1, 1), (2, 1)])
  comparisons: List<List<Ordering>> = [
    [:tied, :less, :greater],
    [:greater, :tied, :less],
    [:less, :tied, :unordered],
  ]

  report = laws.check(
    [0, 1, 2],
    (a, b) => equalities.has((a, b)),
    (a, b) => comparisons[a][b],
    a => u64(10 + a),
  )

  "{report}".split_text("\n\n")[1 + Int(law)]
}

test "each law is stated in its own words, and its calls are in the order that it reads" {
  law = each(Law.all)
  expect paragraph_on(law) == match law {
    :equal_reflexive => """
      A value must equal itself (equal_reflexive, 1 violation).
        At #2:
          equal(2, 2) is false
      """
    :equal_symmetric => """
      If a equals b, then b must equal a (equal_symmetric, 2 violations).
        At #1, #0:
          equal(1, 0) is true
          equal(0, 1) is false
      """
    :equal_transitive => """
      If a equals b and b equals c, then a must equal c (equal_transitive, 1 violation).
        At #2, #1, #0:
          equal(2, 1) is true
          equal(1, 0) is true
          equal(2, 0) is false
      """
    :equal_hashes => """
      Equal values must have the same hash (equal_hashes, 2 violations).
        At #1, #0:
          equal(1, 0) is true
          hash(1) is 11
          hash(0) is 10
      """
    :equal_ties => """
      Equal values must tie (equal_ties, 1 violation).
        At #1, #0:
          equal(1, 0) is true
          compare(1, 0) is greater
      """
    :compare_reflexive => """
      A value must tie with itself (compare_reflexive, 1 violation).
        At #2:
          compare(2, 2) is unordered
      """
    :compare_symmetric => """
      Swapping two values must reverse their comparison (compare_symmetric, 1 violation).
        At #1, #2:
          compare(1, 2) is less
          compare(2, 1) is tied
      """
    :less_transitive => """
      If a < b and b < c, then a < c (less_transitive, 1 violation).
        At #0, #1, #2:
          compare(0, 1) is less
          compare(1, 2) is less
          compare(0, 2) is greater
      """
    :ties_alike => """
      Tied values must compare alike with any other (ties_alike, 1 violation).
        At #2, #1, #0:
          compare(2, 1) is tied
          compare(1, 0) is greater
          compare(2, 0) is less
      """
    :no_cycles => """
      A chain of rising values must not return to its start (no_cycles, a shortest one has 3 steps).
        At #0, #1, #2:
          compare(0, 1) is less
          compare(1, 2) is less
          compare(2, 0) is less
      """
  }
}

test "a bad hash is reported beside the reason why the order is weak" {
  report = laws.check(
    [1, 11, 2, 3],
    (a, b) => a % 10 == b % 10,
    (a, b) => Ordering.of(a % 10 / 2, b % 10 / 2),
    u64.wrap,
  )

  expect "{report}" == """
    Checked 4 samples and found 1 broken law. The order is weak, since #2 2 and #3 3 tie without being equal.

    Equal values must have the same hash (equal_hashes, 1 violation).
      At #0, #1:
        equal(1, 11) is true
        hash(1) is 1
        hash(11) is 11

    In the most violations:
      #0 1 is in 1
      #1 11 is in 1
    """
}

test "a suspect's own count has commas" {
  report = laws.check(
    List.filled_by(50, i => i),
    (a, b) => a == b,
    (a, b) => if a == 0 or b == 0 { :tied } else { Ordering.of(a, b) },
    _ => 0,
  )

  expect report.findings.map(finding => finding.law) == [:ties_alike]
  expect "{report}".contains("(ties_alike, 1,176 violations).\n")
  expect "{report}".ends_with("""
    In the most violations:
      #0 0 is in 1,176
      #1 1 is in 48
      #2 2 is in 48
      #3 3 is in 48
      #4 4 is in 48
      and 45 more
    """)
}

test "one sample that's less than itself is a cycle of one step" {
  expect "{laws.check([7], (a, b) => a == b, (_, _) => :less, _ => 0)}" == """
    Checked 1 sample and found 2 broken laws. The order is broken.

    A value must tie with itself (compare_reflexive, 1 violation).
      At #0:
        compare(7, 7) is less

    A chain of rising values must not return to its start (no_cycles, a shortest one has 1 step).
      At #0:
        compare(7, 7) is less

    In the most violations:
      #0 7 is in 1
    """
}
