// Sifts samples, some of which are trusted, as a user of the package would.
import laws { OrderKind, Ordering, Sifting }
import ./comparators { compare_weights, unless_adjacent, weigh_the_same }
import ./helpers { reasons_in, sift_numbers }

// Looks only at the parts that both versions have.
fn compare_versions(a: Str, b: Str) -> Ordering {
  (left, right) = (parts_of(a), parts_of(b))
  size = min(left.size, right.size)
  Ordering.of(left[..size], right[..size])
}

fn parts_of(version: Str) -> List<Int> {
  version.split('.').map(part => part.to_int() else panic("the part isn't a number"))
}

fn sift_versions(is_trusted: pure fn(Text) -> Bool) -> Sifting<Text> {
  versions: List<Text> = ["1", "1.0", "1.2", "2.0"]
  laws.sift(versions, (a, b) => a == b, compare_versions, _ => 0, :weak, is_trusted)
}

test "the odd version is set aside in the place of an ordinary one" {
  untrusting = sift_versions(_ => false)
  expect untrusting.kept_values() == ["1", "1.0", "2.0"] and untrusting.order == :weak

  expect "{sift_versions(version => version.has('.'))}" == """
    Set aside 1 of 4 samples. The order of the rest is total.

    Tied values must compare alike with any other (ties_alike, 1 set aside).
      #0 1
      At #0, #1, #2:
        compare(1, 1.0) is tied
        compare(1.0, 1.2) is less
        compare(1, 1.2) is tied
    """
}

fn sift_floats(is_trusted: pure fn(F64) -> Bool) -> Sifting<F64> {
  laws.sift(
    [3.0, 1.0, 0.0 / 0.0, 2.0, -0.0, 0.0],
    (a, b) => a == b,
    (a, b) => Ordering.of_before(a < b, b < a),
    F64.bits,
    :weak,
    is_trusted,
  )
}

test "one zero can be trusted without the other, though they're equal" {
  sifting = sift_floats(x => x.bits() == 0)
  expect sifting.kept == [0, 1, 3, 5] and sifting.order == :total
  expect reasons_in(sifting)
    == [(2, :checked(:equal_reflexive), [2]), (4, :checked(:equal_hashes), [4, 5])]
}

test "trust decides which weight is set aside" {
  (trusted, aside, order) =
    each<(List<Int>, Size, OrderKind)>(([50], 3, :weak), ([108], 2, :total), ([104, 108], 1, :weak))

  sifting = sift_numbers([50, 100, 104, 108], compare_weights, :weak, trusted)
  expect reasons_in(sifting) == [(aside, :checked(:ties_alike), [1, 2, 3])]
  expect sifting.order == order
}

test "README.md's weights are trusted as it shows" {
  weights = [50, 100, 104, 108]
  sifting = laws.sift(
    weights,
    (a, b) => a == b,
    compare_weights,
    _ => 0,
    :weak,
    is_trusted: grams => grams > 100,
  )
  expect sifting.kept_values() == [50, 104, 108]
}

test "trusting a sample may mean that more are set aside" {
  expect "{sift_numbers([50, 100, 104, 108], compare_weights, :total, trusted: [104])}" == """
    Set aside 2 of 4 samples. The order of the rest is total.

    Tied values must be equal (ties_equal, 2 set aside).
      #3 108
      #1 100
      At #2, #3:
        compare(104, 108) is tied
        equal(104, 108) is false
    """
}

test "an untrusted sample is put back beside the trusted ones" {
  sifting = sift_numbers([2, 4, 1, 5, 3], unless_adjacent, :weak, trusted: [1, 5])
  expect sifting.kept_values() == [1, 5, 3] and sifting.order == :total
  expect reasons_in(sifting) == [(1, :all_ordered, [1, 3]), (0, :all_ordered, [0, 2])]
  expect sift_numbers([2, 4, 1, 5, 3], unless_adjacent, :weak, trusted: []).kept_values() == [2, 4]
}

test "a trusted NaN is still set aside, and those that went for its sake are put back" {
  sifting = sift_floats(x => x.is_nan())
  expect sifting.kept == [0, 1, 3, 4] and sifting.order == :total
  expect reasons_in(sifting)
    == [(5, :checked(:equal_hashes), [4, 5]), (2, :checked(:equal_reflexive), [2])]
}

test "if trusted samples conflict among themselves, the one in the most conflicts goes" {
  weak = sift_numbers([50, 100, 104, 108], compare_weights, :weak, trusted: [100, 104, 108])
  expect weak.kept_values() == [50, 100, 104]

  total = sift_numbers([50, 100, 104, 108], compare_weights, :total, trusted: [100, 104, 108])
  expect total.kept_values() == [50, 100, 108]
}

test "a trusted sample's reason is the first law that it breaks with trusted ones" {
  // 104 also breaks ties_alike, which comes first, with 108 and the untrusted 100.
  sifting = sift_numbers([100, 108, 104], compare_weights, :total, trusted: [104, 108])
  expect sifting.kept_values() == [100, 108]
  expect reasons_in(sifting) == [(2, :ties_equal, [1, 2])]
}

test "a trusted sample's reason passes over an untrusted one that was put back" {
  // 1 goes for the sake of 2, and 2 for the sake of 3. Then 1 is put back.
  sifting = sift_numbers([1, 3, 2], unless_adjacent, :weak, trusted: [3, 2])
  expect sifting.kept_values() == [1, 3]
  expect reasons_in(sifting) == [(2, :all_ordered, [1, 2])]

  // 2 is set aside without 1 too.
  expect sift_numbers([3, 2], unless_adjacent, :weak, trusted: [3, 2]).kept_values() == [3]
}

test "an untrusted sample's reason is the earliest with any kept ones" {
  sifting = sift_numbers([1, 3, 2], unless_adjacent, :weak, trusted: each<List<Int>>([3], []))
  expect reasons_in(sifting) == [(2, :all_ordered, [0, 2])]
}

test "the text ends with the trusted sample that stays aside" {
  expect "{sift_numbers([100, 108, 104], compare_weights, :total, trusted: [104, 108])}" == """
    Set aside 1 of 3 samples. The order of the rest is total.

    Tied values must be equal (ties_equal, 1 set aside).
      #2 104
      At #1, #2:
        compare(108, 104) is tied
        equal(108, 104) is false

    Trusted, but set aside:
      #2 104
    """
}

test "the text only speaks of trust if a trusted sample stays aside" {
  expect "{sift_numbers([1, 3, 2], unless_adjacent, :weak, trusted: [3, 2])}".ends_with(
    "is unordered\n\nTrusted, but set aside:\n  #2 2"
  )

  expect "{sift_numbers([1, 3, 2], unless_adjacent, :weak, trusted: each<List<Int>>([3], []))}"
    == """
      Set aside 1 of 3 samples. The order of the rest is total.

      No two values may be unordered (all_ordered, 1 set aside).
        #2 2
        At #0, #2:
          compare(1, 2) is unordered
      """
}

test "a trusted sample is named even if its law's paragraph has no room for it" {
  sifting =
    sift_numbers(List.filled_by(20, i => 100 + i), compare_weights, :total, trusted: [104, 108])
  expect sifting.kept_values() == [104, 113, 118]
  expect reasons_in(sifting).has((8, :ties_equal, [4, 8]))
  expect "{sifting}" == """
    Set aside 17 of 20 samples. The order of the rest is total.

    Tied values must compare alike with any other (ties_alike, 4 set aside).
      #17 117
      #16 116
      #15 115
      #14 114
      At #13, #17, #18:
        compare(113, 117) is tied
        compare(117, 118) is tied
        compare(113, 118) is less

    Tied values must be equal (ties_equal, 13 set aside).
      #11 111
      #10 110
      #9 109
      #12 112
      #5 105
      and 8 more
      At #11, #13:
        compare(111, 113) is tied
        equal(111, 113) is false

    Trusted, but set aside:
      #8 108
    """
}

test "only the first five trusted samples are listed" {
  numbers = List.filled_by(10, i => i)
  untrusting = sift_numbers(numbers, (_, _) => :tied, :total, trusted: [])
  trusting = sift_numbers(numbers, (_, _) => :tied, :total, trusted: numbers)
  expect trusting.kept == [0] and trusting.set_aside == untrusting.set_aside
  expect "{untrusting}" == """
    Set aside 9 of 10 samples. The order of the rest is total.

    Tied values must be equal (ties_equal, 9 set aside).
      #9 9
      #8 8
      #7 7
      #6 6
      #5 5
      and 4 more
      At #0, #9:
        compare(0, 9) is tied
        equal(0, 9) is false
    """
  expect "{trusting}" == """
    {untrusting}

    Trusted, but set aside:
      #9 9
      #8 8
      #7 7
      #6 6
      #5 5
      and 4 more
    """
}

test "the count of further trusted samples has commas, and their positions have none" {
  numbers = List.filled_by(1006, i => i)
  sifting = laws.sift(numbers, (_, _) => false, (_, _) => :unordered, _ => 0, :weak, _ => true)
  ending = "{sifting}".split_text("\n\n")[2].lines()
  expect ending[..2] == ["Trusted, but set aside:", "  #1005 1005"]
  expect ending[6..] == ["  and 1,001 more"]
}

test "five trusted samples are all listed, and a sixth is counted" {
  six = List.filled_by(6, i => i)
  expect "{sift_numbers(six, (_, _) => :tied, :total, trusted: six)}".ends_with(
    "\n\nTrusted, but set aside:\n  #5 5\n  #4 4\n  #3 3\n  #2 2\n  #1 1"
  )

  seven = List.filled_by(7, i => i)
  expect "{sift_numbers(seven, (_, _) => :tied, :total, trusted: seven)}".ends_with(
    "\n\nTrusted, but set aside:\n  #6 6\n  #5 5\n  #4 4\n  #3 3\n  #2 2\n  and 1 more"
  )
}

test "trusted samples are listed as they were set aside, and not by their laws" {
  sifting = laws.sift(
    [1, 2, 3, 4],
    (a, b) => a == b and a != 1,
    (a, b) => Ordering.of(min(a, 2), min(b, 2)),
    _ => 0,
    :total,
    _ => true,
  )

  expect "{sifting}" == """
    Set aside 3 of 4 samples. The order of the rest is total.

    A value must equal itself (equal_reflexive, 1 set aside).
      #0 1
      At #0:
        equal(1, 1) is false

    Tied values must be equal (ties_equal, 2 set aside).
      #3 4
      #2 3
      At #1, #3:
        compare(2, 4) is tied
        equal(2, 4) is false

    Trusted, but set aside:
      #3 4
      #2 3
      #0 1
    """
}

test "trust also decides who goes for a law of equality, however weak the order may be" {
  sifting = laws.sift(
    [100, 104, 108],
    weigh_the_same,
    (_, _) => :tied,
    _ => 0,
    each(:partial, :broken),
    grams => grams > 100,
  )

  expect "{sifting}" == """
    Set aside 1 of 3 samples. The order of the rest is total.

    If a equals b and b equals c, then a must equal c (equal_transitive, 1 set aside).
      #0 100
      At #0, #1, #2:
        equal(100, 104) is true
        equal(104, 108) is true
        equal(100, 108) is false
    """
}
