// Sifts many samples, up to nearly all of which are set aside, and watches the time that it takes.
import laws { OrderKind, Ordering, SetAside, Sifting, SiftingLaw }

// Sifting has taken up to nearly four times as long as a check. The rest is room for a busy
// machine.
const max_checks_per_sifting = 10

// The samples are the numbers from 0.
fn timed_sift(
  size: Size,
  compare: pure fn(Int, Int) -> Ordering,
  weakest: OrderKind,
  time_limit: Duration? = none,
  is_trusted: pure fn(Int) -> Bool = laws.trust_nothing,
) -> Sifting<Int> {
  samples = List.filled_by(size, i => i)
  start = Clock.monotonic()
  report = laws.check(samples, (a, b) => a == b, compare, _ => 0)
  checked = Clock.monotonic()
  sifting = laws.sift(samples, (a, b) => a == b, compare, _ => 0, weakest, is_trusted)
  to_sift = Clock.monotonic() - checked
  to_check = checked - start
  Log.line("{size} samples took {to_check} to check and {to_sift} to sift")
  if to_sift > to_check * max_checks_per_sifting + 1s { panic("sifting was too slow") }
  if time_limit is some(limit) and to_sift >= limit { panic("sifting took over {limit}") }
  if report.meets(weakest) != sifting.set_aside.is_empty() { panic("the check disagrees") }
  sifting
}

fn by_remainder(a: Int, b: Int) -> Ordering {
  if a % 3 == b % 3 { :tied } else if (a + 1) % 3 == b % 3 { :less } else { :greater }
}

// Two of every three numbers tie. One answer is reversed, so that triples have to be counted.
fn in_tied_pairs(a: Int, b: Int) -> Ordering {
  answer = Ordering.of(a * 2 / 3, b * 2 / 3)
  if (a, b) is (1, 3) | (3, 1) { answer.reversed() } else { answer }
}

const remainders_text = """
  Set aside 598 of 600 samples. The order of the rest is total.

  If a < b and b < c, then a < c (less_transitive, 200 set aside).
    #599 599
    #596 596
    #593 593
    #590 590
    #587 587
    and 195 more
    At #0, #1, #599:
      compare(0, 1) is less
      compare(1, 599) is less
      compare(0, 599) is greater

  Tied values must be equal (ties_equal, 398 set aside).
    #598 598
    #597 597
    #595 595
    #594 594
    #592 592
    and 393 more
    At #1, #598:
      compare(1, 598) is tied
      equal(1, 598) is false
  """

// 0 ties with every number, as a NaN may.
fn with_a_wildcard(a: Int, b: Int) -> Ordering {
  if a == 0 or b == 0 { :tied } else { Ordering.of(a, b) }
}

fn sift_with_trust() {
  remainders = timed_sift(600, by_remainder, :total, time_limit: 10s, is_trusted: n => n >= 598)
  if remainders.kept != [598, 599] or remainders.set_aside.size != 598 {
    panic("the trusted samples weren't left alone")
  }

  for SetAside { position, reason } in remainders.set_aside {
    law: SiftingLaw = if position % 3 == 0 { :checked(:less_transitive) } else { :ties_equal }
    if reason.law != law { panic("#{position} has the wrong law") }
    if position == 0 and reason.positions != [0, 598, 599] { panic("#0 has the wrong reason") }
    if position == 1 and reason.positions != [1, 598] { panic("#1 has the wrong reason") }
  }

  // Every untrusted sample goes for the sake of 0. Then 0 has to go too, and they're all put back.
  wildcard = timed_sift(600, with_a_wildcard, :total, is_trusted: n => n <= 2)
  if wildcard.set_aside.map(sample => sample.position) != [0] {
    panic("the untrusted samples weren't put back")
  }
}

fn main() {
  if "{timed_sift(600, by_remainder, :total, time_limit: 10s)}" != remainders_text {
    panic("the text is wrong")
  }

  // The check takes only quadratic time here, since no two samples can start a triple.
  unordered = timed_sift(2000, (a, b) => if a == b { :tied } else { :unordered }, :total)
  if unordered.kept != [0] {
    panic("the first of the unordered samples wasn't left alone")
  }

  // A third are set aside, and no search for a conflict with the many kept can stop early.
  if timed_sift(600, in_tied_pairs, :total).kept.size != 400 {
    panic("one of each pair wasn't kept")
  }

  sift_with_trust()
}
