// Checks a thousand samples, in the cases that make each search work hardest, and reads the texts
// of reports and of a sifting of that size. large_sifting.stet has the hard cases for sifting.
import laws { Ordering, Report }

const size = 1000

fn check(compare: pure fn(Int, Int) -> Ordering) -> Report<Int> {
  laws.check(List.filled_by(size, i => i * 7919 % size), (a, b) => a == b, compare, u64.wrap)
}

fn in_one_ring(a: Int, b: Int) -> Ordering {
  if a == b { return :tied }
  if (a + 1) % size == b { :less } else if (b + 1) % size == a { :greater } else { :unordered }
}

fn main() {
  // No search can stop early.
  if not check(Ordering.of).meets(:total) { panic("the integers weren't in a total order") }

  // The only cycle has every sample in it.
  ring = check(in_one_ring)
  if ring.finding(:no_cycles)?.positions.size != size { panic("the ring was missed") }

  // Its steps all read differently, even if every sample is shown alike.
  cycle_lines = ring.describe(_ => "\n").split_text("\n\n")[2].lines()
  if Set.of(cycle_lines[2..]).size != size { panic("the ring's samples weren't told apart") }

  // They still do if the samples are `a`, `a, a` and so on, and many pairs join into one text.
  commas = ring.describe(n => "a" + ", a".repeat(if n % 2 == 0 { n / 2 } else { size - 1 - n / 2 }))
  if Set.of(commas.split_text("\n\n")[2].lines()[2..]).size != size {
    panic("the ring's calls weren't told apart")
  }

  // One sample ties with all the rest, and so is in a violation with any two of them.
  report = check((a, b) => if a == 500 or b == 500 { :tied } else { Ordering.of(a, b) })
  worst = report.suspects[0]
  if report.samples[worst.position] != 500 or worst.violations != 999 * 998 / 2 {
    panic("the wrong sample was blamed")
  }

  // No sample equals itself, so every one is a suspect, and is set aside.
  numbers = List.filled_by(1010, i => i)
  unequal = laws.check(numbers, (_, _) => false, Ordering.of, _ => 0)
  if not "{unequal}".ends_with("\n  and 1,005 more") { panic("the suspects' count is wrong") }
  lines = "{laws.sift(numbers, (_, _) => false, Ordering.of, _ => 0, :weak)}".lines()
  if lines[2] != "A value must equal itself (equal_reflexive, 1,010 set aside)."
      or lines[3] != "  #1009 1009"
      or lines[8] != "  and 1,005 more" {
    panic("the samples that are aside are listed wrongly")
  }
}
