// Checks a comparator for the parts of a file name, which looks reasonable but has a cycle, and
// then checks a mended one.
import laws { Ordering }

// Numbers compare by value, so that 9 comes before 10. Anything else compares as text.
fn compare_naively(a: Str, b: Str) -> Ordering {
  if a.to_int() is some(x) and b.to_int() is some(y) { return Ordering.of(x, y) }
  Ordering.of(a, b)
}

// All the numbers come before all the other names.
fn compare_numbers_first(a: Str, b: Str) -> Ordering {
  match (a.to_int(), b.to_int()) {
    (some(x), some(y)) => Ordering.of(x, y)
    (some(_), none) => :less
    (none, some(_)) => :greater
    (none, none) => Ordering.of(a, b)
  }
}

// Many names share this hash, which is slow but lawful.
fn hash(name: Str) -> u64 { u64(name.size) }

fn main() {
  names: List<Text> = ["2", "9", "09", "10", "11", "1a", "draft"]

  before = laws.check(names, (a, b) => a == b, compare_naively, hash)
  Console.print("Before:\n{before}\n")

  after = laws.check(names, (a, b) => a == b, compare_numbers_first, hash)
  Console.print("After:\n{after}")
}
