// The functions and values that several test files try.
import laws { Ordering }

pub fn by_size(a: Int, b: Int) -> Ordering { Ordering.of(a.abs(), b.abs()) }

// Weights within 5 grams of each other count as the same.
pub fn weigh_the_same(a: Int, b: Int) -> Bool { (a - b).abs() < 5 }

pub fn compare_weights(a: Int, b: Int) -> Ordering {
  if weigh_the_same(a, b) { :tied } else { Ordering.of(a, b) }
}

// Numbers compare by value, and anything else as text.
pub fn compare_names(a: Str, b: Str) -> Ordering {
  if a.to_int() is some(x) and b.to_int() is some(y) { return Ordering.of(x, y) }
  Ordering.of(a, b)
}

pub fn unless_adjacent(a: Int, b: Int) -> Ordering {
  if (a - b).abs() == 1 { :unordered } else { Ordering.of(a, b) }
}

// Each of 0, 1 and 2 is less than the next, and 2 is less than 0. Other numbers go by their
// remainders, so 3 ties with 0.
pub fn in_a_ring(a: Int, b: Int) -> Ordering {
  Ordering.of_before((a + 1) % 3 == b % 3, (b + 1) % 3 == a % 3)
}

// It has no text of its own.
pub type Ticket { pub number: Int }
