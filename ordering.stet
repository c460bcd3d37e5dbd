// What a comparison can answer, and adapters for comparators that answer in another way.

// How the first of two values stands to the second. Values that are `tied` take the same place in
// the order, whether or not they're equal. Only a partial order leaves values `unordered`.
pub type Ordering = less | tied | greater | unordered

// Reads the answer of a comparator that returns a negative number, zero or a positive number.
pub fn Ordering.of_sign(sign: Int) -> Ordering {
  if sign < 0 { :less } else if sign > 0 { :greater } else { :tied }
}

// Reads the answers of a sort's "goes before" test, as in `of_before(before(a, b), before(b, a))`.
// If each value goes before the other, both comparisons are `less`, so that the fault is found.
pub fn Ordering.of_before(first_goes_before: Bool, second_goes_before: Bool) -> Ordering {
  if first_goes_before { :less } else if second_goes_before { :greater } else { :tied }
}

// Compares by the type's own `<` and `==`. Values for which neither holds are unordered.
pub fn Ordering.of<T: Ordered>(a: T, b: T) -> Ordering {
  if a < b { :less } else if b < a { :greater } else if a == b { :tied } else { :unordered }
}

// The answer that has to be given when the two values change places.
pub fn Ordering.reversed(self) -> Ordering {
  claim (result == :less) == (self == :greater) and (result == :greater) == (self == :less)
  claim (result == :tied) == (self == :tied)

  match self {
    :less => :greater
    :greater => :less
    :tied | :unordered => self
  }
}
