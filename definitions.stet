// The laws, stated in terms of the author's own functions.
import ./ordering { Ordering }

// The values that it takes to break a law.
pub type Shape = single | pair | triple | cycle

// Breaking a law of order makes the order broken.
pub table Law       | shape: Shape | of_order: Bool | statement: Str {
  equal_reflexive   | :single      | false          | "A value must equal itself"
  equal_symmetric   | :pair        | false          | "If a equals b, then b must equal a"
  equal_transitive  | :triple      | false          | "If a equals b and b equals c, then a must equal c"
  equal_hashes      | :pair        | false          | "Equal values must have the same hash"
  equal_ties        | :pair        | true           | "Equal values must tie"
  compare_reflexive | :single      | true           | "A value must tie with itself"
  compare_symmetric | :pair        | true           | "Swapping two values must reverse their comparison"
  less_transitive   | :triple      | true           | "If a < b and b < c, then a < c"
  ties_alike        | :triple      | true           | "Tied values must compare alike with any other"
  no_cycles         | :cycle       | true           | "A chain of rising values must not return to its start"
}

// Calls the functions on these values, and says whether their answers break the law. That turns a
// counterexample into a regression test. It's false if the law is about another number of values.
//
// The search doesn't use this. It's what the search is proved against, so keep the two apart.
pub fn Law.is_broken_by<T>(
  self,
  values: [T],
  equal: pure fn(T, T) -> Bool,
  compare: pure fn(T, T) -> Ordering,
  hash: pure fn(T) -> u64,
) -> Bool {
  match self {
    :equal_reflexive => values is [a] and not equal(a, a)
    :equal_symmetric => values is [a, b] and equal(a, b) and not equal(b, a)
    :equal_transitive => values is [a, b, c] and equal(a, b) and equal(b, c) and not equal(a, c)
    :equal_hashes => values is [a, b] and equal(a, b) and hash(a) != hash(b)
    :equal_ties => values is [a, b] and equal(a, b) and compare(a, b) != :tied
    :compare_reflexive => values is [a] and compare(a, a) != :tied
    :compare_symmetric => values is [a, b] and compare(b, a) != compare(a, b).reversed()
    :less_transitive => values is [a, b, c]
      and compare(a, b) == :less
      and compare(b, c) == :less
      and compare(a, c) != :less
    :ties_alike => values is [a, b, c] and compare(a, b) == :tied and compare(a, c) != compare(b, c)
    :no_cycles => values.size > 0
      and compare(values[values.size - 1], values[0]) == :less
      and every i in 1..values.size { compare(values[i - 1], values[i]) == :less }
  }
}
