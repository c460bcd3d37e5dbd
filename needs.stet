// The laws that sifting goes by, stated in terms of the author's own functions.
import ./definitions { Law, Shape }
import ./kinds { OrderKind }
import ./ordering { Ordering }

// A law that the check tries, or one of two further ones that only a stronger kind of order keeps.
pub type SiftingLaw = checked(Law) | all_ordered | ties_equal

pub fn SiftingLaw.name(self) -> Str {
  match self {
    :checked(law) => law.name
    :all_ordered => "all_ordered"
    :ties_equal => "ties_equal"
  }
}

pub fn SiftingLaw.statement(self) -> Str {
  match self {
    :checked(law) => law.statement
    :all_ordered => "No two values may be unordered"
    :ties_equal => "Tied values must be equal"
  }
}

pub fn SiftingLaw.shape(self) -> Shape {
  match self {
    :checked(law) => law.shape
    :all_ordered | :ties_equal => :pair
  }
}

// Calls the functions on these values, and says whether their answers break the law, as
// `Law.is_broken_by` does. Sifting doesn't use this, and is proved against it.
pub fn SiftingLaw.is_broken_by<T>(
  self,
  values: [T],
  equal: pure fn(T, T) -> Bool,
  compare: pure fn(T, T) -> Ordering,
  hash: pure fn(T) -> u64,
) -> Bool {
  match self {
    :checked(law) => law.is_broken_by(values, equal, compare, hash)
    :all_ordered => values is [a, b] and compare(a, b) == :unordered
    :ties_equal => values is [a, b] and compare(a, b) == :tied and not equal(a, b)
  }
}

// Whether samples are tried against the law, if this kind of order is needed. Cycles are left out,
// since a shortest one always holds a violation of an earlier law.
pub spec fn is_needed(law: SiftingLaw, weakest: OrderKind) -> Bool {
  match law {
    :checked(checked) => checked != :no_cycles
    :all_ordered => weakest is :weak | :total
    :ties_equal => weakest == :total
  }
}

// The law's place in the order of them all.
pub spec fn rank(law: SiftingLaw) -> Int {
  match law {
    :checked(checked) => Int(checked)
    :all_ordered => Law.all.size
    :ties_equal => Law.all.size + 1
  }
}

pub spec fn are_in_order(laws: [SiftingLaw]) -> Bool {
  every j in 0..laws.size {
    every i in 0..j { rank(laws[i]) < rank(laws[j]) }
  }
}

pub fn laws_for(weakest: OrderKind) -> List<SiftingLaw> {
  claim every law: SiftingLaw { result.has(law) == is_needed(law, weakest) }
  claim are_in_order(result)

  var laws = Law.all.filter(law => law != :no_cycles).map(law => SiftingLaw.checked(law))
  if weakest is :weak | :total { laws.push(:all_ordered) }
  if weakest == :total { laws.push(:ties_equal) }
  laws
}
