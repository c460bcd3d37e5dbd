// Says what kind of order a comparison is.
import ./answers { Answers }
import ./textbook

// From the strongest to the weakest.
pub type OrderKind =
  // Any two values are ordered, and only equal ones tie.
  | total
  // Any two values are ordered or tied, and some that tie aren't equal.
  | weak
  // Some values are unordered.
  | partial
  // The comparison contradicts itself, or separates equal values.
  | broken

// A weak or a partial order has a pair of samples that shows why, and no other kind has one.
pub spec fn is_limiting_pair(answers: Answers, kind: OrderKind, pair: (Size, Size)?) -> Bool {
  match (kind, pair) {
    (:partial, some((a, b))) =>
      a < answers.size and b < answers.size and answers.compare(a, b) == :unordered
    (:weak, some((a, b))) =>
      a < answers.size and b < answers.size and answers.is_tied(a, b) and not answers.equal(a, b)
    (:total | :broken, none) => true
    else => false
  }
}

// Classifies a comparison that keeps the laws of order. If it isn't total, this also returns the
// positions of two samples that show why.
pub fn classify_lawful(answers: Answers) -> (OrderKind, (Size, Size)?) {
  proved require textbook.is_order(answers)
  claim result.0 == textbook.kind_of(answers)
  claim is_limiting_pair(answers, result.0, result.1)

  var unequal_tie: (Size, Size)? = none
  for a in 0..answers.size {
    for b in 0..answers.size {
      if answers.compare(a, b) == :unordered { return (:partial, (a, b)) }
      if unequal_tie is none and answers.is_tied(a, b) and not answers.equal(a, b) {
        unequal_tie = (a, b)
      }
    }
  }

  (if unequal_tie is none { :total } else { :weak }, unequal_tie)
}
