// What a textbook means by an equivalence and an order, and proofs that the package's laws add up
// to just that. A law that was missing, or too strict, would fail here.
import ./answers { Answers }
import ./breaking { breaks, is_kept }
import ./definitions { Law }
import ./kinds { OrderKind }
import ./ordering { Ordering }

spec fn is_at_most(answers: Answers, a: Size, b: Size) -> Bool {
  answers.compare(a, b) is :less | :tied
}

// "At most" is reflexive and transitive, holds between equal values, and settles every answer.
pub spec fn is_order(answers: Answers) -> Bool {
  every a in 0..answers.size {
    is_at_most(answers, a, a) and every b in 0..answers.size {
      answers.compare(a, b) == match (is_at_most(answers, a, b), is_at_most(answers, b, a)) {
        (true, true) => Ordering.tied
        (true, false) => :less
        (false, true) => :greater
        (false, false) => :unordered
      }
        and (if answers.equal(a, b) { answers.compare(a, b) == :tied })
        and every c in 0..answers.size {
          if is_at_most(answers, a, b) and is_at_most(answers, b, c) { is_at_most(answers, a, c) }
        }
    }
  }
}

// Equality is an equivalence, and equal values have one hash. Nothing is asked of unequal ones.
pub spec fn is_hashable(answers: Answers) -> Bool {
  every a in 0..answers.size {
    answers.equal(a, a) and every b in 0..answers.size {
      if answers.equal(a, b) {
        answers.equal(b, a) and answers.hash(a) == answers.hash(b) and every c in 0..answers.size {
          if answers.equal(b, c) { answers.equal(a, c) }
        }
      }
    }
  }
}

pub spec fn kind_of(answers: Answers) -> OrderKind {
  if not is_order(answers) { return :broken }
  is_complete = every a in 0..answers.size {
    every b in 0..answers.size { is_at_most(answers, a, b) or is_at_most(answers, b, a) }
  }

  is_antisymmetric = every a in 0..answers.size {
    every b in 0..answers.size {
      if is_at_most(answers, a, b) and is_at_most(answers, b, a) { answers.equal(a, b) }
    }
  }

  if not is_complete { :partial } else if is_antisymmetric { :total } else { :weak }
}

// Equality and the hash are lawful, and the order is of this kind or a stronger one.
pub spec fn meets(answers: Answers, weakest: OrderKind) -> Bool {
  is_hashable(answers) and is_order(answers) and Int(kind_of(answers)) <= Int(weakest)
}

pub proof fn laws_make_an_order(answers: Answers) {
  require every law: Law {
    if law.of_order and law != :no_cycles { is_kept(answers, law) }
  }

  claim is_order(answers)

  prove every a in 0..answers.size { answers.is_tied(a, a) } by {
    prove not breaks(answers, :compare_reflexive, [a])
  }

  prove every a in 0..answers.size {
    every b in 0..answers.size {
      answers.compare(b, a) == answers.compare(a, b).reversed()
        and if answers.equal(a, b) { answers.is_tied(a, b) }
    }
  } by {
    prove not breaks(answers, :compare_symmetric, [a, b])  // This gives the first half.
    prove not breaks(answers, :equal_ties, [a, b])         // This gives the second half.
  }

  prove every a in 0..answers.size {
    every b in 0..answers.size {
      every c in 0..answers.size {
        if is_at_most(answers, a, b) and is_at_most(answers, b, c) { is_at_most(answers, a, c) }
      }
    }
  } by {
    prove not breaks(answers, :ties_alike, [a, b, c])  // This settles a first step that ties.
    prove not breaks(answers, :ties_alike, [b, c, a])

    // That leaves two steps that both rise, and by symmetry they can't end where they began.
    prove if a != c { not breaks(answers, :less_transitive, [a, b, c]) }
  }
}

pub proof fn laws_make_it_hashable(answers: Answers) {
  require every law: Law {
    if not law.of_order { is_kept(answers, law) }
  }

  claim is_hashable(answers)

  prove every a in 0..answers.size { answers.equal(a, a) } by {
    prove not breaks(answers, :equal_reflexive, [a])
  }

  prove every a in 0..answers.size {
    every b in 0..answers.size {
      if answers.equal(a, b) { answers.equal(b, a) and answers.hash(a) == answers.hash(b) }
    }
  } by {
    prove not breaks(answers, :equal_symmetric, [a, b])  // This gives the first half.
    prove not breaks(answers, :equal_hashes, [a, b])     // This gives the second half.
  }

  prove every a in 0..answers.size {
    every b in 0..answers.size {
      every c in 0..answers.size {
        if answers.equal(a, b) and answers.equal(b, c) { answers.equal(a, c) }
      }
    }
  } by {
    prove not breaks(answers, :equal_transitive, [a, b, c])
  }
}

pub proof fn every_break_is_a_fault(answers: Answers, law: Law, positions: [Size]) {
  require breaks(answers, law, positions)
  claim if law.of_order { not is_order(answers) } else { not is_hashable(answers) }
}
