// What it means to break a law, in terms of the table of answers. The check and sifting are both
// proved against this, so keep it apart from their code.
//
// The lemmas `replay_agrees` and `sifting_replay_agrees` in proofs/proved.stet tie it to
// `Law.is_broken_by` and `SiftingLaw.is_broken_by`, and textbook.stet to what a textbook means by
// an order.
import ./answers { Answers }
import ./cycles
import ./definitions { Law }
import ./needs { SiftingLaw }
import ./position_lists { are_different, comes_no_later }

// In this arrangement, these samples break the law. They needn't be different.
pub spec fn breaks(answers: Answers, law: Law, positions: [Size]) -> Bool {
  (every position in positions { position < answers.size }) and match law {
    :equal_reflexive => positions is [a] and not answers.equal(a, a)
    :equal_symmetric => positions is [a, b] and answers.equal(a, b) and not answers.equal(b, a)
    :equal_transitive => positions is [a, b, c]
      and answers.equal(a, b)
      and answers.equal(b, c)
      and not answers.equal(a, c)
    :equal_hashes =>
      positions is [a, b] and answers.equal(a, b) and answers.hash(a) != answers.hash(b)
    :equal_ties => positions is [a, b] and answers.equal(a, b) and not answers.is_tied(a, b)
    :compare_reflexive => positions is [a] and not answers.is_tied(a, a)
    :compare_symmetric =>
      positions is [a, b] and answers.compare(b, a) != answers.compare(a, b).reversed()
    :less_transitive => positions is [a, b, c]
      and answers.is_less(a, b)
      and answers.is_less(b, c)
      and not answers.is_less(a, c)
    :ties_alike => positions is [a, b, c]
      and answers.is_tied(a, b)
      and answers.compare(a, c) != answers.compare(b, c)
    :no_cycles => cycles.is_cycle(answers, positions)
  }
}

// It's the earliest of the shortest counterexamples, and uses no sample twice.
pub spec fn is_first_break(answers: Answers, law: Law, positions: [Size]) -> Bool {
  breaks(answers, law, positions) and are_different(positions) and every other: List<Size> {
    if breaks(answers, law, other) and (law == :no_cycles or are_different(other)) {
      comes_no_later(positions, other)
    }
  }
}

// No different samples break the law, and nor does any cycle.
pub spec fn is_kept(answers: Answers, law: Law) -> Bool {
  every positions: List<Size> {
    if law == :no_cycles or are_different(positions) { not breaks(answers, law, positions) }
  }
}

// These are different samples, and in this arrangement they break the law.
pub spec fn breaks_sifting_law(answers: Answers, law: SiftingLaw, positions: [Size]) -> Bool {
  are_different(positions)
    and (every position in positions { position < answers.size })
    and match law {
      :checked(checked) => breaks(answers, checked, positions)
      :all_ordered => positions is [a, b] and answers.compare(a, b) == :unordered
      :ties_equal => positions is [a, b] and answers.is_tied(a, b) and not answers.equal(a, b)
    }
}

// None of these samples break any of the laws, alone or together.
pub spec fn are_free(answers: Answers, laws: [SiftingLaw], samples: [Size]) -> Bool {
  every law in laws {
    every positions: List<Size> {
      if breaks_sifting_law(answers, law, positions) {
        not positions.all(position => samples.has(position))
      }
    }
  }
}
