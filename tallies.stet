// What a conflict is, and how many a sample is in. Sifting is proved against this, so keep the two
// apart.
part proofs/tallies

import ./answers { Answers }
import ./counts { includes }
import ./needs { SiftingLaw }
import ./position_lists { are_different }
import ./violations

// These are different samples, and in this arrangement they break the law.
pub spec fn breaks(answers: Answers, law: SiftingLaw, positions: [Size]) -> Bool {
  are_different(positions)
    and (every position in positions { position < answers.size })
    and match law {
      :checked(checked) => violations.breaks(answers, checked, positions)
      :all_ordered => positions is [a, b] and answers.compare(a, b) == :unordered
      :ties_equal => positions is [a, b] and answers.is_tied(a, b) and not answers.equal(a, b)
    }
}

// None of these samples break any of the laws, alone or together.
pub spec fn are_free(answers: Answers, laws: [SiftingLaw], samples: [Size]) -> Bool {
  every law in laws {
    every positions: List<Size> {
      if breaks(answers, law, positions) { not positions.all(position => samples.has(position)) }
    }
  }
}

// A conflict is a set of samples that breaks a law, however they're arranged.
pub spec fn is_conflict(answers: Answers, law: SiftingLaw, set: [Int]) -> Bool {
  opaque
  match law {
    :checked(checked) => counts.is_violation(answers, checked, set)
    :all_ordered | :ties_equal => set is [a, b]
      and 0 <= a < answers.size
      and 0 <= b < answers.size
      and (breaks(answers, law, [a, b]) or breaks(answers, law, [b, a]))
  }
}

// Counts the conflicts that are made of the chosen samples and any of the rest. This is
// `counts.tally`, for any samples in any order.
pub spec fn tally_among(
  answers: Answers,
  law: SiftingLaw,
  member: Int?,
  chosen: [Int],
  rest: [Int],
) -> Int {
  decreases rest.size
  claim result >= 0

  if rest.size == 0 {
    return Int(is_conflict(answers, law, chosen) and includes(chosen, member))
  }

  tally_among(answers, law, member, chosen, rest[..rest.size - 1])
    + tally_among(answers, law, member, chosen + [rest[rest.size - 1]], rest[..rest.size - 1])
}

// The same, under all of these laws.
pub spec fn total(
  answers: Answers,
  laws: [SiftingLaw],
  member: Int,
  chosen: [Int],
  rest: [Int],
) -> Int {
  laws.sum(law => tally_among(answers, law, member, chosen, rest))
}
