// What a conflict is, and how many a sample is in. Sifting is proved against this, so keep the two
// apart.
part proofs/conflict_counts

import ./answers { Answers }
import ./breaking { are_free, breaks_sifting_law }
import ./needs { SiftingLaw }
import ./violation_counts { includes }

// A conflict is a set of samples that breaks a law, however they're arranged.
pub spec fn is_conflict(answers: Answers, law: SiftingLaw, set: [Int]) -> Bool {
  opaque
  match law {
    :checked(checked) => violation_counts.is_violation(answers, checked, set)
    :all_ordered | :ties_equal => set is [a, b]
      and 0 <= a < answers.size
      and 0 <= b < answers.size
      and (breaks_sifting_law(answers, law, [a, b]) or breaks_sifting_law(answers, law, [b, a]))
  }
}

// Counts the conflicts that are made of the chosen samples and any of the rest. This is
// `violation_counts.tally`, for any samples in any order.
pub spec fn tally_among(
  answers: Answers,
  law: SiftingLaw,
  member: Int?,
  chosen: [Int],
  rest: [Int],
) -> Int {
  decreases rest.size
  claim result >= 0

  if rest.size == 0 {
    return Int(is_conflict(answers, law, chosen) and includes(chosen, member))
  }

  tally_among(answers, law, member, chosen, rest[..rest.size - 1])
    + tally_among(answers, law, member, chosen + [rest[rest.size - 1]], rest[..rest.size - 1])
}

// The same, under all of these laws.
pub spec fn total(
  answers: Answers,
  laws: [SiftingLaw],
  member: Int,
  chosen: [Int],
  rest: [Int],
) -> Int {
  laws.sum(law => tally_among(answers, law, member, chosen, rest))
}
