// Counts the conflicts that each sample is in, as sifting sets samples aside.
//
// A conflict is a law and a set of different samples that breaks it, however they're arranged.
import ./answers { Answers }
import ./blame
import ./breaking { breaks_sifting_law }
import ./conflict_counts { tally_among, total }
import ./definitions { Law }
import ./needs { SiftingLaw }
import ./position_lists { is_rising }
import ./violations

// Returns the laws that there may be conflicts with. Counting under a law about three values takes
// cubic time, which the check only spends on one that's broken, so sifting has to skip the rest
// too.
pub fn laws_at_stake(answers: Answers, laws: [SiftingLaw]) -> List<SiftingLaw> {
  claim every law in result { laws.has(law) }
  claim every law in laws {
    result.has(law)
      or every positions: List<Size> { not breaks_sifting_law(answers, law, positions) }
  }

  claim if needs.are_in_order(laws) { needs.are_in_order(result) }

  laws.filter(law => match law {
    :checked(checked) => violations.counterexample(answers, checked) is not none
    :all_ordered | :ties_equal => true
  })
}

// Returns, for each position, the number of conflicts among these samples that it's in.
pub fn count_among(answers: Answers, laws: [SiftingLaw], samples: [Size]) -> List<Int> {
  proved require not laws.has(:checked(:no_cycles)) and is_rising(answers.size, samples)
  claim are_counts(answers, laws, samples, result)

  var by_sample = List.filled(answers.size, 0)
  for done, sample in samples {
    // The counts are those of the samples so far, as if there were no others.
    invariant are_counts(answers, laws, samples[..done], by_sample)

    recount(answers, laws, sample, samples[..done], 1, edit by_sample)
    prove every position in 0..answers.size {
      total(answers, laws, position, [], samples[..done + 1])
        == total(answers, laws, position, [], samples[..done])
          + total(answers, laws, position, [sample], samples[..done])
    }
  }

  by_sample
}

// Each sample's count is the number of conflicts among the kept samples that it's in.
pub spec fn are_counts(
  answers: Answers,
  laws: [SiftingLaw],
  kept: [Size],
  by_sample: [Int],
) -> Bool {
  by_sample.size == answers.size and every position in 0..answers.size {
    by_sample[position] == total(answers, laws, position, [], kept)
  }
}

// For each conflict that's made of the sample and any of the others, adds `change` to the count of
// each sample in it. That's 1 as the sample joins them, and -1 as it leaves.
pub fn recount(
  answers: Answers,
  laws: [SiftingLaw],
  sample: Size,
  others: [Size],
  change: Int,
  edit by_sample: [Int],
) {
  proved require not laws.has(:checked(:no_cycles)) and by_sample.size == answers.size
  proved require is_rising(answers.size, others)
    and sample < answers.size
    and not others.has(sample)
  claim every position in 0..answers.size {
    by_sample[position]
      == (old by_sample)[position] + change * total(answers, laws, position, [sample], others)
  }

  for done, law in laws {
    invariant every position in 0..answers.size {
      by_sample[position]
        == (old by_sample)[position]
          + change * total(answers, laws[..done], position, [sample], others)
    }

    match law {
      :checked(checked) if checked.shape == :single => {
        if violations.single_breaks(answers, checked, sample) { by_sample[sample] += change }
      }
      :checked(checked) if checked.shape == :triple =>
        recount_triples(answers, checked, sample, others, change, edit by_sample)
      else => recount_pairs(answers, law, sample, others, change, edit by_sample)
    }
  }
}

fn recount_pairs(
  answers: Answers,
  law: SiftingLaw,
  a: Size,
  others: [Size],
  change: Int,
  edit by_sample: [Int],
) {
  proved require law.shape() == :pair and by_sample.size == answers.size
  proved require is_rising(answers.size, others) and a < answers.size and not others.has(a)
  claim has_recounted(answers, law, [a], others, change, old by_sample, by_sample)

  for done, b in others {
    invariant has_recounted(answers, law, [a], others[..done], change, old by_sample, by_sample)

    if not (pair_breaks_sifting_law(answers, law, a, b)
        or pair_breaks_sifting_law(answers, law, b, a)) {
      continue
    }

    for position in [a, b] { by_sample[position] += change }
  }
}

fn recount_triples(
  answers: Answers,
  law: Law,
  a: Size,
  others: [Size],
  change: Int,
  edit by_sample: [Int],
) {
  proved require law.shape == :triple and by_sample.size == answers.size
  proved require is_rising(answers.size, others) and a < answers.size and not others.has(a)
  claim has_recounted(answers, :checked(law), [a], others, change, old by_sample, by_sample)

  for done, b in others {
    recount_thirds(answers, law, a, b, others[..done], change, edit by_sample)
  }
}

fn recount_thirds(
  answers: Answers,
  law: Law,
  a: Size,
  b: Size,
  others: [Size],
  change: Int,
  edit by_sample: [Int],
) {
  proved require law.shape == :triple and by_sample.size == answers.size
  proved require a != b and a < answers.size and b < answers.size
  proved require every c in others { c != a and c != b and c < answers.size }
  claim has_recounted(answers, :checked(law), [a, b], others, change, old by_sample, by_sample)

  for c in others {
    if not blame.some_arrangement_breaks(answers, law, a, b, c) { continue }
    for position in [a, b, c] { by_sample[position] += change }
  }
}

// Each count has changed once for each conflict of the chosen samples and any of the rest that its
// sample is in.
spec fn has_recounted(
  answers: Answers,
  law: SiftingLaw,
  chosen: [Int],
  rest: [Int],
  change: Int,
  before: [Int],
  after: [Int],
) -> Bool {
  before.size == answers.size and after.size == answers.size and every position in 0..answers.size {
    after[position] == before[position] + change * tally_among(answers, law, position, chosen, rest)
  }
}

pub fn pair_breaks_sifting_law(answers: Answers, law: SiftingLaw, a: Size, b: Size) -> Bool {
  claim if law.shape() == :pair and a < answers.size and b < answers.size {
    result == breaks_sifting_law(answers, law, [a, b])
  }

  match law {
    :checked(checked) => violations.pair_breaks(answers, checked, a, b)
    :all_ordered => a != b and answers.compare(a, b) == :unordered
    :ties_equal => a != b and answers.is_tied(a, b) and not answers.equal(a, b)
  }
}
