// Counts the conflicts that each sample is in, and sets samples aside until there are none.
//
// A conflict is a law and a set of different samples that breaks it, however they're arranged.

import ./answers { Answers }
import ./blame
import ./definitions { Law }
import ./needs { SiftingLaw }
import ./tallies { are_free, tally_among, total }
import ./trust { is_trusted, trusted_are_last, untrusted_are_harmless, untrusted_have_no_count }
import ./violations

// Returns the laws that there may be conflicts with. Counting under a law about three values takes
// cubic time, which the check only spends on one that's broken, so sifting has to skip the rest
// too.
pub fn laws_at_stake(answers: Answers, laws: [SiftingLaw]) -> List<SiftingLaw> {
  claim every law in result { laws.has(law) }
  claim every law in laws {
    result.has(law) or every positions: List<Size> { not tallies.breaks(answers, law, positions) }
  }

  claim if needs.are_in_order(laws) { needs.are_in_order(result) }

  laws.filter(law => match law {
    :checked(checked) => violations.counterexample(answers, checked) is not none
    :all_ordered | :ties_equal => true
  })
}

// The kept samples are in rising order, and each sample is either kept or aside, once.
pub spec fn is_split(size: Int, kept: [Size], aside: [Size]) -> Bool {
  is_rising(size, kept)
    and (every sample in aside { sample < size })
    and aside.all_distinct(sample => sample)
    and every sample in 0..size { kept.has(sample) != aside.has(sample) }
}

pub spec fn is_rising(size: Int, samples: [Size]) -> Bool {
  every j in 0..samples.size {
    samples[j] < size and every i in 0..j { samples[i] < samples[j] }
  }
}

// Returns the samples that are left, in their own order, and those that were set aside, in turn.
pub fn remove_all(
  answers: Answers,
  laws: [SiftingLaw],
  trusted: [Bool],
) -> (List<Size>, List<Size>) {
  proved require not laws.has(:checked(:no_cycles)) and trusted.size == answers.size
  claim is_split(answers.size, result.0, result.1)
  claim are_free(answers, laws, result.0)
  claim untrusted_are_harmless(answers, laws, trusted, result.0)
    and trusted_are_last(trusted, result.1)

  var kept = List<Size>(), conflicts_by_sample = List.filled(answers.size, 0)
  for sample in 0..answers.size {
    invariant kept.size == sample and every i in 0..sample { kept[i] == i }

    // The counts are those of the samples so far, as if there were no others.
    invariant are_counts(answers, laws, kept, conflicts_by_sample)

    recount(answers, laws, sample, kept, 1, edit conflicts_by_sample)
    spec before = kept
    kept.push(sample)
    prove every position in 0..answers.size {
      total(answers, laws, position, [], kept)
        == total(answers, laws, position, [], before)
          + total(answers, laws, position, [sample], before)
    }
  }

  var aside = List<Size>()
  while find_next(kept, conflicts_by_sample, trusted) is some(at) {
    invariant is_split(answers.size, kept, aside)

    // A conflict that holds trusted samples counts as any other does.
    invariant are_counts(answers, laws, kept, conflicts_by_sample)

    // Once a trusted sample has gone, the untrusted ones that are left stay out of every conflict.
    invariant if aside.any(sample => is_trusted(trusted, sample)) {
      untrusted_have_no_count(trusted, kept, conflicts_by_sample)
        and untrusted_are_harmless(answers, laws, trusted, kept)
    }

    prove if trusted[kept[at]] and not aside.any(sample => is_trusted(trusted, sample)) {
      untrusted_are_harmless(answers, laws, trusted, kept)
    } by {
      trust.no_count_means_harmless(answers, laws, trusted, kept, conflicts_by_sample)
    }

    spec before = kept
    sample = kept.remove(at)
    prove every position in 0..answers.size {
      total(answers, laws, position, [], before)
        == total(answers, laws, position, [], kept) + total(answers, laws, position, [sample], kept)
    } by {
      tallies.total_without(answers, laws, position, before, at)
    }

    recount(answers, laws, sample, kept, -1, edit conflicts_by_sample)
    aside.push(sample)
  }

  proof tallies.no_count_means_no_conflict(answers, laws, kept)
  (kept, aside)
}

// Each sample's count is the number of conflicts among the kept samples that it's in.
pub spec fn are_counts(
  answers: Answers,
  laws: [SiftingLaw],
  kept: [Size],
  by_sample: [Int],
) -> Bool {
  by_sample.size == answers.size and every position in 0..answers.size {
    by_sample[position] == total(answers, laws, position, [], kept)
  }
}

// Returns where in `kept` the next sample to set aside is, or none if there are no conflicts.
// Trusted samples go only when the conflicts that are left hold no others, as trust.stet explains.
fn find_next(kept: [Size], by_sample: [Int], trusted: [Bool]) -> Size? {
  proved require every sample in kept { sample < by_sample.size and sample < trusted.size }
  claim if result is some(at) {
    at < kept.size and trusted[kept[at]] == untrusted_have_no_count(trusted, kept, by_sample)
  } else {
    every sample in kept { by_sample[sample] <= 0 }
  }

  find_worst(kept, by_sample, sample => not trusted[sample])
    else find_worst(kept, by_sample, sample => trusted[sample])
}

// Returns where in `kept` the last of the candidates in the most conflicts is, or none if no
// candidate is in any.
fn find_worst(kept: [Size], by_sample: [Int], is_candidate: pure fn(Size) -> Bool) -> Size? {
  claim if result is some(at) {
    at < kept.size and is_candidate(kept[at]) and by_sample[kept[at]] > 0
  } else {
    every sample in kept {
      if is_candidate(sample) { by_sample[sample] <= 0 }
    }
  }

  var worst: Size? = none, most = 1
  for at, sample in kept {
    invariant if worst is some(found) {
      found < at and is_candidate(kept[found]) and by_sample[kept[found]] == most and most > 0
    } else {
      most == 1 and every earlier in kept[..at] {
        if is_candidate(earlier) { by_sample[earlier] <= 0 }
      }
    }

    if by_sample[sample] >= most and is_candidate(sample) {
      worst = at
      most = by_sample[sample]
    }
  }

  worst
}

// For each conflict that's made of the sample and any of the others, adds `change` to the count of
// each sample in it. That's 1 as the sample joins them, and -1 as it leaves.
fn recount(
  answers: Answers,
  laws: [SiftingLaw],
  sample: Size,
  others: [Size],
  change: Int,
  edit by_sample: [Int],
) {
  proved require not laws.has(:checked(:no_cycles)) and by_sample.size == answers.size
  proved require is_rising(answers.size, others)
    and sample < answers.size
    and not others.has(sample)
  claim every position in 0..answers.size {
    by_sample[position]
      == (old by_sample)[position] + change * total(answers, laws, position, [sample], others)
  }

  for done, law in laws {
    invariant every position in 0..answers.size {
      by_sample[position]
        == (old by_sample)[position]
          + change * total(answers, laws[..done], position, [sample], others)
    }

    match law {
      :checked(checked) if checked.shape == :single => {
        if violations.single_breaks(answers, checked, sample) { by_sample[sample] += change }
      }
      :checked(checked) if checked.shape == :triple =>
        recount_triples(answers, checked, sample, others, change, edit by_sample)
      else => recount_pairs(answers, law, sample, others, change, edit by_sample)
    }
  }
}

fn recount_pairs(
  answers: Answers,
  law: SiftingLaw,
  a: Size,
  others: [Size],
  change: Int,
  edit by_sample: [Int],
) {
  proved require law.shape() == :pair and by_sample.size == answers.size
  proved require is_rising(answers.size, others) and a < answers.size and not others.has(a)
  claim has_recounted(answers, law, [a], others, change, old by_sample, by_sample)

  for done, b in others {
    invariant has_recounted(answers, law, [a], others[..done], change, old by_sample, by_sample)

    if not (pair_breaks(answers, law, a, b) or pair_breaks(answers, law, b, a)) { continue }
    for position in [a, b] { by_sample[position] += change }
  }
}

fn recount_triples(
  answers: Answers,
  law: Law,
  a: Size,
  others: [Size],
  change: Int,
  edit by_sample: [Int],
) {
  proved require law.shape == :triple and by_sample.size == answers.size
  proved require is_rising(answers.size, others) and a < answers.size and not others.has(a)
  claim has_recounted(answers, :checked(law), [a], others, change, old by_sample, by_sample)

  for done, b in others {
    recount_thirds(answers, law, a, b, others[..done], change, edit by_sample)
  }
}

fn recount_thirds(
  answers: Answers,
  law: Law,
  a: Size,
  b: Size,
  others: [Size],
  change: Int,
  edit by_sample: [Int],
) {
  proved require law.shape == :triple and by_sample.size == answers.size
  proved require a != b and a < answers.size and b < answers.size
  proved require every c in others { c != a and c != b and c < answers.size }
  claim has_recounted(answers, :checked(law), [a, b], others, change, old by_sample, by_sample)

  for c in others {
    if not blame.some_arrangement_breaks(answers, law, a, b, c) { continue }
    for position in [a, b, c] { by_sample[position] += change }
  }
}

// Each count has changed once for each conflict of the chosen samples and any of the rest that its
// sample is in.
spec fn has_recounted(
  answers: Answers,
  law: SiftingLaw,
  chosen: [Int],
  rest: [Int],
  change: Int,
  before: [Int],
  after: [Int],
) -> Bool {
  before.size == answers.size and after.size == answers.size and every position in 0..answers.size {
    after[position] == before[position] + change * tally_among(answers, law, position, chosen, rest)
  }
}

pub fn pair_breaks(answers: Answers, law: SiftingLaw, a: Size, b: Size) -> Bool {
  claim if law.shape() == :pair and a < answers.size and b < answers.size {
    result == tallies.breaks(answers, law, [a, b])
  }

  match law {
    :checked(checked) => violations.pair_breaks(answers, checked, a, b)
    :all_ordered => a != b and answers.compare(a, b) == :unordered
    :ties_equal => a != b and answers.is_tied(a, b) and not answers.equal(a, b)
  }
}
