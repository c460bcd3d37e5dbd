// Chooses the samples to set aside, one at a time, until there are no conflicts.
import ./answers { Answers }
import ./breaking { are_free }
import ./conflict_counts { total }
import ./conflicts { are_counts, recount }
import ./needs { SiftingLaw }
import ./position_lists { is_split }
import ./trust { is_trusted, trusted_are_last, untrusted_are_harmless, untrusted_have_no_count }

// Returns the samples that are left, in their own order, and those that were set aside, in turn.
pub fn set_aside_in_turn(
  answers: Answers,
  laws: [SiftingLaw],
  trusted: [Bool],
) -> (List<Size>, List<Size>) {
  proved require not laws.has(:checked(:no_cycles)) and trusted.size == answers.size
  claim is_split(answers.size, result.0, result.1)
  claim are_free(answers, laws, result.0)
  claim untrusted_are_harmless(answers, laws, trusted, result.0)
    and trusted_are_last(trusted, result.1)

  var kept = List<Size>.filled_by(answers.size, sample => sample)
  var conflicts_by_sample = conflicts.count_among(answers, laws, kept)
  var aside = List<Size>()
  while find_next(kept, conflicts_by_sample, trusted) is some(at) {
    invariant is_split(answers.size, kept, aside)

    // A conflict that holds trusted samples counts as any other does.
    invariant are_counts(answers, laws, kept, conflicts_by_sample)

    // Once a trusted sample has gone, the untrusted ones that are left stay out of every conflict.
    invariant if aside.any(sample => is_trusted(trusted, sample)) {
      untrusted_have_no_count(trusted, kept, conflicts_by_sample)
        and untrusted_are_harmless(answers, laws, trusted, kept)
    }

    prove if trusted[kept[at]] and not aside.any(sample => is_trusted(trusted, sample)) {
      untrusted_are_harmless(answers, laws, trusted, kept)
    } by {
      trust.no_count_means_harmless(answers, laws, trusted, kept, conflicts_by_sample)
    }

    spec before = kept
    sample = kept.remove(at)
    prove every position in 0..answers.size {
      total(answers, laws, position, [], before)
        == total(answers, laws, position, [], kept) + total(answers, laws, position, [sample], kept)
    } by {
      conflict_counts.total_without(answers, laws, position, before, at)
    }

    recount(answers, laws, sample, kept, -1, edit conflicts_by_sample)
    aside.push(sample)
  }

  proof conflict_counts.no_count_means_no_conflict(answers, laws, kept)
  (kept, aside)
}

// Returns where in `kept` the next sample to set aside is, or none if there are no conflicts.
// Trusted samples go only when the conflicts that are left hold no others, as trust.stet explains.
fn find_next(kept: [Size], by_sample: [Int], trusted: [Bool]) -> Size? {
  proved require every sample in kept { sample < by_sample.size and sample < trusted.size }
  claim if result is some(at) {
    at < kept.size and trusted[kept[at]] == untrusted_have_no_count(trusted, kept, by_sample)
  } else {
    every sample in kept { by_sample[sample] <= 0 }
  }

  find_worst(kept, by_sample, sample => not trusted[sample])
    else find_worst(kept, by_sample, sample => trusted[sample])
}

// Returns where in `kept` the last of the candidates in the most conflicts is, or none if no
// candidate is in any.
fn find_worst(kept: [Size], by_sample: [Int], is_candidate: pure fn(Size) -> Bool) -> Size? {
  claim if result is some(at) {
    at < kept.size and is_candidate(kept[at]) and by_sample[kept[at]] > 0
  } else {
    every sample in kept {
      if is_candidate(sample) { by_sample[sample] <= 0 }
    }
  }

  var worst: Size? = none, most = 1
  for at, sample in kept {
    invariant if worst is some(found) {
      found < at and is_candidate(kept[found]) and by_sample[kept[found]] == most and most > 0
    } else {
      most == 1 and every earlier in kept[..at] {
        if is_candidate(earlier) { by_sample[earlier] <= 0 }
      }
    }

    if by_sample[sample] >= most and is_candidate(sample) {
      worst = at
      most = by_sample[sample]
    }
  }

  worst
}
