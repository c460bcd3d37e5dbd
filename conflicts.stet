// Counts the conflicts that each sample is in, and sets samples aside until there are none.
//
// A conflict is a law and a set of different samples that breaks it, however they're arranged.
import ./answers { Answers }
import ./blame
import ./needs { SiftingLaw }
import ./violations

// Returns the laws that there may be conflicts with. Counting under a law about three values takes
// cubic time, which the check only spends on one that's broken, so sifting has to skip the rest
// too.
pub fn laws_at_stake(answers: Answers, laws: [SiftingLaw]) -> List<SiftingLaw> {
  laws.filter(law => match law {
    :checked(checked) => violations.counterexample(answers, checked) is not none
    :all_ordered | :ties_equal => true
  })
}

// Returns the samples that are left, in their own order, and those that were set aside, in turn.
pub fn remove_all(answers: Answers, laws: [SiftingLaw]) -> (List<Size>, List<Size>) {
  var kept = List<Size>(), conflicts_by_sample = List.filled(answers.size, 0)
  for sample in 0..answers.size {
    recount(answers, laws, sample, kept, 1, edit conflicts_by_sample)
    kept.push(sample)
  }

  var aside = List<Size>()
  while find_worst(kept, conflicts_by_sample) is some(at) {
    sample = kept.remove(at)
    recount(answers, laws, sample, kept, -1, edit conflicts_by_sample)
    aside.push(sample)
  }

  (kept, aside)
}

// Returns where in `kept` the last of those in the most conflicts is, or none if there are none.
fn find_worst(kept: [Size], conflicts_by_sample: [Int]) -> Size? {
  var worst: Size? = none, most = 1
  for at, sample in kept {
    if conflicts_by_sample[sample] >= most {
      worst = at
      most = conflicts_by_sample[sample]
    }
  }

  worst
}

// For each conflict that's made of the sample and any of the others, adds `change` to the count of
// each sample in it. That's 1 as the sample joins them, and -1 as it leaves.
fn recount(
  answers: Answers,
  laws: [SiftingLaw],
  sample: Size,
  others: [Size],
  change: Int,
  edit counts: [Int],
) {
  for law in laws {
    match law {
      :checked(checked) if checked.shape == :single => {
        if violations.single_breaks(answers, checked, sample) { counts[sample] += change }
      }
      :checked(checked) if checked.shape == :triple => {
        for at, b in others {
          for c in others[..at] {
            if not blame.some_arrangement_breaks(answers, checked, sample, b, c) { continue }
            for position in [sample, b, c] { counts[position] += change }
          }
        }
      }
      else => {
        for b in others {
          if not (pair_breaks(answers, law, sample, b) or pair_breaks(answers, law, b, sample)) {
            continue
          }

          for position in [sample, b] { counts[position] += change }
        }
      }
    }
  }
}

pub fn pair_breaks(answers: Answers, law: SiftingLaw, a: Size, b: Size) -> Bool {
  match law {
    :checked(checked) => violations.pair_breaks(answers, checked, a, b)
    :all_ordered => a != b and answers.compare(a, b) == :unordered
    :ties_equal => a != b and answers.is_tied(a, b) and not answers.equal(a, b)
  }
}
