// Finds why a sample can't join those that are kept.
import ./answers { Answers }
import ./conflicts
import ./definitions { Law }
import ./evidence { Call }
import ./needs { SiftingLaw }
import ./violations

// A law that a sample breaks, alone or with samples that are kept, and a counterexample to it.
pub data Reason {
  law: SiftingLaw,
  // Where the counterexample's values are among all the samples. They're the law's a, b and c.
  positions: List<Size>,
  // The calls on those values whose answers break the law.
  calls: List<Call>,
}

// Returns the earliest counterexample that holds the sample, for the first law that has one. It's
// drawn from `among`, which is in rising order and has the sample in it.
pub fn first_reason(answers: Answers, laws: [SiftingLaw], sample: Size, among: [Size]) -> Reason? {
  for law in laws {
    positions = counterexample(answers, law, sample, among) else continue
    return Reason { law, positions, calls: calls_for(answers, law, positions) }
  }

  none
}

fn counterexample(answers: Answers, law: SiftingLaw, sample: Size, among: [Size]) -> List<Size>? {
  match law {
    :checked(checked) if checked.shape == :single => if violations.single_breaks(
      answers, checked, sample,
    ) {
      [sample]
    } else {
      none
    }
    :checked(checked) if checked.shape == :triple => first_triple(answers, checked, sample, among)
    else => first_pair(answers, law, sample, among)
  }
}

fn first_pair(answers: Answers, law: SiftingLaw, sample: Size, among: [Size]) -> List<Size>? {
  for a in among {
    if a != sample {
      if conflicts.pair_breaks(answers, law, a, sample) { return [a, sample] }
    } else if among.first_where(b => conflicts.pair_breaks(answers, law, a, b)) is some(b) {
      return [a, b]
    }
  }

  none
}

fn first_triple(answers: Answers, law: Law, sample: Size, among: [Size]) -> List<Size>? {
  for a in among {
    for b in among {
      // If neither of the first two is the sample, the third has to be.
      if a != sample and b != sample {
        if violations.triple_breaks(answers, law, a, b, sample) { return [a, b, sample] }
      } else if among.first_where(c => violations.triple_breaks(answers, law, a, b, c)) is some(c) {
        return [a, b, c]
      }
    }
  }

  none
}

fn calls_for(answers: Answers, law: SiftingLaw, positions: [Size]) -> List<Call> {
  match (law, positions) {
    (:checked(checked), _) => evidence.calls_for(answers, checked, positions)
    (:all_ordered, [a, b]) => [evidence.compare(answers, a, b)]
    (:ties_equal, [a, b]) => [evidence.compare(answers, a, b), evidence.equal(answers, a, b)]
    else => panic("the counterexample has the wrong number of samples")
  }
}
