// Finds why a sample can't join those that are kept.
import ./answers { Answers }
import ./breaking { breaks_sifting_law }
import ./conflicts
import ./definitions { Law }
import ./evidence { Call }
import ./needs { SiftingLaw }
import ./position_lists { comes_no_later, is_rising, joined }
import ./violations

// A law that a sample breaks, alone or with samples that are kept, and a counterexample to it.
pub data Reason {
  law: SiftingLaw,
  // Where the counterexample's values are among all the samples. They're the law's a, b and c.
  positions: List<Size>,
  // The calls on those values whose answers break the law.
  calls: List<Call>,
}

// These samples break the law, and they're this sample and otherwise only some of the others.
pub spec fn accuses(
  answers: Answers,
  law: SiftingLaw,
  positions: [Size],
  sample: Size,
  others: [Size],
) -> Bool {
  breaks_sifting_law(answers, law, positions)
    and positions.has(sample)
    and every position in positions { position == sample or others.has(position) }
}

pub spec fn is_clear(answers: Answers, law: SiftingLaw, sample: Size, others: [Size]) -> Bool {
  every positions: List<Size> { not accuses(answers, law, positions, sample, others) }
}

// It's the earliest counterexample that accuses the sample, or none if there isn't one.
pub spec fn is_earliest(
  answers: Answers,
  law: SiftingLaw,
  found: List<Size>?,
  sample: Size,
  others: [Size],
) -> Bool {
  if found is some(positions) {
    accuses(answers, law, positions, sample, others) and every other: List<Size> {
      if accuses(answers, law, other, sample, others) { comes_no_later(positions, other) }
    }
  } else {
    is_clear(answers, law, sample, others)
  }
}

// Returns the earliest counterexample that holds the sample and otherwise only kept ones, for the
// first law that has one.
pub fn first_reason(answers: Answers, laws: [SiftingLaw], sample: Size, kept: [Size]) -> Reason? {
  proved require needs.are_in_order(laws) and not laws.has(:checked(:no_cycles))
  proved require is_rising(answers.size, kept) and sample < answers.size and not kept.has(sample)
  claim if result is some(reason) {
    laws.has(reason.law)
      and is_earliest(answers, reason.law, reason.positions, sample, kept)
      and evidence.are_evidence(answers, reason.law, reason.positions, reason.calls)
  }

  claim every law in laws {
    is_clear(answers, law, sample, kept)
      or (result is some(reason) and needs.rank(reason.law) <= needs.rank(law))
  }

  among = joined(kept, sample)

  // An accusation holds the sample anyway, so adding it to the others changes nothing.
  prove every law: SiftingLaw, positions: List<Size> {
    accuses(answers, law, positions, sample, among)
      == accuses(answers, law, positions, sample, kept)
  }

  for law in laws {
    positions = first_accusation(answers, law, sample, among) else continue
    return Reason { law, positions, calls: evidence.calls_for(answers, law, positions) }
  }

  none
}

fn first_accusation(answers: Answers, law: SiftingLaw, sample: Size, among: [Size]) -> List<Size>? {
  proved require law != :checked(:no_cycles)
  proved require is_rising(answers.size, among) and among.has(sample)
  claim is_earliest(answers, law, result, sample, among)

  match law {
    :checked(checked) if checked.shape == :single => {
      if violations.single_breaks(answers, checked, sample) { [sample] } else { none }
    }
    :checked(checked) if checked.shape == :triple =>
      first_accusing_triple(answers, checked, sample, among)
    else => first_accusing_pair(answers, law, sample, among)
  }
}

fn first_accusing_pair(
  answers: Answers,
  law: SiftingLaw,
  sample: Size,
  among: [Size],
) -> List<Size>? {
  proved require law.shape() == :pair
  proved require is_rising(answers.size, among) and among.has(sample)
  claim is_earliest(answers, law, result, sample, among)

  for done, a in among {
    invariant every other: List<Size> {
      if accuses(answers, law, other, sample, among) { not among[..done].has(other[0]) }
    }

    if a != sample {
      if conflicts.pair_breaks_sifting_law(answers, law, a, sample) { return [a, sample] }
    } else if among.first_where(b => conflicts.pair_breaks_sifting_law(answers, law, a, b))
        is some(b) {
      return [a, b]
    }
  }

  none
}

fn first_accusing_triple(answers: Answers, law: Law, sample: Size, among: [Size]) -> List<Size>? {
  proved require law.shape == :triple
  proved require is_rising(answers.size, among) and among.has(sample)
  claim is_earliest(answers, :checked(law), result, sample, among)

  for i, a in among {
    invariant every other: List<Size> {
      if accuses(answers, :checked(law), other, sample, among) { not among[..i].has(other[0]) }
    }

    for j, b in among {
      invariant every other: List<Size> {
        if accuses(answers, :checked(law), other, sample, among) and other[0] == a {
          not among[..j].has(other[1])
        }
      }

      if not violations.can_start_triple(answers, law, a, b) { continue }

      // If neither of the first two is the sample, the third has to be.
      if a != sample and b != sample {
        if violations.triple_breaks(answers, law, a, b, sample) { return [a, b, sample] }
      } else if among.first_where(c => violations.triple_breaks(answers, law, a, b, c)) is some(c) {
        return [a, b, c]
      }
    }
  }

  none
}
