// Finds the samples that break one of the check's laws.
//
// A counterexample never names a sample twice. Whenever one could, a law about fewer values is
// broken too, and that says the same thing more simply.
part proofs/violations

import ./answers { Answers }
import ./breaking { is_first_break, is_kept }
import ./cycles
import ./definitions { Law }
import ./position_lists { are_different, comes_no_later }

// Returns the positions of the earliest samples that break the law, among the fewest that do.
pub fn counterexample(answers: Answers, law: Law) -> List<Size>? {
  claim if result is some(found) {
    is_first_break(answers, law, found)
  } else {
    is_kept(answers, law)
  }

  match law.shape {
    :single => first_single(answers, law)
    :pair => first_pair(answers, law)
    :triple => first_triple(answers, law)
    :cycle => {
      cycle = try cycles.shortest_cycle(answers)
      proof shortest_cycle_has_no_repeats(answers, cycle)
      cycle
    }
  }
}

fn first_single(answers: Answers, law: Law) -> List<Size>? {
  require law.shape == :single
  claim if result is some(found) {
    is_first_break(answers, law, found)
  } else {
    is_kept(answers, law)
  }

  for a in 0..answers.size {
    if single_breaks(answers, law, a) { return [a] }
  }

  none
}

fn first_pair(answers: Answers, law: Law) -> List<Size>? {
  require law.shape == :pair
  claim if result is some(found) {
    is_first_break(answers, law, found)
  } else {
    is_kept(answers, law)
  }

  for a in 0..answers.size {
    for b in 0..answers.size {
      if pair_breaks(answers, law, a, b) { return [a, b] }
    }
  }

  none
}

fn first_triple(answers: Answers, law: Law) -> List<Size>? {
  require law.shape == :triple
  claim if result is some(found) {
    is_first_break(answers, law, found)
  } else {
    is_kept(answers, law)
  }

  for a in 0..answers.size {
    invariant every x in 0..a {
      every y in 0..answers.size {
        every z in 0..answers.size { not triple_breaks(answers, law, x, y, z) }
      }
    }

    for b in 0..answers.size {
      if not can_start_triple(answers, law, a, b) { continue }
      for c in 0..answers.size {
        if completes_triple(answers, law, a, b, c) { return [a, b, c] }
      }
    }
  }

  none
}

pub fn single_breaks(answers: Answers, law: Law, a: Size) -> Bool {
  match law {
    :equal_reflexive => not answers.equal(a, a)
    :compare_reflexive => not answers.is_tied(a, a)
    else => panic("the law isn't about one value")
  }
}

pub fn pair_breaks(answers: Answers, law: Law, a: Size, b: Size) -> Bool {
  a != b and match law {
    :equal_symmetric => answers.equal(a, b) and not answers.equal(b, a)
    :equal_hashes => answers.equal(a, b) and answers.hash(a) != answers.hash(b)
    :equal_ties => answers.equal(a, b) and not answers.is_tied(a, b)
    :compare_symmetric => answers.compare(b, a) != answers.compare(a, b).reversed()
    else => panic("the law isn't about two values")
  }
}

pub fn triple_breaks(answers: Answers, law: Law, a: Size, b: Size, c: Size) -> Bool {
  can_start_triple(answers, law, a, b) and completes_triple(answers, law, a, b, c)
}

// The test of a triple is in two halves, so that most pairs need no pass over the third samples.
pub fn can_start_triple(answers: Answers, law: Law, a: Size, b: Size) -> Bool {
  a != b and match law {
    :equal_transitive => answers.equal(a, b)
    :less_transitive => answers.is_less(a, b)
    :ties_alike => answers.is_tied(a, b)
    else => panic("the law isn't about three values")
  }
}

fn completes_triple(answers: Answers, law: Law, a: Size, b: Size, c: Size) -> Bool {
  c != a and c != b and match law {
    :equal_transitive => answers.equal(b, c) and not answers.equal(a, c)
    :less_transitive => answers.is_less(b, c) and not answers.is_less(a, c)
    :ties_alike => answers.compare(a, c) != answers.compare(b, c)
    else => panic("the law isn't about three values")
  }
}
