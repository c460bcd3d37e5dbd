// Counts the check's violations, and ranks the samples by how many they're in.
//
// A violation is a law and a set of samples that breaks it. The set counts once, however many of
// its arrangements break the law, so the counts don't depend on how the samples are listed.
part proofs/blame

import ./answers { Answers }
import ./definitions { Law }
import ./violation_counts { tally }
import ./violations { pair_breaks, single_breaks, triple_breaks }

// A sample, and the number of violations that it's in.
pub data Suspect { position: Size, violations: Int }

// The suspects are just the samples that are in violations, each with the number that it's in.
pub spec fn are_suspects_of(answers: Answers, suspects: [Suspect]) -> Bool {
  (every suspect in suspects {
    suspect.position < answers.size
      and suspect.violations == violation_counts.blame_of(answers, suspect.position) > 0
  })
    and every position in 0..answers.size {
      if violation_counts.blame_of(answers, position) > 0 {
        suspects.any(suspect => suspect.position == position)
      }
    }
}

// Those in more violations come first, and those in as many are in the samples' order.
pub spec fn are_ranked(suspects: [Suspect]) -> Bool {
  every j, later in suspects {
    every earlier in suspects[..j] {
      earlier.violations > later.violations
        or (earlier.violations == later.violations and earlier.position < later.position)
    }
  }
}

// Returns the number of violations of the law, and adds one to the blame of each sample in each.
//
// Cycles aren't counted. There can be exponentially many, and a shortest one always holds a
// violation of another law, which is counted.
pub fn count_violations(answers: Answers, law: Law, edit blame: [Int]) -> Int? {
  require blame.size == answers.size
  claim violation_counts.is_count_of(answers, law, result)
  claim every position in 0..answers.size {
    blame[position] == (old blame)[position] + tally(answers, law, position, [], answers.size)
  }

  match law.shape {
    :single => count_singles(answers, law, edit blame)
    :pair => count_pairs(answers, law, edit blame)
    :triple => count_triples(answers, law, edit blame)
    :cycle => none
  }
}

// Returns the samples that have any blame, the most blamed first, and then the earliest.
pub fn rank(blame: [Int]) -> List<Suspect> {
  claim every suspect in result {
    suspect.position < blame.size and suspect.violations == blame[suspect.position] > 0
  }

  claim every position in 0..blame.size {
    if blame[position] > 0 { result.any(suspect => suspect.position == position) }
  }

  claim are_ranked(result)

  var suspects = List<Suspect>()
  for position, violations in blame {
    // They begin in the samples' order, which the sort keeps among those that tie.
    invariant every j, later in suspects {
      every earlier in suspects[..j] { earlier.position < later.position }
    }

    if violations > 0 { suspects.push(Suspect { position, violations }) }
  }

  suspects.sort_with((a, b) => a.violations > b.violations)
  suspects
}

fn count_singles(answers: Answers, law: Law, edit blame: [Int]) -> Int {
  require law.shape == :single
  require blame.size == answers.size
  claim has_counted(answers, law, answers.size, 0, result, old blame, blame)

  var count = 0
  for a in 0..answers.size {
    // The sets among the samples before `a` are done.
    invariant has_counted(answers, law, a, 0, count, old blame, blame)

    if not single_breaks(answers, law, a) { continue }
    count += 1
    blame[a] += 1
  }

  count
}

fn count_pairs(answers: Answers, law: Law, edit blame: [Int]) -> Int {
  require law.shape == :pair
  require blame.size == answers.size
  claim has_counted(answers, law, answers.size, 0, result, old blame, blame)

  var count = 0
  for a in 0..answers.size {
    // The sets among the samples before `a` are done.
    invariant has_counted(answers, law, a, 0, count, old blame, blame)

    for b in 0..a {
      invariant has_counted(answers, law, a, b, count, old blame, blame)

      proof violation_counts.pair_arrangements(answers, law, a, b)
      if not (pair_breaks(answers, law, a, b) or pair_breaks(answers, law, b, a)) { continue }
      count += 1
      for position in [a, b] { blame[position] += 1 }
    }
  }

  count
}

fn count_triples(answers: Answers, law: Law, edit blame: [Int]) -> Int {
  require law.shape == :triple
  require blame.size == answers.size
  claim has_counted(answers, law, answers.size, 0, result, old blame, blame)

  var count = 0
  for a in 0..answers.size {
    // The sets among the samples before `a` are done.
    invariant has_counted(answers, law, a, 0, count, old blame, blame)

    for b in 0..a {
      invariant has_counted(answers, law, a, b, count, old blame, blame)

      count += count_thirds(answers, law, a, b, edit blame)
    }
  }

  count
}

// Counts the violations that are made of these two samples and an earlier one.
fn count_thirds(answers: Answers, law: Law, a: Size, b: Size, edit blame: [Int]) -> Int {
  require law.shape == :triple and b < a < answers.size and blame.size == answers.size
  claim result == tally(answers, law, none, [a, b], b)
  claim every position in 0..answers.size {
    blame[position] == (old blame)[position] + tally(answers, law, position, [a, b], b)
  }

  var count = 0
  for c in 0..b {
    // The third samples before `c` are done.
    invariant count == tally(answers, law, none, [a, b], c)

    // Each sample has been blamed for just the violations so far that it's in.
    invariant every position in 0..answers.size {
      blame[position] == (old blame)[position] + tally(answers, law, position, [a, b], c)
    }

    if not some_arrangement_breaks(answers, law, a, b, c) { continue }
    count += 1
    for position in [a, b, c] { blame[position] += 1 }
  }

  count
}

// Both the check and sifting call this for every triple. As a call, it would slow them by a tenth.
pub inline fn some_arrangement_breaks(
  answers: Answers,
  law: Law,
  a: Size,
  b: Size,
  c: Size,
) -> Bool {
  require law.shape == :triple and a != b and a != c and b != c
  require a < answers.size and b < answers.size and c < answers.size
  claim result == violation_counts.is_violation(answers, law, [a, b, c])

  proof violation_counts.triple_arrangements(answers, law, a, b, c)
  triple_breaks(answers, law, a, b, c)
    or triple_breaks(answers, law, a, c, b)
    or triple_breaks(answers, law, b, a, c)
    or triple_breaks(answers, law, b, c, a)
    or triple_breaks(answers, law, c, a, b)
    or triple_breaks(answers, law, c, b, a)
}
