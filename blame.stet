// Counts violations, and ranks the samples by how many they're in.
//
// A violation is a law and a set of samples that breaks it. The set counts once, however many of
// its arrangements break the law, so the counts don't depend on how the samples are listed.
import ./answers { Answers }
import ./counts { tally }
import ./definitions { Law }
import ./violations { pair_breaks, single_breaks, triple_breaks }

// A sample, and the number of violations that it's in.
pub data Suspect { position: Size, violations: Int }

// Returns the number of violations of the law, and adds one to the blame of each sample in each.
//
// Cycles aren't counted. There can be exponentially many, and a shortest one always holds a
// violation of another law, which is counted.
pub fn count_violations(answers: Answers, law: Law, edit blame: [Int]) -> Int? {
  claim counts.is_count_of(answers, law, result)

  match law.shape {
    :single => count_singles(answers, law, edit blame)
    :pair => count_pairs(answers, law, edit blame)
    :triple => count_triples(answers, law, edit blame)
    :cycle => none
  }
}

// Returns the samples that have any blame, the most blamed first, and then the earliest.
pub fn rank(blame: [Int]) -> List<Suspect> {
  var suspects = List<Suspect>()
  for position, violations in blame {
    if violations > 0 { suspects.push(Suspect { position, violations }) }
  }

  suspects.sort_with((a, b) => a.violations > b.violations)
  suspects
}

fn count_singles(answers: Answers, law: Law, edit blame: [Int]) -> Int {
  require law.shape == :single
  claim result == tally(answers, law, none, [], answers.size)

  var count = 0
  for a in 0..answers.size {
    invariant count == tally(answers, law, none, [], a)

    proof counts.single_arrangements(answers, law, a)
    if not single_breaks(answers, law, a) { continue }
    count += 1
    blame[a] += 1
  }

  count
}

fn count_pairs(answers: Answers, law: Law, edit blame: [Int]) -> Int {
  require law.shape == :pair
  claim result == tally(answers, law, none, [], answers.size)

  var count = 0
  for a in 0..answers.size {
    invariant count == tally(answers, law, none, [], a)

    for b in 0..a {
      invariant count == tally(answers, law, none, [], a) + tally(answers, law, none, [a], b)

      proof counts.pair_arrangements(answers, law, a, b)
      if not (pair_breaks(answers, law, a, b) or pair_breaks(answers, law, b, a)) { continue }
      count += 1
      for position in [a, b] { blame[position] += 1 }
    }
  }

  count
}

fn count_triples(answers: Answers, law: Law, edit blame: [Int]) -> Int {
  require law.shape == :triple
  claim result == tally(answers, law, none, [], answers.size)

  var count = 0
  for a in 0..answers.size {
    invariant count == tally(answers, law, none, [], a)

    for b in 0..a {
      invariant count == tally(answers, law, none, [], a) + tally(answers, law, none, [a], b)

      for c in 0..b {
        invariant count
          == tally(answers, law, none, [], a)
            + tally(answers, law, none, [a], b)
            + tally(answers, law, none, [a, b], c)

        if not some_arrangement_breaks(answers, law, a, b, c) { continue }
        count += 1
        for position in [a, b, c] { blame[position] += 1 }
      }
    }
  }

  count
}

fn some_arrangement_breaks(answers: Answers, law: Law, a: Size, b: Size, c: Size) -> Bool {
  proved require law.shape == :triple and c < b < a < answers.size
  claim result == counts.is_violation(answers, law, [a, b, c])

  proof counts.triple_arrangements(answers, law, a, b, c)
  triple_breaks(answers, law, a, b, c)
    or triple_breaks(answers, law, a, c, b)
    or triple_breaks(answers, law, b, a, c)
    or triple_breaks(answers, law, b, c, a)
    or triple_breaks(answers, law, c, a, b)
    or triple_breaks(answers, law, c, b, a)
}
