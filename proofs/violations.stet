// The laws in terms of the table. The claims of `laws.check` tie these to `Law.is_broken_by`.
part of violations

pub spec fn breaks(answers: Answers, law: Law, positions: [Size]) -> Bool {
  (every position in positions { position < answers.size }) and match law {
    :equal_reflexive => positions is [a] and not answers.equal(a, a)
    :equal_symmetric => positions is [a, b] and answers.equal(a, b) and not answers.equal(b, a)
    :equal_transitive => positions is [a, b, c]
      and answers.equal(a, b)
      and answers.equal(b, c)
      and not answers.equal(a, c)
    :equal_hashes =>
      positions is [a, b] and answers.equal(a, b) and answers.hash(a) != answers.hash(b)
    :equal_ties => positions is [a, b] and answers.equal(a, b) and not answers.is_tied(a, b)
    :compare_reflexive => positions is [a] and not answers.is_tied(a, a)
    :compare_symmetric =>
      positions is [a, b] and answers.compare(b, a) != answers.compare(a, b).reversed()
    :less_transitive => positions is [a, b, c]
      and answers.is_less(a, b)
      and answers.is_less(b, c)
      and not answers.is_less(a, c)
    :ties_alike => positions is [a, b, c]
      and answers.is_tied(a, b)
      and answers.compare(a, c) != answers.compare(b, c)
    :no_cycles => cycles.is_cycle(answers, positions)
  }
}

pub spec fn is_first_break(answers: Answers, law: Law, positions: [Size]) -> Bool {
  breaks(answers, law, positions) and are_different(positions) and every other: List<Size> {
    if breaks(answers, law, other) and (law == :no_cycles or are_different(other)) {
      comes_no_later(positions, other)
    }
  }
}

pub spec fn is_kept(answers: Answers, law: Law) -> Bool {
  every positions: List<Size> {
    if law == :no_cycles or are_different(positions) { not breaks(answers, law, positions) }
  }
}

proof fn shortest_cycle_has_no_repeats(answers: Answers, cycle: [Size]) {
  // "Every other" only covers the lists that code can hold, which a part of this one has to be.
  require cycle.size <= 1 << 48
  require cycles.is_cycle(answers, cycle)
  require every other: List<Size> {
    if cycles.is_cycle(answers, other) { comes_no_later(cycle, other) }
  }

  claim are_different(cycle)

  // The part of a cycle between two visits to one sample would be a shorter cycle.
  prove every i in 0..cycle.size {
    every j in 0..i { cycle[i] != cycle[j] }
  } by {
    if cycle[i] == cycle[j] {
      repeat_closes_a_cycle(answers, cycle, j, i)
      prove comes_no_later(cycle, cycle[j..i])
    }
  }
}

proof fn repeat_closes_a_cycle(answers: Answers, chain: [Size], first: Int, again: Int) {
  require cycles.is_chain(answers, chain), 0 <= first < again < chain.size
  require chain[first] == chain[again]
  claim cycles.is_cycle(answers, chain[first..again])

  // Its steps are the chain's own, including the one back to its start.
  prove every i in first + 1..=again { answers.is_less(chain[i - 1], chain[i]) }
}
