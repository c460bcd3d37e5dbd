// Why a shortest cycle never uses one sample twice.
part of violations

proof fn shortest_cycle_has_no_repeats(answers: Answers, cycle: [Size]) {
  // "Every other" only covers the lists that code can hold, which a part of this one has to be.
  require cycle.size <= 1 << 48
  require cycles.is_cycle(answers, cycle)
  require every other: List<Size> {
    if cycles.is_cycle(answers, other) { comes_no_later(cycle, other) }
  }

  claim are_different(cycle)

  // The part of a cycle between two visits to one sample would be a shorter cycle.
  prove every i in 0..cycle.size {
    every j in 0..i { cycle[i] != cycle[j] }
  } by {
    if cycle[i] == cycle[j] {
      repeat_closes_a_cycle(answers, cycle, j, i)
      prove comes_no_later(cycle, cycle[j..i])  // That can't be, since the part is shorter.
    }
  }
}

proof fn repeat_closes_a_cycle(answers: Answers, chain: [Size], first: Int, again: Int) {
  require cycles.is_chain(answers, chain), 0 <= first < again < chain.size
  require chain[first] == chain[again]
  claim cycles.is_cycle(answers, chain[first..again])

  // Its steps are the chain's own, including the one back to its start.
  prove every i in first + 1..=again { answers.is_less(chain[i - 1], chain[i]) }
}
