// What the search for a cycle knows as it goes, and why it misses nothing.
part of cycles

spec fn are_chains_from(answers: Answers, start: Int, chains: [List<Size>], max_size: Int) -> Bool {
  chains.size == answers.size and every last, chain in chains {
    chain.size <= max_size
      and if chain.size > 0 {
        is_chain(answers, chain) and chain[0] == start and chain[chain.size - 1] == last
      }
  }
}

spec fn only_added(before: [List<Size>], after: [List<Size>], size: Int) -> Bool {
  after.size == before.size and every i in 0..after.size {
    after[i].size == before[i].size or (before[i].size == 0 and after[i].size == size)
  }
}

// Of the samples before `end`, those that are one step above `last` have been reached in time.
spec fn is_extended(answers: Answers, chains: [List<Size>], last: Size, end: Size) -> Bool {
  every next in 0..end {
    if answers.is_less(last, next) { 0 < chains[next].size <= chains[last].size + 1 }
  }
}

spec fn is_extended_below(answers: Answers, chains: [List<Size>], size: Int) -> Bool {
  every last in 0..answers.size {
    if 0 < chains[last].size < size { is_extended(answers, chains, last, answers.size) }
  }
}

spec fn never_returns_below(
  answers: Answers,
  start: Size,
  chains: [List<Size>],
  size: Int,
) -> Bool {
  every last in 0..answers.size {
    if 0 < chains[last].size < size { not answers.is_less(last, start) }
  }
}

spec fn no_cycle_below(answers: Answers, start: Size, size: Int) -> Bool {
  every cycle: List<Size> {
    if is_cycle(answers, cycle) and cycle[0] == start { cycle.size >= size }
  }
}

// The search reaches each sample of a cycle no later than the cycle does, and so would have seen
// the step back to the start.
proof fn search_misses_nothing(answers: Answers, start: Size, chains: [List<Size>], size: Int) {
  require chains.size == answers.size, start < answers.size, chains[start].size == 1
  require is_extended_below(answers, chains, size - 1)
  require never_returns_below(answers, start, chains, size)
  claim no_cycle_below(answers, start, size)

  prove every cycle: List<Size> {
    if is_cycle(answers, cycle) and cycle[0] == start and cycle.size < size { false }
  } by {
    keeps_up_with(answers, chains, size, cycle, cycle.size - 1)
  }
}

proof fn keeps_up_with(answers: Answers, chains: [List<Size>], size: Int, chain: [Size], i: Int) {
  require chains.size == answers.size, is_chain(answers, chain), chains[chain[0]].size == 1
  require is_extended_below(answers, chains, size - 1), 0 <= i < chain.size < size
  claim 0 < chains[chain[i]].size <= i + 1

  if i > 0 { keeps_up_with(answers, chains, size, chain, i - 1) }
}
