// What the search for a cycle knows as it goes, and why it misses nothing.
part of cycles

spec fn are_chains_from(answers: Answers, start: Int, chains: [List<Size>], max_size: Int) -> Bool {
  chains.size == answers.size and every last, chain in chains {
    chain.size <= max_size
      and if chain.size > 0 {
        is_chain(answers, chain) and chain[0] == start and chain[chain.size - 1] == last
      }
  }
}

spec fn only_added(before: [List<Size>], after: [List<Size>], size: Int) -> Bool {
  after.size == before.size and every i in 0..after.size {
    after[i] == before[i] or (before[i].size == 0 and after[i].size == size)
  }
}

// These are the ends of all the chains of this size, in the order of those chains.
spec fn are_ends(chains: [List<Size>], ends: [Size], size: Int) -> Bool {
  (every last in ends { last < chains.size and chains[last].size == size })
    and (every last in 0..chains.size {
      if chains[last].size == size { ends.has(last) }
    })
    and every j in 0..ends.size {
      every i in 0..j { chains[ends[i]] < chains[ends[j]] }
    }
}

spec fn are_before(chains: [List<Size>], size: Int, limit: [Size]) -> Bool {
  every chain in chains {
    if chain.size == size { chain < limit }
  }
}

// Of the samples before `end`, each that's one step above `last` has a chain that's no later than
// the one through `last`.
spec fn is_extended(answers: Answers, chains: [List<Size>], last: Size, end: Size) -> Bool {
  every next in 0..end {
    if answers.is_less(last, next) {
      chains[next].size > 0 and comes_no_later(chains[next], chains[last] + [next])
    }
  }
}

spec fn is_extended_below(answers: Answers, chains: [List<Size>], size: Int) -> Bool {
  every last in 0..answers.size {
    if 0 < chains[last].size < size { is_extended(answers, chains, last, answers.size) }
  }
}

spec fn never_returns_below(
  answers: Answers,
  start: Size,
  chains: [List<Size>],
  size: Int,
) -> Bool {
  every last in 0..answers.size {
    if 0 < chains[last].size < size { not answers.is_less(last, start) }
  }
}

spec fn no_cycle_below(answers: Answers, start: Size, size: Int) -> Bool {
  every cycle: List<Size> {
    if is_cycle(answers, cycle) and cycle[0] == start { cycle.size >= size }
  }
}

spec fn no_cycle_before(answers: Answers, start: Size, cycle: [Size]) -> Bool {
  every other: List<Size> {
    if is_cycle(answers, other) and other[0] == start { comes_no_later(cycle, other) }
  }
}

// The search reaches each sample of a cycle no later than the cycle does, and so would have seen
// the step back to the start.
proof fn search_misses_nothing(answers: Answers, start: Size, chains: [List<Size>], size: Int) {
  require chains.size == answers.size, start < answers.size, chains[start] == [start]
  require is_extended_below(answers, chains, size - 1)
  require never_returns_below(answers, start, chains, size)
  claim no_cycle_below(answers, start, size)

  prove every cycle: List<Size> {
    if is_cycle(answers, cycle) and cycle[0] == start and cycle.size < size { false }
  } by {
    keeps_up_with(answers, chains, cycle, cycle.size - 1)
  }
}

// Any other cycle of this size returns from the same end or a later one, and is no earlier than
// that end's chain.
proof fn first_return_is_earliest(
  answers: Answers,
  start: Size,
  chains: [List<Size>],
  ends: [Size],
  size: Int,
  at: Int,
) {
  require chains.size == answers.size, start < answers.size, chains[start] == [start]
  require is_extended_below(answers, chains, size)
  require never_returns_below(answers, start, chains, size)
  require are_ends(chains, ends, size), 0 <= at < ends.size
  require every i in 0..at { not answers.is_less(ends[i], start) }
  claim no_cycle_before(answers, start, chains[ends[at]])

  prove every other: List<Size> {
    if is_cycle(answers, other) and other[0] == start and other.size <= size {
      comes_no_later(chains[ends[at]], other)
    }
  } by {
    keeps_up_with(answers, chains, other, other.size - 1)
    spec last = other[other.size - 1]
    prove chains[last].size == size and other.size == size
  }
}

proof fn keeps_up_with(answers: Answers, chains: [List<Size>], chain: [Size], i: Int) {
  require chains.size == answers.size, is_chain(answers, chain), chains[chain[0]] == [chain[0]]
  require is_extended_below(answers, chains, chain.size), 0 <= i < chain.size
  claim chains[chain[i]].size > 0 and comes_no_later(chains[chain[i]], chain[..i + 1])

  if i > 0 {
    keeps_up_with(answers, chains, chain, i - 1)
    prove is_extended(answers, chains, chain[i - 1], answers.size)
  }
}
