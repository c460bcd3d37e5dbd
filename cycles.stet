// Finds a shortest ordering cycle, by a breadth-first search from each sample.
part proofs/cycles

import ./answers { Answers }

// A chain is a list of samples in which each is less than the next.
pub spec fn is_chain(answers: Answers, chain: [Size]) -> Bool {
  chain.size > 0
    and (every position in chain { position < answers.size })
    and every i in 1..chain.size { answers.is_less(chain[i - 1], chain[i]) }
}

pub spec fn is_cycle(answers: Answers, cycle: [Size]) -> Bool {
  is_chain(answers, cycle) and answers.is_less(cycle[cycle.size - 1], cycle[0])
}

// The shorter of two lists comes first. Of two that are as long, it's the one with the earlier
// first position, then the earlier second, and so on.
pub spec fn comes_no_later(positions: [Size], other: [Size]) -> Bool {
  positions.size < other.size or (positions.size == other.size and positions <= other)
}

pub fn shortest_cycle(answers: Answers) -> List<Size>? {
  claim if result is some(cycle) { is_cycle(answers, cycle) }
  claim every other: List<Size> {
    if is_cycle(answers, other) { result is some(cycle) and comes_no_later(cycle, other) }
  }

  var shortest: List<Size>? = none
  for start in 0..answers.size {
    invariant every other: List<Size> {
      if is_cycle(answers, other) and other[0] < start {
        shortest is some(cycle) and cycle.size <= other.size
      }
    }

    size_to_beat = shortest?.size else Int.max_value()
    if shortest_from(answers, start, size_to_beat) is some(cycle) { shortest = cycle }
  }

  shortest
}

// Returns a shortest cycle that begins at `start`, unless it would be no shorter than the one to
// beat.
fn shortest_from(answers: Answers, start: Size, size_to_beat: Int) -> List<Size>? {
  require start < answers.size
  claim if result is some(cycle) { is_cycle(answers, cycle) and cycle.size < size_to_beat }
  claim no_cycle_below(answers, start, result?.size else size_to_beat)

  // For each sample, a shortest chain to it from the start. It's empty until one is found.
  var chains = List.filled(answers.size, List<Size>())
  chains[start] = [start]
  for size in 1..size_to_beat {
    invariant chains.size == answers.size and chains[start].size == 1
    invariant are_chains_from(answers, start, chains, max(size - 1, 1))
    invariant is_extended_below(answers, chains, size - 1)
    invariant never_returns_below(answers, start, chains, size)

    if size > 1 and not extend_chains(answers, start, edit chains, size - 1) {
      proof search_misses_nothing(answers, start, chains, size_to_beat)
      return none
    }

    for last, chain in chains {
      if chain.size == size and answers.is_less(last, start) { return chain }
    }

    proof search_misses_nothing(answers, start, chains, size + 1)
  }

  none
}

// Continues each chain of this size to the samples that have no chain yet. Returns whether it
// reached any.
fn extend_chains(answers: Answers, start: Size, edit chains: [List<Size>], size: Int) -> Bool {
  proved require size >= 1 and are_chains_from(answers, start, chains, size)
  claim are_chains_from(answers, start, chains, if result { size + 1 } else { size })
  claim only_added(old chains, chains, size + 1)
  claim every last in 0..answers.size {
    if chains[last].size == size { is_extended(answers, chains, last, answers.size) }
  }

  var has_grown = false
  for last in 0..answers.size {
    if chains[last].size != size { continue }
    for next in 0..answers.size {
      if chains[next].is_empty() and answers.is_less(last, next) {
        chains[next] = chains[last] + [next]
        has_grown = true
      }
    }
  }

  has_grown
}
