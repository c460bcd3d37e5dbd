// Finds the earliest of the shortest ordering cycles, by a breadth-first search from each sample.
part proofs/cycles

import ./answers { Answers }
import ./position_lists { comes_no_later }

// A chain is a list of samples in which each is less than the next.
pub spec fn is_chain(answers: Answers, chain: [Size]) -> Bool {
  chain.size > 0
    and (every position in chain { position < answers.size })
    and every i in 1..chain.size { answers.is_less(chain[i - 1], chain[i]) }
}

pub spec fn is_cycle(answers: Answers, cycle: [Size]) -> Bool {
  is_chain(answers, cycle) and answers.is_less(cycle[cycle.size - 1], cycle[0])
}

pub fn shortest_cycle(answers: Answers) -> List<Size>? {
  claim if result is some(cycle) { is_cycle(answers, cycle) }
  claim every other: List<Size> {
    if is_cycle(answers, other) { result is some(cycle) and comes_no_later(cycle, other) }
  }

  var shortest: List<Size>? = none
  for start in 0..answers.size {
    invariant every other: List<Size> {
      if is_cycle(answers, other) and other[0] < start {
        shortest is some(cycle) and comes_no_later(cycle, other)
      }
    }

    invariant if shortest is some(cycle) { is_cycle(answers, cycle) and cycle[0] < start }

    size_to_beat = shortest?.size else Int.max_value()
    if shortest_from(answers, start, size_to_beat) is some(cycle) { shortest = cycle }
  }

  shortest
}

// Returns the earliest of the shortest cycles that begin at `start`, unless it would be no shorter
// than the one to beat.
fn shortest_from(answers: Answers, start: Size, size_to_beat: Int) -> List<Size>? {
  require start < answers.size
  claim if result is some(cycle) {
    is_cycle(answers, cycle) and cycle[0] == start and cycle.size < size_to_beat
  }

  claim if result is some(cycle) {
    no_cycle_before(answers, start, cycle)
  } else {
    no_cycle_below(answers, start, size_to_beat)
  }

  // For each sample, the earliest of the shortest chains to it from the start. It's empty until one
  // is found.
  var chains = List.filled(answers.size, List<Size>())
  chains[start] = [start]

  // Where the longest chains end. They're in the order of those chains, and not of their own
  // positions, so the first to reach a sample or return to the start is the earliest that does.
  var ends: List<Size> = [start]
  for size in 1..size_to_beat {
    invariant are_chains_from(answers, start, chains, max(size - 1, 1))
    invariant are_ends(chains, ends, max(size - 1, 1))
    invariant is_extended_below(answers, chains, size - 1)
    invariant never_returns_below(answers, start, chains, size)

    if size > 1 {
      ends = extend_chains(answers, start, edit chains, ends, size - 1)
    }

    prove is_extended_below(answers, chains, size)
    if ends.is_empty() {
      proof search_misses_nothing(answers, start, chains, size_to_beat)
      return none
    }

    for at, last in ends {
      invariant every i in 0..at { not answers.is_less(ends[i], start) }

      if answers.is_less(last, start) {
        proof first_return_is_earliest(answers, start, chains, ends, size, at)
        return chains[last]
      }
    }
  }

  none
}

// Continues the chains with these ends to the samples that have no chain yet, and returns those
// samples in the order that they were reached.
fn extend_chains(
  answers: Answers,
  start: Size,
  edit chains: [List<Size>],
  ends: [Size],
  size: Int,
) -> List<Size> {
  proved require size >= 1 and are_chains_from(answers, start, chains, size)
  proved require are_ends(chains, ends, size)
  claim are_chains_from(answers, start, chains, size + 1)
  claim only_added(old chains, chains, size + 1)
  claim are_ends(chains, result, size + 1)
  claim every last in ends { is_extended(answers, chains, last, answers.size) }

  var reached = List<Size>()
  for at, last in ends {
    invariant only_added(old chains, chains, size + 1)

    // The samples that were reached are the ends of the new chains.
    invariant are_ends(chains, reached, size + 1)

    // Each new chain so far comes before the earliest that could go through this end.
    invariant if at < ends.size { are_before(chains, size + 1, chains[ends[at]] + [0]) }

    for next in 0..answers.size {
      // The new chains are made in order.
      invariant are_before(chains, size + 1, chains[last] + [next])

      if chains[next].is_empty() and answers.is_less(last, next) {
        chains[next] = chains[last] + [next]
        reached.push(next)
      }
    }
  }

  reached
}
