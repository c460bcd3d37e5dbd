// Finds a shortest ordering cycle, by a breadth-first search from each sample.
//
// A chain is a list of samples in which each is less than the next. It's a cycle if its last is
// also less than its first.
import ./answers { Answers }

pub fn shortest_cycle(answers: Answers) -> List<Size>? {
  var shortest: List<Size>? = none
  for start in 0..answers.size {
    size_to_beat = shortest?.size else Int.max_value()
    if shortest_from(answers, start, size_to_beat) is some(cycle) { shortest = cycle }
  }

  shortest
}

// Returns a shortest cycle that begins at `start`, unless it would be no shorter than the one to
// beat.
fn shortest_from(answers: Answers, start: Size, size_to_beat: Int) -> List<Size>? {
  // For each sample, a shortest chain to it from the start. It's empty until one is found.
  var chains = List.filled(answers.size, List<Size>())
  chains[start] = [start]
  for size in 1..size_to_beat {
    if size > 1 and not extend_chains(answers, edit chains, size - 1) { return none }
    for last, chain in chains {
      if chain.size == size and answers.is_less(last, start) { return chain }
    }
  }

  none
}

// Continues each chain of this size to the samples that have no chain yet. Returns whether it
// reached any.
fn extend_chains(answers: Answers, edit chains: [List<Size>], size: Size) -> Bool {
  var has_grown = false
  for last in 0..answers.size {
    if chains[last].size != size { continue }
    for next in 0..answers.size {
      if chains[next].is_empty() and answers.is_less(last, next) {
        chains[next] = chains[last] + [next]
        has_grown = true
      }
    }
  }

  has_grown
}
