// Proves that the counts don't depend on the order in which the samples are listed.
import ./answers { Answers }
import ./conflict_counts { any_sample_can_go_first, are_same_set, tally_among }
import ./definitions { Law }
import ./needs { SiftingLaw }
import ./violation_counts { includes, is_violation, tally }

// The list has each position once, in any order.
pub spec fn are_all_positions(sources: [Int], size: Int) -> Bool {
  sources.size == size
    and sources.all_distinct(source => source)
    and (every source in sources { 0 <= source < size })
    and every position in 0..size { sources.has(position) }
}

// The second table is about the same samples, and `sources` says where each was in the first.
pub spec fn is_shuffle(answers: Answers, shuffled: Answers, sources: [Int]) -> Bool {
  shuffled.size == answers.size
    and are_all_positions(sources, answers.size)
    and every a in 0..answers.size {
      shuffled.hash(a) == answers.hash(sources[a]) and every b in 0..answers.size {
        shuffled.equal(a, b) == answers.equal(sources[a], sources[b])
          and shuffled.compare(a, b) == answers.compare(sources[a], sources[b])
      }
    }
}

pub proof fn counts_stay(answers: Answers, shuffled: Answers, sources: [Int], law: Law) {
  require is_shuffle(answers, shuffled, sources)
  claim tally(shuffled, law, none, [], answers.size) == tally(answers, law, none, [], answers.size)

  tally_stays(answers, shuffled, sources, law, none)
}

pub proof fn blame_stays(answers: Answers, shuffled: Answers, sources: [Int], position: Size) {
  require is_shuffle(answers, shuffled, sources), position < answers.size
  claim violation_counts.blame_of(shuffled, position)
    == violation_counts.blame_of(answers, sources[position])

  prove every law in Law.all {
    tally(shuffled, law, position, [], shuffled.size)
      == tally(answers, law, sources[position], [], answers.size)
  } by {
    tally_stays(answers, shuffled, sources, law, position)
  }
}

// Counting in the shuffled table is counting in the first one, with its samples taken in another
// order, and that order doesn't matter.
proof fn tally_stays(answers: Answers, shuffled: Answers, sources: [Int], law: Law, member: Int?) {
  require is_shuffle(answers, shuffled, sources)
  require if member is some(position) { 0 <= position < answers.size }
  claim tally(shuffled, law, member, [], answers.size)
    == tally(answers, law, source_of(sources, member), [], answers.size)

  source = source_of(sources, member)
  tally_by_sources(answers, shuffled, sources, law, member, [], [], answers.size)
  prove every x in 0..answers.size { range_list(0, answers.size).has(x) }

  any_order_will_do(answers, :checked(law), source, [], sources, range_list(0, answers.size))
  tally_in_order(answers, law, source, [], answers.size)
}

spec fn source_of(sources: [Int], member: Int?) -> Int? {
  if member is some(position) { sources.get(position) } else { none }
}

proof fn tally_in_order(answers: Answers, law: Law, member: Int?, chosen: [Int], end: Size) {
  decreases end
  claim tally(answers, law, member, chosen, end)
    == tally_among(answers, :checked(law), member, chosen, range_list(0, end))

  if end > 0 {
    tally_in_order(answers, law, member, chosen, end - 1)
    tally_in_order(answers, law, member, chosen + [end - 1], end - 1)
  }
}

proof fn tally_by_sources(
  answers: Answers,
  shuffled: Answers,
  sources: [Int],
  law: Law,
  member: Int?,
  chosen: [Int],
  moved: [Int],
  end: Size,
) {
  require is_shuffle(answers, shuffled, sources), end <= answers.size
  require if member is some(position) { 0 <= position < answers.size }
  require are_moved(sources, chosen, moved), every position in chosen { end <= position }
  decreases end
  claim tally(shuffled, law, member, chosen, end)
    == tally_among(answers, :checked(law), source_of(sources, member), moved, sources[..end])

  if end == 0 {
    violation_stays(answers, shuffled, sources, law, chosen, moved)
  } else {
    last = end - 1
    tally_by_sources(answers, shuffled, sources, law, member, chosen, moved, last)
    tally_by_sources(
      answers,
      shuffled,
      sources,
      law,
      member,
      chosen + [last],
      moved + [sources[last]],
      last,
    )
  }
}

spec fn are_moved(sources: [Int], chosen: [Int], moved: [Int]) -> Bool {
  moved.size == chosen.size
    and chosen.all_distinct(position => position)
    and every i, position in chosen {
      0 <= position < sources.size and moved[i] == sources[position]
    }
}

proof fn violation_stays(
  answers: Answers,
  shuffled: Answers,
  sources: [Int],
  law: Law,
  chosen: [Int],
  moved: [Int],
) {
  require is_shuffle(answers, shuffled, sources), are_moved(sources, chosen, moved)
  claim is_violation(shuffled, law, chosen) == is_violation(answers, law, moved)

  violation_counts.only_one_size_counts(answers, law, moved)
  if law.shape == :single and chosen is [a] {
    prove chosen == [a] and moved == [sources[a]]
    violation_counts.single_arrangements(shuffled, law, a)
  } else if law.shape == :pair and chosen is [a, b] {
    prove chosen == [a, b] and moved == [sources[a], sources[b]]
    violation_counts.pair_arrangements(shuffled, law, a, b)
  } else if law.shape == :triple and chosen is [a, b, c] {
    violation_counts.triple_arrangements(shuffled, law, a, b, c)
    violation_counts.triple_arrangements(answers, law, sources[a], sources[b], sources[c])
  }
}

proof fn any_order_will_do(
  answers: Answers,
  law: SiftingLaw,
  member: Int?,
  chosen: [Int],
  rest: [Int],
  other: [Int],
) {
  require are_same_set(rest, other), rest.all_distinct(x => x), other.all_distinct(x => x)
  decreases rest.size
  claim tally_among(answers, law, member, chosen, rest)
    == tally_among(answers, law, member, chosen, other)

  if rest.last() is some(last) and other.find(last) is some(at) {
    any_sample_can_go_first(answers, law, member, chosen, other, at)
    any_order_will_do(answers, law, member, chosen, rest[..rest.size - 1], other.without(at))
    any_order_will_do(
      answers,
      law,
      member,
      chosen + [last],
      rest[..rest.size - 1],
      other.without(at),
    )
  }
}
