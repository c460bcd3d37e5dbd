// How `tally` adds up, in the steps that the counting takes.
part of violation_counts

// How many samples a violation of the law has.
pub spec fn size_of(law: Law) -> Int {
  match law.shape {
    :single => 1
    :pair => 2
    :triple => 3
    :cycle => 0
  }
}

pub proof fn only_one_size_counts(answers: Answers, law: Law, set: [Int]) {
  about is_violation(answers, law, set)
  claim if is_violation(answers, law, set) { law != :no_cycles and set.size == size_of(law) }
}

pub proof fn full_set_counts_once(answers: Answers, law: Law, member: Int?, set: [Int], end: Int) {
  about tally(answers, law, member, set, end)

  decreases end

  claim if set.size >= size_of(law) {
    tally(answers, law, member, set, end)
      == Int(is_violation(answers, law, set) and includes(set, member))
  }

  if end > 0 {
    full_set_counts_once(answers, law, member, set, end - 1)
    full_set_counts_once(answers, law, member, set + [end - 1], end - 1)
  }
}

pub proof fn single_arrangements(answers: Answers, law: Law, a: Size) {
  require law.shape == :single
  claim is_violation(answers, law, [a]) == breaks(answers, law, [a])
}

pub proof fn pair_arrangements(answers: Answers, law: Law, a: Size, b: Size) {
  require law.shape == :pair, a != b
  claim is_violation(answers, law, [a, b])
    == (breaks(answers, law, [a, b]) or breaks(answers, law, [b, a]))
}

pub proof fn triple_arrangements(answers: Answers, law: Law, a: Size, b: Size, c: Size) {
  require law.shape == :triple, a != b, a != c, b != c
  claim is_violation(answers, law, [a, b, c])
    == (breaks(answers, law, [a, b, c])
      or breaks(answers, law, [a, c, b])
      or breaks(answers, law, [b, a, c])
      or breaks(answers, law, [b, c, a])
      or breaks(answers, law, [c, a, b])
      or breaks(answers, law, [c, b, a]))

  prove is_arrangement_of([a, b, c], [a, b, c]) and is_arrangement_of([a, b, c], [a, c, b])
  prove is_arrangement_of([a, b, c], [b, a, c]) and is_arrangement_of([a, b, c], [b, c, a])
  prove is_arrangement_of([a, b, c], [c, a, b]) and is_arrangement_of([a, b, c], [c, b, a])
}

pub proof fn kept_law_counts_nothing(
  answers: Answers,
  law: Law,
  member: Int?,
  set: [Int],
  end: Int,
) {
  require is_kept(answers, law)
  decreases end
  claim tally(answers, law, member, set, end) == 0

  if end > 0 {
    kept_law_counts_nothing(answers, law, member, set, end - 1)
    kept_law_counts_nothing(answers, law, member, set + [end - 1], end - 1)
  }
}
