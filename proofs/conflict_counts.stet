// How `tally_among` adds up as samples come and go.
part of conflict_counts

pub spec fn are_same_set(a: [Int], b: [Int]) -> Bool {
  a.size == b.size and (every x in a { b.has(x) }) and every x in b { a.has(x) }
}

pub proof fn any_sample_can_go_first(
  answers: Answers,
  law: SiftingLaw,
  member: Int?,
  chosen: [Int],
  rest: [Int],
  at: Int,
) {
  require 0 <= at < rest.size
  decreases rest.size
  claim tally_among(answers, law, member, chosen, rest)
    == tally_among(answers, law, member, chosen, rest.without(at))
      + tally_among(answers, law, member, chosen + [rest[at]], rest.without(at))

  last = rest[rest.size - 1]
  others = rest[..rest.size - 1]
  if at < others.size {
    any_sample_can_go_first(answers, law, member, chosen, others, at)
    any_sample_can_go_first(answers, law, member, chosen + [last], others, at)
    chosen_is_a_set(
      answers,
      law,
      member,
      chosen + [last] + [rest[at]],
      chosen + [rest[at]] + [last],
      others.without(at),
    )
  }
}

proof fn chosen_is_a_set(
  answers: Answers,
  law: SiftingLaw,
  member: Int?,
  chosen: [Int],
  other: [Int],
  rest: [Int],
) {
  require are_same_set(chosen, other)
  decreases rest.size
  claim tally_among(answers, law, member, chosen, rest)
    == tally_among(answers, law, member, other, rest)

  if rest.last() is some(last) {
    chosen_is_a_set(answers, law, member, chosen, other, rest[..rest.size - 1])
    chosen_is_a_set(answers, law, member, chosen + [last], other + [last], rest[..rest.size - 1])
  } else {
    if law is :checked(checked) {
      prove violation_counts.is_violation(answers, checked, chosen)
        == violation_counts.is_violation(answers, checked, other)
    }
  }
}

// How many samples a conflict has.
spec fn conflict_size(law: SiftingLaw) -> Int {
  if law is :checked(checked) { violation_counts.size_of(checked) } else { 2 }
}

pub proof fn conflicts_have_one_size(answers: Answers, law: SiftingLaw, set: [Int]) {
  about is_conflict(answers, law, set)
  claim if is_conflict(answers, law, set) { set.size == conflict_size(law) }
}

pub proof fn full_conflict_counts_once(
  answers: Answers,
  law: SiftingLaw,
  member: Int?,
  set: [Int],
  rest: [Int],
) {
  about tally_among(answers, law, member, set, rest)

  decreases rest.size

  claim if set.size >= conflict_size(law) {
    tally_among(answers, law, member, set, rest)
      == Int(is_conflict(answers, law, set) and includes(set, member))
  }

  if rest.last() is some(last) {
    full_conflict_counts_once(answers, law, member, set, rest[..rest.size - 1])
    full_conflict_counts_once(answers, law, member, set + [last], rest[..rest.size - 1])
  }
}

pub proof fn total_without(
  answers: Answers,
  laws: [SiftingLaw],
  member: Int,
  rest: [Int],
  at: Int,
) {
  require 0 <= at < rest.size
  claim total(answers, laws, member, [], rest)
    == total(answers, laws, member, [], rest.without(at))
      + total(answers, laws, member, [rest[at]], rest.without(at))

  prove every law in laws {
    tally_among(answers, law, member, [], rest)
      == tally_among(answers, law, member, [], rest.without(at))
        + tally_among(answers, law, member, [rest[at]], rest.without(at))
  } by {
    any_sample_can_go_first(answers, law, member, [], rest, at)
  }
}

// A conflict is counted if each of its samples is chosen or among the rest.
pub proof fn conflict_is_counted(
  answers: Answers,
  law: SiftingLaw,
  member: Int,
  chosen: [Int],
  more: [Int],
  rest: [Int],
) {
  require is_conflict(answers, law, chosen + more), (chosen + more).has(member)
  require more.all_distinct(x => x), every x in more { rest.has(x) }
  decreases rest.size
  claim tally_among(answers, law, member, chosen, rest) > 0

  if more.size > 0 and rest.find(more[0]) is some(at) {
    any_sample_can_go_first(answers, law, member, chosen, rest, at)
    conflict_is_counted(answers, law, member, chosen + [more[0]], more[1..], rest.without(at))
  }
}

pub proof fn no_count_means_no_conflict(answers: Answers, laws: [SiftingLaw], samples: [Size]) {
  require not laws.has(:checked(:no_cycles))
  require every sample in samples { total(answers, laws, sample, [], samples) <= 0 }
  claim are_free(answers, laws, samples)

  prove every law in laws {
    every positions: List<Size> {
      if breaks_sifting_law(answers, law, positions)
          and positions.all(position => samples.has(position)) {
        false
      }
    }
  } by {
    conflict_is_counted(answers, law, positions[0], [], positions, samples)
  }
}
