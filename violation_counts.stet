// What the counts in a report mean. The counting in blame.stet is proved against this, so keep the
// two apart.
part proofs/violation_counts

import ./answers { Answers }
import ./breaking { breaks, is_kept }
import ./definitions { Law }
import ./position_lists { are_different }

// A violation is a set of different samples that breaks a law, however they're arranged. Cycles
// aren't counted.
pub spec fn is_violation(answers: Answers, law: Law, set: [Int]) -> Bool {
  opaque
  law != :no_cycles and any arrangement: List<Size> {
    is_arrangement_of(set, arrangement) and breaks(answers, law, arrangement)
  }
}

spec fn is_arrangement_of(set: [Int], arrangement: [Size]) -> Bool {
  arrangement.size == set.size
    and are_different(arrangement)
    and every position in arrangement { set.has(position) }
}

// Counts the violations that are made of the chosen samples and any of those before `end`. Each
// sample is either left out or taken, so each set is met once. If there's a `member`, only the
// violations that it's in are counted.
pub spec fn tally(answers: Answers, law: Law, member: Int?, chosen: [Int], end: Int) -> Int {
  decreases end
  claim result >= 0

  if end <= 0 {
    return Int(is_violation(answers, law, chosen) and includes(chosen, member))
  }

  tally(answers, law, member, chosen, end - 1)
    + tally(answers, law, member, chosen + [end - 1], end - 1)
}

pub spec fn includes(set: [Int], member: Int?) -> Bool {
  if member is some(position) { set.has(position) } else { true }
}

pub spec fn is_count_of(answers: Answers, law: Law, count: Int?) -> Bool {
  if law == :no_cycles {
    count is none
  } else {
    count is some(number) and number == tally(answers, law, none, [], answers.size)
  }
}

// The number of violations that the sample is in, of all the laws.
pub spec fn blame_of(answers: Answers, position: Int) -> Int {
  Law.all.sum(law => tally(answers, law, position, [], answers.size))
}
