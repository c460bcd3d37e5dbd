// What the counting knows as it goes.
part of blame

// The count and each sample's new blame cover the sets whose last sample is before `a`, and those
// that add samples before `b` to `a`.
spec fn has_counted(
  answers: Answers,
  law: Law,
  a: Int,
  b: Int,
  count: Int,
  old_blame: [Int],
  blame: [Int],
) -> Bool {
  count == tally_before(answers, law, none, a, b)
    and old_blame.size == answers.size
    and blame.size == answers.size
    and every position in 0..answers.size {
      blame[position] == old_blame[position] + tally_before(answers, law, position, a, b)
    }
}

spec fn tally_before(answers: Answers, law: Law, member: Int?, a: Int, b: Int) -> Int {
  tally(answers, law, member, [], a) + if b > 0 { tally(answers, law, member, [a], b) } else { 0 }
}
