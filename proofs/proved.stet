// Why a law is broken in the table just when it's broken by calling the functions again.
part of proved

proof fn replay_agrees(
  answers: Answers,
  functions: Functions,
  samples: [Int],
  law: Law,
  positions: List<Size>,
) {
  require is_table_of(answers, functions, samples), are_among(samples, positions)
  claim breaks(answers, law, positions)
      == functions.break_law(law, positions.map(i => samples[i])) by {
    cases law
  }
}

proof fn sifting_replay_agrees(
  answers: Answers,
  functions: Functions,
  samples: [Int],
  law: SiftingLaw,
  positions: List<Size>,
) {
  require is_table_of(answers, functions, samples), are_among(samples, positions)
  require are_different(positions)
  claim breaks_sifting_law(answers, law, positions)
    == functions.break_sifting_law(law, positions.map(i => samples[i]))

  if law is :checked(checked) {
    replay_agrees(answers, functions, samples, checked, positions)
  }
}
