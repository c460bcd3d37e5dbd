// The laws that a kind of order needs add up to just what the textbook means by it.
part of sieve

pub proof fn free_samples_meet(answers: Answers, rest: Answers, weakest: OrderKind, kept: [Size]) {
  require is_rising(answers.size, kept),
    is_part(answers, rest, kept),
    are_free(answers, needs.laws_for(weakest), kept)
  claim textbook.meets(rest, weakest)

  prove every law: SiftingLaw, positions: List<Size> {
    if needs.is_needed(law, weakest) and breaks_sifting_law(rest, law, positions) { false }
  } by {
    break_is_in_the_whole(answers, rest, kept, law, positions)
  }

  prove every law: Law, positions: List<Size> {
    if law != :no_cycles and are_different(positions) { not breaks(rest, law, positions) }
  } by {
    prove not breaks_sifting_law(rest, :checked(law), positions)
  }

  textbook.laws_make_an_order(rest)
  textbook.laws_make_it_hashable(rest)
  prove every a in 0..rest.size {
    every b in 0..rest.size {
      (if weakest is :weak | :total { rest.compare(a, b) != :unordered })
        and if weakest == :total and rest.is_tied(a, b) { rest.equal(a, b) }
    }
  } by {
    prove if weakest is :weak | :total { not breaks_sifting_law(rest, :all_ordered, [a, b]) }
    prove if weakest == :total { not breaks_sifting_law(rest, :ties_equal, [a, b]) }
  }
}

proof fn break_is_in_the_whole(
  answers: Answers,
  rest: Answers,
  kept: [Size],
  law: SiftingLaw,
  positions: List<Size>,
) {
  require is_rising(answers.size, kept), is_part(answers, rest, kept)
  require law != :checked(:no_cycles), breaks_sifting_law(rest, law, positions)
  claim breaks_sifting_law(answers, law, positions.map(position => kept[position]))
}

proof fn needed_law_is_missed(
  answers: Answers,
  weakest: OrderKind,
  law: SiftingLaw,
  positions: [Size],
) {
  require needs.is_needed(law, weakest), breaks_sifting_law(answers, law, positions)
  claim not textbook.meets(answers, weakest)
}
