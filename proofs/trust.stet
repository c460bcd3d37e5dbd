// An untrusted sample whose count is zero stands in the way of no trusted one.
part of trust

pub proof fn no_count_means_harmless(
  answers: Answers,
  laws: [SiftingLaw],
  trusted: [Bool],
  kept: [Size],
  by_sample: [Int],
) {
  require not laws.has(:checked(:no_cycles))
  require are_counts(answers, laws, kept, by_sample),
    untrusted_have_no_count(trusted, kept, by_sample)
  require every sample in 0..answers.size {
    if is_trusted(trusted, sample) { kept.has(sample) }
  }

  claim untrusted_are_harmless(answers, laws, trusted, kept)

  prove every law in laws {
    every positions: List<Size> {
      every member in positions {
        if breaks_sifting_law(answers, law, positions)
            and positions.all(position => kept.has(position)) {
          is_trusted(trusted, member)
        }
      }
    }
  } by {
    conflict_counts.conflict_is_counted(answers, law, member, [], positions, kept)
  }
}
