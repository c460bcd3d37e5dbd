// What sifting promises of the samples that it keeps, and of those that it sets aside.
part of proved

// Sifts the samples, and then checks the kept ones by themselves.
pub fn kept_samples_meet_the_kind(
  functions: Functions,
  samples: [Int],
  weakest: OrderKind,
) -> (Sifting<Int>, Report<Int>) {
  claim result.1.meets(weakest) and result.1.order == result.0.order

  sifting = functions.sift(samples, weakest)
  values = sifting.kept_values()
  report = functions.check(values)
  prove is_part(functions.tabulate(samples), functions.tabulate(values), sifting.kept)
  (sifting, report)
}

// Checks the samples, and also sifts them.
pub fn lawful_samples_are_all_kept(
  functions: Functions,
  samples: [Int],
  weakest: OrderKind,
) -> (Report<Int>, Sifting<Int>) {
  claim if result.0.meets(weakest) { result.1.set_aside.is_empty() }

  (functions.check(samples), functions.sift(samples, weakest))
}

// These are different samples: the one that's aside, and otherwise only kept ones.
spec fn are_with_kept(sifting: Sifting<Int>, aside: Size, positions: [Size]) -> Bool {
  are_among(sifting.samples, positions)
    and are_different(positions)
    and positions.has(aside)
    and every position in positions { position == aside or sifting.kept.has(position) }
}

pub fn reasons_are_true_and_earliest(
  functions: Functions,
  samples: [Int],
  weakest: OrderKind,
) -> Sifting<Int> {
  claim result.samples == samples
  claim is_split(samples.size, result.kept, result.set_aside.map(sample => sample.position))

  // No sample is set aside needlessly.
  claim every sample in result.set_aside {
    needs.is_needed(sample.reason.law, weakest)
      and are_with_kept(result, sample.position, sample.reason.positions)
      and functions.break_sifting_law(
        sample.reason.law,
        sample.reason.positions.map(i => samples[i]),
      )
  }

  // The reason of a trusted sample holds only trusted ones.
  claim every sample in result.set_aside {
    if functions.trust(samples[sample.position]) {
      every position in sample.reason.positions { functions.trust(samples[position]) }
    }
  }

  // It has no such reason with an earlier law, or with that law and an earlier counterexample.
  claim every sample in result.set_aside {
    every law: SiftingLaw, positions: List<Size> {
      if needs.is_needed(law, weakest)
          and are_with_kept(result, sample.position, positions)
          and (not functions.trust(samples[sample.position])
            or positions.all(i => functions.trust(samples[i])))
          and functions.break_sifting_law(law, positions.map(i => samples[i])) {
        needs.rank(sample.reason.law) < needs.rank(law)
          or (sample.reason.law == law and comes_no_later(sample.reason.positions, positions))
      }
    }
  }

  sifting = functions.sift(samples, weakest)
  spec answers = functions.tabulate(samples)
  prove every law: SiftingLaw, positions: List<Size> {
    if are_among(samples, positions) and are_different(positions) {
      breaks_sifting_law(answers, law, positions)
        == functions.break_sifting_law(law, positions.map(i => samples[i]))
    }
  } by {
    sifting_replay_agrees(answers, functions, samples, law, positions)
  }

  sifting
}

// The sample breaks a law that's needed, alone or with kept samples, and all of those are trusted.
spec fn Functions.conflict_among_trusted(
  self,
  sifting: Sifting<Int>,
  weakest: OrderKind,
  sample: Size,
) -> Bool {
  any law: SiftingLaw, positions: List<Size> {
    needs.is_needed(law, weakest)
      and are_with_kept(sifting, sample, positions)
      and positions.all(i => @trust(sifting.samples[i]))
      and @break_sifting_law(law, positions.map(i => sifting.samples[i]))
  }
}

pub fn trusted_never_yield_to_untrusted(
  functions: Functions,
  samples: [Int],
  weakest: OrderKind,
) -> Sifting<Int> {
  claim result.samples == samples

  // A trusted sample is never set aside for the sake of an untrusted one.
  claim every sample, value in samples {
    if functions.trust(value) and not result.kept.has(sample) {
      functions.conflict_among_trusted(result, weakest, sample)
    }
  }

  // Its reason is such a conflict.
  reasons_are_true_and_earliest(functions, samples, weakest)
}
