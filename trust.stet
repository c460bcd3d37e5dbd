// Why a trusted sample is never set aside for the sake of an untrusted one.
//
// 1. `find_next` only chooses a trusted sample once `untrusted_have_no_count` holds. The first
//    time, all the trusted samples are still kept, so by then `untrusted_are_harmless`. That stays
//    true as more samples go.
// 2. No untrusted sample is in a conflict after that, so `trusted_are_last` among those aside.
// 3. `put_back` begins with the last, so it tries every trusted sample before any untrusted one
//    returns. If it refuses one, the conflict holds only trusted samples, by step 1. So each sample
//    that stays aside `conflicts_with_peers`.
// 4. Its reason is looked for among `peers_of` it, and by step 3 there is one.
//
// `sieve.has_first_reason` claims the outcome. Throughout, `trusted` says for each sample whether
// it's trusted.
part proofs/trust

import ./answers { Answers }
import ./breaking { breaks_sifting_law }
import ./conflict_counts
import ./conflicts { are_counts }
import ./needs { SiftingLaw }
import ./position_lists { is_rising }
import ./reasons { accuses }

pub spec fn is_trusted(trusted: [Bool], sample: Size) -> Bool {
  sample < trusted.size and trusted[sample]
}

spec fn are_trusted(trusted: [Bool], samples: [Size]) -> Bool {
  every sample in samples { is_trusted(trusted, sample) }
}

// A trusted sample's peers are the trusted ones. Every sample is a peer of an untrusted one.
pub spec fn are_peers(trusted: [Bool], sample: Size, others: [Size]) -> Bool {
  not is_trusted(trusted, sample) or are_trusted(trusted, others)
}

// By these counts, no untrusted sample that's kept is in a conflict.
pub spec fn untrusted_have_no_count(trusted: [Bool], kept: [Size], by_sample: [Int]) -> Bool {
  every sample in kept {
    is_trusted(trusted, sample) or (sample < by_sample.size and by_sample[sample] <= 0)
  }
}

// Even if all the trusted samples joined the kept ones, no conflict would hold an untrusted one.
pub spec fn untrusted_are_harmless(
  answers: Answers,
  laws: [SiftingLaw],
  trusted: [Bool],
  kept: [Size],
) -> Bool {
  every law in laws {
    every positions: List<Size> {
      if breaks_sifting_law(answers, law, positions)
          and positions.all(position => kept.has(position) or is_trusted(trusted, position)) {
        are_trusted(trusted, positions)
      }
    }
  }
}

// No untrusted sample comes after a trusted one.
pub spec fn trusted_are_last(trusted: [Bool], aside: [Size]) -> Bool {
  every j in 0..aside.size {
    every i in 0..j {
      if is_trusted(trusted, aside[i]) { is_trusted(trusted, aside[j]) }
    }
  }
}

// The sample breaks one of the laws, alone or with kept samples that are its peers.
pub spec fn conflicts_with_peers(
  answers: Answers,
  laws: [SiftingLaw],
  trusted: [Bool],
  sample: Size,
  kept: [Size],
) -> Bool {
  any law in laws {
    any positions: List<Size> {
      accuses(answers, law, positions, sample, kept) and are_peers(trusted, sample, positions)
    }
  }
}

// Returns the kept samples that this one's reason may hold. A trusted sample never stays aside for
// an untrusted one, so naming one would point its owner at the wrong sample.
pub fn peers_of(sample: Size, kept: [Size], trusted: [Bool]) -> List<Size> {
  proved require is_rising(trusted.size, kept) and sample < trusted.size
  claim is_rising(trusted.size, result) and every other in result { kept.has(other) }
  claim every answers: Answers, law: SiftingLaw, positions: List<Size> {
    accuses(answers, law, positions, sample, result)
      == (accuses(answers, law, positions, sample, kept) and are_peers(trusted, sample, positions))
  }

  kept.filter(other => trusted[other] or not trusted[sample])
}
