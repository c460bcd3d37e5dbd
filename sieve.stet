// Decides which samples are kept, and why each of the others stays aside.
part proofs/sieve

import ./answers { Answers, is_part }
import ./breaking { are_free, breaks, breaks_sifting_law }
import ./choosing
import ./conflicts
import ./definitions { Law }
import ./evidence
import ./kinds { OrderKind }
import ./needs { SiftingLaw }
import ./position_lists { are_different, comes_no_later, is_rising, is_split }
import ./reasons { Reason, accuses }
import ./textbook
import ./trust {
  are_peers, conflicts_with_peers, is_trusted, trusted_are_last, untrusted_are_harmless,
}

// A sample that stays aside.
pub data SetAside { position: Size, reason: Reason }

// The reason is the first needed law that the sample breaks, alone or with kept samples that are
// its peers, and the earliest such counterexample. So a trusted sample's holds only trusted ones.
pub spec fn has_first_reason(
  answers: Answers,
  weakest: OrderKind,
  trusted: [Bool],
  kept: [Size],
  sample: SetAside,
) -> Bool {
  reason = sample.reason
  needs.is_needed(reason.law, weakest)
    and accuses(answers, reason.law, reason.positions, sample.position, kept)
    and are_peers(trusted, sample.position, reason.positions)
    and evidence.are_evidence(answers, reason.law, reason.positions, reason.calls)
    and every law: SiftingLaw, positions: List<Size> {
      if needs.is_needed(law, weakest)
          and accuses(answers, law, positions, sample.position, kept)
          and are_peers(trusted, sample.position, positions) {
        needs.rank(reason.law) < needs.rank(law)
          or (reason.law == law and comes_no_later(reason.positions, positions))
      }
    }
}

// Returns the samples that are kept, in their own order, and the others as they were set aside.
// `trusted` says for each sample whether it's trusted.
pub fn separate(
  answers: Answers,
  weakest: OrderKind,
  trusted: [Bool],
) -> (List<Size>, List<SetAside>) {
  proved require trusted.size == answers.size
  claim is_split(answers.size, result.0, result.1.map(sample => sample.position))
  claim are_free(answers, needs.laws_for(weakest), result.0)
  claim every sample in result.1 {
    has_first_reason(answers, weakest, trusted, result.0, sample)
  }

  claim if textbook.meets(answers, weakest) { result.1.is_empty() }

  laws = conflicts.laws_at_stake(answers, needs.laws_for(weakest))
  var (kept, aside) = choosing.set_aside_in_turn(answers, laws, trusted)
  put_back(answers, laws, trusted, edit kept, edit aside)

  // The reasons are found last, since a sample that was put back later may give an earlier one.
  var set_aside = List<SetAside>()
  for position in aside {
    invariant every sample in set_aside {
      has_first_reason(answers, weakest, trusted, kept, sample)
    }

    peers = trust.peers_of(position, kept, trusted)
    reason = reasons.first_reason(answers, laws, position, peers) else {
      prove false  // The kept samples have only grown since this one was refused.
      panic("the sample has no reason to stay aside")
    }

    set_aside.push(SetAside { position, reason })
  }

  prove if set_aside.size > 0 { not textbook.meets(answers, weakest) } by {
    needed_law_is_missed(answers, weakest, set_aside[0].reason.law, set_aside[0].reason.positions)
  }

  (kept, set_aside)
}

// Puts back each sample that makes no conflict with those kept by then, the most recent first.
fn put_back(
  answers: Answers,
  laws: [SiftingLaw],
  trusted: [Bool],
  edit kept: List<Size>,
  edit aside: List<Size>,
) {
  proved require needs.are_in_order(laws) and not laws.has(:checked(:no_cycles))
  proved require is_split(answers.size, kept, aside) and are_free(answers, laws, kept)
  proved require untrusted_are_harmless(answers, laws, trusted, kept)
    and trusted_are_last(trusted, aside)
  claim is_split(answers.size, kept, aside) and are_free(answers, laws, kept)
  claim every sample in aside { conflicts_with_peers(answers, laws, trusted, sample, kept) }

  for at in reverse 0..aside.size {
    invariant are_free(answers, laws, kept)
    invariant every i in at..aside.size {
      conflicts_with_peers(answers, laws, trusted, aside[i], kept)
    }

    // No untrusted sample is put back until every trusted one has been tried.
    invariant trusted_are_last(trusted, aside[..at])
    invariant if at > 0 and is_trusted(trusted, aside[at - 1]) {
      untrusted_are_harmless(answers, laws, trusted, kept)
    }

    if reasons.first_reason(answers, laws, aside[at], kept) is not none { continue }
    kept = position_lists.joined(kept, aside.remove(at))
  }
}
