// Decides which samples are kept, and why each of the others stays aside.
import ./answers { Answers }
import ./conflicts
import ./kinds { OrderKind }
import ./needs { SiftingLaw }
import ./reasons { Reason }

// A sample that stays aside.
pub data SetAside { position: Size, reason: Reason }

// Returns the samples that are kept, in their own order, and the others as they were set aside.
pub fn separate(answers: Answers, weakest: OrderKind) -> (List<Size>, List<SetAside>) {
  laws = conflicts.laws_at_stake(answers, needs.laws_for(weakest))
  var (kept, aside) = conflicts.remove_all(answers, laws)
  put_back(answers, laws, edit kept, edit aside)

  // The reasons are found last, since a sample that was put back later may give an earlier one.
  set_aside = aside.map(position => {
    reason = reasons.first_reason(answers, laws, position, joined(kept, position))
      else panic("the conflict that kept it aside is still there")
    SetAside { position, reason }
  })

  (kept, set_aside)
}

// Puts back each sample that makes no conflict with those kept by then, the most recent first.
fn put_back(answers: Answers, laws: [SiftingLaw], edit kept: List<Size>, edit aside: List<Size>) {
  for at in reverse 0..aside.size {
    among = joined(kept, aside[at])
    if reasons.first_reason(answers, laws, aside[at], among) is not none { continue }
    kept = among
    _ = aside.remove(at)
  }
}

// Returns the kept samples with one more, in rising order.
fn joined(kept: [Size], sample: Size) -> List<Size> {
  var among = copy kept
  among.insert(kept.partition_point(position => position < sample), sample)
  among
}
