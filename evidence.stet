// The calls that show a counterexample to be one. This serves the check too, whose laws are all
// sifting laws.
import ./answers { Answers }
import ./breaking { breaks_sifting_law }
import ./needs { SiftingLaw }
import ./ordering { Ordering }

// A call of one of the author's functions: the positions of its arguments, and then its answer.
pub type Call = equal(Size, Size, Bool) | compare(Size, Size, Ordering) | hash(Size, u64)

pub spec fn is_about(call: Call, positions: [Size]) -> Bool {
  match call {
    :equal(a, b, _) | :compare(a, b, _) => positions.has(a) and positions.has(b)
    :hash(a, _) => positions.has(a)
  }
}

pub spec fn gives(answers: Answers, call: Call) -> Bool {
  match call {
    :equal(a, b, answer) => a < answers.size and b < answers.size and answers.equal(a, b) == answer
    :compare(a, b, answer) =>
      a < answers.size and b < answers.size and answers.compare(a, b) == answer
    :hash(a, answer) => a < answers.size and answers.hash(a) == answer
  }
}

// The calls are true, and their reader needs no others, since any functions at all that gave these
// answers would break the law.
pub spec fn are_evidence(
  answers: Answers,
  law: SiftingLaw,
  positions: [Size],
  calls: [Call],
) -> Bool {
  (every call in calls { is_about(call, positions) and gives(answers, call) })
    and every other: Answers {
      if calls.all(call => gives(other, call)) { breaks_sifting_law(other, law, positions) }
    }
}

// Returns the calls whose answers can't all stand, given a counterexample to the law.
pub fn calls_for(answers: Answers, law: SiftingLaw, positions: [Size]) -> List<Call> {
  claim if breaks_sifting_law(answers, law, positions) {
    are_evidence(answers, law, positions, result)
  }

  match (law, positions) {
    (:checked(:equal_reflexive), [a]) => [equal(answers, a, a)]
    (:checked(:equal_symmetric), [a, b]) => [equal(answers, a, b), equal(answers, b, a)]
    (:checked(:equal_transitive), [a, b, c]) => [
      equal(answers, a, b),
      equal(answers, b, c),
      equal(answers, a, c),
    ]
    (:checked(:equal_hashes), [a, b]) => [equal(answers, a, b), hash(answers, a), hash(answers, b)]
    (:checked(:equal_ties), [a, b]) => [equal(answers, a, b), compare(answers, a, b)]
    (:checked(:compare_reflexive), [a]) => [compare(answers, a, a)]
    (:checked(:compare_symmetric), [a, b]) => [compare(answers, a, b), compare(answers, b, a)]
    (:checked(:less_transitive | :ties_alike), [a, b, c]) => [
      compare(answers, a, b),
      compare(answers, b, c),
      compare(answers, a, c),
    ]
    (:checked(:no_cycles), _) => List.filled_by(positions.size, i => {
      compare(answers, positions[i], positions[(i + 1) % positions.size])
    })
    (:all_ordered, [a, b]) => [compare(answers, a, b)]
    (:ties_equal, [a, b]) => [compare(answers, a, b), equal(answers, a, b)]
    else => panic("the counterexample has the wrong number of samples")
  }
}

fn equal(answers: Answers, a: Size, b: Size) -> Call { :equal(a, b, answers.equal(a, b)) }
fn compare(answers: Answers, a: Size, b: Size) -> Call { :compare(a, b, answers.compare(a, b)) }
fn hash(answers: Answers, a: Size) -> Call { :hash(a, answers.hash(a)) }
