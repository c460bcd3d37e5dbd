// What a check promises of its findings, its verdict and its counts.
part of proved

pub fn counterexamples_are_true_and_earliest(functions: Functions, samples: [Int]) -> Report<Int> {
  claim result.samples == samples

  // Every counterexample breaks its law when the functions are called on it again.
  claim every finding in result.findings {
    are_among(samples, finding.positions)
      and functions.break_law(finding.law, finding.positions.map(i => samples[i]))
  }

  // If any samples break a law then it's reported, with a counterexample that's shorter, or
  // as short and no later. That goes for a cycle whichever of its samples it's written from.
  claim every law: Law, positions: List<Size> {
    if are_among(samples, positions)
        and (law == :no_cycles or are_different(positions))
        and functions.break_law(law, positions.map(i => samples[i])) {
      result.finding(law) is some(finding) and comes_no_later(finding.positions, positions)
    }
  }

  report = functions.check(samples)
  spec answers = functions.tabulate(samples)
  prove every finding in report.findings {
    functions.break_law(finding.law, finding.positions.map(i => samples[i]))
  } by {
    replay_agrees(answers, functions, samples, finding.law, finding.positions)
  }

  prove every law: Law, positions: List<Size> {
    if are_among(samples, positions) and functions.break_law(law, positions.map(i => samples[i])) {
      breaks(answers, law, positions)
    }
  }

  report
}

spec fn Functions.give(self, samples: [Int], call: Call) -> Bool {
  match call {
    :equal(a, b, answer) =>
      a < samples.size and b < samples.size and @equal(samples[a], samples[b]) == answer
    :compare(a, b, answer) =>
      a < samples.size and b < samples.size and @compare(samples[a], samples[b]) == answer
    :hash(a, answer) => a < samples.size and @hash(samples[a]) == answer
  }
}

pub fn calls_are_true_and_complete(
  functions: Functions,
  others: Functions,
  samples: [Int],
) -> Report<Int> {
  // Each call is on the counterexample's samples, and gives the same answer when it's made again.
  claim every finding in result.findings {
    every call in finding.calls {
      evidence.is_about(call, finding.positions) and functions.give(samples, call)
    }
  }

  // No call is missing, since any other functions that give these answers break the law too.
  claim every finding in result.findings {
    if finding.calls.all(call => others.give(samples, call)) {
      are_among(samples, finding.positions)
        and others.break_law(finding.law, finding.positions.map(i => samples[i]))
    }
  }

  report = functions.check(samples)
  spec other_answers = others.tabulate(samples)
  prove every finding in report.findings {
    if finding.calls.all(call => others.give(samples, call)) {
      are_among(samples, finding.positions)
        and others.break_law(finding.law, finding.positions.map(i => samples[i]))
    }
  } by {
    prove finding.calls.all(call => evidence.gives(other_answers, call))
    replay_agrees(other_answers, others, samples, finding.law, finding.positions)
  }

  report
}

pub fn limiting_pair_shows_the_kind(functions: Functions, samples: [Int]) -> Report<Int> {
  claim (result.limiting_pair is not none) == (result.order is :weak | :partial)

  // The first line's reason holds when the functions are called on those samples again.
  claim if result.limiting_pair is some((a, b)) {
    a < samples.size
      and b < samples.size
      and if result.order == :weak {
        functions.compare(samples[a], samples[b]) == :tied
          and not functions.equal(samples[a], samples[b])
      } else {
        functions.compare(samples[a], samples[b]) == :unordered
      }
  }

  functions.check(samples)
}

pub fn only_lawful_functions_pass(
  functions: Functions,
  samples: [Int],
  weakest: OrderKind,
) -> Bool {
  spec answers = functions.tabulate(samples)
  spec kind = textbook.kind_of(answers)

  // A user's test passes exactly when the textbook says that it should.
  claim result
    == (textbook.is_hashable(answers) and match weakest {
      :total => kind == :total
      :weak => kind is :total | :weak
      :partial | :broken => kind != :broken
    })

  // Functions that pass can't scramble a sort, by std's own account of what a sort needs.
  claim if result and weakest is :total | :weak {
    is_strict_weak_order(samples, (a, b) => functions.compare(a, b) == :less)
  }

  // They can't lose a key in a hashed or a sorted map, or merge two keys if the order is total.
  claim if result {
    every a in samples {
      every b in samples {
        if functions.equal(a, b) {
          functions.hash(a) == functions.hash(b) and functions.compare(a, b) == :tied
        } else {
          weakest != :total or functions.compare(a, b) is :less | :greater
        }
      }
    }
  }

  functions.check(samples).meets(weakest)
}

pub fn objections_are_empty_on_a_pass(
  functions: Functions,
  samples: [Int],
  weakest: OrderKind,
) -> Text {
  claim (result == "") == only_lawful_functions_pass(functions, samples, weakest)

  functions.check(samples).objections(weakest)
}

spec fn blame_in(report: Report<Int>, position: Int) -> Int {
  report.suspects.first_where(suspect => suspect.position == position)?.violations else 0
}

// Checks the same samples in two orders. `sources` says where each shuffled one came from.
pub fn counts_ignore_sample_order(
  functions: Functions,
  samples: [Int],
  shuffled: [Int],
  sources: [Int],
) -> (Report<Int>, Report<Int>) {
  proved require shuffling.are_all_positions(sources, samples.size)
  proved require shuffled == sources.map(source => samples[source])

  claim every position, source in sources {
    blame_in(result.1, position) == blame_in(result.0, source)
  }

  claim every first in result.0.findings {
    every second in result.1.findings {
      if first.law == second.law { first.violation_count == second.violation_count }
    }
  }

  report = functions.check(samples)
  shuffled_report = functions.check(shuffled)
  spec answers = functions.tabulate(samples)
  spec shuffled_answers = functions.tabulate(shuffled)
  prove shuffling.is_shuffle(answers, shuffled_answers, sources)
  prove every position, source in sources {
    blame_in(shuffled_report, position) == blame_in(report, source)
  } by {
    shuffling.blame_stays(answers, shuffled_answers, sources, position)
  }

  prove every first in report.findings {
    every second in shuffled_report.findings {
      if first.law == second.law { first.violation_count == second.violation_count }
    }
  } by {
    shuffling.counts_stay(answers, shuffled_answers, sources, first.law)
  }

  (report, shuffled_report)
}
