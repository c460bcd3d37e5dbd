// A claim about a function that takes closures is proved only for the closures that the package
// passes it. These look their answers up in arbitrary tables, so they stand for any functions.
import ./answers { Answers, is_part, same_answers_make_one_table }
import ./blame
import ./breaking { breaks, breaks_sifting_law }
import ./evidence
import ./kinds
import ./laws { Call, Law, OrderKind, Ordering, Report, Sifting, SiftingLaw }
import ./layout { has_lines }
import ./needs
import ./position_lists { are_different, comes_no_later, is_split }
import ./report_text { report_line_count }
import ./search
import ./shuffling
import ./sieve
import ./sifting_text { sifting_line_count }
import ./textbook

pub data Functions {
  equalities: Set<(Int, Int)>,
  comparisons: Map<(Int, Int), Ordering>,
  hashes: Map<Int, u64>,
  trusted: Set<Int>,
}

fn Functions.equal(self, a: Int, b: Int) -> Bool { @equalities.has((a, b)) }
fn Functions.compare(self, a: Int, b: Int) -> Ordering { @comparisons.get((a, b)) else :unordered }
fn Functions.hash(self, a: Int) -> u64 { @hashes.get(a) else 0 }
fn Functions.trust(self, a: Int) -> Bool { @trusted.has(a) }

fn Functions.break_law(self, law: Law, values: [Int]) -> Bool {
  law.is_broken_by(values, (a, b) => @equal(a, b), (a, b) => @compare(a, b), a => @hash(a))
}

fn Functions.tabulate(self, samples: [Int]) -> Answers {
  Answers.tabulate(samples, (a, b) => @equal(a, b), (a, b) => @compare(a, b), a => @hash(a))
}

fn Functions.check(self, samples: [Int]) -> Report<Int> {
  spec answers = @tabulate(samples)

  // These repeat the claims of `laws.check`, for a table that the proofs below can name.
  claim is_table_of(answers, self, samples) and result.samples == samples
  claim search.are_findings_of(answers, result.findings)
  claim search.have_evidence(answers, result.findings)
  claim search.are_counted(answers, result.findings)
  claim blame.are_suspects_of(answers, result.suspects)
  claim result.order == textbook.kind_of(answers)
  claim kinds.is_limiting_pair(answers, result.order, result.limiting_pair)
  claim result.findings.is_empty() == (textbook.is_order(answers) and textbook.is_hashable(answers))

  prove is_table_of(answers, self, samples)
  prove every given: Answers {
    if is_table_of(given, self, samples) { identical(given, answers) }
  } by {
    same_answers_make_one_table(given, answers)
  }

  laws.check(samples, (a, b) => @equal(a, b), (a, b) => @compare(a, b), a => @hash(a))
}

spec fn are_among(samples: [Int], positions: [Size]) -> Bool {
  every position in positions { position < samples.size }
}

pub fn counterexamples(functions: Functions, samples: [Int]) -> Report<Int> {
  claim result.samples == samples

  // Every counterexample breaks its law when the functions are called on it again.
  claim every finding in result.findings {
    are_among(samples, finding.positions)
      and functions.break_law(finding.law, finding.positions.map(i => samples[i]))
  }

  // If any samples break a law then it's reported, with a counterexample that's shorter, or
  // as short and no later. That goes for a cycle whichever of its samples it's written from.
  claim every law: Law, positions: List<Size> {
    if are_among(samples, positions)
        and (law == :no_cycles or are_different(positions))
        and functions.break_law(law, positions.map(i => samples[i])) {
      result.finding(law) is some(finding) and comes_no_later(finding.positions, positions)
    }
  }

  report = functions.check(samples)
  spec answers = functions.tabulate(samples)
  prove every finding in report.findings {
    functions.break_law(finding.law, finding.positions.map(i => samples[i]))
  } by {
    replay_agrees(answers, functions, samples, finding.law, finding.positions)
  }

  prove every law: Law, positions: List<Size> {
    if are_among(samples, positions) and functions.break_law(law, positions.map(i => samples[i])) {
      breaks(answers, law, positions)
    }
  }

  report
}

spec fn Functions.give(self, samples: [Int], call: Call) -> Bool {
  match call {
    :equal(a, b, answer) =>
      a < samples.size and b < samples.size and @equal(samples[a], samples[b]) == answer
    :compare(a, b, answer) =>
      a < samples.size and b < samples.size and @compare(samples[a], samples[b]) == answer
    :hash(a, answer) => a < samples.size and @hash(samples[a]) == answer
  }
}

pub fn calls(functions: Functions, others: Functions, samples: [Int]) -> Report<Int> {
  // Each call is on the counterexample's samples, and gives the same answer when it's made again.
  claim every finding in result.findings {
    every call in finding.calls {
      evidence.is_about(call, finding.positions) and functions.give(samples, call)
    }
  }

  // No call is missing, since any other functions that give these answers break the law too.
  claim every finding in result.findings {
    if finding.calls.all(call => others.give(samples, call)) {
      are_among(samples, finding.positions)
        and others.break_law(finding.law, finding.positions.map(i => samples[i]))
    }
  }

  report = functions.check(samples)
  spec other_answers = others.tabulate(samples)
  prove every finding in report.findings {
    if finding.calls.all(call => others.give(samples, call)) {
      are_among(samples, finding.positions)
        and others.break_law(finding.law, finding.positions.map(i => samples[i]))
    }
  } by {
    prove finding.calls.all(call => evidence.gives(other_answers, call))
    replay_agrees(other_answers, others, samples, finding.law, finding.positions)
  }

  report
}

pub fn limiting_pair(functions: Functions, samples: [Int]) -> Report<Int> {
  claim (result.limiting_pair is not none) == (result.order is :weak | :partial)

  // The first line's reason holds when the functions are called on those samples again.
  claim if result.limiting_pair is some((a, b)) {
    a < samples.size
      and b < samples.size
      and if result.order == :weak {
        functions.compare(samples[a], samples[b]) == :tied
          and not functions.equal(samples[a], samples[b])
      } else {
        functions.compare(samples[a], samples[b]) == :unordered
      }
  }

  functions.check(samples)
}

pub fn meets(functions: Functions, samples: [Int], weakest: OrderKind) -> Bool {
  spec answers = functions.tabulate(samples)
  spec kind = textbook.kind_of(answers)

  // A user's test passes exactly when the textbook says that it should.
  claim result
    == (textbook.is_hashable(answers) and match weakest {
      :total => kind == :total
      :weak => kind is :total | :weak
      :partial | :broken => kind != :broken
    })

  // Functions that pass can't scramble a sort, by std's own account of what a sort needs.
  claim if result and weakest is :total | :weak {
    is_strict_weak_order(samples, (a, b) => functions.compare(a, b) == :less)
  }

  // They can't lose a key in a hashed or a sorted map, or merge two keys if the order is total.
  claim if result {
    every a in samples {
      every b in samples {
        if functions.equal(a, b) {
          functions.hash(a) == functions.hash(b) and functions.compare(a, b) == :tied
        } else {
          weakest != :total or functions.compare(a, b) is :less | :greater
        }
      }
    }
  }

  functions.check(samples).meets(weakest)
}

pub fn objections(functions: Functions, samples: [Int], weakest: OrderKind) -> Text {
  claim (result == "") == meets(functions, samples, weakest)

  functions.check(samples).objections(weakest)
}

spec fn blame_in(report: Report<Int>, position: Int) -> Int {
  report.suspects.first_where(suspect => suspect.position == position)?.violations else 0
}

// Checks the same samples in two orders. `sources` says where each shuffled one came from.
pub fn two_orders(
  functions: Functions,
  samples: [Int],
  shuffled: [Int],
  sources: [Int],
) -> (Report<Int>, Report<Int>) {
  proved require shuffling.are_all_positions(sources, samples.size)
  proved require shuffled == sources.map(source => samples[source])

  claim every position, source in sources {
    blame_in(result.1, position) == blame_in(result.0, source)
  }

  claim every first in result.0.findings {
    every second in result.1.findings {
      if first.law == second.law { first.violation_count == second.violation_count }
    }
  }

  report = functions.check(samples)
  shuffled_report = functions.check(shuffled)
  spec answers = functions.tabulate(samples)
  spec shuffled_answers = functions.tabulate(shuffled)
  prove shuffling.is_shuffle(answers, shuffled_answers, sources)
  prove every position, source in sources {
    blame_in(shuffled_report, position) == blame_in(report, source)
  } by {
    shuffling.blame_stays(answers, shuffled_answers, sources, position)
  }

  prove every first in report.findings {
    every second in shuffled_report.findings {
      if first.law == second.law { first.violation_count == second.violation_count }
    }
  } by {
    shuffling.counts_stay(answers, shuffled_answers, sources, first.law)
  }

  (report, shuffled_report)
}

fn Functions.break_sifting_law(self, law: SiftingLaw, values: [Int]) -> Bool {
  law.is_broken_by(values, (a, b) => @equal(a, b), (a, b) => @compare(a, b), a => @hash(a))
}

fn Functions.sift(self, samples: [Int], weakest: OrderKind) -> Sifting<Int> {
  spec answers = @tabulate(samples)

  // These repeat the claims of `laws.sift`, for a table that the proofs below can name.
  claim is_table_of(answers, self, samples) and result.samples == samples
  claim is_split(samples.size, result.kept, result.set_aside.map(sample => sample.position))
  claim every sample in result.set_aside {
    sieve.has_first_reason(answers, weakest, samples.map(a => @trust(a)), result.kept, sample)
  }

  claim every sample in result.set_aside {
    if @trust(samples[sample.position]) { result.trusted_aside.has(sample.position) }
  }

  claim if textbook.meets(answers, weakest) { result.set_aside.is_empty() }
  claim every rest: Answers {
    if is_part(answers, rest, result.kept) {
      textbook.meets(rest, weakest) and result.order == textbook.kind_of(rest)
    }
  }

  prove every given: Answers {
    if is_table_of(given, self, samples) { identical(given, answers) }
  }

  laws.sift(
    samples,
    (a, b) => @equal(a, b),
    (a, b) => @compare(a, b),
    a => @hash(a),
    weakest,
    a => @trust(a),
  )
}

// Sifts the samples, and then checks the kept ones by themselves.
pub fn kept_samples(
  functions: Functions,
  samples: [Int],
  weakest: OrderKind,
) -> (Sifting<Int>, Report<Int>) {
  claim result.1.meets(weakest) and result.1.order == result.0.order

  sifting = functions.sift(samples, weakest)
  values = sifting.kept_values()
  report = functions.check(values)
  prove is_part(functions.tabulate(samples), functions.tabulate(values), sifting.kept)
  (sifting, report)
}

// Checks the samples, and also sifts them.
pub fn sound_samples(
  functions: Functions,
  samples: [Int],
  weakest: OrderKind,
) -> (Report<Int>, Sifting<Int>) {
  claim if result.0.meets(weakest) { result.1.set_aside.is_empty() }

  (functions.check(samples), functions.sift(samples, weakest))
}

// These are different samples: the one that's aside, and otherwise only kept ones.
spec fn are_with_kept(sifting: Sifting<Int>, aside: Size, positions: [Size]) -> Bool {
  are_among(sifting.samples, positions)
    and are_different(positions)
    and positions.has(aside)
    and every position in positions { position == aside or sifting.kept.has(position) }
}

pub fn reasons(functions: Functions, samples: [Int], weakest: OrderKind) -> Sifting<Int> {
  claim result.samples == samples
  claim is_split(samples.size, result.kept, result.set_aside.map(sample => sample.position))

  // No sample is set aside needlessly.
  claim every sample in result.set_aside {
    needs.is_needed(sample.reason.law, weakest)
      and are_with_kept(result, sample.position, sample.reason.positions)
      and functions.break_sifting_law(
        sample.reason.law,
        sample.reason.positions.map(i => samples[i]),
      )
  }

  // The reason of a trusted sample holds only trusted ones.
  claim every sample in result.set_aside {
    if functions.trust(samples[sample.position]) {
      every position in sample.reason.positions { functions.trust(samples[position]) }
    }
  }

  // It has no such reason with an earlier law, or with that law and an earlier counterexample.
  claim every sample in result.set_aside {
    every law: SiftingLaw, positions: List<Size> {
      if needs.is_needed(law, weakest)
          and are_with_kept(result, sample.position, positions)
          and (not functions.trust(samples[sample.position])
            or positions.all(i => functions.trust(samples[i])))
          and functions.break_sifting_law(law, positions.map(i => samples[i])) {
        needs.rank(sample.reason.law) < needs.rank(law)
          or (sample.reason.law == law and comes_no_later(sample.reason.positions, positions))
      }
    }
  }

  sifting = functions.sift(samples, weakest)
  spec answers = functions.tabulate(samples)
  prove every law: SiftingLaw, positions: List<Size> {
    if are_among(samples, positions) and are_different(positions) {
      breaks_sifting_law(answers, law, positions)
        == functions.break_sifting_law(law, positions.map(i => samples[i]))
    }
  } by {
    sifting_replay_agrees(answers, functions, samples, law, positions)
  }

  sifting
}

// The sample breaks a law that's needed, alone or with kept samples, and all of those are trusted.
spec fn Functions.conflict_among_trusted(
  self,
  sifting: Sifting<Int>,
  weakest: OrderKind,
  sample: Size,
) -> Bool {
  any law: SiftingLaw, positions: List<Size> {
    needs.is_needed(law, weakest)
      and are_with_kept(sifting, sample, positions)
      and positions.all(i => @trust(sifting.samples[i]))
      and @break_sifting_law(law, positions.map(i => sifting.samples[i]))
  }
}

pub fn trusted_samples(functions: Functions, samples: [Int], weakest: OrderKind) -> Sifting<Int> {
  claim result.samples == samples

  // A trusted sample is never set aside for the sake of an untrusted one.
  claim every sample, value in samples {
    if functions.trust(value) and not result.kept.has(sample) {
      functions.conflict_among_trusted(result, weakest, sample)
    }
  }

  // Its reason is such a conflict.
  reasons(functions, samples, weakest)
}

// The table of texts stands for any `show`.
pub fn described(report: Report<Int>, texts: Map<Int, Text>) -> Text {
  claim has_lines(result, report_line_count(report.findings, report.suspects.size))

  report.describe(value => texts.get(value) else "")
}

pub fn described_sifting(sifting: Sifting<Int>, texts: Map<Int, Text>) -> Text {
  claim has_lines(result, sifting_line_count(sifting.set_aside, sifting.trusted_aside.size))

  sifting.describe(value => texts.get(value) else "")
}

// Sifts the samples, and puts that into words.
pub fn trusted_losses(
  functions: Functions,
  samples: [Int],
  weakest: OrderKind,
  texts: Map<Int, Text>,
) -> (Sifting<Int>, Text) {
  // A trusted sample is never lost without a word.
  claim every sample, value in samples {
    if functions.trust(value) and not result.0.kept.has(sample) {
      result.1.contains("\n\nTrusted, but set aside:\n")
    }
  }

  sifting = functions.sift(samples, weakest)
  text = sifting.describe(value => texts.get(value) else "")
  (sifting, text)
}

spec fn is_table_of(answers: Answers, functions: Functions, samples: [Int]) -> Bool {
  answers.size == samples.size and every a in 0..samples.size {
    answers.hash(a) == functions.hash(samples[a]) and every b in 0..samples.size {
      answers.equal(a, b) == functions.equal(samples[a], samples[b])
        and answers.compare(a, b) == functions.compare(samples[a], samples[b])
    }
  }
}

proof fn replay_agrees(
  answers: Answers,
  functions: Functions,
  samples: [Int],
  law: Law,
  positions: List<Size>,
) {
  require is_table_of(answers, functions, samples), are_among(samples, positions)
  claim breaks(answers, law, positions)
      == functions.break_law(law, positions.map(i => samples[i])) by {
    cases law
  }
}

proof fn sifting_replay_agrees(
  answers: Answers,
  functions: Functions,
  samples: [Int],
  law: SiftingLaw,
  positions: List<Size>,
) {
  require is_table_of(answers, functions, samples), are_among(samples, positions)
  require are_different(positions)
  claim breaks_sifting_law(answers, law, positions)
    == functions.break_sifting_law(law, positions.map(i => samples[i]))

  if law is :checked(checked) {
    replay_agrees(answers, functions, samples, checked, positions)
  }
}
