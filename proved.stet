// The package's promises, in terms of the author's own functions. Each is a function in promises/
// that's named for what it claims, and README.md says which stands behind each of its sentences.
// This file has what they share.
part promises/checking, promises/sifting, promises/text, proofs/proved

import ./answers { Answers, is_part, same_answers_make_one_table }
import ./blame
import ./breaking { breaks, breaks_sifting_law }
import ./evidence
import ./kinds
import ./laws { Call, Law, OrderKind, Ordering, Report, Sifting, SiftingLaw }
import ./layout { has_lines }
import ./needs
import ./position_lists { are_different, comes_no_later, is_split }
import ./report_text { report_line_count }
import ./search
import ./shuffling
import ./sieve
import ./sifting_text { sifting_line_count }
import ./textbook

// A claim about a function that takes closures is proved only for the closures that the package
// passes it. These look their answers up in arbitrary tables, so they stand for any functions.
pub data Functions {
  equalities: Set<(Int, Int)>,
  comparisons: Map<(Int, Int), Ordering>,
  hashes: Map<Int, u64>,
  trusted: Set<Int>,
}

fn Functions.equal(self, a: Int, b: Int) -> Bool { @equalities.has((a, b)) }
fn Functions.compare(self, a: Int, b: Int) -> Ordering { @comparisons.get((a, b)) else :unordered }
fn Functions.hash(self, a: Int) -> u64 { @hashes.get(a) else 0 }
fn Functions.trust(self, a: Int) -> Bool { @trusted.has(a) }

fn Functions.break_law(self, law: Law, values: [Int]) -> Bool {
  law.is_broken_by(values, (a, b) => @equal(a, b), (a, b) => @compare(a, b), a => @hash(a))
}

fn Functions.break_sifting_law(self, law: SiftingLaw, values: [Int]) -> Bool {
  law.is_broken_by(values, (a, b) => @equal(a, b), (a, b) => @compare(a, b), a => @hash(a))
}

fn Functions.tabulate(self, samples: [Int]) -> Answers {
  Answers.tabulate(samples, (a, b) => @equal(a, b), (a, b) => @compare(a, b), a => @hash(a))
}

fn Functions.check(self, samples: [Int]) -> Report<Int> {
  spec answers = @tabulate(samples)

  // These repeat the claims of `laws.check`, for a table that the promises can name.
  claim is_table_of(answers, self, samples) and result.samples == samples
  claim search.are_findings_of(answers, result.findings)
  claim search.have_evidence(answers, result.findings)
  claim search.are_counted(answers, result.findings)
  claim blame.are_suspects_of(answers, result.suspects)
  claim result.order == textbook.kind_of(answers)
  claim kinds.is_limiting_pair(answers, result.order, result.limiting_pair)
  claim result.findings.is_empty() == (textbook.is_order(answers) and textbook.is_hashable(answers))

  prove is_table_of(answers, self, samples)
  prove every given: Answers {
    if is_table_of(given, self, samples) { identical(given, answers) }
  } by {
    same_answers_make_one_table(given, answers)
  }

  laws.check(samples, (a, b) => @equal(a, b), (a, b) => @compare(a, b), a => @hash(a))
}

fn Functions.sift(self, samples: [Int], weakest: OrderKind) -> Sifting<Int> {
  spec answers = @tabulate(samples)

  // These repeat the claims of `laws.sift`, for a table that the promises can name.
  claim is_table_of(answers, self, samples) and result.samples == samples
  claim is_split(samples.size, result.kept, result.set_aside.map(sample => sample.position))
  claim every sample in result.set_aside {
    sieve.has_first_reason(answers, weakest, samples.map(a => @trust(a)), result.kept, sample)
  }

  claim every sample in result.set_aside {
    if @trust(samples[sample.position]) { result.trusted_aside.has(sample.position) }
  }

  claim if textbook.meets(answers, weakest) { result.set_aside.is_empty() }
  claim every rest: Answers {
    if is_part(answers, rest, result.kept) {
      textbook.meets(rest, weakest) and result.order == textbook.kind_of(rest)
    }
  }

  prove every given: Answers {
    if is_table_of(given, self, samples) { identical(given, answers) }
  }

  laws.sift(
    samples,
    (a, b) => @equal(a, b),
    (a, b) => @compare(a, b),
    a => @hash(a),
    weakest,
    a => @trust(a),
  )
}

spec fn is_table_of(answers: Answers, functions: Functions, samples: [Int]) -> Bool {
  answers.size == samples.size and every a in 0..samples.size {
    answers.hash(a) == functions.hash(samples[a]) and every b in 0..samples.size {
      answers.equal(a, b) == functions.equal(samples[a], samples[b])
        and answers.compare(a, b) == functions.compare(samples[a], samples[b])
    }
  }
}

spec fn are_among(samples: [Int], positions: [Size]) -> Bool {
  every position in positions { position < samples.size }
}
