// Checks that a type's equality, comparison and hash agree with each other, and names the few
// values that show each broken law. Sifting sets samples aside so that the rest are lawful.

pub module

import ./answers { Answers, is_part }
import ./blame
import ./definitions
import ./evidence
import ./kinds
import ./layout { has_lines }
import ./needs
import ./ordering
import ./position_lists { are_different, is_split }
import ./reasons
import ./report_text { report_line_count }
import ./search
import ./sieve
import ./sifting_text { sifting_line_count }
import ./textbook
import ./trust

pub type Law = definitions.Law
pub type SiftingLaw = needs.SiftingLaw
pub type Shape = definitions.Shape
pub type Ordering = ordering.Ordering
pub type OrderKind = kinds.OrderKind
pub type Suspect = blame.Suspect
pub type Finding = search.Finding
pub type Call = evidence.Call
pub type SetAside = sieve.SetAside
pub type Reason = reasons.Reason

pub type Report<T> {
  pub readonly samples: List<T>,
  // One for each broken law, in the order of `Law.all`.
  pub readonly findings: List<Finding>,
  // This judges the comparison, and how it agrees with equality: equal values have to tie, and in a
  // total order no others do. It can be total while the hash, or a law of equality alone, is
  // broken.
  pub readonly order: OrderKind,
  // The positions of two samples that are unordered, if the order is partial, or that tie without
  // being equal, if it's weak.
  pub readonly limiting_pair: (Size, Size)?,
  // Each sample that's in a violation, beginning with those that are in the most.
  pub readonly suspects: List<Suspect>,
}

// Checks every law on every combination of the samples. The functions have to be pure, since a
// counterexample would be no use if they could answer differently the next time.
pub fn check<T>(
  take samples: List<T>,
  equal: pure fn(T, T) -> Bool,
  compare: pure fn(T, T) -> Ordering,
  hash: pure fn(T) -> u64,
) -> Report<T> {
  spec given = Answers.tabulate(old samples, equal, compare, hash)

  claim identical(result.samples, old samples)
  claim search.are_findings_of(given, result.findings)
  claim every finding in result.findings { are_different(finding.positions) }
  claim search.are_in_law_order(result.findings)
  claim search.have_evidence(given, result.findings)
  claim search.are_counted(given, result.findings)
  claim blame.are_suspects_of(given, result.suspects) and blame.are_ranked(result.suspects)
  claim result.order == textbook.kind_of(given)
  claim kinds.is_limiting_pair(given, result.order, result.limiting_pair)

  // Lawful functions are never accused, whatever hashes they share, and others never pass.
  claim result.findings.is_empty() == (textbook.is_order(given) and textbook.is_hashable(given))

  answers = Answers.tabulate(samples, equal, compare, hash)
  var blame_by_sample = List.filled(samples.size, 0)
  findings = search.find_all(answers, edit blame_by_sample)
  proof search.findings_match_the_textbook(answers, findings)
  (order, limiting_pair) = if findings.any(finding => finding.law.of_order) {
    (OrderKind.broken, none)
  } else {
    kinds.classify_lawful(answers)
  }

  Report { samples, findings, order, limiting_pair, suspects: blame.rank(blame_by_sample) }
}

// Returns what was found against this law, or none if the samples keep it.
pub fn Report.finding(self, law: Law) -> Finding? {
  claim (result is none) == @findings.all(finding => finding.law != law)
  claim if result is some(found) { found.law == law and @findings.has(found) }

  @findings.first_where(finding => finding.law == law)
}

// Returns the values of a counterexample. The finding has to be this report's, or this may panic.
pub fn Report.values<T: Copy>(self, finding: Finding) -> List<T> {
  claim result.size == finding.positions.size
  claim every i, position in finding.positions { identical(result[i], @samples[position]) }

  finding.positions.map(position => @samples[position])
}

// Puts the report into words, and calls `show` for each value that it mentions.
pub fn Report.describe(self, show: fn(T) -> Text) -> Text {
  claim not result.is_empty()

  // No value breaks a line, whatever `show` returns.
  claim has_lines(result, report_line_count(@findings, @suspects.size))

  report_text.describe_report(self, show)
}

pub Report<T: Shown> is Shown {
  fn text(self) -> Text {
    claim not result.is_empty()
    claim has_lines(result, report_line_count(@findings, @suspects.size))

    @describe(value => "{value}")
  }
}

// Whether every law is kept, and the order is of this kind or a stronger one. A sort or a sorted
// map needs `:weak` at least, and `:total` if it has to keep unequal values apart.
pub fn Report.meets(self, weakest: OrderKind) -> Bool {
  @findings.is_empty() and Int(@order) <= Int(weakest)
}

// Returns the report's text, or an empty one if it `meets` this kind of order. A test that expects
// an empty text then prints what was found, line by line.
pub fn Report.objections<T: Shown>(self, weakest: OrderKind) -> Text {
  claim result.is_empty() == @meets(weakest)

  if @meets(weakest) { "" } else { "{self}" }
}

pub type Sifting<T> {
  pub readonly samples: List<T>,
  // The positions of the samples that are kept, in rising order.
  pub readonly kept: List<Size>,
  // The kind of order that the kept samples have. It may be stronger than the one that was needed.
  pub readonly order: OrderKind,
  // The samples that stay aside, in the order in which they were set aside.
  pub readonly set_aside: List<SetAside>,
  // The positions of the trusted ones among those, in the same order.
  pub readonly trusted_aside: List<Size>,
}

// Sets samples aside so that the rest meet this kind of order. It begins with those in the most
// conflicts, which needn't give the fewest possible, or the true cause of a bug. A trusted sample
// is only set aside if it breaks a law alone or with other trusted ones.
pub fn sift<T>(
  take samples: List<T>,
  equal: pure fn(T, T) -> Bool,
  compare: pure fn(T, T) -> Ordering,
  hash: pure fn(T) -> u64,
  weakest: OrderKind,
  is_trusted: pure fn(T) -> Bool = trust_nothing,
) -> Sifting<T> {
  spec given = Answers.tabulate(old samples, equal, compare, hash)
  spec trusted = (old samples).map(is_trusted)

  claim identical(result.samples, old samples)
  claim is_split(given.size, result.kept, result.set_aside.map(sample => sample.position))
  claim every sample in result.set_aside {
    sieve.has_first_reason(given, weakest, trusted, result.kept, sample)
  }

  claim result.trusted_aside == result.set_aside
    .map(sample => sample.position)
    .filter(position => trust.is_trusted(trusted, position))
  claim if textbook.meets(given, weakest) { result.set_aside.is_empty() }

  // The kept samples are judged by the table that they would have by themselves.
  claim every rest: Answers {
    if is_part(given, rest, result.kept) {
      textbook.meets(rest, weakest) and result.order == textbook.kind_of(rest)
    }
  }

  answers = Answers.tabulate(samples, equal, compare, hash)
  trust_by_sample = samples.map(is_trusted)
  (kept, set_aside) = sieve.separate(answers, weakest, trust_by_sample)
  kept_answers = answers.among(kept)
  proof sieve.free_samples_meet(answers, kept_answers, weakest, kept)
  (order, _) = kinds.classify_lawful(kept_answers)
  trusted_aside =
    set_aside.map(sample => sample.position).filter(position => trust_by_sample[position])
  Sifting { samples, kept, order, set_aside, trusted_aside }
}

// What `sift` goes by if it isn't told which samples to trust.
pub fn trust_nothing<T>(_value: T) -> Bool { false }

// Returns the values of the kept samples, in their own order.
pub fn Sifting.kept_values<T: Copy>(self) -> List<T> {
  claim result.size == @kept.size
  claim every i, position in @kept { identical(result[i], @samples[position]) }

  @kept.map(position => @samples[position])
}

// Returns the value of a sample that stays aside. It has to be this sifting's, or this may panic.
pub fn Sifting.value<T: Copy>(self, sample: SetAside) -> T { @samples[sample.position] }

// Returns the values of a counterexample. The reason has to be this sifting's, or this may panic.
pub fn Sifting.values<T: Copy>(self, reason: Reason) -> List<T> {
  claim result.size == reason.positions.size
  claim every i, position in reason.positions { identical(result[i], @samples[position]) }

  reason.positions.map(position => @samples[position])
}

// Puts the sifting into words, and calls `show` for each value that it mentions.
pub fn Sifting.describe(self, show: fn(T) -> Text) -> Text {
  // No value breaks a line, whatever `show` returns.
  claim has_lines(result, sifting_line_count(@set_aside, @trusted_aside.size))
  claim if not @trusted_aside.is_empty() { sifting_text.has_trusted_paragraph(result) }

  sifting_text.describe_sifting(self, show)
}

pub Sifting<T: Shown> is Shown {
  fn text(self) -> Text {
    claim has_lines(result, sifting_line_count(@set_aside, @trusted_aside.size))
    claim if not @trusted_aside.is_empty() { sifting_text.has_trusted_paragraph(result) }

    @describe(value => "{value}")
  }
}
