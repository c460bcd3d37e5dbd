// Tries each law in turn, and gathers what's known about those that are broken.
import ./answers { Answers }
import ./blame
import ./breaking { is_first_break, is_kept }
import ./definitions { Law }
import ./evidence { Call }
import ./textbook
import ./violation_counts
import ./violations

// A broken law, and a counterexample to it.
pub data Finding {
  law: Law,
  // Where the counterexample's values are among the samples. They're the law's a, b and c.
  positions: List<Size>,
  // The calls on those values whose answers break the law.
  calls: List<Call>,
  // How many sets of samples break the law. It's none for cycles, which aren't counted.
  violation_count: Int?,
}

// Returns a finding for each broken law, and adds its violations to the samples' blame.
pub fn find_all(answers: Answers, edit blame_by_sample: [Int]) -> List<Finding> {
  require blame_by_sample.size == answers.size
  claim are_findings_of(answers, result)
  claim are_in_law_order(result)
  claim have_evidence(answers, result)
  claim are_counted(answers, result)
  claim every position in 0..answers.size {
    blame_by_sample[position]
      == (old blame_by_sample)[position] + violation_counts.blame_of(answers, position)
  }

  var findings = List<Finding>()
  for done, law in Law.all {
    invariant every i in 0..done { is_covered(answers, findings, Law.all[i]) }
    invariant are_in_law_order(findings) and every finding in findings { Int(finding.law) < done }
    invariant every position in 0..answers.size {
      blame_by_sample[position]
        == (old blame_by_sample)[position] + Law.all[..done].sum(
          each => violation_counts.tally(answers, each, position, [], answers.size)
        )
    }

    positions = violations.counterexample(answers, law) else {
      prove every position in 0..answers.size {
        violation_counts.tally(answers, law, position, [], answers.size) == 0
      } by {
        violation_counts.kept_law_counts_nothing(answers, law, position, [], answers.size)
      }

      continue
    }

    calls = evidence.calls_for(answers, :checked(law), positions)
    violation_count = blame.count_violations(answers, law, edit blame_by_sample)
    findings.push(Finding { law, positions, calls, violation_count })
  }

  findings
}

// Each finding has the earliest of the shortest counterexamples, which uses no sample twice, and
// each law without a finding is kept.
pub spec fn are_findings_of(answers: Answers, findings: [Finding]) -> Bool {
  (every finding in findings { is_first_break(answers, finding.law, finding.positions) })
    and every law: Law { is_covered(answers, findings, law) }
}

// No law is reported twice, and they're in the order of `Law.all`.
pub spec fn are_in_law_order(findings: [Finding]) -> Bool {
  every i in 1..findings.size { Int(findings[i - 1].law) < Int(findings[i].law) }
}

pub spec fn have_evidence(answers: Answers, findings: [Finding]) -> Bool {
  every finding in findings {
    evidence.are_evidence(answers, :checked(finding.law), finding.positions, finding.calls)
  }
}

pub spec fn are_counted(answers: Answers, findings: [Finding]) -> Bool {
  every finding in findings {
    violation_counts.is_count_of(answers, finding.law, finding.violation_count)
  }
}

spec fn is_covered(answers: Answers, findings: [Finding], law: Law) -> Bool {
  is_kept(answers, law) or findings.any(finding => finding.law == law)
}

pub proof fn findings_match_the_textbook(answers: Answers, findings: [Finding]) {
  require are_findings_of(answers, findings)
  claim findings.any(finding => finding.law.of_order) == not textbook.is_order(answers)
  claim findings.any(finding => not finding.law.of_order) == not textbook.is_hashable(answers)

  prove every finding in findings {
    if finding.law.of_order {
      not textbook.is_order(answers)
    } else {
      not textbook.is_hashable(answers)
    }
  } by {
    textbook.every_break_is_a_fault(answers, finding.law, finding.positions)
  }

  if not findings.any(finding => finding.law.of_order) { textbook.laws_make_an_order(answers) }
  if findings.all(finding => finding.law.of_order) { textbook.laws_make_it_hashable(answers) }
}
