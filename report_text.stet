// Puts a report into words.
part proofs/report_text

import ./counterexample_text { counterexample_paragraph }
import ./laws { Finding, Report }
import ./layout { abridged_list, has_lines, list_entry, list_line_count }
import ./naming { Names, is_one_line }

// How many lines a report has. No sample's text has a say in it.
pub spec fn report_line_count(findings: [Finding], suspect_count: Int) -> Int {
  1
    + findings.sum(finding => 3 + finding.calls.size)
    + if suspect_count == 0 { 0 } else { 1 + list_line_count(suspect_count) }
}

pub fn describe_report<T>(report: Report<T>, show: fn(T) -> Text) -> Text {
  claim not result.is_empty()
  claim has_lines(result, report_line_count(report.findings, report.suspects.size))

  var paragraphs: List<Text> = [report_summary(report, show)]
  for done, finding in report.findings {
    invariant has_lines(paragraphs.join("\n\n"), report_line_count(report.findings[..done], 0))

    paragraphs.push(finding_paragraph(finding, position => show(report.samples[position])))
  }

  if not report.suspects.is_empty() {
    text = suspect_paragraph(report, show)
    proof layout.one_more_paragraph(
      paragraphs,
      report_line_count(report.findings, 0),
      text,
      list_line_count(report.suspects.size),
    )
    paragraphs.push(text)
  }

  paragraphs.join("\n\n")
}

// The words come before a sample's name, and that begins with this position.
spec fn introduces(line: [u8], words: [u8], position: Size) -> Bool {
  line.contains(words + "#" + signed_decimal(position) + " ")
}

fn report_summary<T>(report: Report<T>, show: fn(T) -> Text) -> Text {
  claim not result.is_empty() and is_one_line(result)
  claim if report.limiting_pair is some((a, b)) {
    introduces(result, ", since ", a) and (a == b or introduces(result, " and ", b))
  }

  checked = report.samples.size.with_noun("sample", "samples")
  broken = report.findings.size.with_noun("broken law", "broken laws")
  verdict = "Checked {checked} and found {broken}. The order is {report.order.name}"
  (a, b) = report.limiting_pair else return "{verdict}."
  names = Names.new([a, b], position => show(report.samples[position])).with_all_positions()
  reason = if report.order == :weak { "tie without being equal" } else { "are unordered" }
  line = if a == b {
    "{verdict}, since {names.of(a)} ties with itself but doesn't equal itself."
  } else {
    "{verdict}, since {names.of(a)} and {names.of(b)} {reason}."
  }

  spec first_name_end = verdict.size + ", since ".size + names.name(a).size
  proof name_is_introduced(line, verdict.size, ", since ", names, a)
  prove if a != b { introduces(line, " and ", b) } by {
    name_is_introduced(line, first_name_end, " and ", names, b)
  }

  line
}

fn finding_paragraph(finding: Finding, text_at: fn(Size) -> Text) -> Text {
  claim has_lines(result, 2 + finding.calls.size)

  counterexample_paragraph([finding_title(finding)], finding.positions, finding.calls, text_at)
}

fn finding_title(finding: Finding) -> Text {
  claim is_one_line(result)

  extent = match finding.violation_count {
    some(count) => count.with_noun("violation", "violations")
    none => "a shortest one has {finding.positions.size.with_noun("step", "steps")}"
  }

  "{finding.law.statement} ({finding.law.name}, {extent})."
}

fn suspect_paragraph<T>(report: Report<T>, show: fn(T) -> Text) -> Text {
  claim has_lines(result, list_line_count(report.suspects.size))

  lines = abridged_list("In the most violations:", report.suspects, suspect => {
    sample = list_entry(suspect.position, show(report.samples[suspect.position]))
    "{sample} is in {suspect.violations.with_commas()}"
  })

  proof layout.joined_lines(lines)
  lines.join("\n")
}
