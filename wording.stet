// Puts a report into words.
import ./evidence { Call }
import ./laws { Finding, Report }
import ./naming { Names }

// The text stays short, and the report's `suspects` has the rest.
const max_suspects_shown = 5

pub fn describe<T>(report: Report<T>, show: fn(T) -> Text) -> Text {
  claim not result.is_empty()

  var paragraphs: List<Text> = [summary(report, show)]
  for finding in report.findings {
    var lines: List<Text> = [heading(finding), "  At {position_list(finding.positions)}:"]
    names = Names.new(finding.positions, position => show(report.samples[position]))
    for call in finding.calls { lines.push("    {call_line(call, names)}") }
    paragraphs.push(lines.join("\n"))
  }

  if not report.suspects.is_empty() { paragraphs.push(suspect_list(report, show)) }
  paragraphs.join("\n\n")
}

fn summary<T>(report: Report<T>, show: fn(T) -> Text) -> Text {
  claim not result.is_empty()

  checked = report.samples.size.with_noun("sample", "samples")
  broken = report.findings.size.with_noun("broken law", "broken laws")
  verdict = "Checked {checked} and found {broken}. The order is {report.order.name}"
  (a, b) = report.limiting_pair else return "{verdict}."
  reason = if report.order == :weak { "tie without being equal" } else { "are unordered" }
  names = Names.new([a, b], position => show(report.samples[position]))
  "{verdict}, since {names.of(a)} and {names.of(b)} {reason}."
}

fn heading(finding: Finding) -> Text {
  extent = match finding.violation_count {
    some(count) => count.with_noun("violation", "violations")
    none => "a shortest one has {finding.positions.size.with_noun("step", "steps")}"
  }

  "{finding.law.statement} ({finding.law.name}, {extent})."
}

fn position_list(positions: [Size]) -> Text { positions.map(position => "#{position}").join(", ") }

fn call_line(call: Call, names: Names) -> Text {
  match call {
    :equal(a, b, answer) => "equal({names.of(a)}, {names.of(b)}) is {answer}"
    :compare(a, b, answer) => "compare({names.of(a)}, {names.of(b)}) is {answer.name}"
    :hash(a, answer) => "hash({names.of(a)}) is {answer}"
  }
}

fn suspect_list<T>(report: Report<T>, show: fn(T) -> Text) -> Text {
  var lines: List<Text> = ["In the most violations:"]
  for suspect in report.suspects.first_items(max_suspects_shown) {
    value = naming.legible(show(report.samples[suspect.position]))
    lines.push("  #{suspect.position} {value} is in {suspect.violations.with_commas()}")
  }

  if report.suspects.size > max_suspects_shown {
    lines.push("  and {report.suspects.size - max_suspects_shown} more")
  }

  lines.join("\n")
}
