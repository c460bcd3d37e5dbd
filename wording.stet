// Puts a report or a sifting into words.
part proofs/wording

import ./evidence { Call }
import ./laws { Finding, Report, SetAside, Sifting }
import ./naming { Names, is_one_line }
import ./needs { SiftingLaw }

// The text stays short, and a report's `suspects` or a sifting's `set_aside` has the rest.
const max_samples_listed = 5

// Line feeds cut the text into this many lines, and it has no other control characters.
pub spec fn has_lines(text: [u8], count: Int) -> Bool {
  text.count_of('\n') == count - 1
    and every at in 0..text.size { text[at] == '\n' or naming.is_harmless_at(text, at) }
}

// How many lines a list of this many samples has: its title, the first five, and a line that counts
// any others. The five is written out, so that a slip in `max_samples_listed` fails the proofs.
spec fn list_line_count(size: Int) -> Int { 1 + min(size, 5) + Int(size > 5) }

// How many lines a report has. No sample's text has a say in it.
pub spec fn line_count(findings: [Finding], suspect_count: Int) -> Int {
  1
    + findings.sum(finding => 3 + finding.calls.size)
    + if suspect_count == 0 { 0 } else { 1 + list_line_count(suspect_count) }
}

pub fn describe<T>(report: Report<T>, show: fn(T) -> Text) -> Text {
  claim not result.is_empty()
  claim has_lines(result, line_count(report.findings, report.suspects.size))

  var paragraphs: List<Text> = [summary(report, show)]
  for done, finding in report.findings {
    invariant has_lines(paragraphs.join("\n\n"), line_count(report.findings[..done], 0))

    paragraphs.push(
      counterexample_paragraph([heading(finding)], finding.positions, finding.calls, position => {
        show(report.samples[position])
      })
    )
  }

  if not report.suspects.is_empty() {
    text = suspect_list(report, show)
    proof one_more_paragraph(
      paragraphs,
      line_count(report.findings, 0),
      text,
      list_line_count(report.suspects.size),
    )
    paragraphs.push(text)
  }

  paragraphs.join("\n\n")
}

// The words come before a sample's name, and that begins with this position.
spec fn introduces(line: [u8], words: [u8], position: Size) -> Bool {
  line.contains(words + "#" + signed_decimal(position) + " ")
}

fn summary<T>(report: Report<T>, show: fn(T) -> Text) -> Text {
  claim not result.is_empty() and is_one_line(result)
  claim if report.limiting_pair is some((a, b)) {
    introduces(result, ", since ", a) and (a == b or introduces(result, " and ", b))
  }

  checked = report.samples.size.with_noun("sample", "samples")
  broken = report.findings.size.with_noun("broken law", "broken laws")
  verdict = "Checked {checked} and found {broken}. The order is {report.order.name}"
  (a, b) = report.limiting_pair else return "{verdict}."
  names = Names.new([a, b], position => show(report.samples[position])).with_all_positions()
  reason = if report.order == :weak { "tie without being equal" } else { "are unordered" }
  line = if a == b {
    "{verdict}, since {names.of(a)} ties with itself but doesn't equal itself."
  } else {
    "{verdict}, since {names.of(a)} and {names.of(b)} {reason}."
  }

  spec first_name_end = verdict.size + ", since ".size + names.name(a).size
  proof name_is_introduced(line, verdict.size, ", since ", names, a)
  prove if a != b { introduces(line, " and ", b) } by {
    name_is_introduced(line, first_name_end, " and ", names, b)
  }

  line
}

// Writes the opening lines, then the counterexample's `At` line, and then a line for each call.
fn counterexample_paragraph(
  opening: [Text],
  positions: [Size],
  calls: [Call],
  text_at: fn(Size) -> Text,
) -> Text {
  proved require every line in opening { is_one_line(line) }
  claim has_lines(result, opening.size + 1 + calls.size)

  names = unambiguous_names(calls, Names.new(positions, text_at))
  named_paragraph(opening, positions, calls, names)
}

// A comma in a value can hide where an argument ends. If that makes two calls read alike, every
// sample gets its position.
fn unambiguous_names(calls: [Call], take names: Names) -> Names {
  claim are_unambiguous(calls, result)

  questions = calls.map(call => question(call, names))
  if Set.of(questions).size == calls.size { return names }
  positioned = names.with_all_positions()
  prove every first in calls {
    every second in calls {
      if asked(first, positioned) == asked(second, positioned) { is_same_call(first, second) }
    }
  } by {
    positions_tell_calls_apart(first, second, positioned)
  }

  positioned
}

// This is given no samples, so it can only write them by their names.
fn named_paragraph(opening: [Text], positions: [Size], calls: [Call], names: Names) -> Text {
  proved require every line in opening { is_one_line(line) }
  proved require are_unambiguous(calls, names)
  claim has_lines(result, opening.size + 1 + calls.size)
  claim result.bytes.parts('\n').size == opening.size + 1 + calls.size
  claim every i, call in calls {
    result.bytes.parts('\n')[opening.size + 1 + i] == "    " + written(call, names)
  }

  var lines = copy opening
  lines.push("  At {position_list(positions)}:")
  for done, call in calls {
    invariant lines.size == opening.size + 1 + done
    invariant every i in 0..done {
      lines[opening.size + 1 + i] == "    " + written(calls[i], names)
    }

    lines.push("    {call_line(call, names)}")
  }

  proof joined_lines(lines)
  lines.join("\n")
}

fn heading(finding: Finding) -> Text {
  claim is_one_line(result)

  extent = match finding.violation_count {
    some(count) => count.with_noun("violation", "violations")
    none => "a shortest one has {finding.positions.size.with_noun("step", "steps")}"
  }

  "{finding.law.statement} ({finding.law.name}, {extent})."
}

fn position_list(positions: [Size]) -> Text {
  claim is_one_line(result)

  positions.map(position => "#{position}").join(", ")
}

// A call is written with each argument by its own name, and then the answer.
spec fn written(call: Call, names: Names) -> [u8] {
  asked(call, names) + " is " + match call {
    :equal(_, _, true) => "true"
    :equal(_, _, false) => "false"
    :compare(_, _, answer) => answer.name
    :hash(_, answer) => signed_decimal(answer)
  }
}

// How a call reads up to its closing parenthesis.
spec fn asked(call: Call, names: Names) -> [u8] {
  match call {
    :equal(a, b, _) => "equal(" + names.name(a) + ", " + names.name(b) + ")"
    :compare(a, b, _) => "compare(" + names.name(a) + ", " + names.name(b) + ")"
    :hash(a, _) => "hash(" + names.name(a) + ")"
  }
}

// Two calls only read alike if they're of one function on the same samples.
spec fn are_unambiguous(calls: [Call], names: Names) -> Bool {
  every first in calls {
    every second in calls {
      if asked(first, names) == asked(second, names) { is_same_call(first, second) }
    }
  }
}

spec fn is_same_call(first: Call, second: Call) -> Bool {
  match (first, second) {
    (:equal(a, b, _), :equal(c, d, _)) | (:compare(a, b, _), :compare(c, d, _)) => a == c and b == d
    (:hash(a, _), :hash(b, _)) => a == b
    else => false
  }
}

fn call_line(call: Call, names: Names) -> Text {
  claim is_one_line(result)
  claim result == written(call, names)

  reply = match call {
    :equal(_, _, answer) => "{answer}"
    :compare(_, _, answer) => "{answer.name}"
    :hash(_, answer) => "{answer}"
  }

  "{question(call, names)} is {reply}"
}

fn question(call: Call, names: Names) -> Text {
  claim is_one_line(result)
  claim result == asked(call, names)
  claim arguments(call).all(position => names.has(position))

  match call {
    :equal(a, b, _) => "equal({names.of(a)}, {names.of(b)})"
    :compare(a, b, _) => "compare({names.of(a)}, {names.of(b)})"
    :hash(a, _) => "hash({names.of(a)})"
  }
}

spec fn arguments(call: Call) -> [Size] {
  match call {
    :equal(a, b, _) | :compare(a, b, _) => [a, b]
    :hash(a, _) => [a]
  }
}

fn suspect_list<T>(report: Report<T>, show: fn(T) -> Text) -> Text {
  claim has_lines(result, list_line_count(report.suspects.size))

  lines = abridged_list("In the most violations:", report.suspects, suspect => {
    sample = list_entry(suspect.position, show(report.samples[suspect.position]))
    "{sample} is in {suspect.violations.with_commas()}"
  })

  proof joined_lines(lines)
  lines.join("\n")
}

// How many lines a sifting's text has. No sample's text has a say in it.
pub spec fn sifting_line_count(set_aside: [SetAside], trusted_count: Int) -> Int {
  line_count_through(set_aside, needs.laws_for(:total))
    + if trusted_count == 0 { 0 } else { 1 + list_line_count(trusted_count) }
}

// This counts the first line, and the paragraphs of these laws.
spec fn line_count_through(set_aside: [SetAside], laws: [SiftingLaw]) -> Int {
  1 + laws.sum(law => group_line_count(set_aside.filter(sample => sample.reason.law == law)))
}

// This includes the empty line in front.
spec fn group_line_count(group: [SetAside]) -> Int {
  if group.size == 0 { 0 } else { 2 + list_line_count(group.size) + group[0].reason.calls.size }
}

pub spec fn has_trusted_paragraph(text: [u8]) -> Bool {
  text.contains("\n\nTrusted, but set aside:\n")
}

pub fn describe_sifting<T>(sifting: Sifting<T>, show: fn(T) -> Text) -> Text {
  claim has_lines(result, sifting_line_count(sifting.set_aside, sifting.trusted_aside.size))
  claim if not sifting.trusted_aside.is_empty() { has_trusted_paragraph(result) }

  laws = needs.laws_for(:total)
  var paragraphs: List<Text> = [sifting_summary(sifting)]
  for done, law in laws {
    invariant has_lines(
      paragraphs.join("\n\n"),
      line_count_through(sifting.set_aside, laws[..done]),
    )

    group = sifting.set_aside.filter(sample => sample.reason.law == law)
    if group.is_empty() { continue }
    text = group_paragraph(group, position => show(sifting.samples[position]))
    proof one_more_paragraph(
      paragraphs,
      line_count_through(sifting.set_aside, laws[..done]),
      text,
      group_line_count(group) - 1,
    )
    paragraphs.push(text)
  }

  if not sifting.trusted_aside.is_empty() {
    text = trusted_paragraph(sifting.trusted_aside, position => show(sifting.samples[position]))
    proof trusted_paragraph_shows(paragraphs, text)
    paragraphs.push(text)
  }

  paragraphs.join("\n\n")
}

fn sifting_summary<T>(sifting: Sifting<T>) -> Text {
  claim is_one_line(result)

  count = sifting.set_aside.size.with_commas()
  total = sifting.samples.size.with_noun("sample", "samples")
  "Set aside {count} of {total}. The order of the rest is {sifting.order.name}."
}

// Lists the samples whose reasons have one law, and gives the reason of the first.
fn group_paragraph(group: [SetAside], text_at: fn(Size) -> Text) -> Text {
  require not group.is_empty()
  claim has_lines(result, group_line_count(group) - 1)

  reason = group[0].reason
  extent = "{group.size.with_commas()} set aside"
  title = "{reason.law.statement()} ({reason.law.name()}, {extent})."
  lines =
    abridged_list(title, group, sample => list_entry(sample.position, text_at(sample.position)))
  counterexample_paragraph(lines, reason.positions, reason.calls, text_at)
}

fn trusted_paragraph(positions: [Size], text_at: fn(Size) -> Text) -> Text {
  claim has_lines(result, list_line_count(positions.size))
  claim if not positions.is_empty() { result.starts_with("Trusted, but set aside:\n") }

  lines = abridged_list("Trusted, but set aside:", positions, at => list_entry(at, text_at(at)))
  proof joined_lines(lines)
  lines.join("\n")
}

// Returns the title, an entry for each of the first few samples, and a line that counts any others.
fn abridged_list<T>(title: Str, samples: [T], entry_for: fn(T) -> Text) -> List<Text> {
  proved require is_one_line(title)
  claim result.size == list_line_count(samples.size) and result[0] == title
  claim every line in result { is_one_line(line) }

  var lines: List<Text> = [title]
  for sample in samples.first_items(max_samples_listed) { lines.push(entry_for(sample)) }
  if samples.size > max_samples_listed {
    lines.push("  and {(samples.size - max_samples_listed).with_commas()} more")
  }

  lines
}

fn list_entry(position: Size, text: Str) -> Text {
  claim is_one_line(result)

  "  #{position} {naming.legible(text)}"
}
