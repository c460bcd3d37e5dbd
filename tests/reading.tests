// Reads the values back from a report's or a sifting's text, whatever they're shown as.
import laws { Call, Ordering, Report, Sifting }
import random

const escapes: List<(Char, Text)> = [
  ('\n', `\n`),
  ('\r', `\r`),
  ('\t', `\t`),
  ('"', `\"`),
  ('\\', `\\`),
]

const controls: List<(Int, Int)> = [
  (0, 31),
  (127, 127),
  (0x80, 0x9f),
  (0x2028, 0x202e),
  (0x2066, 0x2069),
]

fn is_control(char: Char) -> Bool { controls.any(((first, last)) => first <= Int(char) <= last) }

// Returns the text that stands between the quotes, or none if it isn't escaped as it should be.
fn unquote(written: Str) -> Text? {
  var rest = try (try written.strip_prefix(`"`)).strip_suffix(`"`), text = ""
  while not rest.is_empty() {
    (char, size) = try first_char(rest)
    text.push_char(char)
    rest = rest[size..]
  }

  text
}

fn first_char(escaped: Str) -> (Char, Int)? {
  for (char, escape) in escapes {
    if escaped.starts_with(escape) { return (char, 2) }
  }

  if escaped.strip_prefix(`\u{`) is some(rest) {
    digits = rest.cut('}').0
    char = try Char.of(try u32.of(try digits.parse_digits(16)))
    if digits == rest or digits != digits.lower_ascii() or digits[0] == '0' { return none }
    return if is_control(char) and Int(char) > 127 { (char, 4 + digits.size) } else { none }
  }

  (first, size) = try escaped.bytes.decode_char(0)
  if first == '"' or is_control(first) { return none }
  if first != '\\' { return (first, size) }
  digits = try (try escaped.strip_prefix(`\x`)).slice(0, 2)
  code = try u8.of(try digits.parse_digits(16))
  if digits != digits.lower_ascii() or code is not 0..=31 | 127 or code is 9 | 10 | 13 {
    return none
  }

  (Char(code), 4)
}

// Returns the one text that a written value stands for, or none if no text is written that way.
fn read_back(written: Str) -> Text? {
  is_quoted = written.starts_with(`"`)
  text: Text = if is_quoted { try unquote(written) } else { copy written }
  is_plain = text != ""
    and text.trim_chars(" ") == text
    and not text.starts_with(`"`)
    and not text.chars.any(is_control)
  if is_quoted == is_plain { none } else { text }
}

fn reads_as(written: Str, text: Str) -> Bool { read_back(written) is some(found) and found == text }

// The samples are their own positions, and each is shown as its text. Between them, these reports
// name samples in every way that there is: alone, in a pair, a triple or a cycle, in the first
// line, and as suspects.
fn reports_on(size: Size) -> List<Report<Int>> {
  samples = List.filled_by(size, i => i)
  [
    laws.check(
      samples,
      (_, _) => true,
      (a, b) => if (a + 1) % size == b { :less } else { :unordered },
      u64.wrap,
    ),
    laws.check(samples, (a, b) => a == b, (a, b) => Ordering.of_sign((a - b) / 2), u64.wrap),
    laws.check(samples, (a, b) => a == b, (_, _) => :tied, u64.wrap),
    laws.check(
      samples,
      (a, b) => a == b,
      (a, b) => if a == b { :tied } else { :unordered },
      _ => 0,
    ),
    // This one's first line names just one sample.
    laws.check(samples, (_, _) => false, Ordering.of, u64.wrap),
  ]
}

fn between(line: Str, before: Str, after: Str) -> Text {
  parts = line.split_text(before)[1].split_text(after)
  parts[..parts.size - 1].join(after)
}

fn arguments(call: Call) -> List<Size> {
  match call {
    :equal(a, b, _) | :compare(a, b, _) => [a, b]
    :hash(a, _) => [a]
  }
}

// Takes each mention of a sample in one counterexample: its position, and how it's written.
fn expect_told_apart(mentions: [(Size, Text)], texts: [Text]) {
  for (a, first) in mentions {
    for (b, second) in mentions { expect (first == second) == (a == b) }
  }

  // A position is there just when the sample could be taken for another without it.
  for (position, written) in mentions {
    has_position = not reads_as(written, texts[position])
    expect not has_position or written.starts_with("#{position} ")
    value = if has_position { written.trim_prefix("#{position} ") } else { written[..] }
    expect reads_as(value, texts[position])
    expect has_position == mentions.any(((other, name)) => {
      other != position and (name == value or reads_as(value, texts[other]))
    })
  }
}

// Each sample in the first line is written as its position, once, and then its value. This tries
// every place where the first value could end, so the texts can hold the words around one.
fn expect_first_line_readable(report: Report<Int>, texts: [Text]) {
  (a, b) = report.limiting_pair else return
  ending = if a == b {
    " ties with itself but doesn't equal itself."
  } else if report.order == :weak {
    " tie without being equal."
  } else {
    " are unordered."
  }

  line = copy report.describe(i => texts[i]).lines()[0]
  reason = line.cut_text(", since ").1 else panic("the line gives no reason")
  expect reason.starts_with("#{a} ") and reason.ends_with(ending)
  values = reason.trim_prefix("#{a} ").trim_suffix(ending)
  if a == b {
    expect reads_as(values, texts[a])
    return
  }

  expect any at in 0..values.size {
    values.slice(at, values.size)?.strip_prefix(" and #{b} ") is some(second)
      and reads_as(values[..at], texts[a])
      and reads_as(second, texts[b])
  }
}

// The texts can't hold the words around a value, or this couldn't take the lines apart.
fn expect_readable(report: Report<Int>, texts: [Text]) {
  paragraphs = report.describe(i => texts[i]).split_text("\n\n").map(part => part.lines())
  expect paragraphs.map(lines => lines.size)
    == "{report}".split_text("\n\n").map(part => part.lines().size)

  expect_first_line_readable(report, texts)
  for at, finding in report.findings {
    var mentions = List<(Size, Text)>()
    for line, call in finding.calls {
      names = between(paragraphs[at + 1][line + 2], "(", ") is ").split_text(", ")
      for i, position in arguments(call) { mentions.push((position, names[i])) }
    }

    expect_told_apart(mentions, texts)
  }

  for at, suspect in report.suspects.first_items(5) {
    line = paragraphs[paragraphs.size - 1][at + 1]
    value = between("\n{line}", "\n  #{suspect.position} ", " is in ")
    expect reads_as(value, texts[suspect.position])
  }
}

// Some of these pass for another one that's quoted, or that has a position in front.
const awkward: List<Text> = [
  "0",
  "1",
  "",
  `""`,
  " ",
  `" "`,
  "a\n",
  `"a\n"`,
  "#0 0",
  "#1 0",
  "#2 0",
  `#1 ""`,
]

test "any three awkward values can be told apart" {
  reports = reports_on(3)
  for a in awkward {
    for b in awkward {
      for c in awkward {
        for report in reports { expect_readable(report, [a, b, c]) }
      }
    }
  }
}

// Between them, these name samples alone, in a pair and in a triple.
fn siftings_of_three() -> List<Sifting<Int>> {
  [
    laws.sift([0, 1, 2], (_, _) => false, Ordering.of, _ => 0, :total),
    laws.sift([0, 1, 2], (a, b) => a == b, (_, _) => :tied, _ => 0, :total),
    laws.sift([0, 1, 2], (a, b) => (a - b).abs() < 2, (_, _) => :tied, _ => 0, :weak),
  ]
}

// All the sifting's reasons have to be of one law.
fn expect_sifting_readable(sifting: Sifting<Int>, texts: [Text]) {
  lines = sifting.describe(i => texts[i]).lines()
  calls = sifting.set_aside[0].reason.calls
  expect lines.size == 4 + sifting.set_aside.size + calls.size
  for at, sample in sifting.set_aside {
    expect reads_as(lines[3 + at].trim_prefix("  #{sample.position} "), texts[sample.position])
  }

  var mentions = List<(Size, Text)>()
  for line, call in calls {
    names = between(lines[lines.size - calls.size + line], "(", ") is ").split_text(", ")
    for i, position in arguments(call) { mentions.push((position, names[i])) }
  }

  expect_told_apart(mentions, texts)
}

test "any three awkward values can be told apart in a sifting" {
  siftings = siftings_of_three()
  for a in awkward {
    for b in awkward {
      for c in awkward {
        for sifting in siftings { expect_sifting_readable(sifting, [a, b, c]) }
      }
    }
  }
}

test "a trusted sample that's aside can be read back" (text: Text) {
  sifting = laws.sift([0], (_, _) => false, Ordering.of, _ => 0, :total, _ => true)
  for shown in awkward + [text] {
    lines = sifting.describe(_ => shown).lines()
    expect lines.size == 9 and lines[7] == "Trusted, but set aside:"
    expect lines[8].strip_prefix("  #0 ") is some(value) and reads_as(value, shown)
  }
}

test "values that imitate each other's positions can be told apart" (seed: u64) {
  var rng = random.new(seed), texts: List<Text> = ["0", "0"]
  for _ in 0..rng.below(7) { texts.push(awkward[rng.below(awkward.size)]) }
  for _ in 0..rng.below(8) {
    original = rng.below(texts.size)
    texts[rng.below(texts.size)] = "#{original} {texts[original]}"
  }

  for report in reports_on(texts.size) { expect_readable(report, texts) }
}

// A slow model of the names in one counterexample, for texts that need no quotes. Each pass gives a
// position to the samples that still have another's text or name.
fn model_names(positions: [Size], texts: [Text]) -> List<Text> {
  var names = copy texts
  for _ in positions {
    for a in positions {
      if positions.any(b => b != a and (texts[b] == texts[a] or names[b] == texts[a])) {
        names[a] = "#{a} {texts[a]}"
      }
    }
  }

  names
}

fn model_calls(calls: [Call], names: [Text]) -> List<Text> {
  calls.map(call => {
    function = match call {
      :equal(_, _, _) => "equal"
      :compare(_, _, _) => "compare"
      :hash(_, _) => "hash"
    }

    "    {function}({arguments(call).map(position => names[position]).join(", ")})"
  })
}

// This compares whole calls, so the texts can hold the words around a value.
fn expect_calls_told_apart(report: Report<Int>, texts: [Text]) {
  paragraphs = report.describe(i => texts[i]).split_text("\n\n").map(part => part.lines())
  with_positions = List.filled_by(texts.size, i => "#{i} {texts[i]}")
  for at, finding in report.findings {
    calls: List<Text> = paragraphs[at + 1][2..].map(line => line.cut_last_text(" is ").0)
    expect Set.of(calls).size == finding.calls.size

    usual = model_calls(finding.calls, model_names(finding.positions, texts))
    is_ambiguous = Set.of(usual).size < usual.size
    expect calls == if is_ambiguous { model_calls(finding.calls, with_positions) } else { usual }
  }
}

test "all samples get positions just when calls would read alike" (seed: u64) {
  // Texts that are made of a few of the same words often run together in the same way.
  words: List<Text> = ["a", "a", "a", "a", "b", "#0 a", "#1 a", "a) is true"]
  var rng = random.new(seed)
  for _ in 0..10 {
    texts = List.filled_by(2 + rng.below(5), _ => {
      List.filled_by(1 + rng.below(3), _ => words[rng.below(words.size)]).join(", ")
    })

    for report in reports_on(texts.size) { expect_calls_told_apart(report, texts) }
  }
}

test "a value may end like the start of the next one in the first line" {
  for report in reports_on(2) { expect_first_line_readable(report, ["a and #1", "b"]) }
}

test "the first line gives each sample its position, whatever words it holds" (seed: u64) {
  words: List<Text> = awkward + ["a", "a", "and", "and", "and #1", ", since", "are unordered."]
  var rng = random.new(seed)
  for _ in 0..10 {
    texts = List.filled_by(1 + rng.below(3), _ => {
      List.filled_by(1 + rng.below(3), _ => words[rng.below(words.size)]).join(" ")
    })

    for report in reports_on(texts.size) { expect_first_line_readable(report, texts) }
  }
}

fn expect_reads_back(text: Str) {
  lines = laws.check([0], (_, _) => true, (_, _) => :greater, _ => 0).describe(_ => text).lines()
  expect lines.size == 8
  value = lines[7].trim_prefix("  #0 ").trim_suffix(" is in 1")
  expect reads_as(value, text)
  expect lines[4] == "    compare({value}, {value}) is greater"
}

test "any text stays on its line, and can be read back" (text: Text) { expect_reads_back(text) }

test "any character can be read back, wherever it stands" {
  for code in List.filled_by(256, i => i)
      + List.filled_by(256, i => 0x2000 + i)
      + [0x3000, 0xfeff, 0x12028, 0x1f600] {
    char = Char.of(u32(code)) else panic("it's a character")
    for text in ["{char}", "{char}a", "a{char}", "a{char}a", " {char}"] { expect_reads_back(text) }
  }
}
