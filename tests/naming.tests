// How a report writes a value, so that its reader can tell which sample is meant.
import laws { Ordering }
import ./comparators { compare_weights }

fn text_when_trimmed(take samples: List<Text>) -> Text {
  report = laws.check(
    samples,
    (a, b) => a.trim() == b.trim(),
    (a, b) => Ordering.of(a.trim(), b.trim()),
    a => u64(a.size),
  )

  "{report}"
}

test "the two zeros are told apart in a counterexample" {
  report = laws.check([0.0, -0.0], (a, b) => a == b, Ordering.of, x => x.bits())
  expect "{report}" == """
    Checked 2 samples and found 1 broken law. The order is total.

    Equal values must have the same hash (equal_hashes, 1 violation).
      At #0, #1:
        equal(#0 0, #1 0) is true
        hash(#0 0) is 0
        hash(#1 0) is 9223372036854775808

    In the most violations:
      #0 0 is in 1
      #1 0 is in 1
    """
}

test "the two zeros are told apart in the first line" {
  report = laws.check([0.0, -0.0], (a, b) => a.bits() == b.bits(), Ordering.of, _ => 0)
  expect "{report}"
    == "Checked 2 samples and found 0 broken laws. The order is weak, since #0 0 and #1 0 tie without being equal."
}

test "an empty text and a space are quoted" {
  expect text_when_trimmed(["", " "]).ends_with("""
      At #0, #1:
        equal("", " ") is true
        hash("") is 0
        hash(" ") is 1

    In the most violations:
      #0 "" is in 1
      #1 " " is in 1
    """)
}

test "a line feed is escaped" {
  expect text_when_trimmed(["a", "a\n"]).lines()[4..7]
    == [`    equal(a, "a\n") is true`, `    hash(a) is 1`, `    hash("a\n") is 2`]
}

test "only the samples that the caller shows alike get their positions" {
  report = laws.check([100, 104, 108], (a, b) => a == b, compare_weights, u64.wrap)

  expect report.describe(n => "{n / 5}").lines()[4..7] == [
    "    compare(#0 20, #1 20) is tied",
    "    compare(#1 20, 21) is tied",
    "    compare(#0 20, 21) is less",
  ]
}

test "a value that reads like another's position and text gets its own position" {
  texts: List<Text> = ["#2 0", "0", "0"]
  report = laws.check([0, 1, 2], (a, b) => (a - b).abs() < 2, (_, _) => :tied, _ => 0)
  expect report.describe(i => texts[i]).lines()[4..7] == [
    "    equal(#0 #2 0, #1 0) is true",
    "    equal(#1 0, #2 0) is true",
    "    equal(#0 #2 0, #2 0) is false",
  ]
}

// Its equality wrongly tests for a prefix.
fn text_when_prefixes_are_equal(take samples: List<Text>) -> Text {
  "{laws.check(samples, (a, b) => b.starts_with(a), (a, b) => Ordering.of(a, b), _ => 0)}"
}

test "calls that would read alike get positions, and other counterexamples don't" {
  expect text_when_prefixes_are_equal(["a", "a, a"]) == """
    Checked 2 samples and found 2 broken laws. The order is broken.

    If a equals b, then b must equal a (equal_symmetric, 1 violation).
      At #0, #1:
        equal(#0 a, #1 a, a) is true
        equal(#1 a, a, #0 a) is false

    Equal values must tie (equal_ties, 1 violation).
      At #0, #1:
        equal(a, a, a) is true
        compare(a, a, a) is less

    In the most violations:
      #0 a is in 2
      #1 a, a is in 2
    """
}

test "a comma is no reason for quotes or positions" {
  text = text_when_prefixes_are_equal(["a", "a, b"])
  expect text.lines()[4..6] == ["    equal(a, a, b) is true", "    equal(a, b, a) is false"]
  expect text.lines()[9..11] == ["    equal(a, a, b) is true", "    compare(a, a, b) is less"]
}

test "calls that would read alike get positions even if they have one answer" {
  texts: List<Text> = ["a", "b, a", "a, b"]
  report = laws.check(
    [0, 1, 2],
    (a, b) => a == b,
    (a, b) => if a == b { :tied } else if (a + 1) % 3 == b { :less } else { :greater },
    _ => 0,
  )

  paragraphs = report.describe(i => texts[i]).split_text("\n\n").map(part => part.lines())
  expect paragraphs[1][2..] == [
    "    compare(a, b, a) is less",
    "    compare(b, a, a, b) is less",
    "    compare(a, a, b) is greater",
  ]

  expect paragraphs[2][2..] == [
    "    compare(#0 a, #1 b, a) is less",
    "    compare(#1 b, a, #2 a, b) is less",
    "    compare(#2 a, b, #0 a) is less",
  ]
}

fn ascii_only(text: Str) -> List<u8> { text.bytes.filter(byte => byte < 128) }

test "Unicode's line separator is escaped" {
  samples: List<Text> = ["ab", "a\u{2028}b"]
  report = laws.check(
    samples,
    (a, b) => ascii_only(a) == ascii_only(b),
    (a, b) => Ordering.of(ascii_only(a), ascii_only(b)),
    a => u64(a.char_count()),
  )

  expect "{report}".lines()[4..7]
    == [`    equal(ab, "a\u{2028}b") is true`, `    hash(ab) is 2`, `    hash("a\u{2028}b") is 3`]
}

fn text_when_sorted_by_ascii(take samples: List<Text>) -> Text {
  "{laws.check(samples, (a, b) => a == b, (a, b) => Ordering.of(ascii_only(a), ascii_only(b)), _ => 0)}"
}

test "Unicode's controls are escaped in the first line" {
  expect text_when_sorted_by_ascii(["a\u{85}", "a\u{202e}"])
    == `Checked 2 samples and found 0 broken laws. The order is weak, since #0 "a\u{85}" and #1 "a\u{202e}" tie without being equal.`
}

test "the characters beside the control characters are written as they are" {
  beside = "\u{a0}\u{2027}\u{202f}\u{2065}\u{206a}"
  samples: List<Text> = [beside, "\u{7f}\u{80}\u{9f}\u{2066}\u{2069}"]
  escaped = `"\x7f\u{80}\u{9f}\u{2066}\u{2069}"`
  expect "{laws.check(samples, (a, b) => a == b, (_, _) => :tied, _ => 0)}"
    == "Checked 2 samples and found 0 broken laws. The order is weak, since #0 {beside} and #1 {escaped} tie without being equal."
}

fn text_when_unquoted(take samples: List<Text>) -> Text {
  report = laws.check(
    samples,
    (a, b) => a.trim_chars(`"`) == b.trim_chars(`"`),
    (a, b) => Ordering.of(a.trim_chars(`"`), b.trim_chars(`"`)),
    a => u64(a.char_count()),
  )

  "{report}"
}

test "a text of two quote marks isn't written like an empty one" {
  expect text_when_unquoted(["", `""`]).lines()[4..] == [
    `    equal("", "\"\"") is true`,
    `    hash("") is 0`,
    `    hash("\"\"") is 2`,
    "",
    "In the most violations:",
    `  #0 "" is in 1`,
    `  #1 "\"\"" is in 1`,
  ]
}

test "a text of two quote marks is quoted even if no empty one is mentioned" {
  report =
    laws.check([0, 1], (a, b) => a == b, (a, b) => if a == b { :tied } else { :unordered }, _ => 0)
  expect report
    .describe(i => if i == 0 { "a" } else { `""` })
    .ends_with(`since #0 a and #1 "\"\"" are unordered.`)
}

test "a double quote is only a reason for quotes at the start" {
  expect text_when_unquoted([`5"`, `"5"`]).lines()[4..7]
    == [`    equal(5", "\"5\"") is true`, `    hash(5") is 2`, `    hash("\"5\"") is 3`]
}
