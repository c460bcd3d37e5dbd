// Puts a sifting into words.
part proofs/sifting_text

import ./counterexample_text { counterexample_paragraph }
import ./laws { SetAside, Sifting }
import ./layout { abridged_list, has_lines, list_entry, list_line_count }
import ./naming { is_one_line }
import ./needs { SiftingLaw }

// How many lines a sifting's text has. No sample's text has a say in it.
pub spec fn sifting_line_count(set_aside: [SetAside], trusted_count: Int) -> Int {
  line_count_through(set_aside, needs.laws_for(:total))
    + if trusted_count == 0 { 0 } else { 1 + list_line_count(trusted_count) }
}

// This counts the first line, and the paragraphs of these laws.
spec fn line_count_through(set_aside: [SetAside], laws: [SiftingLaw]) -> Int {
  1 + laws.sum(law => group_line_count(set_aside.filter(sample => sample.reason.law == law)))
}

// This includes the empty line in front.
spec fn group_line_count(group: [SetAside]) -> Int {
  if group.size == 0 { 0 } else { 2 + list_line_count(group.size) + group[0].reason.calls.size }
}

pub spec fn has_trusted_paragraph(text: [u8]) -> Bool {
  text.contains("\n\nTrusted, but set aside:\n")
}

pub fn describe_sifting<T>(sifting: Sifting<T>, show: fn(T) -> Text) -> Text {
  claim has_lines(result, sifting_line_count(sifting.set_aside, sifting.trusted_aside.size))
  claim if not sifting.trusted_aside.is_empty() { has_trusted_paragraph(result) }

  laws = needs.laws_for(:total)
  var paragraphs: List<Text> = [sifting_summary(sifting)]
  for done, law in laws {
    invariant has_lines(
      paragraphs.join("\n\n"),
      line_count_through(sifting.set_aside, laws[..done]),
    )

    group = sifting.set_aside.filter(sample => sample.reason.law == law)
    if group.is_empty() { continue }
    text = group_paragraph(group, position => show(sifting.samples[position]))
    proof layout.one_more_paragraph(
      paragraphs,
      line_count_through(sifting.set_aside, laws[..done]),
      text,
      group_line_count(group) - 1,
    )
    paragraphs.push(text)
  }

  if not sifting.trusted_aside.is_empty() {
    text = trusted_paragraph(sifting.trusted_aside, position => show(sifting.samples[position]))
    proof trusted_paragraph_shows(paragraphs, text)
    paragraphs.push(text)
  }

  paragraphs.join("\n\n")
}

fn sifting_summary<T>(sifting: Sifting<T>) -> Text {
  claim is_one_line(result)

  count = sifting.set_aside.size.with_commas()
  total = sifting.samples.size.with_noun("sample", "samples")
  "Set aside {count} of {total}. The order of the rest is {sifting.order.name}."
}

// Lists the samples whose reasons have one law, and gives the reason of the first.
fn group_paragraph(group: [SetAside], text_at: fn(Size) -> Text) -> Text {
  require not group.is_empty()
  claim has_lines(result, group_line_count(group) - 1)

  reason = group[0].reason
  extent = "{group.size.with_commas()} set aside"
  title = "{reason.law.statement()} ({reason.law.name()}, {extent})."
  lines =
    abridged_list(title, group, sample => list_entry(sample.position, text_at(sample.position)))
  counterexample_paragraph(lines, reason.positions, reason.calls, text_at)
}

fn trusted_paragraph(positions: [Size], text_at: fn(Size) -> Text) -> Text {
  claim has_lines(result, list_line_count(positions.size))
  claim if not positions.is_empty() { result.starts_with("Trusted, but set aside:\n") }

  lines = abridged_list("Trusted, but set aside:", positions, at => list_entry(at, text_at(at)))
  proof layout.joined_lines(lines)
  lines.join("\n")
}
