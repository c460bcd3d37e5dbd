// How lines add up as they're joined, and why positions tell calls apart.
part of wording

proof fn joined_lines(lines: [Text]) {
  require lines.size > 0, every line in lines { is_one_line(line) }
  decreases lines.size
  claim has_lines(lines.join("\n"), lines.size)
  claim lines.join("\n").parts('\n') == lines

  if lines.size > 1 { joined_lines(lines[..lines.size - 1]) }
  parts_join(lines[..lines.size - 1].join("\n"), '\n', lines[lines.size - 1])
}

proof fn one_more_paragraph(paragraphs: [Text], count: Int, text: Text, added: Int) {
  require paragraphs.size > 0, has_lines(paragraphs.join("\n\n"), count), has_lines(text, added)
  claim has_lines((paragraphs + [text]).join("\n\n"), count + 1 + added)
}

proof fn trusted_paragraph_shows(paragraphs: [Text], text: Text) {
  require paragraphs.size > 0, text.starts_with("Trusted, but set aside:\n")
  claim has_trusted_paragraph((paragraphs + [text]).join("\n\n"))

  spec before = paragraphs.join("\n\n")
  prove appears_at(before + "\n\n" + text, "\n\nTrusted, but set aside:\n", before.size)
}

proof fn name_is_introduced(line: [u8], at: Int, words: [u8], names: Names, position: Size) {
  require names.is_positioned(position), appears_at(line, words + names.name(position), at)
  claim introduces(line, words, position)

  prove appears_at(line, words + "#" + signed_decimal(position) + " ", at)
}

proof fn positions_tell_calls_apart(first: Call, second: Call, names: Names) {
  require every position in arguments(first) + arguments(second) { names.is_positioned(position) }
  claim if asked(first, names) == asked(second, names) { is_same_call(first, second) }

  if asked(first, names) != asked(second, names) { return }
  match (first, second) {
    (:equal(a, b, _), :equal(c, d, _)) => arguments_match("equal(", a, b, c, d, names)
    (:compare(a, b, _), :compare(c, d, _)) => arguments_match("compare(", a, b, c, d, names)
    (:hash(_, _), :hash(_, _)) => {}  // Different samples have different names.
    else => prove asked(first, names)[0] != asked(second, names)[0]
  }
}

// The first position says which text follows it, and so where the second position begins.
proof fn arguments_match(opening: [u8], a: Size, b: Size, c: Size, d: Size, names: Names) {
  require every position in [a, b, c, d] { names.is_positioned(position) }
  require opening + names.name(a) + ", " + names.name(b) + ")"
    == opening + names.name(c) + ", " + names.name(d) + ")"
  claim a == c and b == d

  naming.position_is_read_first(names, a, ", " + names.name(b) + ")", c, ", " + names.name(d) + ")")
  prove a == c
  naming.position_is_read_first(names, b, ")", d, ")")
}
