// How lines add up as they're joined.
part of layout

pub proof fn joined_lines(lines: [Text]) {
  require lines.size > 0, every line in lines { is_one_line(line) }
  decreases lines.size
  claim has_lines(lines.join("\n"), lines.size)
  claim lines.join("\n").parts('\n') == lines

  if lines.size > 1 { joined_lines(lines[..lines.size - 1]) }
  parts_join(lines[..lines.size - 1].join("\n"), '\n', lines[lines.size - 1])
}

pub proof fn one_more_paragraph(paragraphs: [Text], count: Int, text: Text, added: Int) {
  require paragraphs.size > 0, has_lines(paragraphs.join("\n\n"), count), has_lines(text, added)
  claim has_lines((paragraphs + [text]).join("\n\n"), count + 1 + added)
}
