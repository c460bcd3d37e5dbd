// The lines and lists that a report's text and a sifting's are both made of.
part proofs/layout

import ./naming { is_one_line }

// The text stays short, and a report's `suspects` or a sifting's `set_aside` has the rest.
const max_samples_listed = 5

// Line feeds cut the text into this many lines, and it has no other control characters.
pub spec fn has_lines(text: [u8], count: Int) -> Bool {
  text.count_of('\n') == count - 1
    and every at in 0..text.size { text[at] == '\n' or naming.is_harmless_at(text, at) }
}

// How many lines a list of this many samples has: its title, the first five, and a line that counts
// any others. The five is written out, so that a slip in `max_samples_listed` fails the proofs.
pub spec fn list_line_count(size: Int) -> Int { 1 + min(size, 5) + Int(size > 5) }

// Returns the title, an entry for each of the first few samples, and a line that counts any others.
pub fn abridged_list<T>(title: Str, samples: [T], entry_for: fn(T) -> Text) -> List<Text> {
  proved require is_one_line(title)
  claim result.size == list_line_count(samples.size) and result[0] == title
  claim every line in result { is_one_line(line) }

  var lines: List<Text> = [title]
  for sample in samples.first_items(max_samples_listed) { lines.push(entry_for(sample)) }
  if samples.size > max_samples_listed {
    lines.push("  and {(samples.size - max_samples_listed).with_commas()} more")
  }

  lines
}

pub fn list_entry(position: Size, text: Str) -> Text {
  claim is_one_line(result)

  "  #{position} {naming.legible(text)}"
}
