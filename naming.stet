// How the report writes a sample, so that its reader can tell which one is meant.

// Returns a value's text, in quotes if it would be hard to see or could break a line without them.
pub fn legible(text: Str) -> Text {
  has_clear_ends = not (text.is_empty() or text.starts_with(" ") or text.ends_with(" "))
  if has_clear_ends and not text.chars.any(is_control) { return text }
  "\"{text.chars.map(escaped).join("")}\""
}

fn is_control(char: Char) -> Bool { Int(char) is 0..=31 | 127 }

fn escaped(char: Char) -> Text {
  match char {
    '\n' => `\n`
    '\r' => `\r`
    '\t' => `\t`
    '"' => `\"`
    '\\' => `\\`
    else => if is_control(char) { "\\x{Int(char).hex(2)}" } else { "{char}" }
  }
}

// Returns a different name for each of the samples that are mentioned together, by position. It's
// the sample's text, with its position in front if it would otherwise be written like another.
pub fn distinct_names(positions: [Size], text_at: fn(Size) -> Text) -> Map<Size, Text> {
  var names = Map<Size, Text>(), uses = Map<Text, Int>()
  for position in Set.of(positions) {
    text = text_at(position)
    uses.increment(text)
    names[position] = text
  }

  // A new name such as "#1 0" may be another sample's own text, and then that needs its position
  // too. Such a text is longer than the one that was renamed, so the shortest go first.
  for position in names.keys().sorted_by(position => names[position].size) {
    if uses[names[position]] == 1 { continue }
    names[position] = "#{position} {names[position]}"
    uses.increment(names[position])
  }

  names
}
