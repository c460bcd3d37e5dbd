// How the report writes a sample, so that its reader can tell which one is meant.
part proofs/naming

// The text has no line feed, carriage return or other control character.
pub spec fn is_one_line(text: [u8]) -> Bool {
  every byte in text { byte >= 32 and byte != 127 }
}

// A reader can see where the text begins and ends.
pub spec fn is_legible(text: [u8]) -> Bool {
  is_one_line(text) and text.size > 0 and text[0] != ' ' and text[text.size - 1] != ' '
}

// Returns a value's text, in quotes if it would be hard to see or could break a line without them.
pub fn legible(text: Str) -> Text {
  claim is_legible(result)
  claim if is_legible(text) {
    result == text
  } else {
    result.starts_with(`"`) and result.ends_with(`"`)
  }

  has_clear_ends = not (text.is_empty() or text.starts_with(" ") or text.ends_with(" "))
  if has_clear_ends and not text.bytes.any(byte => is_control(byte)) { return text }
  pieces = text.chars.map(escaped)
  proof joined_on_one_line(pieces, "")
  "\"{pieces.join("")}\""
}

fn is_control(code: Int) -> Bool { code is 0..=31 | 127 }

fn escaped(char: Char) -> Text {
  claim is_one_line(result)

  match char {
    '\n' => `\n`
    '\r' => `\r`
    '\t' => `\t`
    '"' => `\"`
    '\\' => `\\`
    else => if is_control(Int(char)) { "\\x{Int(char).hex(2)}" } else { "{char}" }
  }
}

// Returns a different name for each of the samples that are mentioned together, by position. It's
// the sample's text, with its position in front if it would otherwise be written like another.
pub fn distinct_names(positions: [Size], text_at: fn(Size) -> Text) -> Map<Size, Text> {
  var names = Map<Size, Text>(), uses = Map<Text, Int>()
  for position in Set.of(positions) {
    text = text_at(position)
    uses.increment(text)
    names[position] = text
  }

  // A new name such as "#1 0" may be another sample's own text, and then that needs its position
  // too. Such a text is longer than the one that was renamed, so the shortest go first.
  for position in names.keys().sorted_by(position => names[position].size) {
    if uses[names[position]] == 1 { continue }
    names[position] = "#{position} {names[position]}"
    uses.increment(names[position])
  }

  names
}
