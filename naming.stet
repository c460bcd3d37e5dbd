// How the report writes a sample, so that its reader can tell which one is meant.

// Returns a value's text, in quotes if it would be hard to see or could break a line without them.
pub fn legible(text: Str) -> Text {
  has_clear_ends = not (text.is_empty() or text.starts_with(" ") or text.ends_with(" "))
  if has_clear_ends and not text.chars.any(is_control) { return text }
  "\"{text.chars.map(escaped).join("")}\""
}

fn is_control(char: Char) -> Bool { Int(char) is 0..=31 | 127 }

fn escaped(char: Char) -> Text {
  match char {
    '\n' => `\n`
    '\r' => `\r`
    '\t' => `\t`
    '"' => `\"`
    '\\' => `\\`
    else => if is_control(char) { "\\x{Int(char).hex(2)}" } else { "{char}" }
  }
}
