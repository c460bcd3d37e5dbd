// How a report or a sifting writes a sample, so that its reader can tell which one is meant.
part proofs/naming

// These can break a line, turn it round, or give a terminal a command.
spec fn is_control_code(code: Int) -> Bool {
  code < 32 or 127 <= code <= 0x9f or 0x2028 <= code <= 0x202e or 0x2066 <= code <= 0x2069
}

// The byte is inside a character, or begins a whole one that isn't a control character.
pub spec fn is_harmless_at(text: [u8], at: Int) -> Bool {
  require 0 <= at < text.size

  0x80 <= text[at] < 0xc0 or (utf8_whole(text, at) and not is_control_code(utf8_point(text, at)))
}

// The text has no line feed, line separator or other control character.
pub spec fn is_one_line(text: [u8]) -> Bool {
  every at in 0..text.size { is_harmless_at(text, at) }
}

// A reader can see where the text begins and ends.
pub spec fn is_legible(text: [u8]) -> Bool {
  is_one_line(text) and text.size > 0 and text[0] != ' ' and text[text.size - 1] != ' '
}

// The characters that a reader takes a written value for, knowing nothing else about it.
pub spec fn read_back(written: [u8]) -> [Int] {
  is_quoted = written.size >= 2 and written[0] == '"'
  if is_quoted { unescaped(written[1..written.size - 1]) } else { utf8_chars(written) }
}

spec fn unescaped(text: [u8]) -> [Int] {
  decreases text.size

  (code, size) = first_character(text) else return []
  [code] + unescaped(text[size..])
}

// Reads one character or escape, and returns its code and how many bytes it takes.
spec fn first_character(text: [u8]) -> (Int, Int)? {
  claim if result is some((_, size)) { 1 <= size <= text.size }

  if text.size == 0 or not utf8_whole(text, 0) { return none }
  if text[0] != '\\' { return (utf8_point(text, 0), utf8_width(text[0])) }
  match try text.get(1) {
    'n' => (10, 2)
    'r' => (13, 2)
    't' => (9, 2)
    '"' | '\\' => (Int(text[1]), 2)
    'x' if text.size >= 4 => (value_of_digits(text[2..4], 16), 4)
    'u' if text.find('}') is some(end) and end > 3 => (value_of_digits(text[3..end], 16), end + 1)
    else => none
  }
}

spec fn is_spelling_of(piece: [u8], code: Int) -> Bool {
  first_character(piece) is some((found, size)) and found == code and size == piece.size
}

// Returns a value's text, in quotes if it would otherwise be hard to see, break a line, or pass for
// another that's quoted.
pub fn legible(text: Str) -> Text {
  claim is_legible(result)
  claim read_back(result) == utf8_chars(text)
  claim if is_legible(text) and text[0] != '"' {
    result == text
  } else {
    result.starts_with(`"`) and result.ends_with(`"`)
  }

  has_clear_ends = not (text.is_empty() or text.starts_with(" ") or text.ends_with(" "))
  proof one_line_by_characters(text)
  prove is_one_line(text) == not text.char_list().any(is_control)
  if has_clear_ends and not text.starts_with(`"`) and not text.chars.any(char => is_control(char)) {
    return text
  }

  pieces = text.chars.map(escaped)
  proof joined_on_one_line(pieces, "")
  proof pieces_read_back(pieces, utf8_chars(text), "")
  "\"{pieces.join("")}\""
}

pub proof fn stands_for_one_text(a: Str, b: Str) {
  claim if legible(a) == legible(b) { a == b }

  utf8_back(a, b)
}

fn is_control(char: Char) -> Bool {
  Int(char) is 0..=31 | 127..=0x9f | 0x2028..=0x202e | 0x2066..=0x2069
}

fn escaped(char: Char) -> Text {
  claim is_one_line(result)
  claim is_spelling_of(result, Int(char))

  match char {
    '\n' => `\n`
    '\r' => `\r`
    '\t' => `\t`
    '"' => `\"`
    '\\' => `\\`
    _ if not is_control(char) => "{char}"
    _ if Int(char) <= 127 => "\\x{Int(char).hex(2)}"
    else => "\\u\{{Int(char).hex(1)}}"
  }
}

// What a text calls each of the samples that it mentions together.
pub type Names { texts: Map<Size, Text>, by_position: Map<Size, Text> }
  claim are_names_for(@texts, @by_position) and are_told_apart(@by_position)
  claim every _, text in @texts { is_legible(text) }
  claim every _, name in @by_position { is_legible(name) }

spec fn with_position(position: Int, text: [u8]) -> [u8] {
  "#" + signed_decimal(position) + " " + text
}

// Each sample is called by its own text, with or without its own position.
spec fn are_names_for(texts: Map<Size, Text>, names: Map<Size, Text>) -> Bool {
  (every position, _ in names { texts.has(position) }) and every position, text in texts {
    names.get(position) is some(name) and (name == text or name == with_position(position, text))
  }
}

spec fn are_told_apart(names: Map<Size, Text>) -> Bool {
  every a, first in names {
    every b, second in names { a == b or first != second }
  }
}

// Calls `text_at` once for each of these samples.
pub fn Names.new(positions: [Size], text_at: fn(Size) -> Text) -> Names {
  claim every position in positions { result.has(position) }

  var texts = Map<Size, Text>()
  for position in Set.of(positions) { texts[position] = legible(text_at(position)) }

  Names { by_position: distinct_names(texts), texts }
}

// Returns names for the same samples, each with its position in front once.
pub fn Names.with_all_positions(self) -> Names {
  claim every position: Size {
    if @has(position) { result.has(position) and result.is_positioned(position) }
  }

  var names = copy @texts
  for position, text in @texts {
    invariant are_names_for(@texts, names)
    invariant every done, done_text in @texts {
      _rest.has(done) or names[done] == with_position(done, done_text)
    }

    names[position] = "#{position} {text}"
  }

  prove every a, first in names {
    every b, second in names { a == b or first != second }
  } by {
    positions_tell_apart(a, @texts[a], b, @texts[b])
  }

  Names { texts: @texts, by_position: names }
}

pub spec fn Names.is_positioned(self, position: Size) -> Bool {
  @texts.get(position) is some(text) and @name(position) == with_position(position, text)
}

pub spec fn Names.has(self, position: Size) -> Bool { @by_position.has(position) }

pub spec fn Names.name(self, position: Size) -> [u8] { @by_position.get(position) else "" }

pub fn Names.of(self, position: Size) -> Str {
  claim @has(position) and result == @name(position) and is_legible(result)

  @by_position[position]
}

pub proof fn never_written_alike(names: Names, a: Size, b: Size) {
  require names.has(a), names.has(b), a != b
  claim names.name(a) != names.name(b)
}

// Returns a different name for each sample. It's the sample's text, with its position in front if
// it would otherwise be written like another.
fn distinct_names(texts: Map<Size, Text>) -> Map<Size, Text> {
  proved require every _, text in texts { is_legible(text) }
  claim are_told_apart(result)
  claim are_names_for(texts, result)
  claim every _, name in result { is_legible(name) }

  // A new name such as "#1 0" may be another sample's own text, and then that needs its position
  // too. Such a text is longer than the one that was renamed, so the shortest go first.
  order = texts.keys().sorted_by(position => texts[position].size)
  prove is_shortest_first(texts, order)

  var uses = Map<Text, Int>()
  for done, position in order {
    invariant has_counted_texts(texts, order, done, uses)

    uses.increment(texts[position])
  }

  var names = copy texts
  for done, position in order {
    invariant are_names_for(texts, names)
    invariant are_waiting(texts, names, order, done, uses)
    invariant are_settled(texts, names, order, done)

    if uses[texts[position]] == 1 { continue }
    names[position] = "#{position} {texts[position]}"
    uses.increment(names[position])
  }

  prove every a, first in names {
    every b, second in names { a == b or first != second }
  } by {
    positions_tell_apart(a, texts[a], b, texts[b])
  }

  names
}
