// Why names stay on their lines, read back as their texts, and come out different.
part of naming

// Looking at each byte comes to the same as looking at each character.
proof fn one_line_by_characters(text: [u8]) {
  require is_utf8(text)
  decreases text.size
  claim is_one_line(text) == every code in utf8_chars(text) { not is_control_code(code) }

  if text.size == 0 { return }
  rest = text[utf8_width(text[0])..]
  one_line_by_characters(rest)

  // The first character's other bytes are inside it, and so are harmless.
  prove is_one_line(text) == (is_harmless_at(text, 0) and is_one_line(rest))
}

pub proof fn joined_on_one_line(pieces: [Text], separator: Str) {
  require is_one_line(separator), every piece in pieces { is_one_line(piece) }
  decreases pieces.size
  claim is_one_line(pieces.join(separator))

  if pieces.size > 1 { joined_on_one_line(pieces[..pieces.size - 1], separator) }
}

// Each piece ends by itself, so it's read in the same way whatever follows it.
proof fn piece_reads_back(piece: [u8], code: Int, rest: [u8]) {
  require is_spelling_of(piece, code)
  claim unescaped(piece + rest) == [code] + unescaped(rest)
}

proof fn pieces_read_back(pieces: [Text], codes: [Int], rest: [u8]) {
  require pieces.size == codes.size, every i, piece in pieces { is_spelling_of(piece, codes[i]) }
  decreases pieces.size
  claim unescaped(pieces.join("") + rest) == codes + unescaped(rest)

  if pieces.size == 0 { return }
  last = pieces.size - 1
  piece_reads_back(pieces[last], codes[last], rest)
  pieces_read_back(pieces[..last], codes[..last], pieces[last] + rest)
}

spec fn is_shortest_first(texts: Map<Size, Text>, order: [Size]) -> Bool {
  (every position in order { texts.has(position) })
    and (every position, _ in texts { order.has(position) })
    and every j in 0..order.size {
      every i in 0..j {
        order[i] != order[j] and texts[order[i]].size <= texts[order[j]].size
      }
    }
}

// A text that two of the samples so far have is counted more than once.
spec fn has_counted_texts(
  texts: Map<Size, Text>,
  order: [Size],
  done: Int,
  uses: Map<Text, Int>,
) -> Bool {
  (every _, count in uses { count >= 1 }) and every i in 0..done {
    uses.has(texts[order[i]]) and every j in 0..i {
      if texts[order[i]] == texts[order[j]] { uses[texts[order[i]]] > 1 }
    }
  }
}

// A sample that's still to come has its own text, and `uses` shows if another is called that too.
spec fn are_waiting(
  texts: Map<Size, Text>,
  names: Map<Size, Text>,
  order: [Size],
  done: Int,
  uses: Map<Text, Int>,
) -> Bool {
  (every _, count in uses { count >= 1 }) and every i in done..order.size {
    names[order[i]] == texts[order[i]] and uses.has(texts[order[i]]) and every j in 0..order.size {
      if j != i and names[order[j]] == texts[order[i]] { uses[texts[order[i]]] > 1 }
    }
  }
}

// No other sample is called by the text of one that was left without its position.
spec fn are_settled(
  texts: Map<Size, Text>,
  names: Map<Size, Text>,
  order: [Size],
  done: Int,
) -> Bool {
  every i in 0..done {
    if names[order[i]] == texts[order[i]] {
      every j in 0..order.size { j == i or names[order[j]] != names[order[i]] }
    }
  }
}

// A position has no space in it, so it ends at the name's first.
proof fn positions_tell_apart(a: Size, first: [u8], b: Size, second: [u8]) {
  claim a == b or with_position(a, first) != with_position(b, second)

  distinct_ints_print_differently(a, b)  // Different positions print differently.

  // The space keeps each position apart from its text.
  joined_parts_match("#" + signed_decimal(a), first, ' ', "#" + signed_decimal(b), second)
}

// Whatever follows a name that has its position, it can't pass for another such name.
pub proof fn position_is_read_first(names: Names, a: Size, after_a: [u8], b: Size, after_b: [u8]) {
  require names.is_positioned(a), names.is_positioned(b)
  claim a == b or names.name(a) + after_a != names.name(b) + after_b

  // What follows is just more text after the position.
  positions_tell_apart(a, names.texts[a] + after_a, b, names.texts[b] + after_b)
}
