// Why names stay on their lines, and come out different.
part of naming

pub proof fn joined_on_one_line(pieces: [Text], separator: Str) {
  require is_one_line(separator), every piece in pieces { is_one_line(piece) }
  decreases pieces.size
  claim is_one_line(pieces.join(separator))

  if pieces.size > 1 { joined_on_one_line(pieces[..pieces.size - 1], separator) }
}
