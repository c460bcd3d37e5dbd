// Why a name that has its position shows it in the first line.
part of report_text

proof fn name_is_introduced(line: [u8], at: Int, words: [u8], names: Names, position: Size) {
  require names.is_positioned(position), appears_at(line, words + names.name(position), at)
  claim introduces(line, words, position)

  prove appears_at(line, words + "#" + signed_decimal(position) + " ", at)
}
