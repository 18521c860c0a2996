part of lines

spec fn line_if_any(line: [u8]) -> [[[u8]]] {
  if words_in(line).size > 0 { [words_in(line)] } else { [] }
}

proof fn is_one_line(text: [u8]) {
  require not text.has('\n'), not text.has('\r')

  claim word_lines(text) == line_if_any(text)

  prove with_line_feeds(text) == text
}

proof fn first_line_ends(text: [u8], end: Int) {
  require 0 <= end < text.size, text[end] == '\n' or text[end] == '\r'
  require not text[..end].has('\n'), not text[..end].has('\r')

  claim word_lines(text) == line_if_any(text[..end]) + word_lines(text[end + 1..])

  prove with_line_feeds(text) == text[..end] + "\n" + with_line_feeds(text[end + 1..])

  parts_join(text[..end], '\n', with_line_feeds(text[end + 1..]))
}
