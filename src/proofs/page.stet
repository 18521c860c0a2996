part of page

proof fn one_more_line(text: [u8], line: [u8]) {
  require text.size == 0 or text[text.size - 1] == '\n'
  require not line.has('\n'), not line.has('\r'), every word in line.word_list() { is_word(word) }

  claim word_lines(text + line + "\n")
    == word_lines(text) + if line.word_list().size > 0 { [line.word_list()] } else { [] }

  prove lines.words_in(line) == line.word_list()

  prove lines.with_line_feeds(line) == line

  parts_join(line, '\n', [])
  if text.size > 0 {
    before = lines.with_line_feeds(text[..text.size - 1])
    prove lines.with_line_feeds(text) == before + "\n"
    parts_join(before, '\n', [])
    parts_join(before, '\n', line + "\n")
    prove lines.with_line_feeds(text + line + "\n") == before + "\n" + (line + "\n")
  } else {
    prove lines.with_line_feeds(text + line + "\n") == line + "\n"
  }
}

// By induction on the line's words: the first one is left as it was, and so are the rest.
proof fn one_more_word(line: [u8], gap: [u8], word: [u8]) {
  require is_word(word), every c in gap { c == ' ' }, line.size == 0 or gap.size > 0
  decreases line.size

  claim (line + gap + word).word_list() == line.word_list() + [word]

  start = line.word_start(0)
  if start < line.size {
    end = line.word_end(start + 1)
    one_more_word(line[end..], gap, word)
  }
}
