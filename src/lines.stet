// What problem files and plan files have in common: lines of words, with comments.

part proofs/lines

pub data Line { number: Int, words: List<Str> }

// A line that can't be understood.
pub data Mistake { line: Int, message: Text }

// A word that begins with # starts a comment.
pub spec fn words_in(line: [u8]) -> [[u8]] {
  words = line.word_list()
  words[..words.find_where(word => word.starts_with("#")) else words.size]
}

// A line ends at LF, CR or CR LF. The last counts twice here, but only adds a line with no words.
pub spec fn with_line_feeds(text: [u8]) -> [u8] {
  text.map(c => if c == '\r' { '\n' } else { c })
}

// The words of each line that has any.
pub spec fn word_lines(text: [u8]) -> [[[u8]]] {
  with_line_feeds(text).parts('\n').map(line => words_in(line)).filter(words => words.size > 0)
}

// A file may begin with a byte order mark.
pub spec fn in_file(text: [u8]) -> [[[u8]]] {
  word_lines(if text.starts_with("\u{feff}") { text[3..] } else { text })
}

pub spec fn is_word(word: [u8]) -> Bool {
  word.size > 0 and word[0] != '#' and every c in word { not c.is_space() }
}

pub spec fn words_of(lines: [Line]) -> [[[u8]]] { lines.map(line => line.words) }

// Yields each line that has any words.
pub type Lines { rest: Str?, number: Int }

pub spec fn Lines.left(self) -> [[[u8]]] {
  if @rest is some(text) { word_lines(text) } else { [] }
}

pub fn of(text: Str) -> Lines {
  claim result.left() == in_file(text)

  Lines { rest: text.trim_prefix("\u{feff}"), number: 0 }
}

pub fn list(text: Str) -> List<Line> {
  claim words_of(result) == in_file(text)

  var found = List<Line>()
  for line in of(text) {
    invariant words_of(found) + _rest.left() == in_file(text)

    found.push(line)
  }

  found
}

pub Lines is Iterator {
  fn next(edit self) -> Line? {
    claim if result is some(line) {
      (old self).left() == [line.words] + @left() and every word in line.words { is_word(word) }
    } else {
      (old self).left().size == 0
    }

    loop {
      invariant @left() == (old self).left()

      (line, rest) = cut_line(try @rest)
      @rest = rest
      @number += 1
      var words = line.words().list()
      if words.find_where(word => word.starts_with("#")) is some(at) { words.truncate(at) }
      if not words.is_empty() { return Line { number: @number, words } }
    }
  }
}

const line_ends = ascii_set("\r\n")

// Returns the first line, and what follows its ending if it has one.
fn cut_line(text: Str) -> (Str, Str?) {
  claim word_lines(text)
    == line_if_any(result.0) + if result.1 is some(rest) { word_lines(rest) } else { [] }

  end = text.bytes.find_in(line_ends) else {
    proof is_one_line(text)
    return (text, none)
  }

  proof first_line_ends(text, end)
  if not text[end..].starts_with("\r\n") { return (text[..end], text[end + 1..]) }
  proof first_line_ends(text[end + 1..], 0)
  (text[..end], text[end + 2..])
}

pub fn Line.mistake(self, message: Str) -> Mistake { Mistake { line: @number, message } }

// The number that a word spells, if it's one that a file may have.
pub spec fn count_in(word: [u8]) -> Int? {
  if word.parse_digits(10) is some(number) and number <= 4_294_967_295 { number } else { none }
}

// Reads one of the line's words as a count of bikes or minutes.
pub fn Line.count(self, word: Str) -> u32 {
  claim if count_in(word) is some(count) { succeeds and result == count } else { fails }

  if word.parse_digits(10) is some(number) and u32.of(number) is some(count) { return count }
  fail @mistake("expected a whole number from 0 to {u32.max_value()}, but found {word}")
}
