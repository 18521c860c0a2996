// What problem files and plan files have in common: lines of words, with comments.

pub data Line { number: Int, words: List<Str> }

// A line that can't be understood.
pub data Mistake { line: Int, message: Text }

// Yields each line that has any words. A word that begins with # starts a comment.
pub type Lines { rest: Str?, number: Int }

pub fn of(text: Str) -> Lines { Lines { rest: text.trim_prefix("\u{feff}"), number: 0 } }

pub Lines is Iterator {
  fn next(edit self) -> Line? {
    loop {
      (line, rest) = (try @rest).cut('\n')
      @rest = rest
      @number += 1
      var words = line.words().list()
      if words.find_where(word => word.starts_with("#")) is some(at) { words.truncate(at) }
      if not words.is_empty() { return Line { number: @number, words } }
    }
  }
}

pub fn Line.mistake(self, message: Str) -> Mistake { Mistake { line: @number, message } }

// Reads one of the line's words as a count of bikes or minutes.
pub fn Line.count(self, word: Str) -> u32 {
  if word.parse_digits(10) is some(number) and u32.of(number) is some(count) { return count }
  fail @mistake("expected a whole number from 0 to {u32.max_value()}, but found {word}")
}
