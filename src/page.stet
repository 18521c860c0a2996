// Builds text from lines of words. However it's spaced, it reads back as those same words.
import unicode
import ./lines { is_word, word_lines }

part proofs/page

pub type Page { pub readonly text: Text }
  // It's made of whole lines, and doesn't begin with a byte order mark.
  claim @text.size == 0 or (@text[@text.size - 1] == '\n' and @text[0] < 128)

pub spec fn Page.lines(self) -> [[[u8]]] { word_lines(@text) }

pub fn Page.new() -> Page {
  claim result.lines().size == 0

  Page { text: "" }
}

pub spec fn is_printable(words: [[u8]]) -> Bool {
  words.size > 0 and every word in words { is_word(word) } and words[0][0] < 128
}

// There's one space between two words, and `indents` may give some more to put before each.
pub fn Page.add_line(edit self, words: [Text], indents: [Size] = []) {
  proved require is_printable(words)

  claim @lines() == (old self).lines() + [words]

  var line = ""
  for at, word in words {
    invariant line.word_list() == words[..at] and not line.has('\n') and not line.has('\r')
    invariant if at > 0 { line.size > 0 and line[0] < 128 } else { line.size == 0 }

    gap = " ".repeat((indents.get(at) else 0) + if at == 0 { 0 } else { 1 })
    proof one_more_word(line, gap, word)
    line.add(gap)
    line.add(word)
  }

  proof one_more_line(@text, line)
  @text.add("{line}\n")
}

pub fn Page.add_blank_line(edit self) {
  claim @lines() == (old self).lines()

  @text.add("\n")
}

// The words of one cell, which stay together.
pub type Cell = List<Text>

// In a column of counts, each word but the last is padded to line up with two digits.
pub type Style = left | right | counts

// Lines up the cells in columns, with two spaces between them. A column with no style is `left`.
pub fn Page.add_table(edit self, rows: [List<Cell>], styles: [Style]) {
  proved require every row in rows { is_printable(words_in_row(row)) }

  claim @lines() == (old self).lines() + rows.map(row => words_in_row(row))

  var widths = List<Int>()
  for row in rows {
    widths.grow_to(row.size, 0)
    for column, cell in row {
      widths[column] = max(widths[column], width_of(cell, styles.get(column) else :left))
    }
  }

  for at, row in rows {
    invariant @lines() == (old self).lines() + rows[..at].map(done => words_in_row(done))

    @add_line(row.flat_map(cell => cell), indents_of(row, styles, widths))
  }
}

pub spec fn words_in_row(row: [Cell]) -> [[u8]] { row.flat_map(cell => cell) }

fn indents_of(row: [Cell], styles: [Style], widths: [Int]) -> List<Size> {
  var indents = List<Size>(), owed = 0
  for column, cell in row {
    style = styles.get(column) else :left
    spare = widths[column] - width_of(cell, style)
    if style is :right { owed += spare }
    for at in 0..cell.size {
      indents.push(owed + padding_of(cell, at, style))
      owed = 0
    }

    owed += 1 + if style is :right { 0 } else { spare }
  }

  indents
}

fn width_of(cell: Cell, style: Style) -> Int {
  var width = cell.size - 1
  for at, word in cell {
    width += padding_of(cell, at, style) + unicode.display_width(word)
  }

  width
}

fn padding_of(cell: Cell, at: Size, style: Style) -> Int {
  if style is :counts and at < cell.size - 1 { max(2 - cell[at].size, 0) } else { 0 }
}
