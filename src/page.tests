test "a line's words can be indented" {
  var page = Page()
  page.add_line(["pick", "5", "Hill"], [2])
  page.add_blank_line()
  page.add_line(["driving:", "7", "min"], [0, 3])
  expect page.text == "  pick 5 Hill\n\ndriving:    7 min\n"
}

test "a table's columns line up on the screen, with no spaces at the end of a line" {
  var page = Page()
  rows: List<List<Cell>> = [
    [["minute"], ["to", "where"], ["load"], ["end"]],
    [["7"], ["東京"], ["0", "->", "10", "of", "10"], ["a"]],
    [["12"], ["Quay"], ["8", "->", "2", "of", "8"], ["b"]],
  ]
  page.add_table(rows, [:right, :left, :counts])
  expect page.text == """
    minute  to where  load            end
         7  東京       0 -> 10 of 10  a
        12  Quay       8 ->  2 of 8   b

    """
}
