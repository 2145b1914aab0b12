import ../rules/numbering { Folio, Numbering }
import ../rules/sketches { sketch }

test "a place has its page's printed number, and the file's too if another page has the same" {
  book = sketch(["a", "=", "b", "=", "c"])
  expect place_text(PageNames(book, Numbering()), Place { page: 7, line: 3 }, line_count: 4)
    == "p. 7, lines 3–6"

  var numbering = Numbering()
  numbering.give(3, Folio { number: 1 })
  expect book.lines.map(line => place_text(PageNames(book, numbering), line.place))
    == ["p. 1, line 1 (file page 1)", "p. 2, line 1", "p. 1, line 1 (file page 3)"]
}
