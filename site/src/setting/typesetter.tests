const design = Design { lines_per_page: 20 }

test "a page is turned when it's full, and lines are counted from the top of each" {
  book = typeset("Yes.\n".repeat(41), design)
  expect [0, 19, 20, 40].map(at => (book.lines[at].place.page, book.lines[at].place.line))
    == [(1, 1), (1, 20), (2, 1), (3, 1)]
}

test "a chapter starts a page, with a centered heading and a paragraph that isn't indented" {
  book = typeset("Before.\n# 11 22\nFirst.\nSecond.", design)
  expect book.lines.map(line => (line.place.page, line.place.line, line.top / 1300))
    == [(1, 1, 0), (2, 1, 5), (2, 2, 8), (2, 3, 9)]
  expect book.lines.map(line => line.words[0].left) == [0, 12425, 0, 1200]
  expect book.lines[1].is_heading and book.lines[1].right() == 28_000 - 12425
}

test "any text is set inside the margins and the page" (text: Text, any_design: Design) {
  book = typeset(text, any_design)
  expect book.lines.is_empty() == text.is_blank()
  for line in book.lines {
    expect line.words[0].left >= 0 and line.right() <= book.format.measure
    expect line.top < any_design.lines_per_page * book.format.leading
  }
}
