import ./findings { Standards, inspect }
import ./sketches { cell, sketch }

test "a river is highlighted in the one gap that it runs through, and a loose line in every gap" {
  book = sketch(["aaaaaaaaaaa", "aa bbbbbbbb", "aa   b   cc", "aaaa bbbbbb", "=", "end"])
  findings = inspect(book, Standards { river_lines: 3 })
  highlights = [0, 1, 2, 3, 4].map(
    at => highlights_on(book, findings, at)
      .map(highlight => (highlight.kind, highlight.left / cell, highlight.right / cell))
  )
  expect highlights[0] == []
  expect highlights[1] == [(:river, 2, 3)]
  expect highlights[2] == [(:river, 2, 5), (:loose, 2, 5), (:loose, 6, 9)]
  expect highlights[3] == [(:river, 4, 5)]
  expect highlights[4] == [(:stranded, 0, 3)]
}
