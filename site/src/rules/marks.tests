import ./findings { Standards, inspect }
import ./sketches { cell, sketch }

test "a river is marked in the one gap that it runs through, and a loose line in every gap" {
  book = sketch(["aaaaaaaaaaa", "aa bbbbbbbb", "aa   b   cc", "aaaa bbbbbb", "=", "end"])
  findings = inspect(book, Standards { river_lines: 3 })
  marks = [0, 1, 2, 3, 4].map(
    at => marks_on(book, findings, at).map(mark => (mark.kind, mark.left / cell, mark.right / cell))
  )
  expect marks[0] == []
  expect marks[1] == [(:river, 2, 3)]
  expect marks[2] == [(:river, 2, 5), (:loose, 2, 5), (:loose, 6, 9)]
  expect marks[3] == [(:river, 4, 5)]
  expect marks[4] == [(:stranded, 0, 3)]
}
