import ./sketches { sketch }

fn stretches(rows: [Str]) -> List<Int?> {
  book = sketch(rows)
  List.filled_by(book.lines.size, at => stretch_of(book, at))
}

test "a line's stretch is its average space, to the nearest percent" {
  expect stretches(["aa bb cc ddd", "a   b   cccc", "a  b  c dddd", "end"])
    == [some(100), some(300), some(167), none]
}

test "an indent isn't a space, and a line of one word has none" {
  expect stretches(["   aa bb", "aaaaaaaa", "end"]) == [some(100), none, none]
}

test "a short last line isn't loose, however wide its spaces are" {
  book = sketch(["aaaa bbbb cccc", "a        b", "", "aaaa bbbb cccc", "=", "a        b"])
  expect not is_loose(book, 1, 150) and not is_loose(book, 3, 150)
}

test "a last line that was forced out to the margin can be loose" {
  expect is_loose(sketch(["aaaa bbbb", "a       b"]), 1, 150)
}

test "a line that's exactly at the limit isn't loose" {
  book = sketch(["aa  bb", "end"])
  expect is_loose(book, 0, 199) and not is_loose(book, 0, 200)
}
