import ./sketches { sketch }

fn stretches(rows: [Str]) -> List<Int?> {
  book = sketch(rows)
  List.filled_by(book.lines.size, at => stretch_of(book, at))
}

test "a line's stretch is its average space, to the nearest percent" {
  expect stretches(["aa bb cc ddd", "a   b   cccc", "a  b  c dddd", "end"])
    == [some(100), some(300), some(167), none]
}

test "an indent isn't a space, and a line of one word has none" {
  expect stretches(["   aa bb", "aaaaaaaa", "end"]) == [some(100), none, none]
}
