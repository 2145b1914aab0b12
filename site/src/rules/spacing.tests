import ./sketches { sketch }

fn stretches(rows: [Str]) -> List<Int?> {
  book = sketch(rows)
  List.filled_by(book.lines.size, at => stretch_of(book, at))
}

test "a line's stretch is its average space, to the nearest percent" {
  expect stretches(["aa bb cc ddd", "a   b   cccc", "a  b  c dddd", "end"])
    == [some(100), some(300), some(167), none]
}

test "an indent isn't a space, and a line of one word has none" {
  expect stretches(["   aa bb", "aaaaaaaa", "end"]) == [some(100), none, none]
}

test "half a percent goes up, and words that overlap have a stretch below nothing" {
  book = sketch([])
  expect [1002, 1003].map(white => percent_of_space(book, white, count: 2)) == [200, 201]
  expect [2004, 2005].map(white => percent_of_space(book, white, count: 4)) == [200, 201]
  expect [-1, -2].map(white => percent_of_space(book, white)) == [0, -1]
}
