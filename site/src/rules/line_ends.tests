import ./sketches { sketch }

fn stacks(rows: [Str]) -> List<Int> {
  book = sketch(rows)
  List.filled_by(book.lines.size, at => stack_from(book, at))
}

test "a stack of hyphens is counted once, from its first line" {
  expect stacks(["a b", "a b-", "a b-", "a b-", "a b", "a b-", "end"]) == [0, 3, 0, 0, 0, 1, 0]
}

test "a stack stops at the foot of a page, and where a line is missing" {
  expect stacks(["a-", "a-", "=", "a-", "~", "a-", "a-"]) == [2, 0, 1, 2, 0]
}

test "a dash isn't a hyphen, but the typographer's own hyphens are" {
  expect stacks(["a--", "a -", "a—", "a\u{2010}", "a\u{ad}"]) == [0, 0, 0, 2, 0]
}

fn stranded(rows: [Str]) -> List<Text> {
  book = sketch(rows)
  var found = List<Text>()
  for at, line in book.lines {
    if is_orphan(book, at) { found.push("orphan {line.text()}") }
    if is_widow(book, at) { found.push("widow {line.text()}") }
  }

  found
}

test "a line is stranded when the rest of its paragraph is on another page" {
  expect stranded(["a", "=", "b", "c"]) == ["orphan a"]
  expect stranded(["a", "b", "=", "c"]) == ["widow c"]
  expect stranded(["a", "=", "b"]) == ["orphan a", "widow b"]
}

test "two lines keep each other company, and a paragraph of one line is whole" {
  expect stranded(["a", "b", "=", "c", "d"]) == []
  expect stranded(["a", "", "=", "b", "", "c"]) == []
}
