import ./findings { inspect }
import ./sketches { sketch }

// Each entry, as its paragraph, how many findings it has and its points.
fn ranked(rows: [Str]) -> List<(Int, Int, Int)> {
  entries = rank(inspect(sketch(rows), Standards {}), Standards {})
  entries.map(entry => (entry.paragraph, entry.findings.size, entry.points))
}

test "a paragraph with several faults, on two pages, is listed once with their points added up" {
  rows: List<Str> = ["aa   bbb", "end", "", "aaaaaaaa", "end", "", "a    bbb", "=", "end"]

  // The third has a line at 400%, for 50 points, which is also an orphan, and then a widow.
  expect ranked(rows) == [(2, 3, 80), (0, 1, 30)]
}

test "a longer stack or river gets more points" {
  stack: List<Str> = ["aaaaa-", "aaaaa-", "aaaaa-", "aaaaa-", "end"]
  river: List<Str> = ["aa bbb", "aa bbb", "aa bbb", "aa bbb", "aa bbb", "aa bbb"]
  expect ranked(river + [""] + stack) == [(1, 1, 25), (0, 1, 20)]
}

test "paragraphs that tie stay in the order of the book" {
  expect ranked(["a   b", "end", "", "a   b", "end"]) == [(0, 1, 30), (1, 1, 30)]

  findings = inspect(sketch(["a   b", "end", "", "a   b", "end"]), Standards {})
  expect rank(findings.reversed(), Standards {}).map(entry => entry.paragraph) == [0, 1]
}

expect ranked(["aa bb", "end"]) == []
