import ../rules/numbering { Folio }
import ../rules/sketches { sketch }
import ../setting/typesetter { Design, typeset }

// Pages 1, 2 and 7 have lines.
fn gappy() -> Atlas {
  Atlas(sketch(["a  b", "a", "=", "b", "=", "=", "=", "=", "=", "c", "d"]))
}

test "odd pages are on the right, and spreads that have no lines are left out" {
  atlas = gappy()
  expect atlas.spreads.map(spread => (spread.left else 0, spread.first, spread.end))
    == [(0, 0, 2), (2, 2, 3), (6, 3, 5)]
  expect atlas.slots == [16, 17, 32, 80, 81] and atlas.slot_count() == 96
  expect atlas.slots.map(slot => atlas.page_at(slot) else 0) == [1, 1, 2, 7, 7]
}

test "printed numbers choose the sides, and the lines stay in order" {
  var numbering = Numbering()
  numbering.give(1, Folio { number: 2, is_roman: true })
  numbering.give(2, Folio { number: 8 })
  numbering.give(4, Folio { number: 1 })
  atlas = Atlas(sketch(["a", "=", "b", "=", "=", "c", "=", "=", "d"]), numbering: numbering)
  expect atlas.spreads.map(spread => (spread.left else 0, spread.right else 0))
    == [(1, 0), (2, 3), (0, 4), (5, 6)]
  expect atlas.slots == [0, 32, 80, 112]
}

test "with no numbering, the file's even pages are on the left, and face the next" (
  gaps: List<u8>,
) {
  book = sketch(gaps.flat_map(gap => ["a"] + List.filled(Int(gap) % 4, "=")))
  atlas = Atlas(book)
  lefts = Set.of(book.lines.map(line => line.place.page / 2 * 2)).keys()
  expect atlas.spreads.map(spread => (spread.left else 0, spread.right else 0))
    == lefts.map(left => (left, left + 1))
  for at, line in book.lines { expect atlas.page_at(atlas.slots[at]) == line.place.page }
}

test "an empty slot is taken to mean the nearest line" {
  expect [0, 17, 24, 25, 95].map(slot => gappy().line_nearest(slot)) == [0, 1, 1, 2, 4]
}

test "a heading of two lines is one chapter, which runs up to the next" {
  long = "In Which a Heading Is Much Too Long to Fit on One Line"
  atlas = Atlas(typeset("# One\nText.\n# {long}\nText.", Design {}))
  expect atlas.chapters == [Chapter { slot: 16, title: "One" }, Chapter { slot: 32, title: long }]
  expect [0, 31, 32].map(slot => atlas.chapter_around(slot)) == [(0, 16), (16, 32), (32, 64)]
}
