import ../rules/sketches { sketch }
import ../setting/typesetter { Design, typeset }

// Pages 1, 2 and 7 have lines.
fn gappy() -> Atlas {
  Atlas(sketch(["a  b", "a", "=", "b", "=", "=", "=", "=", "=", "c", "d"]))
}

test "odd pages are on the right, and spreads that have no lines are left out" {
  atlas = gappy()
  expect atlas.spreads.map(spread => (spread.left_page, spread.first, spread.end))
    == [(0, 0, 2), (2, 2, 3), (6, 3, 5)]
  expect atlas.slots == [16, 17, 32, 80, 81] and atlas.slot_count() == 96
  expect atlas.slots.map(slot => atlas.page_at(slot)) == [1, 1, 2, 7, 7]
}

test "an empty slot is taken to mean the nearest line" {
  expect [0, 17, 24, 25, 95].map(slot => gappy().line_nearest(slot)) == [0, 1, 1, 2, 4]
}

test "a heading of two lines is one chapter, which runs up to the next" {
  long = "In Which a Heading Is Much Too Long to Fit on One Line"
  atlas = Atlas(typeset("# One\nText.\n# {long}\nText.", Design {}))
  expect atlas.chapters == [Chapter { slot: 16, title: "One" }, Chapter { slot: 32, title: long }]
  expect [0, 31, 32].map(slot => atlas.chapter_around(slot)) == [(0, 16), (16, 32), (32, 64)]
}
