import ./viewport { whole_book }
import ../rules/numbering { Folio, Numbering }
import ../rules/sketches { sketch }
import ../setting/typesetter { Design, typeset }

test "a line gets a bar of its own if there's room, and a short last line gets none" {
  atlas = Atlas(sketch(["a   b", "aa  b", "a  b"]))
  expect bars_in(atlas, whole_book(atlas)).map(bar => (bar.slot, bar.width, bar.loosest))
    == [(16, 1, 300), (17, 1, 200)]
}

test "however far out the strip is zoomed, a loose line's bar is as tall as the line's own" {
  var rows = List<Str>()
  for page in 1..=100 {
    for line in 1..=20 {
      rows.push(if page == 61 and line == 7 { "a   b" } else { "aaa b" })
    }

    rows.push("=")
  }

  atlas = Atlas(sketch(rows))
  tall = bars_in(atlas, whole_book(atlas)).filter(bar => bar.loosest > 100)
  expect tall == [Bar { slot: 1224, width: 4, at: 1206, loosest: 300, tightest: 100 }]
}

test "pages are numbered in round steps" {
  atlas = Atlas(typeset("Yes.\n".repeat(1200), Design { lines_per_page: 20 }))
  expect page_labels(atlas, whole_book(atlas)).map(label => label.text)
    == ["p. 10", "p. 20", "p. 30", "p. 40", "p. 50"]
  expect page_labels(atlas, Viewport { start: 50.0, span: 20.0 })
      .map(label => (label.text, label.left, label.width))
    == [("p. 2", 0.0, 50.0), ("p. 3", 50.0, 50.0)]
}

test "the labels are round printed numbers, and don't overlap where the counting starts afresh" {
  var numbering = Numbering()
  numbering.give(1, Folio { number: 1, is_roman: true })
  numbering.give(21, Folio { number: 7 })
  book = typeset("Yes.\n".repeat(1180), Design { lines_per_page: 20 })
  atlas = Atlas(book, numbering: numbering)
  labels = page_labels(atlas, whole_book(atlas))
  expect labels.map(label => (label.text, label.slot / 20))
    == [("p. x", 10), ("p. xx", 20), ("p. 10", 24), ("p. 20", 34), ("p. 30", 44), ("p. 40", 54)]
  expect labels[1].width == labels[2].left - labels[1].left
}

expect [89, 90, 150, 151, 200, 201].map(stretch => tone_of(stretch, Standards {}))
  == [:tight, :even, :even, :slack, :slack, :loose]

fn labels_at(pixels: Int) -> List<Text> {
  titles = ["Chapter 12", "CHAPTER IV.", "Chapter 3: Low Water", "Home"]
  atlas = Atlas(typeset(titles.map(title => "# {title}\nYes.\n").join(""), Design {}))

  // Each of the four has a page.
  viewport = Viewport { start: F64(atlas.page_slots), span: F64(4 * atlas.page_slots) }
  chapter_labels(atlas, viewport, 4 * pixels).map(label => label.text)
}

test "a chapter's label has its title, or its number if that's all that fits, or else nothing" {
  expect labels_at(120) == ["Chapter 12", "CHAPTER IV.", "Chapter 3: Low Water", "Home"]
  expect labels_at(75) == ["Chapter 12", "IV", "3", "Home"]
  expect labels_at(40) == ["12", "IV", "3", "Home"]
  expect labels_at(15) == ["", "", "3", "Home"]
}
