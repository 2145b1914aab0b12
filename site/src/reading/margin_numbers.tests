import ./press { Chapter, Slug, Sort, Style, Writer, print, tsv_of }
import ./proofs { read_proofs }
import ./whole_books { long }

type Side = left | right | outer | both
type Step = Int where 1 <= it <= 5

// These are percentages of the text's size. The em is only an estimate, so plain tests try a number
// that's just half of one from the text.
type Distance = Int where 65 <= it <= 300
type TypeSize = Int where 60 <= it <= 100

// Lines are numbered through the book, and every `step`th has its number beside it.
data Numbering { side: Side, step: Step, distance: Distance, size: TypeSize }

fn numbers_beside(slug: Slug, number: Int, numbering: Numbering, style: Style) -> List<Slug> {
  (text, em) = ("{number}", F64(style.size * style.breadth) / 100.0)
  width = F64(text.size * numbering.size) * em / 200.0
  distance = F64(numbering.distance) * em / 100.0
  on_left = style.margin(slug.page) - distance - width
  on_right = style.margin(slug.page) + style.width() + distance
  lefts: List<F64> = match numbering.side {
    :left => [on_left]
    :right => [on_right]
    :outer => [if slug.page % 2 == 0 { on_left } else { on_right }]
    :both => [on_left, on_right]
  }

  size = F64(style.size * numbering.size) / 100.0
  lefts.map(left => Slug { ..slug, size, sorts: [Sort { text, left, width }] })
}

test "numbers in the margins make no difference at all to the book that's read" (
  style: Style,
  chapter: Chapter,
  numbering: Numbering,
  seed: u8,
  writer: Writer,
) {
  var bare = print(style, [long, chapter], seed), added = List<Slug>(), number = 0
  for edit slug in bare {
    if slug.role is :furniture | :heading { continue }
    number += 1
    if number % numbering.step == 0 { added += numbers_beside(slug, number, numbering, style) }

    // The text has numbers of its own at both ends of its lines.
    if number % 7 == 0 { slug.sorts[0].text = "12" }
    if number % 4 == 0 { slug.sorts[slug.sorts.size - 1].text = "1914" }
  }

  (plain, numbered) = (read_proofs(tsv_of(bare, writer)), read_proofs(tsv_of(bare + added, writer)))
  expect numbered.book.lines.map(line => line.text()) == plain.book.lines.map(line => line.text())
  expect numbered.book == plain.book
}
