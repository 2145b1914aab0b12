import ./press { Chapter, Slug, Sort, Style, Writer, print, tsv_of }
import ./printed {
  Ink, Printed, blank, capital, csv_of, filler, first_line, last_line, loose_line, margin_number,
  numbered, spaced, spread, three_pages, with_words,
}
import ./proofs { read_proofs }
import ./whole_books { long }

type Side = left | right | outer | both
type Step = Int where 1 <= it <= 5

// These are percentages of the text's size. The em is only an estimate, so plain tests try a number
// that's just half of one from the text.
type Distance = Int where 65 <= it <= 300
type TypeSize = Int where 60 <= it <= 100

// Lines are numbered through the book, and every `step`th has its number beside it.
data Numbering { side: Side, step: Step, distance: Distance, size: TypeSize }

fn numbers_beside(slug: Slug, number: Int, numbering: Numbering, style: Style) -> List<Slug> {
  (text, one_em) = ("{number}", F64(style.size * style.breadth) / 100.0)
  width = F64(text.size * numbering.size) * one_em / 200.0
  distance = F64(numbering.distance) * one_em / 100.0
  on_left = style.margin(slug.page) - distance - width
  on_right = style.margin(slug.page) + style.width() + distance
  lefts: List<F64> = match numbering.side {
    :left => [on_left]
    :right => [on_right]
    :outer => [if slug.page % 2 == 0 { on_left } else { on_right }]
    :both => [on_left, on_right]
  }

  size = F64(style.size * numbering.size) / 100.0
  lefts.map(left => Slug { ..slug, size, sorts: [Sort { text, left, width }] })
}

test "numbers in the margins make no difference at all to the book that's read" (
  style: Style,
  chapter: Chapter,
  numbering: Numbering,
  seed: u8,
  writer: Writer,
) {
  var bare = print(style, [long, chapter], seed), added = List<Slug>(), number = 0
  for edit slug in bare {
    if slug.role is :furniture | :heading { continue }
    number += 1
    if number % numbering.step == 0 { added += numbers_beside(slug, number, numbering, style) }

    // The text has numbers of its own at both ends of its lines.
    if number % 7 == 0 { slug.sorts[0].text = "12" }
    if number % 4 == 0 { slug.sorts[slug.sorts.size - 1].text = "1914" }
  }

  (plain, with_numbers) =
    (read_proofs(tsv_of(bare, writer)), read_proofs(tsv_of(bare + added, writer)))
  expect with_numbers.book.lines.map(line => line.text())
    == plain.book.lines.map(line => line.text())
  expect with_numbers.book == plain.book
  expect (plain.margin_number_count, with_numbers.margin_number_count) == (0, added.size)
}

fn count_in(pages: [List<Printed>]) -> Int { read_proofs(csv_of(pages)).margin_number_count }

fn count_with(word: Ink) -> Int {
  count_in([[first_line, loose_line.plus(word), last_line] + filler])
}

test "it's in digits, and half an em or more outside the text" {
  expect [-9.0, -8.9, 229.9, 230.0].map(left => count_with(margin_number(5, left))) == [1, 0, 0, 1]
  for text in ["v", "5a", "*"] {
    expect count_with(Ink { ..margin_number(5, 241.0), text }) == 0
  }
}

fn expect_same(with_numbers: [List<Printed>], plain: [List<Printed>], is_numbered: Bool = false) {
  expect read_proofs(csv_of(with_numbers, is_numbered: is_numbered)).book
    == read_proofs(csv_of(plain, is_numbered: is_numbered)).book
}

test "numbers don't hide a drop capital or a widow, or make a short line a contents entry" {
  (step, left, is_numbered) = (each(1, 3, 5), each(-20.0, 241.0, 260.0), each(false, true))
  beside = spread(9, 25.0, 225.0)
  pages: List<List<Printed>> = [
    [beside.plus(capital(23.0)), beside, last_line] + filler + [first_line],
    [last_line],
    filler,
  ]
  expect_same(pages.map(page => numbered(page, step, left)), pages, is_numbered: is_numbered)
}

test "a number beside a blank line isn't a line" {
  page = filler + [blank] + filler
  expect_same([numbered(page, 1, -20.0)], [page])
}

test "numbers and running heads may be in one file" {
  (head, left) = (spaced(3, 86.5, size: 8.0), each(-20.0, 241.0))
  expect_same(
    three_pages.map(page => with_words(numbered(page, 1, left), head.words_at(-16.0))),
    three_pages,
  )
}

fn entries(count: Int, left: F64) -> List<Printed> {
  List.filled(count, spaced(3, 0.0).plus(Ink { text: "12", left, width: 10.0 }))
}

fn entries_in(pages: [List<Printed>]) -> Int {
  read_proofs(csv_of(pages)).book.lines.count(line => line.is_contents_entry)
}

test "contents entries keep their numbers, even outside the margins or with no text to show those" {
  left = each(215.0, 241.0)
  expect entries_in([entries(30, left)]) == 30
  expect entries_in([entries(30, left), filler]) == 30
  expect entries_in([entries(1, left), filler]) == 1
  expect entries_in([filler + entries(3, left)]) == 3
  expect entries_in([entries(5, left), numbered(filler, 1, 260.0)]) == 5
  expect entries_in([numbered(entries(5, left), 1, 260.0), numbered(filler, 1, 260.0)]) == 5
}

test "a page's margins aren't put out by a quotation mark that hangs, or a number that begins a line" {
  var page = [first_line, loose_line, last_line].list()
  if each(false, true) {
    page = page + filler
    page[1].words[0] = Ink { text: "“noon", left: -4.0, width: 24.0 }
  } else {
    page = page[..2].list()
    page[1] = spaced(7, 6.5).plus(Ink { text: "1", left: 0.0, width: 4.0 })
  }

  pages: List<List<Printed>> = [page] + List.filled(5, filler)
  left = each(-10.0, 231.0)
  expect_same(pages.map(it => numbered(it, 1, left)), pages)
}

test "a last line that nearly reaches the margin doesn't put its number out of line with the rest" {
  pages: List<List<Printed>> = [filler + [first_line], [spread(9, 0.0, 219.0), spaced(2, 12.0)]]
  expect_same(pages.map(it => numbered(it, 1, 241.0)), pages)
}
