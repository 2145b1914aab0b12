// Reads back TSVs of whole books, with running heads, folios, chapter openings and facing margins.
import ./press { Chapter, Heading, Paragraph, Slug, Style, Writer, chapter_of, print, tsv_of }
import ./proofs { read_proofs }
import ../rules/book { Book }
import ../rules/spacing { stretch_of }

// Each line's page and number, the part that it plays, and its words.
fn outline_as_printed(lines: [Slug]) -> List<Text> {
  List.filled_by(lines.size, at => {
    slug = lines[at]
    number = lines[..at + 1].count(other => other.page == slug.page)
    "{slug.page}.{number} {slug.role.name}: {slug.sorts.map(sort => sort.text).join(" ")}"
  })
}

fn outline_as_read(book: Book) -> List<Text> {
  List.filled_by(book.lines.size, at => {
    line = book.lines[at]
    role = if not book.starts_paragraph(at) {
      "continues"
    } else if line.is_heading {
      "heading"
    } else {
      "opens"
    }

    "{line.place.page}.{line.place.line} {role}: {line.text()}"
  })
}

// It's proved that the findings and the ranked list follow from what this checks.
pub fn expect_slugs_read_back(slugs: [Slug], style: Style, writer: Writer) {
  proofs = read_proofs(tsv_of(slugs, writer))
  lines = slugs.filter(slug => slug.role != :furniture)
  expect outline_as_read(proofs.book) == outline_as_printed(lines)
  expect (proofs.furniture_count, proofs.footnote_count) == (slugs.size - lines.size, 0)

  // With fewer spaces than these in its short lines, a file's normal space is only a guess. In a
  // scan, a paragraph of one line can pass for a quotation's if its spaces are all a pixel off.
  short_lines = lines.filter(slug => {
    style.is_well_short(slug)
      and (slug.role == :continues or (slug.role == :opens and writer == :pdftotext))
  })

  last_lines = short_lines.filter(slug => slug.role == :continues)
  shows_normal_space = short_lines.sum(slug => slug.sorts.size - 1) >= 20
    or last_lines.sum(slug => slug.sorts.size - 1) >= 3
  for at, slug in lines {
    stretch = stretch_of(proofs.book, at)
    expect (stretch is none) == (slug.stretch is none)
    if shows_normal_space and stretch is some(found) and slug.stretch is some(exact) {
      expect (F64(found) - exact).abs() <= allowance(exact, style, writer)
    }
  }
}

// A line's spaces and the normal one can each be off by the file's rounding, and by a thousandth of
// an em as they're read. The percentage is then rounded too.
fn allowance(stretch: F64, style: Style, writer: Writer) -> F64 {
  error = writer.gap_error + F64(style.size * style.breadth) / 90_000.0
  0.5 + (100.0 + stretch) * error / (F64(style.size * style.space) / 100.0 - error)
}

// It fills a page on each side of the spine.
pub const long = chapter_of([7, 5, 6, 7, 4, 6, 7, 7])

type Chapters = List<Chapter> where it.size <= 3

test "whatever its style, a book's lines are read as they're printed" (
  drawn: Style,
  chapters: Chapters,
  turn: u8,
  seed: u8,
  writer: Writer,
) {
  var book = chapters.list()
  book.insert(Int(turn) % (book.size + 1), long)

  // README.md gives this limit: a heading that repeats on most pages has to be larger than the
  // text.
  var style = drawn
  pages = Set.of(print(style, book, seed).map(slug => slug.page))
  if 2 * book.size > pages.size and style.heading is :named | :numeral_and_title {
    style.heading_size = max(style.heading_size, 115)
  }

  expect_slugs_read_back(print(style, book, seed), style, writer)
}

test "a heading that repeats on most pages is a running head, unless it's larger than the text" {
  (heading_size, headings) = each((100, 0), (105, 4))
  style = Style { depth: 13, heading: :named, heading_size, sink: 0 }
  slugs = print(style, [long] + List.filled(3, chapter_of([1])), 0)
  expect read_proofs(tsv_of(slugs, :pdftotext)).book.lines.count(line => line.is_heading)
    == headings
}

test "a file may begin in the middle of a chapter" (
  style: Style,
  chapters: Chapters,
  seed: u8,
  writer: Writer,
) {
  printed = print(style, [long] + chapters, seed)
  var slugs = printed.filter(slug => slug.page > printed[0].page)
  first = slugs.find_where(slug => slug.role != :furniture) else panic("the chapter goes on")
  slugs[first].role = :opens
  expect_slugs_read_back(slugs, style, writer)
}

test "a book that may have no full page is read as it's printed too" (
  drawn: Style,
  chapters: Chapters,
  first: Chapter,
  seed: u8,
  writer: Writer,
) {
  // These keep to the limits that README.md gives. There have to be lines that show the measure and
  // the leading, a heading has to be in large type, and each side has to show its margin.
  var book = [first] + chapters
  book[0][0].lines = max(book[0][0].lines, 5)
  var style = Style { ..drawn, heading_size: max(drawn.heading_size, 125) }
  run_on = print(style, book, seed).filter(slug => slug.role == :continues)
  if Set.of(run_on.map(slug => slug.page % 2)).size < 2 { style.even_margin = style.odd_margin }
  expect_slugs_read_back(print(style, book, seed), style, writer)
}

test "headings, folios and sections have no say in the leading, though they outnumber the lines" {
  style = Style { furniture: :folios, furniture_size: 100, heading: :large, even_margin: 54 }
  sections: Chapter = List.filled(each(1, 4), Paragraph { lines: 1, begins_section: true })
  chapters = [chapter_of([5]), sections, sections, sections]
  expect_slugs_read_back(print(style, chapters, 0), style, :pdftotext)
}

test "lines of dialogue that end together show the normal space, though they're measured in pixels" {
  style = Style { size: 12, indent: 125, breadth: 90, even_margin: 54, heading: :named, sink: 0 }
  expect_slugs_read_back(
    print(style, [chapter_of([5, 1, 1]), chapter_of([2])], 0),
    style,
    :tesseract,
  )
}

test "a page of text shows the measure, among pages that have only a short line or two" {
  style = Style { even_margin: 54 }
  chapters = [chapter_of([7])] + List.filled(6, chapter_of([1]))
  expect_slugs_read_back(print(style, chapters, 0), style, :pdftotext)
}

test "a widow shows the margin of a side that has no full line" {
  style = Style { odd_margin: 72, even_margin: each(36, 110) }
  expect_slugs_read_back(print(style, [chapter_of([3, 5, 1])], 0), style, :pdftotext)
}

test "a title in large type is a heading, even if it's wide or at the margin" {
  heading = each(Heading.numeral_and_title, :large)
  style = Style { heading, heading_size: 190, measure: 18, breadth: 120, sink: 0 }
  expect_slugs_read_back(print(style, [long, long, long], 0), style, :pdftotext)
}

test "the text under a heading that's only a little larger isn't taken for a footnote" {
  style = Style {
    size: 9,
    leading: 113,
    space: 22,
    breadth: 90,
    measure: 27,
    depth: 10,
    heading: :named,
    heading_size: 107,
    sink: 0,
  }

  expect_slugs_read_back(print(style, [long, chapter_of([1])], 0), style, :tesseract)
}

test "a widow in a taller font isn't a heading, since the text goes on right under it" {
  var slugs = print(Style {}, [chapter_of([3, 5, 7]), long], 0)
  widow =
    slugs.find_where(slug => slug.page == 2 and slug.role == :continues) else panic("it runs on")
  slugs[widow].size *= 1.2
  expect_slugs_read_back(slugs, Style {}, :pdftotext)
}
