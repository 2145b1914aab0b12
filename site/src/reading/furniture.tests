// Files that are too short to show where a full page has its text.
import ./press { Chapter, Paragraph, Slug, Style, Writer, chapter_of, print, tsv_of }
import ./proofs { read_proofs }
import ./whole_books { expect_slugs_read_back, long }

// An opening page has room for seven lines.
const style = Style { even_margin: 54 }

fn check(chapters: [Chapter], writer: Writer) {
  expect_slugs_read_back(print(style, chapters, 0), style, writer)
}

test "headings aren't taken for running heads where every page opens a chapter" {
  check(List.filled(each(2, 30), chapter_of([4, 3])), each(Writer.pdftotext, :tesseract))
}

test "nor where only a few chapters run on to a second page" {
  check(List.filled(60, chapter_of([4, 3])) + List.filled(5, chapter_of([5, 5])), :pdftotext)
}

test "a widow isn't taken for a running head where no other page has text so high" {
  check([chapter_of([3, 5])], each(Writer.pdftotext, :tesseract))
}

test "an orphan isn't taken for a running foot where no other page has text so low" {
  chapter = [Paragraph { lines: 5 }, Paragraph { lines: 4, begins_section: true }]
  check(List.filled(each(1, 3, 6), chapter.list()), each(Writer.pdftotext, :tesseract))
}

test "nor is one that's more white than ink" {
  wide = Style { ..style, size: 9, space: 32, breadth: 123, measure: 19 }
  chapter = [Paragraph { lines: 5 }, Paragraph { lines: 2, begins_section: true }]
  expect_slugs_read_back(print(wide, [chapter], 89), wide, :pdftotext)
}

test "in a short file, a head is left out though its folio is at the far margin" {
  var slugs =
    print(Style { furniture: :folios_in_heads, furniture_size: 100 }, [chapter_of([7, 7])], 0)
  head = slugs.find_where(slug => slug.page == 2) else panic("there are two pages")
  for edit sort in slugs[head].sorts[..3] { sort.left += 85.0 }
  expect counts(slugs) == (15, 2)
}

test "in a short file, a head in small type is left out though it ends in a full stop" {
  var slugs = print(Style { furniture: :heads }, [chapter_of([7, 7])], 0)
  head = slugs.find_where(slug => slug.role == :furniture) else panic("there are two pages")
  slugs[head].sorts[2].text.add(".")
  expect counts(slugs) == (15, 1)
}

test "a single page's folio is left out, and its heading is kept even in the text's own type" {
  plain = Style { heading_size: each(100, 140), furniture_size: each(80, 100) }
  expect_slugs_read_back(print(plain, [chapter_of([4, 3])], 0), plain, :pdftotext)
}

// How many lines and how much furniture are read from these pages.
fn counts(slugs: [Slug]) -> (Int, Int) {
  proofs = read_proofs(tsv_of(slugs, :pdftotext))
  (proofs.book.lines.size, proofs.furniture_count)
}

test "a single page's running head is left out if it's small, or if the page begins in mid-sentence" {
  // The second page begins a paragraph, and the third carries one on.
  (page, size, kept) = each((2, 80, 0), (2, 100, 1), (3, 100, 0))
  slugs = print(Style { furniture_size: size }, [chapter_of([7, 7, 7, 7, 7])], 0)
  expect counts(slugs.filter(slug => slug.page == page)) == (12 + kept, 2 - kept)
}

test "in a longer file, a running head is left out even if it's large or ends in a full stop" {
  is_large = each(false, true)
  var slugs = print(Style { furniture_size: 100 }, [long, long], 0)
  for edit slug in slugs {
    if slug.role != :furniture { continue }
    if is_large { slug.size *= 1.3 } else { slug.sorts[slug.sorts.size - 1].text.add(".") }
  }

  furniture = slugs.count(slug => slug.role == :furniture)
  expect counts(slugs) == (slugs.size - furniture, furniture)
}
