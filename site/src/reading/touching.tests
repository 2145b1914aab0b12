import ./press { Sort, Style, print, tsv_of }
import ./printed { Ink, expect_read_as_printed, filler, first_line, last_line, loose_line }
import ./proofs { read_proofs }
import ./whole_books { long }
import ../rules/spacing { stretch_of }

test "a note's number that's given as a word of its own doesn't make a loose line tighter" {
  var noted = copy loose_line
  noted.words[3].width = 17.0
  number = Ink { text: "7", left: noted.words[3].left + 17.0, width: 3.0, height: 6.5, drop: -0.5 }
  expect_read_as_printed([[first_line, noted.plus(number), last_line] + filler])
}

// The white between a word's two parts, in hundredths of an em.
type Kern = Int where -20 <= it <= 3

data Cut { line: u8, word: u8, kern: Kern }

fn as_read(tsv: Str) -> List<(Int, Text, Int?)> {
  book = read_proofs(tsv).book
  List.filled_by(book.lines.size, at => {
    (book.lines[at].paragraph, book.lines[at].text(), stretch_of(book, at))
  })
}

test "a book reads the same, however its words are cut into boxes" (
  style: Style,
  seed: u8,
  cuts: [Cut; 12],
) {
  whole = print(style, [long], seed)
  var slugs = copy whole
  for cut in cuts {
    line = Int(cut.line) % slugs.size
    edit slug = slugs[line]
    at = Int(cut.word) % slug.sorts.size
    Sort { text, left, width } = copy slug.sorts[at]
    if text.char_count() < 3 or text != whole[line].sorts[at].text { continue }
    (half, kern) = (width / 2.0, slug.size * F64(cut.kern) / 100.0)
    slug.sorts[at] = Sort { text: text[..text.size - 1], left, width: half - kern }
    slug.sorts.push(Sort { text: text[text.size - 1..], left: left + half, width: half })
  }

  (found, expected) = (as_read(tsv_of(slugs, :pdftotext)), as_read(tsv_of(whole, :pdftotext)))
  expect found.map(line => (line.0, line.1)) == expected.map(line => (line.0, line.1))

  // The em is estimated from the boxes' widths, so the measurements may round differently.
  for at, (_, _, stretch) in expected {
    expect ((found[at].2 else 0) - (stretch else 0)).abs() <= 1 + (stretch else 0) / 100
  }
}
