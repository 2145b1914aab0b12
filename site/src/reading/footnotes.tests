import ./printed {
  Ink, Printed, Shape, blank, capital, csv_of, expect_read_as_printed, filler, first_line, footnote,
  last_line, loose_line, numbered, paragraph, spaced, spread,
}
import ./proofs { read_proofs }

type Depth = Int where 3 <= it <= 9
type NoteLength = Int where 1 <= it <= 4
type Notes = List<NoteLength> where it.size <= 2
type NoteSize = Int where 7 <= it <= 9

// A page's notes, each given by how many lines it has.
data Foot { notes: Notes, size: NoteSize, is_close: Bool }

// What else is on every page. A file that numbers its lines has none of it.
type Dressing = bare | numbered | small_folios | running_feet

// Notes are set on lines that are a point more than their size, under a whole or a third of a
// blank.
fn lines_of(foot: Foot) -> List<Printed> {
  size = F64(foot.size)
  var lines = List<Printed>(), drop = if foot.is_close { -8.0 } else { 0.0 }
  for length in foot.notes {
    lines.push(blank)
    for i in 1..=length {
      line = if i < length {
        spread(11, 0.0, 225.0, size: size)
      } else {
        spaced(4, 0.0, size: size)
      }

      lines.push(Printed { words: line.words.map(word => Ink { ..word, drop }), part: :uncounted })
      drop -= 12.0 - size
    }
  }

  lines
}

fn dressed(lines: [Printed], dressing: Dressing) -> List<Printed> {
  folio = Printed { words: [Ink { text: "12", left: 108.0, width: 8.0, height: 8.0 }] }
  foot = match dressing {
    :bare | :numbered => return lines.list()
    :small_folios => folio
    :running_feet => spaced(3, 0.0, size: 8.0)
  }

  lines.list() + List.filled(24 - lines.size, blank) + [foot.left_out()]
}

fn check_book(shapes: [Shape], depth: Depth, feet: [Foot], dressing: Dressing) {
  var pages = List<List<Printed>>()
  for text in (shapes.flat_map(shape => paragraph(shape)) + filler).chunks(depth) {
    pages.push(dressed(text.list() + lines_of(feet[pages.size % feet.size]), dressing))
  }

  expect_read_as_printed(pages, is_numbered: dressing == :numbered)
}

test "whatever its footnotes, a book's lines are read as they're printed" (
  shapes: [Shape; 4],
  depth: Depth,
  feet: [Foot; 3],
  dressing: Dressing,
) {
  check_book(shapes, depth, feet, dressing)
}

test "notes that hang as low as a running foot are left out all the same" {
  shapes: List<Shape> = [[7], [7], [7], [7]]
  foot = Foot { notes: [1, 1], size: 7, is_close: false }
  check_book(shapes, 3, [foot], :running_feet)
  feet = [Foot { ..foot, notes: [2, 1] }, Foot { ..foot, notes: [] }, Foot { ..foot, size: 8 }]
  check_book(shapes, 3, feet, :small_folios)
}

// How many lines are kept, left out as footnotes, and left out as furniture.
fn counts(pages: [List<Printed>]) -> (Int, Int, Int) {
  proofs = read_proofs(csv_of(pages))
  (proofs.book.lines.size, proofs.footnote_count, proofs.furniture_count)
}

fn small_type(size: F64 = 8.0) -> List<Printed> { List.filled(2, spaced(9, 0.0, size: size)) }

test "footnotes are no more than nine tenths of the text's size" {
  expect counts([filler + [blank] + small_type(size: 9.0)]) == (6, 2, 0)
  expect counts([filler + [blank] + small_type(size: 9.1)]) == (8, 0, 0)
}

test "small type is kept if there's no white above it, or if there's text below it" {
  expect counts([filler + small_type()]) == (8, 0, 0)
  expect counts([filler + [blank] + small_type() + [blank] + filler + footnote]) == (14, 2, 0)
}

test "a page of small type isn't a footnote to its heading, its running head or itself" {
  top = each(spaced(2, 0.0, size: 14.0), spaced(2, 91.0), spaced(9, 0.0, size: 8.0))
  expect counts([filler, [top, blank] + small_type() + [blank] + small_type()]) == (11, 0, 0)

  head = [spaced(2, 0.0), blank]
  expect counts([head + filler, head + small_type() + [blank] + small_type()]) == (10, 0, 2)
}

test "a page whose text is small can still have smaller footnotes" {
  expect counts([filler, small_type(size: 9.0) + footnote]) == (8, 2, 0)
}

test "a footnote of one line is counted as a footnote, and a small folio or running foot isn't" {
  expect counts([filler + footnote[..2], filler]) == (12, 1, 0)
  for dressing in [Dressing.small_folios, :running_feet] {
    expect counts([dressed(filler, dressing), dressed(filler, dressing)]) == (12, 0, 2)
    expect counts([dressed(filler + footnote[..2], dressing), dressed(filler, dressing)])
      == (12, 1, 2)
  }

  expect counts([dressed(filler, :small_folios), filler]) == (12, 0, 1)
}

test "a folio doesn't hide the footnotes of a single page, and a note may end in a line of figures" {
  number = Printed { words: [Ink { text: "12", left: 0.0, width: 10.0 }] }
  expect counts([filler + footnote + [blank, number]]) == (6, 2, 1)
  figures = Printed { words: [Ink { text: "12–14.", left: 0.0, height: 8.0 }] }
  expect counts([filler + footnote + [figures]]) == (6, 3, 0)
}

test "a line that stands alone above a footnote isn't taken for a folio" {
  expect_read_as_printed([filler + [blank, first_line] + footnote, [last_line] + filler])
}

test "a footnote under a drop capital's paragraph leaves it whole" {
  beside = spread(9, 25.0, 225.0)
  opening = [beside.opening().plus(capital(23.0)), beside]
  expect_read_as_printed([filler + opening + footnote, [loose_line, last_line] + filler])

  // Here the page has no other text, and the capital is so wide that none is near the margin.
  narrow = spread(8, 40.0, 225.0)
  wide = [narrow.opening().plus(Ink { ..capital(23.0, text: "W"), width: 38.0 }), narrow]
  expect_read_as_printed([wide.list() + footnote, [loose_line, last_line] + filler])
}

test "a page may be nearly all footnotes" {
  notes = List.filled(30, spread(12, 0.0, 225.0, size: 8.0))
  expect counts([[first_line, last_line, blank] + notes]) == (2, 30, 0)
}
