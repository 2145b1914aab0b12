import ./printed {
  Ink, Printed, Shape, blank, csv_of, expect_read_as_printed, filler, paragraph, spaced, spread,
}
import ./proofs { read_proofs }

type Depth = Int where 3 <= it <= 9
type NoteLength = Int where 1 <= it <= 4
type Notes = List<NoteLength> where it.size <= 2
type NoteSize = Int where 7 <= it <= 9

// A page's notes, each given by how many lines it has.
data Foot { notes: Notes, size: NoteSize, is_close: Bool }

// What else is on every page. A file that numbers its lines has none of it.
type Dressing = bare | numbered | small_folios | running_feet

// Notes are set on lines that are a point more than their size, under a whole or a third of a
// blank.
fn lines_of(foot: Foot) -> List<Printed> {
  size = F64(foot.size)
  var lines = List<Printed>(), drop = if foot.is_close { -8.0 } else { 0.0 }
  for length in foot.notes {
    lines.push(blank)
    for i in 1..=length {
      line = if i < length {
        spread(11, 0.0, 225.0, size: size)
      } else {
        spaced(4, 0.0, size: size)
      }

      lines.push(Printed { words: line.words.map(word => Ink { ..word, drop }), part: :uncounted })
      drop -= 12.0 - size
    }
  }

  lines
}

fn dressed(lines: [Printed], dressing: Dressing) -> List<Printed> {
  folio = Printed { words: [Ink { text: "12", left: 108.0, width: 8.0, height: 8.0 }] }
  foot = match dressing {
    :bare | :numbered => return lines.list()
    :small_folios => folio
    :running_feet => spaced(3, 0.0, size: 8.0)
  }

  lines.list() + List.filled(24 - lines.size, blank) + [foot.left_out()]
}

test "whatever its footnotes, a book's lines are read as they're printed" (
  shapes: [Shape; 4],
  depth: Depth,
  feet: [Foot; 3],
  dressing: Dressing,
) {
  var pages = List<List<Printed>>()
  for text in (shapes.flat_map(shape => paragraph(shape)) + filler).chunks(depth) {
    pages.push(dressed(text.list() + lines_of(feet[pages.size % 3]), dressing))
  }

  expect_read_as_printed(pages, is_numbered: dressing == :numbered)
}
