import ./press { Chapter, Slug, Sort, Style, Writer, print, tsv_of }
import ./proofs { read_proofs }
import ./whole_books { long }

table Stamp  | text: Str {
  proof      | "PROOF"
  lower_case | "draft"
  number     | "2"
  letter     | "X"
}

table Speck | text: Str | size: F64 {
  dot       | "."       | 0.2
  letter    | "i"       | 0.3
  number    | "1"       | 0.5
  word      | "stet"    | 1.0
}

// These are percentages of the leading, and of the measure.
type Height = Int where 250 <= it <= 600
type Drop = Int where 0 <= it <= 99
type Across = Int where -20 <= it <= 110

type Shape = stamp(Stamp, height: Height, drop: Drop) | speck(Speck)

// It's between the line that `near` picks and the next.
data Mark { shape: Shape, near: u8, across: Across }

type Marks = List<Mark> where 1 <= it.size <= 8

// A stamp's middle is `drop` below the upper line's, and a speck's is halfway between the two.
fn slug_of(mark: Mark, above: Slug, style: Style) -> Slug {
  leading = F64(style.size * style.leading) / 100.0
  (text, size, drop) = match mark.shape {
    :stamp(stamp, height, drop) => (stamp.text, leading * F64(height) / 100.0, F64(drop) / 100.0)
    :speck(speck) => (speck.text, above.size * speck.size, 0.5)
  }

  // A large letter at the margin would be a drop capital.
  across = if mark.shape is :stamp(:letter, _, _) { max(mark.across, 20) } else { mark.across }
  left = style.margin(above.page) + style.width() * F64(across) / 100.0
  Slug {
    ..above,
    baseline: above.baseline + drop * leading + 0.32 * (size - above.size),
    size,
    sorts: [Sort { text, left, width: 0.5 * size * F64(text.size) }],
  }
}

test "stamps and specks make no difference at all to the book that's read" (
  drawn: Style,
  chapter: Chapter,
  marks: Marks,
  seed: u8,
  writer: Writer,
) {
  // If lines are any closer, a speck between them joins one, and doesn't make a line by itself.
  style = Style { ..drawn, leading: max(drawn.leading, drawn.breadth + 10) }
  clean = print(style, [long, chapter], seed)
  var uppers = List.filled_by(clean.size - 1, i => i).filter(i => {
    (above, below) = (clean[i], clean[i + 1])
    above.role is :opens | :continues
      and below.role is :opens | :continues
      and above.page == below.page
      and below.baseline - above.baseline < F64(style.size * style.leading) / 90.0
  })

  // Each has a gap of its own.
  added =
    marks.map(mark => slug_of(mark, clean[uppers.remove(Int(mark.near) % uppers.size)], style))
  (plain, marked) = (read_proofs(tsv_of(clean, writer)), read_proofs(tsv_of(clean + added, writer)))
  expect marked.book.lines.map(line => line.text()) == plain.book.lines.map(line => line.text())
  expect marked.book == plain.book
}
