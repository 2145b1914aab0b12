import ./press { Chapter, Slug, Sort, Style, Writer, print, tsv_of }
import ./proofs { read_proofs }
import ./whole_books { long }
import ../setting/metrics { width_of }

// These are percentages: of the text's size, and of its leading.
type TypeSize = Int where 70 <= it <= 100
type Clearance = Int where 120 <= it <= 300
type Pitch = Int where 80 <= it <= 200

type LineCount = Int where 0 <= it <= 2
type Wording = title | folio | roman_folio | title_and_folio | title_by_side

// What's printed beyond one edge of the text. `clearance` is the step to its nearest line, and
// `pitch` is the step from that to the other.
data Dressing {
  lines: LineCount,
  wordings: [Wording; 2],
  size: TypeSize,
  clearance: Clearance,
  pitch: Pitch,
}

fn words_of(wording: Wording, page: Int) -> Text {
  match wording {
    :title => "THE TIDE CLERK"
    :folio => "— {page} —"
    :roman_folio => ["iv", "ix", "xiv", "xl", "xci"][page % 5]
    :title_and_folio => if page % 2 == 0 { "{page} Low Water" } else { "Low Water {page}" }
    :title_by_side => if page % 2 == 0 { "A History" } else { "The Harbour" }
  }
}

// `edge` is the row of the text that it's next to, and `away` is 1 if it's below that, or else -1.
fn slugs_of(dressing: Dressing, style: Style, page: Int, edge: Int, away: Int) -> List<Slug> {
  size = F64(style.size * dressing.size) / 100.0
  List.filled_by(dressing.lines, i => {
    var sorts = List<Sort>(), left = 130.0
    for text in words_of(dressing.wordings[i], page).split(' ') {
      width = F64(width_of(text)) * size / 1000.0
      sorts.push(Sort { text, left, width })
      left += width + size / 4.0
    }

    rows = F64(edge) + F64(away * (dressing.clearance + i * dressing.pitch)) / 100.0
    baseline = 100.0 + rows * F64(style.size * style.leading) / 100.0
    Slug { page, baseline, size, sorts, role: :furniture }
  })
}

test "running heads and feet make no difference at all to the book that's read" (
  drawn: Style,
  chapter: Chapter,
  dressings: [Dressing; 2],
  seed: u8,
  writer: Writer,
) {
  style = Style { ..drawn, furniture: :bare }
  bare = print(style, [long, chapter, long], seed)

  // A scan can't show a fifth of a line to within less than its pixel.
  least = if writer == :tesseract { 125 } else { 120 }
  [head, foot] = dressings.map(it => Dressing { ..it, clearance: max(it.clearance, least) })
    else panic("there are two")

  // A chapter's opening page has no head, and a blank page before it has both.
  openings = Set.of(bare.filter(slug => slug.role == :heading).map(slug => slug.page))
  var added = List<Slug>()
  for page in bare[0].page..=bare[bare.size - 1].page {
    if not openings.has(page) { added += slugs_of(head, style, page, 0, -1) }
    added += slugs_of(foot, style, page, style.depth - 1, 1)
  }

  (plain, dressed) = (read_proofs(tsv_of(bare, writer)), read_proofs(tsv_of(bare + added, writer)))
  expect dressed.book.lines.size == plain.book.lines.size
  expect dressed.book == plain.book
  expect dressed.furniture_count == plain.furniture_count + added.size
}
