import ./press { Chapter, Slug, Sort, Style, Writer, chapter_of, print, tsv_of }
import ./printed { Printed, blank, csv_of, filler, spaced, with_words }
import ./proofs { read_proofs }
import ./whole_books { long }
import ../setting/metrics { width_of }

// These are percentages: of the text's size, and of its leading.
type TypeSize = Int where 70 <= it <= 100
type Clearance = Int where 120 <= it <= 300
type Pitch = Int where 80 <= it <= 200

type LineCount = Int where 0 <= it <= 2
type Wording = title | folio | roman_folio | title_and_folio | title_by_side

// What's printed beyond one edge of the text. `clearance` is the step to its nearest line, and
// `pitch` is the step from that to the other.
data Dressing {
  lines: LineCount,
  wordings: [Wording; 2],
  size: TypeSize,
  clearance: Clearance,
  pitch: Pitch,
}

fn words_of(wording: Wording, page: Int) -> Text {
  match wording {
    :title => "THE TIDE CLERK"
    :folio => "— {page} —"
    :roman_folio => ["iv", "ix", "xiv", "xl", "xci"][page % 5]
    :title_and_folio => if page % 2 == 0 { "{page} Low Water" } else { "Low Water {page}" }
    :title_by_side => if page % 2 == 0 { "A History" } else { "The Harbour" }
  }
}

// `edge` is the row of the text that it's next to, and `away` is 1 if it's below that, or else -1.
fn slugs_of(dressing: Dressing, style: Style, page: Int, edge: Int, away: Int) -> List<Slug> {
  size = F64(style.size * dressing.size) / 100.0
  List.filled_by(dressing.lines, i => {
    var sorts = List<Sort>(), left = 130.0
    for text in words_of(dressing.wordings[i], page).split(' ') {
      width = F64(width_of(text)) * size / 1000.0
      sorts.push(Sort { text, left, width })
      left += width + size / 4.0
    }

    rows = F64(edge) + F64(away * (dressing.clearance + i * dressing.pitch)) / 100.0
    baseline = 100.0 + rows * F64(style.size * style.leading) / 100.0
    Slug { page, baseline, size, sorts, role: :furniture }
  })
}

test "running heads and feet make no difference at all to the book that's read" (
  drawn: Style,
  chapter: Chapter,
  dressings: [Dressing; 2],
  seed: u8,
  writer: Writer,
) {
  check(drawn, chapter, dressings, seed, writer)
}

test "in a scan, a foot is found close under a line that has only short letters" {
  style = Style {
    size: 9,
    leading: 111,
    space: 22,
    indent: 100,
    breadth: 114,
    measure: 19,
    heading: :lowered,
    sink: 0,
  }

  foot = Dressing { lines: 1, wordings: [:title, :title], size: 95, clearance: 125, pitch: 80 }
  check(style, chapter_of([1]), [Dressing { ..foot, lines: 0 }, foot], 1, :tesseract)
}

fn check(drawn: Style, chapter: Chapter, dressings: [Dressing], seed: u8, writer: Writer) {
  style = Style { ..drawn, furniture: :bare }
  bare = print(style, [long, chapter, long], seed)

  // A scan can't show a fifth of a line to within less than its pixel.
  least = if writer == :tesseract { 125 } else { 120 }
  [head, foot] = dressings.map(it => Dressing { ..it, clearance: max(it.clearance, least) })
    else panic("there are two")

  // A chapter's opening page has no head, and a blank page before it has both.
  openings = Set.of(bare.filter(slug => slug.role == :heading).map(slug => slug.page))
  var added = List<Slug>()
  for page in bare[0].page..=bare[bare.size - 1].page {
    if not openings.has(page) { added += slugs_of(head, style, page, 0, -1) }
    added += slugs_of(foot, style, page, style.depth - 1, 1)
  }

  (plain, dressed) = (read_proofs(tsv_of(bare, writer)), read_proofs(tsv_of(bare + added, writer)))
  expect dressed.book.lines.size == plain.book.lines.size
  expect dressed.book == plain.book
  expect dressed.furniture_count == plain.furniture_count + added.size
}

// Each page has these lines over it, 10 apart. The last has this much extra white below it.
fn counts(heads: [List<Str>], size: F64 = 8.0, white: F64 = 2.6) -> (Int, Int) {
  pages = heads.map(lines => {
    var page = copy filler
    for i, text in reverse lines {
      drop = -3.0 - white - size - 10.0 * F64(lines.size - 1 - i)
      page = with_words(page, spaced(3, 86.5, size: size).saying(text).words_at(drop))
    }

    page
  })

  counts_of(pages)
}

// How many lines beyond the filler are kept, and how many are left out.
fn counts_of(pages: [List<Printed>]) -> (Int, Int) {
  proofs = read_proofs(csv_of(pages))
  (proofs.book.lines.size - filler.size * pages.size, proofs.furniture_count)
}

test "a head has one or two lines, is no larger than the text, and has a fifth of a line of white" {
  (one, two, three) = (["noon"], ["noon", "moon"], ["noon", "moon", "soon"])
  expect counts(List.filled(3, one.list())) == (0, 3)
  expect counts(List.filled(3, two.list())) == (0, 6)
  expect counts(List.filled(3, three.list())) == (9, 0)
  expect counts(List.filled(3, one.list()), size: 10.0) == (0, 3)
  expect counts(List.filled(3, one.list()), size: 10.5) == (3, 0)
  expect counts(List.filled(3, one.list()), white: 2.5) == (3, 0)
}

test "it has to repeat on over half of the pages, and on three" {
  expect counts([["noon"], ["noon"]]) == (2, 0)
  expect counts([["noon"], ["noon"], ["noon"], [], []]) == (0, 3)
  expect counts([["noon"], ["noon"], ["noon"], [], [], []]) == (3, 0)
  expect counts([["noon"], ["noon"], ["moon"], ["soon"]]) == (4, 0)
  expect counts([["noon"], ["moon"], ["noon"], ["moon"]]) == (0, 4)
  expect counts([["p.9"], ["p.10"], ["p.11"]]) == (0, 3)
}

test "then a head at that height is left out, whatever it says and whether it has one line or two" {
  expect counts([["noon"], ["noon"], ["soon"], ["noon"], ["soon", "moon"]]) == (0, 6)
  expect counts([["noon"], ["noon", "moon"], ["noon"], ["noon", "moon"]]) == (0, 6)
}

test "a line that's set off at another height is kept" {
  head = spaced(3, 86.5, size: 8.0)
  opening = [spaced(3, 86.5, size: 8.0), blank] + filler
  expect counts_of(List.filled(3, with_words(filler, head.words_at(-16.0))) + [opening]) == (1, 3)
}

test "a printer's slug doesn't hide a head of two lines" {
  line = spaced(3, 86.5, size: 8.0)
  page = with_words(filler, [-80.0, -40.0, -30.0].flat_map(drop => line.words_at(drop)))
  expect counts_of(List.filled(3, page)) == (0, 9)
}

test "a file that numbers its lines keeps its heads, and so does one that has nothing else" {
  page = [spaced(3, 86.5, size: 8.0), blank] + filler
  expect read_proofs(csv_of(List.filled(3, page), is_numbered: true)).book.lines.size == 21
  expect read_proofs(csv_of(List.filled(3, page[..1].list()))).book.lines.size == 3
}
