import ./printed {
  Ink, Printed, blank, capital, csv_of, expect_read_as_printed, filler, first_line, footnote,
  last_line, loose_line, spaced, spread,
}
import ./proofs { read_proofs }
import ../rules/findings { Standards, inspect, kind_of }
import ../rules/ranking { rank }

type Few = Int where 1 <= it <= 4
type CaptionLength = Int where 0 <= it <= 3
type CaptionSize = Int where 7 <= it <= 9

// A plate has a page to itself.
type Position = mid_page | page_top | plate

// It comes after so many lines of the paragraph.
data Picture {
  after: Few,
  position: Position,
  white: Few,
  caption: CaptionLength,
  size: CaptionSize,
  is_centered: Bool,
}

type Pictures = List<Picture> where 1 <= it.size <= 3

// Any two of these make a stack, and any three a river.
const faulty = loose_line.saying("noon-")
const strict = Standards { stack_lines: 2, river_lines: 3 }

fn caption_of(picture: Picture) -> List<Printed> {
  size = F64(picture.size)
  line = if picture.is_centered {
    spaced(4, 112.5 - 4.375 * size, size: size)
  } else {
    spread(9, 0.0, 225.0, size: size)
  }

  List.filled(picture.caption, line.saying("noon-"))
}

// The page and the line that would come next.
fn next_place(pages: [List<Printed>]) -> (Int, Int) {
  (pages.size, pages[pages.size - 1].count(line => not line.words.is_empty()) + 1)
}

// Adds lines that are printed together, and what a reader would find in them.
fn add_run(edit pages: List<List<Printed>>, edit faults: Set<Text>, length: Int) {
  (page, line) = next_place(pages)
  for i in 0..length { faults.add("loose {page}.{line + i} 1") }
  if length >= 2 { faults.add("hyphens {page}.{line} {length}") }
  if length >= 3 { faults.add("river {page}.{line} {length}") }
  pages[page - 1] += List.filled(length, faulty)
}

test "a paragraph has its own faults and is listed once, whatever pictures it runs past" (
  pictures: Pictures,
  rest: CaptionLength,
  is_numbered: Bool,
) {
  var pages: List<List<Printed>> = [filler, filler], faults = Set<Text>()
  if pictures[0].after == 1 and pictures[0].position != :mid_page { faults.add("stranded 2.7 1") }
  for picture in pictures {
    add_run(edit pages, edit faults, picture.after)
    if picture.position != :mid_page { pages.push([]) }
    pages[pages.size - 1] += List.filled(picture.white, blank) + caption_of(picture) + [blank]
    if picture.position == :plate { pages.push([]) }
  }

  add_run(edit pages, edit faults, rest)
  (page, line) = next_place(pages)
  if rest == 0 and pictures[pictures.size - 1].position != :mid_page {
    faults.add("stranded {page}.{line} 1")
  }

  pages[page - 1] += [spaced(1, 0.0)] + filler

  // Most pages are plain, and show how deep the text goes. Or a lone line could be a head or a
  // foot.
  pages += List.filled(pages.size, filler.repeat(8))
  book = read_proofs(csv_of(pages, is_numbered: is_numbered)).book
  expect book.lines.size == pages.flatten().count(it => not it.words.is_empty())
  expect not book.lines.any(it => it.is_heading)

  found = inspect(book, strict)
  expect rank(found, strict).size == 1
  told =
    found.map(it => "{kind_of(it.fault).name} {it.place.page}.{it.place.line} {it.line_count()}")
  expect Set.of(told).keys().sorted() == faults.keys().sorted()
}

const caption = spaced(4, 77.5, size: 8.0)

// Whether the line after this white is in the paragraph of the one before it.
fn runs_on(before: Printed, between: [Printed], after: Printed) -> Bool {
  book = read_proofs(csv_of([
    filler + [first_line, before] + between + [after, last_line] + filler,
  ])).book
  book.lines[7].paragraph == book.lines[book.lines.size - 8].paragraph
}

test "the line before has to be full and unfinished, and the next has to be text at the margin" {
  white: List<Printed> = if each(false, true) { [blank, caption, blank] } else { [blank] }
  for text in ["noon", "café", "noon,", "noon;", "noon-"] {
    expect runs_on(loose_line.saying(text), white, loose_line)
  }

  for text in ["noon.", "noon:", "noon”", "noon—", "1914"] {
    expect not runs_on(loose_line.saying(text), white, loose_line)
  }

  for before in [last_line, spread(3, 160.0, 225.0), spread(6, 0.0, 225.0, size: 14.0)] {
    expect not runs_on(before, white, loose_line)
  }

  title = Printed { words: [Ink { text: "Chapter", left: 0.0 }, Ink { text: "2", left: 22.5 }] }
  entry = spaced(3, 0.0).plus(Ink { text: "12", left: 215.0, width: 10.0 })
  dropped = spread(9, 25.0, 225.0).plus(capital(20.0))
  for after in [first_line, title, spaced(2, 0.0, size: 14.0), entry, dropped] {
    expect not runs_on(loose_line, white, after)
  }
}

test "a caption is as small as a footnote, and has white above and below" {
  expect runs_on(loose_line, [blank, spaced(4, 77.5, size: 9.0), blank], loose_line)
  expect runs_on(loose_line, [blank, caption, blank, caption, caption, blank], loose_line)
  expect not runs_on(loose_line, [blank, spaced(4, 77.5, size: 9.1), blank], loose_line)
  expect not runs_on(loose_line, [caption, blank], loose_line)
  expect not runs_on(loose_line, [blank, caption], loose_line)
}

test "a caption that's shaped like a contents entry is only a caption" {
  row = spaced(3, 0.0, size: 8.0).plus(Ink { text: "12", left: 215.0, width: 8.0, height: 8.0 })
  expect runs_on(loose_line, [blank, row, blank], loose_line)
}

test "a paragraph in small type runs on past a picture too" {
  small = spread(11, 0.0, 225.0, size: 8.0)
  page = [small.opening(), small, blank, small, spaced(4, 0.0, size: 8.0), blank] + filler
  expect_read_as_printed([filler, page])
}

test "small type at the foot of a page is still a footnote, and a caption between paragraphs is as before" {
  expect_read_as_printed([filler + [first_line] + footnote, [last_line] + filler])
  expect_read_as_printed([filler + [blank, caption.opening(), blank] + filler])
}

test "a file that numbers its lines may measure them from the foot of the page" {
  rows = List.filled_by(6, i => "1,{i + 1},0,50,a,{700 - 13 * i - (if i > 3 { 40 } else { 0 })}")
  book = read_proofs("page,line,left,width,text,top\n{rows.join("\n")}").book
  expect book.lines.map(line => line.is_below_white) == [false, false, false, false, true, false]
}
