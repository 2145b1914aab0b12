import ./printed { Printed, blank, csv_of, filler, loose, spaced, spread }
import ./proofs { read_proofs }
import ../rules/findings { Standards, inspect, kind_of }
import ../rules/ranking { rank }

type Few = Int where 1 <= it <= 4
type CaptionLength = Int where 0 <= it <= 3
type CaptionSize = Int where 7 <= it <= 9

// A plate has a page to itself.
type Position = mid_page | page_top | plate

// It comes after so many lines of the paragraph.
data Picture {
  after: Few,
  position: Position,
  white: Few,
  caption: CaptionLength,
  size: CaptionSize,
  is_centered: Bool,
}

type Pictures = List<Picture> where 1 <= it.size <= 3

// Any two of these make a stack, and any three a river.
const faulty = loose.saying("noon-")
const strict = Standards { stack_lines: 2, river_lines: 3 }

fn caption_of(picture: Picture) -> List<Printed> {
  size = F64(picture.size)
  line = if picture.is_centered {
    spaced(4, 112.5 - 4.375 * size, size: size)
  } else {
    spread(9, 0.0, 225.0, size: size)
  }

  List.filled(picture.caption, line.saying("noon-"))
}

// The page and the line that would come next.
fn next_place(pages: [List<Printed>]) -> (Int, Int) {
  (pages.size, pages[pages.size - 1].count(line => not line.words.is_empty()) + 1)
}

// Adds lines that are printed together, and what a reader would find in them.
fn add_run(edit pages: List<List<Printed>>, edit faults: Set<Text>, length: Int) {
  (page, line) = next_place(pages)
  for i in 0..length { faults.add("loose {page}.{line + i} 1") }
  if length >= 2 { faults.add("hyphens {page}.{line} {length}") }
  if length >= 3 { faults.add("river {page}.{line} {length}") }
  pages[page - 1] += List.filled(length, faulty)
}

test "a paragraph has its own faults and is listed once, whatever pictures it runs past" (
  pictures: Pictures,
  rest: CaptionLength,
  is_numbered: Bool,
) {
  // The first page shows how deep the text goes.
  var pages: List<List<Printed>> = [filler.repeat(10), filler], faults = Set<Text>()
  if pictures[0].after == 1 and pictures[0].position != :mid_page { faults.add("stranded 2.7 1") }
  for picture in pictures {
    add_run(edit pages, edit faults, picture.after)
    if picture.position != :mid_page { pages.push([]) }
    pages[pages.size - 1] += List.filled(picture.white, blank) + caption_of(picture) + [blank]
    if picture.position == :plate { pages.push([]) }
  }

  add_run(edit pages, edit faults, rest)
  (page, line) = next_place(pages)
  if rest == 0 and pictures[pictures.size - 1].position != :mid_page {
    faults.add("stranded {page}.{line} 1")
  }

  pages[page - 1] += [spaced(1, 0.0)] + filler
  pages += List.filled(pages.size, filler)
  book = read_proofs(csv_of(pages, is_numbered: is_numbered)).book
  expect book.lines.size == pages.flatten().count(it => not it.words.is_empty())
  expect not book.lines.any(it => it.is_heading)

  found = inspect(book, strict)
  expect rank(found, strict).size == 1
  told =
    found.map(it => "{kind_of(it.fault).name} {it.place.page}.{it.place.line} {it.line_count()}")
  expect Set.of(told).keys().sorted() == faults.keys().sorted()
}
