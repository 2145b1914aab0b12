// Tests print whole books here, in points, and write them as pdftotext or Tesseract would. None of
// this uses the page's own typesetter.
import random { Rng }
import ../setting/metrics { width_of }

// These are percentages of the type's size, apart from `Breadth`, which is of Times's widths.
type Leading = Int where 110 <= it <= 170
type Space = Int where 22 <= it <= 33
type Indent = Int where 100 <= it <= 250
type Breadth = Int where 90 <= it <= 125
type SmallSize = Int where 70 <= it <= 100
type LargeSize = Int where 100 <= it <= 200

type Points = Int where 9 <= it <= 14
type Ems = Int where 18 <= it <= 32
type Margin = Int where 36 <= it <= 110
type Depth = Int where 10 <= it <= 16
type Sink = Int where 0 <= it <= 4
type FirstPage = Int where 1 <= it <= 400

// How far a head or a folio is from the nearest line, as a percentage of the leading.
type Clearance = Int where 170 <= it <= 300

// A chapter's opening page has no head, and has its folio at the foot if the others have one at
// all.
pub type Furniture = bare | heads | folios | heads_and_folios | folios_in_heads

// A heading that isn't centered is known by its name, or by being lowered or large.
pub type Heading = centered | numeral_and_title | named | lowered | large

pub data Style {
  size: Points = 11,
  leading: Leading = 125,
  space: Space = 25,
  indent: Indent = 120,
  breadth: Breadth = 100,
  measure: Ems = 24,
  depth: Depth = 12,
  odd_margin: Margin = 54,
  even_margin: Margin = 72,
  furniture: Furniture = :heads_and_folios,
  furniture_size: SmallSize = 80,
  clearance: Clearance = 200,
  heading: Heading = :centered,
  heading_size: LargeSize = 140,
  sink: Sink = 3,
  opens_on_the_right: Bool = false,
  first_page: FirstPage = 1,
}

pub type Length = Int where 1 <= it <= 7

// A paragraph that begins a section has a blank line above it, in place of an indent.
pub data Paragraph { lines: Length, begins_section: Bool = false }

pub type Chapter = List<Paragraph> where 1 <= it.size <= 8

pub type Role = furniture | heading | opens | continues

pub data Sort { text: Text, left: F64, width: F64 }

// Only a justified line has a `stretch`.
pub data Slug {
  page: Int,
  baseline: F64,
  size: F64,
  sorts: List<Sort>,
  role: Role,
  stretch: F64? = none,
}

// `row` counts blank lines too.
data Press { style: Style, rng: Rng, page: Int, row: Int = 0, slugs: List<Slug> = [] }

const vocabulary: List<Text> = [
  "the", "of", "and", "a", "on", "to", "in", "I", "was", "that", "his", "her", "with", "had", "for",
  "by", "tide", "harbour", "ledger", "quietly", "morning", "clerk", "boats,", "Anne", "said",
  "through",
]

const openers: List<Text> = ["The", "It", "“Well,", "Nobody"]
const titles: List<Text> = ["The Ledger", "A Long Day", "Low Water", "By the Packet", "Home"]

pub fn chapter_of(lengths: [Length]) -> Chapter { lengths.map(lines => Paragraph { lines }) }

pub fn print(style: Style, chapters: [Chapter], seed: u8) -> List<Slug> {
  var press = Press { style, rng: random.new(seed), page: style.first_page - 1 }
  for i, chapter in chapters {
    press.open_chapter(i + 1)
    for j, paragraph in chapter { press.set_paragraph(paragraph, is_first: j == 0) }
  }

  take press.slugs
}

fn Style.part(self, percent: Int) -> F64 { F64(@size * percent) / 100.0 }

pub fn Style.width(self) -> F64 { F64(@size * @measure) }

pub fn Style.margin(self, page: Int) -> F64 {
  F64(if page % 2 == 1 { @odd_margin } else { @even_margin })
}

// It stops over an em from the right margin.
pub fn Style.is_well_short(self, slug: Slug) -> Bool {
  last = slug.sorts[slug.sorts.size - 1]
  last.left + last.width < @margin(slug.page) + @width() - F64(@size)
}

// The line, with its spaces changed so that it ends this many ems past the right margin.
pub fn Style.justified(self, slug: Slug, overrun: F64 = 0.0) -> Slug {
  right = @margin(slug.page) + @width() + overrun * F64(@size)
  ink = slug.sorts.sum(sort => sort.width)
  space = (right - slug.sorts[0].left - ink) / F64(slug.sorts.size - 1)
  var sorts = copy slug.sorts
  for i in 1..sorts.size {
    sorts[i].left = sorts[i - 1].left + sorts[i - 1].width + space
  }

  Slug { ..slug, sorts, stretch: 100.0 * space / @part(@space) }
}

fn Press.open_chapter(edit self, number: Int) {
  if @style.opens_on_the_right and @page % 2 == 1 { @page += 1 }
  @turn_page(is_opening: true)
  @row = if @style.heading == :lowered { max(@style.sink, 3) } else { @style.sink }
  title = titles[number % titles.size]
  lines: List<Text> = match @style.heading {
    :centered | :lowered | :large => [title]
    :named => ["Chapter {number}"]
    :numeral_and_title => ["{number}", title]
  }

  share = if @style.heading is :centered | :numeral_and_title { 0.5 } else { 0.0 }
  size = if @style.heading == :large { max(@style.heading_size, 125) } else { @style.heading_size }
  for line in lines {
    @place(line, F64(@row), size, share, :heading)
    @row += 2
  }
}

fn Press.turn_page(edit self, is_opening: Bool = false) {
  (@page, @row) = (@page + 1, 0)
  (furniture, size) = (@style.furniture, @style.furniture_size)
  clearance = F64(@style.clearance) / 100.0
  if not is_opening and furniture is not :bare | :folios {
    @place("THE TIDE CLERK", -clearance, size, 0.5, :furniture)
    if furniture == :folios_in_heads {
      @place("{@page}", -clearance, size, F64(@page % 2), :furniture)
    }
  }

  if furniture is :folios | :heads_and_folios or (is_opening and furniture == :folios_in_heads) {
    @place("{@page}", F64(@style.depth - 1) + clearance, size, 0.5, :furniture)
  }
}

// `share` is how much of the line's spare room goes on its left.
fn Press.place(edit self, text: Str, row: F64, percent: Int, share: F64, role: Role) {
  (size, words) = (@style.part(percent), text.split(' ').list().map(word => "{word}"))
  space = size * F64(@style.space) / 100.0
  spare = @style.width() - @ink_of(words, size) - space * F64(words.size - 1)
  slug = @slug(words, row, size, spare * share, space, role)
  if @slugs.last() is some(last) and (last.page, last.baseline) == (slug.page, slug.baseline) {
    @slugs[@slugs.size - 1].sorts.extend(slug.sorts)
  } else {
    @slugs.push(slug)
  }
}

fn Press.set_paragraph(edit self, paragraph: Paragraph, is_first: Bool = false) {
  // White at a page's edge can't be seen, so a section isn't begun there.
  has_white = paragraph.begins_section and not is_first and @row + 1 < @style.depth
  if has_white { @row += 1 }

  (size, normal) = (F64(@style.size), @style.part(@style.space))
  for i in 0..paragraph.lines {
    if @row == @style.depth { @turn_page() }
    indent = if i == 0 and not is_first and not has_white {
      @style.part(@style.indent)
    } else {
      0.0
    }

    role = if i == 0 { Role.opens } else { :continues }
    room = @style.width() - indent
    var words = @words_to_fill(room, is_first: i == 0), space = normal, stretch: F64? = none
    if i == paragraph.lines - 1 {
      words.truncate(1 + @rng.below(words.size))
      words[words.size - 1].add(".")
    } else {
      words.truncate(words.size - @rng.below(2))
      space = (room - @ink_of(words, size)) / F64(words.size - 1)
      stretch = 100.0 * space / normal
    }

    @slugs.push(Slug { ..@slug(words, F64(@row), size, indent, space, role), stretch })
    @row += 1
  }
}

// They leave room for a full stop and a little more, or a last line would be a justified one.
fn Press.words_to_fill(edit self, room: F64, is_first: Bool = false) -> List<Text> {
  var words: List<Text> = if is_first { [openers[@rng.below(openers.size)]] } else { [] }
  loop {
    more = words + [vocabulary[@rng.below(vocabulary.size)]]
    white = @style.part(@style.space) * F64(words.size)
    if @ink_of(more + ["."], F64(@style.size)) + white > room - 1.0 { return words }
    words = more
  }
}

fn Press.ink_of(self, words: [Text], size: F64) -> F64 {
  F64(words.sum(word => width_of(word)) * @style.breadth) * size / 100_000.0
}

fn Press.slug(
  self,
  words: [Text],
  row: F64,
  size: F64,
  indent: F64,
  space: F64,
  role: Role,
) -> Slug {
  var sorts = List<Sort>()
  var left = @style.margin(@page) + indent
  for text in words {
    width = @ink_of([text], size)
    sorts.push(Sort { text, left, width })
    left += width + space
  }

  Slug { page: @page, baseline: 100.0 + row * @style.part(@style.leading), size, sorts, role }
}

// At 300 to the inch, in points.
const pixel = 0.24

// `gap_error` is the most that its rounding can put a gap out by, in points.
pub table Writer | gap_error: F64 {
  pdftotext      | 0.015
  tesseract      | 0.24
}

pub fn tsv_of(slugs: [Slug], writer: Writer) -> Text {
  var text = "level page_num par_num block_num line_num word_num left top width height conf text\n"
  for i, slug in slugs {
    if i == 0 or slugs[i - 1].page != slug.page {
      text.add(
        "1 {slug.page} 0 0 0 0 0 0 612 792 -1 {if writer == :pdftotext { "###PAGE###" } else { "" }}\n"
      )
    }

    for j, sort in slug.sorts {
      text.add("5 {slug.page} 0 {i} 0 {j} {box_of(slug, sort, writer)} 100 {sort.text}\n")
    }
  }

  text.replace(" ", "\t")
}

// pdftotext gives the box of a word's type, and Tesseract gives that of its ink, in pixels.
fn box_of(slug: Slug, sort: Sort, writer: Writer) -> Text {
  if writer == :pdftotext {
    box = [sort.left, slug.baseline - 0.8 * slug.size, sort.width, slug.size]
    return box.map(points => points.to_fixed(2)).join(" ")
  }

  rises = sort.text.bytes.any(letter => not "acegmnopqrsuvwxyz,.".bytes.has(letter))
  falls = sort.text.bytes.any(letter => "gjpqy,".bytes.has(letter))
  [left, top, right, bottom] = [
    sort.left,
    slug.baseline - slug.size * (if rises { 0.68 } else { 0.45 }),
    sort.left + sort.width,
    slug.baseline + slug.size * (if falls { 0.22 } else { 0.0 }),
  ].map(points => (points / pixel).round()) else panic("a box has four edges")
  [left, top, right - left, bottom - top].map(pixels => pixels.to_fixed(0)).join(" ")
}
