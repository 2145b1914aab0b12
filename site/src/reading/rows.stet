// Gathers loose words into the rows that they're printed in, and leaves out what isn't the text.
import unicode
import ./capitals { gather_around_capitals }
import ./page_numbers { is_page_number }
import ./word_table { WordBox }
import ../rules/book { Capital, Joint, Word }
import ../rules/line_ends { has_final_hyphen }
import ../setting/metrics { width_of }

// A row's words are in ems like a book's, but are still measured from the edge of the paper. It has
// a `number` if the file gave it one.
pub data Row {
  number: Int?,
  // In a file that numbers its lines, `y` goes by the numbers. `middle` is measured if it can be.
  y: Int,
  middle: Int,
  // How tall its type is, if the file gives heights.
  size: Int?,
  words: List<Word>,
  sources: List<Source>,
  capital: Capital? = none,
  is_beside_capital: Bool = false,
  is_furniture: Bool = false,
  is_in_block: Bool = false,
  // There's white above it that the file's line numbers may not show.
  has_unnumbered_white: Bool = false,
  // It's a caption inside a paragraph, or the row with which that runs on after a picture.
  is_caption: Bool = false,
  runs_on: Bool = false,
  ends_at: Joint = :space,
}

// One of the file's boxes, by its index, with where that is and how tall.
pub data Source { box: Int, left: Int, middle: Int, size: Int? }

pub data Sheet { page: Int, rows: List<Row> }

// This is assumed where a file doesn't show the distance between its lines.
const usual_leading = 1300

// The middles of a row's words differ by up to this, as a note's number stands higher than the
// rest.
pub const row_reach = usual_leading / 3

// A quarter of this is more words than a heading has, and no more than two lines of text have.
const opening_words = 60

// A line this close to a margin counts as reaching it. That allows for hanging punctuation and for
// a scanner's wobble, and is less than any indent.
pub const tolerance = 700

// Edges that were set in line with each other are measured as no further apart than this.
pub const in_line = 200

// Rounding, in the file and here, can put this much between two sizes that should be equal.
pub const rounding = 3

pub fn Row.left(self) -> Int { @words[0].left }

pub fn Row.right(self) -> Int { @words[@words.size - 1].right }

pub fn Row.text(self) -> Text { @words.map(word => word.text).join(" ") }

pub fn Row.gaps(self) -> List<Int> {
  List.filled_by(@words.size - 1, i => @words[i + 1].left - @words[i].right)
}

// The value that this percentage of the others are below. It rounds up, so few values give a high
// one.
pub fn percentile(values: [Int], percent: Int) -> Int? {
  values.sorted().get(values.size * percent / 100)
}

pub fn sheets_of(boxes: [WordBox]) -> List<Sheet> {
  // The type's size is estimated from how wide these words would be in Times.
  scale = F64(boxes.sum(box => width_of(box.text))) / boxes.sum(box => box.width)
  var pages = Map<Int, List<Int>>()
  for at, box in boxes { pages.get_or_insert(box.page, []).push(at) }
  pages
    .map((page, on_page) => Sheet { page, rows: rows_of(boxes, on_page, scale) })
    .sorted_by(sheet => sheet.page)
}

fn scaled(length: F64, scale: F64) -> Int {
  (length * scale).round().to_int_clamped(-1 << 30, 1 << 30)
}

fn rows_of(boxes: [WordBox], on_page: [Int], scale: F64) -> List<Row> {
  gather_around_capitals(on_page.map(at => row_of(boxes[at], at, scale)).sorted_by(row => row.y))
}

// Joins rows of one word, which are in order down the page, into the rows that are printed.
pub fn gather(singles: [Row]) -> List<Row> {
  var rows = List<Row>(), start = 0
  for end in 1..=singles.size {
    if end == singles.size or singles[end].y - singles[end - 1].y > row_reach {
      rows.push(joined(singles[start..end]))
      start = end
    }
  }

  rows
}

fn joined(singles: [Row]) -> Row {
  Row {
    ..singles[0],
    middle: singles[singles.size / 2].middle,
    size: percentile(singles.filter_map(single => single.size), 50),
    words: singles.map(single => single.words[0]).sorted_by(word => word.left),
    sources: singles.map(single => single.sources[0]),
  }
}

fn row_of(box: WordBox, at: Int, scale: F64) -> Row {
  word = Word {
    text: box.text,
    left: scaled(box.left, scale),
    right: scaled(box.left + box.width, scale),
  }

  (number, y, middle, size): (Int?, Int, Int, Int?) = match box.depth {
    :line(number, top, height) => {
      (y, size) = (number * usual_leading, size_of(height else 0.0, scale))
      middle = (top.map(it => scaled(it, scale)) else y) + (size else 0) / 2
      (number, y, middle, size)
    }
    :box(top, height) => {
      y = scaled(top + height / 2.0, scale)
      (none, y, y, size_of(height, scale))
    }
  }

  source = Source { box: at, left: word.left, middle, size }
  Row { number, y, middle, size, words: [word], sources: [source] }
}

// A height of nothing says no more than a missing one.
fn size_of(height: F64, scale: F64) -> Int? {
  size = scaled(height, scale)
  if size > rounding { size } else { none }
}

// The text's size, if the file gives heights. A learned book may have far more words in its notes
// than in its text, so this goes by the words at the top of each page, and by the larger of those.
pub fn text_size_of(sheets: [Sheet]) -> Int? {
  percentile(sheets.flat_map(sheet => word_sizes(sheet).first_items(opening_words).list()), 75)
}

fn word_sizes(sheet: Sheet) -> List<Int> {
  var sizes = List<Int>()
  for row in sheet.rows { sizes.grow_by(row.words.size, row.size else continue) }
  sizes
}

// Whether one size is no more than nine tenths of another.
pub fn is_small(size: Int?, beside: Int?) -> Bool {
  size is some(small) and beside is some(large) and 10 * (small - rounding) <= 9 * large
}

pub fn Row.is_large(self, text_size: Int?) -> Bool { is_small(text_size, @size) }

pub fn leading_of(sheets: [Sheet], text_size: Int?, depth: fn(Row) -> Int) -> Int {
  var steps = List<Int>()
  for sheet in sheets {
    for i in 1..sheet.rows.size {
      (above, row) = (sheet.rows[i - 1], sheet.rows[i])
      if show_leading(above, row, text_size) { steps.push(depth(row) - depth(above)) }
    }
  }

  usual_step(steps)
}

// Small type has no say, since it's set closer. Nor has a step that may have white in it, as one
// after a heading or a sentence, or before a folio.
pub fn show_leading(above: Row, row: Row, text_size: Int?) -> Bool {
  may_be_white = above.is_large(text_size) or above.ends_sentence() or row.is_only_a_number()
  not may_be_white and not is_small(row.size, text_size)
}

pub fn usual_step(steps: [Int]) -> Int { percentile(steps, 40) else usual_leading }

// Whether there's a blank line's worth of white between two rows, or nearly.
pub fn are_apart(above: Row, below: Row, leading: Int) -> Bool {
  (below.y - above.y) * 10 > leading * 14
}

// It ends in a full stop or the like, which may be inside quotation marks or brackets.
pub fn Row.ends_sentence(self) -> Bool {
  last = @words[@words.size - 1].text.char_list().last_where(it => not "\"'’”»)]".chars.has(it))
  last is some('.' | '?' | '!' | '…')
}

// No paragraph ends as these words do.
pub fn breaks_off(words: [Word]) -> Bool {
  word = words[words.size - 1].text
  last = word.char_list().last() else panic("no word is empty")
  unicode.is_letter(last) or last is ',' | ';' or has_final_hyphen(word)
}

pub fn Row.is_only_a_number(self) -> Bool {
  @words.all(word => is_page_number(word.text) or not word.text.char_list().any(unicode.is_letter))
}
