// Gathers loose words into the rows that they're printed in, and leaves out what isn't the text.
import ./word_table { WordBox }
import ../rules/book { Word }
import ../setting/metrics { width_of }

// A row's words are in ems like a book's, but are still measured from the edge of the paper. It has
// a `number` if the file gave it one.
pub data Row { number: Int?, y: Int, words: List<Word> }
pub data Sheet { page: Int, rows: List<Row> }

// This is assumed where a file doesn't show the distance between its lines.
const usual_leading = 1300

pub fn Row.left(self) -> Int { @words[0].left }

pub fn Row.right(self) -> Int { @words[@words.size - 1].right }

// The value that this percentage of the others are below. It rounds up, so few values give a high
// one.
pub fn percentile(values: [Int], percent: Int) -> Int? {
  values.sorted().get(values.size * percent / 100)
}

pub fn sheets_of(boxes: [WordBox]) -> List<Sheet> {
  // The type's size is estimated from how wide these words would be in Times.
  scale = F64(boxes.sum(box => width_of(box.text))) / boxes.sum(box => box.width)
  var pages = Map<Int, List<WordBox>>()
  for box in boxes { pages.get_or_insert(box.page, []).push(box) }
  pages
    .map((page, on_page) => Sheet { page, rows: rows_of(on_page, scale) })
    .sorted_by(sheet => sheet.page)
}

fn scaled(length: F64, scale: F64) -> Int {
  (length * scale).round().to_int_clamped(-1 << 30, 1 << 30)
}

fn rows_of(boxes: [WordBox], scale: F64) -> List<Row> {
  var rows = List<Row>(), last_y = 0
  for single in boxes.map(box => row_of(box, scale)).sorted_by(row => row.y) {
    // The middles of a row's words differ a little, as "the" stands higher than "you".
    if rows.is_empty() or single.y - last_y > usual_leading / 3 {
      rows.push(single)
    } else {
      rows[rows.size - 1].words.extend(single.words)
    }

    last_y = single.y
  }

  for edit row in rows { row.words.sort_by(word => word.left) }
  rows
}

fn row_of(box: WordBox, scale: F64) -> Row {
  word = Word {
    text: box.text,
    left: scaled(box.left, scale),
    right: scaled(box.left + box.width, scale),
  }

  match box.depth {
    :line(number) => Row { number, y: number * usual_leading, words: [word] }
    :box(top, height) => Row { number: none, y: scaled(top + height / 2.0, scale), words: [word] }
  }
}

pub fn leading_of(sheets: [Sheet]) -> Int {
  steps = sheets.flat_map(
    sheet => List.filled_by(sheet.rows.size - 1, i => sheet.rows[i + 1].y - sheet.rows[i].y)
  )
  percentile(steps, 40) else usual_leading
}

// Whether there's a blank line's worth of white between two rows, or nearly.
pub fn are_apart(above: Row, below: Row, leading: Int) -> Bool {
  (below.y - above.y) * 10 > leading * 14
}

// Removes running heads, folios and printer's slugs, and returns how many there were. Those stand
// alone, above or below where the pages have their text. If a file numbers its lines, all count.
pub fn remove_furniture(edit sheets: List<Sheet>, leading: Int) -> Int {
  if sheets.size < 2 or sheets[0].rows[0].number is not none { return 0 }
  bodies = sheets.map(sheet => ys_in_company(sheet.rows, leading))
  top = (percentile(bodies.filter_map(ys => ys.first()), 10) else return 0) - leading / 2
  bottom = (percentile(bodies.filter_map(ys => ys.last()), 90) else return 0) + leading / 2

  before = sheets.sum(sheet => sheet.rows.size)
  for i, edit sheet in sheets {
    sheet.rows.retain(row => top <= row.y <= bottom or bodies[i].has(row.y))
  }

  sheets.retain(sheet => not sheet.rows.is_empty())
  before - sheets.sum(sheet => sheet.rows.size)
}

// The depths of the rows that have another close above or below them.
fn ys_in_company(rows: [Row], leading: Int) -> List<Int> {
  var ys = List<Int>()
  for i, row in rows {
    has_one_above = i > 0 and not are_apart(rows[i - 1], row, leading)
    has_one_below = i + 1 < rows.size and not are_apart(row, rows[i + 1], leading)
    if has_one_above or has_one_below { ys.push(row.y) }
  }

  ys
}
