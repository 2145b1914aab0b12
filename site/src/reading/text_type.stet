// The size and the leading of a book's text, and so where there's white between two rows.
import ./endings { ends_sentence }
import ./percentiles { percentile }
import ./rows { Row, Sheet }
import ./type_sizes { is_large, is_small, text_size_of }

pub data TextType { size: Int?, leading: Int }

// This is assumed where a file doesn't show the distance between its lines.
pub const usual_leading = 1300

// `depth` gives a row's `y` or its `middle`. Steps have to be judged by a leading of the same kind.
pub fn text_type_of(sheets: [Sheet], depth: fn(Row) -> Int) -> TextType {
  size = text_size_of(sheets)
  TextType { size, leading: leading_of(sheets, every_row_of(sheets), size, depth) }
}

// The same type, with its leading measured again between these rows' middles.
pub fn TextType.by_middles(self, sheets: [Sheet]) -> TextType {
  TextType { ..self, leading: leading_of(sheets, every_row_of(sheets), @size, row => row.middle) }
}

fn every_row_of(sheets: [Sheet]) -> List<List<Int>> {
  sheets.map(sheet => List.filled_by(sheet.rows.size, at => at))
}

// For each sheet, `lines` has the indexes of the rows to go by, in order down the page.
pub fn leading_of(
  sheets: [Sheet],
  lines: [List<Int>],
  text_size: Int?,
  depth: fn(Row) -> Int,
) -> Int {
  var steps = List<Int>()
  for page, sheet in sheets {
    for i in 1..lines[page].size {
      (above, row) = (sheet.rows[lines[page][i - 1]], sheet.rows[lines[page][i]])
      if show_leading(above, row, text_size) { steps.push(depth(row) - depth(above)) }
    }
  }

  percentile(steps, 40) else usual_leading
}

// Small type has no say, since it's set closer. Nor has a step that may have white in it, as one
// after a heading or a sentence, or before a folio.
fn show_leading(above: Row, row: Row, text_size: Int?) -> Bool {
  may_be_white =
    is_large(above.size, text_size) or ends_sentence(above.words) or row.is_only_a_number()
  not may_be_white and not is_small(row.size, text_size)
}

// A step from one row to the next is over a fifth more than the leading, so they aren't at their
// usual spacing. That's enough to set off a footnote or a caption.
pub fn TextType.has_some_white(self, step: Int) -> Bool { 10 * step > 12 * @leading }

// It's over two fifths more, which is taken for a blank line. That's enough to end a paragraph.
pub fn TextType.has_blank_line(self, step: Int) -> Bool { 10 * step > 14 * @leading }

pub fn TextType.are_apart(self, above: Row, below: Row) -> Bool {
  @has_blank_line(below.y - above.y)
}
