// How far apart the text's lines are, and so where there's white between two rows.
import ./endings { ends_sentence }
import ./percentiles { percentile }
import ./rows { Row, Sheet }
import ./type_sizes { is_large, is_small }

// This is assumed where a file doesn't show the distance between its lines.
pub const usual_leading = 1300

pub fn leading_of(sheets: [Sheet], text_size: Int?, depth: fn(Row) -> Int) -> Int {
  var steps = List<Int>()
  for sheet in sheets {
    for i in 1..sheet.rows.size {
      (above, row) = (sheet.rows[i - 1], sheet.rows[i])
      if show_leading(above, row, text_size) { steps.push(depth(row) - depth(above)) }
    }
  }

  usual_step(steps)
}

// Small type has no say, since it's set closer. Nor has a step that may have white in it, as one
// after a heading or a sentence, or before a folio.
pub fn show_leading(above: Row, row: Row, text_size: Int?) -> Bool {
  may_be_white =
    is_large(above.size, text_size) or ends_sentence(above.words) or row.is_only_a_number()
  not may_be_white and not is_small(row.size, text_size)
}

pub fn usual_step(steps: [Int]) -> Int { percentile(steps, 40) else usual_leading }

// Whether there's a blank line's worth of white between two rows, or nearly.
pub fn are_apart(above: Row, below: Row, leading: Int) -> Bool {
  (below.y - above.y) * 10 > leading * 14
}
