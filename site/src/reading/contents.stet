// Finds the entries on a contents page.
import ./page_numbers { is_page_number }
import ./rows { Row }
import ./tolerances { rounding }
import ../rules/book { em }

// It ends in a page number, and the gap before that is over two ems and over twice each other gap.
pub fn is_contents_entry(row: Row) -> Bool {
  if not is_page_number(row.words[row.words.size - 1].text) { return false }
  var gaps = row.gaps()
  last = gaps.pop() else return false
  last > 2 * em and gaps.all(gap => last > 2 * gap + rounding)
}
