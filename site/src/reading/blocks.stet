// Finds the lines that are set as a block, as a quotation's are. One that's indented on both sides
// looks centered, and would pass for a heading.
import ./endings { ends_sentence }
import ./rows { Row, Sheet }
import ./text_type { TextType }
import ./tolerances { in_line }
import ./type_sizes { is_large, is_small }
import ../setting/manuscript { is_chapter_line }

// The rows have to be measured from their margins, since a block may run on over a page turn.
pub fn flag_blocks(edit sheets: List<Sheet>, text: TextType) {
  for edit sheet in sheets {
    for i in 1..sheet.rows.size {
      (above, row) = (sheet.rows[i - 1], sheet.rows[i])
      if not text.are_apart(above, row) and make_block(above, row, text.size) {
        (sheet.rows[i - 1].is_in_block, sheet.rows[i].is_in_block) = (true, true)
      }
    }
  }

  // A chapter's last line may happen to be as long as the next one's title.
  for at in 1..sheets.size {
    (before, sheet) = (sheets[at - 1], sheets[at])
    last = before.rows[before.rows.size - 1]
    runs_on = sheet.page == before.page + 1 and not ends_sentence(last.words)
    if runs_on and make_block(last, sheet.rows[0], text.size) {
      sheets[at].rows[0].is_in_block = true
    }
  }
}

fn make_block(above: Row, below: Row, text_size: Int?) -> Bool {
  (above.left() - below.left()).abs() <= in_line
    and (above.right() - below.right()).abs() <= in_line
    and is_plain(above, text_size)
    and is_plain(below, text_size)
}

fn is_plain(row: Row, text_size: Int?) -> Bool {
  not is_large(row.size, text_size)
    and not is_small(row.size, text_size)
    and not is_chapter_line(row.text())
}
