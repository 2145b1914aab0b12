// Decides which lines are headings, and which begin paragraphs.
import ./endings { breaks_off }
import ./lines { Frame }
import ./rows { Row }
import ./tolerances { in_line, tolerance }
import ./type_sizes { is_large }
import ../rules/book { Line, em }
import ../setting/manuscript { is_chapter_line }

// A line `opens` a paragraph or `continues` one. A heading opens one too.
pub type Role = heading | opens | continues

// The line was made from the row at `at` of its page's `rows`, and `before` has the book so far.
pub fn role_of(line: Line, before: [Line], rows: [Row], at: Int, frame: Frame) -> Role {
  row = rows[at]
  if row.is_caption or row.runs_on { return :continues }
  if looks_like_heading(line, before, rows, at, frame) {
    // A block that's set off like a heading begins a paragraph as one would, but no chapter.
    return if row.is_in_block { :opens } else { :heading }
  }

  above = before.last() else return :opens
  if starts_paragraph(line, above, rows, at, frame) { :opens } else { :continues }
}

// It's short, and says "Chapter" or is centered, lowered or in large type at the top of a page.
fn looks_like_heading(line: Line, before: [Line], rows: [Row], at: Int, frame: Frame) -> Bool {
  left = line.words[0].left
  if not is_short(line, frame) or line.is_contents_entry or rows[at].is_beside_capital {
    return false
  }

  if is_chapter_line(line.text()) { return true }

  is_centered = left > 3 * em and (left + line.right() - frame.measure).abs() < em
  stands_out = is_centered or is_displayed(rows, at, frame)
  if at == 0 { return stands_out or line.top > 2 * frame.text.leading }
  stands_out and before[before.size - 1].is_heading
}

// It's in large type, and ordinary text doesn't go on right under it.
fn is_displayed(rows: [Row], at: Int, frame: Frame) -> Bool {
  below = rows.get(at + 1) else return false
  is_large(rows[at].size, frame.text.size)
    and (is_large(below.size, frame.text.size) or frame.text.are_apart(rows[at], below))
}

fn starts_paragraph(line: Line, above: Line, rows: [Row], at: Int, frame: Frame) -> Bool {
  if above.is_contents_entry or line.is_contents_entry or is_short(above, frame) { return true }
  if rows[at].is_beside_capital { return starts_beside_capital(rows[..at + 1], above, frame) }
  if at > 0 and frame.text.are_apart(rows[at - 1], rows[at]) { return true }

  is_next = line.place.page <= above.place.page + 1
  carries_on = is_next and (breaks_off(above.words) or share_inset(above, line, frame))
  line.words[0].left > tolerance and not carries_on
}

// Whether the last of these rows begins a paragraph. Its indent is from the capital's own row.
fn starts_beside_capital(rows: [Row], above: Line, frame: Frame) -> Bool {
  row = rows[rows.size - 1]
  if row.capital is not none { return true }
  above.right() < frame.measure
    and not breaks_off(above.words)
    and rows.last_where(other => other.capital is not none) is some(first)
    and row.left() > first.left() + tolerance
}

// They're indented alike, as in a quotation or a list, and not as first lines are.
fn share_inset(above: Line, line: Line, frame: Frame) -> Bool {
  left = line.words[0].left
  (left - above.words[0].left).abs() <= in_line
    and frame.indent is some(indent)
    and (left - indent).abs() > in_line
}

fn is_short(line: Line, frame: Frame) -> Bool { line.right() < frame.measure - tolerance }
