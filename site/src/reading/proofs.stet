// Makes a book from a file of word positions. Such a file doesn't say where the margins, paragraphs
// and headings are, so they're worked out as a reader would, from the shape of the lines.
import ./blocks { mark_blocks }
import ./compounds { compounds_in }
import ./contents { is_contents_entry }
import ./footnotes { remove_footnotes }
import ./furniture { mark_furniture, remove_furniture }
import ./ink { with_heights_of_type }
import ./joints { mark_joints }
import ./margin_numbers { find_margin_numbers }
import ./measure { align_with_margins }
import ./normal_space { normal_space_of, paragraph_indent_of }
import ./pictures { mark_pictures }
import ./rows {
  Row, Sheet, Source, are_apart, breaks_off, in_line, leading_of, percentile, sheets_of,
  text_size_of, tolerance,
}
import ./running_heads { take_running_heads }
import ./stray_marks { find_stray_marks }
import ./touching { join_touching_words }
import ./word_table { Unreadable, WordBox, WordTable, read_table }
import ../rules/book { Book, Format, Line, Place, em }
import ../setting/manuscript { is_chapter_line }

pub data Proofs {
  book: Book,
  furniture_count: Int,
  footnote_count: Int,
  margin_number_count: Int = 0,
  stray_mark_count: Int = 0,
  renumbered_count: Int = 0,
  is_space_guessed: Bool,
}

// No book's page has more lines than this, nor its line more words. A file that does has lost its
// page or line numbers, and would take minutes to draw.
const most_in_a_row = 400

// `top` is how far down the paper a full page's text begins, and `indent` is a paragraph's.
data Frame { format: Format, top: Int, text_size: Int?, indent: Int? }

pub fn read_proofs(text: Str) -> Proofs {
  WordTable { boxes: words, renumbered_count } = take read_table(text)
  word_count = words.size
  (boxes, sheets) = without_stray_marks(words)
  stray_mark_count = word_count - boxes.size
  Proofs { ..read_sheets(boxes, sheets), stray_mark_count, renumbered_count }
}

pub fn read_sheets(take boxes: List<WordBox>, take sheets: List<Sheet>) -> Proofs {
  compounds = compounds_in(sheets)
  heads = take_running_heads(edit sheets)
  numbers = find_margin_numbers(sheets)

  // Every word has a say in the size of the em, so the rest are read as if they were the whole
  // file.
  left_out = heads.flat_map(row => row.sources) + numbers.flatten()
  if not left_out.is_empty() {
    remove_boxes(edit boxes, left_out)
    sheets = checked_sheets(boxes)
  }

  var proofs = proofs_of(sheets, compounds)
  proofs.furniture_count += heads.size
  proofs.margin_number_count = numbers.size
  proofs
}

// A mark has a say in the em and in what the heights mean, so those are worked out again without
// it.
fn without_stray_marks(take words: List<WordBox>) -> (List<WordBox>, List<Sheet>) {
  loop {
    boxes = with_heights_of_type(words)
    sheets = checked_sheets(boxes)
    marks = find_stray_marks(sheets, boxes)
    if marks.is_empty() { return (boxes, sheets) }
    remove_boxes(edit words, marks)
  }
}

pub fn checked_sheets(boxes: [WordBox]) -> List<Sheet> {
  var sheets = sheets_of(boxes)
  for sheet in sheets { check_size(sheet) }
  join_touching_words(edit sheets)
  sheets
}

fn remove_boxes(edit boxes: List<WordBox>, sources: [Source]) {
  unwanted = Set.of(sources.map(source => source.box))
  for at, box in replace(edit boxes, []) {
    if not unwanted.has(at) { boxes.push(box) }
  }
}

pub fn proofs_of(take sheets: List<Sheet>, compounds: Set<Text>) -> Proofs {
  text_size = text_size_of(sheets)
  leading = leading_of(sheets, text_size, row => row.y)
  mark_furniture(edit sheets, leading, text_size)
  footnote_count = remove_footnotes(edit sheets, text_size)
  furniture_count = remove_furniture(edit sheets)
  measure = align_with_margins(edit sheets)
  mark_pictures(edit sheets, measure, text_size)
  mark_blocks(edit sheets, leading, text_size)
  mark_joints(edit sheets, compounds)

  space = normal_space_of(sheets, measure, text_size)
  format = Format { measure, space: space.width, leading: max(leading, 1) }
  top = percentile(sheets.map(sheet => sheet.rows[0].y), 25) else 0
  frame = Frame { format, top, text_size, indent: paragraph_indent_of(sheets, measure, text_size) }
  var book = Book(format)
  for sheet in sheets { add_sheet(edit book, sheet, frame) }
  Proofs { book, furniture_count, footnote_count, is_space_guessed: space.is_guess }
}

fn check_size(sheet: Sheet) {
  if sheet.rows.size > most_in_a_row or sheet.rows.any(row => row.words.size > most_in_a_row) {
    fail Unreadable {
      reason: "Page {sheet.page} has over {most_in_a_row} lines, or words in a line. Check the file's page and line numbers.",
    }
  }
}

fn add_sheet(edit book: Book, sheet: Sheet, frame: Frame) {
  leading = frame.format.leading
  var top = if sheet.rows[0].number is none {
    (sheet.rows[0].y - frame.top).clamp(0, 12 * leading)
  } else {
    0
  }

  for i, row in sheet.rows {
    if i > 0 { top += min(row.y - sheet.rows[i - 1].y, 4 * leading) }
    place = Place { page: sheet.page, line: row.number else (i + 1) }
    var line = Line { place, paragraph: 0, words: row.words, top, capital: row.capital }
    follows_white = i > 0 and are_apart(sheet.rows[i - 1], row, leading)
    is_mid_paragraph = row.is_caption or row.runs_on
    line.is_below_white = follows_white or row.has_unnumbered_white
    line.is_caption = row.is_caption
    line.is_contents_entry = not row.is_caption and is_contents_entry(row)
    line.is_heading = not row.is_beside_capital
      and not is_mid_paragraph
      and is_heading(book, line, is_first: i == 0, is_displayed: is_displayed(sheet.rows, i, frame))
    line.ends_at = row.ends_at
    if book.lines.last() is some(above) {
      is_new = if is_mid_paragraph {
        false
      } else if above.is_contents_entry or line.is_contents_entry {
        true
      } else if row.is_beside_capital {
        starts_beside_capital(sheet.rows[..i + 1], above, frame.format)
      } else {
        follows_white or starts_paragraph(above, line, frame)
      }

      line.paragraph = above.paragraph + (if is_new { 1 } else { 0 })
    }

    // A block that's set off like a heading begins a paragraph as one would, but no chapter.
    if row.is_in_block { line.is_heading = false }
    book.add(line)
  }
}

fn starts_paragraph(above: Line, line: Line, frame: Frame) -> Bool {
  if line.is_heading or is_short(above, frame.format) { return true }
  is_next = line.place.page <= above.place.page + 1
  carries_on = is_next and (breaks_off(above.words) or share_inset(above, line, frame))
  line.words[0].left > tolerance and not carries_on
}

// Whether the last of these rows begins a paragraph. Its indent is from the capital's own row.
fn starts_beside_capital(rows: [Row], above: Line, format: Format) -> Bool {
  row = rows[rows.size - 1]
  if row.capital is not none or is_short(above, format) { return true }
  above.right() < format.measure
    and not breaks_off(above.words)
    and rows.last_where(other => other.capital is not none) is some(first)
    and row.left() > first.left() + tolerance
}

// They're indented alike, as in a quotation or a list, and not as first lines are.
fn share_inset(above: Line, line: Line, frame: Frame) -> Bool {
  left = line.words[0].left
  (left - above.words[0].left).abs() <= in_line
    and frame.indent is some(indent)
    and (left - indent).abs() > in_line
}

fn is_short(line: Line, format: Format) -> Bool { line.right() < format.measure - tolerance }

// It's in large type, and ordinary text doesn't go on right under it.
fn is_displayed(rows: [Row], at: Int, frame: Frame) -> Bool {
  below = rows.get(at + 1) else return false
  rows[at].is_large(frame.text_size)
    and (below.is_large(frame.text_size) or are_apart(rows[at], below, frame.format.leading))
}

// A heading says "Chapter", or is centered, lowered or in large type at the top of a page.
fn is_heading(book: Book, line: Line, is_first: Bool = false, is_displayed: Bool = false) -> Bool {
  (left, format) = (line.words[0].left, book.format)
  if not is_short(line, format) or line.is_contents_entry { return false }
  if is_chapter_line(line.text()) { return true }

  is_centered = left > 3 * em and (left + line.right() - format.measure).abs() < em
  if is_first {
    return is_centered or is_displayed or line.top > 2 * format.leading
  }

  (is_centered or is_displayed) and book.lines[book.lines.size - 1].is_heading
}
