// Makes a book from a file of word positions. Such a file doesn't say where the margins, paragraphs
// and headings are, so they're worked out as a reader would, from the shape of the lines.
import ./blocks { mark_blocks }
import ./compounds { compounds_in }
import ./footnotes { remove_footnotes }
import ./furniture { mark_furniture, remove_furniture }
import ./ink { with_heights_of_type }
import ./joints { mark_joints }
import ./lines { Frame, book_of }
import ./margin_numbers { find_margin_numbers }
import ./measure { align_with_margins }
import ./normal_space { normal_space_of, paragraph_indent_of }
import ./pictures { mark_pictures }
import ./rows { Sheet, Source, leading_of, percentile, sheets_of, text_size_of }
import ./running_heads { take_running_heads }
import ./stray_marks { find_stray_marks }
import ./touching { join_touching_words }
import ./word_table { Unreadable, WordBox, WordTable, read_table }
import ../rules/book { Book, Format }

pub data Proofs {
  book: Book,
  furniture_count: Int,
  footnote_count: Int,
  margin_number_count: Int = 0,
  stray_mark_count: Int = 0,
  renumbered_count: Int = 0,
  is_space_guessed: Bool,
}

// No book's page has more lines than this, nor its line more words. A file that does has lost its
// page or line numbers, and would take minutes to draw.
const most_in_a_row = 400

pub fn read_proofs(text: Str) -> Proofs {
  WordTable { boxes: words, renumbered_count } = take read_table(text)
  word_count = words.size
  (boxes, sheets) = without_stray_marks(words)
  stray_mark_count = word_count - boxes.size
  Proofs { ..read_sheets(boxes, sheets), stray_mark_count, renumbered_count }
}

pub fn read_sheets(take boxes: List<WordBox>, take sheets: List<Sheet>) -> Proofs {
  compounds = compounds_in(sheets)
  heads = take_running_heads(edit sheets)
  numbers = find_margin_numbers(sheets)

  // Every word has a say in the size of the em, so the rest are read as if they were the whole
  // file.
  left_out = heads.flat_map(row => row.sources) + numbers.flatten()
  if not left_out.is_empty() {
    remove_boxes(edit boxes, left_out)
    sheets = checked_sheets(boxes)
  }

  var proofs = proofs_of(sheets, compounds)
  proofs.furniture_count += heads.size
  proofs.margin_number_count = numbers.size
  proofs
}

// A mark has a say in the em and in what the heights mean, so those are worked out again without
// it.
fn without_stray_marks(take words: List<WordBox>) -> (List<WordBox>, List<Sheet>) {
  loop {
    boxes = with_heights_of_type(words)
    sheets = checked_sheets(boxes)
    marks = find_stray_marks(sheets, boxes)
    if marks.is_empty() { return (boxes, sheets) }
    remove_boxes(edit words, marks)
  }
}

pub fn checked_sheets(boxes: [WordBox]) -> List<Sheet> {
  var sheets = sheets_of(boxes)
  for sheet in sheets { check_size(sheet) }
  join_touching_words(edit sheets)
  sheets
}

fn remove_boxes(edit boxes: List<WordBox>, sources: [Source]) {
  unwanted = Set.of(sources.map(source => source.box))
  for at, box in replace(edit boxes, []) {
    if not unwanted.has(at) { boxes.push(box) }
  }
}

pub fn proofs_of(take sheets: List<Sheet>, compounds: Set<Text>) -> Proofs {
  text_size = text_size_of(sheets)
  leading = leading_of(sheets, text_size, row => row.y)
  mark_furniture(edit sheets, leading, text_size)
  footnote_count = remove_footnotes(edit sheets, text_size)
  furniture_count = remove_furniture(edit sheets)
  measure = align_with_margins(edit sheets)
  mark_pictures(edit sheets, measure, text_size)
  mark_blocks(edit sheets, leading, text_size)
  mark_joints(edit sheets, compounds)

  space = normal_space_of(sheets, measure, text_size)
  format = Format { measure, space: space.width, leading: max(leading, 1) }
  top = percentile(sheets.map(sheet => sheet.rows[0].y), 25) else 0
  frame = Frame { format, top, text_size, indent: paragraph_indent_of(sheets, measure, text_size) }
  book = book_of(sheets, frame)
  Proofs { book, furniture_count, footnote_count, is_space_guessed: space.is_guess }
}

fn check_size(sheet: Sheet) {
  if sheet.rows.size > most_in_a_row or sheet.rows.any(row => row.words.size > most_in_a_row) {
    fail Unreadable {
      reason: "Page {sheet.page} has over {most_in_a_row} lines, or words in a line. Check the file's page and line numbers.",
    }
  }
}
