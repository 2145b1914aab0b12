// Makes a book from a file of word positions. Such a file doesn't say where the margins, paragraphs
// and headings are, so they're worked out as a reader would, from the shape of the lines.
//
// That takes many passes, which talk through the flags on a `Row`. This file runs them from top to
// bottom, and says why each comes where it does.
import ./blocks { flag_blocks }
import ./compounds { compounds_in }
import ./draft { Draft }
import ./footnotes { remove_footnotes }
import ./furniture { flag_furniture, remove_furniture }
import ./joints { flag_joints }
import ./lines { Frame, book_of }
import ./margin_numbers { find_margin_numbers }
import ./measure { align_with_margins }
import ./normal_space { normal_space_of, paragraph_indent_of }
import ./percentiles { percentile }
import ./pictures { flag_pictures }
import ./rows { Sheet }
import ./running_heads { take_running_heads }
import ./stray_marks { without_stray_marks }
import ./text_type { TextType, text_type_of }
import ./word_table { WordTable, read_table }
import ../rules/book { Book }

// The book, and what she's told about how it was read.
pub data Proofs {
  book: Book,
  furniture_count: Int,
  footnote_count: Int,
  margin_number_count: Int,
  stray_mark_count: Int,
  renumbered_count: Int,
  is_space_guessed: Bool,
}

// The rows of the text alone, and how many others there were.
pub data Body { sheets: List<Sheet>, text: TextType, furniture_count: Int, footnote_count: Int }

pub fn read_proofs(text: Str) -> Proofs {
  WordTable { boxes, renumbered_count } = take read_table(text)
  word_count = boxes.size

  // Stray marks go first, since no row can be trusted while a stamp may join two or a speck make
  // one. Gathering the rows sets `capital` and `is_beside_capital`, which most passes read.
  var draft = without_stray_marks(boxes)
  stray_mark_count = word_count - draft.boxes.size

  // A compound counts even in a running head or a footnote, so this is before those go.
  compounds = compounds_in(draft.sheets)

  (head_count, margin_number_count) = remove_heads_and_numbers(edit draft)
  body = body_of(take draft.sheets)
  (furniture_count, footnote_count) = (head_count + body.furniture_count, body.footnote_count)
  (book, is_space_guessed) = read_body(body, compounds)
  Proofs {
    book,
    furniture_count,
    footnote_count,
    margin_number_count,
    stray_mark_count,
    renumbered_count,
    is_space_guessed,
  }
}

// Returns how many there were of each. Removing them changes the em, so it's done before anything
// is measured for the book.
pub fn remove_heads_and_numbers(edit draft: Draft) -> (Int, Int) {
  // A head may have its folio in the margin, so it's taken before numbers are looked for there.
  heads = take_running_heads(edit draft.sheets)
  numbers = find_margin_numbers(draft.sheets)
  draft.remove(heads.flat_map(row => row.sources) + numbers.flatten())
  (heads.size, numbers.size)
}

// Leaves just the text. `find_margin_numbers` does this to a copy too, to see where the margins
// are.
pub fn body_of(take sheets: List<Sheet>) -> Body {
  text = text_type_of(sheets, row => row.y)

  // Furniture is flagged before footnotes are looked for above it, and is only removed afterward.
  // A note of one line, or the line above a note, can stand alone as a folio does, so finding the
  // notes corrects `is_furniture`.
  flag_furniture(edit sheets, text)
  footnote_count = remove_footnotes(edit sheets, text)
  furniture_count = remove_furniture(edit sheets)
  Body { sheets, text, furniture_count, footnote_count }
}

// Returns the book, and whether its normal space is a guess. A page's last row is now followed by
// the next one's first, so these passes can see across a page turn.
pub fn read_body(take body: Body, compounds: Set<Text>) -> (Book, Bool) {
  text = body.text
  var sheets = take body.sheets

  // The margins have waited for the furniture to go, since a folio or a slug may be outside them.
  // All that follows needs the words to be measured from them.
  measure = align_with_margins(edit sheets)

  // This sets `is_caption`, `runs_on` and `has_unnumbered_white`.
  flag_pictures(edit sheets, measure, text)

  // This sets `ends_at`. It reads `is_caption`, since a broken word goes on after a caption.
  flag_joints(edit sheets, compounds)

  // This sets `is_in_block`, which only keeps a row from being a heading.
  flag_blocks(edit sheets, text)

  // The lines are made last, since their paragraphs and headings go by all of those flags.
  space = normal_space_of(sheets, measure, text.size)
  top = percentile(sheets.map(sheet => sheet.rows[0].y), 25) else 0
  indent = paragraph_indent_of(sheets, measure, text.size)
  frame = Frame { text, measure, space: space.width, top, indent }
  (book_of(sheets, frame), space.is_guess)
}
