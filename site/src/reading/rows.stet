// A file's pages, as the rows that are printed on them. proofs.stet says which pass sets each flag.
import unicode
import ./page_numbers { is_page_number }
import ../rules/book { Capital, Joint, Word }

// A row's words are in ems like a book's, but are still measured from the edge of the paper. It has
// a `number` if the file gave it one.
pub data Row {
  number: Int?,
  // This puts the rows in order, and places them on the page that's drawn. It goes by the numbers
  // in a file that numbers its lines, and otherwise by the row's highest word.
  y: Int,
  // This is for judging a little white. It's measured wherever the file gives tops, so it sees what
  // line numbers don't, and it goes by the median word, so a note's raised number doesn't move it.
  middle: Int,
  // How tall its type is, if the file gives heights.
  size: Int?,
  words: List<Word>,
  sources: List<Source>,
  capital: Capital? = none,
  is_beside_capital: Bool = false,
  is_furniture: Bool = false,
  is_in_block: Bool = false,
  // There's white above it that the file's line numbers may not show.
  has_unnumbered_white: Bool = false,
  // It's a caption inside a paragraph, or the row with which that runs on after a picture.
  is_caption: Bool = false,
  runs_on: Bool = false,
  ends_at: Joint = :space,
}

// One of the file's boxes, by its index, with where that is and how tall.
pub data Source { box: Int, left: Int, middle: Int, size: Int? }

pub data Sheet { page: Int, rows: List<Row> }

pub fn Row.left(self) -> Int { @words[0].left }

pub fn Row.right(self) -> Int { @words[@words.size - 1].right }

pub fn Row.text(self) -> Text { @words.map(word => word.text).join(" ") }

pub fn Row.gaps(self) -> List<Int> {
  List.filled_by(@words.size - 1, i => @words[i + 1].left - @words[i].right)
}

pub fn Row.is_only_a_number(self) -> Bool {
  @words.all(word => is_page_number(word.text) or not word.text.chars.any(unicode.is_letter))
}
