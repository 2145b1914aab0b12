// How far a line's spaces are stretched.
import ./book { Book, Line }

// The white between two words.
pub data Gap { left: Int, right: Int }

pub fn Gap.width(self) -> Int { @right - @left }

pub fn gaps_of(line: Line) -> List<Gap> {
  claim result.size == max(line.words.size - 1, 0)
  claim every i, gap in result {
    gap.left == line.words[i].right and gap.right == line.words[i + 1].left
  }

  List.filled_by(max(line.words.size - 1, 0), i => Gap {
    left: line.words[i].right,
    right: line.words[i + 1].left,
  })
}

// A width as a percentage of the normal word space, to the nearest whole number.
pub fn percent_of_space(book: Book, width: Int, count: Int = 1) -> Int {
  require count > 0

  normal = book.format.space * count
  (width * 200 + normal).floor_div(normal * 2)
}

// Such a line isn't justified, so its spaces say nothing about how well the paragraph was set.
pub fn is_short_last_line(book: Book, at: Int) -> Bool {
  book.ends_paragraph(at) and book.lines[at].right() < book.format.measure
}

// A line's average space, as a percentage of the normal one. It's none for a line that has no
// spaces, for a contents entry, and for a paragraph's short last line.
pub fn stretch_of(book: Book, at: Int) -> Int? {
  claim (result is none)
    == (book.lines[at].words.size < 2
      or book.lines[at].is_contents_entry
      or is_short_last_line(book, at))

  gaps = gaps_of(book.lines[at])
  if gaps.is_empty() or book.lines[at].is_contents_entry or is_short_last_line(book, at) {
    return none
  }

  percent_of_space(book, gaps.sum(gap => gap.width()), count: gaps.size)
}
