// How far a line's spaces are stretched.
import ./book { Book, Line, Word }

// The white between two words.
pub data Gap { left: Int, right: Int }

pub fn Gap.width(self) -> Int { @right - @left }

pub fn gaps_of(line: Line) -> List<Gap> {
  claim result.size == max(line.words.size - 1, 0)
  claim every i, gap in result {
    gap.left == line.words[i].right and gap.right == line.words[i + 1].left
  }

  List.filled_by(max(line.words.size - 1, 0), i => Gap {
    left: line.words[i].right,
    right: line.words[i + 1].left,
  })
}

// All the white between a line's words.
pub fn white_in(line: Line) -> Int {
  claim if line.words.first() is some(first) {
    result == line.right() - first.left - line.words.sum(word => word.right - word.left)
  }

  gaps = gaps_of(line)
  if not line.words.is_empty() {
    proof gaps_and_words_fill_line(gaps, line.words)
  }

  gaps.sum(gap => gap.width())
}

// A width as a percentage of the normal word space, to the nearest whole number.
pub fn percent_of_space(book: Book, width: Int, count: Int = 1) -> Int {
  require count > 0
  claim is_nearest_percent(result, width, book.format.space * count)

  normal = book.format.space * count
  (width * 200 + normal).floor_div(normal * 2)
}

// Such a line isn't justified, so its spaces say nothing about how well the paragraph was set.
pub fn is_short_last_line(book: Book, at: Int) -> Bool {
  require 0 <= at < book.lines.size
  spec line = book.lines[at]
  claim result
    == ((line.words.is_empty() or line.words[line.words.size - 1].right < book.format.measure)
      and every later in at + 1..book.lines.size { book.lines[later].paragraph != line.paragraph })

  book.ends_paragraph(at) and book.lines[at].right() < book.format.measure
}

// A line's average space, as a percentage of the normal one. It's none for a line that has no
// spaces, for a contents entry or a caption, and for a paragraph's short last line.
pub fn stretch_of(book: Book, at: Int) -> Int? {
  claim (result is none)
    == (book.lines[at].words.size < 2
      or book.lines[at].is_contents_entry
      or book.lines[at].is_caption
      or is_short_last_line(book, at))
  claim if result is some(stretch) { is_true_stretch(book, book.lines[at], stretch) }

  line = book.lines[at]
  gaps = gaps_of(line)
  if gaps.is_empty() or line.is_contents_entry or line.is_caption or is_short_last_line(book, at) {
    return none
  }

  proof gaps_and_words_fill_line(gaps, line.words)
  percent_of_space(book, gaps.sum(gap => gap.width()), count: gaps.size)
}

// This doesn't go by the gaps. A line's white is what's left of its length without its words.
pub spec fn is_true_stretch(book: Book, line: Line, stretch: Int) -> Bool {
  if line.words.size < 2 { return false }
  length = line.words[line.words.size - 1].right - line.words[0].left
  white = length - line.words.sum(word => word.right - word.left)
  is_nearest_percent(stretch, white, book.format.space * (line.words.size - 1))
}

// It's within half a percent of the exact ratio, and a half goes up.
spec fn is_nearest_percent(percent: Int, part: Int, whole: Int) -> Bool {
  (2 * percent - 1) * whole <= 200 * part < (2 * percent + 1) * whole
}

proof fn gaps_and_words_fill_line(gaps: [Gap], words: [Word]) {
  require words.size == gaps.size + 1
  require every i, gap in gaps {
    gap.left == words[i].right and gap.right == words[i + 1].left
  }

  claim gaps.sum(gap => gap.right - gap.left) + words.sum(word => word.right - word.left)
    == words[gaps.size].right - words[0].left

  if gaps.size > 0 {
    gaps_and_words_fill_line(gaps[..gaps.size - 1], words[..gaps.size])
  }
}
