// A typeset book, as lines of words with their positions. Every length is in thousandths of an em,
// so that it doesn't matter whether the proofs were measured in points or in pixels.

pub const em = 1000

pub type Length = Int where it > 0

// A word's edges are measured from the left margin.
pub data Word { text: Text, left: Int, right: Int }

// Lines are counted from the top of their page.
pub data Place { page: Int, line: Int }

// A drop capital, and how many lines are beside it. It isn't among its line's words, since the
// white after it isn't a word space.
pub data Capital { word: Word, lines: Int }

// A place where a line can be broken. One that ends at a `syllable` has a hyphen that isn't the
// author's. A `seam` is inside a word too but needs none, as after a dash or a hyphen of its own.
pub type Joint = space | syllable | seam

pub data Line {
  place: Place,
  paragraph: Int,
  words: List<Word>,
  top: Int = 0,
  is_heading: Bool = false,
  is_contents_entry: Bool = false,
  // A caption has the number of the paragraph that it interrupts, but is no part of its text.
  is_caption: Bool = false,
  // Inside a paragraph, white space is a picture.
  is_below_white: Bool = false,
  ends_at: Joint = :space,
  capital: Capital? = none,
}

// `measure` is the width of a full line, and `space` is a word space that hasn't been stretched.
pub data Format { measure: Length, space: Length, leading: Length }

pub type Book { pub readonly format: Format, pub readonly lines: List<Line> = [] }
  // No two lines have the same page and line number, and no paragraph is interrupted by another.
  // A contents entry is a paragraph by itself.
  claim every later in 0..@lines.size {
    every earlier in 0..later { @lines[earlier].precedes(@lines[later]) }
  }

pub fn Book.new(format: Format) -> Book { Book { format } }

pub fn Book.add(edit self, take line: Line) {
  require @lines.is_empty() or @lines[@lines.size - 1].precedes(line)
  claim @lines == old @lines + [line]

  @lines.push(line)
}

pub fn Line.precedes(self, other: Line) -> Bool {
  may_run_on = not @is_contents_entry and not other.is_contents_entry
  (@paragraph < other.paragraph or (@paragraph == other.paragraph and may_run_on))
    and (@place.page < other.place.page
      or (@place.page == other.place.page and @place.line < other.place.line))
}

// This says what `precedes` is for without calling it, since both the claim and the guard do.
pub proof fn a_place_names_one_line(book: Book, one: Int, other: Int) {
  require 0 <= one < book.lines.size and 0 <= other < book.lines.size
  claim (book.lines[one].place == book.lines[other].place) == (one == other)
}

pub fn Line.text(self) -> Text {
  (@capital?.word.text else "") + @words.map(word => word.text).join(" ")
}

pub fn Line.right(self) -> Int { @words.last()?.right else 0 }

// The indexes of a paragraph's lines, up to the second.
pub fn Book.lines_of(self, paragraph: Int) -> (Int, Int) {
  claim 0 <= result.0 <= result.1 <= @lines.size
  claim every at, line in @lines { (result.0 <= at < result.1) == (line.paragraph == paragraph) }

  first = @lines.partition_point(line => line.paragraph < paragraph)
  (first, @lines.partition_point(line => line.paragraph <= paragraph))
}

// The paragraphs' numbers, in the order of the book.
pub fn Book.paragraphs(self) -> List<Int> {
  var numbers = List<Int>()
  for line in @lines {
    if numbers.last() != line.paragraph { numbers.push(line.paragraph) }
  }

  numbers
}

pub fn Book.first_line_of(self, paragraph: Int) -> read Line { @lines[@lines_of(paragraph).0] }

// A paragraph's lines, without any captions that interrupt it.
pub fn Book.text_of(self, paragraph: Int) -> List<Line> {
  claim every line in @lines {
    result.has(line) == (line.paragraph == paragraph and not line.is_caption)
  }

  (first, end) = @lines_of(paragraph)
  @lines[first..end].filter(line => not line.is_caption)
}

pub fn Book.starts_paragraph(self, at: Int) -> Bool {
  require 0 <= at < @lines.size
  claim result == every earlier in 0..at { @lines[earlier].paragraph != @lines[at].paragraph }

  at == 0 or @lines[at - 1].paragraph != @lines[at].paragraph
}

pub fn Book.ends_paragraph(self, at: Int) -> Bool {
  require 0 <= at < @lines.size
  claim result
    == every later in at + 1..@lines.size { @lines[later].paragraph != @lines[at].paragraph }

  at == @lines.size - 1 or @lines[at + 1].paragraph != @lines[at].paragraph
}

// Whether this line is printed right under the one before it, as part of the same paragraph.
pub fn Book.continues_column(self, at: Int) -> Bool {
  require 0 <= at < @lines.size
  claim result == (at > 0 and is_next_line(@lines[at - 1], @lines[at]))

  if @starts_paragraph(at) { return false }
  (above, here) = (@lines[at - 1], @lines[at])
  if above.is_caption or here.is_caption or here.is_below_white { return false }
  here.place.page == above.place.page and here.place.line == above.place.line + 1
}

pub spec fn is_next_line(above: Line, below: Line) -> Bool {
  below.place.page == above.place.page
    and below.place.line == above.place.line + 1
    and below.paragraph == above.paragraph
    and not (above.is_caption or below.is_caption or below.is_below_white)
}
