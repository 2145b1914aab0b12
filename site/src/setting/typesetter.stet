// Sets a plain text as a book. Like a word processor, it takes no care over page breaks.
import ./composer { Composer, Paragraph, SetLine, compose }
import ./manuscript { blocks_of }
import ./metrics { normal_space }
import ./pieces { pieces_of }
import ../rules/book { Book, Format, Line, Place, Word, em }

pub type MeasureInEms = Int where 16 <= it <= 36
pub type PageDepth = Int where 20 <= it <= 48

pub data Design {
  measure: MeasureInEms = 28,
  lines_per_page: PageDepth = 32,
  composer: Composer = :line_by_line,
  hyphenates: Bool = true,
}

// A heading's type, as a percentage of the text's size.
pub const heading_size = 140

const leading = 1300
const indent = 1200
const rows_above_heading = 5
const rows_below_heading = 2

// The book so far, and where its next line will go. `row` counts blank lines too.
type Galley {
  book: Book,
  design: Design,
  place: Place = Place { page: 1, line: 1 },
  row: Int = 0,
  paragraph: Int = 0,
}

pub fn typeset(text: Str, design: Design) -> Book {
  format = Format { measure: design.measure * em, space: normal_space, leading }
  var galley = Galley { book: Book(format), design }
  for block in blocks_of(text) {
    match block {
      :heading(title) => galley.set_heading(title)
      :paragraph(words) => galley.set_paragraph(words)
    }
  }

  take galley.book
}

fn Galley.set_paragraph(edit self, text: Str) {
  opens_chapter = @book.lines.last()?.is_heading else true
  format = @book.format
  pieces =
    text.words().list().flat_map(word => pieces_of(word, @design.hyphenates, format.measure / 2))
  paragraph = Paragraph { pieces, indent: if opens_chapter { 0 } else { indent }, format }
  for line in take compose(paragraph, @design.composer) { @add(line, is_heading: false) }
  @paragraph += 1
}

// Each line of a heading is a paragraph of its own, since none of them is justified.
fn Galley.set_heading(edit self, title: Str) {
  if @row > 0 { @turn_page() }
  @row = rows_above_heading
  narrow = Format { ..@book.format, measure: @book.format.measure * 3 / 5 }
  pieces = title.words().list().flat_map(word => pieces_of(word, false, narrow.measure))
  for line in compose(Paragraph { pieces, indent: 0, format: narrow }, :whole_paragraph) {
    @add(SetLine { ..line, words: centered(line.words, @book.format.measure) }, is_heading: true)
    @paragraph += 1
  }

  @row += rows_below_heading
}

fn centered(words: [Word], measure: Int) -> List<Word> {
  space = normal_space * heading_size / 100
  widths = words.map(word => (word.right - word.left) * heading_size / 100)
  var placed = List<Word>(), left = (measure - widths.sum() - space * (words.size - 1)) / 2
  for i, word in words {
    placed.push(Word { text: word.text, left, right: left + widths[i] })
    left += widths[i] + space
  }

  placed
}

fn Galley.add(edit self, take line: SetLine, is_heading: Bool = false) {
  if @row >= @design.lines_per_page { @turn_page() }
  SetLine { words, ends_at } = take line
  top = @row * leading
  @book.add(Line { place: @place, paragraph: @paragraph, words, top, is_heading, ends_at })
  @place.line += 1
  @row += 1
}

fn Galley.turn_page(edit self) {
  @place = Place { page: @place.page + 1, line: 1 }
  @row = 0
}
