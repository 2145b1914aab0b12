// Tests draw their books as text, with a character for each space's width.
import ./book { Book, Format, Line, Place, Word }

pub const cell = 250

// Each row is a line. An empty row ends a paragraph, a row of "=" ends a page, and a row of "~" is
// a line that's missing from the proofs. The longest row sets the measure.
pub fn sketch(rows: [Str]) -> Book {
  measure = max(rows.map(row => row.size).max() else 1, 1) * cell
  var book = Book(Format { measure, space: cell, leading: 1300 })
  var place = Place { page: 1, line: 1 }, paragraph = 0
  for row in rows {
    match row {
      "" => paragraph += 1
      "=" => place = Place { page: place.page + 1, line: 1 }
      "~" => place.line += 1
      else => {
        book.add(Line { place, paragraph, words: words_in(row), top: (place.line - 1) * 1300 })
        place.line += 1
      }
    }
  }

  book
}

fn words_in(row: Str) -> List<Word> {
  var words = List<Word>(), column = 0
  for text in row.split(' ') {
    if not text.is_empty() {
      words.push(Word { text, left: column * cell, right: (column + text.size) * cell })
    }

    column += text.size + 1
  }

  words
}
