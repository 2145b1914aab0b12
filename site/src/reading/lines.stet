// Makes a book's lines from the rows of its text, and gives each its place.
import ./contents { is_contents_entry }
import ./roles { role_of }
import ./rows { Row, Sheet }
import ./text_type { TextType }
import ../rules/book { Book, Format, Line, Place }

// How the text is set. `space` is the normal one, `top` is how far down the paper a full page's
// text begins, and `indent` is a paragraph's.
pub data Frame { text: TextType, measure: Int, space: Int, top: Int, indent: Int? }

pub fn book_of(sheets: [Sheet], frame: Frame) -> Book {
  var book =
    Book(Format { measure: frame.measure, space: frame.space, leading: frame.text.leading })
  for sheet in sheets {
    for at, top in tops_of(sheet.rows, frame) {
      var line = line_of(sheet, at, top, frame)
      role = role_of(line, book.lines, sheet.rows, at, frame)
      line.is_heading = role == :heading
      if book.lines.last() is some(above) {
        line.paragraph = above.paragraph + (if role == :continues { 0 } else { 1 })
      }

      book.add(line)
    }
  }

  book
}

// How far down its page each row is drawn. Long stretches of white are shortened.
fn tops_of(rows: [Row], frame: Frame) -> List<Int> {
  leading = frame.text.leading
  first = if rows[0].number is none { (rows[0].y - frame.top).clamp(0, 12 * leading) } else { 0 }
  var tops: List<Int> = [first]
  for i in 1..rows.size {
    tops.push(tops[i - 1] + min(rows[i].y - rows[i - 1].y, 4 * leading))
  }

  tops
}

// It has yet to be given its paragraph.
fn line_of(sheet: Sheet, at: Int, top: Int, frame: Frame) -> Line {
  row = sheet.rows[at]
  follows_white = at > 0 and frame.text.are_apart(sheet.rows[at - 1], row)
  Line {
    place: Place { page: sheet.page, line: row.number else (at + 1) },
    paragraph: 0,
    words: row.words,
    top,
    is_contents_entry: not row.is_caption and is_contents_entry(row),
    is_caption: row.is_caption,
    is_below_white: follows_white or row.has_unnumbered_white,
    ends_at: row.ends_at,
    capital: row.capital,
  }
}
