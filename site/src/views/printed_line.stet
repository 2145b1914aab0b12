// One line of type and its highlights, in an SVG whose units are the book's own.
import ../rules/book { Book, Capital, em }
import ../rules/findings { Finding }
import ../rules/highlights { highlights_on }
import ../setting/typesetter { heading_size }

// How tall a capital letter is, in thousandths of its type's size.
const cap_height = 660

// How far below the top of its line the type stands.
pub fn baseline(book: Book) -> Int { book.format.leading / 2 + 300 }

// A river's highlights are `pitch` high, which is the distance to the next line, so that they join
// up.
pub view PrintedLine(book: Book, findings: [Finding], at: Int, pitch: Int) {
  line = book.lines[at]

  for i, highlight in highlights_on(book, findings, at) key i {
    <rect
      class="highlight {highlight.kind.name}"
      x={highlight.left}
      width={max(highlight.right - highlight.left, 0)}
      y={if highlight.kind is :river | :hyphens { 0 } else { baseline(book) - 800 }}
      height={if highlight.kind is :river | :hyphens { pitch } else { 1050 }}
    />
  }

  <DropCapital book={book} at={at}/>

  // Each word is fitted to its measured width, so the gaps are true whatever font the device has.
  <g class="type" font-size={if line.is_heading { em * heading_size / 100 } else { em }}>
    for i, word in line.words key i {
      <text
        x={word.left}
        y={baseline(book)}
        textLength={word.right - word.left}
        lengthAdjust="spacingAndGlyphs"
      >
        {word.text}
      </text>
    }
  </g>
}

// The line's drop capital, if it has one. It stands on the last line beside it, and reaches to the
// top of the first. With only one line beside it, it rises above that.
pub view DropCapital(book: Book, at: Int) {
  Capital { word, lines } = book.lines[at].capital else return
  drop = (lines - 1) * book.format.leading

  <text
    class="type capital"
    x={word.left}
    y={baseline(book) + drop}
    font-size={max(em + drop * em / cap_height, 2 * em)}
    textLength={word.right - word.left}
    lengthAdjust="spacingAndGlyphs"
  >
    {word.text}
  </text>
}
