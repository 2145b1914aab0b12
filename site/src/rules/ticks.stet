// A tick is for a paragraph as it's set now. If later proofs move or reset it, it needs another
// look.
import ./book { Book }

pub fn tick_for(book: Book, paragraph: Int) -> Text {
  (first, end) = book.lines_of(paragraph)
  var hash: u32 = 0
  for line in book.lines[first..end] {
    for word in line.words { hash = hash *% 31 +% u32.wrap(word.left * 7 + word.right) }
  }

  "{book.lines[first].place.page}.{book.lines[first].place.line}.{hash}"
}
