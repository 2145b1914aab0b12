// The book that's on the checker's desk, and what has been found in it.
import ../rules/book { Book }
import ../rules/findings { Standards, inspect }
import ../setting/sample
import ../setting/typesetter { Design, typeset }
import ../zoom/atlas { Atlas }

pub var title: Text = sample.title
pub var book: Book = typeset(sample.manuscript(), Design {})
pub var standards = Standards {}

pub live atlas = Atlas(@book)
pub live findings = inspect(@book, @standards)
