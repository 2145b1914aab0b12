// Faults in where lines break: stacks of hyphens, and lines that are stranded at a page's edge.
import ./book { Book, Line, is_next_line }
import ./word_breaks { has_final_hyphen }

// A typewriter's dash, "--", isn't a hyphen, and nor is one that stands by itself.
pub fn ends_in_hyphen(line: Line) -> Bool {
  claim result == (line.words.last() is some(last) and is_hyphenated(last.text))

  line.words.last() is some(word) and has_final_hyphen(word.text)
}

spec fn is_hyphenated(text: Str) -> Bool {
  (text.ends_with("-") and text != "-" and not text.ends_with("--"))
    or (text.ends_with("\u{2010}") and text != "\u{2010}")
    or (text.ends_with("\u{ad}") and text != "\u{ad}")
}

// How many lines are in the stack of hyphens that begins at this line, or 0 if none begins here.
pub fn stack_from(book: Book, first: Int) -> Int {
  require 0 <= first < book.lines.size
  claim result == 0 or is_whole_stack(book, first, result)
  claim every lines in 1..=book.lines.size {
    if is_whole_stack(book, first, lines) { result == lines }
  }

  if book.lines[first].is_caption { return 0 }
  if not ends_in_hyphen(book.lines[first]) or adds_to_stack(book, first) { return 0 }
  var end = first + 1
  while end < book.lines.size and adds_to_stack(book, end) { end += 1 }
  end - first
}

// These lines follow each other and end in hyphens, and no line that's next to them does.
pub spec fn is_whole_stack(book: Book, first: Int, lines: Int) -> Bool {
  end = first + lines
  0 <= first < end <= book.lines.size
    and not book.lines[first].is_caption
    and (every at in first..end { ends_in_hyphen(book.lines[at]) })
    and (every at in first + 1..end { is_next_line(book.lines[at - 1], book.lines[at]) })
    and (if first > 0 and is_next_line(book.lines[first - 1], book.lines[first]) {
      not ends_in_hyphen(book.lines[first - 1])
    })
    and (if end < book.lines.size and is_next_line(book.lines[end - 1], book.lines[end]) {
      not ends_in_hyphen(book.lines[end])
    })
}

fn adds_to_stack(book: Book, at: Int) -> Bool {
  book.continues_column(at)
    and ends_in_hyphen(book.lines[at - 1])
    and ends_in_hyphen(book.lines[at])
}

// A paragraph's last line, alone at the top of a page, or with only a caption above it.
pub fn is_widow(book: Book, at: Int) -> Bool {
  require 0 <= at < book.lines.size
  claim result
    == (is_alone_on_its_page(book, at) and book.ends_paragraph(at) and has_more_text(book, at))

  line = book.lines[at]
  not line.is_caption
    and book.ends_paragraph(at)
    and book.lines[..at].find_last_where(other => not other.is_caption) is some(before)
    and page_turns_between(book.lines[before], line)
}

// A paragraph's first line, alone at the foot of a page, or with only a caption below it.
pub fn is_orphan(book: Book, at: Int) -> Bool {
  require 0 <= at < book.lines.size
  claim result
    == (is_alone_on_its_page(book, at) and book.starts_paragraph(at) and has_more_text(book, at))

  line = book.lines[at]
  not line.is_caption
    and book.starts_paragraph(at)
    and book.lines[at + 1..].find_where(other => not other.is_caption) is some(skipped)
    and page_turns_between(line, book.lines[at + 1 + skipped])
}

// It's a line of its paragraph's text, and no other is on the same page.
spec fn is_alone_on_its_page(book: Book, at: Int) -> Bool {
  line = book.lines[at]
  not line.is_caption and every other_at, other in book.lines {
    other_at == at or not is_text_of(other, line.paragraph) or other.place.page != line.place.page
  }
}

spec fn has_more_text(book: Book, at: Int) -> Bool {
  any other_at, other in book.lines {
    other_at != at and is_text_of(other, book.lines[at].paragraph)
  }
}

spec fn is_text_of(line: Line, paragraph: Int) -> Bool {
  line.paragraph == paragraph and not line.is_caption
}

fn page_turns_between(before: Line, after: Line) -> Bool {
  before.paragraph == after.paragraph and before.place.page != after.place.page
}
