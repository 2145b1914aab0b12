// A tick is for a paragraph as it's set now. If later proofs move or reset it, it needs another
// look.
import json { Json }
import ./book { Book, Length, Line, Word, em }

// `key` stands for the words and the place of every line. `ink` is the width of all the words, in
// thousandths of the widest line. It's no length, since a file's em is estimated from the whole
// file, and so shifts with a correction on any page.
pub data Tick { key: Text, ink: Int, indents: Indents }

// Where each line begins. The widest line is kept with them, to bring them to another file's em.
pub data Indents is Json { lefts: List<Int>, widest: Length }

// Rounding changes the ink by less than one part in this many, and the least tracking by more.
const ink_precision = 300

pub fn tick_for(book: Book, paragraph: Int) -> Tick {
  lines = book.text_of(paragraph)
  var hash: u32 = 0
  for line in lines {
    for byte in "{place_key(line)} {line.text()}\n".bytes { hash = hash *% 31 +% u32(byte) }
  }

  Tick { key: "{place_key(lines[0])}.{hash}", ink: ink_of(lines), indents: indents_of(lines) }
}

pub fn Tick.matches(self, other: Tick) -> Bool {
  @key == other.key and is_same_ink(@ink, other.ink) and @indents.are_like(other.indents)
}

// Whether a tick would take one paragraph's lines for another's, if they were in the same places.
pub fn are_set_alike(lines: [Line], others: [Line]) -> Bool {
  claim if result and widest_of(lines) == widest_of(others) {
    every i, line in lines { -500 < line.words[0].left - others[i].words[0].left < 500 }
  }

  claim if result and widest_of(lines) == widest_of(others) {
    every i, line in lines {
      -500 < white_between(line.words) - white_between(others[i].words) < 500
    }
  }

  lines.map(line => line.text()) == others.map(line => line.text())
    and is_same_ink(ink_of(lines), ink_of(others))
    and indents_of(lines).are_like(indents_of(others))
}

// It's what is left of a line's length without its words.
spec fn white_between(words: [Word]) -> Int {
  words[words.size - 1].right - words[0].left - words.sum(word => word.right - word.left)
}

fn ink_of(lines: [Line]) -> Int {
  ink = lines.sum(line => line.words.sum(word => word.right - word.left))
  1000 * ink / widest_of(lines)
}

fn widest_of(lines: [Line]) -> Length {
  widest =
    lines.map(line => line.right() - line.words[0].left).max() else panic("a paragraph has a line")
  max(widest, 1)
}

fn is_same_ink(ink: Int, other: Int) -> Bool { ink_precision * (ink - other).abs() <= ink }

fn indents_of(lines: [Line]) -> Indents {
  Indents { lefts: lines.map(line => line.words[0].left), widest: widest_of(lines) }
}

// No line's indent differs by half an em or more.
pub fn Indents.are_like(self, other: Indents) -> Bool {
  claim if @widest == other.widest {
    result
      == (@lefts.size == other.lefts.size
        and every i, left in @lefts { -500 < left - other.lefts[i] < 500 })
  }

  if @lefts.size != other.lefts.size { return false }
  for i, left in other.lefts {
    in_this_em = (left * @widest + other.widest / 2).floor_div(other.widest)
    if (@lefts[i] - in_this_em).abs() >= em / 2 { return false }
  }

  true
}

// Stands for a whole set of proofs: every word, and just where it is.
pub fn fingerprint_of(book: Book) -> Int {
  var hash: u32 = 0
  for line in book.lines {
    for number in [line.place.page, line.place.line, line.top, line.paragraph] {
      hash = stir(hash, number)
    }

    for flag in [line.is_caption, line.is_below_white] {
      hash = stir(hash, if flag { 1 } else { 0 })
    }

    for word in line.words {
      hash = stir(stir(hash, word.left), word.right)
      for byte in word.text.bytes { hash = stir(hash, byte) }
    }
  }

  hash
}

// The shift lets a number's high bits count as much as its low ones.
fn stir(hash: u32, number: Int) -> u32 { (hash ^ (hash >> 15) ^ u32.wrap(number)) *% 16_777_619 }

// Browsers still have ticks that were saved in this form, which only the very same file matches.
pub fn old_tick_for(book: Book, paragraph: Int) -> Text {
  (first, end) = book.lines_of(paragraph)
  var hash: u32 = 0
  for line in book.lines[first..end] {
    for word in line.words { hash = hash *% 31 +% u32.wrap(word.left * 7 + word.right) }
  }

  "{place_key(book.lines[first])}.{hash}"
}

fn place_key(line: Line) -> Text { "{line.place.page}.{line.place.line}" }
