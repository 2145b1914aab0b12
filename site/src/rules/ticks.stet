// A tick is for a paragraph as it's set now. If later proofs move or reset it, it needs another
// look.
import json { Json }
import ./book { Book, Length, Line, em }
import ./spacing { white_in }

// `key` stands for the words and the place of every line. `ink` is the width of all the words, in
// thousandths of the widest line. It's no length, since a file's em is estimated from the whole
// file, and so shifts with a correction on any page.
pub data Tick { key: Text, ink: Int, layout: Layout }

// Where each line begins, and how much white is between its words. The widest line is kept with
// them, to bring them to another file's em. Only an older saved form lacks `whites`.
pub data Layout is Json { lefts: List<Int>, widest: Length, whites: List<Int>? = none }

// Rounding changes the ink by less than one part in this many, and the least tracking by more.
const ink_precision = 300

pub fn tick_for(book: Book, paragraph: Int) -> Tick {
  lines = book.text_of(paragraph)
  var hash: u32 = 0
  for line in lines {
    for byte in "{place_key(line)} {line.text()}\n".bytes { hash = hash *% 31 +% u32(byte) }
  }

  Tick { key: "{place_key(lines[0])}.{hash}", ink: ink_of(lines), layout: layout_of(lines) }
}

pub fn Tick.has_ink(self, ink: Int) -> Bool { is_same_ink(@ink, ink) }

// Whether a tick would take one paragraph's lines for another's, if they were in the same places.
pub fn are_set_alike(lines: [Line], others: [Line]) -> Bool {
  claim if result and widest_of(lines) == widest_of(others) {
    every i, line in lines { -500 < line.words[0].left - others[i].words[0].left < 500 }
  }

  claim if result and widest_of(lines) == widest_of(others) {
    every i, line in lines { -500 < white_in(line) - white_in(others[i]) < 500 }
  }

  lines.map(line => line.text()) == others.map(line => line.text())
    and is_same_ink(ink_of(lines), ink_of(others))
    and layout_of(lines).is_like(layout_of(others))
}

fn ink_of(lines: [Line]) -> Int {
  ink = lines.sum(line => line.words.sum(word => word.right - word.left))
  1000 * ink / widest_of(lines)
}

fn widest_of(lines: [Line]) -> Length {
  widest =
    lines.map(line => line.right() - line.words[0].left).max() else panic("a paragraph has a line")
  max(widest, 1)
}

fn is_same_ink(ink: Int, other: Int) -> Bool { ink_precision * (ink - other).abs() <= ink }

fn layout_of(lines: [Line]) -> Layout {
  Layout {
    lefts: lines.map(line => line.words[0].left),
    widest: widest_of(lines),
    whites: lines.map(line => white_in(line)),
  }
}

// No line's indent differs by half an em or more, and nor does its white, where that's known.
pub fn Layout.is_like(self, other: Layout) -> Bool {
  claim if @widest == other.widest {
    result
      == (are_close(@lefts, other.lefts)
        and if @whites is some(whites) and other.whites is some(others) {
          are_close(whites, others)
        })
  }

  if @whites is some(whites)
      and other.whites is some(others)
      and not @agree(whites, other, others) {
    return false
  }

  @is_indented_like(other)
}

pub fn Layout.is_indented_like(self, other: Layout) -> Bool { @agree(@lefts, other, other.lefts) }

fn Layout.agree(self, lengths: [Int], other: Layout, others: [Int]) -> Bool {
  claim if @widest == other.widest { result == are_close(lengths, others) }

  if lengths.size != others.size { return false }
  for i, length in others {
    in_this_em = (length * @widest + other.widest / 2).floor_div(other.widest)
    if (lengths[i] - in_this_em).abs() >= em / 2 { return false }
  }

  true
}

spec fn are_close(lengths: [Int], others: [Int]) -> Bool {
  lengths.size == others.size and every i, length in lengths { -500 < length - others[i] < 500 }
}

// Stands for a whole set of proofs: every word, and just where it is.
pub fn fingerprint_of(book: Book) -> Int {
  var hash: u32 = 0
  for line in book.lines {
    for number in [line.place.page, line.place.line, line.top, line.paragraph] {
      hash = stir(hash, number)
    }

    for flag in [line.is_caption, line.is_below_white] {
      hash = stir(hash, if flag { 1 } else { 0 })
    }

    for word in line.words {
      hash = stir(stir(hash, word.left), word.right)
      for byte in word.text.bytes { hash = stir(hash, byte) }
    }
  }

  hash
}

// The shift lets a number's high bits count as much as its low ones.
fn stir(hash: u32, number: Int) -> u32 { (hash ^ (hash >> 15) ^ u32.wrap(number)) *% 16_777_619 }

pub fn place_key(line: Line) -> Text { "{line.place.page}.{line.place.line}" }
