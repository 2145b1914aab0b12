// Breaks a paragraph into lines, and justifies them.
import ./pieces { Piece, hyphen_width }
import ../rules/book { Format, Joint, Word }

// A word processor fills each line in turn. A good compositor weighs the whole paragraph, and will
// make one line a little worse to save the next.
pub table Composer | label: Str {
  line_by_line     | "Line by line"
  whole_paragraph  | "Whole paragraph"
}

pub data Paragraph { pieces: List<Piece>, indent: Int, format: Format }

pub data SetLine { words: List<Word>, ends_at: Joint }

// A space may shrink to this percentage of its normal width.
const tightest = 80

// Lines whose spaces are off by more than this percentage are all equally bad.
const hopeless = 100_000

// A hyphen is as bad as spaces that are 40% too wide, and a second in a row is far worse.
const hyphen_cost = 40 * 40
const second_hyphen_cost = 80 * 80

// A place where a line could end, which is before the piece at `end`.
data Break { end: Int, cost: Int }

pub fn compose(paragraph: Paragraph, composer: Composer) -> List<SetLine> {
  ends = match composer {
    :line_by_line => break_line_by_line(paragraph)
    :whole_paragraph => break_as_a_whole(paragraph)
  }

  List.filled_by(ends.size, i => justify(paragraph, if i == 0 { 0 } else { ends[i - 1] }, ends[i]))
}

fn break_line_by_line(paragraph: Paragraph) -> List<Int> {
  var ends = List<Int>(), start = 0
  while start < paragraph.pieces.size {
    start = cheapest(breaks_from(paragraph, start)).end
    ends.push(start)
  }

  ends
}

// Works back from the last piece, finding the cheapest way to set the rest from each one.
fn break_as_a_whole(paragraph: Paragraph) -> List<Int> {
  count = paragraph.pieces.size
  var best = List.filled(count + 1, Break { end: count, cost: 0 })
  for start in reverse 0..count {
    var choices = breaks_from(paragraph, start)
    for edit choice in choices {
      choice.cost += best[choice.end].cost
      if paragraph.splits_word(start) and paragraph.splits_word(choice.end) {
        choice.cost += second_hyphen_cost
      }
    }

    best[start] = cheapest(choices)
  }

  var ends = List<Int>(), start = 0
  while start < count {
    start = best[start].end
    ends.push(start)
  }

  ends
}

fn cheapest(choices: [Break]) -> Break {
  choices.min_by(choice => choice.cost) else panic("a line can always take one piece")
}

// Each place where a line that begins at `start` could end, and how bad that line would be.
fn breaks_from(paragraph: Paragraph, start: Int) -> List<Break> {
  var choices = List<Break>(), room = paragraph.room_at(start), spaces = 0
  for end in start + 1..=paragraph.pieces.size {
    piece = paragraph.pieces[end - 1]
    room -= piece.width
    white = if piece.joint == :syllable { room - hyphen_width } else { room }
    least_white = spaces * paragraph.format.space * tightest / 100
    if room < least_white and not choices.is_empty() { break }
    if white >= least_white or choices.is_empty() {
      choices.push(Break { end, cost: line_cost(paragraph, end, white, spaces) })
    }

    if piece.joint == :space { spaces += 1 }
  }

  choices
}

fn line_cost(paragraph: Paragraph, end: Int, white: Int, spaces: Int) -> Int {
  stretch = white * 100 / (max(spaces, 1) * paragraph.format.space)
  excess = (stretch - 100).clamp(-hopeless, hopeless)
  if end == paragraph.pieces.size and excess >= 0 { return 0 }
  badness = if excess < 0 { 4 * excess * excess } else { excess * excess }
  if paragraph.splits_word(end) { badness + hyphen_cost } else { badness }
}

fn Paragraph.room_at(self, start: Int) -> Int {
  if start == 0 { @format.measure - @indent } else { @format.measure }
}

fn Paragraph.splits_word(self, end: Int) -> Bool { end > 0 and @pieces[end - 1].joint != :space }

// Shares out a line's white among its spaces. A last line keeps normal spaces if there's room.
fn justify(paragraph: Paragraph, start: Int, end: Int) -> SetLine {
  var words = joined(paragraph.pieces[start..end])
  spaces = max(words.size - 1, 1)
  var white = paragraph.room_at(start) - words.sum(word => word.right)
  if end == paragraph.pieces.size { white = min(white, spaces * paragraph.format.space) }

  var ink = if start == 0 { paragraph.indent } else { 0 }
  for i, edit word in words {
    width = word.right
    word.left = ink + white * i / spaces
    word.right = word.left + width
    ink += width
  }

  SetLine { words, ends_at: paragraph.pieces[end - 1].joint }
}

// Joins a line's pieces into words, each of which starts at 0.
fn joined(pieces: [Piece]) -> List<Word> {
  var words = List<Word>(), text = "", width = 0
  for i, piece in pieces {
    text.add(piece.text)
    width += piece.width
    is_last = i == pieces.size - 1
    if is_last and piece.joint == :syllable {
      text.add("-")
      width += hyphen_width
    }

    if is_last or piece.joint == :space {
      words.push(Word { text: replace(edit text, ""), left: 0, right: replace(edit width, 0) })
    }
  }

  words
}
