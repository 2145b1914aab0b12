// Tries setting one paragraph again, as a compositor would: with other line breaks, and with its
// letters drawn a shade closer together or further apart.
import ./composer { Paragraph, compose }
import ./metrics { width_of }
import ./pieces { Piece, hyphen_width, pieces_of }
import ../rules/book { Book, Joint, Line, Word, em }
import ../rules/findings { Finding, Standards, inspect }
import ../rules/ranking { points_for }
import ../rules/word_breaks { meet_at_slash_or_dash, without_hyphen }

// One way to set a paragraph. `excerpt` has only that paragraph's text, and `tracking` is what's
// added to each letter, in thousandths of an em.
pub data Setting { excerpt: Book, findings: List<Finding>, points: Int, tracking: Int }

// A reader won't notice this much. The least comes first, so that it wins a tie.
const trackings = [0, -5, 5, -10, 10, -15, 15]

pub fn as_printed(book: Book, paragraph: Int, standards: Standards) -> Setting {
  claim is_scored(result, standards)
  claim every line in book.lines {
    result.excerpt.lines.has(line) == (line.paragraph == paragraph and not line.is_caption)
  }

  var excerpt = Book(book.format)
  for line in book.text_of(paragraph) { excerpt.add(line) }
  judged(excerpt, standards, 0)
}

// The best setting that has fewer points than the printed one, and no more lines. It keeps the same
// number if it can, since otherwise the pages after it have to be checked again.
pub fn improve(printed: Setting, standards: Standards, hyphenates: Bool) -> Setting? {
  claim if result is some(better) {
    is_scored(better, standards)
      and better.points < printed.points
      and takes_places_of(better.excerpt, printed.excerpt)
  }

  words = whole_words(printed.excerpt.lines)
  trials = trackings.filter_map(tracking => {
    pieces = words.flat_map(
      parts => pieces_of_parts(parts, tracking, hyphenates, printed.excerpt.format.measure)
    )
    judged(try recompose(printed.excerpt, pieces), standards, tracking)
  })

  trials
    .filter(trial => trial.points < printed.points)
    .min_by(trial => (trial.points, -trial.excerpt.lines.size))
}

spec fn is_scored(setting: Setting, standards: Standards) -> Bool {
  setting.findings == inspect(setting.excerpt, standards)
    and setting.points == setting.findings.sum(finding => points_for(finding, standards))
}

// It has the same measure and no more lines, and each is on the page and line of the one it
// replaces.
spec fn takes_places_of(trial: Book, printed: Book) -> Bool {
  trial.format == printed.format
    and trial.lines.size <= printed.lines.size
    and every at, line in trial.lines { line.place == printed.lines[at].place }
}

fn judged(take excerpt: Book, standards: Standards, tracking: Int) -> Setting {
  findings = inspect(excerpt, standards)
  points = findings.sum(finding => points_for(finding, standards))
  Setting { excerpt, findings, points, tracking }
}

// The new lines go in the old ones' places. It's none if they wouldn't fit there.
fn recompose(printed: Book, take pieces: List<Piece>) -> Book? {
  claim if result is some(trial) { takes_places_of(trial, printed) }

  indent = printed.lines[0].words[0].left
  var excerpt = Book(printed.format)
  for i, line in compose(Paragraph { pieces, indent, format: printed.format }, :whole_paragraph) {
    excerpt.add(Line { ..(try printed.lines.get(i)), words: line.words, ends_at: line.ends_at })
  }

  excerpt
}

// Joins the words that were broken between lines. One that was broken at a slash or a dash is kept
// in parts, so that it can be broken there again. Only their widths mean anything afterward.
fn whole_words(lines: [Line]) -> List<List<Word>> {
  var words = List<List<Word>>()
  for i, line in lines {
    is_broken = i > 0 and lines[i - 1].ends_at != :space
    if is_broken {
      rejoin(edit words[words.size - 1], lines[i - 1].ends_at, line.words[0])
    }

    for word in line.words[if is_broken { 1 } else { 0 }..] { words.push([word]) }
  }

  words
}

fn rejoin(edit parts: List<Word>, joint: Joint, tail: Word) {
  if meet_at_slash_or_dash(parts[parts.size - 1].text, tail.text) { return parts.push(tail) }
  edit head = parts[parts.size - 1]
  if joint == :syllable {
    (head.text, head.right) = (without_hyphen(head.text), head.right - hyphen_width)
  } else if head.text.ends_with("\u{ad}") {
    // A soft hyphen wouldn't show inside a line.
    head.text = "{without_hyphen(head.text)}-"
  }

  head.text.add(tail.text)
  head.right += tail.right - tail.left
}

// A word that's in parts may be an address, so it's given no hyphen.
fn pieces_of_parts(parts: [Word], tracking: Int, hyphenates: Bool, measure: Int) -> List<Piece> {
  var pieces = List<Piece>()
  for part in parts {
    if edit pieces.last() is some(before) { before.joint = :seam }
    pieces += tracked_pieces(part, tracking, hyphenates and parts.size == 1, measure)
  }

  pieces
}

// The proofs may not be in Times, so a word's real width is shared out among its pieces.
fn tracked_pieces(word: Word, tracking: Int, hyphenates: Bool, measure: Int) -> List<Piece> {
  (width, width_in_times) = (word.right - word.left, max(width_of(word.text), 1))
  pieces_of(word.text, hyphenates, max(measure / 2, 2 * em)).map(piece => Piece {
    ..piece,
    width: max(piece.width * width / width_in_times + tracking * piece.text.char_count(), 0),
  })
}
