// Finds drop capitals. They have to be kept out while words are gathered into rows, since one
// that's level with a row would join it, and any other would make a row of its own.
import unicode
import ./gathering { gather }
import ./percentiles { percentile }
import ./rows { Row }
import ./tolerances { tolerance }
import ./type_sizes { is_twice }
import ../rules/book { Capital, Word, em }

const opening_quotes: List<Text> = ["\"", "'", "“", "‘", "„", "‚", "«", "‹", "»", "›"]

// A large letter, which may prove to be a drop capital. It's made of the page's words at `parts`.
data Initial { word: Word, middle: Int, height: Int, parts: List<Int> }

// `singles` has a row for each word of a page.
pub fn gather_around_capitals(singles: [Row]) -> List<Row> {
  var initials = find_initials(singles)
  loop {
    taken = Set.of(initials.flat_map(initial => initial.parts))
    var rows = gather(indexes_of(singles).filter(i => not taken.has(i)).map(i => singles[i]))

    // This isn't the least, since a printer's slug may be further out than the text.
    margin = percentile(rows.map(row => row.left()), 25) else 0
    tried = initials.size
    initials.retain(
      initial => initial.word.left <= margin + tolerance and place(edit rows, initial)
    )

    // Any that weren't drop capitals are words like the rest, so the rows are gathered again.
    if initials.size == tried { return rows }
  }
}

fn indexes_of(rows: [Row]) -> List<Int> { List.filled_by(rows.size, i => i) }

fn find_initials(singles: [Row]) -> List<Initial> {
  small_type = percentile(singles.filter_map(single => single.size), 25) else return []
  var quotes = indexes_of(singles).filter(i => opening_quotes.has(singles[i].words[0].text))
  var initials = List<Initial>()
  for i, single in singles {
    height = single.size else continue
    if not is_twice(height, small_type) or not is_one_letter(single.words[0].text) { continue }
    var initial = Initial { word: single.words[0], middle: single.middle, height, parts: [i] }

    // A file may give the quotation mark as a word of its own.
    if quotes.first_where(at => initial.follows(singles[at])) is some(at) {
      quote = singles[at].words[0]
      initial.word = Word {
        ..quote,
        text: quote.text + initial.word.text,
        right: initial.word.right,
      }

      initial.parts.push(at)
      quotes.retain(other => other != at)
    }

    initials.push(initial)
  }

  initials
}

pub fn may_be_in_capital(text: Str) -> Bool { is_one_letter(text) or opening_quotes.has(text) }

fn is_one_letter(text: Str) -> Bool {
  letter = opening_quotes.filter_map(quote => text.strip_prefix(quote)).first() else text
  unicode.grapheme_count(letter) == 1 and unicode.is_letter(letter.char_list()[0])
}

fn Initial.is_level_with(self, row: Row) -> Bool { 2 * (row.middle - @middle).abs() <= @height }

fn Initial.follows(self, quote: Row) -> Bool {
  @is_level_with(quote) and quote.left() < @word.left and @word.left - quote.right() < em
}

// Gives the letter to the top row beside it, or returns false if it isn't a drop capital.
fn place(edit rows: List<Row>, initial: Initial) -> Bool {
  beside = rows_beside(rows, initial)
  size = percentile(beside.filter_map(i => rows[i].size), 50) else return false
  if not is_twice(initial.height, size) or beside.any(i => rows[i].is_beside_capital) {
    return false
  }

  rows[beside[0]].capital = Capital { word: initial.word, lines: beside.size }
  for i in beside { rows[i].is_beside_capital = true }
  true
}

// A letter's box can be much larger than its ink. So a row may be tucked a little way into it, and
// it may reach down to a row that runs under the letter, or up to a centered heading.
fn rows_beside(rows: [Row], initial: Initial) -> List<Int> {
  edge = initial.word.right - (initial.word.right - initial.word.left) / 4
  level = indexes_of(rows).filter(i => initial.is_level_with(rows[i]) and rows[i].left() > edge)
  nearest = level.map(i => rows[i].left()).min() else return []
  level.filter(i => rows[i].left() < nearest + 3 * em)
}
