// Finds footnotes: the rows at the foot of a page, below white space under its text, whose type is
// no more than nine tenths of the text's size.
import unicode
import ./contents { is_contents_entry }
import ./page_numbers { is_page_number }
import ./rows { Row, Sheet, furniture_of, percentile, rounding, usual_leading }
import ../rules/book { em }

// What most of the book's text is like. `foot` is where most pages begin to have a folio or a
// running foot, if they do.
data Usual { size: Int, leading: Int, foot: Int? }

// Moves each sheet's footnotes out of its rows.
pub fn set_aside_footnotes(edit sheets: List<Sheet>) {
  size = text_size(sheets) else return
  leading = text_leading(sheets, size)
  furniture = furniture_of(sheets, leading)
  usual = Usual { size, leading, foot: usual_foot(sheets, furniture) }
  for i, edit sheet in sheets {
    (start, end) = between_furniture(sheet.rows, furniture[i], usual)
    first = start + text_length(sheet.rows[start..end], usual)
    sheet.footnotes = sheet.rows[first..end]
    sheet.rows.remove_range(first, end)
  }
}

fn is_small(size: Int?, text_size: Int) -> Bool {
  size is some(it) and 10 * (it - rounding) <= 9 * text_size
}

// It's taken from high up, since a learned book may have more words in its notes than in its text.
fn text_size(sheets: [Sheet]) -> Int? {
  var sizes = List<Int>()
  for sheet in sheets {
    for row in sheet.rows { sizes.grow_by(row.words.size, row.size else continue) }
  }

  percentile(sizes, 75)
}

fn text_leading(sheets: [Sheet], size: Int) -> Int {
  var steps = List<Int>()
  for sheet in sheets {
    for i in 1..sheet.rows.size {
      if not is_small(sheet.rows[i].size, size) { steps.push(step_to(sheet.rows, i)) }
    }
  }

  percentile(steps, 40) else usual_leading
}

fn step_to(rows: [Row], at: Int) -> Int { rows[at].middle - rows[at - 1].middle }

// Footnotes often have only half a line of white above them.
fn is_below_white(rows: [Row], at: Int, usual: Usual) -> Bool {
  at > 0 and step_to(rows, at) * 10 > usual.leading * 12
}

fn usual_foot(sheets: [Sheet], furniture: [List<Int>]) -> Int? {
  var feet = List<Int>()
  for i, sheet in sheets {
    text = sheet.rows.first_where(row => not furniture[i].has(row.y)) else continue
    feet.push(furniture[i].first_where(y => y > text.y) else continue)
  }

  // Half of the pages have to have one, and at least two.
  feet.sorted().get(max((sheets.size - 1) / 2, 1))
}

// The indexes of the rows that are under any running head and over any folio, up to the second.
fn between_furniture(rows: [Row], furniture: [Int], usual: Usual) -> (Int, Int) {
  start = rows.find_where(row => not furniture.has(row.y)) else return (0, 0)
  var end = rows.size
  while end > start and is_foot(rows, end - 1, furniture, usual) { end -= 1 }
  (start, end)
}

// A footnote of one line can stand alone below the text, just as a folio or a running foot does.
fn is_foot(rows: [Row], at: Int, furniture: [Int], usual: Usual) -> Bool {
  row = rows[at]
  if not is_small(row.size, usual.size) { return furniture.has(row.y) or is_only_a_number(row) }
  if is_only_a_number(row) { return is_below_white(rows, at, usual) }
  furniture.has(row.y) and usual.foot is some(foot) and row.y > foot - usual.leading / 2
}

fn is_only_a_number(row: Row) -> Bool {
  row.words.all(
    word => is_page_number(word.text) or not word.text.char_list().any(unicode.is_letter)
  )
}

// How many of a page's rows come before its footnotes. The size of its text is the page's own, and
// no heading's, so that an index or a contents page in small type isn't taken for footnotes.
fn text_length(rows: [Row], usual: Usual) -> Int {
  margin = rows.map(row => row.left()).min() else 0
  sizes = rows.filter_map(row => if row.left() <= margin + 3 * em { row.size } else { none })
  size = sizes.filter(it => not is_small(usual.size, it)).max() else return rows.size

  var length = rows.size
  for at in reverse 0..rows.size {
    if not is_small(rows[at].size, size) or is_contents_entry(rows[at]) { break }
    if is_below_white(rows, at, usual) { length = at }
  }

  length
}
