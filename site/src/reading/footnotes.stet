// Finds footnotes: the rows at the foot of a page, below white space under its text, whose type is
// no more than nine tenths of the text's size.
import ./contents { is_contents_entry }
import ./rows { Row, Sheet }
import ./text_type { TextType }
import ./type_sizes { is_small }
import ../rules/book { em }

// Returns how many rows there were.
pub fn remove_footnotes(edit sheets: List<Sheet>, text: TextType) -> Int {
  if text.size is none { return 0 }
  (by_middles, foot) = (text.by_middles(sheets), usual_foot(sheets))
  var count = 0
  for edit sheet in sheets { count += remove_from(edit sheet.rows, by_middles, foot) }
  count
}

fn remove_from(edit rows: List<Row>, text: TextType, foot: Int?) -> Int {
  start = rows.find_where(row => not row.is_furniture) else return 0
  var end = rows.size
  while end > start and is_foot(rows, end - 1, text, foot) { end -= 1 }
  first = start + text_length(rows[start..end], text)
  if first == end { return 0 }

  // What's above a footnote is text, however it stands, and what's under one is furniture.
  for i in start..rows.size { rows[i].is_furniture = i >= end }
  rows.remove_range(first, end)
  end - first
}

// Footnotes often have only half a line of white above them.
fn is_below_white(rows: [Row], at: Int, text: TextType) -> Bool {
  at > 0 and text.has_some_white(rows[at].middle - rows[at - 1].middle)
}

// Where most pages begin to have a folio or a running foot, if they do.
fn usual_foot(sheets: [Sheet]) -> Int? {
  feet = sheets.filter_map(sheet => {
    start = try sheet.rows.find_where(row => not row.is_furniture)
    sheet.rows[start..].first_where(row => row.is_furniture)?.y
  })

  // Half of the pages have to have one, and at least two.
  feet.sorted().get(max((sheets.size - 1) / 2, 1))
}

// A footnote of one line can stand alone below the text, just as a folio or a running foot does.
fn is_foot(rows: [Row], at: Int, text: TextType, foot: Int?) -> Bool {
  row = rows[at]
  if not is_small(row.size, text.size) { return row.is_furniture or row.is_only_a_number() }
  if row.is_only_a_number() { return is_below_white(rows, at, text) }
  row.is_furniture and foot is some(y) and row.y > y - text.leading / 2
}

// How many of a page's rows come before its footnotes. The size of its text is the page's own, and
// no heading's, so that an index or a contents page in small type isn't taken for footnotes.
fn text_length(rows: [Row], text: TextType) -> Int {
  margin = rows.map(row => row.left()).min() else 0
  uncentered = rows.filter(row => row.is_beside_capital or row.left() <= margin + 3 * em)
  sizes = uncentered.filter_map(row => row.size)
  largest = sizes.filter(it => not is_small(text.size, it)).max() else return rows.size
  size = text.size.map(usual => min(largest, usual))

  var length = rows.size
  for at in reverse 0..rows.size {
    if not is_small(rows[at].size, size) or is_contents_entry(rows[at]) { break }
    if is_below_white(rows, at, text) { length = at }
  }

  length
}
