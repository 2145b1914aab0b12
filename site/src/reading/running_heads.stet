// Finds the running heads, feet and folios that show what they are by repeating. Those may have two
// lines, or be close to the text.
import unicode
import ./page_numbers { is_page_number }
import ./rows { Row, Sheet }
import ./text_type { TextType, text_type_of }
import ./tolerances { rounding }

type Edge = head | foot

// The rows at a page's edge, from the outside in. `lengths` says how many of them could be a head,
// which may be one, two, either or neither.
data Brim { heights: List<Int>, wordings: List<Text>, lengths: List<Int>, row_count: Int }

const most_lines = 2
const fewest_pages = 3

// Type of one size can be measured as this much larger in a scan.
const size_error = 45

// Heights are in tenths of a line, and are the same if they're less than half a line apart.
const height_slack = 4

// Returns the rows, and may leave a sheet with none. If a file numbers its lines, all count.
pub fn take_running_heads(edit sheets: List<Sheet>) -> List<Row> {
  if sheets[0].rows[0].number is not none { return [] }
  text = text_type_of(sheets, row => row.middle)
  var taken = List<Row>()
  for edge in Edge.all {
    // A printer's slug repeats too, and may have a head inside it.
    loop {
      lengths = head_lengths(sheets.map(sheet => brim_of(sheet.rows, edge, text)))
      if lengths.sum() == 0 or lengths.sum() == sheets.sum(sheet => sheet.rows.size) { break }
      for i, edit sheet in sheets {
        for _ in 0..lengths[i] { taken.push(sheet.rows.remove(edge.index_in(sheet.rows, 0))) }
      }
    }
  }

  taken
}

fn Edge.index_in(self, rows: [Row], inward: Int) -> Int {
  if self == :head { inward } else { rows.size - 1 - inward }
}

fn brim_of(rows: [Row], edge: Edge, text: TextType) -> Brim {
  var brim = Brim { heights: [], wordings: [], lengths: [], row_count: rows.size }
  for inward in 0..min(most_lines, rows.size) {
    at = edge.index_in(rows, inward)
    if excess(rows[at], text) > size_error { break }
    brim.heights.push((10 * rows[at].middle).floor_div(max(text.leading, 1)))
    brim.wordings.push(letters_of(rows[at]))
    below = if edge == :head { at + 1 } else { at }
    if inward + 1 == rows.size or are_set_off(rows[below - 1], rows[below], text) {
      brim.lengths.push(inward + 1)
    }
  }

  brim
}

// How much larger a row's type is than the text's.
fn excess(row: Row, text: TextType) -> Int {
  if row.size is some(size) and text.size is some(usual) { size - usual } else { 0 }
}

// Whether there's a fifth of a line more white between two rows than between lines of text. This
// isn't `has_some_white`, since just a fifth is enough for a head, and since it measures the white
// itself, which a head in small type has more of at the same step.
fn are_set_off(above: Row, below: Row, text: TextType) -> Bool {
  extra_type = (excess(above, text) + excess(below, text)) / 2
  extra_white = below.middle - above.middle - text.leading - extra_type
  5 * (extra_white + rounding) >= text.leading
}

// What a row says, numbers aside.
fn letters_of(row: Row) -> Text {
  var letters = ""
  for word in row.words {
    if is_page_number(word.text.lower_ascii()) { continue }
    for letter in word.text.chars {
      if unicode.is_letter(letter) { letters.push_char(letter) }
    }
  }

  letters
}

// How many rows each page's head has. One that's at the height of the others needn't repeat.
fn head_lengths(brims: [Brim]) -> List<Int> {
  heights = head_heights(brims)
  brims.map(brim => {
    brim.heights
        .find_last_where(height => heights.has(height))
        .map(inmost => brim.lengths.first_where(length => length > inmost) else 0)
      else 0
  })
}

// The heights at which most pages have a line of what could be a head, and repeats.
fn head_heights(brims: [Brim]) -> Set<Int> {
  var printings = Map<List<Text>, Int>()
  for brim in brims {
    for length in brim.lengths { printings.get_or_insert(brim.wordings[..length], 0) += 1 }
  }

  var pages_at = Map<Int, Set<Int>>()
  for page, brim in brims {
    // A page that has nothing else doesn't show that these are set off from its text.
    length = brim.lengths.last_where(length => {
      length < brim.row_count
        and printings.get(brim.wordings[..length]) is some(count)
        and count > 1
    }) else continue

    for height in brim.heights[..length] {
      for near in height - height_slack..=height + height_slack {
        pages_at.get_or_insert(near, Set<Int>()).add(page)
      }
    }
  }

  pages_at.retain((_, pages) => 2 * pages.size > brims.size and pages.size >= fewest_pages)
  Set.of(pages_at.keys())
}
