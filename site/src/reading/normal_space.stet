// Works out how wide a word space is when it hasn't been stretched.
import ./percentiles { percentile }
import ./rows { Row, Sheet }
import ./tolerances { in_line, rounding, tolerance }
import ./type_sizes { is_small }
import ../rules/book { em }
import ../setting/metrics { normal_space }

// A row's edges, and its spaces if they have a say. `inset` is how far it stops from the right
// margin.
data Outline { indent: Int, inset: Int, gaps: List<Int> }

pub data NormalSpace { width: Int, is_guess: Bool = false }

// Short lines aren't justified, so they show the normal space. A few of them could be titles or
// captions, so then only the last lines of paragraphs are trusted. If there are too few of those,
// the narrower gaps of the whole file have to do.
pub fn normal_space_of(sheets: [Sheet], measure: Int, text_size: Int?) -> NormalSpace {
  rows = without_quotations(outlines(sheets, measure, text_size))
  if usual_space(rows.filter(row => row.is_short()), fewest: 20) is some(width) {
    return NormalSpace { width }
  }

  // No justified line is tight by a third, so a last line with such wide spaces was spaced out.
  guess = percentile(rows.flat_map(row => row.gaps), 25) else normal_space
  natural = last_lines(rows).filter(row => 2 * row.gaps.sum() <= 3 * guess * row.gaps.size)
  if usual_space(natural, fewest: 3) is some(width) { return NormalSpace { width } }
  NormalSpace { width: guess, is_guess: true }
}

// In a scan each gap is a whole number of pixels, so this goes by each row's average.
fn usual_space(rows: [Outline], fewest: Int = 1) -> Int? {
  spaces = rows.flat_map(row => row.gaps.map(_ => row.average_gap()))
  if spaces.size < fewest { none } else { percentile(spaces, 50) }
}

fn last_lines(rows: [Outline]) -> List<Outline> {
  var found = List<Outline>()
  for i in 1..rows.size {
    row = rows[i]
    if row.is_short() and not row.is_indented() and not rows[i - 1].is_short() { found.push(row) }
  }

  found
}

pub fn paragraph_indent_of(sheets: [Sheet], measure: Int, text_size: Int?) -> Int? {
  paragraph_indent(outlines(sheets, measure, text_size))
}

fn outlines(sheets: [Sheet], measure: Int, text_size: Int?) -> List<Outline> {
  sheets.flat_map(sheet => sheet.rows.map(row => outline(row, measure, text_size)))
}

// A gap of over two ems is no word space, but parts two columns or comes before a page number.
// Small type has smaller spaces than the text.
fn outline(row: Row, measure: Int, text_size: Int?) -> Outline {
  gaps = row.gaps()
  has_say = gaps.all(gap => gap <= 2 * em) and not is_small(row.size, text_size)
  Outline {
    indent: if row.is_beside_capital { 0 } else { row.left() },
    inset: measure - row.right(),
    gaps: if has_say { gaps } else { [] },
  }
}

fn Outline.average_gap(self) -> Int { (@gaps.sum() + @gaps.size / 2) / @gaps.size }

fn Outline.is_short(self) -> Bool { @inset > tolerance }

fn Outline.is_indented(self) -> Bool { @indent > tolerance }

fn short_gaps(rows: [Outline]) -> List<Int> {
  rows.filter(row => row.is_short()).flat_map(row => row.gaps)
}

// Leaves out the justified rows of indented quotations. Lines of dialogue or verse can happen to
// have the same shape, but then their spaces are those of the other short lines.
fn without_quotations(rows: [Outline]) -> List<Outline> {
  indent = paragraph_indent(rows)
  indexes = List.filled_by(rows.size, i => i)
  unquoted = indexes.filter(i => not looks_quoted(rows, i, indent)).map(i => rows[i])
  plain = percentile(short_gaps(unquoted), 50)
  indexes
    .filter(i => not looks_quoted(rows, i, indent) or has_spaces_of(rows[i], plain, indent))
    .map(i => rows[i])
}

// With no other short lines to go by, one at the paragraph indent is taken for dialogue.
fn has_spaces_of(row: Outline, plain: Int?, indent: Int?) -> Bool {
  space = plain else return row.may_be_at(indent)

  // A scan is measured in pixels, so spaces that were set equal come out a little different.
  5 * (row.gaps.sum() - space * row.gaps.size).abs() <= space * row.gaps.size
    and row.gaps.any(gap => gap <= space + rounding)
    and row.gaps.any(gap => gap >= space - rounding)
}

fn paragraph_indent(rows: [Outline]) -> Int? {
  var indents = List<Int>()
  for i in 1..rows.size {
    first = rows[i - 1]
    if first.is_indented() and not first.is_short() and not rows[i].is_indented() {
      indents.push(first.indent)
    }
  }

  percentile(indents, 50)
}

// If the book doesn't show what its paragraph indent is, it may be any.
fn Outline.may_be_at(self, indent: Int?) -> Bool {
  (@indent - (indent else @indent)).abs() <= in_line
}

// Whether a row is indented along with the one before or after it, and fills out its narrower
// measure.
fn looks_quoted(rows: [Outline], at: Int, indent: Int?) -> Bool {
  row = rows[at]
  if not row.is_indented() or (row.may_be_at(indent) and not row.is_short()) { return false }
  [at - 1, at + 1].any(
    i => rows.get(i) is some(other)
      and other.is_indented()
      and (other.indent - row.indent).abs() <= 3 * em
      and (row.inset <= row.indent + tolerance or (row.inset - other.inset).abs() <= in_line)
  )
}
