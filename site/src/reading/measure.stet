// Finds each page's margins, and the width of a full line.
import ./endings { ends_sentence }
import ./percentiles { percentile }
import ./rows { Sheet }
import ./tolerances { in_line, tolerance }
import ../rules/book { Word }

// At 300 to the inch, a scan's pixel is no more than this.
const pixel = 35

// `filled` has both edges of the pages that show theirs, and `usual` has the left margin of each
// side of the spine.
pub type Margins { width: Int, filled: Map<Int, (Int, Int)>, usual: List<Int> }

fn Margins.left_on(self, page: Int) -> Int { @filled.get(page)?.0 else @usual[page % 2] }

// Punctuation may hang past either edge of a page's text, so each is checked against the other.
pub fn Margins.on(self, page: Int) -> (Int, Int) {
  (left, right) = @filled.get(page) else (@left_on(page), @left_on(page) + @width)
  (max(left, right - @width), min(right, left + @width))
}

// Two lines end at its right edge, and not just by having the same words, as titles might.
pub fn is_justified(sheet: Sheet) -> Bool {
  edge = rightmost(sheet)
  sheet.rows.count(row => (row.right() - edge).abs() <= in_line / 2) >= 2
    and sheet.rows.first_where(row => row.words.size > 1)?.gaps() is some([space, ..])
    and sheet.rows.any(row => row.gaps().any(gap => (gap - space).abs() > 2 * pixel))
}

// Has every word measured from its page's left margin, and returns the measure.
pub fn align_with_margins(edit sheets: List<Sheet>) -> Int {
  full_extent = full_extent_of(sheets, _ => true)
  remove_margins(edit sheets, margins_of(sheets, full_extent))
  measure_of(sheets, full_extent)
}

// A drop capital may hang out into the margin, so it only counts if no row runs under it.
fn leftmost(sheet: Sheet) -> Int {
  left = sheet.rows.map(row => row.left()).min() else 0
  sheet.rows.filter_map(row => row.capital?.word).first_where(word => word.right <= left)?.left
    else left
}

// A line may stick out past the edge at which most of a page's lines run on to the next.
fn rightmost(sheet: Sheet) -> Int {
  (rows, left) = (sheet.rows, leftmost(sheet))
  furthest = rows.map(row => row.right()).max() else 0
  var ends = List<Int>()
  for i in 1..rows.size {
    if rows[i].left() <= left + tolerance { ends.push(rows[i - 1].right()) }
  }

  edge = percentile(ends, 50) else return furthest
  at_edge = ends.count(end => (end - edge).abs() <= in_line / 2)
  sticking_out = rows.count(row => row.right() > edge + tolerance)
  if 2 * at_edge > ends.size and at_edge >= 3 * max(sticking_out, 1) { edge } else { furthest }
}

fn extent(sheet: Sheet) -> Int { rightmost(sheet) - leftmost(sheet) }

// A page has a say for each of its lines, so that title pages can't outvote the text.
pub fn full_extent_of(sheets: [Sheet], has_say: fn(Sheet) -> Bool) -> Int {
  var extents = List<Int>()
  for sheet in sheets {
    if has_say(sheet) { extents.grow_by(sheet.rows.size, extent(sheet)) }
  }

  max(percentile(extents, 75) else 0, 1)
}

// Full lines are measured a little differently. The measure is no more than the shortest of those
// that plainly are full, so that a last line which was justified reaches it too.
fn measure_of(sheets: [Sheet], full_extent: Int) -> Int {
  var least = full_extent - pixel
  for sheet in sheets {
    for row in sheet.rows {
      if row.right() >= full_extent - in_line / 2 and not ends_sentence(row.words) {
        least = min(least, row.right())
      }
    }
  }

  max(least, 1)
}

// A page that's filled from side to side shows its own margin. Any other is taken to have the same
// as the filled pages on its side of the spine.
pub fn margins_of(sheets: [Sheet], full_extent: Int) -> Margins {
  filled = sheets.filter_map(sheet => {
    if is_filled(sheet, full_extent) {
      (sheet.page, leftmost(sheet), rightmost(sheet))
    } else {
      none
    }
  })

  either_side = percentile(filled.map(it => it.1), 50) else 0
  usual = [0, 1].map(side => {
    percentile(filled.filter(it => it.0 % 2 == side).map(it => it.1), 50)
      else margin_of_run_on(sheets, side, full_extent)
      else either_side
  })

  Margins { width: full_extent, filled: Map.of(filled, it => (it.0, (it.1, it.2))), usual }
}

fn remove_margins(edit sheets: List<Sheet>, margins: Margins) {
  for edit sheet in sheets {
    margin = margins.left_on(sheet.page)
    for edit row in sheet.rows {
      row.words = row.words.map(word => from_margin(word, margin))
      if edit row.capital is some(capital) { capital.word = from_margin(capital.word, margin) }
    }
  }
}

// A line that goes on with a sentence from the page before begins at the margin.
fn margin_of_run_on(sheets: [Sheet], side: Int, full_extent: Int) -> Int? {
  for i in 1..sheets.size {
    (before, sheet) = (sheets[i - 1], sheets[i])
    last = before.rows[before.rows.size - 1]
    runs_on =
      last.right() - leftmost(before) >= full_extent - tolerance and not ends_sentence(last.words)
    if sheet.page % 2 == side and runs_on { return leftmost(sheet) }
  }

  none
}

fn from_margin(word: Word, margin: Int) -> Word {
  Word { ..word, left: word.left - margin, right: word.right - margin }
}

fn is_filled(sheet: Sheet, full_extent: Int) -> Bool {
  (extent(sheet) - full_extent).abs() <= tolerance
}
