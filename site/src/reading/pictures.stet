// Finds where a paragraph runs on past a picture. A file shows one only as white space, which may
// have a caption in it.
import ./contents { is_contents_entry }
import ./endings { breaks_off }
import ./rows { Row, Sheet }
import ./text_type { TextType }
import ./tolerances { tolerance }
import ./type_sizes { is_small }
import ../setting/manuscript { is_chapter_line }

// `is_set_off` says that the row has a little white above it, or the page's edge.
data Spot { sheet: Int, row: Int, is_set_off: Bool }

pub fn flag_pictures(edit sheets: List<Sheet>, measure: Int, text: TextType) {
  // A file that numbers its lines may measure from the foot of the page.
  var by_middles = text.by_middles(sheets)
  by_middles.leading = by_middles.leading.abs()
  var spots = List<Spot>()
  for at, edit sheet in sheets {
    spots.push(Spot { sheet: at, row: 0, is_set_off: true })
    for i in 1..sheet.rows.size {
      step = (sheet.rows[i].middle - sheet.rows[i - 1].middle).abs()
      spots.push(Spot { sheet: at, row: i, is_set_off: by_middles.has_some_white(step) })
      sheet.rows[i].has_unnumbered_white =
        sheet.rows[i].number is not none and by_middles.has_blank_line(step)
    }
  }

  var at = 0
  while at < spots.size - 1 {
    length = caption_length(sheets, spots[at..], measure, text.size)
    at += 1
    if length is some(lines) {
      for spot in spots[at..at + lines] { sheets[spot.sheet].rows[spot.row].is_caption = true }
      at += lines
      sheets[spots[at].sheet].rows[spots[at].row].runs_on = true
    }
  }
}

// If the first row's paragraph runs on past white space, how many rows of caption come between.
fn caption_length(sheets: [Sheet], spots: [Spot], measure: Int, text_size: Int?) -> Int? {
  above = row_at(sheets, spots[0])
  if not spots[1].is_set_off or not is_unfinished(above, measure) { return none }

  // Small type isn't a caption to text that's as small.
  length = try spots[1..].find_where(spot => {
    size = row_at(sheets, spot).size
    not is_small(size, text_size) or not is_small(size, above.size)
  })

  next = spots[1 + length]
  if next.is_set_off and can_follow(above, row_at(sheets, next), measure) { length } else { none }
}

fn row_at(sheets: [Sheet], spot: Spot) -> read Row { sheets[spot.sheet].rows[spot.row] }

// A signature that's ranged to the right reaches the margin, but isn't a full line.
fn is_unfinished(row: Row, measure: Int) -> Bool {
  is_full = row.right() >= measure - tolerance and 3 * row.left() < measure
  is_full and breaks_off(row.words) and not is_contents_entry(row)
}

// It's a line of the same text, at the margin.
fn can_follow(above: Row, row: Row, measure: Int) -> Bool {
  is_title = row.right() < measure - tolerance and is_chapter_line(row.text())
  row.left() <= tolerance
    and not is_small(above.size, row.size)
    and not is_small(row.size, above.size)
    and not is_title
    and not is_contents_entry(row)
}
