// Finds the running heads, folios and printer's slugs that stand alone, above or below where the
// pages have their text. These needn't repeat, and are found even in a short file.
import unicode
import ./endings { ends_sentence }
import ./percentiles { percentile }
import ./rows { Row, Sheet }
import ./text_type { TextType }
import ./tolerances { tolerance }
import ./type_sizes { is_large, is_small }

// Where the pages have their text, and how wide that is.
data Block { top: Int, bottom: Int, width: Int, text_size: Int? }

// A page's rows that have another close above or below them. `carries_on` says that they begin in
// the middle of a sentence, and so as high up as text goes. `breaks_off` says that they end in one.
data Cluster { ys: List<Int>, width: Int, carries_on: Bool, breaks_off: Bool }

// If a file numbers its lines, all count.
pub fn flag_furniture(edit sheets: List<Sheet>, text: TextType) {
  if sheets[0].rows[0].number is not none { return }
  clusters = sheets.map(sheet => cluster_of(sheet.rows, text))
  slack = text.leading / 2
  block = Block {
    top: (percentile(clusters.filter_map(cluster => cluster.ys.first()), 10) else return) - slack,
    bottom: (percentile(clusters.filter_map(cluster => cluster.ys.last()), 90) else return) + slack,
    width: clusters.map(cluster => cluster.width).max() else return,
    text_size: text.size,
  }

  // In a file of a few pages, or of short chapters, no page may show how far the text can reach.
  full_pages = min(
    clusters.count(cluster => cluster.carries_on),
    clusters.count(cluster => cluster.breaks_off),
  )
  shows_block = full_pages > max(sheets.size / 10, 2)
  is_one_page = sheets.size == 1
  for i, edit sheet in sheets {
    (top, bottom) = if shows_block { (block.top, block.bottom) } else { block.reach_on(sheet) }
    for edit row in sheet.rows {
      is_outside = not (top <= row.y <= bottom or clusters[i].ys.has(row.y))
      row.is_furniture =
        is_outside and (not is_one_page or block.is_head_or_folio(row, clusters[i]))
    }
  }
}

// With no other page to go by, a row is kept unless it could hardly be anything else.
fn Block.is_head_or_folio(self, row: Row, cluster: Cluster) -> Bool {
  if row.y > @bottom { return row.is_only_a_number() }
  cluster.carries_on or is_small(row.size, @text_size)
}

// The block's top and bottom, stretched to take in the rows of this page that read as text.
fn Block.reach_on(self, sheet: Sheet) -> (Int, Int) {
  first = sheet.rows.first_where(row => is_large(row.size, @text_size) or @reads_as_prose(row))?.y
  last = sheet.rows.last_where(row => @reads_as_prose(row))?.y
  (min(@top, first else @top), max(@bottom, last else @bottom))
}

// A head that has its folio at the far margin may be as wide as a line, but it has one great gap.
fn Block.reads_as_prose(self, row: Row) -> Bool {
  width = row.right() - row.left()
  is_full = 5 * width > 4 * @width and row.gaps().all(gap => 4 * gap < width)
  not is_small(row.size, @text_size)
    and not row.is_only_a_number()
    and (is_full or ends_sentence(row.words))
}

fn cluster_of(rows: [Row], text: TextType) -> Cluster {
  kept = List.filled_by(rows.size, i => i).filter(i => is_in_company(rows, i, text))
  margin = kept.map(i => rows[i].left()).min() else 0
  Cluster {
    ys: kept.map(i => rows[i].y),
    width: (kept.map(i => rows[i].right()).max() else 0) - margin,
    carries_on: kept.first() is some(i)
      and rows[i].left() <= margin + tolerance
      and begins_in_lower_case(rows[i]),
    breaks_off: kept.last_where(i => not is_small(rows[i].size, text.size)) is some(i)
      and not ends_sentence(rows[i].words),
  }
}

fn is_in_company(rows: [Row], at: Int, text: TextType) -> Bool {
  (at > 0 and not text.are_apart(rows[at - 1], rows[at]))
    or (at + 1 < rows.size and not text.are_apart(rows[at], rows[at + 1]))
}

fn begins_in_lower_case(row: Row) -> Bool { unicode.is_lower(row.words[0].text.char_list()[0]) }

// Returns how many rows were flagged.
pub fn remove_furniture(edit sheets: List<Sheet>) -> Int {
  count = sheets.sum(sheet => sheet.rows.count(row => row.is_furniture))
  for edit sheet in sheets { sheet.rows.retain(row => not row.is_furniture) }
  sheets.retain(sheet => not sheet.rows.is_empty())
  count
}
