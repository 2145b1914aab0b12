// Gathers a file's loose words into the rows that they're printed in.
import ./capitals { gather_around_capitals }
import ./percentiles { percentile }
import ./rows { Row, Sheet, Source }
import ./text_type { usual_leading }
import ./tolerances { rounding }
import ./word_table { WordBox }
import ../rules/book { Word }
import ../setting/metrics { width_of }

// The middles of a row's words differ by up to this, as a note's number stands higher than the
// rest.
pub const row_reach = usual_leading / 3

pub fn sheets_of(boxes: [WordBox]) -> List<Sheet> {
  // The type's size is estimated from how wide these words would be in Times.
  scale = F64(boxes.sum(box => width_of(box.text))) / boxes.sum(box => box.width)
  var pages = Map<Int, List<Int>>()
  for at, box in boxes { pages.get_or_insert(box.page, []).push(at) }
  pages
    .map((page, on_page) => Sheet { page, rows: rows_of(boxes, on_page, scale) })
    .sorted_by(sheet => sheet.page)
}

fn scaled(length: F64, scale: F64) -> Int {
  (length * scale).round().to_int_clamped(-1 << 30, 1 << 30)
}

fn rows_of(boxes: [WordBox], on_page: [Int], scale: F64) -> List<Row> {
  gather_around_capitals(on_page.map(at => row_of(boxes[at], at, scale)).sorted_by(row => row.y))
}

// Joins rows of one word, which are in order down the page, into the rows that are printed.
pub fn gather(singles: [Row]) -> List<Row> {
  row_ranges(singles.map(single => single.y)).map(((start, end)) => joined(singles[start..end]))
}

// Given the depths of a page's words in order, says where each row's begin and end among them.
pub fn row_ranges(depths: [Int]) -> List<(Int, Int)> {
  var ranges = List<(Int, Int)>(), start = 0
  for end in 1..=depths.size {
    if end == depths.size or depths[end] - depths[end - 1] > row_reach {
      ranges.push((start, end))
      start = end
    }
  }

  ranges
}

fn joined(singles: [Row]) -> Row {
  Row {
    ..singles[0],
    middle: singles[singles.size / 2].middle,
    size: percentile(singles.filter_map(single => single.size), 50),
    words: singles.map(single => single.words[0]).sorted_by(word => word.left),
    sources: singles.map(single => single.sources[0]),
  }
}

fn row_of(box: WordBox, at: Int, scale: F64) -> Row {
  word = Word {
    text: box.text,
    left: scaled(box.left, scale),
    right: scaled(box.left + box.width, scale),
  }

  (number, y, middle, size): (Int?, Int, Int, Int?) = match box.depth {
    :line(number, top, height) => {
      (y, size) = (number * usual_leading, size_of(height else 0.0, scale))
      middle = (top.map(it => scaled(it, scale)) else y) + (size else 0) / 2
      (number, y, middle, size)
    }
    :box(top, height) => {
      y = scaled(top + height / 2.0, scale)
      (none, y, y, size_of(height, scale))
    }
  }

  source = Source { box: at, left: word.left, middle, size }
  Row { number, y, middle, size, words: [word], sources: [source] }
}

// A height of nothing says no more than a missing one.
fn size_of(height: F64, scale: F64) -> Int? {
  size = scaled(height, scale)
  if size > rounding { size } else { none }
}
