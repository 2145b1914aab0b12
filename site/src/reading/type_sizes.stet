// How large the text's type is, and what counts as smaller or larger than that.
import ./percentiles { percentile }
import ./rows { Sheet }
import ./tolerances { rounding }

// A quarter of this is more words than a heading has, and no more than two lines of text have.
const opening_words = 60

// The text's size, if the file gives heights. A learned book may have far more words in its notes
// than in its text, so this goes by the words at the top of each page, and by the larger of those.
pub fn text_size_of(sheets: [Sheet]) -> Int? {
  percentile(sheets.flat_map(sheet => word_sizes(sheet).first_items(opening_words).list()), 75)
}

fn word_sizes(sheet: Sheet) -> List<Int> {
  var sizes = List<Int>()
  for row in sheet.rows { sizes.grow_by(row.words.size, row.size else continue) }
  sizes
}

// Whether one size is no more than nine tenths of another.
pub fn is_small(size: Int?, beside: Int?) -> Bool {
  size is some(small) and beside is some(large) and 10 * (small - rounding) <= 9 * large
}

pub fn is_large(size: Int?, beside: Int?) -> Bool { is_small(beside, size) }

pub fn is_twice(height: Int, size: Int) -> Bool { height + rounding >= 2 * size }
