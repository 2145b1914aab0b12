// Finds the words that are no part of any line: a stamp across the page, or a speck in a scan.
import unicode
import ./capitals { may_be_in_capital }
import ./draft { Draft, remove_boxes }
import ./gathering { row_ranges, row_reach, sheets_of }
import ./ink { with_heights_of_type }
import ./margin_numbers { find_margin_numbers }
import ./rows { Row, Sheet, Source }
import ./text_type { TextType, leading_of }
import ./type_sizes { is_twice, text_size_of }
import ./word_table { WordBox }
import ../rules/book { em }

// Some marks hide others, so this goes on until it finds none. A mark has a say in the em and in
// what the heights mean, so those are worked out again each time.
pub fn without_stray_marks(take words: List<WordBox>) -> Draft {
  loop {
    draft = Draft(with_heights_of_type(words))
    marks = find_stray_marks(draft.sheets, draft.boxes)
    if marks.is_empty() { return draft }
    remove_boxes(edit words, marks)
  }
}

// A large letter comes last, since it may prove to be a drop capital once the rest have gone.
fn find_stray_marks(sheets: [Sheet], boxes: [WordBox]) -> List<Source> {
  if boxes.any(box => box.depth is :line(_, none, _)) { return [] }
  text_size = text_size_of(sheets)
  tall = sheets.flat_map(sheet => stamps_on(sheet, text_size))
  stamps = tall.filter(it => not may_be_in_capital(boxes[it.box].text))
  if not stamps.is_empty() { return stamps }

  letters = Set.of(tall.map(it => it.box))
  specks = specks_in(sheets, text_size).filter(it => not letters.has(it.box))
  if specks.is_empty() { without_capitals(tall, sheets, boxes) } else { specks }
}

// A number in the margin can hide a drop capital, so the rows are gathered again without those.
fn without_capitals(letters: [Source], sheets: [Sheet], boxes: [WordBox]) -> List<Source> {
  if letters.is_empty() { return [] }
  numbers = Set.of(find_margin_numbers(sheets).flatten().map(it => it.box))
  others = List.filled_by(boxes.size, at => at).filter(at => not numbers.has(at))
  rows = sheets_of(others.map(at => boxes[at])).flat_map(sheet => sheet.rows)
  in_rows = Set.of(rows.flat_map(row => row.sources.map(it => others[it.box])))
  letters.filter(letter => in_rows.has(letter.box))
}

// A drop capital isn't in any row, so it isn't among these.
fn stamps_on(sheet: Sheet, text_size: Int?) -> List<Source> {
  tall = sheet.rows.flat_map(row => row.sources.filter(word => is_double(word.size, text_size)))
  if tall.is_empty() { return [] }

  // The rows aren't to be trusted, since a stamp can join two of them into one.
  words = sheet.rows.flat_map(row => row.sources)
  text = words.filter(it => not is_double(it.size, text_size) and not is_double(text_size, it.size))
  middles = text.map(word => word.middle).sorted()
  lines = row_ranges(middles).map(((start, end)) => middles[(start + end) / 2])
  tall.filter(word => {
    lines.count(middle => word.size is some(height) and 2 * (middle - word.middle).abs() <= height)
      >= 2
  })
}

fn is_double(size: Int?, beside: Int?) -> Bool {
  size is some(large) and beside is some(small) and is_twice(large, small)
}

// Where a row is. It `is_lone` if each of its words would make a line by itself, and `is_tiny` if
// it's too small to be a line of text as well.
data Tier { at: Int, middle: Int, size: Int, is_lone: Bool, is_tiny: Bool }

fn specks_in(sheets: [Sheet], text_size: Int?) -> List<Source> {
  pages = sheets.map(sheet => tiers_of(sheet, text_size))

  // A scan may have so many specks that they'd halve the leading.
  lines = pages.map(tiers => with_room(tiers).map(tier => tier.at))
  text = TextType {
    size: text_size,
    leading: leading_of(sheets, lines, text_size, row => row.middle),
  }

  var specks = List<Source>()
  for i, tiers in pages {
    for tier in between_lines(tiers, text) { specks.extend(sheets[i].rows[tier.at].sources) }
  }

  specks
}

// They're put in order, since a file that numbers its lines may give a speck any number.
fn tiers_of(sheet: Sheet, text_size: Int?) -> List<Tier> {
  List
    .filled_by(sheet.rows.size, at => {
      row = sheet.rows[at]
      is_lone = has_no_neighbors(row)
      is_tiny = is_lone and is_double(text_size, row.size)
      Tier { at, middle: row.middle, size: row.size else 0, is_lone, is_tiny }
    })
    .sorted_by(tier => tier.middle)
}

// No two words that have letters or digits are within two ems of each other.
fn has_no_neighbors(row: Row) -> Bool {
  var right: Int? = none
  for word in row.words {
    if not word.text.chars.any(it => unicode.is_letter(it) or unicode.is_digit(it)) { continue }

    if right is some(edge) and word.left - edge <= 2 * em { return false }
    right = word.right
  }

  true
}

// Those that could be lines, whatever the leading.
fn with_room(tiers: [Tier]) -> List<Tier> {
  var kept = List<Tier>()
  for i, tier in tiers {
    is_crammed = tier.is_lone
      and tiers.get(i - 1) is some(above)
      and tiers.get(i + 1) is some(below)
      and 10 * (below.middle - above.middle) < 18 * max(above.size, below.size)
    if not is_crammed and not tier.is_tiny { kept.push(tier) }
  }

  kept
}

// This goes down the page from line to line, since a line of one word may have a speck on each
// side.
fn between_lines(tiers: [Tier], text: TextType) -> List<Tier> {
  var found = List<Tier>(), above = 0
  while above < tiers.size {
    below = next_line(tiers, above, text) else (above + 1)
    found += tiers[above + 1..below].filter(
      it => tiers[above].middle + row_reach < it.middle < tiers[below].middle - row_reach
    )
    above = below
  }

  found
}

// The line that's under this one at their usual spacing, with nothing but lone words between.
fn next_line(tiers: [Tier], above: Int, text: TextType) -> Int? {
  if tiers[above].is_tiny { return none }
  var steps = List<(Int, Int)>()
  for at in above + 1..tiers.size {
    step = tiers[at].middle - tiers[above].middle
    if text.has_some_white(step) { break }
    if not tiers[at].is_tiny { steps.push((at, step)) }
    if not tiers[at].is_lone { break }
  }

  (below, step) = try steps.min_by(it => (it.1 - text.leading).abs())

  // Where lines are set closer than the text's, two of their steps can pass for one.
  before =
    tiers[..above].last_where(it => not it.is_lone).map(it => tiers[above].middle - it.middle)
  after =
    tiers[below + 1..].first_where(it => not it.is_lone).map(it => it.middle - tiers[below].middle)
  if [before, after].all(it => 2 * step < 3 * (it else text.leading)) { below } else { none }
}
