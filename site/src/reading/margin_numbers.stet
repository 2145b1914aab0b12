// Finds the numbers that are printed in the margins, half an em or more outside the justified text.
import ./contents { is_contents_entry }
import ./measure { full_extent_of, is_justified, margins_of }
import ./page_numbers { is_in_digits }
import ./proofs { body_of }
import ./rows { Row, Sheet, Source }
import ./tolerances { rounding, tolerance }
import ../rules/book { em }

// Its edges are measured from the right margin.
data Number { page: Int, left: Int, right: Int, sources: List<Source>, may_be_entry: Bool }

const clearance = em / 2 - rounding

// Gives the boxes of each number.
pub fn find_margin_numbers(sheets: [Sheet]) -> List<List<Source>> {
  text = text_of(sheets)
  justified = Set.of(text.filter_map(sheet => if is_justified(sheet) { sheet.page } else { none }))
  if justified.is_empty() { return [] }
  margins = margins_of(text, full_extent_of(text, sheet => justified.has(sheet.page)))
  numbers = sheets.flat_map(sheet => {
    numbers_on(sheet, margins.on(sheet.page), justified.has(sheet.page))
  })

  // A short line with its number on the right looks like a contents entry. It's told from one by
  // being in line with the numbers that are beside the rest of the text.
  column = numbers.filter(it => it.left > 0 and not it.may_be_entry and justified.has(it.page))
  (left, right) =
    (column.map(it => it.left - tolerance).min(), column.map(it => it.right + tolerance).max())
  numbers
    .filter(number => {
      not number.may_be_entry
        or (left is some(from) and right is some(to) and number.left < to and from < number.right)
    })
    .map(number => number.sources)
}

// The pages without anything that may be outside their margins.
fn text_of(sheets: [Sheet]) -> List<Sheet> {
  var text = sheets.map(sheet => Sheet {
    page: sheet.page,
    rows: sheet.rows.filter_map(row => trimmed(row)),
  })

  text.retain(sheet => not sheet.rows.is_empty())
  if text.is_empty() { text } else { take body_of(text).sheets }
}

fn trimmed(row: Row) -> Row? {
  first = try row.words.find_where(word => not is_in_digits(word.text))
  last = try row.words.find_last_where(word => not is_in_digits(word.text))
  Row { ..row, words: row.words[first..last + 1], sources: [] }
}

fn numbers_on(sheet: Sheet, margins: (Int, Int), has_justified_text: Bool) -> List<Number> {
  (left_margin, right_margin) = margins
  var numbers = List<Number>()
  for at, row in sheet.rows {
    for i, word in row.words {
      is_outside = max(left_margin - word.right, word.left - right_margin) >= clearance
      if not is_outside or not is_in_digits(word.text) { continue }
      so_far = Row { ..row, words: row.words[..i + 1], sources: [] }
      numbers.push(Number {
        page: sheet.page,
        left: word.left - right_margin,
        right: word.right - right_margin,
        sources: row.sources.filter(source => word.left <= source.left <= word.right),
        may_be_entry: is_short_entry(so_far, right_margin)
          and (not has_justified_text or is_next_to_entry(sheet.rows, at)),
      })
    }
  }

  numbers
}

fn is_short_entry(row: Row, right_margin: Int) -> Bool {
  is_contents_entry(row) and row.words[row.words.size - 2].right < right_margin - tolerance
}

fn is_next_to_entry(rows: [Row], at: Int) -> Bool {
  [at - 1, at + 1].any(i => rows.get(i) is some(row) and is_contents_entry(row))
}
