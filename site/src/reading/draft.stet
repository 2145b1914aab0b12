// A file's words with the sheets that they make, for as long as words may still be removed.
import ./gathering { sheets_of }
import ./rows { Sheet, Source }
import ./touching { join_touching_words }
import ./word_table { Unreadable, WordBox }

// A row's sources are indexes into `boxes`.
pub data Draft { boxes: List<WordBox>, sheets: List<Sheet> }

// No book's page has more lines than this, nor its line more words. A file that does has lost its
// page or line numbers, and would take minutes to draw.
const most_in_a_row = 400

pub fn Draft.new(take boxes: List<WordBox>) -> Draft {
  var sheets = sheets_of(boxes)
  for sheet in sheets { check_size(sheet) }
  join_touching_words(edit sheets)
  Draft { boxes, sheets }
}

fn check_size(sheet: Sheet) {
  if sheet.rows.size > most_in_a_row or sheet.rows.any(row => row.words.size > most_in_a_row) {
    fail Unreadable {
      reason: "Page {sheet.page} has over {most_in_a_row} lines, or words in a line. Check the file's page and line numbers.",
    }
  }
}

// Every word has a say in the size of the em, so the rest are gathered again, as if they were the
// whole file.
pub fn Draft.remove(edit self, sources: [Source]) {
  if sources.is_empty() { return }
  remove_boxes(edit @boxes, sources)
  self = Draft(replace(edit @boxes, []))
}

pub fn remove_boxes(edit boxes: List<WordBox>, sources: [Source]) {
  unwanted = Set.of(sources.map(source => source.box))
  for at, box in replace(edit boxes, []) {
    if not unwanted.has(at) { boxes.push(box) }
  }
}
