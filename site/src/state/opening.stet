// Putting another book on the desk. If it can't be read, the one that's there stays.
import widgets/toasts
import ./desk
import ./lens
import ./review
import ./revise
import ../older/saves
import ../reading/proofs { Proofs, read_proofs }
import ../reading/word_table { Unreadable, is_word_table }
import ../setting/sample
import ../setting/typesetter { Design }

// Each of these is some two thousand pages. Much more would freeze the tab.
const most_table_bytes = 50_000_000
const most_text_bytes = 4_000_000

const not_text = "That isn't UTF-8 text. For a PDF, run “pdftotext -tsv” on it and open the result."

// A file is opened as a book by itself, or as the revise of the one on the desk.
pub type Purpose = book | revise

pub var asking_for: Purpose? = none
pub var problem: Text? = none

pub fn ask(purpose: Purpose) { (@asking_for, @problem) = (purpose, none) }

pub fn cancel() {
  open_file.stop()
  @asking_for = none
}

pub action open_file(file: File, purpose: Purpose) {
  restart if running

  if Files.size(file) > most_table_bytes {
    return refuse(purpose, "That file is over 50 MB. Open it in parts.")
  }

  text = await Files.read_text(file) else return refuse(purpose, not_text)
  if text.starts_with("%PDF") { return refuse(purpose, not_text) }
  name = Files.name(file)
  (title, extension) = name.cut_last('.')
  if extension?.lower_ascii() is some("csv" | "tsv") {
    open_table(title, text, purpose)
  } else {
    open_text(title, text, purpose)
  }
}

// The text may be a manuscript, or a table of words.
pub fn open_text(title: Str, text: Str, purpose: Purpose) {
  if is_word_table(text) { return open_table(title, text.trim(), purpose) }
  if text.is_blank() { return refuse(purpose, "There's no text to set.") }
  if text.size > most_text_bytes {
    return refuse(purpose, "That text is over 4 MB. Set it in parts.")
  }

  make_room(purpose)
  desk.set_manuscript(title, text)
  start_over()
}

pub fn open_sample() { open_text(sample.title, sample.manuscript(), :book) }

// Every line moves, so this is as good as a new book.
pub fn redesign(design: Design) {
  desk.set_design(design)
  start_over()
}

fn open_table(title: Str, text: Str, purpose: Purpose) {
  read = read_proofs(text) catch Unreadable(mistake) { return refuse(purpose, mistake.reason) }
  make_room(purpose)
  desk.set_proofs(title, read.book)
  saves.recover(text, read)
  start_over()
  report_reading(read)
}

// Only the last three notices show, not counting a warning.
fn report_reading(read: Proofs) {
  if read.renumbered_count > 0 {
    parts = read.renumbered_count.with_noun("part", "parts")
    toasts.show("Renumbered {parts} of this file, so that no two pages have the same number.")
  }

  report_left_out(read.furniture_count, "running head or folio", "running heads and folios")
  report_left_out(read.margin_number_count, "number in the margin", "numbers in the margins")
  report_left_out(
    read.stray_mark_count,
    "stray mark, such as a stamp or a speck",
    "stray marks, such as a stamp or a speck",
  )

  report_left_out(read.footnote_count, "line of footnotes", "lines of footnotes")
  if spacing_warning(read) is some(warning) { toasts.show(warning, kind: :warning) }
}

fn report_left_out(count: Int, one: Str, several: Str) {
  if count > 0 { toasts.show("Left out {count.with_noun(one, several)}.") }
}

fn spacing_warning(read: Proofs) -> Text? {
  if desk.atlas.stretches.count(stretch => stretch is not none) * 4 < read.book.lines.size {
    return "Few of these lines are justified, so there's little spacing to check."
  }

  if not read.is_space_guessed { return none }
  "Too few lines are short to show the normal space, so it's a guess, and loose lines may be missed."
}

fn make_room(purpose: Purpose) {
  if purpose == :revise { revise.begin() } else { revise.end() }
}

fn start_over() {
  cancel()
  lens.reset()
  review.reset()
  revise.show(none)
  revise.carry_over()
}

fn refuse(purpose: Purpose, reason: Str) { (@asking_for, @problem) = (purpose, reason) }
