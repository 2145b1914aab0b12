// Reads and writes a table that has a row for each word of the proofs. It may be a CSV that numbers
// its lines, or the TSV that pdftotext and Tesseract write, which only says where each word is.
import csv
import ./parts { PageNumber, page_shifts }
import ../rules/book { Line }

pub data Unreadable { reason: Text }

// How far down its page a word is. A file that numbers its lines may measure its words too.
pub type Depth = line(number: Int, top: F64?, height: F64?) | box(top: F64, height: F64)

// Lengths are in whatever unit the file has.
pub data WordBox { page: Int, depth: Depth, left: F64, width: F64, text: Text }

// These are far beyond any real book, and keep the arithmetic in range.
const highest_count = 99_999
const longest_length = 1e9

data Record { names: [Text], cells: [Text], row: Int }

// `renumbered_count` is how many of its parts were given other page numbers.
pub data WordTable { boxes: List<WordBox>, renumbered_count: Int }

// What follows one header row. Its `pages` include any that have no words.
data Part { names: List<Text>, pages: List<PageNumber> = [], boxes: List<WordBox> = [] }

// Whether the first row names some of the columns, so that this is meant as a table and not as
// prose.
pub fn is_word_table(text: Str) -> Bool {
  (header, _) = text.trim().cut('\n')
  is_header(header.replace("\t", ",").replace("\"", "").split(',').list().map(cell => "{cell}"))
}

fn is_header(cells: [Text]) -> Bool {
  names = cells.map(name => usual_name(name))
  ["page", "left", "width", "text"].count(name => names.has(name)) >= 2
}

pub fn read_table(text: Str) -> WordTable {
  parts = read_parts(text)
  shifts = page_shifts(parts.map(part => part.pages))
  var boxes = List<WordBox>()
  for i, part in take parts {
    for box in take part.boxes { boxes.push(WordBox { ..box, page: box.page + shifts[i] }) }
  }

  if boxes.all(box => box.width == 0.0) {
    fail Unreadable { reason: "The file has no words in it." }
  }

  WordTable { boxes, renumbered_count: shifts.count(shift => shift > 0) }
}

// In a TSV, each further header row begins another part, which may have other columns.
fn read_parts(text: Str) -> List<Part> {
  (rows, can_have_parts) = (split_rows(text), is_tsv(text))
  header = rows.first() else fail Unreadable { reason: "The file is empty." }
  var parts: List<Part> = [Part { names: column_names(header, "The first row") }]
  for i, cells in rows[1..] {
    edit part = parts[parts.size - 1]
    record = Record { names: part.names, cells, row: i + 2 }
    page = record.page()
    if page is none and can_have_parts and is_header(cells) {
      parts.push(Part { names: column_names(cells, "Row {i + 2}") })
      continue
    }

    if record.is_word() { part.boxes.push(record.word_box()) }
    if page is some(number) and part.pages.last() != number { part.pages.push(number) }
  }

  parts
}

fn is_tsv(text: Str) -> Bool { text.cut('\n').0.has('\t') }

// Those programs don't quote their cells, and a word may well begin with a quotation mark.
fn split_rows(text: Str) -> List<List<Text>> {
  if is_tsv(text) {
    return text.lines().map(row => row.split('\t').list().map(cell => "{cell}"))
  }

  csv.rows(text, ',') catch e {
    fail Unreadable { reason: "That isn't a well-formed CSV: {e}." }
  }
}

// A part that was joined on may still have its byte order mark.
fn usual_name(heading: Str) -> Text {
  name = heading.replace("\u{feff}", "").trim().lower_ascii()
  match name {
    "page_num" => "page"
    "x" => "left"
    "y" => "top"
    "word" => "text"
    else => name
  }
}

fn column_names(header: [Text], row: Str) -> List<Text> {
  names = header.map(name => usual_name(name))
  for needed in ["page", "left", "width", "text"] {
    if not names.has(needed) {
      fail Unreadable { reason: "{row} names no “{needed}” column." }
    }
  }

  if not names.has("line") and not (names.has("top") and names.has("height")) {
    fail Unreadable { reason: "The file needs a “line” column, or else “top” and “height”." }
  }

  names
}

fn Record.page(self) -> PageNumber? {
  number = try (try @cells.get(try @names.find("page"))).trim().to_int()
  if number <= highest_count { PageNumber.of(number) } else { none }
}

// A TSV has rows for pages, blocks and lines too. Its words are at level 5.
fn Record.is_word(self) -> Bool {
  if @cells.all(cell => cell.is_blank()) { return false }
  if @names.has("level") and @cell("level") != "5" { return false }
  not @cell("text").is_empty()
}

fn Record.word_box(self) -> WordBox {
  if @cells.size > @names.size {
    fail Unreadable {
      reason: "Row {@row} has too many cells. Put a word that has a comma in quotes.",
    }
  }

  depth = if @names.has("line") {
    Depth.line(@count("line"), @optional_length("top"), @optional_length("height"))
  } else {
    Depth.box(@length("top"), @size("height"))
  }

  WordBox {
    page: @count("page"),
    depth,
    left: @length("left"),
    width: @size("width"),
    text: @cell("text"),
  }
}

fn Record.cell(self, name: Str) -> Text {
  column = @names.find(name) else panic("the columns have been checked")
  cell = @cells.get(column) else fail Unreadable { reason: "Row {@row} has too few cells." }
  cell.trim()
}

fn Record.count(self, name: Str) -> Int {
  if @cell(name).to_int() is some(count) and 1 <= count <= highest_count { return count }
  fail @mistake(name, "a whole number from 1 to {highest_count.with_commas()}")
}

fn Record.length(self, name: Str) -> F64 {
  length_in(@cell(name)) else fail @mistake(name, "a measurement")
}

// A file isn't refused over a column that it could do without.
fn Record.optional_length(self, name: Str) -> F64? {
  length_in(try @cells.get(try @names.find(name)))
}

fn length_in(cell: Str) -> F64? {
  length = try cell.trim().to_float()
  if length.abs() <= longest_length { length } else { none }
}

fn Record.size(self, name: Str) -> F64 {
  size = @length(name)
  if size < 0.0 { fail @mistake(name, "zero or more") }
  size
}

fn Record.mistake(self, name: Str, wanted: Str) -> Unreadable {
  Unreadable {
    reason: "In row {@row}, the {name} should be {wanted}, but it's “{@cell(name).first_bytes(40)}”.",
  }
}

pub fn write_words(lines: [Line]) -> Text {
  var table = csv.Writer.for_programs(',')
  table.write_row(["page", "line", "left", "width", "text"])
  for line in lines {
    words = if line.capital is some(capital) { [capital.word] + line.words } else { line.words }
    for word in words {
      table.write_row([
        "{line.place.page}",
        "{line.place.line}",
        "{word.left}",
        "{word.right - word.left}",
        word.text,
      ])
    }
  }

  table.take_text()
}
