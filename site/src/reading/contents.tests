import ./printed {
  Ink, Printed, Shape, blank, capital, csv_of, expect_read_as_printed, filler, last_line, paragraph,
  spaced,
}
import ./proofs { read_proofs }

table Number   | text: Str {
  one_digit    | "7"
  three_digits | "365"
  roman        | "xiv"
}

type TitleLength = Int where 1 <= it <= 6

// A contents page may be narrower than the text, and its lesser entries may be indented.
data Entry { title: TitleLength, number: Number, is_indented: Bool, is_narrow: Bool }

type Entries = List<Entry> where 1 <= it.size <= 6

fn line_of(entry: Entry) -> Printed {
  spaced(entry.title, if entry.is_indented { 12.0 } else { 0.0 })
    .plus(Ink {
      text: entry.number.text,
      left: if entry.is_narrow { 180.0 } else { 215.0 },
      width: 10.0,
    })
    .opening()
}

test "a contents entry has no stretch, and is in no other line's paragraph" (
  entries: Entries,
  shape: Shape,
  turn: u8,
  is_numbered: Bool,
) {
  lines = filler + entries.map(entry => line_of(entry)) + [last_line.opening()] + paragraph(shape)
  on_first_page = filler.size + Int(turn) % (entries.size + 1)
  expect_read_as_printed([lines[..on_first_page], lines[on_first_page..]], is_numbered: is_numbered)
}

// A line of three words, given by the last and by its two gaps. An em is 10.
fn is_entry(last: Str, first_gap: Int, last_gap: Int) -> Bool {
  words = "1,1,0,20,noon\n1,1,{20 + first_gap},20,noon\n1,1,{40 + first_gap + last_gap},10,{last}"
  read_proofs("page,line,left,width,text\n{words}").book.lines[0].is_contents_entry
}

test is_entry {
  "12", 3, 21  => true
  "12", 3, 20  => false
  "12", 15, 31 => true
  "12", 15, 30 => false
  "xv", 3, 90  => true
  "XV", 3, 90  => false
  "on", 3, 90  => false
}

fn entry_in(size: F64) -> Printed {
  spaced(3, 0.0, size: size)
    .plus(Ink { text: "12", left: 180.0, width: size, height: size })
    .opening()
}

test "entries in small type at the foot of a page aren't footnotes" {
  expect_read_as_printed([[entry_in(10.0), blank, entry_in(8.0), entry_in(8.0)], filler])
}

test "entries that are beside a large letter are still apart" {
  entry = spaced(3, 25.0).plus(Ink { text: "12", left: 215.0, width: 10.0 }).opening()
  expect_read_as_printed([[entry.plus(capital(23.0, text: "I")), entry], filler])
}

test "an entry for a chapter isn't its heading, and has no say in the normal space" {
  var entry = entry_in(10.0)
  entry.words = entry.words[..1] + entry.words[3..]
  entry.words[0] = Ink { text: "Chapter", left: 0.0, width: 31.66 }
  book = read_proofs(csv_of([List.filled(30, entry), filler])).book
  expect not book.lines.any(line => line.is_heading) and book.format.space == 250
}
