import ./printed { Ink, Printed, Shape, expect_read_as_printed, filler, paragraph, short, spaced }

table Number   | text: Str {
  one_digit    | "7"
  three_digits | "365"
  roman        | "xiv"
}

type TitleLength = Int where 1 <= it <= 6

// A contents page may be narrower than the text, and its lesser entries may be indented.
data Entry { title: TitleLength, number: Number, is_indented: Bool, is_narrow: Bool }

type Entries = List<Entry> where 1 <= it.size <= 6

fn line_of(entry: Entry) -> Printed {
  spaced(entry.title, if entry.is_indented { 12.0 } else { 0.0 })
    .plus(Ink {
      text: entry.number.text,
      left: if entry.is_narrow { 180.0 } else { 215.0 },
      width: 10.0,
    })
    .opening()
}

test "a contents entry has no stretch, and is in no other line's paragraph" (
  entries: Entries,
  shape: Shape,
  turn: u8,
  is_numbered: Bool,
) {
  lines = filler + entries.map(entry => line_of(entry)) + [short.opening()] + paragraph(shape)
  on_first_page = filler.size + Int(turn) % (entries.size + 1)
  expect_read_as_printed([lines[..on_first_page], lines[on_first_page..]], is_numbered: is_numbered)
}
