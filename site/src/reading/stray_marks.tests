import ./press { Chapter, Slug, Sort, Style, Writer, print, tsv_of }
import ./printed {
  Ink, Printed, blank, capital, csv_of, filler, first_line, last_line, loose_line, spaced, spread,
  with_words,
}
import ./proofs { read_proofs }
import ./whole_books { long }

table Stamp  | text: Str {
  proof      | "PROOF"
  lower_case | "draft"
  number     | "2"
  letter     | "X"
}

table Speck | text: Str | size: F64 {
  dot       | "."       | 0.2
  letter    | "i"       | 0.3
  number    | "1"       | 0.5
  word      | "stet"    | 1.0
}

// These are percentages of the leading, and of the measure.
type Height = Int where 250 <= it <= 600
type Drop = Int where 0 <= it <= 99
type Across = Int where -20 <= it <= 110

type Shape = stamp(Stamp, height: Height, drop: Drop) | speck(Speck)

// It's between the line that `near` picks and the next.
data Mark { shape: Shape, near: u8, across: Across }

type Marks = List<Mark> where 1 <= it.size <= 8

// A stamp's middle is `drop` below the upper line's, and a speck's is halfway between the two.
fn slug_of(mark: Mark, above: Slug, style: Style) -> Slug {
  leading = F64(style.size * style.leading) / 100.0
  (text, size, drop) = match mark.shape {
    :stamp(kind, height, drop) => (kind.text, leading * F64(height) / 100.0, F64(drop) / 100.0)
    :speck(kind) => (kind.text, above.size * kind.size, 0.5)
  }

  // A large letter at the margin would be a drop capital.
  across = if mark.shape is :stamp(:letter, _, _) { max(mark.across, 20) } else { mark.across }
  left = style.margin(above.page) + style.width() * F64(across) / 100.0
  Slug {
    ..above,
    baseline: above.baseline + drop * leading + 0.32 * (size - above.size),
    size,
    sorts: [Sort { text, left, width: 0.5 * size * F64(text.size) }],
  }
}

test "stamps and specks make no difference at all to the book that's read" (
  drawn: Style,
  chapter: Chapter,
  marks: Marks,
  seed: u8,
  writer: Writer,
) {
  // If lines are any closer, a speck between them joins one, and doesn't make a line by itself.
  style = Style { ..drawn, leading: max(drawn.leading, drawn.breadth + 10) }
  clean = print(style, [long, chapter], seed)
  var uppers = List.filled_by(clean.size - 1, i => i).filter(i => {
    (above, below) = (clean[i], clean[i + 1])
    above.role is :opens | :continues
      and below.role is :opens | :continues
      and above.page == below.page
      and below.baseline - above.baseline < F64(style.size * style.leading) / 90.0
  })

  // Each has a gap of its own.
  added =
    marks.map(mark => slug_of(mark, clean[uppers.remove(Int(mark.near) % uppers.size)], style))
  (plain, marked) = (read_proofs(tsv_of(clean, writer)), read_proofs(tsv_of(clean + added, writer)))
  expect marked.book.lines.map(line => line.text()) == plain.book.lines.map(line => line.text())
  expect marked.book == plain.book
  expect (plain.stray_mark_count, marked.stray_mark_count) == (0, marks.size)
}

fn count_in(page: List<Printed>) -> Int { read_proofs(csv_of([page])).stray_mark_count }

fn expect_left_out(marks: [Ink], page: List<Printed>) {
  marked = read_proofs(csv_of([with_words(page, marks)]))
  expect marked.book == read_proofs(csv_of([page])).book and marked.stray_mark_count == marks.size
}

const stamp = Ink { text: "PROOF", left: 50.0, width: 125.0, height: 40.0 }

// It's halfway between that line and the next.
fn speck_under(line: Int, left: F64 = 100.0) -> Ink {
  Ink { text: ".", left, width: 1.0, height: 1.0, drop: 13.0 * F64(line) - 2.0 }
}

test "a stamp is at least twice as tall as the text, with two lines beside or behind it" {
  expect [19.9, 20.0].map(height => count_in(with_words(filler, [
    Ink { ..stamp, height, drop: 4.5 },
  ]))) == [0, 1]
  expect [-34.0, -21.0].map(drop => count_in(with_words(filler, [Ink { ..stamp, drop }]))) == [0, 1]
}

test "a large heading is kept, even with specks beside it" {
  heading = Printed { words: [Ink { text: "Tides", left: 80.0, width: 65.0, height: 30.0 }] }
  specks = [0.0, 25.0].map(drop => Ink { ..speck_under(1), drop })
  expect count_in(with_words([heading, blank, blank, blank] + filler, specks)) == 0
}

test "a sloping stamp of several words doesn't join the lines that it crosses" {
  expect_left_out(
    List.filled_by(6, i => Ink { ..stamp, left: 30.0 * F64(i), height: 26.0, drop: 4.0 * F64(i) }),
    filler,
  )
}

test "a drop capital is kept, whatever marks are around it" {
  beside = spread(9, 25.0, 225.0)
  hanging = Ink { ..capital(23.0, text: "“"), left: -12.0, width: 12.0 }
  page = [beside.plus(capital(23.0)).plus(hanging), beside, loose_line, last_line] + filler
  expect read_proofs(csv_of([page])).book.lines[0].capital?.word.text == "“T"
  sideways = Ink { text: "UNCORRECTED", left: -30.0, width: 12.0, height: 87.0 }
  expect_left_out([sideways, Ink { ..stamp, left: 0.0 }, speck_under(1, left: -20.0)], page)
}

const one_word = spaced(1, 0.0)

test "a line of one word is kept, with a mark above and below it" {
  word = Ink { text: "stet", left: 100.0, drop: 6.5 }
  marks = each([speck_under(1), speck_under(2)], [word, Ink { ..word, drop: 19.5 }])
  expect_left_out(marks, [first_line, one_word] + filler)
  expect count_in([first_line, one_word].repeat(4)) == 0
}

test "specks are found between every two lines, and several to a gap" {
  marks = List.filled_by(5, i => [40.0, 45.0, 200.0].map(left => speck_under(i + 1, left: left)))
  expect_left_out(marks.flatten(), filler)
}

test "a word in white space is a line, and so are several words between two lines" {
  expect count_in(filler + [blank] + filler) == 0
  expect count_in(with_words(filler + [blank] + filler, [speck_under(6)])) == 0
  gloss = spaced(3, 0.0).words_at(6.5)
  expect count_in(with_words(filler, gloss)) == 0
}

test "a line of one word is kept among lines that are set closer than the text" {
  notes = [3, 3, 1, 3, 3].map(count => spaced(count, 0.0, size: 7.0))
  words = List.filled_by(5, i => notes[i].words_at(7.5 * F64(i)))
  expect read_proofs(csv_of([filler, [Printed { words: words.flatten() }]])).stray_mark_count == 0
}

test "a file that numbers its lines has to give their tops for a mark to be found" {
  table = csv_of([with_words(filler, [stamp])], is_numbered: true) + "1,9,100,111,1,1,.\n"
  expect read_proofs(table).book == read_proofs(csv_of([filler], is_numbered: true)).book
  expect read_proofs(table.replace(",top,", ",unused,")).stray_mark_count == 0
}
