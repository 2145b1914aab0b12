import ./printed {
  Count, Ink, Printed, Shape, blank, capital, csv_of, expect_read_as_printed, filler, last_line,
  loose_line, paragraph, spaced, spread,
}
import ./proofs { read_proofs }
import ./word_table { read_table, write_words }

type Depth = Int where 2 <= it <= 4

// An opening quotation mark may be part of the capital's word, or a word of its own in the margin.
type Quote = unquoted | joined | large | small

// Tesseract's box fits the letter, and pdftotext's reaches past it, above and below.
data Opening {
  depth: Depth,
  quote: Quote,
  has_room_around: Bool,
  beside: [Count; 4],
  goes_on: Bool,
}

fn lines_of(opening: Opening) -> List<Printed> {
  var letter = capital(
    13.0 * F64(opening.depth) - 3.0,
    text: if opening.quote == :joined { "“É" } else { "T" },
  )
  if opening.has_room_around { (letter.drop, letter.height) = (-4.0, letter.height + 14.0) }

  var lines = opening.beside[..opening.depth].map(count => spread(count, 25.0, 225.0))
  lines[0] = lines[0].opening().plus(letter)
  match opening.quote {
    :large => lines[0] = lines[0].plus(Ink { ..letter, text: "“", left: -12.0, width: 12.0 })
    :small => lines[0] = lines[0].plus(Ink { text: "‘", left: -4.0, width: 3.0 })
    :unquoted | :joined => {}
  }

  if opening.goes_on { lines.push(loose_line) }
  lines + [last_line]
}

test "whatever its drop capitals, a book's lines are read as they're printed" (
  chapters: [(Opening, Shape); 2],
  is_one_page: Bool,
  is_numbered: Bool,
) {
  pages = chapters.map(((opening, shape)) => lines_of(opening) + paragraph(shape) + filler)
  expect_read_as_printed(
    if is_one_page { [pages.flatten()] } else { pages },
    is_numbered: is_numbered,
  )
}

// Each line's capital, and how many words it has besides.
fn openings(table: Str) -> List<(Text, Int)> {
  read_proofs(table).book.lines.map(line => (line.capital?.word.text else "", line.words.size))
}

fn first_line_with(word: Ink) -> (Text, Int) {
  beside = spread(9, 25.0, 225.0)
  openings(csv_of([[beside.plus(word), beside, last_line] + filler]))[0]
}

test "a drop capital is one letter, at the margin, and at least twice as tall as the text" {
  expect first_line_with(capital(20.0)) == ("T", 9)
  expect first_line_with(capital(20.0, text: "‘E\u{301}")) == ("‘E\u{301}", 9)
  expect first_line_with(capital(19.9)).0 == ""
  expect first_line_with(Ink { ..capital(23.0), left: 12.0, width: 11.0 }).0 == ""
  for text in ["Th", "7", "“", "*"] { expect first_line_with(capital(23.0, text: text)).0 == "" }
}

test "a large letter that has no smaller text beside it is a word" {
  numeral = Printed { words: [capital(23.0, text: "I")] }
  title = Printed {
    words: [capital(23.0, text: "A"), Ink { left: 30.0, width: 46.0, height: 23.0 }],
  }

  expect openings(csv_of([[numeral, blank, title, blank] + filler]))[..3]
    == [("", 1), ("", 2), ("", 9)]
}

test "a heading that the capital's box reaches up to isn't beside it" {
  (heading, beside) = (spaced(2, 91.25).opening(), spread(9, 25.0, 225.0))
  letter = Ink { ..capital(36.0), drop: -10.0 }
  expect_read_as_printed([[heading, beside.opening().plus(letter), beside, last_line] + filler])
}

test "a capital shows the margin of a page that has no line under it" {
  page = [spread(9, 25.0, 225.0).plus(capital(23.0)), spaced(4, 25.0)]
  expect read_proofs(csv_of([page])).book.lines[0].capital?.word.left == 0
}

test "a numbered file needs only heights to show a capital, and may leave them out" {
  header = "page,line,left,width,text,height\n1,1,0,23,T"
  expect openings("{header},23\n1,1,25,20,noon,10\n1,2,25,20,noon,10") == [("T", 1), ("", 1)]
  expect openings("{header},0\n1,1,25,20,noon,0\n1,2,25,20,noon,?\n1,3,25,20,noon")
    == [("", 2), ("", 1), ("", 1)]
}

test "a capital isn't lost when a book is written out as words" {
  book = read_proofs(csv_of([[spread(2, 25.0, 225.0).plus(capital(23.0))]])).book
  expect read_table(write_words(book.lines)).boxes.map(box => box.text) == ["T", "noon", "noon"]
}

test "two large letters don't share one quotation mark" {
  words = "2,1,1,5,5,T\n2,0,0,15,2,“\n2,5,5,10,1,12\n2,0,1,5,2,T\n2,0,5,10,1,12"
  book = read_proofs("page,top,left,width,height,text\n1,0,0,20,10,noon\n{words}").book
  expect book.lines.sum(line => line.text().count("“")) == 1
}

// How far a last line stops from the margin, where an em is 10.
type Shortfall = Int where 2 <= it <= 60

test "no short last line is checked, whichever of the lines beside a capital end paragraphs" (
  depth: Depth,
  endings: [Shortfall?; 4],
  is_numbered: Bool,
) {
  var lines = List<Printed>(), opens = true
  for ending in endings[..depth] {
    left = if opens and not lines.is_empty() { 37.0 } else { 25.0 }
    line = match ending {
      some(shortfall) => Printed {
        ..spread(5, left, 225.0 - F64(shortfall)).saying("noon."),
        stretch: none,
      }
      none => spread(8, left, 225.0)
    }

    lines.push(if opens { line.opening() } else { line })
    opens = ending is not none
  }

  lines[0] = lines[0].plus(capital(13.0 * F64(depth) - 3.0))
  rest: List<Printed> = if opens { [] } else { [loose_line, last_line] }
  expect_read_as_printed([lines + rest + filler], is_numbered: is_numbered)
}

test "a sentence may end with a full line that's tucked in closer to the capital than the next" {
  tucked = spread(9, 20.0, 225.0).saying("noon.").opening().plus(capital(23.0))
  expect_read_as_printed([[tucked, spread(8, 30.0, 225.0), last_line] + filler])
}
