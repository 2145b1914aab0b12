import ./printed {
  Count, Ink, Printed, Shape, capital, expect_read_as_printed, filler, loose, paragraph, short,
  spread,
}

type Depth = Int where 2 <= it <= 4

// An opening quotation mark may be part of the capital's word, or a word of its own in the margin.
type Quote = unquoted | joined | large | small

// Tesseract's box fits the letter, and pdftotext's reaches past it, above and below.
data Opening {
  depth: Depth,
  quote: Quote,
  has_room_around: Bool,
  beside: [Count; 4],
  goes_on: Bool,
}

fn lines_of(opening: Opening) -> List<Printed> {
  var letter = capital(
    13.0 * F64(opening.depth) - 3.0,
    text: if opening.quote == :joined { "“É" } else { "T" },
  )
  if opening.has_room_around { (letter.drop, letter.height) = (-4.0, letter.height + 14.0) }

  var lines = opening.beside[..opening.depth].map(count => spread(count, 25.0, 225.0))
  lines[0] = lines[0].opening().plus(letter)
  match opening.quote {
    :large => lines[0] = lines[0].plus(Ink { ..letter, text: "“", left: -12.0, width: 12.0 })
    :small => lines[0] = lines[0].plus(Ink { text: "‘", left: -4.0, width: 3.0 })
    :unquoted | :joined => {}
  }

  if opening.goes_on { lines.push(loose) }
  lines + [short]
}

test "whatever its drop capitals, a book's lines are read as they're printed" (
  chapters: [(Opening, Shape); 2],
  is_one_page: Bool,
  is_numbered: Bool,
) {
  pages = chapters.map(((opening, shape)) => lines_of(opening) + paragraph(shape) + filler)
  expect_read_as_printed(
    if is_one_page { [pages.flatten()] } else { pages },
    is_numbered: is_numbered,
  )
}
