import ./press { Style, Writer, chapter_of, print }
import ./printed { expect_read_as_printed, filler, first_line, last_line, loose_line, spread }
import ./whole_books { expect_slugs_read_back, long }

test "a last line that reaches the margin is checked, though it's measured a hair short" {
  var last = spread(9, 0.0, 224.98)
  last.words[8].text = "noon."
  expect_read_as_printed([[first_line, last] + filler])
}

test "a last line is checked just if it's justified" (
  style: Style,
  are_forced: [Bool; 3],
  seed: u8,
  writer: Writer,
) {
  var slugs = print(style, [long, long], seed), count = 0
  for edit slug in slugs {
    if slug.role != :continues or slug.stretch is not none or slug.sorts.size < 4 { continue }
    if count < are_forced.size and are_forced[count] { slug = style.justified(slug) }
    count += 1
  }

  expect_slugs_read_back(slugs, style, writer)
}

test "a line that sticks out into the margin doesn't make the others short" {
  expect_read_as_printed([
    [first_line, loose_line, spread(10, 0.0, 240.0), loose_line, last_line] + filler,
  ])
}

// In tenths of an em, from a hanging comma to a word that couldn't be broken.
type Overrun = Int where 2 <= it <= 40

test "a short file is read as it's printed, whichever line sticks out and however far" (
  drawn: Style,
  overrun: Overrun,
  line: u8,
  seed: u8,
  writer: Writer,
) {
  // It fills two pages, which have at least five justified lines each.
  style = Style { ..drawn, depth: 12, sink: 0, heading: :named, heading_size: 140 }
  var slugs = print(style, [chapter_of([7, 7, 7])], seed)
  justified = List.filled_by(slugs.size, i => i).filter(i => slugs[i].stretch is not none)
  at = justified[Int(line) % justified.size]
  slugs[at] = style.justified(slugs[at], overrun: F64(overrun) / 10.0)
  expect_slugs_read_back(slugs, style, writer)
}
