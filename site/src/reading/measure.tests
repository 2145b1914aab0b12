import ./press { Style, Writer, print }
import ./printed { expect_read_as_printed, filler, indented, loose, short, spread }
import ./whole_books { long }

test "a last line that reaches the margin is checked, though it's measured a hair short" {
  var last = spread(9, 0.0, 224.98)
  last.words[8].text = "noon."
  expect_read_as_printed([[indented, last] + filler])
}

test "a last line is checked just if it's justified" (
  style: Style,
  are_forced: [Bool; 3],
  seed: u8,
  writer: Writer,
) {
  var slugs = print(style, [long, long], seed), count = 0
  for edit slug in slugs {
    if slug.role != :continues or slug.stretch is not none or slug.sorts.size < 4 { continue }
    if count < are_forced.size and are_forced[count] { slug = style.justified(slug) }
    count += 1
  }

  whole_books.expect_read_as_printed(slugs, style, writer)
}

test "a line that sticks out into the margin doesn't make the others short" {
  expect_read_as_printed([[indented, loose, spread(10, 0.0, 240.0), loose, short] + filler])
}
