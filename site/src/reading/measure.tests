import ./printed { expect_read_as_printed, filler, indented, spread }

test "a last line that reaches the margin is checked, though it's measured a hair short" {
  var last = spread(9, 0.0, 224.98)
  last.words[8].text = "noon."
  expect_read_as_printed([[indented, last] + filler])
}
