import ./printed { Ink, expect_read_as_printed, filler, indented, loose, short }

test "a note's number that's given as a word of its own doesn't make a loose line tighter" {
  var noted = copy loose
  noted.words[3].width = 17.0
  number = Ink { text: "7", left: noted.words[3].left + 17.0, width: 3.0, height: 6.5, drop: -0.5 }
  expect_read_as_printed([[indented, noted.plus(number), short] + filler])
}
