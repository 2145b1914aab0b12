const prose = "It was late when the packet came in, and the clerk had gone home to his supper."

test "a chapter's line is a heading even if its text follows with no blank line" {
  expect blocks_of("The end.\n\nChapter 2\n{prose}")
    == [:paragraph("The end."), :heading("Chapter 2"), :paragraph(prose)]
}
