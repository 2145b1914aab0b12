const prose = "It was late when the packet came in, and the clerk had gone home to his supper."

test "a chapter's line is a heading even if its text follows with no blank line" {
  expect blocks_of("The end.\n\nChapter 2\n{prose}")
    == [:paragraph("The end."), :heading("Chapter 2"), :paragraph(prose)]
}

table Title | source: Str            | heading: Str {
  marked    | "# Low Water"          | "Low Water"
  numbered  | "Chapter 12"           | "Chapter 12"
  roman     | "CHAPTER IV."          | "CHAPTER IV."
  titled    | "Chapter 3: Low Water" | "Chapter 3: Low Water"
}

// These are the first lines of wrapped paragraphs, and so no headings.
table Opening | source: Str {
  plain       | "The tide was out."
  verse       | "Chapter and verse were given."
  reference   | "Chapter 7 was her favourite, and"
}

data Section { title: Title?, is_set_off: Bool, opening: Opening }

test "a text has the headings and paragraphs that it was written with" (sections: [Section]) {
  var text = "Preface.\n\n", expected: List<Block> = [:paragraph("Preface.")]
  for section in sections + [Section { title: none, is_set_off: false, opening: :plain }] {
    if section.title is some(title) {
      text.add("{title.source}\n{if section.is_set_off { "\n" } else { "" }}")
      expected.push(:heading(title.heading))
    }

    // Nor is a line in the middle of a paragraph.
    text.add("{section.opening.source}\n{prose}\nChapter 9.\n\n")
    expected.push(:paragraph("{section.opening.source} {prose} Chapter 9."))
  }

  expect blocks_of(text) == expected
}

test "a line of nothing but a wide or a no-break space is blank" {
  space = each("\u{2028}", "\u{a0}", "\u{3000}")
  expect blocks_of("One.\n{space}\nTwo.") == [:paragraph("One."), :paragraph("Two.")]
  expect blocks_of(space) == []
}

type Sentences = Int where 1 <= it <= 4

data Passage { title: Title?, sentences: Sentences, has_blank_after: Bool }

type Passages = List<Passage> where it.size <= 4

test "a text that isn't wrapped has the same paragraphs, wherever its blank lines are" (
  passages: Passages,
) {
  // However short the others are, one line in nine is long.
  var text = "{prose} {prose}\n", expected: List<Block> = [:paragraph("{prose} {prose}")]
  for passage in passages {
    if passage.title is some(title) {
      text.add("{title.source}\n\n")
      expected.push(:heading(title.heading))
    }

    words = List.filled(passage.sentences, prose).join(" ")
    text.add("{words}\n{if passage.has_blank_after { "\n" } else { "" }}")
    expected.push(:paragraph(words))
  }

  expect blocks_of(text) == expected
}

// How many blocks a text has, if it's a heading, this line, and some short ones.
fn count_with(line: Str, short_lines: Int) -> Int {
  blocks_of("Chapter 1\n\n\n{line}\n{"Yes.\n".repeat(short_lines)}").size
}

test "over a tenth of the lines that aren't blank have to have over 120 characters" {
  expect count_with("a".repeat(121), 7) == 9
  expect count_with("a".repeat(121), 8) == 2
  expect count_with("é".repeat(120), 7) == 2
  expect count_with("Yes.".pad_end(132), 7) == 2
}

expect blocks_of("Chapter 1\n\n{"{"noon ".repeat(60)}\n".repeat(10)}").size == 1 + 10
