import ./pieces { pieces_of }

const format = Format { measure: 6000, space: 250, leading: 1300 }

fn set(text: Str, composer: Composer, indent: Int = 0, hyphenates: Bool = true) -> List<SetLine> {
  pieces = text.words().list().flat_map(word => pieces_of(word, hyphenates, 4000))
  compose(Paragraph { pieces, indent, format }, composer)
}

fn texts(lines: [SetLine]) -> List<Text> {
  lines.map(line => line.words.map(word => word.text).join(" "))
}

// Each digit is 500 wide, so a line has room for twelve.
test "a line is filled to the margin, but the last keeps normal spaces" {
  lines = set("111 222 33 4444 5", :line_by_line, indent: 1000)
  expect lines.map(line => line.words.map(word => (word.left, word.right)))
    == [[(1000, 2500), (3000, 4500), (5000, 6000)], [(0, 2000), (2250, 2750)]]
}

test "weighing the whole paragraph saves a line that filling each in turn leaves loose" {
  text = "111 222 33 4 5555 6666 777777"
  expect texts(set(text, :line_by_line)) == ["111 222 33 4", "5555 6666", "777777"]
  expect texts(set(text, :whole_paragraph)) == ["111 222 33", "4 5555 6666", "777777"]
}

test "a word is hyphenated only if that's allowed, and a compound only at its own hyphen" {
  expect texts(set("11 22 33 harbour", :line_by_line)) == ["11 22 33 har-", "bour"]
  expect texts(set("11 22 33 harbour", :line_by_line, hyphenates: false)) == ["11 22 33", "harbour"]
  expect texts(set("11 22 33 sea-harbour", :line_by_line)) == ["11 22 33 sea-", "harbour"]
}

table Sample | text: Str {
  tiny       | "a"
  plain      | "harbour"
  long       | "conversation,"
  compound   | "well-to-do"
  dashed     | "so—and"
  huge       | "WWWWWWWWWWWWWWWWWWW"
}

test "the lines have all of the text, inside the margins" (words: [Sample], composer: Composer) {
  lines = set(words.map(word => word.text).join(" "), composer, indent: 1000)
  var printed = ""
  for line in lines {
    expect line.words[0].left >= 0 and line.words.all(word => word.right <= format.measure)
    for i in 1..line.words.size { expect line.words[i].left - line.words[i - 1].right >= 200 }
    for word in line.words { printed.add(word.text) }
    if line.ends_at == :syllable { printed.truncate(printed.size - 1) }
  }

  expect printed == words.map(word => word.text).join("")
}
