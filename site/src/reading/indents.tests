// Paragraphs that are indented all the way down, and reach the right margin.
import ./printed {
  Count, Printed, expect_read_as_printed, filler, first_line, last_line, spaced, spread,
}

table Block | first: F64 | rest: F64 {
  quotation | 20.0       | 20.0
  shallow   | 12.0       | 12.0
  stepped   | 32.0       | 20.0
  hanging   | 0.0        | 20.0
}

table Ending | text: Str {
  word       | "noon"
  comma      | "noon,"
  hyphen     | "noon-"
  full_stop  | "noon."
}

type Lines = List<(Count, Ending)> where 1 <= it.size <= 5

fn ending_in(line: Printed, text: Str) -> Printed {
  var words = copy line.words
  words[words.size - 1].text = text
  Printed { ..line, words }
}

test "a paragraph is whole, however its lines are indented and wherever the page turns" (
  block: Block,
  justified: Lines,
  turn: u8,
  is_numbered: Bool,
) {
  var lines = copy filler
  for i, (count, ending) in justified {
    // README.md gives this limit: here the end of a sentence could be the end of the paragraph.
    is_unclear = block == :shallow or (i == 0 and block.first != block.rest)
    text = if is_unclear and ending == :full_stop { "noon" } else { ending.text }
    line = ending_in(spread(count, if i == 0 { block.first } else { block.rest }, 225.0), text)
    lines.push(if i == 0 { line.opening() } else { line })
  }

  lines += [spaced(3, block.rest)] + filler
  on_first_page = filler.size + Int(turn) % (justified.size + 2)
  expect_read_as_printed([lines[..on_first_page], lines[on_first_page..]], is_numbered: is_numbered)
}

test "a paragraph that happens to fill its last line is apart from the next" {
  full = ending_in(first_line, each("noon.", "noon?”", "noon:", "noon—”", "noon.7", "noon。"))
  expect_read_as_printed([filler + [full, full, first_line, last_line]])
}

test "where the file skips a page, an indent begins a paragraph" {
  expect_read_as_printed([filler + [first_line], [], filler])
}
