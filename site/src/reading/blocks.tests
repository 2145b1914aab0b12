import ./printed { Printed, blank, csv_of, filler, first_line, loose_line, spaced, spread }
import ./proofs { read_proofs }

fn headings_in(pages: [List<Printed>]) -> List<Text> {
  read_proofs(csv_of(pages)).book.lines.filter(line => line.is_heading).map(line => line.text())
}

type Inset = Int where 10 <= it <= 60
type WordCount = Int where 3 <= it <= 4
type Justified = List<WordCount> where 2 <= it.size <= 5

// What comes above a quotation on its page.
type Above = nothing | picture | heading

test "no quotation is a heading, however it's indented and wherever the page turns" (
  left: Inset,
  right: Inset,
  is_centered: Bool,
  justified: Justified,
  turn: u8,
  above: Above,
) {
  to = 225.0 - F64(if is_centered { left } else { right })
  lines = justified.map(count => spread(count, F64(left), to))
  top: List<Printed> = match above {
    :nothing => []
    :picture => List.filled(4, blank)
    :heading => [spaced(1, 102.5).saying("Home"), blank]
  }

  on_first_page = if above == :heading { 0 } else { Int(turn) % lines.size }
  pages = [filler + lines[..on_first_page], top + lines[on_first_page..] + filler]
  expected: List<Text> = if above == :heading { ["Home"] } else { [] }
  expect headings_in(pages) == expected
}

test "a title's lines may be as long as each other, if they're large or say Chapter" {
  large = spaced(2, 82.75, size: 14.0).saying("Home")
  expect headings_in([filler, [large, large, blank] + filler]) == ["Home Home", "Home Home"]

  var named = spaced(2, 91.25)
  (named.words[0].text, named.words[1].text) = ("Chapter", "7")
  expect headings_in([filler, [named, spaced(2, 91.25)] + filler]) == ["Chapter 7", "noon noon"]
}

test "a quotation at the top of a page isn't joined to the paragraph that leads into it" {
  pages = [filler + [first_line, loose_line], List.filled(3, spread(6, 45.0, 180.0)) + filler]
  expect read_proofs(csv_of(pages)).book.starts_paragraph(8)
}

test "a title may be as long as the last chapter's last line, or as a line that's set off from it" {
  (title, ending) = (spaced(2, 0.0).saying("Home"), spaced(2, 0.0).saying("noon."))
  lowered = List.filled(4, blank) + [title, blank, ending]
  expect headings_in([filler + [first_line, ending], lowered + filler]) == ["Home Home"]
}
