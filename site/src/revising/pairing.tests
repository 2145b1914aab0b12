import ../rules/book { Capital, Line, Word }
import ../rules/sketches { sketch }

// Each text is a paragraph, whose lines are parted by "/".
fn book_of(texts: [Text]) -> Book {
  sketch(texts.flat_map(text => text.split('/').list() + [""]))
}

// For each revised paragraph, its earlier one, or -1.
fn partners(earlier: Book, revised: Book) -> List<Int> {
  pair_up(earlier, revised).filter(pair => pair.revised is not none).map(it => it.earlier else -1)
}

fn pairs_with(earlier: [Text], revised: [Text]) -> List<Int> {
  partners(book_of(earlier), book_of(revised))
}

test "line breaks, hyphens, spaces and punctuation don't count, but capitals and digits do" {
  expect pairs_with(
    ["The har-/bour, at 10.", "so"],
    ["So", "“The harbour/at 10”", "The harbour at 11"],
  ) == [-1, 0, -1]
}

test "it takes thirty characters at one end, however many bytes those are" {
  (letter, count, partner) = each(("a", 30, 0), ("a", 29, -1), ("ж", 30, 0), ("ж", 29, -1))
  same = letter.repeat(count)
  expect pairs_with(["{same}x"], ["{same}y"]) == [partner]
  expect pairs_with(["x{same}"], ["y{same}"]) == [partner]
}

test "identical paragraphs are paired before openings, and openings before endings" {
  (a, z) = ("a".repeat(30), "z".repeat(30))
  expect pairs_with(["{a}1{z}"], ["b{z}", "{a}2", "{a}1{z}"]) == [-1, -1, 0]
  expect pairs_with(["{a}1{z}"], ["b{z}", "{a}2"]) == [-1, 0]
}

test "where several match, the first goes with the first" {
  expect pairs_with(["Yes.", "No.", "Yes."], ["No.", "Yes.", "Yes.", "Yes."]) == [1, 0, 2, -1]
}

test "a caption is no part of its paragraph, and a drop capital is" {
  printed = book_of(["he tide/A gull/came in"])
  var book = Book(printed.format)
  capital = Capital { word: Word { text: "T", left: 0, right: 1 }, lines: 1 }
  book.add(Line { ..printed.lines[0], capital })
  book.add(Line { ..printed.lines[1], is_caption: true })
  book.add(printed.lines[2])
  expect partners(book, book_of(["he tide came in", "The tide came in"])) == [-1, 0]
}

// With so few choices, drawn paragraphs often match in each of the three ways.
data Drawn { opening: Bool, middle: Bool, ending: Bool }

fn text_of(drawn: Drawn) -> Text {
  (opening, ending) = (if drawn.opening { "a" } else { "b" }, if drawn.ending { "y" } else { "z" })
  "{opening.repeat(30)}/{drawn.middle}/{ending.repeat(30)}"
}

test "pairing agrees with a slow search" (earlier: List<Drawn>, revised: List<Drawn>) {
  var expected = List.filled(revised.size, -1)
  for round in 0..3 {
    for i, one in earlier {
      for j, other in revised {
        fits = [one == other, one.opening == other.opening, one.ending == other.ending][round]
        if fits and expected[j] == -1 and not expected.has(i) { expected[j] = i }
      }
    }
  }

  (before, after) = (book_of(earlier.map(text_of)), book_of(revised.map(text_of)))
  expect partners(before, after) == expected
  expect pair_up(before, after).filter_map(pair => pair.earlier).sorted() == before.paragraphs()
}
