import ./word_table { Unreadable, write_words }
import ../rules/book { Place }
import ../rules/findings { Standards, inspect }
import ../setting/sample
import ../setting/typesetter { Design, typeset }

// What a reader would agree on, whatever the units.
fn outline(book: Book) -> List<(Place, Int, Bool, Text)> {
  book.lines.map(line => (line.place, line.paragraph, line.is_heading, line.text()))
}

fn three_chapters() -> Book {
  (opening, _) = sample.manuscript().cut_text("# IV.")
  typeset(opening, Design {})
}

fn faults(book: Book) -> List<(Place, Int)> {
  inspect(book, Standards {}).map(finding => (finding.place, finding.line_count()))
}

test "a book that's written out as words reads back with the same paragraphs and findings" {
  book = three_chapters()
  read = read_proofs(write_words(book.lines)).book
  expect outline(read) == outline(book)
  expect faults(read) == faults(book) and faults(book).size > 50
}

// The book in 11-point type, as pdftotext would give it, with mirrored margins, running heads,
// folios and slugs. Its words come in reverse, and wobble up and down.
fn as_tsv(book: Book) -> Text {
  var rows = List<Text>()
  for line in book.lines {
    page = line.place.page
    margin = if page % 2 == 0 { 54.0 } else { 72.0 }
    if line.place.line == 1 {
      if not line.is_heading {
        rows.push("{page}\t{margin + 120.0}\t40\t60\t11\tRUNNINGHEAD")
      }

      rows.push("{page}\t{margin + 150.0}\t545\t11\t11\t{page.zero_pad(2)}")
      rows.push("{page}\t10\t600\t45\t7\tclerk.indd")
    }

    for i, word in line.words {
      (left, width) = (margin + F64(word.left) * 0.011, F64(word.right - word.left) * 0.011)
      rows.push(
        "{page}\t{left}\t{70.0 + F64(line.top) * 0.011 + F64(i % 3)}\t{width}\t11\t{word.text}"
      )
    }
  }

  "page_num\tleft\ttop\twidth\theight\ttext\n{rows.reversed().join("\n")}"
}

test "running heads, folios and slugs aren't counted as lines" {
  book = three_chapters()
  proofs = read_proofs(as_tsv(book))
  expect outline(proofs.book) == outline(book)
  expect proofs.furniture_count == 3 * book.lines[book.lines.size - 1].place.page - 3
}

test "the file's own line numbers are kept, and a paragraph may end where lines are missing" {
  (last, paragraph) = each(("b.", 1), ("b", 0))
  book = read_proofs("page,line,left,width,text\n9,31,0,50,c\n9,28,0,50,a\n9,29,0,50,{last}").book
  expect book.lines.map(line => (line.place.line, line.paragraph, line.text()))
    == [(28, 0, "a"), (29, 0, last), (31, paragraph, "c")]
}

test "any table of words can be read and inspected" (
  words: [(u8, u8, i16, u8)],
  is_numbered: Bool,
) {
  var text = if is_numbered {
    "page,line,left,width,text,x1\n"
  } else {
    "page,top,left,width,text,height\n"
  }

  text.add("1,1,0,1,a,1\n")
  for (page, depth, left, width) in words {
    text.add("{page % 4 + 1},{Int(depth) + 1},{left},{width},a-,1\n")
  }

  proofs = read_proofs(text)
  expect not proofs.book.lines.is_empty()
  if is_numbered {
    expect proofs.book.lines.sum(line => line.text().count("a")) == words.size + 1
  }

  _ = inspect(proofs.book, Standards {})
}

table Scrap | text: Str {
  letter    | "T"
  quote     | "“"
  number    | "12"
  word      | "noon"
}

test "words of any size can be read, and none is lost unless it's said to be left out" (
  words: [(Scrap, Bool, u8, u8, u8)],
  is_numbered: Bool,
) {
  var text = "page,{if is_numbered { "line" } else { "unused" }},top,left,width,height,text\n"
  text.add("1,1,0,0,20,10,noon\n")
  for (scrap, is_second, top, left, height) in words {
    page = if is_second { 2 } else { 1 }
    text.add(
      "{page},{top / 13 + 1},{top},{left},{5 * scrap.text.size},{height % 40},{scrap.text}\n"
    )
  }

  proofs = read_proofs(text)
  kept = proofs.book.lines.sum(line => line.text().replace(" ", "").size)
  expect (kept == 4 + words.sum(word => word.0.text.size))
    == (proofs.furniture_count
        + proofs.footnote_count
        + proofs.margin_number_count
        + proofs.stray_mark_count
      == 0)
  _ = inspect(proofs.book, Standards {})
}

test "the smallest and the largest measurements don't overflow" {
  (left, width) = (each("0", "-1e9", "1e9"), each("1e-320", "1", "1e9"))
  book = read_proofs("page,line,left,width,text\n1,1,0,{width},a\n1,1,{left},0,b\n1,2,0,0,c").book
  expect inspect(book, Standards {}).size <= 1
}

test "a file that has lost its page or line numbers is refused" {
  is_one_line = each(false, true)
  rows = List.filled_by(401, i => "7,{if is_one_line { 1 } else { i + 1 }},{i * 10},5,a")
  expect read_proofs("page,line,left,width,text\n{rows.join("\n")}") fails Unreadable { .. }
}

test "a line is taken to break inside a word if that ends in a hyphen or a dash" {
  words = ["har-", "so—", "so--", "1914–", "—", "--", "so"]
  rows = List.filled_by(words.size, i => "1,{i + 1},0,50,{words[i]}")
  book = read_proofs("page,line,left,width,text\n{rows.join("\n")}").book
  expect book.lines.map(line => line.ends_at)
    == [:syllable, :seam, :seam, :seam, :space, :space, :space]
}
