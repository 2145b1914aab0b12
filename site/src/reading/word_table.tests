test "a CSV's columns may be in any order, and its cells may be quoted" {
  expect read_table("Word, Page, Line, X, Width\r\n\"Yes,\",3,7,10.5,20\r\n\r\n").boxes
    == [WordBox { page: 3, depth: :line(7, none, none), left: 10.5, width: 20.0, text: "Yes," }]
}

test "only the words of a TSV are read, and a quotation mark is just a letter" {
  rows = [
    "level page_num par_num block_num line_num word_num left top width height conf text",
    "1 2 0 0 0 0 0.0 0.0 612.0 792.0 -1 ###PAGE###",
    "4 2 0 0 0 0 72.0 74.5 300.0 11.0 -1 ###LINE###",
    "5 2 0 0 0 0 72.0 74.5 30.25 11.0 100 \"Low",
    "5 2 0 0 0 1 110.0 74.5 3.0 11.0 95 ",
  ]
  expect read_table(rows.join("\n").replace(" ", "\t")).boxes
    == [WordBox { page: 2, depth: :box(74.5, 11.0), left: 72.0, width: 30.25, text: "\"Low" }]
}

fn complaint(text: Str) -> Text {
  _ = read_table(text) catch e { return e.reason }
  "none"
}

const header = "page,line,left,width,text\n"

test "a file that can't be read is refused, with where and why" {
  expect complaint("") == "The file is empty."
  expect complaint(header) == "The file has no words in it."
  expect complaint("page,line,left,text") == "The first row names no “width” column."
  expect complaint("page,top,left,width,text")
    == "The file needs a “line” column, or else “top” and “height”."
  expect complaint("{header}1,1,0,5,a\niv,1,0,5,a")
    == "In row 3, the page should be a whole number from 1 to 99,999, but it's “iv”."
  expect complaint("{header}1,1,NaN,5,a")
    == "In row 2, the left should be a measurement, but it's “NaN”."
  expect complaint("{header}1,1,0,-5,a")
    == "In row 2, the width should be zero or more, but it's “-5”."
  expect complaint("{header}1,1,0,5") == "Row 2 has too few cells."
  expect complaint("{header}1,1,0,5,\"a").starts_with("That isn't a well-formed CSV")
}

test "a comma that isn't quoted is refused, rather than losing part of a word" {
  expect complaint("{header}1,1,0,5,10,000")
    == "Row 2 has too many cells. Put a word that has a comma in quotes."
}

test "each part of a TSV has its own columns, and its blank pages count" {
  rows = [
    "level page_num left top width height text",
    "5 1 0 0 5 5 front",
    "1 2 0 0 612 792 ###PAGE###",
    "\u{feff}text page line left width\r",
    "text 1 1 0 5\r",
  ]
  table = read_table(rows.join("\n").replace(" ", "\t"))
  expect table.boxes.map(box => (box.page, box.text)) == [(1, "front"), (3, "text")]
  expect table.renumbered_count == 1
}

test "a further header is refused in a CSV, or if it lacks a column" {
  first = "{header}1,1,0,5,a\n"
  expect complaint(first + first).starts_with("In row 3, the line should be")
  expect complaint("{first}page,line,left,text".replace(",", "\t"))
    == "Row 3 names no “width” column."
}
