import ./sample
import ./typesetter { Design, typeset }
import ../reading/printed { blank, csv_of, filler, first_line, loose_line, spaced }
import ../reading/proofs { read_proofs }
import ../rules/ranking { rank }

// With so many points to beat, any trial that fits is given.
pub fn forced_trial(printed: Setting, hyphenates: Bool = false) -> Setting? {
  improve(Setting { ..printed, points: 1_000_000 }, Standards {}, hyphenates)
}

fn prose(setting: Setting) -> Text {
  var text = ""
  for line in setting.excerpt.lines {
    text.add(if line.ends_at == :syllable { without_hyphen(line.text()) } else { line.text() })
    if not line.text().ends_with("-") { text.add(" ") }
  }

  text
}

test "most of a chapter's faulty paragraphs can be improved, with the same words and no more lines" {
  (chapter, _) = sample.manuscript().cut_text("# III.")
  book = typeset(chapter, Design {})
  entries = rank(inspect(book, Standards {}), Standards {})
  var improved = 0
  for entry in entries {
    printed = as_printed(book, entry.paragraph, Standards {})
    expect printed.points == entry.points
    better = improve(printed, Standards {}, true) else continue
    improved += 1
    expect prose(better) == prose(printed) and better.points < printed.points
    expect better.excerpt.lines.size <= printed.excerpt.lines.size
    expect better.excerpt.lines.all(line => line.right() <= book.format.measure)
  }

  expect improved * 2 > entries.size
}

test "a paragraph that has no faults is left alone" {
  printed = as_printed(typeset("All is well.", Design {}), 0, Standards {})
  expect improve(printed, Standards {}, true) is none
}

// Each word is given as its line, its left edge and its width.
fn try_every_paragraph(words: [(u8, i32, u16)]) {
  var text = "page,line,left,width,text\n1,1,0,1,a\n"
  for (line, left, width) in words { text.add("1,{line % 5 + 1},{left / 4},{width},har-\n") }
  book = read_proofs(text).book
  for line in book.lines {
    _ = improve(as_printed(book, line.paragraph, Standards {}), Standards {}, true)
  }
}

test "proofs of any shape can be tried" (words: [(u8, i32, u16)]) { try_every_paragraph(words) }

test "a line that's absurdly loose doesn't overflow its cost" {
  try_every_paragraph([(0, 4, 0), (0, 0, 133), (0, 119820996, 60), (0, 0, 0)])
}

test "a trial neither adds nor loses a space where a line ended in a dash or a hyphen" {
  (ending, rest) = each(("so--", "Pellington"), ("pre-", " Pellington"), ("so—", " Pellington"))
  text = "{"333 ".repeat(14)}{ending}{rest}"
  lines = typeset(text, Design {}).lines
  expect lines[0].text().ends_with(ending)
  expect whole_words(lines).map(parts => parts.map(it => it.text).join("")).join(" ") == text
}

table Spelling | text: Str {
  tiny         | "a"
  plain        | "conversation"
  compound     | "well-to-do"
  suspended    | "pre-"
  dashed       | "so—and"
  typed        | "so--and"
  broken_off   | "so—"
  dash         | "—"
  address      | "www.example.com/tides/ledgers/1871/harbourmaster/correspondence"
}

type Spellings = List<Spelling> where it.size >= 8

test "a trial has the author's text, with no space or hyphen gained or lost inside a line" (
  words: Spellings,
  design: Design,
) {
  text = words.map(word => word.text).join(" ")
  printed = as_printed(typeset(text, design), 0, Standards {})
  trial = forced_trial(printed, hyphenates: design.hyphenates) else return
  expect_text(trial, text)
}

fn expect_text(trial: Setting, text: Str) {
  var rest = text[..]
  for line in trial.excerpt.lines {
    shown = line.text()
    kept = if rest.starts_with(shown) { shown[..] } else { shown.strip_suffix("-") else shown }
    expect rest.starts_with(kept)
    rest = rest[kept.size..].trim()
  }

  expect rest == ""
}

// One line's last word and the next one's first, and what the author had between them.
table Parting  | last: Str     | between: Str | first: Str {
  plain        | "noon"        | " "          | "noon"
  after_slash  | "and/"        | ""           | "or"
  before_slash | "example.org" | ""           | "/tides"
  in_address   | "https://"    | ""           | "example.org"
  after_dash   | "book—"       | ""           | "“Yes"
  before_dash  | "book"        | ""           | "—book"
  broken_off   | "book"        | ""           | "—”"
  lone_slash   | "/"           | " "          | "or"
  slash_next   | "and"         | " "          | "/"
  lone_dash    | "—"           | " "          | "/tides"
  dash_next    | "and/"        | " "          | "—"
  long_dash    | "——"          | " "          | "said"
  suffix       | "noon"        | " "          | "-ing"
}

type Partings = List<Parting> where 1 <= it.size <= 4

test "a trial from a file has the author's spaces, wherever its lines were broken" (
  partings: Partings,
  turn: u8,
) {
  var lines = [first_line] + List.filled(partings.size - 1, loose_line) + [spaced(3, 0.0)]
  var text = ""
  for i, parting in partings {
    (lines[i].words[8].text, lines[i + 1].words[0].text) = (parting.last, parting.first)
  }

  for i, line in lines {
    text.add(line.words.map(word => word.text).join(" ") + (partings.get(i)?.between else ""))
  }

  on_first_page = 1 + Int(turn) % lines.size
  book =
    read_proofs(csv_of([filler + lines[..on_first_page], lines[on_first_page..] + filler])).book
  printed = as_printed(book, 3, Standards {})
  expect_text(forced_trial(printed) else panic("it fits"), text)
}

test "a trial may break at a slash again, and adds no hyphen there or in the address" {
  (last, first) = each(("harbourmaster.org/", "tides"), ("harbourmaster.org", "/tides"))
  var lines = [first_line, spaced(3, 0.0)].list()
  (lines[0].words[8].text, lines[1].words[0].text) = (last, first)
  printed = as_printed(read_proofs(csv_of([lines + filler])).book, 0, Standards {})
  trial = forced_trial(printed, hyphenates: true) else panic("it fits")
  expect trial.excerpt.lines.map(line => line.text())
    == printed.excerpt.lines.map(line => line.text())
}

test "a line that begins with a dash is attached to the one before a caption" {
  var below = spaced(3, 0.0)
  below.words[0].text = "—or"
  page = [first_line, loose_line, blank, spaced(4, 77.5, size: 8.0), blank, below] + filler
  words = whole_words(read_proofs(csv_of([page])).book.text_of(0))
  expect words[17].map(part => part.text) == ["noon", "—or"]
}
