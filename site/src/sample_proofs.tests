// Small proofs to tick, to ask for and to revise. Each paragraph has three lines, and one word 26
// times.
import test_tabs { BrowserTab, css, open_tab }
import ./helpers { drop_file }
import ./reading/printed {
  Ink, Printed, blank, csv_of, filler, first_line, loose_line, margin_number, spaced, spread,
  tsv_of_page, with_words,
}

pub fn good(word: Str) -> List<Printed> { set(word, 9, 10) }

// It has 15 points, for 225% on its second line.
pub fn loose(word: Str) -> List<Printed> { set(word, 9, 9) }

// It has 45 points, for 303% and 225%.
pub fn bad(word: Str) -> List<Printed> { set(word, 8, 9) }

// It's loose, with its first line spread from `indent` in place of 12. An em is 10.
pub fn indented_by(indent: F64, word: Str) -> List<Printed> {
  [spread(9, indent, 225.0).saying(word)] + loose(word)[1..]
}

// The paragraph with a full stop, and with its last line spread to the margin or left as it was.
pub fn ended(paragraph: [Printed], is_spaced_out: Bool) -> List<Printed> {
  words = paragraph[2].words
  var last = if is_spaced_out {
    spread(words.size, 0.0, 225.0).saying(words[0].text)
  } else {
    paragraph[2]
  }

  last.words[words.size - 1].text.add(".")
  paragraph[..2] + [last]
}

// It's loose, but with words of this width on its second line. That line is at 200% for 20.56.
pub fn tracked_to(width: F64, word: Str) -> List<Printed> {
  var lines = loose(word)
  for i, edit ink in lines[1].words {
    (ink.left, ink.width) = (F64(i) * (225.0 - width) / 8.0, width)
  }

  lines
}

fn set(word: Str, first: Int, second: Int) -> List<Printed> {
  [spread(first, 12.0, 225.0), spread(second, 0.0, 225.0), spaced(26 - first - second, 0.0)].map(
    line => line.saying(word)
  )
}

pub const caption = spaced(4, 77.5, size: 8.0).saying("moon")

// One paragraph runs past this caption, and is loose on each side of it.
pub fn pictured(caption_line: Printed) -> List<Printed> {
  [first_line, loose_line, blank, caption_line, blank, loose_line, spaced(4, 0.0)] + filler
}

pub const first_proofs = loose("book") + loose("hook") + good("pony") + loose("pond") + filler

// The first proofs, with this indent in book's first line in place of 12.
pub fn with_indents(indent: F64) -> List<Printed> {
  indented_by(indent, "book") + loose("hook") + good("pony") + loose("pond") + filler
}

pub const first_revise = filler + good("book") + loose("hook") + loose("pony") + loose("pond")

pub fn reworded_revise() -> List<Printed> {
  var lines = bad("book") + loose("hook") + good("pony") + loose("body") + filler
  (lines[0].words[0].text, lines[4].words[0].text) = ("good", "hood")
  lines
}

// Three TSVs, joined. Each has loose book and filler on its page 1, with a running head, a number
// in the margin and a stamp.
pub fn cluttered_tsv() -> Text {
  var page = with_words(loose("book") + filler, spaced(3, 86.5, size: 8.0).words_at(-30.0))
  page[0] = page[0].plus(Ink { text: "PROOF", left: 50.0, drop: -9.0, width: 125.0, height: 40.0 })
  page[4] = page[4].plus(margin_number(5, 241.0))
  tsv_of_page(1, page).repeat(3)
}

pub fn open_proofs(pages: [List<Printed>]) -> BrowserTab {
  tab = open_tab("/")
  open_book(tab, pages)
  tab
}

pub fn open_book(tab: BrowserTab, pages: [List<Printed>]) {
  drop_file(tab, "First.csv", csv_of(pages))
}

pub fn open_revise(tab: BrowserTab, pages: [List<Printed>]) {
  tab.click("Open revised proofs")
  drop_file(tab, "Revise.csv", csv_of(pages))
}

pub const decided: List<Text> = [
  "1 book, Asked for",
  "2 hook, ticked",
  "3 pond, Asked for, Take back a word",
]

// Their entries end up as `decided` has them.
pub fn open_decided_proofs() -> BrowserTab {
  tab = open_proofs([first_proofs])
  tab.click("Ask for number 3")
  tab.type("Note for number 3", "Take back a word")
  tab.click("Tick off number 2")
  tab.click("Tick off number 1")
  tab.click("Ask for number 1")
  tab
}

// Each entry's rank and first word, its badges, its tick and its note.
pub fn entries(tab: BrowserTab) -> List<Text> {
  openings = tab.texts(css(".entry q"))
  ranks = tab.texts(css(".entry .rank"))
  List.filled_by(ranks.size, i => {
    var parts = ["{ranks[i]} {openings[i].cut(' ').0}"].list()
    parts += tab.texts(css(".entry:has([aria-label='Tick off number {ranks[i]}']) .badge"))
    if tab.is_checked("Tick off number {ranks[i]}") { parts.push("ticked") }
    note = "Note for number {ranks[i]}"
    if tab.count(note) > 0 and tab.value(note) != "" { parts.push(tab.value(note)) }
    parts.join(", ")
  })
}

pub fn set_loose_limit(tab: BrowserTab, percent: Int) {
  tab.click("Standards")
  tab.type("Loose above", "{percent}")
  tab.press("escape")
}
