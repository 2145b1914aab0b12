// What the page shows once pages have been given their printed numbers.
import test_tabs { BrowserTab, css, role, wait }
import ./helpers {
  all_findings, downloaded_findings, drop_file, go_to, last_download, level, pages_shown,
}
import ./reading/printed { Printed, csv_of, filler }
import ./sample_proofs { entries, good, loose, open_book, open_proofs, open_revise }

with test_tabs

// The file's fifth page has no words.
const proofs: List<List<Printed>> = [
  loose("book") + filler,
  filler + loose("pony")[..2],
  loose("pony")[2..] + filler,
  loose("hook") + filler,
  [],
  filler + loose("pond"),
]

fn open_numbered() -> BrowserTab {
  tab = open_proofs(proofs)
  number(tab, [("1", "ii"), ("4", "1")])
  tab
}

fn give(tab: BrowserTab, page: Str, printed: Str) {
  tab.type("File page", page)
  tab.type("Printed number", printed)
  tab.click("Number it")
}

fn number(tab: BrowserTab, given: [(Str, Str)]) {
  tab.click("Page numbers")
  for (page, printed) in given { give(tab, page, printed) }
  expect tab.count(role(:alert)) == 0
  tab.click("Close")
}

// Pony has two findings, and then come book, hook and pond.
fn places(tab: BrowserTab) -> List<Text> { tab.texts(css(".where")) }

const numbered_places: List<Text> = [
  "p. iii, line 8", "p. iv, line 1", "p. ii, line 2", "p. 1, line 2", "p. 3, line 8",
]

const file_places: List<Text> = [
  "p. 2, line 8", "p. 3, line 1", "p. 1, line 2", "p. 4, line 2", "p. 6, line 8",
]

test "the list and a trial resetting have printed numbers, and a blank page is counted" {
  tab = open_numbered()
  expect entries(tab) == ["1 pony", "2 book", "3 hook", "4 pond"]
  expect tab.texts(css(".points")) == ["35 pts", "15 pts", "15 pts", "15 pts"]
  expect tab.texts(css(".what"))[..2] == ["Loose, 225%", "Widow"]
  expect places(tab) == numbered_places
  for key in ["j", "r"] { tab.press(key) }
  expect tab.texts(css("dialog h2")) == ["The paragraph at p. iii, line 7"]
}

test "ticks and requests stay, the corrections are in book order, and it's all remembered" {
  tab = open_proofs(proofs)
  tab.click("Tick off number 2")
  for rank in [4, 3, 1] { tab.click("Ask for number {rank}") }
  number(tab, [("1", "ii"), ("4", "1")])
  for _ in 0..2 {
    expect entries(tab)
      == ["1 pony, Asked for", "2 book, ticked", "3 hook, Asked for", "4 pond, Asked for"]
    tab.click("Corrections")
    expect tab.texts(css(".correction h3")) == ["p. iii, line 7", "p. 1, line 1", "p. 3, line 7"]
    tab.click("Download as text")
    expect last_download(tab).lines().filter(it => it.contains("p. ")).map(it => "{it.cut(':').0}")
      == [
        "p. iii, line 7", "  Loose, 225% at p. iii, line 8", "  Widow at p. iv, line 1",
        "p. 1, line 1", "  Loose, 225% at p. 1, line 2",
        "p. 3, line 7", "  Loose, 225% at p. 3, line 8",
      ]

    tab.reload()
    drop_file(tab, "Renamed.csv", csv_of(proofs))
  }

  // Other proofs have their own.
  open_book(tab, proofs + [filler])
  expect places(tab) == file_places
}

test "a number or a page that can't be used is refused with the reason, and changes nothing" {
  tab = open_numbered()
  tab.click("Page numbers")
  for printed in ["0", "iiii", "12a", "10000", "IV", ""] {
    give(tab, "6", printed)
    expect tab.has_text(role(:alert), "digits from 1 to 9999, or in lower-case roman")
  }

  for page in ["0", "7", "ii", ""] {
    give(tab, page, "5")
    expect tab.has_text(role(:alert), "a whole number from 1 to 6")
  }

  expect tab.texts(css(".given")) == ["File page 1 is p. ii", "File page 4 is p. 1"]
  expect places(tab) == numbered_places
  give(tab, " 5 ", " 9999 ")
  expect tab.count(role(:alert)) == 0 and tab.texts(css(".preview")) == ["It has no lines."]
  expect places(tab)[4] == "p. 10000, line 8"
}

test "a number can be changed or removed" {
  tab = open_numbered()
  tab.click("Page numbers")
  tab.click("Remove file page 4")
  expect places(tab)[3..] == ["p. v, line 2", "p. vii, line 8"]
  tab.click("Change file page 1")
  expect tab.value("Printed number") == "ii" and tab.has_text(css(".preview"), "book book")
  tab.type("Printed number", "117")
  tab.press("enter")
  expect places(tab)[2..] == ["p. 117, line 2", "p. 120, line 2", "p. 122, line 8"]
  tab.click("Remove file page 1")
  expect places(tab) == file_places and tab.has_text(css("dialog .empty"), "the file's numbers")
}

test "pages that come to have the same number are told apart" {
  tab = open_numbered()
  tab.click("Page numbers")
  expect tab.count(css("dialog .warning")) == 0
  tab.click("Remove file page 1")
  expect tab.has_text(css("dialog .warning"), "Some pages have the same number")
  expect places(tab) == [
    "p. 2, line 8",
    "p. 3, line 1 (file page 3)",
    "p. 1, line 2 (file page 1)",
    "p. 1, line 2 (file page 4)",
    "p. 3, line 8 (file page 6)",
  ]
}

test "two tabs keep each other's numbers" {
  (one, other) = (open_proofs(proofs), open_proofs(proofs))
  number(one, [("4", "1")])
  number(other, [("1", "ii")])
  for tab in [one, other] { expect places(tab) == numbered_places }
}

// The left and the right page's names, each with its first word.
fn facing_pages(tab: BrowserTab) -> List<Text> {
  [1, 2].map(side => {
    page = ".page:nth-child({side})"
    words = tab.texts(css("{page} .folio")) + tab.texts(css("{page} .type text")).first_items(1)
    ([tab.attribute(css(page), "aria-label") else ""] + words).join(", ")
  })
}

test "Go to page takes printed numbers, odd ones are on the right, and a lone page faces a blank" {
  tab = open_numbered()
  go_to(tab, "iv")
  expect facing_pages(tab) == ["Page iv, iv, pony", "Page 1, 1, hook"]
    and pages_shown(tab) == "Pages iv–1"
  go_to(tab, "3")
  expect facing_pages(tab) == ["Page 2, 2", "Page 3, 3, noon"] and pages_shown(tab) == "Page 3"
  expect tab.texts(css(".page:nth-child(2) .type text")).has("pond")
  for page in ["6", "2", "i"] {
    go_to(tab, page)
    expect tab.is_visible("These proofs have no lines on page {page}.")
  }

  number(tab, [("1", "i")])
  go_to(tab, "II")
  expect facing_pages(tab) == ["Page ii, ii, noon", "Page iii, iii, pony"]
  go_to(tab, "1")
  expect facing_pages(tab) == ["A blank", "Page 1, 1, hook"]
  number(tab, [("4", "4"), ("3", "10")])
  go_to(tab, "10")
  expect facing_pages(tab) == ["Page 10, 10, pony", "A blank"]
}

test "the strip, the contact sheet and the close-up have printed numbers" {
  tab = open_numbered()
  expect pages_shown(tab) == "Pages ii–3"
  expect tab.texts(css(".folios span")) == ["p. ii", "p. iii", "p. iv", "p. 1", "p. 2", "p. 3"]
  expect tab.texts(css(".thumbnail text")) == ["ii", "iii", "iv", "1", "2", "3"]

  // Page ii is on the left. Its margin is 3,000, and its first line has an indent of 1,200.
  expect (tab.attribute(css(".sheet > g:first-child .ink.slack"), "d") else "").starts_with(
    "M4200 "
  )
  tab.point_at(css(".track"), 2.0, 60.0)
  expect tab.texts(css(".readout b")) == ["p. ii, line 1"]
  tab.click(css(".fault", showing: "p. iii, line 8"))
  expect tab.texts(css(".row:has(.highlight.loose) .place")) == ["p. iii, line 8"]
}

test "of pages that have the same number, she's taken first to the one that she numbered" {
  tab = open_proofs(proofs)
  number(tab, [("4", "1")])
  visited = List.filled_by(3, _ => {
    go_to(tab, "1")
    facing_pages(tab)[1]
  })

  expect visited == ["Page 1, 1, hook", "Page 1, 1, book", "Page 1, 1, hook"]
  expect tab.has_text(css("body"), "2 pages are numbered 1. This is file page 4.")
  tab.click(css(".fault", showing: "(file page 4)"))
  expect tab.texts(css(".row:has(.highlight.loose) .place")) == ["p. 1, line 2", "(file page 4)"]
}

test "numbering the pages leaves her looking at the same lines" {
  tab = open_proofs(proofs)
  go_to(tab, "4")
  tab.click("Page numbers")
  expect tab.value("File page") == "4"
  give(tab, "2", "21")
  tab.click("Close")
  expect facing_pages(tab) == ["Page 22, 22, pony", "Page 23, 23, hook"]
  tab.click(css(".fault", showing: "p. 25, line 8"))
  wait(1s)
  number(tab, [("3", "31"), ("4", "41")])
  expect level(tab) == "Word gaps" and tab.texts(css(".close-up .place"))[4] == "p. 43, line 8"
}

// Each row's page and file page, which have to be the same in the download.
fn pages_in_table(tab: BrowserTab) -> Text {
  shown = tab.texts(css("tbody td:first-child, tbody td:last-child"))
  expect downloaded_findings(tab).flat_map(row => [row[0], row[9]]) == shown
  shown.chunks(2).map(it => it.join("=")).join(" ")
}

test "All findings has both numbers, sorts by page in book order, and finds a printed one" {
  tab = open_numbered()
  tab.click("All findings")
  expect tab.texts(css("thead th")).last() == "File page"
  for order in ["ii=1 iii=2 iv=3 1=4 3=6", "3=6 1=4 iv=3 iii=2 ii=1"] {
    tab.click(css("thead th:first-child button"))
    expect pages_in_table(tab) == order
  }

  tab.type(css("dialog input[type=search]"), "iii")
  wait(1s)
  expect pages_in_table(tab) == "iii=2"
}

const revise = proofs[..3] + [good("hook") + filler, [], loose("pond") + filler]

fn summary_row(tab: BrowserTab) -> List<Text> {
  tab.click("Summary")
  cells = tab.texts(css("dialog tbody td"))
  tab.click("Close")
  [cells[0], cells[2], cells[3]]
}

test "a revise starts with a copy of the numbering, and the earlier proofs go by their own" {
  tab = open_numbered()
  tab.click("Tick off number 4")
  tab.click("Ask for number 3")
  open_revise(tab, revise)
  for page in ["3", "13"] {
    expect entries(tab) == ["1 pony, Same", "2 book, Same", "3 pond, Same, ticked"]
    expect places(tab)[3] == "p. {page}, line 2"
    expect summary_row(tab) == ["p. 1, line 1", "Fixed", "Done"]
    tab.click("Earlier setting of number 3")
    expect tab.has_text(css("dialog h2"), "The paragraph at p. {page}, line 1")
    expect tab.texts(css("figcaption b"))[0] == "Earlier, at p. 3, line 7"
    tab.click("Close")
    number(tab, [("4", "11")])
  }

  tab.reload()
  open_book(tab, proofs)
  expect places(tab) == numbered_places
  open_revise(tab, revise)
  expect places(tab)[3] == "p. 13, line 2"
}

test "a revise's copy is remembered, and so is its removal" {
  tab = open_proofs(proofs)
  open_revise(tab, revise)
  open_book(tab, proofs)
  number(tab, [("1", "11")])
  open_revise(tab, revise)
  tab.reload()
  drop_file(tab, "Revise.csv", csv_of(revise))
  expect places(tab)[3] == "p. 16, line 2"

  for button in ["Page numbers", "Remove file page 1", "Close"] { tab.click(button) }
  open_book(tab, proofs)
  open_revise(tab, revise)
  expect places(tab)[3] == "p. 6, line 2"
}

test "a copied number that's past the revise's last page can still be changed" {
  tab = open_numbered()
  open_revise(tab, proofs[..1])
  tab.click("Page numbers")
  give(tab, "4", "9")
  expect tab.texts(css(".given")) == ["File page 1 is p. ii", "File page 4 is p. 9"]
}

test "no numbering changes a fault, its points, a rank, a tick, a request or a verdict" {
  tab = open_proofs(proofs)
  for button in ["Tick off number 2", "Ask for number 1"] { tab.click(button) }
  open_revise(tab, revise)
  tab.click("Ask for number 3")

  // These part the widow from its page, turn pages over, run backward and repeat a number.
  var seen = List<(List<Text>, List<List<Text>>)>()
  for given in [
    List<(Str, Str)>(),
    [("3", "40")],
    [("1", "ii"), ("2", "100")],
    [("6", "ii"), ("4", "9")],
  ] {
    number(tab, given)
    rows = all_findings(tab).map(row => row[1..].list())
    seen.push((entries(tab) + tab.texts(css(".points, .kind b, .comparison dd")), rows))
  }

  expect seen.all(it => it == seen[0])
  expect entries(tab)
    == ["1 pony, Same, Asked before", "2 book, Same, ticked", "3 pond, Same, Asked for"]
}

test "pages can be numbered and found on a phone" {
  tab = open_proofs(proofs)
  tab.resize(360, 700)
  tab.click("Page numbers")
  for (page, printed) in [("1", "xxxviii"), ("4", "xxxviii"), ("6", "iiii")] {
    give(tab, page, printed)
  }

  box = tab.bounding_box(css("dialog"))
  expect box.x >= 0.0 and box.x + box.width <= 360.0
  expect not tab.overflows_horizontally(css("dialog"))
  expect tab.attribute("Printed number", "autocapitalize") == "none"
  tab.click("Close")

  // A keypad of digits couldn't type this.
  expect tab.attribute("Go to page", "inputmode") == "text"
  go_to(tab, "xl")
  expect pages_shown(tab) == "Page xl"
  expect ["html", "#ranking"].all(it => not tab.overflows_horizontally(css(it)))
}

test "nothing that's clicked or typed at random breaks a numbered book" {
  set_time_limit(3m)
  tab = open_numbered()
  number(tab, [("2", "i")])
  tab.click("Page numbers")
  tab.run_random_steps(30)
}
