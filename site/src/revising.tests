// What the page shows for revised proofs. A percentage may be one off what's worked out by hand.
import test_tabs { BrowserTab, css, open_tab, role }
import ./helpers { all_findings, drop_file }
import ./reading/printed { csv_of, filler }
import ./reading/word_table { write_words }
import ./sample_proofs {
  bad, ended, entries, first_proofs, first_revise, good, indented_by, loose, open_book,
  open_decided_proofs, open_proofs, open_revise, reworded_revise, set_loose_limit, tracked_to,
}
import ./setting/sample
import ./setting/typesetter { Design, typeset }

with test_tabs

test "each entry shows its verdict, until another book is opened" {
  tab = open_proofs([first_proofs])
  open_revise(tab, [first_revise])
  expect tab.texts(css(".volume cite")) == ["Revise"]
  expect entries(tab) == ["1 hook, Same", "2 pony, New", "3 pond, Same"]
  tab.click("Open a book")
  tab.click("Cancel")
  expect entries(tab) == ["1 hook, Same", "2 pony, New", "3 pond, Same"]
  open_book(tab, [first_revise])
  expect entries(tab) == ["1 hook", "2 pony", "3 pond"]
}

test "a further revise is compared with the one before it, and a reload ends that" {
  tab = open_proofs([first_proofs])
  open_revise(tab, [first_revise])
  open_revise(tab, [loose("book") + loose("pony") + filler])
  expect entries(tab) == ["1 book, New", "2 pony, Same"]
  tab.reload()
  expect tab.count(css(".entry")) > 0 and tab.count(css(".entry .badge")) == 0
}

test "verdicts follow the present standards" {
  tab = open_proofs([loose("book") + filler])
  open_revise(tab, [bad("book") + filler])
  expect entries(tab) == ["1 book, Worse"]
  set_loose_limit(tab, 250)
  expect entries(tab) == ["1 book, New"]
}

test "a file that's refused changes nothing, and the next is still taken for a revise" {
  tab = open_proofs([first_proofs])
  tab.click("Open revised proofs")
  drop_file(tab, "proofs.pdf", "%PDF-1.7")
  expect tab.has_text(role(:alert), "pdftotext")
  expect tab.is_visible(role(:dialog, "Open revised proofs"))
  expect entries(tab) == ["1 book", "2 hook", "3 pond"]
  open_book(tab, [first_revise])
  expect entries(tab) == ["1 hook, Same", "2 pony, New", "3 pond, Same"]
}

test "a text can be a revise, and new typesetting leaves the earlier proofs as they stood" {
  tab = open_tab("/")
  orphan = "{"Yes.\n".repeat(31)}{"3333 ".repeat(30)}"
  drop_file(tab, "First.txt", orphan)
  tab.click("Open revised proofs")
  drop_file(tab, "Revise.txt", orphan)
  expect entries(tab) == ["1 3333, Same"]
  tab.click("Typesetting")
  tab.type("Lines on a page", "33")
  tab.press("escape")
  expect tab.texts(css(".what")) == ["Widow"] and entries(tab) == ["1 3333, Worse"]
}

fn corrections(tab: BrowserTab) -> List<Text> {
  tab.click("Corrections")
  places = tab.texts(css(".correction h3"))
  tab.click("Close")
  places
}

test "a tick and a request follow their paragraphs, and that's remembered" {
  tab = open_decided_proofs()
  open_revise(tab, [first_revise])
  expect entries(tab)
    == ["1 hook, Same, ticked", "2 pony, New", "3 pond, Same, Asked before, Take back a word"]
  expect tab.texts(css(".where")) == ["p. 1, line 11", "p. 1, line 14", "p. 1, line 17"]
  expect corrections(tab) == ["p. 1, line 16"]
  tab.reload()
  open_book(tab, [first_revise])
  tab.type("Note for number 3", "Again")
  expect entries(tab) == ["1 hook, ticked", "2 pony", "3 pond, Asked before, Again"]
}

test "what she sets or clears on the revise stands, and the first proofs keep their own" {
  tab = open_decided_proofs()
  open_revise(tab, [first_revise])
  for rank in [1, 3] { tab.click("Tick off number {rank}") }
  tab.reload()
  open_book(tab, [first_proofs])
  expect entries(tab)
    == ["1 book, Asked for", "2 hook, ticked", "3 pond, Asked for, Take back a word"]
  open_revise(tab, [first_revise])
  expect entries(tab) == ["1 hook, Same", "2 pony, New", "3 pond, Same, ticked"]
}

test "a tick doesn't cover a new widow, even if stranded lines are hidden" {
  hides = each(false, true)
  tab = open_decided_proofs()
  if hides { tab.click("Stranded lines") }
  open_revise(tab, [first_proofs[..5].list(), first_proofs[5..].list()])
  if hides {
    expect entries(tab)[1] == "2 hook, Worse"
    tab.click("Stranded lines")
  }

  expect entries(tab) == [
    "1 hook, Worse",
    "2 book, Same, Asked before",
    "3 pond, Same, Asked before, Take back a word",
  ]
  expect tab.texts(css(".points"))[0] == "35 pts"
  expect tab.texts(css(".fault"))[..2] == ["Loose, 225% p. 1, line 5", "Widow p. 2, line 1"]
}

test "a reworded paragraph keeps its request, and loses its tick" {
  tab = open_decided_proofs()
  open_revise(tab, [reworded_revise()])
  expect entries(tab) == ["1 good, Worse, Asked before", "2 hook, Level", "3 body, New"]
}

test "a paragraph that loses its indent needs a look, and one whose indent is eased is the Same" {
  (indent, entry, points) =
    each((0.0, "1 book, Worse", "30 pts"), (10.0, "1 book, Same, ticked", "15 pts"))
  tab = open_proofs([loose("book") + filler])
  tab.click("Tick off number 1")
  open_revise(tab, [indented_by(indent, "book") + filler])
  expect entries(tab) == [entry] and tab.texts(css(".points")) == [points]
  tab.click("Needs a look")
  expect entries(tab).size == (if indent == 0.0 { 1 } else { 0 })
}

test "a paragraph whose last line is spaced out is New, and needs a look" {
  tab = open_proofs([ended(good("book"), false) + filler])
  open_revise(tab, [ended(good("book"), true) + filler])
  tab.click("Needs a look")
  expect entries(tab) == ["1 book, New"]
  expect tab.texts(css(".fault")) == ["Loose, 568% p. 1, line 3"]
}

test "a paragraph whose last line is closed up again is Fixed, and its request is done" {
  tab = open_proofs([ended(good("book"), true) + filler])
  tab.click("Ask for number 1")
  open_revise(tab, [ended(good("book"), false) + filler])
  expect corrections(tab) == []
  tab.click("Summary")
  expect tab.has_text(css("dialog tbody"), "Fixed") and tab.has_text(css("dialog tbody"), "Done")
}

test "an entry that's the Same needs a look if it has a new fault, until it's ticked" {
  tab = open_proofs([tracked_to(20.6, "book") + filler])
  expect entries(tab) == []
  open_revise(tab, [tracked_to(20.5, "book") + filler])
  tab.click("Needs a look")
  expect entries(tab) == ["1 book, Same"]
  expect tab.texts(css(".fault")) == ["Loose, 203% p. 1, line 2"]

  // By these standards, the earlier proofs have the fault too.
  set_loose_limit(tab, 190)
  expect entries(tab) == []
  set_loose_limit(tab, 200)
  tab.click("Tick off number 1")
  expect entries(tab) == []
}

test "of two identical paragraphs, only the ticked one's partner is ticked" {
  tab = open_proofs([loose("book") + loose("book") + filler])
  tab.click("Tick off number 2")
  open_revise(tab, [filler + loose("book") + loose("book")])
  expect entries(tab) == ["1 book, Same", "2 book, Same, ticked"]
  expect tab.texts(css(".ticked .where")) == ["p. 1, line 11"]
}

test "a revise in another unit is the Same, and a further one that's refused changes nothing" {
  tab = open_decided_proofs()
  tab.click("Open revised proofs")
  drop_file(tab, "Revise.csv", csv_of([filler + first_proofs[..12]], scale: 1.37))
  expected: List<Text> = [
    "1 book, Same, Asked before",
    "2 hook, Same, ticked",
    "3 pond, Same, Asked before, Take back a word",
  ]

  expect entries(tab) == expected
  open_revise(tab, [])
  expect tab.has_text(role(:alert), "The file has no words in it.")
  tab.click("Cancel")
  expect entries(tab) == expected and tab.texts(css(".where"))[0] == "p. 1, line 8"
}

test "what needs a look is what's asked for, or neither ticked nor the Same, with its own rank" {
  tab = open_decided_proofs()
  open_revise(tab, [first_revise])
  tab.click("Needs a look")
  expect entries(tab) == ["2 pony, New", "3 pond, Same, Asked before, Take back a word"]
  tab.click("Ask for number 3")
  expect entries(tab) == ["2 pony, New"]
  tab.click("Tick off number 2")
  expect entries(tab) == [] and tab.has_text(css("aside .empty"), "Nothing needs a look.")
  tab.click("Needs a look")
  expect entries(tab) == ["1 hook, Same, ticked", "2 pony, New, ticked", "3 pond, Same"]
  tab.click("Needs a look")
  open_book(tab, [first_revise])
  expect entries(tab).size == 3
}

test "the keys go through just what needs a look, and on from an entry that's ticked away" {
  tab = open_proofs([loose("hook") + loose("pond") + filler])
  open_revise(tab, [["hook", "book", "pond", "pony", "body"].flat_map(it => loose(it)) + filler])
  tab.click("Needs a look")
  var visited = List<Text>()
  for key in ["j", "j", "x", "j", "k", "k"] {
    tab.press(key)
    visited.push(tab.texts(css(".entry.selected .rank")).join(""))
  }

  expect visited == ["2", "4", "", "5", "2", "2"]
}

test "a comparison and each of its dialogs fit a phone" {
  tab = open_decided_proofs()
  tab.resize(360, 700)
  tab.type("Note for number 3", "w".repeat(200))
  open_revise(tab, [first_revise])
  tab.click("Needs a look")
  expect ["html", "#ranking"].all(box => not tab.overflows_horizontally(css(box)))
  for button in ["Summary", "Earlier setting of number 3", "Corrections", "All findings", "Help"] {
    tab.click(button)
    box = tab.bounding_box(css("dialog"))
    expect box.x >= 0.0 and box.x + box.width <= 360.0
    expect not tab.overflows_horizontally(css("dialog"))
    tab.click("Close")
  }
}

test "nothing that's clicked or typed at random breaks a comparison" {
  set_time_limit(3m)
  tab = open_decided_proofs()
  open_revise(tab, [first_revise])
  tab.run_random_steps(40)
}

test "comparing four hundred pages changes no finding or rank, and gives every entry a verdict" {
  set_time_limit(3m)
  tab = open_tab("/")
  for rank in [1, 2] { tab.click("Ask for number {rank}") }
  table = write_words(typeset(sample.manuscript(), Design { lines_per_page: 31 }).lines)
  tab.click("Open revised proofs")
  drop_file(tab, "Revise.csv", table)
  tab.click("Corrections")
  expect tab.texts(css(".correction .badge")) == ["Asked before", "Asked before"]
  tab.click("Close")

  compared = all_findings(tab)
  expect compared.size > 400 and compared.all(row => row[6] != "")
  drop_file(tab, "Revise.csv", table)
  expect all_findings(tab).map(row => row[..6].list()) == compared.map(row => row[..6].list())
}
