import test_tabs { BrowserTab, css }
import ../helpers { drop_file }
import ../reading/printed { filler }
import ../sample_proofs {
  cluttered_tsv, entries, first_proofs, first_revise, loose, open_decided_proofs, open_proofs,
  open_revise, reworded_revise, set_loose_limit,
}

with test_tabs

// Same, Gone, Fixed, New, Worse, Better and Level.
fn counts(tab: BrowserTab) -> Text { tab.texts(css(".comparison dd")).join(" ") }

// The count of requests, and then each row with only the first of its opening words.
fn summary(tab: BrowserTab) -> List<Text> {
  tab.click("Summary")
  expect tab.texts(css("dialog .counts dd")).join(" ") == counts(tab)
  cells = tab.texts(css("dialog tbody td"))
  var lines = tab.texts(css(".fates"))
  for at in 0..cells.size / 5 {
    var row = cells[5 * at..5 * at + 5].list()
    row[1] = "{row[1].cut(' ').0}"
    lines.push(row.filter(cell => not cell.is_empty()).join(" | "))
  }

  tab.click("Close")
  lines
}

test "the summary counts each verdict, and says what's fixed and what became of each request" {
  tab = open_decided_proofs()
  expect tab.count(css(".comparison")) == 0
  open_revise(tab, [first_revise])
  expect tab.texts(css(".comparison dt")).join(" ") == "Same Gone Fixed New Worse Better Level"
  expect counts(tab) == "2 0 1 1 0 0 0" and tab.texts(css(".comparison cite")) == ["First"]
  expect summary(tab) == [
    "2 requests: 1 done, 0 not found, 1 carried over.",
    "p. 1, line 1 | book | Fixed | Done",
    "p. 1, line 10 | pond | Same | Carried over | Take back a word",
  ]

  tab.click("Tick off number 3")
  expect summary(tab)[2]
    == "p. 1, line 10 | pond | Same | Carried over, then ticked | Take back a word"
}

test "a revise that only adds clutter is the Same, and a request that's withdrawn there says so" {
  tab = open_proofs(List.filled(3, loose("book") + filler))
  for button in ["Tick off number 1", "Ask for number 2", "Open revised proofs"] {
    tab.click(button)
  }

  drop_file(tab, "Revise.tsv", cluttered_tsv())
  expect entries(tab) == ["1 book, Same, ticked", "2 book, Same, Asked before", "3 book, Same"]
  for button in ["Corrections", "Withdraw p. 2, line 1", "Close"] { tab.click(button) }
  expect summary(tab)[1..] == ["p. 2, line 1 | book | Same | Carried over, then withdrawn"]
}

test "a request whose paragraph is gone isn't found" {
  tab = open_decided_proofs()
  open_revise(tab, [reworded_revise()])
  expect counts(tab) == "0 1 0 1 1 0 1"
  expect summary(tab) == [
    "2 requests: 0 done, 1 not found, 1 carried over.",
    "p. 1, line 1 | book | Worse | Carried over",
    "p. 1, line 10 | pond | Gone | Not found | Take back a word",
  ]
}

test "the other way round, what was worse is better, and what was new is gone" {
  tab = open_proofs([reworded_revise()])
  open_revise(tab, [first_proofs])
  expect entries(tab) == ["1 book, Better", "2 hook, Level", "3 pond, New"]
  expect summary(tab)
    == ["0 requests: 0 done, 0 not found, 0 carried over.", "p. 1, line 10 | body | Gone"]
}

test "the counts follow the standards and not what's hidden, and every request is still listed" {
  tab = open_decided_proofs()
  open_revise(tab, [first_revise])
  tab.click("Loose lines")
  expect counts(tab) == "2 0 1 1 0 0 0"
  set_loose_limit(tab, 250)
  expect counts(tab) == "0 0 0 0 0 0 0"
  expect summary(tab)[1..]
    == ["p. 1, line 1 | book | Done", "p. 1, line 10 | pond | Carried over | Take back a word"]
}

test "twins are both the Same, until the limit leaves them no findings" {
  tab = open_proofs([loose("book") + loose("book") + filler])
  open_revise(tab, [filler + loose("book") + loose("book")])
  expect counts(tab) == "2 0 0 0 0 0 0"
  set_loose_limit(tab, 250)
  expect counts(tab) == "0 0 0 0 0 0 0"
  tab.click("Summary")
  expect tab.is_visible("Nothing is Fixed or Gone, and nothing was asked for.")
}
