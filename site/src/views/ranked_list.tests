// These read back what the page shows for a small book, whose answers were worked out by hand.
import test_tabs { BrowserTab, css, wait }
import ../helpers { level, open_file, open_small_proofs, pages_shown }

with test_tabs

test "the list has each paragraph once, worst first, with its findings' pages and lines" {
  tab = open_small_proofs()
  expect tab.texts(css(".kind b")) == ["1", "1", "1", "2"]
  expect tab.texts(css(".entry q"))
    == ["gull cried over reeds", "the tide came in at last", "a boat was out adrift"]
  expect tab.texts(css(".points")) == ["35 pts", "30 pts", "25 pts"]
  expect tab.texts(css(".fault")) == [
    "River, 5 lines p. 2, lines 5–9", "Widow p. 3, line 1",
    "Loose, 300% p. 1, line 2",
    "Orphan p. 1, line 4", "3 hyphens p. 2, lines 1–3",
  ]
}

test "hiding a kind of fault ranks the paragraphs by what's left" {
  tab = open_small_proofs()
  tab.click("Stranded lines")
  expect tab.texts(css(".points")) == ["30 pts", "15 pts", "15 pts"]
  expect tab.texts(css(".kind b")) == ["1", "1", "1", "2"]
  expect tab.attribute(css(".lane.stranded path"), "d") == ""
}

test "a tick stays with its paragraph when the order changes" {
  tab = open_small_proofs()
  tab.click("Tick off number 1")
  tab.click("Stranded lines")
  expect tab.texts(css(".ticked q")) == ["gull cried over reeds"]
    and tab.is_checked("Tick off number 3")
  expect tab.texts(css(".progress")) == ["1 of 3 ticked off"]
}

test "the facing pages highlight each finding on its own line, and shade the chosen paragraph" {
  tab = open_small_proofs()
  tab.click(css(".opening", showing: "gull cried"))
  expect pages_shown(tab) == "Pages 2–3"
  expect tab.texts(css(".row:has(.notes tspan) .line-number")) == ["1", "5", "1"]
  expect tab.texts(css(".notes tspan")) == ["stack", "river", "widow"]
  expect tab.texts(css(".row:has(.highlight.hyphens) .line-number")) == ["1", "2", "3"]
  expect tab.texts(css(".row:has(.highlight.river) .line-number")) == ["5", "6", "7", "8", "9"]
  expect tab.texts(css(".row.selected .line-number")) == ["5", "6", "7", "8", "9", "1"]
}

test "close up, each gap is measured, and the short last line isn't judged" {
  tab = open_small_proofs()
  tab.click(css(".fault.loose"))
  expect level(tab) == "Word gaps"
  expect tab.texts(css(".row:has(.highlight.loose) .place")) == ["p. 1, line 2"]
  expect tab.texts(css(".row:has(.highlight.loose) .gauge text")) == ["400", "400", "100"]
  wait(1s)
  expect tab.texts(css(".numbers span")) == ["line 1", "line 2", "line 3", "line 4"]
  expect tab.texts(css(".average, .aside")) == ["100%", "300%", "last line", "100%"]
}

// There are 64 slots, so each is 1.5625% wide, and page 1 begins at the 16th. The graph runs from
// 340% at the top down to 70%, which puts 300% at 14.8 and 100% at 88.9.
test "the strip draws the loose line's bar, and the river's lines, in their slots" {
  tab = open_small_proofs()
  expect tab.attribute(css(".bars.loose"), "d") == "M26.688 14.8h1.313v74.1h-1.313z"
  expect tab.attribute(css(".lane.river path"), "d") == "M56.375 2.0h7.563v6.0h-7.563z"
}

test "the contact sheet colors the loose line's words, and the river's gaps, on their own spreads" {
  tab = open_small_proofs()
  strokes = [
    (1, ".ink.loose"), (2, ".ink.loose"), (1, ".highlight.river"), (2, ".highlight.river"),
  ].map(((spread, path)) => {
    (tab.attribute(css(".sheet > g:nth-child({spread}) {path}"), "d") else "").bytes.count(
      byte => byte == 'M'
    )
  })

  expect strokes == [4, 0, 0, 5]
}

// Each digit is 500 wide, and a line is 28,000. The first line has ten words, with 222 between
// them. The second has three, with 1,250 between them.
fn open_digits(last_word: Str = "2222222222") -> BrowserTab {
  open_file("Digits.txt", "{"33333 ".repeat(9)}3333333 {"11111111111111111 ".repeat(3)}{last_word}")
}

test "a tight line hangs below the strip's rule, and a loose one's highlights fill its gaps" {
  tab = open_digits()
  expect tab.attribute(css(".bars.tight"), "d") == "M50.250 88.9h2.625v4.1h-2.625z"
  highlights = [1, 2].map(n => css(".row:nth-of-type(2) .highlight.loose:nth-of-type({n + 1})"))
  expect highlights.map(
    highlight => (tab.attribute(highlight, "x") else "", tab.attribute(highlight, "width") else "")
  ) == [("8500", "1250"), ("18250", "1250")]
}

test "the contact sheet has an odd page on the right of its spread" {
  tab = open_file("Short.txt", "11\n".repeat(33))

  // A page is 35,200 wide, with a margin of 3,000. Page 2's only line has an indent of 1,200.
  inks = [1, 2].map(n => tab.attribute(css(".sheet > g:nth-child({n}) .ink.even"), "d") else "")
  expect inks[0].starts_with("M38200 3450h1000M39400 4750h1000") and inks[1] == "M4200 3450h1000"
}

test "a tick lapses if the paragraph is set differently in later proofs" {
  open_digits().click("Tick off number 1")
  expect not open_digits(last_word: "22222222222").is_checked("Tick off number 1")
  expect open_digits().is_checked("Tick off number 1")
}
