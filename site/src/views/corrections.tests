import test_tabs { BrowserTab, css }
import ../helpers { last_download, open_small_proofs }
import ../reading/printed { capital, filler, first_line, last_line, loose_line, spaced, spread }
import ../sample_proofs {
  entries, first_proofs, first_revise, open_book, open_decided_proofs, open_proofs, open_revise,
  set_loose_limit,
}

with test_tabs

const as_shown =
  "Break the lines as shown. It has as many lines as before, so nothing after it moves."

fn times(word: Str, count: Int) -> Text { "{word} ".repeat(count).trim() }

// The dialog's lines, and then the download's.
fn read_corrections(tab: BrowserTab) -> (List<Text>, List<Text>) {
  tab.click("Corrections")
  shown = tab.texts(css(".correction :is(h3, .badge, q, p, li)"))
  tab.click("Download as text")
  tab.click("Close")
  (shown, last_download(tab).lines().map(line => "{line}"))
}

test "the dialog and the download have each request in book order, before and after a reload" {
  tab = open_decided_proofs()
  (shown, sent) = read_corrections(tab)
  expect shown == [
    "p. 1, line 1", times("book", 9), "Loose, 225% at p. 1, line 2",
    as_shown, times("book", 9), times("book", 10), times("book", 7),
    "p. 1, line 10", times("pond", 9), "Loose, 225% at p. 1, line 11", "Note: Take back a word",
    as_shown, times("pond", 9), times("pond", 10), times("pond", 7),
  ]

  expect tab.downloads()[0].name == "First corrections.txt"
  expect sent == [
    "Corrections to First",
    "",
    "p. 1, line 1: {times("book", 9)}",
    "  Loose, 225% at p. 1, line 2",
    "  {as_shown}",
    "    {times("book", 9)}",
    "    {times("book", 10)}",
    "    {times("book", 7)}",
    "",
    "p. 1, line 10: {times("pond", 9)}",
    "  Loose, 225% at p. 1, line 11",
    "  Note: Take back a word",
    "  {as_shown}",
    "    {times("pond", 9)}",
    "    {times("pond", 10)}",
    "    {times("pond", 7)}",
  ]

  tab.reload()
  open_book(tab, [first_proofs])
  expect read_corrections(tab) == (shown, sent)
}

test "hiding a kind of fault or easing a standard drops no request" {
  tab = open_decided_proofs()
  before = read_corrections(tab)
  tab.click("Loose lines")
  expect entries(tab) == [] and read_corrections(tab) == before
  set_loose_limit(tab, 250)
  (shown, sent) = read_corrections(tab)
  expect shown == [
    "p. 1, line 1", times("book", 9), "No findings by the present standards",
    "p. 1, line 10", times("pond", 9), "No findings by the present standards",
    "Note: Take back a word",
  ]

  expect sent.count(line => line.starts_with("p. 1")) == 2
}

test "the order is the book's and not the list's, and a finding gives all of its lines" {
  tab = open_small_proofs()
  for rank in [1, 3, 2] { tab.click("Ask for number {rank}") }
  (shown, _) = read_corrections(tab)
  expect shown.filter(line => line.contains("p. ")) == [
    "p. 1, line 1", "Loose, 300% at p. 1, line 2",
    "p. 1, line 4", "Orphan at p. 1, line 4", "3 hyphens at p. 2, lines 1–3",
    "p. 2, line 5", "River, 5 lines at p. 2, lines 5–9", "Widow at p. 3, line 1",
  ]
}

test "a request can be withdrawn, and with none there's nothing to download" {
  tab = open_decided_proofs()
  tab.click("Corrections")
  tab.click("Withdraw p. 1, line 1")
  expect tab.texts(css(".correction h3")) == ["p. 1, line 10"]
  tab.click("Withdraw p. 1, line 10")
  expect tab.is_disabled("Download as text") and tab.has_text(css("dialog .empty"), "Press Ask")
  tab.click("Close")
  expect entries(tab) == ["1 book", "2 hook, ticked", "3 pond"]
}

test "a trial that saves a line says to check the page breaks" {
  tab = open_proofs([
    [first_line, loose_line, spaced(1, 0.0)].map(line => line.saying("book")) + filler,
  ])
  tab.click("Ask for number 1")
  expect read_corrections(tab).0[3..] == [
    "Break the lines as shown. It's 1 line shorter, so check the page breaks after it.",
    times("book", 9),
    times("book", 10),
  ]
}

test "a paragraph that can't be tried is sent without a trial" {
  beside = spread(9, 25.0, 225.0)
  tab = open_proofs([[beside.plus(capital(23.0)), beside, loose_line, last_line] + filler])
  tab.click("Ask for number 1")
  expect read_corrections(tab).0
    == ["p. 1, line 1", "T{times("noon", 9)}", "Loose, 226% at p. 1, line 3"]
}

test "a request that was carried over says so, to her and to the typesetter" {
  tab = open_decided_proofs()
  open_revise(tab, [first_revise])
  (shown, sent) = read_corrections(tab)
  expect shown[..2] == ["p. 1, line 16", "Asked before"]
  expect sent[2..6] == [
    "p. 1, line 16: {times("pond", 9)}",
    "  Asked before",
    "  Loose, 225% at p. 1, line 17",
    "  Note: Take back a word",
  ]
}

test "a trial has no space at a slash or a dash that a line was broken at, unless that stands alone" {
  (last, first, whole) = each(
    ("and/", "or", "and/or"),
    ("example.org", "/tides", "example.org/tides"),
    ("book", "—book", "book—book"),
    ("1914–", "18", "1914–18"),
    ("/", "or", "/ or"),
  )

  var book = [first_line, loose_line, last_line].map(line => line.saying("book"))
  (book[1].words[8].text, book[2].words[0].text) = (last, first)
  tab = open_proofs([book + filler])
  tab.click("Ask for number 1")
  (shown, sent) = read_corrections(tab)
  expect shown[3..] == [as_shown, times("book", 9), "{times("book", 8)} {whole}", times("book", 7)]
  expect sent[5..].map(line => line.trim()) == shown[4..].map(line => line[..])
}
