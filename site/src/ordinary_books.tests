// What the page shows for proofs that have more in them than plain prose. Words are rounded to
// thousandths of an em as they're read, so a percentage may be one off what's worked out by hand.
import test_tabs { BrowserTab, css }
import ./helpers { go_to, open_file }
import ./reading/press { Style, chapter_of, print, tsv_of }
import ./reading/printed {
  Ink, Printed, blank, capital, filler, first_line, footnote, last_line, loose_line, numbered,
  spaced, spread, three_pages, tsv_of_page, with_words,
}
import ./sample_proofs {
  bad, caption, cluttered_tsv, good, loose, open_book, open_proofs, pictured,
}

with test_tabs

// Whole TSVs, and joined ones.

test "a TSV's findings are on the pages and lines that were printed, whichever side they're on" {
  // An opening page has a heading and seven lines, and the others have twelve. Page 4 is blank.
  chapters = [chapter_of([6, 7, 7, 3]), chapter_of([4, 3, 3, 3, 2, 2, 3])]
  slugs = print(Style { opens_on_the_right: true }, chapters, 0)
  tab = open_file("Proofs.tsv", tsv_of(slugs, :pdftotext))
  expect tab.texts(css(".volume span")) == ["6 pages, 45 lines"]
  expect tab.is_visible("Left out 10 running heads and folios.")
  expect tab.texts(css(".chapters span")) == ["A Long Day", "Low Water"]

  lines = slugs.filter(slug => slug.role != :furniture)
  var printed_loose = List<Text>()
  for at, slug in lines {
    number = lines[..at + 1].count(other => other.page == slug.page)
    if slug.stretch is some(stretch) and stretch > 200.5 {
      printed_loose.push("p. {slug.page}, line {number}")
    }
  }

  expect tab.texts(css(".fault.loose .where")).sorted() == printed_loose.sorted()
    and printed_loose.size > 5
  expect tab.texts(css(".fault.stranded")).sorted()
    == ["Orphan p. 1, line 8", "Widow p. 3, line 1", "Widow p. 7, line 1"]
}

test "two TSVs that are joined keep their pages apart, and she's told if any were renumbered" {
  (page, shown) = each((1, 2), (5, 5))
  first = tsv_of_page(1, good("pony") + filler)
  tab = open_file("Joined.tsv", first + tsv_of_page(page, loose("book") + filler))
  expect tab.texts(css(".volume span")) == ["2 pages, 18 lines"]
  expect tab.texts(css(".fault")) == ["Loose, 225% p. {shown}, line 2"]
  expect tab.is_visible(
    "Renumbered 1 part of this file, so that no two pages have the same number."
  ) == (page == 1)
}

test "joined parts may have heads, numbers and stamps at once, and only three notices show" {
  tab = open_file("Joined.tsv", cluttered_tsv())
  expect tab.texts(css(".volume span")) == ["3 pages, 27 lines"]
  expect tab.texts(css(".points")) == List.filled(3, "15 pts")
  expect tab.texts(css(".fault")) == List.filled_by(3, i => "Loose, 225% p. {i + 1}, line 2")
  expect [
    "Renumbered 2 parts of this file, so that no two pages have the same number.",
    "Left out 3 running heads and folios.",
    "Left out 3 numbers in the margins.",
    "Left out 3 stray marks, such as a stamp or a speck.",
  ].map(notice => tab.is_visible(notice)) == [false, true, true, true]
}

// Stray marks, running heads, folios and numbers in the margins.

test "a stamp or a speck changes no finding, and she's told that it was left out" {
  mark = each(
    Ink { text: "PROOF", left: 50.0, drop: -9.0, width: 125.0, height: 40.0 },
    Ink { text: ".", left: 100.0, drop: 11.0, width: 1.0, height: 1.0 },
    Ink { text: "UNCORRECTED", left: -30.0, width: 12.0, height: 87.0 },
  )

  var page = bad("book") + filler
  page[0] = page[0].plus(mark)
  tab = open_proofs([page])
  expect tab.texts(css(".volume span")) == ["1 page, 9 lines"]
  expect tab.texts(css(".points")) == ["45 pts"]
  expect tab.texts(css(".fault")) == ["Loose, 303% p. 1, line 1", "Loose, 225% p. 1, line 2"]
  expect tab.is_visible("Left out 1 stray mark, such as a stamp or a speck.")
}

fn expect_findings_of_three_pages(tab: BrowserTab) {
  expect tab.texts(css(".volume span")) == ["3 pages, 24 lines"]
  expect tab.texts(css(".points")) == ["30 pts"]
  expect tab.texts(css(".fault")) == ["Loose, 225% p. 1, line 8", "Loose, 225% p. 2, line 1"]
}

test "a running head of two lines, or one that's close to the text, changes no finding" {
  head = spaced(3, 86.5, size: 8.0).saying("book")
  two_lines = head.words_at(-40.0) + head.words_at(-30.0)
  tab = open_proofs(three_pages.map(page => with_words(page, two_lines)))
  expect_findings_of_three_pages(tab)
  expect tab.is_visible("Left out 6 running heads and folios.")

  open_book(tab, three_pages.map(page => with_words(page, head.words_at(-16.0))))
  expect_findings_of_three_pages(tab)
  expect tab.is_visible("Left out 3 running heads and folios.")
}

test "nor does a folio that's close under the text" {
  folio = Ink { text: "12", left: 107.5, width: 10.0, drop: 107.0 }
  expect_findings_of_three_pages(open_proofs(three_pages.map(page => with_words(page, [folio]))))
}

test "line numbers in either margin change no finding, and she's told how many were left out" {
  (step, left, count) = each((5, 241.0, 3), (1, -20.0, 24))
  tab = open_proofs(three_pages.map(page => numbered(page, step, left)))
  expect_findings_of_three_pages(tab)
  expect tab.is_visible("Left out {count} numbers in the margins.")
}

// Footnotes.

test "a paragraph that runs past a footnote is listed once, and she's told what was left out" {
  tab = open_proofs([
    filler + [first_line, loose_line] + footnote,
    [loose_line, last_line] + filler,
  ])
  expect tab.texts(css(".points")) == ["30 pts"]
  expect tab.texts(css(".fault")) == ["Loose, 225% p. 1, line 8", "Loose, 225% p. 2, line 1"]
  expect tab.is_visible("Left out 2 lines of footnotes.")
}

test "a footnote doesn't hide an orphan or a widow" {
  tab = open_proofs([filler + [first_line] + footnote, [last_line] + filler])
  expect tab.texts(css(".points")) == ["30 pts"]
  expect tab.texts(css(".fault")) == ["Orphan p. 1, line 7", "Widow p. 2, line 1"]
}

// The first page ends in two lines of small type, which begin this far below a line of text would.
fn open_small_type(drop: F64) -> BrowserTab {
  small = [footnote[1].lowered(drop), footnote[2].lowered(drop - 3.0)]
  open_proofs([filler + [first_line] + small, [last_line] + filler])
}

test "small type is a footnote only if it has over a fifth of a line of white above it" {
  close = open_small_type(3.0)
  expect close.texts(css(".volume span")) == ["2 pages, 16 lines"]
  expect close.texts(css(".fault")) == [] and not close.is_visible("Left out 2 lines of footnotes.")

  apart = open_small_type(4.0)
  expect apart.texts(css(".volume span")) == ["2 pages, 14 lines"]
  expect apart.texts(css(".points")) == ["30 pts"]
  expect apart.texts(css(".fault")) == ["Orphan p. 1, line 7", "Widow p. 2, line 1"]
  expect apart.is_visible("Left out 2 lines of footnotes.")
}

// White space, pictures and captions.

test "white after a sentence ends its paragraph if it's over two fifths of a line" {
  (drop, points) = each((5.0, "30 pts"), (5.5, "15 pts, 15 pts"))
  var ended = copy loose_line
  ended.words[8].text = "noon."
  tab = open_proofs([
    [first_line, ended] + ([loose_line, last_line] + filler).map(line => line.lowered(drop)),
  ])
  expect tab.texts(css(".points")).join(", ") == points
  expect tab.texts(css(".fault")) == ["Loose, 225% p. 1, line 2", "Loose, 225% p. 1, line 3"]
}

test "a paragraph that runs past a picture is listed once, and no river crosses the picture" {
  three = List.filled(3, loose_line)
  tab = open_proofs([[first_line] + three + List.filled(5, blank) + three + [last_line] + filler])
  expect tab.texts(css(".volume span")) == ["1 page, 14 lines"]
  expect tab.texts(css(".points")) == ["90 pts"]
  expect tab.texts(css(".fault")) == List.filled_by(6, i => "Loose, 225% p. 1, line {i + 2}")
}

test "a caption doesn't hide an orphan or a widow, or start a chapter" {
  plate = List.filled(4, blank) + [caption, blank, last_line, first_line, last_line]
  tab = open_proofs([filler + [first_line], plate, filler + [first_line, last_line]])
  expect tab.texts(css(".volume span")) == ["3 pages, 19 lines"]
  expect tab.texts(css(".points")) == ["30 pts"]
  expect tab.texts(css(".fault")) == ["Orphan p. 1, line 7", "Widow p. 2, line 2"]
  expect not tab.has_text(css(".chapters"), "moon")
}

test "a caption is drawn with no measurements, and is no part of its paragraph's trial" {
  tab = open_proofs([pictured(caption)])
  tab.press("j")
  expect tab.texts(css("#page-1 .row:nth-of-type(3) .type text")) == List.filled(4, "moon")
  expect tab.texts(css(".row.selected .line-number")) == ["1", "2", "4", "5"]
  tab.click("Try resetting it")
  expect tab.texts(css("figcaption span")) == ["Loose, 225% · Loose, 225%", "No faults"]
  expect tab.texts(css("dialog .type text")) == List.filled(2 * 31, "noon")
  tab.click("Close")
  tab.click(css("#page-1 .row:nth-of-type(3)"))
  expect tab.count(css(".aside", text: "caption")) == 1
  expect tab.count(css(".row:has(.aside) .gauge")) == 0
}

// Drop capitals.

fn open_three_line_capital() -> BrowserTab {
  (eight, nine) = (spread(8, 25.0, 225.0), spread(9, 25.0, 225.0))
  open_proofs([[eight.plus(capital(36.0)), nine, eight, loose_line, last_line] + filler])
}

test "a paragraph that opens with a drop capital is listed once" {
  tab = open_three_line_capital()
  expect tab.texts(css(".points")) == ["45 pts"]

  expect tab.texts(css(".fault"))
    == ["Loose, 228% p. 1, line 1", "Loose, 228% p. 1, line 3", "Loose, 225% p. 1, line 4"]
}

test "a two-line capital isn't counted as a line" {
  beside = spread(9, 25.0, 225.0)
  tab = open_proofs([[beside.plus(capital(23.0)), beside, loose_line, last_line] + filler])
  expect tab.texts(css(".volume span")) == ["1 page, 10 lines"]
  expect tab.texts(css(".fault")) == ["Loose, 226% p. 1, line 3"]
}

test "a short line beside a drop capital ends its paragraph, and isn't called loose" {
  beside = [
    spread(8, 25.0, 225.0).plus(capital(36.0)),
    spread(4, 25.0, 123.0),
    spread(8, 37.0, 225.0),
  ]
  tab = open_proofs([beside + [loose_line, last_line] + filler])
  expect tab.texts(css(".points")) == ["15 pts", "15 pts"]
  expect tab.texts(css(".fault")) == ["Loose, 228% p. 1, line 1", "Loose, 225% p. 1, line 4"]
}

test "a drop capital is drawn as a large letter that stands on the last line beside it" {
  tab = open_three_line_capital()
  expect tab.texts(css(".entry q"))[0].starts_with("Tnoon noon")
  expect tab.texts(css(".page .row:nth-of-type(1) .capital")) == ["T"]

  // The lines are 1,288 apart, and the first one's type stands at 944.
  expect ["x", "y", "font-size"].map(name => tab.attribute(css(".capital"), name) else "")
    == ["0", "3520", "4903"]

  tab.click("Word gaps")
  tab.click(css(".fault:first-child"))
  expect tab.texts(css(".close-up .capital")) == ["T"]
  expect tab.count(css(".row:has(.capital) .gauge")) == 7
}

test "the overview shows a drop capital on its own page" {
  beside = spread(9, 25.0, 225.0)
  tab = open_proofs([filler, filler, [beside.plus(capital(23.0)), beside, last_line]])
  expect tab.texts(css(".sheet > g:nth-child(2) .capital")) == ["T"]
  expect tab.count(css(".capital")) == 1
}

// Quotations.

test "an indented quotation doesn't change the findings in the text" {
  text = [first_line, loose_line, last_line, first_line, last_line, first_line, last_line]
  quotation = [blank] + List.filled(4, spread(8, 20.0, 205.0)) + [spaced(3, 20.0)]
  for page in [text.list(), text + quotation] {
    expect open_proofs([page]).texts(css(".fault")) == ["Loose, 225% p. 1, line 2"]
  }
}

test "a quotation that's indented only on the left is listed once" {
  quotation = [blank] + List.filled(3, spread(8, 20.0, 225.0)) + [spaced(3, 20.0)]
  tab = open_proofs([filler + quotation])
  expect tab.texts(css(".points")) == ["63 pts"]
  expect tab.texts(css(".where")) == ["p. 1, line 7", "p. 1, line 8", "p. 1, line 9"]

  // A trial would set it to the full measure.
  tab.press("j")
  expect tab.count(css(".entry.selected")) == 1 and not tab.is_visible("Try resetting it")
}

test "a deeply indented quotation that begins a page isn't a chapter" {
  quotation = List.filled(3, spread(6, 45.0, 180.0)) + [spaced(3, 45.0)]
  tab = open_proofs([[spaced(2, 91.25).saying("Home")] + filler, quotation + filler])
  expect tab.texts(css(".chapters span")) == ["Home Home"]
}

// Contents pages.

fn open_contents() -> BrowserTab {
  entry = spaced(3, 0.0).plus(Ink { text: "12", left: 215.0, width: 10.0 })
  open_proofs([List.filled(5, entry), [first_line, loose_line, last_line] + filler])
}

test "a contents page is counted, and has no findings" {
  tab = open_contents()
  expect tab.texts(css(".volume span")) == ["2 pages, 14 lines"]
  expect tab.texts(css(".fault")) == ["Loose, 225% p. 2, line 2"]
}

test "a contents entry is drawn, with no measurements" {
  tab = open_contents()
  go_to(tab, "1")
  expect tab.texts(css("#page-1 .row:last-child .type text")) == ["noon", "noon", "noon", "12"]
  tab.click(css("#page-1 .row:nth-of-type(1)"))
  expect tab.texts(css(".average, .aside")) == List.filled(5, "contents")
  expect tab.count(css(".gauge")) == 0
}

test "prose that ends in a number is checked like any other" {
  var dated = copy loose_line
  dated.words[8].text = "1914"
  tab = open_proofs([[first_line, dated, last_line] + filler])
  expect tab.texts(css(".fault")) == ["Loose, 225% p. 1, line 2"]
}

// The normal space.

const guess_warning = "Too few lines are short to show the normal space, so it's a guess, and loose lines may be missed."

test "a page that has only one short line still shows its loose ones" {
  tab = open_proofs([[first_line, loose_line, loose_line, last_line]])
  expect tab.texts(css(".fault")) == ["Loose, 225% p. 1, line 2", "Loose, 225% p. 1, line 3"]
  expect not tab.is_visible(guess_warning)
}

test "she's warned if no short line shows the normal space" {
  expect open_proofs([[first_line, loose_line, loose_line, spaced(2, 0.0)]])
    .is_visible(guess_warning)
}

test "an index doesn't hide the text's loose lines" {
  entries = Printed { words: spaced(3, 0.0).words + spaced(3, 120.0).words }
  tab = open_proofs([loose("book") + filler, List.filled(8, entries)])
  expect tab.texts(css(".volume span")) == ["2 pages, 17 lines"]
  expect tab.texts(css(".fault")) == ["Loose, 225% p. 1, line 2"]
}

test "endnotes don't make the text's lines loose" {
  notes = List.filled(8, spaced(6, 0.0, size: 8.0))
  tab = open_proofs([good("book") + filler, notes])
  expect tab.texts(css(".volume span")) == ["2 pages, 17 lines"]
  expect tab.texts(css(".fault")) == []
}
