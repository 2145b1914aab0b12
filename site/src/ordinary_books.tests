// What the page shows for proofs that have more in them than plain prose.
import test_tabs { BrowserTab, css, open_tab }
import ./helpers { drop_file }
import ./reading/printed { Printed, capital, csv_of, filler, loose, short, spread }

with test_tabs

fn open_pages(pages: [List<Printed>]) -> BrowserTab {
  tab = open_tab("/")
  drop_file(tab, "Proofs.csv", csv_of(pages))
  tab
}

fn open_three_line_capital() -> BrowserTab {
  (eight, nine) = (spread(8, 25.0, 225.0), spread(9, 25.0, 225.0))
  open_pages([[eight.plus(capital(36.0)), nine, eight, loose, short] + filler])
}

test "a paragraph that opens with a drop capital is listed once" {
  tab = open_three_line_capital()
  expect tab.texts(css(".points")) == ["45 pts"]

  // The first two are at 228.6%, and come to 228 once the words are rounded to thousandths of an
  // em.
  expect tab.texts(css(".fault"))
    == ["Loose, 228% p. 1, line 1", "Loose, 228% p. 1, line 3", "Loose, 225% p. 1, line 4"]
}

test "a two-line capital isn't counted as a line" {
  beside = spread(9, 25.0, 225.0)
  tab = open_pages([[beside.plus(capital(23.0)), beside, loose, short] + filler])
  expect tab.texts(css(".volume span")) == ["1 page, 10 lines"]
  expect tab.texts(css(".fault")) == ["Loose, 225% p. 1, line 3"]
}
