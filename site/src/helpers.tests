import csv
import test_tabs { BrowserTab, css, open_tab }
import ./reading/word_table { write_words }
import ./rules/sketches { sketch }

pub fn pages_shown(tab: BrowserTab) -> Text { tab.texts(css(".pager output")).join("") }

pub fn level(tab: BrowserTab) -> Text { tab.texts(css(".segmented [aria-pressed=true]")).join("") }

pub fn go_to(tab: BrowserTab, page: Str) {
  tab.type("Go to page", page)
  tab.press("enter")
}

pub fn drop_file(tab: BrowserTab, name: Str, bytes: [u8]) {
  tab.add_file(name, "text/plain", bytes)
  tab.drop_files(css(if tab.count(css("dialog")) > 0 { "dialog" } else { ".app" }), [name])
}

pub fn open_file(name: Str, bytes: [u8]) -> BrowserTab {
  tab = open_tab("/")
  drop_file(tab, name, bytes)
  tab
}

pub fn last_download(tab: BrowserTab) -> Text {
  file = tab.downloads().last() else panic("it has been downloaded")
  file.body.utf8_lossy()
}

// The rows under the header. All findings has to be open.
pub fn downloaded_findings(tab: BrowserTab) -> List<List<Text>> {
  tab.click("Download these as CSV")
  csv.rows(last_download(tab), ',')[1..].list()
}

pub fn all_findings(tab: BrowserTab) -> List<List<Text>> {
  tab.click("All findings")
  rows = downloaded_findings(tab)
  tab.click("Close")
  rows
}

// Three pages, with one fault of each kind. A space here is 100%.
const proofs: List<Str> = [
  "the tide came in at last",
  "over    the    mud flats",
  "and     so     on",
  "",
  "   a boat was out adrift",
  "=",
  "beyond the northern har-",
  "bour's wall and the lan-",
  "tern was lit by its mas-",
  "ter at ten.",
  "",
  "   gull cried over reeds",
  "all day while boats were",
  "sailing under heavy grey",
  "no more skies than these",
  "by dusk unaccountably so",
  "=",
  "quiet.",
]

pub fn open_small_proofs() -> BrowserTab {
  open_file("Small.csv", write_words(sketch(proofs).lines))
}
