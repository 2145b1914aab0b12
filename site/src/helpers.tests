import test_tabs { BrowserTab, css, open_tab }
import ./reading/word_table { write_words }
import ./rules/sketches { sketch }

pub fn pages_shown(tab: BrowserTab) -> Text { tab.texts(css(".pager output")).join("") }

pub fn level(tab: BrowserTab) -> Text { tab.texts(css(".segmented [aria-pressed=true]")).join("") }

pub fn go_to(tab: BrowserTab, page: Str) {
  tab.type("Go to page", page)
  tab.press("enter")
}

pub fn drop_file(tab: BrowserTab, name: Str, bytes: [u8]) {
  tab.add_file(name, "text/plain", bytes)
  tab.drop_files(css(if tab.count(css("dialog")) > 0 { "dialog" } else { ".app" }), [name])
}

// Three pages, with one fault of each kind. A space here is 100%.
const proofs: List<Str> = [
  "the tide came in at last",
  "over    the    mud flats",
  "and     so     on",
  "",
  "   a boat was out adrift",
  "=",
  "beyond the northern har-",
  "bour's wall and the lan-",
  "tern was lit by its mas-",
  "ter at ten.",
  "",
  "   gull cried over reeds",
  "all day while boats were",
  "sailing under heavy grey",
  "no more skies than these",
  "by dusk unaccountably so",
  "=",
  "quiet.",
]

pub fn open_small_proofs() -> BrowserTab {
  tab = open_tab("/")
  drop_file(tab, "Small.csv", write_words(sketch(proofs).lines))
  tab
}
