import test_tabs { css, open_tab }

with test_tabs

test "the page opens on the whole of the sample book" {
  tab = open_tab("/")
  expect tab.texts(css(".volume span")) == ["399 pages, 12,354 lines"]
  expect tab.count(css(".chapters span")) == 18
  expect tab.texts(css(".folios span"))
    == ["p. 50", "p. 100", "p. 150", "p. 200", "p. 250", "p. 300", "p. 350"]
}
