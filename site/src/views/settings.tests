import test_tabs { css, open_tab }
import ../helpers { open_file, open_small_proofs }

with test_tabs

test "the findings follow the standards, which are remembered" {
  tab = open_small_proofs()
  tab.click("Standards")
  tab.type("Loose above", "300")
  tab.type("Hyphens in a stack", "4")
  tab.type("Lines in a river", "4")
  tab.press("escape")
  expect tab.texts(css(".kind b")) == ["0", "0", "2", "2"]

  tab.reload()
  expect tab.is_visible("loose 300%")
  tab.click("Standards")
  tab.click("Use the usual standards")
  expect tab.is_visible("loose 200%") and tab.value("Hyphens in a stack") == "3"
}

test "a text is set again when its design changes" {
  tab = open_file("Short.txt", "Yes.\n".repeat(41))
  expect tab.texts(css(".volume span")) == ["2 pages, 41 lines"]
  tab.click("Typesetting")
  tab.type("Lines on a page", "20")
  tab.press("escape")
  expect tab.texts(css(".volume span")) == ["3 pages, 41 lines"]
}

test "weighing whole paragraphs leaves the sample with fewer loose lines" {
  tab = open_tab("/")
  before = tab.texts(css(".kind.loose b"))[0].to_int() else panic("that's a count")
  tab.click("Typesetting")
  tab.type("Choose line breaks", "Whole paragraph")
  expect (tab.texts(css(".kind.loose b"))[0].to_int() else panic("that's a count")) < before
}

test "proofs that came as word positions can't be set again" {
  expect not open_small_proofs().is_visible("Typesetting")
}
