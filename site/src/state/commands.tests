import test_tabs { css, open_tab, role }
import ../helpers { level, open_small_proofs, pages_shown }

with test_tabs

test "the keys go down the list, tick a paragraph off, and stop at the end" {
  tab = open_small_proofs()
  for key in ["x", "r", "j", "j", "x"] { tab.press(key) }
  expect tab.texts(css(".entry.selected .rank")) == ["2"] and pages_shown(tab) == "Page 1"
  expect tab.texts(css(".ticked .rank")) == ["2"]
  for key in ["j", "j", "k"] { tab.press(key) }
  expect tab.texts(css(".entry.selected .rank")) == ["2"]
  tab.press("r")
  expect tab.is_visible(role(:dialog, "A trial resetting"))
}

test "the keys zoom, and turn the pages" {
  tab = open_small_proofs()
  tab.key_down("shift")
  tab.key_down("+")
  for key in ["+", "shift"] { tab.key_up(key) }
  expect level(tab) == "Pages" and pages_shown(tab) == "Pages 2–3"
  tab.press("left")
  expect pages_shown(tab) == "Page 1"
  tab.press("right")
  expect pages_shown(tab) == "Pages 2–3"
  tab.press("0")
  expect level(tab) == "Book"
  tab.press("?")
  expect tab.is_visible("Reading the proofs")
}

test "a slider and a field keep their own keys" {
  tab = open_small_proofs()
  tab.click("Pages")
  tab.press_in("Go to page", "0")
  tab.click("Standards")
  tab.press_in("Loose above", "left")
  expect tab.is_visible("loose 195%") and pages_shown(tab) == "Pages 2–3"
}

test "the selection stays in view, far down a long list" {
  tab = open_tab("/")
  for _ in 0..30 { tab.press("j") }
  expect tab.texts(css(".entry.selected .rank")) == ["30"]
  expect tab.bounding_box(css(".entry.selected")).y < 800.0
}
