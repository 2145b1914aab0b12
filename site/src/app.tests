import test_tabs { css, open_blank_tab, open_tab, wait }
import ./helpers { go_to, level, open_small_proofs, pages_shown }

with test_tabs

test "the page opens on the whole of the sample book" {
  tab = open_tab("/")
  expect tab.texts(css(".volume span")) == ["405 pages, 12,585 lines"]
  expect tab.count(css(".chapters span")) == 18
  expect tab.texts(css(".folios span"))
    == ["p. 50", "p. 100", "p. 150", "p. 200", "p. 250", "p. 300", "p. 350"]
}

test "going to a page opens its spread, and the levels zoom about it" {
  tab = open_tab("/")
  expect level(tab) == "Book" and pages_shown(tab) == "Pages 1–405"
  go_to(tab, "35")
  expect level(tab) == "Pages" and pages_shown(tab) == "Pages 34–35"
  tab.click("Chapter")
  wait(1s)
  expect tab.texts(css(".chapters span")) == ["II. The Second Ledger"]
  tab.click("Forward")
  wait(1s)
  expect tab.texts(css(".chapters span")) == ["III. A Letter by the Packet"]
  tab.click("Back")
  tab.click("Pages")
  tab.click("Forward")
  expect pages_shown(tab) == "Pages 36–37"
}

test "the pages can't be turned past either end, and a page that isn't there is refused" {
  tab = open_tab("/")
  go_to(tab, "1")
  expect pages_shown(tab) == "Page 1" and tab.is_disabled("Back") and tab.is_enabled("Forward")
  go_to(tab, "405")
  expect tab.is_disabled("Forward")
  go_to(tab, "406")
  expect tab.is_visible("These proofs have no lines on page 406.")
  expect pages_shown(tab) == "Pages 404–405"
}

test "a click on the strip opens the line that it names, and a second shows its gaps" {
  tab = open_tab("/")
  tab.point_at(css(".track"), 600.0, 60.0)
  (place, _) = tab.texts(css(".readout b"))[0].cut(',')
  page = (place.strip_prefix("p. ") else "").to_int() else panic("the readout gives a page")
  tab.pointer_down()
  tab.pointer_up()
  expect pages_shown(tab) == "Pages {page - page % 2}–{page - page % 2 + 1}"
  wait(1s)
  tab.click(css(".track"))
  expect level(tab) == "Word gaps"
}

test "the wheel zooms the strip, and a drag moves it without counting as a click" {
  tab = open_tab("/")
  tab.scroll_by(css(".track"), 0.0, -400.0)
  expect level(tab) == "Chapter"
  before = pages_shown(tab)
  tab.point_at(css(".track"), 600.0, 60.0)
  tab.pointer_down()
  tab.point_at(css(".track"), 400.0, 60.0)
  tab.pointer_up()
  expect level(tab) == "Chapter" and pages_shown(tab) != before
}

test "a touch that's interrupted leaves the strip where it is" {
  tab = open_blank_tab()
  tab.add_touch_screen()
  tab.visit("/")
  tab.finger_down(css(".track"), 600.0, 60.0)
  tab.cancel_touch()
  expect level(tab) == "Book"
  tab.tap(css(".track"))
  expect level(tab) == "Pages"
}

test "two fingers zoom the strip, and lifting them isn't a tap" {
  tab = open_blank_tab()
  tab.add_touch_screen()
  tab.visit("/")
  tab.finger_down(css(".track"), 500.0, 60.0)
  tab.finger_down(css(".track"), 600.0, 60.0, finger: 2)
  tab.finger_move(css(".track"), 900.0, 60.0, finger: 2)
  tab.finger_up(finger: 2)
  tab.finger_up()
  expect level(tab) == "Chapter"
}

test "the bar under the strip scrubs through the book only while it's held" {
  tab = open_tab("/")
  go_to(tab, "200")
  tab.point_at(css(".locator"), 600.0, 5.0)
  tab.pointer_down()
  tab.point_at(css(".locator"), -50.0, 5.0)
  tab.pointer_up()
  tab.point_at(css(".locator"), 900.0, 5.0)
  expect pages_shown(tab) == "Page 1"
}

test "facing pages have the even page on the left, and a click on a line shows its gaps" {
  tab = open_tab("/")
  go_to(tab, "3")
  expect tab.texts(css(".page .folio")) == ["2", "3"]
  expect tab.texts(css(".page:first-child .line-number")) == List.filled_by(32, i => "{i + 1}")
  tab.click(css(".page:first-child .row:last-child"))
  expect level(tab) == "Word gaps"
  expect tab.texts(css(".close-up .place"))[3..6]
    == ["p. 2, line 31", "p. 2, line 32", "p. 3, line 1"]
  expect tab.count(css(".page-turn")) == 1
}

test "the overview has every spread, and a click on one opens it" {
  tab = open_tab("/")
  expect tab.count(css(".thumbnail")) == 203
  tab.click(css(".sheet > g:nth-child(6) .thumbnail"))
  expect pages_shown(tab) == "Pages 10–11" and tab.count(css(".thumbnail")) == 0
}

test "choosing a paragraph opens its pages, and choosing a finding shows that very line" {
  tab = open_tab("/")
  place = tab.texts(css(".entry .where"))[0]
  tab.click(css(".entry[aria-posinset='1'] .opening"))
  expect level(tab) == "Pages" and tab.count(css(".row.selected")) > 1
  tab.click(css(".entry.selected .fault:first-child"))
  expect tab.texts(css(".close-up .place"))[4] == place
}

test "a tick outlasts a reload, and a second click takes it back" {
  tab = open_tab("/")
  tab.click("Tick off number 2")
  tab.reload()
  expect tab.is_checked("Tick off number 2") and not tab.is_checked("Tick off number 1")
  expect tab.texts(css(".progress"))[0].starts_with("1 of ")
  tab.click("Tick off number 2")
  expect tab.texts(css(".progress"))[0].starts_with("0 of ")
}

test "hiding kinds of fault takes them out of the list" {
  tab = open_tab("/")
  for kind in ["Loose lines", "Hyphen stacks", "Stranded lines"] { tab.click(kind) }
  expect tab.texts(css(".what")).all(text => text.starts_with("River"))
    and tab.count(css(".what")) > 0
  tab.click("Rivers")
  expect tab.has_text(css(".empty"), "All of the findings are hidden.")
}

test "the page fits a phone, and choosing a paragraph brings its page into view" {
  tab = open_tab("/")
  tab.resize(360, 700)
  expect not tab.overflows_horizontally(css("html"))
  tab.click(css(".entry[aria-posinset='4'] .opening"))
  wait(1s)
  page = tab.bounding_box(css(".page:has(.row.selected)"))
  expect page.y > -1.0 and page.y + page.height < 701.0
}

test "on a phone, going to a right-hand page brings its first lines into view" {
  tab = open_tab("/")
  tab.resize(390, 800)
  go_to(tab, "5")
  wait(1s)
  lines = [1, 3].map(it => tab.bounding_box(css("#page-5 .row:nth-of-type({it})")))
  expect lines.all(line => line.y >= 0.0 and line.y + line.height <= 800.0)
}

test "in a window of any shape, the page that she asks for begins in view" {
  set_time_limit(2m)
  tab = open_tab("/")
  var missed = List<(Int, Int)>()
  for (width, height) in [(320, 568), (390, 800), (600, 320), (800, 360), (1440, 900)] {
    tab.resize(width, height)
    for page in [5, 4, 1, 203, 202] {
      go_to(tab, "{page}")
      wait(1s)
      line = tab.bounding_box(css("#page-{page} .row:nth-of-type(1)"))
      if line.y < 0.0 or line.y + line.height > F64(height) { missed.push((width, page)) }
    }
  }

  expect missed == []
}

test "nothing that's clicked or typed at random breaks the page" {
  set_time_limit(3m)
  open_small_proofs().run_random_steps(60)
}
