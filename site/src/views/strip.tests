import test_tabs { BrowserTab, css }
import ../helpers { open_file }

with test_tabs

// Each chapter has this many pages.
fn open_chapters(count: Int, pages: Int) -> BrowserTab {
  chapters = List.filled_by(count, i => "Chapter {i + 1}\n{"Yes.\n".repeat(32 * pages - 12)}")
  open_file("Chapters.txt", chapters.join(""))
}

test "chapters are labeled by their numbers if there's no room for more" {
  tab = open_chapters(34, 12)
  tab.resize(1440, 900)
  expect tab.texts(css(".volume span"))[0].starts_with("408 pages")
  expect tab.texts(css(".chapters span")) == List.filled_by(34, i => "{i + 1}")
}

test "at any width, a chapter's label is never cut short of its number" {
  set_time_limit(2m)
  tab = open_chapters(12, 2)
  var cut = List<(Int, Text)>()
  for width in [320, 390, 640, 800, 900, 1000, 1440] {
    tab.resize(width, 800)
    for i in 1..=12 {
      label = css(".chapters span:nth-child({i})")
      text = tab.texts(label).join("")
      if tab.overflows_horizontally(label) { cut.push((width, text)) }
    }
  }

  expect cut == []
}
