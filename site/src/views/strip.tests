import test_tabs { BrowserTab, css, open_tab }
import ../helpers { drop_file }

with test_tabs

// Each chapter has this many pages, and its heading goes on with `subtitle`.
fn open_chapters(count: Int, pages: Int, subtitle: Str = "") -> BrowserTab {
  tab = open_tab("/")
  chapters =
    List.filled_by(count, i => "Chapter {i + 1}{subtitle}\n{"Yes.\n".repeat(32 * pages - 12)}")
  drop_file(tab, "Chapters.txt", chapters.join(""))
  tab
}

test "chapters are labeled by their numbers if there's no room for more" {
  tab = open_chapters(34, 12)
  tab.resize(1440, 900)
  expect tab.texts(css(".volume span"))[0].starts_with("408 pages")
  expect tab.texts(css(".chapters span")) == List.filled_by(34, i => "{i + 1}")
}
