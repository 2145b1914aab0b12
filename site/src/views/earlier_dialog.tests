import test_tabs { css }
import ../helpers { drop_file, open_file }
import ../reading/printed { filler }
import ../sample_proofs { bad, first_proofs, loose, open_proofs, open_revise }

with test_tabs

test "an entry can be seen beside its earlier setting, if it had one" {
  tab = open_proofs([first_proofs])
  open_revise(tab, [bad("pond") + loose("body") + filler])
  tab.click("Earlier setting of number 1")
  expect tab.texts(css("dialog h2")) == ["The paragraph at p. 1, line 1 Worse"]
  expect tab.texts(css("figcaption > *"))
    == ["Earlier, at p. 1, line 10", "Loose, 225%", "Revised", "Loose, 303% · Loose, 225%"]
  expect [1, 2].map(it => tab.count(css("figure:nth-child({it}) svg > g:first-child .type text")))
    == [9, 8]
  tab.click("Close")
  tab.click("Earlier setting of number 2")
  expect tab.texts(css("figcaption b")) == ["Revised"]
  expect tab.is_visible("This paragraph wasn't found in the earlier proofs.")
}

test "a paragraph of many pages is drawn only where it's in view" {
  tab = open_file("First.txt", "3333 ".repeat(20_000))
  tab.click("Open revised proofs")
  drop_file(tab, "Revise.txt", "3333 ".repeat(20_001))
  tab.click("Earlier setting of number 1")
  expect 0 < tab.count(css("dialog .type text")) < 20_000
}
