// What the page shows for revised proofs. A percentage may be one off what's worked out by hand.
import test_tabs { css, open_tab, role }
import ./helpers { drop_file }
import ./reading/printed { filler }
import ./sample_proofs {
  bad, entries, first_proofs, good, loose, open_book, open_proofs, open_revise, set_loose_limit,
}

with test_tabs

const revise = filler + good("book") + loose("hook") + loose("pony") + loose("pond")

test "each entry shows its verdict, until another book is opened" {
  tab = open_proofs(first_proofs)
  open_revise(tab, [revise])
  expect tab.texts(css(".volume cite")) == ["Revise"]
  expect entries(tab) == ["1 hook, Same", "2 pony, New", "3 pond, Same"]
  tab.click("Open a book")
  tab.click("Cancel")
  expect entries(tab) == ["1 hook, Same", "2 pony, New", "3 pond, Same"]
  open_book(tab, revise)
  expect entries(tab) == ["1 hook", "2 pony", "3 pond"]
}

test "a further revise is compared with the one before it, and a reload ends that" {
  tab = open_proofs(first_proofs)
  open_revise(tab, [revise])
  open_revise(tab, [loose("book") + loose("pony") + filler])
  expect entries(tab) == ["1 book, New", "2 pony, Same"]
  tab.reload()
  expect tab.count(css(".entry")) > 0 and tab.count(css(".entry .badge")) == 0
}

test "verdicts follow the present standards" {
  tab = open_proofs(loose("book") + filler)
  open_revise(tab, [bad("book") + filler])
  expect entries(tab) == ["1 book, Worse"]
  set_loose_limit(tab, 250)
  expect entries(tab) == ["1 book, New"]
}

test "a file that's refused changes nothing, and the next is still taken for a revise" {
  tab = open_proofs(first_proofs)
  tab.click("Open revised proofs")
  drop_file(tab, "proofs.pdf", "%PDF-1.7")
  expect tab.has_text(role(:alert), "pdftotext")
  expect tab.is_visible(role(:dialog, "Open revised proofs"))
  expect entries(tab) == ["1 book", "2 hook", "3 pond"]
  open_book(tab, revise)
  expect entries(tab) == ["1 hook, Same", "2 pony, New", "3 pond, Same"]
}

test "a text can be a revise, and new typesetting leaves the earlier proofs as they stood" {
  tab = open_tab("/")
  orphan = "{"Yes.\n".repeat(31)}{"3333 ".repeat(30)}"
  drop_file(tab, "First.txt", orphan)
  tab.click("Open revised proofs")
  drop_file(tab, "Revise.txt", orphan)
  expect entries(tab) == ["1 3333, Same"]
  tab.click("Typesetting")
  tab.type("Lines on a page", "33")
  tab.press("escape")
  expect tab.texts(css(".what")) == ["Widow"] and entries(tab) == ["1 3333, Worse"]
}
