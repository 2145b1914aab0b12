import test_tabs { css, open_tab, role }
import ../helpers { drop_file, go_to, level, open_file, open_small_proofs, pages_shown }
import ../reading/printed { filler }
import ../reading/word_table { write_words }
import ../sample_proofs { loose, open_proofs }
import ../setting/sample
import ../setting/typesetter { Design, typeset }

with test_tabs

test "a file of word positions takes the sample's place" {
  tab = open_small_proofs()
  expect tab.texts(css(".volume > *")) == ["Small", "3 pages, 14 lines"]
}

test "a pasted text is set, and the view of the last book is forgotten" {
  tab = open_tab("/")
  go_to(tab, "300")
  tab.click("Open a book")
  expect tab.is_disabled("Set this text")
  tab.type("Text to set", "# One\n\nA short book.")
  tab.click("Set this text")
  expect tab.texts(css(".volume > *")) == ["Your text", "1 page, 2 lines"]
  expect tab.texts(css(".segmented button")) == ["Pages", "Word gaps"]
  expect level(tab) == "Pages" and pages_shown(tab) == "Page 1"
  expect tab.is_visible("Nothing needs resetting. Every line meets your standards.")

  tab.click("Open a book")
  tab.click("Back to the sample novel")
  expect pages_shown(tab) == "Pages 1–405"
}

test "a text with a line for each paragraph is set so, though its heading has a blank line after it" {
  lines = List.filled(10, List.filled(60, "noon").join(" "))
  tab = open_file("Spaced.txt", "Chapter 1\n\n{lines.join("\n\n")}")
  (points, faults) = (tab.texts(css(".points")), tab.texts(css(".fault")))
  drop_file(tab, "Close.txt", "Chapter 1\n\n{lines.join("\n")}")
  expect tab.texts(css(".points")) == points and tab.texts(css(".fault")) == faults
  expect points == ["30 pts", "20 pts"]
}

test "a file that can't be read is explained, and the book stays as it was" {
  tab = open_small_proofs()
  drop_file(tab, "bad.csv", "page,line,left,width,text\n1,x,0,5,a")
  expect tab.has_text(role(:alert), "In row 2, the line should be a whole number")
  drop_file(tab, "proofs.pdf", "%PDF-1.7")
  expect tab.has_text(role(:alert), "pdftotext")
  drop_file(tab, "blank.txt", " \n")
  expect tab.has_text(role(:alert), "There's no text to set.")
  tab.click("Cancel")
  expect tab.texts(css(".volume cite")) == ["Small"]
  tab.click("Open a book")
  expect not tab.is_visible(css("dialog .alert"))
}

test "a text of over 4 MB is refused, and the book stays as it was" {
  tab = open_proofs([loose("book") + filler])
  drop_file(tab, "Long.txt", "noon ".repeat(800_000) + "n")
  expect tab.texts(role(:alert)) == ["That text is over 4 MB. Set it in parts."]
  tab.click("Cancel")
  expect tab.texts(css(".volume > *")) == ["First", "1 page, 9 lines"]
  expect tab.texts(css(".fault")) == ["Loose, 225% p. 1, line 2"]
}

test "a half-typed text is still there after the dialog is closed" {
  tab = open_tab("/")
  tab.click("Open a book")
  tab.type("Text to set", "So far")
  tab.press("escape")
  tab.click("Open a book")
  expect tab.value("Text to set") == "So far"
}

test "the example file can be opened" {
  tab = open_tab("/")
  tab.click("Open a book")
  tab.click("Download an example")
  drop_file(tab, "example.csv", tab.downloads()[0].body)
  expect tab.texts(css(".volume > *")) == ["example", "19 pages, 600 lines"]
}

test "she's warned if the proofs aren't justified" {
  tab = open_file("verse.csv", "page,line,left,width,text\n1,1,0,90,Tyger\n1,2,0,30,In")
  expect tab.is_visible("Few of these lines are justified, so there's little spacing to check.")
}

test "four hundred pages of word positions give the same findings as the book that they came from" {
  set_time_limit(2m)
  tab = open_tab("/")
  (counts, worst) = (tab.texts(css(".kind b")), tab.texts(css(".where"))[..10].map(text => text))
  drop_file(tab, "Proofs.csv", write_words(typeset(sample.manuscript(), Design {}).lines))
  expect tab.texts(css(".volume > *")) == ["Proofs", "405 pages, 12,585 lines"]
  expect tab.texts(css(".kind b")) == counts and tab.texts(css(".where"))[..10] == worst
}
