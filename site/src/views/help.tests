import test_tabs { css }
import ../helpers { open_small_proofs }

with test_tabs

test "the help explains page numbers, requests, each verdict and what carries over" {
  tab = open_small_proofs()
  tab.click("Help")
  expect tab.texts(css("dialog h3"))
    == ["Numbering the pages", "Sending corrections", "Checking the revise"]
  expect tab.texts(css(".verdicts dt")).join(" ") == "Same Gone Fixed New Worse Better Level"
  expect tab.texts(css(".verdicts dd"))[2] == "It has no findings now."
  expect tab.has_text(css("dialog"), "A tick carries over only if")
  expect tab.has_text(css("dialog"), "The pages after it count on in the same style")
}
