// The example in README.md runs as it's shown there.
import test_tabs { css }
import ./helpers { drop_file, last_download, open_file }
import ./sample_proofs { entries }

const proofs: Str = embed "../../example/proofs.csv"
const revise: Str = embed "../../example/revise.csv"

const first_correction = """
  Corrections to proofs

  p. 1, line 10: At ten the harbourmaster looked in to
    Loose, 340% at p. 1, line 12
    Note: Please close up line 12.
    Track it in by 5/1000 em, and break the lines as shown. It has as many lines as before, so nothing after it moves.
      At ten the harbourmaster looked in to
      ask whether anything had been heard of
      the schooner. The clerk said that nothing
      had, and went on with his sums.
  """

test "the example's proofs are checked, corrected and compared with their revise" with test_tabs {
  tab = open_file("proofs.csv", proofs)
  expect tab.texts(css(".volume span")) == ["2 pages, 23 lines"]
  expect tab.texts(css(".entry :is(q, .points, .fault)")) == [
    "At ten the harbourmaster looked in to", "38 pts", "Loose, 340% p. 1, line 12",
    "It rained all through the afternoon,", "26 pts",
    "Loose, 204% p. 1, line 16", "Loose, 232% p. 1, line 17",
    "The clerk stayed where he was. He", "10 pts", "Orphan p. 1, line 20",
  ]

  for button in ["Ask for number 1", "Ask for number 2", "Tick off number 3"] { tab.click(button) }
  tab.type("Note for number 1", "Please close up line 12.")
  for button in ["Corrections", "Download as text", "Close"] { tab.click(button) }
  expect last_download(tab).starts_with(first_correction)

  tab.click("Open revised proofs")
  drop_file(tab, "revise.csv", revise)
  expect entries(tab) == ["1 It, Same, Asked before", "2 The, Same, ticked"]
  tab.click("Needs a look")
  expect entries(tab) == ["1 It, Same, Asked before"]
  tab.click("Summary")
  expect tab.texts(css(".fates")) == ["2 requests: 1 done, 0 not found, 1 carried over."]
  expect tab.texts(css("dialog tbody td"))[..4]
    == ["p. 1, line 10", "At ten the harbourmaster looked in to", "Fixed", "Done"]
}
