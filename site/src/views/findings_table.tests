import test_tabs { css }
import ../helpers { level, open_small_proofs }

with test_tabs

test "the download has every finding in the order of the book, with its rank and its tick" {
  tab = open_small_proofs()
  tab.click("Tick off number 2")
  tab.click("All findings")
  tab.click("Download these as CSV")
  file = tab.downloads()[0]
  expect file.name == "Small findings.csv"
  expect file.body.starts_with("\u{feff}")
  expect file.body.utf8_lossy().lines() == [
    "Page,Line,Fault,Text,Rank,Ticked off",
    "1,2,\"Loose, 300%\",over the mud flats,2,Yes",
    "1,4,Orphan,a boat was out adrift,3,No",
    "2,1,3 hyphens,beyond the northern har-,3,No",
    "2,5,\"River, 5 lines\",gull cried over reeds,1,No",
    "3,1,Widow,quiet.,1,No",
  ]
}

test "a row of the table leads to its line" {
  tab = open_small_proofs()
  tab.click("All findings")
  expect tab.texts(css("tbody tr", showing: "mud")) == ["1 2 Loose, 300% over the mud flats 2 No"]
  tab.click(css("tbody button", text: "over the mud flats"))
  expect level(tab) == "Word gaps" and tab.texts(css(".entry.selected .rank")) == ["2"]
}
