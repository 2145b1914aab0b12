import test_tabs { css }
import ../helpers { level, open_small_proofs }
import ../sample_proofs { first_revise, open_decided_proofs, open_revise }

with test_tabs

test "the download has every finding in the order of the book, with its rank and its tick" {
  tab = open_small_proofs()
  tab.click("Tick off number 2")
  tab.click("All findings")
  tab.click("Download these as CSV")
  file = tab.downloads()[0]
  expect file.name == "Small findings.csv"
  expect file.body.starts_with("\u{feff}")
  expect file.body.utf8_lossy().lines() == [
    "Page,Line,Fault,Text,Rank,Ticked off,Verdict,Request,Note,File page",
    "1,2,\"Loose, 300%\",over the mud flats,2,Yes,,,,1",
    "1,4,Orphan,a boat was out adrift,3,No,,,,1",
    "2,1,3 hyphens,beyond the northern har-,3,No,,,,2",
    "2,5,\"River, 5 lines\",gull cried over reeds,1,No,,,,2",
    "3,1,Widow,quiet.,1,No,,,,3",
  ]
}

test "a row of the table leads to its line" {
  tab = open_small_proofs()
  tab.click("All findings")
  expect tab.texts(css("tbody tr", showing: "mud")) == ["1 2 Loose, 300% over the mud flats 2 No 1"]
  tab.click(css("tbody button", text: "over the mud flats"))
  expect level(tab) == "Word gaps" and tab.texts(css(".entry.selected .rank")) == ["2"]
}

test "the table and its download have each finding's verdict, request and note" {
  tab = open_decided_proofs()
  open_revise(tab, [first_revise])
  tab.click("Ask for number 2")
  tab.type("Note for number 2", `=Not "this", surely`)
  tab.click("All findings")
  expect tab.texts(css("tbody td:nth-last-child(-n + 5)")) == [
    "Yes", "Same", "", "", "1",
    "No", "New", "Asked for", `=Not "this", surely`, "1",
    "No", "Same", "Asked before", "Take back a word", "1",
  ]

  tab.click("Download these as CSV")
  [_, hook, pony, pond] = tab.downloads()[0].body.utf8_lossy().lines() else panic("it has 3 rows")
  expect hook.ends_with("hook,1,Yes,Same,,,1")
  expect pond.ends_with("pond,3,No,Same,Asked before,Take back a word,1")

  // A spreadsheet mustn't take a note for a formula.
  expect pony.ends_with(`pony","2","No","New","Asked for","'=Not ""this"", surely","1"`)
}
