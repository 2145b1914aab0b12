import test_tabs { css }
import ../helpers { open_file }
import ../reading/printed {
  Ink, capital, filler, first_line, last_line, loose_line, spaced, spread,
}
import ../sample_proofs { open_proofs }

with test_tabs

// Each digit is half an em. Filled in turn, the first line takes all that it can, and leaves the
// second with only three long words.
fn text() -> Text {
  (long, longer) = ("1".repeat(17), "2".repeat(20))
  "{"333 ".repeat(15)}44 {long} {long} {long} {longer}"
}

test "a trial shows the paragraph both ways, says what to do, and leaves the proofs as they are" {
  tab = open_file("Digits.txt", text())
  tab.click(css(".opening"))
  tab.click("Try resetting it")
  expect tab.texts(css("dialog h2")) == ["The paragraph at p. 1, line 1"]
  expect tab.texts(css("figcaption span")) == ["Loose, 500%", "No faults"]
  expect tab.texts(css(".advice"))
    == ["Break the lines as shown. It has as many lines as before, so nothing after it moves."]
  tab.click("Close")
  expect tab.texts(css(".fault")) == ["Loose, 500% p. 1, line 2"]
}

test "a trial that finds nothing better says so" {
  tab = open_file("Orphan.txt", "{"Yes.\n".repeat(31)}{"3333 ".repeat(30)}")
  expect tab.texts(css(".fault")) == ["Orphan p. 1, line 32"]
  tab.click(css(".opening"))
  tab.click("Try resetting it")
  expect tab.count(css("figure")) == 1
    and tab.has_text(css("dialog .empty"), "No other line breaks")
}

test "a line that can't be broken any other way is helped by wider tracking" {
  tab = open_file("Digits.txt", "{"1".repeat(27)} {"2".repeat(27)} {"3".repeat(20)}")
  tab.click(css(".opening"))
  tab.click("Try resetting it")
  expect tab.texts(css("figcaption span")) == ["Loose, 400%", "No faults"]
  expect tab.has_text(css(".advice"), "Track it out by 10/1000 em")
}

test "a trial isn't offered for a paragraph that has a drop capital, though it is for the next" {
  beside = spread(8, 25.0, 225.0)
  tab = open_proofs([
    [beside.plus(capital(23.0)), beside, last_line, first_line, loose_line, last_line] + filler,
  ])
  tab.press("j")
  tab.press("r")
  expect not tab.is_visible("Try resetting it") and tab.count(css("dialog")) == 0
  tab.press("j")
  expect tab.is_visible("Try resetting it")
  tab.press("r")
  expect tab.count(css("dialog")) == 1
}

test "a trial keeps the hyphen of a compound that the book prints elsewhere" {
  var broken = [first_line, loose_line, loose_line, spaced(4, 0.0)].list()
  (broken[1].words[8].text, broken[2].words[0].text) = ("well-", "known")
  whole = spaced(3, 0.0).plus(Ink { text: "well-known", left: 67.5, width: 46.0 })
  tab = open_proofs([broken + filler + [first_line, whole]])
  tab.press("j")
  tab.click("Try resetting it")
  words = tab.texts(css("[aria-label=Reset] .type text")).filter(word => word != "noon")
  expect words == ["well-known"] or words == ["well-", "known"]
}

test "a trial is offered for a paragraph of up to 150 lines" {
  (loose_lines, is_offered) = each((148, true), (149, false))
  tab = open_proofs([[first_line] + List.filled(loose_lines, loose_line) + [last_line] + filler])
  tab.click(css(".opening"))
  expect tab.count(css(".entry.selected")) == 1
  expect tab.is_visible("Try resetting it") == is_offered
}
