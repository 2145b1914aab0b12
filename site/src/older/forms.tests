// What earlier builds saved in the browser still opens. The oldest form comes first.
import test_tabs { css, open_tab }
import ../helpers { open_small_proofs }
import ../reading/printed { Ink, Printed, filler, spaced, spread, three_pages, with_words }
import ../revising/carrying { asked, ledger_with, read, revise, stance, ticked }
import ../rules/findings { Standards }
import ../rules/ledger { Ledger }
import ../sample_proofs {
  bad, decided, entries, first_proofs, indented_by, loose, open_book, open_proofs, open_revise,
  with_indents,
}

test "a tick that was saved without its ink is kept, and can be taken back" with test_tabs {
  tab = open_small_proofs()
  tab.store(:local, "ticks", `{"paragraphs":["1.1.3486494752"]}`)
  tab.click("Tick off number 1")
  expect tab.texts(css(".ticked .rank")) == ["1", "2"]
  tab.click("Tick off number 2")
  expect tab.texts(css(".ticked .rank")) == ["1"]
}

test "it's kept in a file that has running heads too, and can be taken back" with test_tabs {
  head = spaced(3, 86.5, size: 8.0).saying("book")
  pages = three_pages.map(page => with_words(page, head.words_at(-30.0)))
  tab = open_tab("/")
  tab.store(:local, "ticks", `{"paragraphs":["1.7.1803956274"]}`)
  open_book(tab, pages)
  expect tab.is_checked("Tick off number 1")
  tab.click("Tick off number 1")
  open_book(tab, pages)
  expect not tab.is_checked("Tick off number 1")
}

test "a tick that was saved without an edition is kept, and asking clears it" with test_tabs {
  tab = open_proofs([first_proofs])
  tab.store(:local, "ticks", `{"paragraphs":[],"inks":{"1.4.2998230898":2311}}`)
  expect entries(tab) == ["1 book", "2 hook, ticked", "3 pond"]
  tab.click("Ask for number 2")
  expect entries(tab) == ["1 book", "2 hook, Asked for", "3 pond"]
  tab.click("Ask for number 2")
  expect entries(tab) == ["1 book", "2 hook", "3 pond"]
}

test "ticks without an edition are carried over, and stand on the revise" {
  var first = read(loose("book") + loose("pond")), second = read(bad("pond") + loose("book"))
  first.edition.ticked_outside_ledger = Set.of([0])
  second.edition.ticked_outside_ledger = Set.of([0])
  var ledger = ledger_with(first, 1, asked)
  _ = revise(edit ledger, first, second)
  expect [stance(ledger, first, 0), stance(ledger, second, 0)].all(it => it == ticked)
  expect stance(ledger, second, 1).is_ticked(Standards {})
}

test "a tick without an edition doesn't stand on a revise that has lost the indent" {
  var first = read(loose("book")), second = read(indented_by(0.0, "book"))
  first.edition.ticked_outside_ledger = Set.of([0])
  second.edition.ticked_outside_ledger = Set.of([0])
  var ledger = Ledger()
  _ = revise(edit ledger, first, second)
  expect (stance(ledger, first, 0), stance(ledger, second, 0)) == (ticked, :clear)
}

// The build before indents counted saved this for the decided proofs.
const ledger_without_indents = `{"decisions":{`
  + `"1.10.2792269577":[{"edition":183992105,"ink":2311,"stance":{"asked":{"note":"Take back a word","is_repeat":false}},"is_carried":false}],`
  + `"1.4.2998230898":[{"edition":183992105,"ink":2311,"stance":{"ticked":[]},"is_carried":false}],`
  + `"1.1.2258358773":[{"edition":183992105,"ink":2311,"stance":{"asked":{"note":"","is_repeat":false}},"is_carried":false}]`
  + `},"apart":[]}`

test "what was saved without indents still counts, in those proofs and in others" with test_tabs {
  tab = open_proofs([first_proofs])
  tab.store(:local, "ledger", ledger_without_indents)
  expect entries(tab) == decided
  open_book(tab, [with_indents(0.0)])
  expect entries(tab) == decided

  // What she decides there is for that indent alone.
  tab.click("Tick off number 1")
  open_book(tab, [first_proofs])
  expect entries(tab) == decided
}

test "a changed indent doesn't bring back what was saved without indents and then taken off"
    with test_tabs {
  tab = open_proofs([with_indents(11.0)])
  tab.store(:local, "ledger", ledger_without_indents)
  tab.click("Ask for number 1")
  open_book(tab, [with_indents(0.0)])
  expect entries(tab) == ["1 book", decided[1], decided[2]]
}

// The build before a line's white counted saved this for the decided proofs.
const ledger_without_whites = ledger_without_indents.replace(
  `"is_carried":false`,
  `"is_carried":false,"indents":{"lefts":[1200,0,0],"widest":22500}`,
)

// Hook's last line has spaces of this width, in place of 2.5.
fn with_spaces(space: F64) -> List<Printed> {
  var lines = copy first_proofs
  lines[5] = spread(8, 0.0, 160.0 + 7.0 * space).saying("hook")
  lines
}

test "what was saved without its lines' white still counts, unless an indent has changed"
    with test_tabs {
  tab = open_proofs([first_proofs])
  tab.store(:local, "ledger", ledger_without_whites)
  expect entries(tab) == decided
  open_book(tab, [with_spaces(4.0)])
  expect entries(tab) == decided
  open_book(tab, [with_indents(0.0)])
  expect entries(tab) == ["1 book", decided[1], decided[2]]

  // Comparing has both proofs to go by.
  open_book(tab, [first_proofs])
  open_revise(tab, [with_spaces(4.0)])
  expect entries(tab)[1] == "2 hook, Level"
}

test "changed white doesn't bring back what was saved without it and then taken off"
    with test_tabs {
  tab = open_proofs([with_spaces(2.6)])
  tab.store(:local, "ledger", ledger_without_whites)
  tab.click("Tick off number 2")
  open_book(tab, [with_spaces(4.0)])
  expect entries(tab) == [decided[0], "2 hook", decided[2]]
}

// The build before stray marks were left out saved these for a revise, which had a speck that it
// counted as line 4.
const speckled_ledger = `{"decisions":{`
  + `"1.1.2258358773":[{"edition":179793432,"ink":2311,"stance":{"asked":{"note":"","is_repeat":true}},"is_carried":true,"indents":{"lefts":[1201,0,0],"widest":22511}}],`
  + `"1.5.209834673":[{"edition":179793432,"ink":2311,"stance":{"ticked":[]},"is_carried":true,"indents":{"lefts":[1201,0,0],"widest":22511}}],`
  + `"1.11.484394278":[{"edition":179793432,"ink":2311,"stance":{"asked":{"note":"Take back a word","is_repeat":true}},"is_carried":true,"indents":{"lefts":[1201,0,0],"widest":22511}}]`
  + `},"apart":[183992105,179793432]}`

const speckled_numbering =
  `{"by_proofs":[[179793432,{"starts":[{"page":1,"folio":{"number":17,"is_roman":false}}]}]]}`

test "what was saved for a file that was misread for a speck is kept, until she changes it"
    with test_tabs {
  var speckled = copy first_proofs
  speckled[0] =
    speckled[0].plus(Ink { text: ".", left: 100.0, drop: 37.0, width: 1.0, height: 1.0 })
  tab = open_proofs([filler])
  tab.store(:local, "ledger", speckled_ledger)
  tab.store(:local, "numberings", speckled_numbering)
  open_book(tab, [speckled])
  expect entries(tab)
    == ["1 book, Asked before", "2 hook, ticked", "3 pond, Asked before, Take back a word"]
  expect tab.texts(css(".where")) == ["p. 17, line 2", "p. 17, line 5", "p. 17, line 11"]
  tab.click("Tick off number 2")
  open_book(tab, [speckled])
  expect entries(tab)[1] == "2 hook"
}
