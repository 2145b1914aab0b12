import test_tabs { css }
import ./reading/printed { Ink, Printed, filler, spread }
import ./sample_proofs {
  bad, ended, entries, first_proofs, good, indented_by, loose, open_book, open_marked_proofs,
  open_proofs, open_revise,
}

with test_tabs

const marked: List<Text> = [
  "1 book, Asked for",
  "2 hook, ticked",
  "3 pond, Asked for, Take back a word",
]

test "asking clears a tick, and requests outlast a reload with their notes" {
  tab = open_marked_proofs()
  expect entries(tab) == marked
  tab.reload()
  open_book(tab, first_proofs)
  expect entries(tab) == marked
}

test "ticking clears a request, and a second click takes one back" {
  tab = open_marked_proofs()
  tab.click("Tick off number 3")
  tab.click("Ask for number 1")
  expect entries(tab) == ["1 book", "2 hook, ticked", "3 pond, ticked"]
}

test "a request lapses if its paragraph is reset or moved, and outlasts other changes" {
  tab = open_marked_proofs()
  open_book(tab, bad("book") + loose("hook") + good("body") + loose("pond") + filler)
  expect entries(tab) == ["1 book", "2 hook, ticked", "3 pond, Asked for, Take back a word"]
  open_book(tab, filler + first_proofs)
  expect entries(tab) == ["1 book", "2 hook", "3 pond"]
}

test "a note can have 200 characters, whatever their bytes, and its keys aren't shortcuts" {
  tab = open_proofs(first_proofs)
  for key in ["j", "a"] { tab.press(key) }
  tab.press_in("Note for number 1", "x")
  tab.type("Note for number 1", "é".repeat(200))
  expect tab.attribute("Note for number 1", "maxlength") == "200"
  tab.reload()
  open_book(tab, first_proofs)
  expect entries(tab) == ["1 book, Asked for, {"é".repeat(200)}", "2 hook", "3 pond"]
}

test "two tabs keep each other's decisions" {
  (one, other) = (open_proofs(first_proofs), open_proofs(first_proofs))
  one.click("Ask for number 1")
  other.click("Tick off number 2")
  one.click("Tick off number 3")
  for tab in [one, other] {
    expect entries(tab) == ["1 book, Asked for", "2 hook, ticked", "3 pond, ticked"]
  }
}

test "a tick from before there were requests is kept, and asking clears it" {
  tab = open_proofs(first_proofs)
  tab.store(:local, "ticks", `{"paragraphs":[],"inks":{"1.4.2998230898":2311}}`)
  expect entries(tab) == ["1 book", "2 hook, ticked", "3 pond"]
  tab.click("Ask for number 2")
  expect entries(tab) == ["1 book", "2 hook, Asked for", "3 pond"]
  tab.click("Ask for number 2")
  expect entries(tab) == ["1 book", "2 hook", "3 pond"]
}

fn with_indents(indent: F64) -> List<Printed> {
  indented_by(indent, "book") + loose("hook") + good("pony") + loose("pond") + filler
}

test "a tick or a request lapses if an indent changes by half an em" {
  (button, entry) =
    each(("Tick off number 1", "1 book, ticked"), ("Ask for number 1", "1 book, Asked for"))
  tab = open_proofs(first_proofs)
  tab.click(button)
  tab.reload()
  shown = [0.0, 7.0, 10.0, 12.0].map(indent => {
    open_book(tab, with_indents(indent))
    entries(tab)[0]
  })

  expect shown == ["1 book", "1 book", entry, entry]
}

test "a tick or a request lapses if the last line is spaced out" {
  (button, entry) =
    each(("Tick off number 1", "1 book, ticked"), ("Ask for number 1", "1 book, Asked for"))
  tab = open_proofs(ended(loose("book"), false) + filler)
  tab.click(button)
  shown = [true, false].map(is_spaced_out => {
    open_book(tab, ended(loose("book"), is_spaced_out) + filler)
    entries(tab)[0]
  })

  expect shown == ["1 book", entry]
}

// This is the form that's saved today.
const saved_tick = `{"decisions":{"1.1.2258358773":[{"edition":3636409848,"ink":2311,`
  + `"stance":{"ticked":[]},"is_carried":false,`
  + `"indents":{"lefts":[1200,0,0],"widest":22500,"whites":[3300,4500,1750]}}]},"apart":[]}`

test "a tick that the browser has saved holds, unless a line's white has changed" {
  tab = open_proofs(filler)
  tab.store(:local, "ledger", saved_tick)
  shown = [2.5, 4.0].map(space => {
    last = spread(8, 0.0, 160.0 + 7.0 * space).saying("book")
    open_book(tab, loose("book")[..2] + [last] + filler)
    entries(tab)
  })

  expect shown == [["1 book, ticked"], ["1 book"]]
}

// The build before indents counted saved this for the marked proofs.
const ledger_without_indents = `{"decisions":{`
  + `"1.10.2792269577":[{"edition":183992105,"ink":2311,"stance":{"asked":{"note":"Take back a word","is_repeat":false}},"is_carried":false}],`
  + `"1.4.2998230898":[{"edition":183992105,"ink":2311,"stance":{"ticked":[]},"is_carried":false}],`
  + `"1.1.2258358773":[{"edition":183992105,"ink":2311,"stance":{"asked":{"note":"","is_repeat":false}},"is_carried":false}]`
  + `},"apart":[]}`

test "what was saved without indents still counts, in those proofs and in others" {
  tab = open_proofs(first_proofs)
  tab.store(:local, "ledger", ledger_without_indents)
  expect entries(tab) == marked
  open_book(tab, with_indents(0.0))
  expect entries(tab) == marked

  // What she decides there is for that indent alone.
  tab.click("Tick off number 1")
  open_book(tab, first_proofs)
  expect entries(tab) == marked
}

test "a changed indent doesn't bring back what was saved without indents and then taken off" {
  tab = open_proofs(with_indents(11.0))
  tab.store(:local, "ledger", ledger_without_indents)
  tab.click("Ask for number 1")
  open_book(tab, with_indents(0.0))
  expect entries(tab) == ["1 book", marked[1], marked[2]]
}

// The build before a line's white counted saved this for the marked proofs.
const ledger_without_whites = ledger_without_indents.replace(
  `"is_carried":false`,
  `"is_carried":false,"indents":{"lefts":[1200,0,0],"widest":22500}`,
)

// Hook's last line has spaces of this width, in place of 2.5.
fn with_spaces(space: F64) -> List<Printed> {
  var lines = copy first_proofs
  lines[5] = spread(8, 0.0, 160.0 + 7.0 * space).saying("hook")
  lines
}

test "what was saved without its lines' white still counts, unless an indent has changed" {
  tab = open_proofs(first_proofs)
  tab.store(:local, "ledger", ledger_without_whites)
  expect entries(tab) == marked
  open_book(tab, with_spaces(4.0))
  expect entries(tab) == marked
  open_book(tab, with_indents(0.0))
  expect entries(tab) == ["1 book", marked[1], marked[2]]

  // Comparing has both proofs to go by.
  open_book(tab, first_proofs)
  open_revise(tab, [with_spaces(4.0)])
  expect entries(tab)[1] == "2 hook, Level"
}

test "changed white doesn't bring back what was saved without it and then taken off" {
  tab = open_proofs(with_spaces(2.6))
  tab.store(:local, "ledger", ledger_without_whites)
  tab.click("Tick off number 2")
  open_book(tab, with_spaces(4.0))
  expect entries(tab) == [marked[0], "2 hook", marked[2]]
}

// The build before stray marks were left out saved these for a revise, which had a speck that it
// counted as line 4.
const speckled_ledger = `{"decisions":{`
  + `"1.1.2258358773":[{"edition":179793432,"ink":2311,"stance":{"asked":{"note":"","is_repeat":true}},"is_carried":true,"indents":{"lefts":[1201,0,0],"widest":22511}}],`
  + `"1.5.209834673":[{"edition":179793432,"ink":2311,"stance":{"ticked":[]},"is_carried":true,"indents":{"lefts":[1201,0,0],"widest":22511}}],`
  + `"1.11.484394278":[{"edition":179793432,"ink":2311,"stance":{"asked":{"note":"Take back a word","is_repeat":true}},"is_carried":true,"indents":{"lefts":[1201,0,0],"widest":22511}}]`
  + `},"apart":[183992105,179793432]}`

const speckled_numbering =
  `{"by_proofs":[[179793432,{"starts":[{"page":1,"folio":{"number":17,"is_roman":false}}]}]]}`

test "what was saved for a file that was misread for a speck is kept, until she changes it" {
  var speckled = copy first_proofs
  speckled[0] =
    speckled[0].plus(Ink { text: ".", left: 100.0, drop: 37.0, width: 1.0, height: 1.0 })
  tab = open_proofs(filler)
  tab.store(:local, "ledger", speckled_ledger)
  tab.store(:local, "numberings", speckled_numbering)
  open_book(tab, speckled)
  expect entries(tab)
    == ["1 book, Asked before", "2 hook, ticked", "3 pond, Asked before, Take back a word"]
  expect tab.texts(css(".where")) == ["p. 17, line 2", "p. 17, line 5", "p. 17, line 11"]
  tab.click("Tick off number 2")
  open_book(tab, speckled)
  expect entries(tab)[1] == "2 hook"
}
