// Ticks and requests, and how long they last. Those in older saved forms are in older/forms.tests.
import test_tabs { css }
import ./reading/printed { filler, first_line, last_line, loose_line, spread }
import ./sample_proofs {
  bad, caption, decided, ended, entries, first_proofs, good, loose, open_book, open_decided_proofs,
  open_proofs, pictured, with_indents,
}

with test_tabs

test "asking clears a tick, and requests outlast a reload with their notes" {
  tab = open_decided_proofs()
  expect entries(tab) == decided
  tab.reload()
  open_book(tab, [first_proofs])
  expect entries(tab) == decided
}

test "ticking clears a request, and a second click takes one back" {
  tab = open_decided_proofs()
  tab.click("Tick off number 3")
  tab.click("Ask for number 1")
  expect entries(tab) == ["1 book", "2 hook, ticked", "3 pond, ticked"]
}

test "a request lapses if its paragraph is reset or moved, and outlasts other changes" {
  tab = open_decided_proofs()
  open_book(tab, [bad("book") + loose("hook") + good("body") + loose("pond") + filler])
  expect entries(tab) == ["1 book", "2 hook, ticked", "3 pond, Asked for, Take back a word"]
  open_book(tab, [filler + first_proofs])
  expect entries(tab) == ["1 book", "2 hook", "3 pond"]
}

test "a note can have 200 characters, whatever their bytes, and its keys aren't shortcuts" {
  tab = open_proofs([first_proofs])
  for key in ["j", "a"] { tab.press(key) }
  tab.press_in("Note for number 1", "x")
  tab.type("Note for number 1", "é".repeat(200))
  expect tab.attribute("Note for number 1", "maxlength") == "200"
  tab.reload()
  open_book(tab, [first_proofs])
  expect entries(tab) == ["1 book, Asked for, {"é".repeat(200)}", "2 hook", "3 pond"]
}

test "two tabs keep each other's decisions" {
  (one, other) = (open_proofs([first_proofs]), open_proofs([first_proofs]))
  one.click("Ask for number 1")
  other.click("Tick off number 2")
  one.click("Tick off number 3")
  for tab in [one, other] {
    expect entries(tab) == ["1 book, Asked for", "2 hook, ticked", "3 pond, ticked"]
  }
}

test "a tick or a request lapses if an indent changes by half an em" {
  (button, entry) =
    each(("Tick off number 1", "1 book, ticked"), ("Ask for number 1", "1 book, Asked for"))
  tab = open_proofs([first_proofs])
  tab.click(button)
  tab.reload()
  shown = [0.0, 7.0, 10.0, 12.0].map(indent => {
    open_book(tab, [with_indents(indent)])
    entries(tab)[0]
  })

  expect shown == ["1 book", "1 book", entry, entry]
}

test "a tick or a request lapses if the last line is spaced out" {
  (button, entry) =
    each(("Tick off number 1", "1 book, ticked"), ("Ask for number 1", "1 book, Asked for"))
  tab = open_proofs([ended(loose("book"), false) + filler])
  tab.click(button)
  shown = [true, false].map(is_spaced_out => {
    open_book(tab, [ended(loose("book"), is_spaced_out) + filler])
    entries(tab)[0]
  })

  expect shown == ["1 book", entry]
}

test "a tick outlasts a correction on another page" {
  page = [first_line, loose_line, last_line] + filler
  tab = open_proofs([page, filler])
  tab.click("Tick off number 1")
  var corrected = copy filler
  corrected[1].words[2].text = "moon"
  open_book(tab, [page, corrected])
  expect tab.is_checked("Tick off number 1")
}

test "a tick lapses if the page comes to turn inside its paragraph" {
  tab = open_proofs([filler + [first_line, loose_line, last_line], filler])
  tab.click("Tick off number 1")
  open_book(tab, [filler + [first_line, loose_line], [last_line] + filler])
  expect tab.texts(css(".fault.stranded")) == ["Widow p. 2, line 1"]
  expect not tab.is_checked("Tick off number 1")
}

test "a tick outlasts a correction to a caption" {
  tab = open_proofs([pictured(caption)])
  tab.click("Tick off number 1")
  open_book(tab, [pictured(caption.saying("soon"))])
  expect tab.is_checked("Tick off number 1")
}

// This is the form that's saved today.
const saved_tick = `{"decisions":{"1.1.2258358773":[{"edition":3636409848,"ink":2311,`
  + `"stance":{"ticked":[]},"is_carried":false,`
  + `"indents":{"lefts":[1200,0,0],"widest":22500,"whites":[3300,4500,1750]}}]},"apart":[]}`

test "a tick that the browser has saved holds, unless a line's white has changed" {
  tab = open_proofs([filler])
  tab.store(:local, "ledger", saved_tick)
  shown = [2.5, 4.0].map(space => {
    last = spread(8, 0.0, 160.0 + 7.0 * space).saying("book")
    open_book(tab, [loose("book")[..2] + [last] + filler])
    entries(tab)
  })

  expect shown == [["1 book, ticked"], ["1 book"]]
}
