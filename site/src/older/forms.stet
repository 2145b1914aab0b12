// Browsers still have what earlier builds saved, and all of it has to open. Each form is named for
// what it lacks. From the oldest on, they are:
//
// 1. A tick without ink. It stands for just where a paragraph's words are, so only the very same
//    file matches it.
// 2. A tick without an edition, from before there was a ledger. It has a key and an ink.
// 3. A decision without a layout, from before indents counted.
// 4. A decision without whites, from before the white between a line's words counted.
//
// The builds that saved these also lacked some of today's passes over a file, as readings.stet
// says. saves.stet is where the page comes in.
import json { Json }
import ../rules/book { Book }
import ../rules/ledger { Decision, Edition }
import ../rules/ticks { Tick, place_key }

// The first two forms. `without_edition` has each tick's ink under its key.
pub data OlderTicks { without_ink: List<Text> = [], without_edition: Map<Text, Int> = Map() }

pub OlderTicks is Json { without_ink as "paragraphs", without_edition as "inks" }

pub fn tick_without_ink(book: Book, paragraph: Int) -> Text {
  (first, end) = book.lines_of(paragraph)
  var hash: u32 = 0
  for line in book.lines[first..end] {
    for word in line.words { hash = hash *% 31 +% u32.wrap(word.left * 7 + word.right) }
  }

  "{place_key(book.lines[first])}.{hash}"
}

// The paragraphs that are ticked in either form.
pub fn OlderTicks.paragraphs_in(self, book: Book, ticks: Map<Int, Tick>) -> Set<Int> {
  without_ink = Set.of(@without_ink)
  ticked = ticks.filter((paragraph, tick) => {
    (@without_edition.get(tick.key) is some(ink) and tick.has_ink(ink))
      or (not without_ink.is_empty() and without_ink.has(tick_without_ink(book, paragraph)))
  })

  Set.of(ticked.keys())
}

// One that lacks its layout lacks these too.
pub fn lacks_whites(decision: Decision) -> Bool { decision.layout?.whites is none }

// `candidates` are the ledger's decisions that have this paragraph's key and ink, with the latest
// last. One in an older form holds whatever the measurements that it lacks, but only while it's her
// latest word. Otherwise a changed indent would bring back a tick that she has since taken off.
pub fn older_decision_on(edition: Edition, paragraph: Int, candidates: [Decision]) -> Decision? {
  tick = edition.ticks[paragraph]
  latest = candidates.last() else {
    if not edition.ticked_outside_ledger.has(paragraph) { return none }
    return Decision { edition: edition.id, ink: tick.ink, stance: :ticked([]) }
  }

  if latest.layout is none { return latest }
  indented_alike = try candidates.last_where(
    it => it.edition == edition.id
      or (it.layout is some(layout) and tick.layout.is_indented_like(layout))
  )

  if lacks_whites(indented_alike) { indented_alike } else { none }
}
