// Finds what this browser has saved in older forms for the book on the desk.
import storage
import ./forms { OlderTicks, lacks_whites, tick_without_ink }
import ./readings {
  keep_decisions_without_whites, read_without_removing_any_words, read_without_removing_stray_marks,
}
import ../reading/proofs { Proofs }
import ../rules/book { Book }
import ../rules/ticks { Tick, fingerprint_of, tick_for }
import ../state/desk
import ../state/review

live saved_ticks = storage.slot("ticks", OlderTicks {})

pub fn ticked_outside_ledger(book: Book, ticks: Map<Int, Tick>) -> Set<Int> {
  @saved_ticks.value.paragraphs_in(book, ticks)
}

// The book on the desk has just been read from this table of words. If no word was removed from
// that, earlier builds read the same book, and there's nothing to do.
pub fn recover(table: Str, read: Proofs) {
  if read.furniture_count + read.margin_number_count + read.stray_mark_count > 0 {
    recover_ticks_without_ink(table)
  }

  if read.stray_mark_count > 0 { recover_from_stray_marks(table) }
}

// Each becomes a tick without an edition, which doesn't depend on the em.
fn recover_ticks_without_ink(table: Str) {
  without_ink = Set.of(@saved_ticks.value.without_ink)
  if without_ink.is_empty() { return }
  book = read_without_removing_any_words(table)
  for paragraph in book.paragraphs() {
    found = tick_without_ink(book, paragraph)
    if not without_ink.has(found) { continue }
    tick = tick_for(book, paragraph)
    @saved_ticks.change(saved => {
      saved.without_edition[tick.key] = tick.ink
      saved.without_ink.retain(other => other != found)
    })
  }
}

// Those were once taken for text, so the book's decisions and numbering were saved as another's.
fn recover_from_stray_marks(table: Str) {
  may_lack_numbering = desk.has_any_numberings and desk.numbering.starts.is_empty()
  if not may_lack_numbering and not review.saved_ledger.value.has_any(lacks_whites) { return }
  misread = read_without_removing_stray_marks(table)
  (from, book, to) =
    (review.edition_of(misread, fingerprint_of(misread)), desk.book, review.edition)
  desk.start_numbering_from(from.id)
  review.saved_ledger.change(
    ledger => keep_decisions_without_whites(edit ledger, misread, from, book, to)
  )
}
