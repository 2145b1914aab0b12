// An earlier build lacked some of today's passes, and so made another book of the same file. What
// it saved can only be found by reading the file again as it did.
import ./forms { lacks_whites }
import ../reading/draft { Draft }
import ../reading/ink { with_heights_of_type }
import ../reading/proofs { body_of, read_body, remove_heads_and_numbers }
import ../reading/word_table { read_table }
import ../revising/pairing { pair_up }
import ../rules/book { Book }
import ../rules/ledger { Edition, Ledger }

// Ticks without ink were saved for this book. Stray marks, running heads and numbers in the margins
// all have a say in its em, and so in where its words are.
pub fn read_without_removing_any_words(table: Str) -> Book { book_from(draft_of(table)) }

// Decisions without whites were saved for this book, and so were the numberings of their time.
pub fn read_without_removing_stray_marks(table: Str) -> Book {
  var draft = draft_of(table)
  _ = remove_heads_and_numbers(edit draft)
  book_from(draft)
}

fn draft_of(table: Str) -> Draft { Draft(with_heights_of_type(read_table(table).boxes)) }

// It needs no compounds, since those only matter to a trial resetting.
fn book_from(take draft: Draft) -> Book { read_body(body_of(take draft.sheets), Set<Text>()).0 }

// Both books are one file, which was misread for its stray marks. A tick is kept if its paragraph
// has the same lines, and a request if that's found at all. Nothing that the file has now is
// replaced.
pub fn keep_decisions_without_whites(
  edit ledger: Ledger,
  misread: Book,
  from: Edition,
  book: Book,
  to: Edition,
) {
  if ledger.is_apart(from) { ledger.set_apart(to, :only_its_own) }
  for pair in pair_up(misread, book) {
    (some(was), some(paragraph)) = (pair.earlier, pair.revised) else continue
    decision = ledger.decision_on(from, was) else continue
    if not lacks_whites(decision) or ledger.decision_on(to, paragraph) is not none { continue }
    has_same_lines =
      misread.text_of(was).map(it => it.text()) == book.text_of(paragraph).map(it => it.text())
    if has_same_lines or decision.stance is not :ticked(_) {
      ledger.decide(to, paragraph, decision.stance, is_carried: decision.is_carried)
    }
  }
}
