import ./ledger { Edition, Ledger }
import ../reading/press { Slug, Style, print, tsv_of }
import ../reading/proofs { read_proofs }
import ../reading/whole_books { long }

// Whether a tick on the paragraph of this line is still there in the later proofs.
fn stays_ticked(before: [Slug], after: [Slug], at: Int) -> Bool {
  (one, other) = (read(before), read(after))
  var ledger = Ledger()
  ledger.decide(edition_with(one, at, 1), 0, :ticked([]))
  ledger.decision_on(edition_with(other, at, 2), 0) is not none
}

// It has just the paragraph of this line, as number 0.
fn edition_with(book: Book, at: Int, id: Int) -> Edition {
  Edition { id, ticks: Map.of_pairs([(0, tick_for(book, book.lines[at].paragraph))]) }
}

fn read(slugs: [Slug]) -> Book { read_proofs(tsv_of(slugs, :pdftotext)).book }

// The book has no furniture, so each slug is a line.
fn printed(style: Style, seed: u8) -> List<Slug> {
  print(Style { ..style, furniture: :bare }, [long], seed)
}

test "a tick stays, whatever is added to the rest of the book" (style: Style, seed: u8, line: u8) {
  before = printed(style, seed)
  wider = Style { ..style, furniture: :bare, breadth: 125 }
  var added = print(wider, [long], seed +% 1)
  for edit slug in added { slug.page += 10 }
  at = before.size - 1 - Int(line) % 40
  expect stays_ticked(before, before + added, at)
}

type Revision = reworded | tracked_in | moved_on

test "a tick lapses if its paragraph is reworded or tracked, or if any line of it moves" (
  style: Style,
  seed: u8,
  revision: Revision,
) {
  before = printed(style, seed)
  var after = copy before
  last = after.size - 1
  match revision {
    :reworded => after[last - 1].sorts[1].text.add("s")
    :tracked_in => for edit slug in after[last - 6..] {
      // This is the least that a trial resetting advises.
      for edit sort in slug.sorts { sort.width -= 0.005 * slug.size * F64(sort.text.size) }
    }
    :moved_on => (after[last].page, after[last].baseline) = (after[last].page + 2, 100.0)
  }

  expect not stays_ticked(before, after, last - 3)
}

test "a deep indent isn't changed by another estimate of the em" {
  saved = Layout { lefts: [0, 10_000], widest: 20_000 }
  expect [10_500, 10_501, 11_000, 11_499, 11_500].map(
    left => Layout { lefts: [0, left], widest: 22_000 }.is_like(saved)
  ) == [false, true, true, true, false]
}
